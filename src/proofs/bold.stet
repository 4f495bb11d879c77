// The words inside a quotation, a strikeout or code make no difference to what's found in a post.
part of bold

pub proof fn covered_words_are_ignored(a: Str, b: Str) {
  require uncovered(tokenize(a)) == uncovered(tokenize(b))

  claim if find(a) returns first and find(b) returns second { first == second }
}

// So those words can be added, removed or changed, and so can the name of a quotation among them.
pub proof fn covered_words_drop_out(before: [Token], words: [Token], after: [Token]) {
  require is_covered(before)
  require every token in words { token is :text(_) | :name(_) }

  claim uncovered(before + words + after) == uncovered(before + after)
  decreases words.size + after.size

  if not after.is_empty() {
    rest = after[..after.size - 1]
    covered_words_drop_out(before, words, rest)
    text_keeps_cover(before, words, rest)
  } else if not words.is_empty() {
    rest = words[..words.size - 1]
    covered_words_drop_out(before, rest, after)
  }
}

proof fn text_keeps_cover(before: [Token], words: [Token], after: [Token]) {
  require every token in words { token is :text(_) | :name(_) }

  claim is_covered(before + words + after) == is_covered(before + after)

  text_keeps_depth(before, words, after, :quote)
  text_keeps_depth(before, words, after, :strike)
  text_keeps_depth(before, words, after, :code)
}

proof fn text_keeps_depth(before: [Token], words: [Token], after: [Token], tag: Tag) {
  require every token in words { token is :text(_) | :name(_) }

  claim depth(before + words + after, tag) == depth(before + after, tag)
  decreases words.size + after.size

  if not after.is_empty() {
    text_keeps_depth(before, words, after[..after.size - 1], tag)
  } else if not words.is_empty() {
    text_keeps_depth(before, words[..words.size - 1], after, tag)
  }
}

// How many of these tags are open at the end.
spec fn depth(tokens: [Token], tag: Tag) -> Int {
  claim result >= 0
  claim every start in 0..=tokens.size { surplus(tokens[start..], tag) <= result }
  claim any start in 0..=tokens.size { surplus(tokens[start..], tag) == result }

  last = tokens.last() else return 0
  max(depth(tokens[..tokens.size - 1], tag) + surplus([last], tag), 0)
}

// Bold that's overridden at some point of a post is so at the same point of what's uncovered.
proof fn override_is_kept(tokens: [Token], at: Int) {
  require 0 <= at <= tokens.size

  spec kept = uncovered(tokens[..at])
  claim kept.size <= uncovered(tokens).size
  claim is_overridden(tokens[..at]) == is_overridden(uncovered(tokens)[..kept.size])

  uncovered_keeps_depths(tokens[..at])
}

proof fn uncovered_keeps_depths(tokens: [Token]) {
  claim every tag: Tag { depth(uncovered(tokens), tag) == depth(tokens, tag) }
  claim every tag: Tag {
    depth(unquoted(uncovered(tokens)), tag) == depth(unquoted(tokens), tag)
  }

  if not tokens.is_empty() { uncovered_keeps_depths(tokens[..tokens.size - 1]) }
}
