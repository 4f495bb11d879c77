// Finds what a post's author put in bold, leaving out what's quoted, struck out or shown as code.
// Text in any of those three is "covered". The author's "own" tags are those outside every
// quotation.
part broken_tags, proofs/bold

import unicode
import ./tags { Tag, Token, tokenize }
import ./words

// The bold phrases from one quotation to the next. `under` is the name in the tag of the one above
// them, which is empty if it gives none, and is none at the top of the post.
pub data Passage { under: Text?, phrases: List<Text> = [] }

pub data Bold {
  passages: List<Passage>,
  // The tags don't pair up, in a way that leaves doubt about which bold text is the author's own.
  is_broken: Bool,
}

pub fn Bold.phrases(self) -> List<Text> { @passages.flat_map(passage => passage.phrases) }

// How many tags of each kind are open. Each kind is counted apart, so that tags which overlap, as
// in [b][s]…[/b][/s], still close.
data Depths { bold: Size = 0, quote: Size = 0, strike: Size = 0, code: Size = 0 }

fn Depths.of(self, tag: Tag) -> edit Size {
  match tag {
    :bold => @bold
    :quote => @quote
    :strike => @strike
    :code => @code
  }
}

fn Depths.is_quoted(self) -> Bool { @quote > 0 or @code > 0 }

fn Depths.is_covered(self) -> Bool { @is_quoted() or @strike > 0 }

// A quotation that was trimmed in the middle of its bold doesn't make the reply bold.
fn Depths.ignores(self, tag: Tag) -> Bool { tag is :bold and @is_quoted() }

fn Depths.pass(edit self, token: Token) {
  match token {
    :open(tag) if not @ignores(tag) => @of(tag) += 1
    :close(tag) if not @ignores(tag) and @of(tag) > 0 => @of(tag) -= 1
    else => {}
  }
}

pub fn find(post: Str) -> Bold {
  spec tokens = tokenize(post)

  // Bold outside quotations and code is struck out just where the author's own tags say, or else
  // the post is reported.
  claim every at in 0..=tokens.size {
    if is_overridden(tokens[..at]) { result.is_broken }
  }

  prove every at in 0..=tokens.size {
    spec kept = uncovered(tokens[..at])
    kept.size <= uncovered(tokens).size
      and is_overridden(tokens[..at]) == is_overridden(uncovered(tokens)[..kept.size])
  } by {
    override_is_kept(tokens, at)
  }

  read_bold(without_covered_words(tokenize(post)))
}

// Some stretch at the end of `before` opens the tag more often than it closes it.
spec fn is_inside(before: [Token], tag: Tag) -> Bool {
  any start in 0..=before.size { surplus(before[start..], tag) > 0 }
}

spec fn surplus(tokens: [Token], tag: Tag) -> Int {
  tokens.count(token => token == :open(tag)) - tokens.count(token => token == :close(tag))
}

spec fn is_covered(before: [Token]) -> Bool {
  is_inside(before, :quote) or is_inside(before, :strike) or is_inside(before, :code)
}

spec fn is_quoted(before: [Token]) -> Bool { is_inside(before, :quote) or is_inside(before, :code) }

// What's outside every quotation and all code.
spec fn unquoted(tokens: [Token]) -> [Token] {
  last = tokens.last() else return []
  before = tokens[..tokens.size - 1]
  if is_quoted(before) { unquoted(before) } else { unquoted(before) + [last] }
}

// The author's bold is covered though their own tags don't strike it out, or the other way around.
spec fn is_overridden(before: [Token]) -> Bool {
  not is_quoted(before)
    and is_inside(unquoted(before), :bold)
    and is_inside(unquoted(before), :strike) != is_covered(before)
}

// Every tag, and the text and the quotations' names that aren't quoted, struck out or code.
pub spec fn uncovered(tokens: [Token]) -> [Token] {
  last = tokens.last() else return []
  before = tokens[..tokens.size - 1]
  if last is :text(_) | :name(_) and is_covered(before) {
    uncovered(before)
  } else {
    uncovered(before) + [last]
  }
}

// Nothing after this sees the words that are covered, so they can't affect the tally.
fn without_covered_words(tokens: [Token]) -> List<Token> {
  // This holds however the tags nest, overlap or fail to close.
  claim result == uncovered(tokens)

  var kept = List<Token>(), depths = Depths {}
  for position, token in tokens {
    invariant kept == uncovered(tokens[..position])
    invariant depths.quote == depth(tokens[..position], :quote)
    invariant depths.strike == depth(tokens[..position], :strike)
    invariant depths.code == depth(tokens[..position], :code)

    if not (token is :text(_) | :name(_) and depths.is_covered()) { kept.push(token) }
    depths.pass(token)
  }

  kept
}

fn read_bold(tokens: [Token]) -> Bold {
  Bold { passages: passages_in(tokens), is_broken: is_broken(tokens) }
}

// A phrase is what a reader sees as one stretch of bold, so [b]not[/b] [b]Zoo[/b] is just one.
fn passages_in(tokens: [Token]) -> List<Passage> {
  var passages: List<Passage> = [Passage { under: none }]
  var phrase = Phrase {}, name = "", depths = Depths {}
  for token in tokens {
    match token {
      :open(:bold) | :close(:bold) | :shown_open(_) | :shown_close(_) => {}
      :name(given) => name = given
      :text(text) if depths.bold > 0 or is_only_spaces(text) => phrase.add(text, passages.size - 1)
      // A space stands for whatever was left out, so that the words around it don't join.
      :open(_) | :close(_) if depths.bold > 0 => if not phrase.text.ends_with(" ") {
        phrase.text.add(" ")
      }
      else => phrase.end(edit passages)
    }

    // A closing tag here ends a quotation whose opening tag was lost, and its name with it.
    if token is :open(:quote) | :close(:quote) and not depths.is_quoted() {
      passages.push(Passage { under: replace(edit name, "") })
    }

    depths.pass(token)
  }

  phrase.end(edit passages)
  passages
}

// Bold can run across a quotation, so a phrase belongs to the passage that has its first word.
data Phrase { text: Text = "", passage: Int? = none }

fn Phrase.add(edit self, text: Str, passage: Int) {
  if @passage is none and text.chars.any(words.is_letter_or_digit) { @passage = passage }

  @text.add(text)
}

fn Phrase.end(edit self, edit passages: [Passage]) {
  text = unicode.trim(@text)
  if not text.is_empty() { passages[@passage else passages.size - 1].phrases.push(text) }
  self = Phrase {}
}

fn is_only_spaces(text: Str) -> Bool { unicode.trim(text).is_empty() and not text.has('\n') }
