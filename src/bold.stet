// Finds what a post's author put in bold, leaving out what's quoted, struck out or shown as code.
part proofs/bold

import unicode
import ./tags { Tag, Token, tokenize }

// The bold phrases from one quotation to the next. `under` is the name in the tag of the one above
// them, which is empty if it gives none, and is none at the top of the post.
pub data Passage { under: Text?, phrases: List<Text> = [] }

pub data Bold {
  passages: List<Passage>,
  // The tags don't pair up, in a way that leaves doubt about which bold text is the author's own.
  is_broken: Bool,
}

pub fn Bold.phrases(self) -> List<Text> { @passages.flat_map(passage => passage.phrases) }

// How many tags of each kind are open. Each kind is counted apart, so that tags which overlap, as
// in [b][s]…[/b][/s], still close.
data Depths { bold: Size = 0, quote: Size = 0, strike: Size = 0, code: Size = 0 }

fn Depths.of(self, tag: Tag) -> edit Size {
  match tag {
    :bold => @bold
    :quote => @quote
    :strike => @strike
    :code => @code
  }
}

fn Depths.is_quoted(self) -> Bool { @quote > 0 or @code > 0 }

fn Depths.is_hidden(self) -> Bool { @is_quoted() or @strike > 0 }

// A quotation that was trimmed in the middle of its bold doesn't make the reply bold.
fn Depths.ignores(self, tag: Tag) -> Bool { tag is :bold and @is_quoted() }

fn Depths.pass(edit self, token: Token) {
  match token {
    :open(tag) if not @ignores(tag) => @of(tag) += 1
    :close(tag) if not @ignores(tag) and @of(tag) > 0 => @of(tag) -= 1
    else => {}
  }
}

pub fn find(post: Str) -> Bold {
  spec tokens = tokenize(post)

  // Bold outside quotations and code is struck out just where the author's own tags say, or else
  // the post is reported.
  claim every at in 0..=tokens.size {
    if is_overridden(tokens[..at]) { result.is_broken }
  }

  prove every at in 0..=tokens.size {
    spec kept = uncovered(tokens[..at])
    kept.size <= uncovered(tokens).size
      and is_overridden(tokens[..at]) == is_overridden(uncovered(tokens)[..kept.size])
  } by {
    override_is_kept(tokens, at)
  }

  read_bold(own_tokens(tokenize(post)))
}

// Some stretch at the end of `before` opens the tag more often than it closes it.
spec fn is_inside(before: [Token], tag: Tag) -> Bool {
  any start in 0..=before.size { surplus(before[start..], tag) > 0 }
}

spec fn surplus(tokens: [Token], tag: Tag) -> Int {
  tokens.count(token => token == :open(tag)) - tokens.count(token => token == :close(tag))
}

spec fn is_covered(before: [Token]) -> Bool {
  is_inside(before, :quote) or is_inside(before, :strike) or is_inside(before, :code)
}

spec fn is_quoted(before: [Token]) -> Bool { is_inside(before, :quote) or is_inside(before, :code) }

// What's outside every quotation and all code.
spec fn unquoted(tokens: [Token]) -> [Token] {
  last = tokens.last() else return []
  before = tokens[..tokens.size - 1]
  if is_quoted(before) { unquoted(before) } else { unquoted(before) + [last] }
}

// The author's bold is covered though their own tags don't strike it out, or the other way around.
spec fn is_overridden(before: [Token]) -> Bool {
  not is_quoted(before)
    and is_inside(unquoted(before), :bold)
    and is_inside(unquoted(before), :strike) != is_covered(before)
}

// Every tag, and the text and the quotations' names that aren't quoted, struck out or code.
pub spec fn uncovered(tokens: [Token]) -> [Token] {
  last = tokens.last() else return []
  before = tokens[..tokens.size - 1]
  if last is :text(_) | :name(_) and is_covered(before) {
    uncovered(before)
  } else {
    uncovered(before) + [last]
  }
}

// The author's own part of the post. Nothing after this sees the rest, so it can't affect the
// tally.
fn own_tokens(tokens: [Token]) -> List<Token> {
  // This holds however the tags nest, overlap or fail to close.
  claim result == uncovered(tokens)

  var own = List<Token>(), depths = Depths {}
  for position, token in tokens {
    invariant own == uncovered(tokens[..position])
    invariant depths.quote == depth(tokens[..position], :quote)
    invariant depths.strike == depth(tokens[..position], :strike)
    invariant depths.code == depth(tokens[..position], :code)

    if not (token is :text(_) | :name(_) and depths.is_hidden()) { own.push(token) }
    depths.pass(token)
  }

  own
}

fn read_bold(own: [Token]) -> Bold {
  Bold {
    passages: passages_in(own),
    is_broken: is_broken(own) or is_overridden_by_strikeout(own) or is_overridden_by_code(own),
  }
}

// A phrase is what a reader sees as one stretch of bold, so [b]not[/b] [b]Zoo[/b] is just one.
fn passages_in(own: [Token]) -> List<Passage> {
  var passages: List<Passage> = [Passage { under: none }]
  var phrase = Phrase {}, name = "", depths = Depths {}
  for token in own {
    match token {
      :open(:bold) | :close(:bold) | :shown_open(_) | :shown_close(_) => {}
      :name(given) => name = given
      :text(text) if depths.bold > 0 or is_gap(text) => phrase.add(text, passages.size - 1)
      // A space stands for whatever was left out, so that the words around it don't join.
      :open(_) | :close(_) if depths.bold > 0 => if not phrase.text.ends_with(" ") {
        phrase.text.add(" ")
      }
      else => phrase.end(edit passages)
    }

    // A closing tag here ends a quotation whose opening tag was lost, and its name with it.
    if token is :open(:quote) | :close(:quote) and not depths.is_quoted() {
      passages.push(Passage { under: replace(edit name, "") })
    }

    depths.pass(token)
  }

  phrase.end(edit passages)
  passages
}

// Bold can run across a quotation, so a phrase belongs to the passage that has its first word.
data Phrase { text: Text = "", passage: Int? = none }

fn Phrase.add(edit self, text: Str, passage: Int) {
  if @passage is none and text.chars.any(c => unicode.is_letter(c) or unicode.is_digit(c)) {
    @passage = passage
  }

  @text.add(text)
}

fn Phrase.end(edit self, edit passages: [Passage]) {
  text = unicode.trim(@text)
  if not text.is_empty() { passages[@passage else passages.size - 1].phrases.push(text) }
  self = Phrase {}
}

fn is_gap(text: Str) -> Bool { unicode.trim(text).is_empty() and not text.has('\n') }

fn is_broken(tokens: [Token]) -> Bool {
  var depths = Depths {}, has_own_bold = false, is_hiding_bold = false
  for token in tokens {
    match token {
      :open(:bold) => if depths.is_hidden() { is_hiding_bold = true } else { has_own_bold = true }
      // A vote may have lost its opening tag. After a whole one, an extra [/b] is harmless.
      :close(:bold) => if depths.bold == 0 and not depths.is_hidden() and not has_own_bold {
        return true
      }
      // With its opening tag lost, the quotation or strikeout may cover any of the bold before it.
      :close(tag) => if depths.of(tag) == 0 and has_own_bold { return true }
      // Bold that's already open carries on into a strikeout, and out of one.
      :open(_) => if depths.bold > 0 { is_hiding_bold = true }
      :text(_) => if depths.bold > 0 { has_own_bold = true }
      :name(_) | :shown_open(_) | :shown_close(_) => {}
    }

    depths.pass(token)
    if not depths.is_hidden() { is_hiding_bold = false }
  }

  depths.bold > 0 or is_hiding_bold
}

// A strikeout that began in a quotation runs on past its end, over the author's own bold, or a
// quoted [/s] ends the author's own. Where there's doubt about which strikeout a [/s] closed,
// either reading is enough.
fn is_overridden_by_strikeout(tokens: [Token]) -> Bool {
  claim result or every at in 0..=tokens.size { not is_overridden(tokens[..at]) }

  var depths = Depths {}
  var own_strikeouts = 0    // how many are open, going by just the tags outside quotations
  var outer_strikeouts = 0  // how many are open around the first quoted one, if tags nest
  for position, token in tokens {
    invariant depths.quote == depth(tokens[..position], :quote)
    invariant depths.strike == depth(tokens[..position], :strike)
    invariant depths.code == depth(tokens[..position], :code)
    invariant depths.bold == depth(unquoted(tokens[..position]), :bold)
    invariant own_strikeouts == depth(unquoted(tokens[..position]), :strike)
    invariant every at in 0..=position { not is_overridden(tokens[..at]) }

    if token is :open(:strike) and not depths.is_quoted() {
      own_strikeouts += 1
      if outer_strikeouts == depths.strike { outer_strikeouts += 1 }
    } else if token is :close(:strike) and not depths.is_quoted() and own_strikeouts > 0 {
      own_strikeouts -= 1
    }

    depths.pass(token)
    outer_strikeouts = min(outer_strikeouts, depths.strike)
    if depths.bold > 0 and not depths.is_quoted() {
      if (own_strikeouts > 0) != (depths.strike > 0) { return true }
      if outer_strikeouts < depths.strike { return true }
    }

    spec passed = tokens[..position + 1]
    prove depths.quote == depth(passed, :quote) and depths.code == depth(passed, :code)
    prove depths.strike == depth(passed, :strike)
    prove depths.bold == depth(unquoted(passed), :bold)
    prove own_strikeouts == depth(unquoted(passed), :strike)
    prove not is_overridden(passed)
  }

  false
}

// Code hides the quotation tags in it, so code that begins or ends in a quotation can swallow the
// author's own text, or let it out of their own code. This follows the author's tags alone, taking
// each quotation to end at its [/quote] even in code, and compares the two readings.
fn is_overridden_by_code(tokens: [Token]) -> Bool {
  if not tokens.any(token => token is :shown_open(:quote) | :shown_close(:quote)) { return false }

  every_tag = tokens.map(as_if_not_shown)
  (ends_in_all, ends_outside_code) = (unpaired_ends_after(every_tag), unpaired_ends_after(tokens))
  var depths = Depths {}, own = Depths {}, before_code = Depths {}
  for position, token in tokens {
    if token is :open(:code) and depths.code == 0 { before_code = own }
    is_end_of_code = token is :close(:code) and depths.code == 1
    was_outside = not own.is_quoted()

    // The author's own [noparse] may show a [code], or the other way around.
    is_only_shown = token is :shown_open(:code) | :shown_close(:code) and before_code.quote == 0
    if not is_only_shown { own.pass_if_own(every_tag[position]) }
    depths.pass(token)

    // A lone [quote] or [/quote] in the code was just an example if counting it would leave this
    // [/code] or a later [/quote] unpaired, or if both are in the author's own code.
    if is_end_of_code and own.quote != before_code.quote {
      is_paired = not was_outside and own.quote == ends_in_all[position]
      if not is_paired or (depths.quote == 0 and ends_outside_code[position] == 0) {
        own = before_code
      }
    }

    if own.quote == 0 and own.shows_bold() != depths.shows_bold() { return true }
  }

  false
}

fn Depths.shows_bold(self) -> Bool { @bold > 0 and not @is_hidden() }

// In a quotation, only quotation tags count. In code, so do those for code.
fn Depths.pass_if_own(edit self, token: Token) {
  (:open(tag) | :close(tag)) = token else return
  if tag is :quote or (@quote == 0 and (tag is :code or @code == 0)) { @pass(token) }
}

fn as_if_not_shown(token: Token) -> Token {
  match token {
    :shown_open(tag) => :open(tag)
    :shown_close(tag) => :close(tag)
    else => token
  }
}

// For each token, how many of the later [/quote]s have no later [quote] to pair with.
fn unpaired_ends_after(tokens: [Token]) -> List<Int> {
  var counts = List.filled(tokens.size, 0), unpaired = 0
  for position, token in reverse tokens {
    counts[position] = unpaired
    if token is :close(:quote) { unpaired += 1 }
    if token is :open(:quote) and unpaired > 0 { unpaired -= 1 }
  }

  counts
}
