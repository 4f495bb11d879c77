// Finds the posts whose tags leave doubt about which bold text counts.
part of bold

fn is_broken(tokens: [Token]) -> Bool {
  has_stray_tag(tokens) or is_overridden_by_strikeout(tokens) or is_overridden_by_code(tokens)
}

// A tag has lost its partner, in a place where that could hide a vote or make one.
fn has_stray_tag(tokens: [Token]) -> Bool {
  var depths = Depths {}, has_uncovered_bold = false, is_covering_bold = false
  for token in tokens {
    match token {
      :open(:bold) => if depths.is_covered() {
        is_covering_bold = true
      } else {
        has_uncovered_bold = true
      }
      // A vote may have lost its opening tag. After a whole one, an extra [/b] is harmless.
      :close(:bold) => if depths.bold == 0 and not depths.is_covered() and not has_uncovered_bold {
        return true
      }
      // With its opening tag lost, the quotation or strikeout may cover any of the bold before it.
      :close(tag) => if depths.of(tag) == 0 and has_uncovered_bold { return true }
      // Bold that's already open carries on into a strikeout, and out of one.
      :open(_) => if depths.bold > 0 { is_covering_bold = true }
      :text(_) => if depths.bold > 0 { has_uncovered_bold = true }
      :name(_) | :shown_open(_) | :shown_close(_) => {}
    }

    depths.pass(token)
    if not depths.is_covered() { is_covering_bold = false }
  }

  depths.bold > 0 or is_covering_bold
}

// A strikeout that began in a quotation runs on past its end, over the author's own bold, or a
// quoted [/s] ends the author's own. Where there's doubt about which strikeout a [/s] closed,
// either reading is enough.
fn is_overridden_by_strikeout(tokens: [Token]) -> Bool {
  claim result or every at in 0..=tokens.size { not is_overridden(tokens[..at]) }

  var depths = Depths {}
  var own_strikeouts = 0    // how many are open, going by just the tags outside quotations
  var outer_strikeouts = 0  // how many are open around the first quoted one, if tags nest
  for position, token in tokens {
    invariant depths.quote == depth(tokens[..position], :quote)
    invariant depths.strike == depth(tokens[..position], :strike)
    invariant depths.code == depth(tokens[..position], :code)
    invariant depths.bold == depth(unquoted(tokens[..position]), :bold)
    invariant own_strikeouts == depth(unquoted(tokens[..position]), :strike)
    invariant every at in 0..=position { not is_overridden(tokens[..at]) }

    if token is :open(:strike) and not depths.is_quoted() {
      own_strikeouts += 1
      if outer_strikeouts == depths.strike { outer_strikeouts += 1 }
    } else if token is :close(:strike) and not depths.is_quoted() and own_strikeouts > 0 {
      own_strikeouts -= 1
    }

    depths.pass(token)
    outer_strikeouts = min(outer_strikeouts, depths.strike)
    if depths.bold > 0 and not depths.is_quoted() {
      if (own_strikeouts > 0) != (depths.strike > 0) { return true }
      if outer_strikeouts < depths.strike { return true }
    }

    spec passed = tokens[..position + 1]
    prove depths.quote == depth(passed, :quote) and depths.code == depth(passed, :code)
    prove depths.strike == depth(passed, :strike)
    prove depths.bold == depth(unquoted(passed), :bold)
    prove own_strikeouts == depth(unquoted(passed), :strike)
    prove not is_overridden(passed)
  }

  false
}

// Code hides the quotation tags in it, so code that begins or ends in a quotation can swallow the
// author's own text, or let it out of their own code. That has happened if, somewhere outside the
// quotations, bold counts as the forum reads the tags but not by the author's alone, or the other
// way around.
fn is_overridden_by_code(tokens: [Token]) -> Bool {
  if not tokens.any(token => token is :shown_open(:quote) | :shown_close(:quote)) { return false }

  later = later_ends(tokens)
  var forum = Depths {}, own = OwnTags {}
  for position, token in tokens {
    own.pass(token, forum, later[position])
    forum.pass(token)
    if own.depths.quote == 0 and own.depths.shows_bold() != forum.shows_bold() { return true }
  }

  false
}

// Follows the author's own tags alone, taking each quotation to end at its [/quote] even in code.
// `before_code` is how they stood when the forum's latest stretch of code began.
data OwnTags { depths: Depths = Depths {}, before_code: Depths = Depths {} }

// `forum` is how the tags stand for the forum, just before this token.
fn OwnTags.pass(edit self, token: Token, forum: Depths, later: LaterEnds) {
  if token is :open(:code) and forum.code == 0 { @before_code = @depths }
  match token {
    :close(:code) if forum.code == 1 and @has_counted_an_example(forum, later) =>
      @depths = @before_code
    // The author's own [noparse] may show a [code], or the other way around.
    :shown_open(:code) | :shown_close(:code) if @before_code.quote == 0 => {}
    else => @depths.pass_if_own(as_if_not_shown(token))
  }
}

// Whether the code that ends here showed a lone [quote] or [/quote] that was only an example. It
// was if it can't pair with the tags after the code, or only with another in the author's own code.
fn OwnTags.has_counted_an_example(self, forum: Depths, later: LaterEnds) -> Bool {
  has_lone_tag = @depths.quote != @before_code.quote
  leaves_code_unpaired = not @depths.is_quoted()  // This [/code] would close nothing.
  leaves_quotation_unpaired = @depths.quote != later.anywhere
  pairs_only_in_own_code = forum.quote == 0 and later.outside_code == 0
  has_lone_tag and (leaves_code_unpaired or leaves_quotation_unpaired or pairs_only_in_own_code)
}

fn Depths.shows_bold(self) -> Bool { @bold > 0 and not @is_covered() }

// In a quotation, only quotation tags count. In code, so do those for code.
fn Depths.pass_if_own(edit self, token: Token) {
  (:open(tag) | :close(tag)) = token else return
  if tag is :quote or (@quote == 0 and (tag is :code or @code == 0)) { @pass(token) }
}

fn as_if_not_shown(token: Token) -> Token {
  match token {
    :shown_open(tag) => :open(tag)
    :shown_close(tag) => :close(tag)
    else => token
  }
}

// How many of the [/quote]s after a token have no [quote] after it to pair with.
data LaterEnds { anywhere: Int = 0, outside_code: Int = 0 }

fn later_ends(tokens: [Token]) -> List<LaterEnds> {
  var ends = LaterEnds {}
  var by_position = List.filled(tokens.size, ends)
  for position, token in reverse tokens {
    by_position[position] = ends
    ends.anywhere = unpaired_with(as_if_not_shown(token), ends.anywhere)
    ends.outside_code = unpaired_with(token, ends.outside_code)
  }

  by_position
}

// How many [/quote]s are unpaired from this token on, given how many are after it.
fn unpaired_with(token: Token, after: Int) -> Int {
  match token {
    :close(:quote) => after + 1
    :open(:quote) if after > 0 => after - 1
    else => after
  }
}
