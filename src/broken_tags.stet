// Finds the posts whose tags leave doubt about which bold text counts.
part of bold

fn is_broken(tokens: [Token]) -> Bool {
  has_stray_tag(tokens) or is_overridden_by_strikeout(tokens) or is_overridden_by_code(tokens)
}

// A tag has lost its partner, in a place where that could hide a vote or make one.
fn has_stray_tag(tokens: [Token]) -> Bool {
  var depths = Depths {}, has_uncovered_bold = false, is_hiding_bold = false
  for token in tokens {
    match token {
      :open(:bold) => if depths.is_hidden() {
        is_hiding_bold = true
      } else {
        has_uncovered_bold = true
      }
      // A vote may have lost its opening tag. After a whole one, an extra [/b] is harmless.
      :close(:bold) => if depths.bold == 0 and not depths.is_hidden() and not has_uncovered_bold {
        return true
      }
      // With its opening tag lost, the quotation or strikeout may cover any of the bold before it.
      :close(tag) => if depths.of(tag) == 0 and has_uncovered_bold { return true }
      // Bold that's already open carries on into a strikeout, and out of one.
      :open(_) => if depths.bold > 0 { is_hiding_bold = true }
      :text(_) => if depths.bold > 0 { has_uncovered_bold = true }
      :name(_) | :shown_open(_) | :shown_close(_) => {}
    }

    depths.pass(token)
    if not depths.is_hidden() { is_hiding_bold = false }
  }

  depths.bold > 0 or is_hiding_bold
}

// A strikeout that began in a quotation runs on past its end, over the author's own bold, or a
// quoted [/s] ends the author's own. Where there's doubt about which strikeout a [/s] closed,
// either reading is enough.
fn is_overridden_by_strikeout(tokens: [Token]) -> Bool {
  claim result or every at in 0..=tokens.size { not is_overridden(tokens[..at]) }

  var depths = Depths {}
  var own_strikeouts = 0    // how many are open, going by just the tags outside quotations
  var outer_strikeouts = 0  // how many are open around the first quoted one, if tags nest
  for position, token in tokens {
    invariant depths.quote == depth(tokens[..position], :quote)
    invariant depths.strike == depth(tokens[..position], :strike)
    invariant depths.code == depth(tokens[..position], :code)
    invariant depths.bold == depth(unquoted(tokens[..position]), :bold)
    invariant own_strikeouts == depth(unquoted(tokens[..position]), :strike)
    invariant every at in 0..=position { not is_overridden(tokens[..at]) }

    if token is :open(:strike) and not depths.is_quoted() {
      own_strikeouts += 1
      if outer_strikeouts == depths.strike { outer_strikeouts += 1 }
    } else if token is :close(:strike) and not depths.is_quoted() and own_strikeouts > 0 {
      own_strikeouts -= 1
    }

    depths.pass(token)
    outer_strikeouts = min(outer_strikeouts, depths.strike)
    if depths.bold > 0 and not depths.is_quoted() {
      if (own_strikeouts > 0) != (depths.strike > 0) { return true }
      if outer_strikeouts < depths.strike { return true }
    }

    spec passed = tokens[..position + 1]
    prove depths.quote == depth(passed, :quote) and depths.code == depth(passed, :code)
    prove depths.strike == depth(passed, :strike)
    prove depths.bold == depth(unquoted(passed), :bold)
    prove own_strikeouts == depth(unquoted(passed), :strike)
    prove not is_overridden(passed)
  }

  false
}

// Code hides the quotation tags in it, so code that begins or ends in a quotation can swallow the
// author's own text, or let it out of their own code. This follows the author's tags alone, taking
// each quotation to end at its [/quote] even in code, and compares the two readings.
fn is_overridden_by_code(tokens: [Token]) -> Bool {
  if not tokens.any(token => token is :shown_open(:quote) | :shown_close(:quote)) { return false }

  every_tag = tokens.map(as_if_not_shown)
  (ends_in_all, ends_outside_code) = (unpaired_ends_after(every_tag), unpaired_ends_after(tokens))
  var depths = Depths {}, own = Depths {}, before_code = Depths {}
  for position, token in tokens {
    if token is :open(:code) and depths.code == 0 { before_code = own }
    is_end_of_code = token is :close(:code) and depths.code == 1
    was_outside = not own.is_quoted()

    // The author's own [noparse] may show a [code], or the other way around.
    is_only_shown = token is :shown_open(:code) | :shown_close(:code) and before_code.quote == 0
    if not is_only_shown { own.pass_if_own(every_tag[position]) }
    depths.pass(token)

    // A lone [quote] or [/quote] in the code was just an example if counting it would leave this
    // [/code] or a later [/quote] unpaired, or if both are in the author's own code.
    if is_end_of_code and own.quote != before_code.quote {
      is_paired = not was_outside and own.quote == ends_in_all[position]
      if not is_paired or (depths.quote == 0 and ends_outside_code[position] == 0) {
        own = before_code
      }
    }

    if own.quote == 0 and own.shows_bold() != depths.shows_bold() { return true }
  }

  false
}

fn Depths.shows_bold(self) -> Bool { @bold > 0 and not @is_hidden() }

// In a quotation, only quotation tags count. In code, so do those for code.
fn Depths.pass_if_own(edit self, token: Token) {
  (:open(tag) | :close(tag)) = token else return
  if tag is :quote or (@quote == 0 and (tag is :code or @code == 0)) { @pass(token) }
}

fn as_if_not_shown(token: Token) -> Token {
  match token {
    :shown_open(tag) => :open(tag)
    :shown_close(tag) => :close(tag)
    else => token
  }
}

// For each token, how many of the later [/quote]s have no later [quote] to pair with.
fn unpaired_ends_after(tokens: [Token]) -> List<Int> {
  var counts = List.filled(tokens.size, 0), unpaired = 0
  for position, token in reverse tokens {
    counts[position] = unpaired
    if token is :close(:quote) { unpaired += 1 }
    if token is :open(:quote) and unpaired > 0 { unpaired -= 1 }
  }

  counts
}
