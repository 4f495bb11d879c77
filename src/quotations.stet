// Reads the bold phrases under a quotation, where "+1" is "same as" the member who is quoted.
import ./ballots { Request }
import ./doubts
import ./phrases
import ./words
import ./names { Context }

// Only the name in a quotation's tag is read, and never its words. `copying` is kept, so that a
// long name isn't read again for each "+1".
pub type Quotation { name: Str, copying: List<Request>? = none }
  claim @copying is none | some([:same_as(_) | :unclear(_)])

pub fn Quotation.new(name: Str) -> Quotation { Quotation { name } }

pub spec fn agrees(all: [Text]) -> Bool {
  all == ["+1"] or all == ["same"] or all == ["same", "here"] or all == ["me", "too"]
}

pub fn Quotation.requests(edit self, phrase: Str, context: Context) -> List<Request> {
  claim every request in result {
    if request is :choose(choice) { context.choices.has(choice) }
  }

  // Agreeing is never taken for emphasis or a withdrawal, and a "+1" is never lost after a bare
  // withdrawal. Nothing else is read differently.
  claim if agrees(words.split(phrase)) {
    result is [:choose(_) | :same_as(_) | :unclear(_)]
  } else if phrases.requests(phrase, context) is [:withdraw(none)]
      and words.without_lead_in(words.split(phrase)).has("+1") {
    result is [:unclear(:not_understood)]
  } else {
    result == phrases.requests(phrase, context)
  }

  all = words.split(phrase)
  found = phrases.requests_in(phrase, all, context)
  if withdraws_before_plus_one(all, found) { return [:unclear(:not_understood)] }

  names_a_choice = found is [:choose(_) | :unclear(:ambiguous(_))]
  if names_a_choice or not is_agreeing(all) { return found }
  if doubts.has_doubting_mark(phrase, "") { return [:unclear(:not_understood)] }
  if @copying is some(known) { return known }

  copying = phrases.copying(@name, context)
  @copying = copying
  copying
}

// "Unvote, +1" may be agreeing, or taking back a "+1", while "+1, unvote" only withdraws. "+1" is
// one of the lead-ins, and only those can come before a withdrawal. So any "+1" that's left without
// them comes after it.
fn withdraws_before_plus_one(all: [Text], found: [Request]) -> Bool {
  found is [:withdraw(none)] and words.without_lead_in(all).has("+1")
}

fn is_agreeing(all: [Text]) -> Bool { all is ["+1"] | ["same"] | ["same", "here"] | ["me", "too"] }
