// Divides a phrase into clauses, each of which votes, withdraws or says "same as".
import ./names { Context }
import ./wording { Wording }
import ./words

// The words that name a choice or a member, with any lead-in and sign-off, and what's asked of it.
pub data Clause { act: Act, wording: Wording }
pub type Act = choose | withdraw | same_as

// Where the name starts and ends in the clause's words, if they name anything.
pub fn Clause.name_span(self, context: Context) -> (Int, Int)? {
  all = @wording.words
  if @act is :same_as {
    context.members.span_of(context.members.members_for(all), all)
  } else {
    context.choices.span_of(@wording.meant(), all)
  }
}

pub fn clauses_in(all: Wording) -> List<Clause> {
  // A choice may be called "Same as last year".
  if all.is_name_in_full() { return [Clause { act: :choose, wording: all }] }

  if all.cut_withdrawal() is some((opening, rest)) {
    // "Unvote Zoo, vote Lyme" asks for two things, but "withdraw my vote for Zoo" only for one.
    at = second_vote(opening, rest) else return [Clause { act: :withdraw, wording: rest }]
    return [
      Clause { act: :withdraw, wording: rest.before(at) },
      Clause { act: :choose, wording: rest.from(at) },
    ]
  }

  at = find_same_as(all.words) else return [Clause { act: :choose, wording: all }]
  before = all.before(at)
  copying = Clause { act: :same_as, wording: all.from(at + 2) }
  if words.without_lead_in(before.words).is_empty() and before.names_nothing() { return [copying] }

  [Clause { act: :choose, wording: before }, copying]  // As in "Zoo, same as Ann".
}

// Where a vote begins in the `rest` that follows a withdrawal's opening words.
fn second_vote(opening: [Text], rest: Wording) -> Int? {
  vote = try rest.find_last_set_word(word => word == "vote")
  at = if rest.before(vote).ends_with_set_word("new") { vote - 1 } else { vote }
  if is_new_vote(opening, rest.before(at)) and not rest.from(at).names_nothing() {
    at
  } else {
    none
  }
}

// Whether the withdrawal is plainly over, so that a "vote" after these words begins another. If
// not, it's the vote that's being withdrawn, as in "retract vote: Zoo".
fn is_new_vote(opening: [Text], between: Wording) -> Bool {
  match between.words {
    [] => opening is [.., "vote" | "unvote" | "unvoting"]
    _ if between.is_choice(between.words.size - 1) => true
    [.., "vote" | "and" | "then" | "so" | "now" | "instead" | "to"] => true
    [.., "i" | "id" | "ill" | "will" | "would" | "lets"] => true
    [.., "my" | "me" | "the" | "that" | "a"] => false
    else => not between.names_nothing()  // It has named what it gives up.
  }
}

// "Same as" keeps its meaning even if there's a choice called Same, so these are the plain words.
fn find_same_as(all: [Text]) -> Int? {
  for at in 1..all.size {
    if all[at - 1] == "same" and all[at] == "as" { return at - 1 }
  }

  none
}
