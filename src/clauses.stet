// Divides a phrase into clauses, each of which votes, withdraws or says "same as".
import ./names { Context }
import ./words

pub const withdrawals: List<List<Text>> = [
  "unvote", "un vote", "unvoting", "withdraw", "withdrawing", "withdrawn", "retract", "abstain",
  "abstaining", "cancel my vote", "remove my vote", "count me out",
].map(phrase => words.split(phrase))

const withdrawing_words: List<Text> =
  withdrawals.filter(opening => opening is [_] | [_, "my", "vote"]).map(opening => opening[0])

// The words that name a choice or a member, with any lead-in and sign-off, and what's asked of it.
// `start` is where they begin in the phrase.
pub data Clause { act: Act, words: [Text], start: Int = 0 }
pub type Act = choose | withdraw | same_as

// Where the name starts and ends in the clause's words, if they name anything.
pub fn Clause.name_span(self, context: names.Context) -> (Int, Int)? {
  if @act is :same_as {
    context.members.span_of(context.members.members_for(@words), @words)
  } else {
    context.choices.span_of(context.choices.choices_for(@words), @words)
  }
}

pub fn clauses_in(all: [Text], context: names.Context) -> List<Clause> {
  // A choice may be called "Same as last year".
  if not context.choices.in_full(all).is_empty() and not passes_for_choice(all, context) {
    return [Clause { act: :choose, words: all }]
  }

  if cut_withdrawal(all, context) is some((opening, rest)) {
    // "Unvote Zoo, vote Lyme" asks for two things, but "withdraw my vote for Zoo" only for one.
    start = all.size - rest.size
    at = second_vote(opening, rest, context)
      else return [Clause { act: :withdraw, words: rest, start }]
    return [
      Clause { act: :withdraw, words: rest[..at], start },
      Clause { act: :choose, words: rest[at..], start: start + at },
    ]
  }

  at = find_same_as(all) else return [Clause { act: :choose, words: all }]
  copying = Clause { act: :same_as, words: all[at + 2..], start: at + 2 }
  if words.without_lead_in(all[..at]).is_empty() and names_nothing(all[..at], context) {
    return [copying]
  }

  [Clause { act: :choose, words: all[..at] }, copying]  // As in "Zoo, same as Ann".
}

// These words are only a lead-in and a sign-off, and no choice is hidden among them.
pub fn names_nothing(all: [Text], context: names.Context) -> Bool {
  words.core(all).is_empty() and context.choices.written_in(all).is_empty()
}

// The words that withdraw, and those that follow them. If there's a choice called Yes or Out, then
// "Yes, unvote" or "count me out" names it, and is no plain withdrawal.
fn cut_withdrawal(all: [Text], context: names.Context) -> ([Text], [Text])? {
  rest = words.without_lead_in(all)
  opening = try withdrawals.first_where(phrase => rest.first_items(phrase.size) == phrase)
  end = all.size - rest.size + if is_about_vote(rest) { 0 } else { opening.size }
  if all[..end].any(word => context.choices.is_one_word_name(word)) { return none }
  (rest[..opening.size], rest[opening.size..])
}

// These words begin as "cancel my vote" or "withdraw vote" does, so the first one isn't a choice.
fn is_about_vote(rest: [Text]) -> Bool {
  rest is [_, "vote", ..] | [_, "my", "vote", ..] and withdrawing_words.has(rest[0])
}

// "Cancel my vote" looks like the choice Cancel and a sign-off.
pub fn passes_for_choice(all: [Text], context: names.Context) -> Bool {
  if not all.any(word => withdrawing_words.has(word)) { return false }
  rest = words.without_lead_in(all)
  if not is_about_vote(rest) or words.without_sign_off(rest).size > 1 { return false }
  named = context.choices.in_full(rest[..1])
  not named.is_empty() and context.choices.in_full(all) == named
}

fn second_vote(opening: [Text], rest: [Text], context: names.Context) -> Int? {
  if context.choices.is_one_word_name("vote") { return none }
  vote = try rest.find_last_where(word => word == "vote")
  has_new = rest[..vote] is [.., "new"] and not context.choices.is_one_word_name("new")
  at = if has_new { vote - 1 } else { vote }
  if not is_new_vote(opening, rest[..at], context) { return none }
  if names_nothing(rest[at..], context) { none } else { at }
}

// Whether the withdrawal is plainly over, so that a "vote" after these words begins another. If
// not, it's the vote that's being withdrawn, as in "retract vote: Zoo".
fn is_new_vote(opening: [Text], between: [Text], context: names.Context) -> Bool {
  match between {
    [] => opening is [.., "vote" | "unvote" | "unvoting"]
    [.., last] if context.choices.is_one_word_name(last) => true
    [.., "vote" | "and" | "then" | "so" | "now" | "instead" | "to"] => true
    [.., "i" | "id" | "ill" | "will" | "would" | "lets"] => true
    [.., "my" | "me" | "the" | "that" | "a"] => false
    else => not names_nothing(between, context)  // It has named what it gives up.
  }
}

fn find_same_as(all: [Text]) -> Int? {
  for at in 1..all.size {
    if all[at - 1] == "same" and all[at] == "as" { return at - 1 }
  }

  none
}
