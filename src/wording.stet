// Tells a poll's choices from the set words around them, such as "vote", "new" and "unvote". A
// word that's a choice's whole name or nickname is that choice, and not a set word.
import ./names { Names }
import ./words

pub const withdrawals: List<List<Text>> = [
  "unvote", "un vote", "unvoting", "withdraw", "withdrawing", "withdrawn", "retract", "abstain",
  "abstaining", "cancel my vote", "remove my vote", "count me out",
].map(phrase => words.split(phrase))

const withdrawing_words: List<Text> =
  withdrawals.filter(opening => opening is [_] | [_, "my", "vote"]).map(opening => opening[0])

// A run of a phrase's words, as they read in one poll. `start` is where they begin in the phrase.
pub data Wording { words: [Text], choices: read Names, start: Int = 0 }

pub fn Wording.before(self, end: Int) -> Wording { Wording { ..self, words: @words[..end] } }

pub fn Wording.from(self, at: Int) -> Wording {
  Wording { ..self, words: @words[at..], start: @start + at }
}

// Whether the word there is a choice's name, and so can't be a set word.
pub fn Wording.is_choice(self, at: Int) -> Bool { @choices.is_one_word_name(@words[at]) }

pub fn Wording.has_choice(self) -> Bool {
  for at in 0..@words.size {
    if @is_choice(at) { return true }
  }

  false
}

pub fn Wording.find_last_set_word(self, is_wanted: fn(Str) -> Bool) -> Int? {
  for at, word in reverse @words {
    if is_wanted(word) and not @is_choice(at) { return at }
  }

  none
}

pub fn Wording.ends_with_set_word(self, word: Str) -> Bool {
  @words.last() is some(last) and last == word and not @is_choice(@words.size - 1)
}

// These words are only a lead-in and a sign-off, and no choice is hidden among them.
pub fn Wording.names_nothing(self) -> Bool {
  words.core(@words).is_empty() and @choices.written_in(@words).is_empty()
}

// The words that withdraw, and those that follow them. If there's a choice called Yes or Out, then
// "Yes, unvote" or "count me out" names it, and is no plain withdrawal.
pub fn Wording.cut_withdrawal(self) -> ([Text], Wording)? {
  rest = words.without_lead_in(@words)
  opening = try withdrawals.first_where(phrase => rest.first_items(phrase.size) == phrase)
  start = @words.size - rest.size
  end = start + opening.size
  if @before(if is_about_vote(rest) { start } else { end }).has_choice() { return none }
  (@words[start..end], @from(end))
}

pub fn Wording.is_name_in_full(self) -> Bool { @in_full() is some([_, ..]) }

// Every choice that the words could stand for.
pub fn Wording.meant(self) -> List<Text> {
  in_full = @in_full() else return []
  @choices.choices_given(in_full, @words)
}

// The choices that the words spell out, or none if they can't stand for a choice even as its
// abbreviation. "Cancel my vote" only looks like the choice Cancel and a sign-off, though "Cancel
// vote of thanks" may be a name of its own.
fn Wording.in_full(self) -> List<Text>? {
  named = @choices.in_full(@words)
  if named.is_empty() or not @words.any(word => withdrawing_words.has(word)) { return named }

  rest = words.without_lead_in(@words)
  is_only_about_vote = is_about_vote(rest) and words.without_sign_off(rest).size == 1
  if is_only_about_vote and @choices.in_full(rest[..1]) == named { none } else { named }
}

// In words that begin as "cancel my vote" or "withdraw vote" does, the first is a set word whatever
// the choices are called. No other module has to know of this exception.
fn is_about_vote(rest: [Text]) -> Bool {
  rest is [_, "vote", ..] | [_, "my", "vote", ..] and withdrawing_words.has(rest[0])
}
