// Reads a bold phrase as what it asks for.
import unicode
import ./ballots { Member, Request }
import ./names { Names }
import ./words

const withdrawals: List<List<Text>> = [
  "unvote", "un vote", "unvoting", "withdraw", "withdrawing", "withdrawn", "retract", "abstain",
  "abstaining", "cancel my vote", "remove my vote", "count me out",
].map(phrase => words.split(phrase))

const withdrawing_words: List<Text> =
  withdrawals.filter(opening => opening is [_] | [_, "my", "vote"]).map(opening => opening[0])

// Returns nothing for bold that's only emphasis.
pub fn requests(phrase: Str, context: names.Context) -> List<Request> {
  claim every request in result {
    if request is :choose(choice) { context.choices.has(choice) }
  }

  requests_in(phrase, words.split(phrase), context)
}

// Like `requests`, for a phrase that has already been split into `all` of its words.
pub fn requests_in(phrase: Str, all: [Text], context: names.Context) -> List<Request> {
  read_phrase(phrase, all, clauses_in(all, context), context)
}

// What "same as" this name would ask for.
pub fn copying(name: Str, context: names.Context) -> List<Request> {
  all = words.split(name)
  read_phrase(name, all, [Clause { act: :same_as, words: all }], context)
}

fn read_phrase(
  phrase: Str,
  all: [Text],
  clauses: [Clause],
  context: names.Context,
) -> List<Request> {
  found = read_clauses(clauses, context)
  if found.is_empty() { return [] }

  name = if found is [:choose(choice)] { choice[..] } else { "" }
  if is_doubting(phrase, name)
      or is_asking(all, clauses, context)
      or is_leaving(all, clauses, context)
      or is_listing(phrase, clauses, found, context) {
    return [:unclear(:not_understood)]
  }

  found
}

// "Is it the zoo" is a question without its mark, but "Is It Cake Night" may be just a name.
fn is_asking(all: [Text], clauses: [Clause], context: names.Context) -> Bool {
  questions = questions_in(all)
  if questions == 0 { return false }

  questions > clauses.sum(clause => clause.questions_in_name(context))
}

// A choice's one-word name is no part of a question if it's only written once, so "AM it is" asks
// nothing, but "Am I down for AM" does.
fn Clause.questions_in_name(self, context: names.Context) -> Int {
  (start, end) = @name_span(context) else return 0
  if @act is not :same_as
      and @words[start..end] is [word]
      and context.choices.is_one_word_name(word)
      and @words.count(each => each == word) == 1 {
    return questions_in(@words[max(start - 1, 0)..min(end + 1, @words.size)])
  }

  questions_in(@words[start..end])
}

fn questions_in(all: [Text]) -> Int {
  var count = 0
  for at in 0..all.size {
    if all[at..] is ["is" | "am" | "will" | "would", "it" | "that" | "i", ..] { count += 1 }
  }

  count
}

// "Changing my zoo vote" names the choice that's being left. In "Switching: unvote zoo, vote Lyme",
// the choice is Lyme.
fn is_leaving(all: [Text], clauses: [Clause], context: names.Context) -> Bool {
  if not all.any(is_change) { return false }
  clause = clauses.last_where(each => each.act is not :same_as) else return false
  (start, end) = clause.name_span(context) else return false
  all[..clause.start + start].any(
    word => is_change(word) and not context.choices.is_one_word_name(word)
  ) and clause.words[end..] is ["vote", ..]
}

fn is_change(word: Str) -> Bool { word is "change" | "changing" | "switch" | "switching" }

const list_marks = ascii_set("/\\|,;+\n")

// "C Zoo" is short for Chester Zoo even if another choice is called C, but "C/Zoo" offers the two.
fn is_listing(phrase: Str, clauses: [Clause], found: [Request], context: names.Context) -> Bool {
  for at, request in found {
    :choose(choice) = request else continue
    clause = clauses[at]
    if not clause.words.any(word => context.choices.is_rival(word, choice)) { continue }
    (start, end) = clause.name_span(context) else continue
    name = clause.words[start..end]
    parts = phrase.split_in(list_marks).map(part => words.split(part))
    return name.any(word => word is "and" | "or")
      or not parts.any(part => words.has_run(part, name))
  }

  false
}

// A mark that's written as part of the choice's own name, as in "Whodunnit? Night", is no sign of
// doubt. In "Night?" it is.
pub fn is_doubting(phrase: Str, name: Str) -> Bool {
  marks = doubting_marks_in(phrase)
  if marks == 0 { return false }

  written = unicode.fold_full(phrase)
  name_words = name.words().filter(word => written.contains(unicode.fold_full(word)))
  marks > name_words.sum(word => doubting_marks_in(word))
}

// These make a phrase a question or a refusal, or strike it out, though they aren't words.
const question_marks = "?？﹖︖¿⸮‽⸘⁇⁈⁉❓❔🙹🙺🙻🯄⩻⩼՞\u{61f}፧᥅⳺⳻⹔꘏꛷𑅃\u{1e95f}"
const crosses = "❌❎✖✕✗✘×☒☓⛝⭙⮽🗙🗴🗵🗶🗷🞨🞩🞪🞫🞬🞭🞮🯀"
const refusing_signs = "👎🖓🙅🚫🛇⛔"

const lines_through =
  "\u{334}\u{335}\u{336}\u{337}\u{338}\u{20d2}\u{20d3}\u{20e0}\u{20e5}\u{20e6}\u{20ea}\u{20eb}"

const doubting_marks =
  Set.of("{question_marks}{crosses}{refusing_signs}{lines_through}".char_list())

fn doubting_marks_in(text: Str) -> Int { text.chars.filter(c => doubting_marks.has(c)).size }

// The words that name a choice or a member, with any lead-in and sign-off, and what's asked of it.
// `start` is where they begin in the phrase.
data Clause { act: Act, words: [Text], start: Int = 0 }
type Act = choose | withdraw | same_as

// Where the name starts and ends in the clause's words, if they name anything.
fn Clause.name_span(self, context: names.Context) -> (Int, Int)? {
  if @act is :same_as {
    context.members.span_of(context.members.members_for(@words), @words)
  } else {
    context.choices.span_of(context.choices.choices_for(@words), @words)
  }
}

fn clauses_in(all: [Text], context: names.Context) -> List<Clause> {
  // A choice may be called "Same as last year".
  if not context.choices.in_full(all).is_empty() and not passes_for_choice(all, context) {
    return [Clause { act: :choose, words: all }]
  }

  if cut_withdrawal(all, context) is some((opening, rest)) {
    // "Unvote Zoo, vote Lyme" asks for two things, but "withdraw my vote for Zoo" only for one.
    start = all.size - rest.size
    at = second_vote(opening, rest, context)
      else return [Clause { act: :withdraw, words: rest, start }]
    return [
      Clause { act: :withdraw, words: rest[..at], start },
      Clause { act: :choose, words: rest[at..], start: start + at },
    ]
  }

  at = find_same_as(all) else return [Clause { act: :choose, words: all }]
  copying = Clause { act: :same_as, words: all[at + 2..], start: at + 2 }
  if words.without_lead_in(all[..at]).is_empty() and names_nothing(all[..at], context) {
    return [copying]
  }

  [Clause { act: :choose, words: all[..at] }, copying]  // As in "Zoo, same as Ann".
}

fn read_clauses(clauses: [Clause], context: names.Context) -> List<Request> {
  found = clauses.map(clause => match clause.act {
    :choose => choose(clause.words, context)
    :withdraw => withdraw(clause.words, context)
    :same_as => same_as(clause.words, context)
  })

  match found {
    [:withdraw(some(given_up)), :choose(choice)] if given_up == choice => [:unclear(:conflicting)]
    [:unclear(:not_understood)]
      if clauses[0].act is :choose and not looks_like_vote(clauses[0].words, context) => []
    else => found
  }
}

// A bare "My vote:" doesn't, since the choice may follow in bold of its own.
fn looks_like_vote(all: [Text], context: names.Context) -> Bool {
  has_vote_word = all.any(word => word is "vote" | "voting" | "unvote")
  (has_vote_word and not words.core(all).is_empty())
    or context.choices.is_mentioned_in(all)
    or not context.choices.in_full(all).is_empty()
}

// These words are only a lead-in and a sign-off, and no choice is hidden among them.
fn names_nothing(all: [Text], context: names.Context) -> Bool {
  words.core(all).is_empty() and context.choices.written_in(all).is_empty()
}

// The words that withdraw, and those that follow them. If there's a choice called Yes or Out, then
// "Yes, unvote" or "count me out" names it, and is no plain withdrawal.
fn cut_withdrawal(all: [Text], context: names.Context) -> ([Text], [Text])? {
  rest = words.without_lead_in(all)
  opening = try withdrawals.first_where(phrase => rest.first_items(phrase.size) == phrase)
  end = all.size - rest.size + if is_about_vote(rest) { 0 } else { opening.size }
  if all[..end].any(word => context.choices.is_one_word_name(word)) { return none }
  (rest[..opening.size], rest[opening.size..])
}

// These words begin as "cancel my vote" or "withdraw vote" does, so the first one isn't a choice.
fn is_about_vote(rest: [Text]) -> Bool {
  rest is [_, "vote", ..] | [_, "my", "vote", ..] and withdrawing_words.has(rest[0])
}

// "Cancel my vote" looks like the choice Cancel and a sign-off.
fn passes_for_choice(all: [Text], context: names.Context) -> Bool {
  if not all.any(word => withdrawing_words.has(word)) { return false }
  rest = words.without_lead_in(all)
  if not is_about_vote(rest) or words.without_sign_off(rest).size > 1 { return false }
  named = context.choices.in_full(rest[..1])
  not named.is_empty() and context.choices.in_full(all) == named
}

fn second_vote(opening: [Text], rest: [Text], context: names.Context) -> Int? {
  if context.choices.is_one_word_name("vote") { return none }
  vote = try rest.find_last_where(word => word == "vote")
  has_new = rest[..vote] is [.., "new"] and not context.choices.is_one_word_name("new")
  at = if has_new { vote - 1 } else { vote }
  if not is_new_vote(opening, rest[..at], context) { return none }
  if names_nothing(rest[at..], context) { none } else { at }
}

// Whether the withdrawal is plainly over, so that a "vote" after these words begins another. If
// not, it's the vote that's being withdrawn, as in "retract vote: Zoo".
fn is_new_vote(opening: [Text], between: [Text], context: names.Context) -> Bool {
  match between {
    [] => opening is [.., "vote" | "unvote" | "unvoting"]
    [.., last] if context.choices.is_one_word_name(last) => true
    [.., "vote" | "and" | "then" | "so" | "now" | "instead" | "to"] => true
    [.., "i" | "id" | "ill" | "will" | "would" | "lets"] => true
    [.., "my" | "me" | "the" | "that" | "a"] => false
    else => not names_nothing(between, context)  // It has named what it gives up.
  }
}

fn find_same_as(all: [Text]) -> Int? {
  for at in 1..all.size {
    if all[at - 1] == "same" and all[at] == "as" { return at - 1 }
  }

  none
}

fn choose(name: [Text], context: names.Context) -> Request {
  if passes_for_choice(name, context) { return :unclear(:not_understood) }
  match context.choices.choices_for(name) {
    [] => :unclear(:not_understood)
    [choice] => :choose(choice)
    several => :unclear(:ambiguous(several))
  }
}

fn withdraw(name: [Text], context: names.Context) -> Request {
  if names_nothing(name, context) { return :withdraw(none) }
  match choose(name, context) {
    :choose(choice) => :withdraw(choice)
    unclear => unclear
  }
}

// When one Dave writes "same as Dave", he means the other.
fn same_as(name: [Text], context: names.Context) -> Request {
  members = context.members.members_for(name)

  // "Same as Ann now" says more than "same as Ann" if there's a choice called Now.
  if name.any(word => context.choices.is_one_word_name(word))
      and context.members.span_of(members, name) is some((_, end))
      and name[end..].any(word => context.choices.is_one_word_name(word)) {
    return :unclear(:unknown_member)
  }

  match members.filter(member => member != context.author) {
    [] => :unclear(:unknown_member)
    [member] => :same_as(member)
    several => :unclear(:ambiguous(several))
  }
}
