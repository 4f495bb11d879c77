// Reads a bold phrase as what it asks for.
import ./ballots { Request }
import ./clauses { Clause, clauses_in, names_nothing, passes_for_choice }
import ./doubts { is_in_doubt }
import ./names { Context }
import ./words

// Returns nothing for bold that's only emphasis.
pub fn requests(phrase: Str, context: names.Context) -> List<Request> {
  claim every request in result {
    if request is :choose(choice) { context.choices.has(choice) }
  }

  requests_in(phrase, words.split(phrase), context)
}

// Like `requests`, for a phrase that has already been split into `all` of its words.
pub fn requests_in(phrase: Str, all: [Text], context: names.Context) -> List<Request> {
  read_phrase(phrase, all, clauses_in(all, context), context)
}

// What "same as" this name would ask for.
pub fn copying(name: Str, context: names.Context) -> List<Request> {
  all = words.split(name)
  read_phrase(name, all, [Clause { act: :same_as, words: all }], context)
}

fn read_phrase(
  phrase: Str,
  all: [Text],
  clauses: [Clause],
  context: names.Context,
) -> List<Request> {
  found = read_clauses(clauses, context)
  if found.is_empty() { return [] }

  if is_in_doubt(phrase, all, clauses, found, context) { return [:unclear(:not_understood)] }
  found
}

fn read_clauses(clauses: [Clause], context: names.Context) -> List<Request> {
  found = clauses.map(clause => match clause.act {
    :choose => choose(clause.words, context)
    :withdraw => withdraw(clause.words, context)
    :same_as => same_as(clause.words, context)
  })

  match found {
    [:withdraw(some(given_up)), :choose(choice)] if given_up == choice => [:unclear(:conflicting)]
    [:unclear(:not_understood)]
      if clauses[0].act is :choose and not looks_like_vote(clauses[0].words, context) => []
    else => found
  }
}

// A bare "My vote:" doesn't, since the choice may follow in bold of its own.
fn looks_like_vote(all: [Text], context: names.Context) -> Bool {
  has_vote_word = all.any(word => word is "vote" | "voting" | "unvote")
  (has_vote_word and not words.core(all).is_empty())
    or context.choices.is_mentioned_in(all)
    or not context.choices.in_full(all).is_empty()
}

fn choose(name: [Text], context: names.Context) -> Request {
  if passes_for_choice(name, context) { return :unclear(:not_understood) }
  match context.choices.choices_for(name) {
    [] => :unclear(:not_understood)
    [choice] => :choose(choice)
    several => :unclear(:ambiguous(several))
  }
}

fn withdraw(name: [Text], context: names.Context) -> Request {
  if names_nothing(name, context) { return :withdraw(none) }
  match choose(name, context) {
    :choose(choice) => :withdraw(choice)
    unclear => unclear
  }
}

// When one Dave writes "same as Dave", he means the other.
fn same_as(name: [Text], context: names.Context) -> Request {
  members = context.members.members_for(name)

  // "Same as Ann now" says more than "same as Ann" if there's a choice called Now.
  if name.any(word => context.choices.is_one_word_name(word))
      and context.members.span_of(members, name) is some((_, end))
      and name[end..].any(word => context.choices.is_one_word_name(word)) {
    return :unclear(:unknown_member)
  }

  match members.filter(member => member != context.author) {
    [] => :unclear(:unknown_member)
    [member] => :same_as(member)
    several => :unclear(:ambiguous(several))
  }
}
