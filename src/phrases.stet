// Reads a bold phrase as what it asks for.
import ./ballots { Request }
import ./grammar { Clause, clauses_in }
import ./doubts { is_in_doubt }
import ./names { Context }
import ./wording { Wording }
import ./words

// Returns nothing for bold that's only emphasis.
pub fn requests(phrase: Str, context: Context) -> List<Request> {
  claim every request in result {
    if request is :choose(choice) { context.choices.has(choice) }
  }

  requests_in(phrase, words.split(phrase), context)
}

// Like `requests`, for a phrase that has already been split into `all` of its words.
pub fn requests_in(phrase: Str, all: [Text], context: Context) -> List<Request> {
  claim every request in result {
    if request is :choose(choice) { context.choices.has(choice) }
  }

  whole = Wording { words: all, choices: context.choices }
  read_phrase(phrase, whole, clauses_in(whole), context)
}

// What "same as" this name would ask for.
pub fn copying(name: Str, context: Context) -> List<Request> {
  all = words.split(name)
  whole = Wording { words: all, choices: context.choices }
  read_phrase(name, whole, [Clause { act: :same_as, wording: whole }], context)
}

fn read_phrase(phrase: Str, all: Wording, clauses: [Clause], context: Context) -> List<Request> {
  found = read_clauses(clauses, context)
  if found.is_empty() { return [] }

  if is_in_doubt(phrase, all, clauses, found, context) { return [:unclear(:not_understood)] }
  found
}

fn read_clauses(clauses: [Clause], context: Context) -> List<Request> {
  found = clauses.map(clause => match clause.act {
    :choose => choose(clause.wording)
    :withdraw => withdraw(clause.wording)
    :same_as => same_as(clause.wording, context)
  })

  match found {
    [:withdraw(some(given_up)), :choose(choice)] if given_up == choice => [:unclear(:conflicting)]
    [:unclear(:not_understood)]
      if clauses[0].act is :choose and not looks_like_vote(clauses[0].wording.words, context) => []
    else => found
  }
}

// A bare "My vote:" doesn't, since the choice may follow in bold of its own.
fn looks_like_vote(all: [Text], context: Context) -> Bool {
  has_vote_word = all.any(word => word is "vote" | "voting" | "unvote")
  (has_vote_word and not words.core(all).is_empty())
    or context.choices.is_mentioned_in(all)
    or not context.choices.in_full(all).is_empty()
}

fn choose(name: Wording) -> Request {
  match name.meant() {
    [] => :unclear(:not_understood)
    [choice] => :choose(choice)
    several => :unclear(:ambiguous(several))
  }
}

fn withdraw(name: Wording) -> Request {
  if name.names_nothing() { return :withdraw(none) }
  match choose(name) {
    :choose(choice) => :withdraw(choice)
    unclear => unclear
  }
}

// When one Dave writes "same as Dave", he means the other.
fn same_as(name: Wording, context: Context) -> Request {
  members = context.members.members_for(name.words)

  // "Same as Ann now" says more than "same as Ann" if there's a choice called Now.
  if name.has_choice()
      and context.members.span_of(members, name.words) is some((_, end))
      and name.from(end).has_choice() {
    return :unclear(:unknown_member)
  }

  match members.filter(member => member != context.author) {
    [] => :unclear(:unknown_member)
    [member] => :same_as(member)
    several => :unclear(:ambiguous(several))
  }
}
