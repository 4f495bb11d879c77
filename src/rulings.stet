// The organiser's rulings on posts: how they're written, what they make of a post, and when they're
// refused.
import unicode
import ./ballots { Choice, Doubt, Heading, Member, Outcome }
import ./bold { Bold }
import ./history { Turn, fate_of, vote_of, votes_after }
import ./names { Context }
import ./phrases
import ./readings { Reading }
import ./thread { Post }

pub data Ruling {
  line: Int,  // in the poll file
  post: Int,
  name: Text,    // of the post's author, which catches a mistyped number
  words: Text?,  // what the post is counted as, or none if it's ignored
  note: Text?,
}

pub table Kind | example: Str {
  count        | "count: #7 Ann Lee = Zoo; a note"
  ignore       | "ignore: #7 Ann Lee; a note"
}

// Reads what follows "count:" or "ignore:".
pub fn parse(kind: Kind, entry: Str, line: Int) -> Ruling? {
  (body, after) = entry.cut(';')
  note = unless_blank(after)
  var subject = body, words: Text? = none
  if kind is :count {
    (before, written) = body.cut('=')
    subject = before
    words = try unless_blank(written)
  }

  parts = unicode.words(subject)
  [number, _, ..] = parts else return none
  post = try (try number.strip_prefix("#")).parse_digits(10)
  Ruling { line, post, name: parts[1..].join(" "), words, note }
}

fn unless_blank(text: Str?) -> Text? {
  trimmed = unicode.trim(try text)
  if trimmed.is_empty() { none } else { trimmed }
}

// A post that was ruled on. `phrases` is the bold that its author wrote.
pub data Ruled { post: Heading, phrases: List<Text>, effect: Effect, note: Text? }
pub type Effect = voted(Choice) | withdrew | ignored

// A ruling that doesn't fit the thread, so that there's no count.
pub data Refusal { ruling: Ruling, flaw: Flaw }
pub type Flaw = no_such_post | written_by(Member) | late | unclear(Doubt)

// This is what became of the last of these posts.
pub spec fn is_effect(effect: Effect, deadline: Moment, turns: [Turn]) -> Bool {
  turn = turns.last() else return false
  live = votes_after(deadline, turns[..turns.size - 1])
  fate = fate_of(deadline, live, turn)
  match effect {
    :voted(choice) => fate is :voted and vote_of(live, turn)?.choice == choice
    :withdrew => fate is :withdrew
    :ignored => fate is :nothing
  }
}

// The entry is for the last of these posts, and says truly what the ruling made of it.
pub spec fn Ruled.reports(self, ruling: Ruling, deadline: Moment, turns: [Turn]) -> Bool {
  turns.last()?.post == @post
    and @note == ruling.note
    and (@effect is :ignored) == (ruling.words is none)
    and is_effect(@effect, deadline, turns)
}

pub fn check_posts_exist(by_post: Map<Int, Ruling>, posts: [Post]) {
  claim succeeds == every number, _ in by_post {
    any post in posts { post.heading.number == number }
  }

  if by_post.is_empty() { return }

  numbers = Set.of(posts.map(post => post.heading.number))
  for number, ruling in by_post {
    if not numbers.has(number) { fail Refusal { ruling, flaw: :no_such_post } }
  }
}

// `named` is the member whose account the ruling names, if it's anyone's.
pub fn Ruling.check_author(self, author: Member, named: Member?) {
  if named != author { fail Refusal { ruling: self, flaw: :written_by(author) } }
}

// What's read in place of the post's bold.
pub fn Ruling.reading(self, context: Context) -> Reading {
  phrase = @words else return Reading {}
  Reading { requests: phrases.requests(phrase, context) }
}

// What the ruling came to, given the outcome of its reading. One that counts a post is refused
// unless the post then votes or withdraws.
pub fn Ruling.effect(self, outcome: Outcome, is_in_time: Bool) -> Effect {
  if @words is none { return :ignored }

  flaw: Flaw = match outcome {
    :voted(vote) => return :voted(vote.choice)
    :withdrew => return :withdrew
    :unclear(doubt) => :unclear(doubt)
    :nothing if is_in_time => :unclear(:not_understood)
    :nothing | :late => :late
  }

  fail Refusal { ruling: self, flaw }
}

// What the author wrote is only kept to be shown.
pub fn Ruling.entry(self, post: Heading, written: Bold, effect: Effect) -> Ruled {
  shown: List<Text> = if written.is_broken { [] } else { written.phrases() }
  Ruled { post, phrases: shown, effect, note: @note }
}
