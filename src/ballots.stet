// Who is voting for what, and how one post changes that. Nothing here reads what members wrote.

// Members and choices go by their full names, once nicknames and abbreviations are resolved.
pub type Member = Text
pub type Choice = Text

// Which post this is, who wrote it and when.
pub data Heading { number: Int, author: Member, posted: Moment }

pub data Vote { member: Member, choice: Choice, post: Int, copied_from: Member? = none }

// One thing that a post asks for.
pub type Request =
  | choose(Choice)
  | same_as(Member)
  | withdraw(Choice?)  // It may name the choice that's being given up.
  | unclear(Doubt)

// Why a post couldn't be counted.
pub type Doubt =
  | ambiguous(List<Text>)  // These choices or members all fit.
  | not_understood
  | unknown_member
  | no_vote_to_copy(Member)
  | not_their_vote(Choice)
  | conflicting
  | broken_tags

pub type Outcome = nothing | late | voted(Vote) | withdrew | unclear(Doubt)

pub type Ballots { pub readonly deadline: Moment, pub readonly live: Map<Member, Vote> }
  // A vote is kept under its own member's name, so nobody has two.
  claim every member, vote in @live { vote.member == member }

pub fn Ballots.new(deadline: Moment) -> Ballots {
  claim result.deadline == deadline and result.live.is_empty()

  Ballots { deadline, live: Map() }
}

pub fn Ballots.is_in_time(self, post: Heading) -> Bool { post.posted <= @deadline }

pub fn Ballots.choice_of(self, member: Member) -> Choice? { @live.get(member)?.choice }

// What a post should do, said without `decide` and `resolve`. `live` is the votes just before it.

// The choice that a request names or copies.
pub spec fn wanted(live: SpecMap<Member, Vote>, request: Request) -> Choice? {
  match request {
    :choose(choice) => choice
    :same_as(other) => live.get(other)?.choice
    :withdraw(_) | :unclear(_) => none
  }
}

pub spec fn can_be_met(live: SpecMap<Member, Vote>, author: Member, request: Request) -> Bool {
  match request {
    :choose(_) | :withdraw(none) => true
    :same_as(other) => live.has(other)
    :withdraw(some(choice)) => live.get(author)?.choice == choice
    :unclear(_) => false
  }
}

// Every request can be met, and whatever follows a vote is a vote for the same choice.
pub spec fn is_clear(live: SpecMap<Member, Vote>, author: Member, requests: [Request]) -> Bool {
  (every request in requests { can_be_met(live, author, request) })
    and every i in 1..requests.size {
      wanted(live, requests[i - 1]) is none
        or wanted(live, requests[i]) == wanted(live, requests[i - 1])
    }
}

// The member who is copied by the post's first vote, if that's a "same as".
pub spec fn copied_member(requests: [Request]) -> Member? {
  :same_as(other) =
    try requests.first_where(request => request is not :withdraw(_)) else return none
  other
}

// Applies all that one post asks for, or none of it.
pub fn Ballots.cast(edit self, post: Heading, requests: [Request]) -> Outcome {
  spec before = old self
  spec live = SpecMap.of(before.live)
  spec is_in_time = post.posted <= before.deadline

  claim @deadline == before.deadline

  // Nobody else's vote changes, even if they once said "same as" this author.
  claim every other: Member {
    other == post.author or @live.get(other) == before.live.get(other)
  }

  // The outcome that's reported is what happened to the author's vote.
  claim match result {
    :voted(vote) => @live.get(post.author) == vote and vote.post == post.number
    :withdrew => not @live.has(post.author)
    :nothing | :late | :unclear(_) => identical(self, before)
  }

  claim (result is :nothing) == requests.is_empty()
  claim (result is :late) == (not is_in_time and not requests.is_empty())

  // However many things a post asks for, it takes effect just when it's clear.
  claim (result is :unclear(_)) == (is_in_time and not is_clear(live, post.author, requests))
  claim if is_in_time and is_clear(live, post.author, requests) and requests.last() is some(last) {
    @choice_of(post.author) == wanted(live, last)
  }

  // A vote is shown as "same as" someone just when the post's first vote copies them.
  claim if result is :voted(vote) { vote.copied_from == copied_member(requests) }

  // Whatever `is_clear` allows, nobody is given a choice that they didn't ask for or that goes
  // against another in their post, and nobody loses a vote without withdrawing it.
  claim match result {
    :voted(vote) => (any request in requests { wanted(live, request) == vote.choice })
      and every request in requests {
        request is :withdraw(_) or wanted(live, request) == vote.choice
      }
    :withdrew => every request in requests { request is :withdraw(_) }
    :nothing | :late | :unclear(_) => true
  }

  if requests.is_empty() { return :nothing }
  if not @is_in_time(post) { return :late }

  outcome = @decide(post, requests)
  match outcome {
    :voted(vote) => @live[post.author] = vote
    :withdrew => _ = @live.swap_remove(post.author)
    :nothing | :late | :unclear(_) => {}
  }

  outcome
}

// A post may withdraw and then vote, and may repeat its vote. Anything else after a vote conflicts
// with it.
fn Ballots.decide(self, post: Heading, requests: [Request]) -> Outcome {
  spec live = SpecMap.of(@live)

  claim (result is :unclear(_)) == not is_clear(live, post.author, requests)
  claim result is :unclear(_) or settles(live, post, requests, result)

  var outcome = Outcome.nothing
  for at, request in requests {
    invariant is_clear(live, post.author, requests[..at])
    invariant settles(live, post, requests[..at], outcome)

    next = @resolve(post, request)
    if next is :unclear(_) { return next }
    if outcome is :voted(first) {
      if not (next is :voted(again) and again.choice == first.choice) {
        return :unclear(:conflicting)
      }
    } else {
      outcome = next
    }
  }

  outcome
}

// The outcome is the one that these requests come to, given that they're clear.
spec fn settles(
  live: SpecMap<Member, Vote>,
  post: Heading,
  requests: [Request],
  outcome: Outcome,
) -> Bool {
  last = requests.last() else return outcome is :nothing
  match outcome {
    :voted(vote) => vote.member == post.author
      and vote.post == post.number
      and wanted(live, last) == vote.choice
      and (every request in requests {
        request is :withdraw(_) or wanted(live, request) == vote.choice
      })
      and vote.copied_from == copied_member(requests)
    :withdrew => every request in requests { request is :withdraw(_) }
    :nothing | :late | :unclear(_) => false
  }
}

// What the request would do if it were the only one in its post.
fn Ballots.resolve(self, post: Heading, request: Request) -> Outcome {
  match request {
    :choose(choice) => :voted(Vote { member: post.author, choice, post: post.number })
    :same_as(other) => {
      choice = @choice_of(other) else return :unclear(:no_vote_to_copy(other))
      :voted(Vote { member: post.author, choice, post: post.number, copied_from: other })
    }
    :withdraw(some(choice)) if @choice_of(post.author) != choice =>
      :unclear(:not_their_vote(choice))
    :withdraw(_) => :withdrew
    :unclear(doubt) => :unclear(doubt)
  }
}

// The live votes for a choice, in the order that they were posted.
pub fn Ballots.votes_for(self, choice: Choice) -> List<Vote> {
  claim every vote in result { vote.choice == choice and @live.get(vote.member) == vote }
  claim every _, vote in @live { vote.choice != choice or result.has(vote) }
  claim result.size == @live.values().count(vote => vote.choice == choice)

  @live.values().filter(vote => vote.choice == choice).sorted_by(vote => vote.post)
}
