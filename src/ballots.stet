// Who is voting for what, and how one post changes that. Nothing here reads what members wrote.

// Members and choices go by their full names, once nicknames and abbreviations are resolved.
pub type Member = Text
pub type Choice = Text

// Which post this is, who wrote it and when.
pub data Heading { number: Int, author: Member, posted: Moment }

pub data Vote { member: Member, choice: Choice, post: Int, copied_from: Member? = none }

// One thing that a post asks for.
pub type Request =
  | choose(Choice)
  | same_as(Member)
  | withdraw(Choice?)  // It may name the choice that's being given up.
  | unclear(Doubt)

// Why a post couldn't be counted.
pub type Doubt =
  | ambiguous(List<Text>)  // These choices or members all fit.
  | no_vote_to_copy(Member)
  | not_their_vote(Choice)
  | conflicting

pub type Outcome = nothing | late | voted(Vote) | withdrew | unclear(Doubt)

pub type Ballots { pub readonly deadline: Moment, pub readonly live: Map<Member, Vote> }
  // A vote is kept under its own member's name, so nobody has two.
  claim every member, vote in @live { vote.member == member }

pub fn Ballots.new(deadline: Moment) -> Ballots {
  claim result.deadline == deadline and result.live.is_empty()

  Ballots { deadline, live: Map() }
}

pub fn Ballots.choice_of(self, member: Member) -> Choice? { @live.get(member)?.choice }

// Applies all that one post asks for, or none of it.
pub fn Ballots.cast(edit self, post: Heading, requests: [Request]) -> Outcome {
  if requests.is_empty() { return :nothing }
  if post.posted > @deadline { return :late }

  outcome = @decide(post, requests)
  match outcome {
    :voted(vote) => @live[post.author] = vote
    :withdrew => _ = @live.swap_remove(post.author)
    :nothing | :late | :unclear(_) => {}
  }

  outcome
}

// A post may withdraw and then vote, and may repeat its vote. Anything else after a vote conflicts
// with it.
fn Ballots.decide(self, post: Heading, requests: [Request]) -> Outcome {
  var outcome = Outcome.nothing
  for request in requests {
    next = @resolve(post, request)
    if next is :unclear(_) { return next }
    if outcome is :voted(first) {
      if not (next is :voted(again) and again.choice == first.choice) {
        return :unclear(:conflicting)
      }
    } else {
      outcome = next
    }
  }

  outcome
}

// What the request would do if it were the only one in its post.
fn Ballots.resolve(self, post: Heading, request: Request) -> Outcome {
  match request {
    :choose(choice) => :voted(Vote { member: post.author, choice, post: post.number })
    :same_as(other) => {
      choice = @choice_of(other) else return :unclear(:no_vote_to_copy(other))
      :voted(Vote { member: post.author, choice, post: post.number, copied_from: other })
    }
    :withdraw(some(choice)) if @choice_of(post.author) != choice =>
      :unclear(:not_their_vote(choice))
    :withdraw(_) => :withdrew
    :unclear(doubt) => :unclear(doubt)
  }
}

// The live votes for a choice, in the order that they were posted.
pub fn Ballots.votes_for(self, choice: Choice) -> List<Vote> {
  @live.values().filter(vote => vote.choice == choice).sorted_by(vote => vote.post)
}
