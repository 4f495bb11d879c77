// What a whole thread should come to, for claims to compare the count with. None of this runs.
import ./ballots { Heading, Member, Request, Vote, copied_member, is_clear, wanted }

// A post, once it has been read.
pub spec data Turn { post: Heading, requests: List<Request> }

pub type Fate = nothing | late | unclear | voted | withdrew

// What becomes of a post, when these votes are live.
pub spec fn fate_of(deadline: Moment, live: SpecMap<Member, Vote>, turn: Turn) -> Fate {
  last = turn.requests.last() else return :nothing
  if turn.post.posted > deadline { return :late }
  if not is_clear(live, turn.post.author, turn.requests) { return :unclear }
  if last is :withdraw(_) { :withdrew } else { :voted }
}

// The vote that a clear post asks for, or none if it withdraws.
pub spec fn vote_of(live: SpecMap<Member, Vote>, turn: Turn) -> Vote? {
  last = try turn.requests.last()
  Vote {
    member: turn.post.author,
    choice: try wanted(live, last),
    post: turn.post.number,
    copied_from: copied_member(turn.requests),
  }
}

pub spec fn votes_after(deadline: Moment, turns: [Turn]) -> SpecMap<Member, Vote> {
  turn = turns.last() else return SpecMap<Member, Vote>()
  live = votes_after(deadline, turns[..turns.size - 1])
  if fate_of(deadline, live, turn) is not :voted | :withdrew { return live }
  vote = vote_of(live, turn) else return live.without(turn.post.author)
  live.with_entry(turn.post.author, vote)
}

pub spec fn fate_at(deadline: Moment, turns: [Turn], at: Int) -> Fate {
  require 0 <= at < turns.size

  fate_of(deadline, votes_after(deadline, turns[..at]), turns[at])
}

// The post is this member's, and is a clear vote or withdrawal that came in time.
pub spec fn counts_for(deadline: Moment, turns: [Turn], at: Int, member: Member) -> Bool {
  require 0 <= at < turns.size

  turns[at].post.author == member and fate_at(deadline, turns, at) is :voted | :withdrew
}

// The posts that had this fate, in order.
pub spec fn posts_with(deadline: Moment, turns: [Turn], fate: Fate) -> [Heading] {
  turn = turns.last() else return []
  earlier = turns[..turns.size - 1]
  is_listed = fate_of(deadline, votes_after(deadline, earlier), turn) == fate
  posts_with(deadline, earlier, fate) + if is_listed { [turn.post] } else { [] }
}

// The number of the member's latest post that counts, if it's a withdrawal.
pub spec fn withdrawn_in(deadline: Moment, turns: [Turn], member: Member) -> Int? {
  turn = turns.last() else return none
  at = turns.size - 1
  if not counts_for(deadline, turns, at, member) {
    return withdrawn_in(deadline, turns[..at], member)
  }

  if fate_at(deadline, turns, at) is :withdrew { turn.post.number } else { none }
}

// A member's vote stays as it is through their own unclear and late posts, and through anything
// that others post, including a member whom they copied.
pub proof fn vote_stands(deadline: Moment, turns: [Turn], start: Int, member: Member) {
  require 0 <= start <= turns.size
  require every at in start..turns.size { not counts_for(deadline, turns, at, member) }

  claim votes_after(deadline, turns).get(member)
    == votes_after(deadline, turns[..start]).get(member)
}

// A member ends with what their latest clear post asked for, given the votes of that moment.
pub proof fn latest_post_counts(deadline: Moment, turns: [Turn], latest: Int, member: Member) {
  require 0 <= latest < turns.size and counts_for(deadline, turns, latest, member)
  require every at in latest + 1..turns.size { not counts_for(deadline, turns, at, member) }

  claim votes_after(deadline, turns).get(member)
    == vote_of(votes_after(deadline, turns[..latest]), turns[latest])

  // Nothing after that post changes it.
  vote_stands(deadline, turns, latest + 1, member)
}

pub spec fn asks_to_vote(requests: [Request]) -> Bool {
  any request in requests { request is not :withdraw(_) }
}

// A post that asks to vote in time is counted as a vote, or is listed as unclear.
pub proof fn vote_is_counted_or_listed(deadline: Moment, turns: [Turn], at: Int) {
  require 0 <= at < turns.size and turns[at].post.posted <= deadline
  require asks_to_vote(turns[at].requests)

  claim fate_at(deadline, turns, at) is :voted
    or posts_with(deadline, turns, :unclear).has(turns[at].post)
}

// The votes are what they'd be if the late posts had never been made, wherever those stand.
pub proof fn late_posts_never_count(deadline: Moment, turns: [Turn]) {
  claim votes_after(deadline, turns)
    == votes_after(deadline, turns.filter(turn => turn.post.posted <= deadline))
}

// Where the member's latest post that counts is.
pub spec fn latest_of(deadline: Moment, turns: [Turn], member: Member) -> Int? {
  claim match result {
    some(latest) => 0 <= latest < turns.size and counts_for(deadline, turns, latest, member)
    none => true
  }

  claim every at in (result else -1) + 1..turns.size { not counts_for(deadline, turns, at, member) }
  claim withdrawn_in(deadline, turns, member)
    == if result is some(latest) and fate_at(deadline, turns, latest) is :withdrew {
      turns[latest].post.number
    } else {
      none
    }

  if turns.is_empty() { return none }
  at = turns.size - 1
  if counts_for(deadline, turns, at, member) {
    at
  } else {
    latest_of(deadline, turns[..at], member)
  }
}
