// Goes through the thread a post at a time, and keeps all that the tally has to mention.
part proofs/count

import ./accounts { Roll, is_owner }
import ./ballots { Ballots, Doubt, Heading, Member, Outcome, Vote }
import ./bold
import ./history { Turn, asks_to_vote, posts_with, votes_after, withdrawn_in }
import ./names { Context }
import ./poll { Poll, account_key, is_listed, names_of }
import ./readings { Reading, has_agreement, read_post }
import ./rulings { Ruled, Ruling, is_effect }
import ./tags
import ./thread { Post }

pub data Unclear { post: Heading, phrases: List<Text>, doubt: Doubt }
pub data Emphasis { post: Int, phrase: Text }

pub type Count {
  pub readonly ballots: Ballots,
  pub readonly last_post: Int? = none,                 // the last one that was in time
  pub readonly withdrawals: Map<Member, Int> = Map(),  // the post, if they haven't voted since
  pub readonly unclear: List<Unclear> = [],
  pub readonly late: List<Heading> = [],       // only the posts that tried to vote or withdraw
  pub readonly emphasis: List<Emphasis> = [],  // in case one of these was meant as a vote
  pub readonly ruled: List<Ruled> = [],
  pub readonly turns: ProofOnly<List<Turn>> = proof_only([]),  // every post so far
}
  claim SpecMap.of(@ballots.live) == votes_after(@ballots.deadline, @turns)
  claim @unclear.map(each => each.post) == posts_with(@ballots.deadline, @turns, :unclear)
  claim @late == posts_with(@ballots.deadline, @turns, :late)
  claim every member: Member {
    @withdrawals.get(member) == withdrawn_in(@ballots.deadline, @turns, member)
  }

  claim @last_post == @turns.last_where(turn => turn.post.posted <= @ballots.deadline)?.post.number

pub fn count(poll: Poll, posts: [Post]) -> Count {
  // Only a ruling can be refused.
  claim if poll.rulings.is_empty() { succeeds }

  // Each post has one turn, in order, and is judged by its own time and the poll's deadline.
  claim if succeeds {
    result.ballots.deadline == poll.deadline and result.turns.size == posts.size
  }

  claim if succeeds {
    every i, turn in result.turns {
      turn.post.number == posts[i].heading.number and turn.post.posted == posts[i].heading.posted
    }
  }

  // A turn only changes its own member's vote, and that's the owner of the account that posted.
  claim if succeeds {
    every i, turn in result.turns {
      is_owner(poll.members, turn.post.author, account_key(posts[i].heading.author))
    }
  }

  // Every live vote is for one of the poll's choices, so the standings leave none out.
  claim if succeeds {
    every _, vote in result.ballots.live { is_listed(poll.choices, vote.choice) }
  }

  // Every ruling is listed, and nothing else is.
  claim if succeeds {
    every number, _ in poll.rulings {
      any ruled in result.ruled { ruled.post.number == number }
    }
  }

  claim if succeeds {
    result.ruled.map(ruled => ruled.post)
      == result.turns.map(turn => turn.post).filter(post => poll.rulings.has(post.number))
  }

  // A ruling names an account of the author's, takes effect, and is listed with that effect.
  claim if succeeds {
    every i, turn in result.turns {
      if poll.rulings.get(turn.post.number) is some(ruling) {
        is_owner(poll.members, turn.post.author, account_key(ruling.name))
          and any ruled in result.ruled {
            ruled.reports(ruling, poll.deadline, result.turns[..i + 1])
          }
      }
    }
  }

  // A "+1" under a quotation is never passed over, unless a ruling takes its place.
  claim if succeeds {
    every i, post in posts {
      if has_agreement(bold.find(post.text)) and not poll.rulings.has(post.heading.number) {
        asks_to_vote(result.turns[i].requests)
      }
    }
  }

  // This comes first, since a ruling that misses its post can make a later one look wrong.
  rulings.check_posts_exist(poll.rulings, posts)

  choices = names_of(poll.choices)
  var roll = Roll.new(poll.members), so_far = Count { ballots: Ballots.new(poll.deadline) }
  for done, post in posts {
    invariant roll.is_sound(poll.members)
    invariant so_far.turns.size == done and so_far.ballots.deadline == poll.deadline
    invariant so_far.ruled.map(ruled => ruled.post)
      == so_far.turns.map(turn => turn.post).filter(each => poll.rulings.has(each.number))
    invariant every turn in so_far.turns {
      if poll.rulings.get(turn.post.number) is some(ruling) {
        is_owner(poll.members, turn.post.author, account_key(ruling.name))
      }
    }

    invariant every i, turn in so_far.turns {
      if poll.rulings.get(turn.post.number) is some(ruling) {
        any ruled in so_far.ruled { ruled.reports(ruling, poll.deadline, so_far.turns[..i + 1]) }
      }
    }

    author = roll.admit(post.heading.author)
    context = Context { choices, members: roll.names, author }
    heading = Heading { ..post.heading, author }
    found = bold.find(post.text)
    if poll.rulings.get(heading.number) is some(ruling) {
      ruling.check_author(author, named: roll.owner(ruling.name))
      so_far.add_ruled(heading, found, ruling, context)
    } else {
      _ = so_far.add(heading, read_post(found, context))
    }
  }

  so_far
}

fn Count.add(edit self, post: Heading, reading: Reading) -> Outcome {
  claim @ballots.deadline == old @ballots.deadline
  claim @turns == old @turns + [Turn { post, requests: reading.requests }]
  claim @ruled == old @ruled
  claim match result {
    :voted(vote) => is_effect(:voted(vote.choice), @ballots.deadline, @turns)
    :withdrew => is_effect(:withdrew, @ballots.deadline, @turns)
    :nothing | :late | :unclear(_) => true
  }

  claim every _, vote in @ballots.live {
    reading.requests.has(:choose(vote.choice))
      or any _, earlier in old @ballots.live { earlier.choice == vote.choice }
  }

  @turns = proof_only(@turns + [Turn { post, requests: reading.requests }])
  outcome = @ballots.cast(post, reading.requests)
  match outcome {
    :nothing => {}
    :late => @late.push(post)
    :voted(_) => _ = @withdrawals.swap_remove(post.author)
    :withdrew => @withdrawals[post.author] = post.number
    :unclear(doubt) => @unclear.push(Unclear { post, phrases: reading.phrases, doubt })
  }

  if @ballots.is_in_time(post) {
    @last_post = post.number
    for phrase in reading.emphasis { @emphasis.push(Emphasis { post: post.number, phrase }) }
  }

  outcome
}

fn Count.add_ruled(edit self, post: Heading, written: bold.Bold, ruling: Ruling, context: Context) {
  claim @ballots.deadline == old @ballots.deadline
  claim @turns.last() is some(turn) and @turns == old @turns + [turn] and turn.post == post
  claim every _, vote in @ballots.live {
    context.choices.has(vote.choice)
      or any _, earlier in old @ballots.live { earlier.choice == vote.choice }
  }

  claim if succeeds {
    @ruled.last() is some(ruled)
      and @ruled == old @ruled + [ruled]
      and ruled.post == post
      and ruled.reports(ruling, @ballots.deadline, @turns)
  }

  outcome = @add(post, ruling.reading(context))
  effect = ruling.effect(outcome, is_in_time: @ballots.is_in_time(post))
  @ruled.push(ruling.entry(post, written, effect))
}

// This relies on the posts' numbers rising, as they do in a thread file.
pub fn Count.is_ruled(self, number: Int) -> Bool {
  at = @ruled.partition_point(ruled => ruled.post.number < number)
  @ruled.get(at)?.post.number == number
}

// What the tally says of a member's vote, beside a post of theirs that's unclear or ruled on.
pub type Sequel = stands(Vote) | no_vote | voted_since(Int) | withdrew_since(Int)

pub fn Count.sequel(self, post: Heading) -> Sequel {
  match (@ballots.live.get(post.author), @withdrawals.get(post.author)) {
    (some(vote), _) if vote.post > post.number => :voted_since(vote.post)
    (some(vote), _) => :stands(vote)
    (none, some(number)) if number > post.number => :withdrew_since(number)
    (none, _) => :no_vote
  }
}
