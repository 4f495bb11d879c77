part of count

// Two threads that differ only in words that are quoted, struck out or code give the same count.
// The tally is written from the poll and the count alone.
pub proof fn covered_words_never_count(poll: Poll, a: [Post], b: [Post]) {
  require a.size == b.size
  require every i in 0..a.size {
    a[i].heading == b[i].heading
      and bold.uncovered(tags.tokenize(a[i].text)) == bold.uncovered(tags.tokenize(b[i].text))
  }

  claim if count(poll, a) returns first and count(poll, b) returns second {
    identical(first, second)
  }

  prove every n in 0..a.size + 1 {
    if count.given(poll, a).reaches(n) and count.given(poll, b).reaches(n) {
      identical(count.given(poll, a).after(n).so_far, count.given(poll, b).after(n).so_far)
        and identical(count.given(poll, a).after(n).roll, count.given(poll, b).after(n).roll)
    }
  }
}

// What the tally says beside an unclear post is so. The thread file's numbers have to rise.
pub proof fn sequel_is_true(counted: Count, at: Int) {
  spec deadline = counted.ballots.deadline
  spec turns = counted.turns

  require 0 <= at < turns.size and history.fate_at(deadline, turns, at) is :unclear
  require every later in 0..turns.size {
    every earlier in 0..later { turns[earlier].post.number < turns[later].post.number }
  }

  spec author = turns[at].post.author
  spec before = votes_after(deadline, turns[..at]).get(author)
  spec now = counted.ballots.live.get(author)
  spec latest = history.latest_of(deadline, turns, author) else -1

  claim match counted.sequel(turns[at].post) {
    :stands(vote) => latest < at and before == vote and now == vote
    :no_vote => latest < at and before is none and now is none
    :voted_since(number) =>
      latest > at and turns[latest].post.number == number and now?.post == number
    :withdrew_since(number) => latest > at and turns[latest].post.number == number and now is none
  }

  if latest >= 0 {
    history.latest_post_counts(deadline, turns, latest, author)
  } else {
    history.vote_stands(deadline, turns, 0, author)
  }
}

proof fn votes_add_up(votes: [Vote], choices: [Named]) {
  claim if are_distinct(choices) {
    choices.sum(named => votes.count(vote => vote.choice == named.name))
      == votes.count(vote => is_listed(choices, vote.choice))
  }

  if choices.last() is some(last) and are_distinct(choices) {
    rest = choices[..choices.size - 1]
    votes_add_up(votes, rest)
  }
}
