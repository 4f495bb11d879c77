part of count

// Two threads that differ only in words that are quoted, struck out or code give the same count.
// The tally is written from the poll and its counts with and without rulings alone.
pub proof fn covered_words_never_count(poll: Poll, a: [Post], b: [Post]) {
  require a.size == b.size
  require every i in 0..a.size {
    a[i].heading == b[i].heading
      and bold.uncovered(tags.tokenize(a[i].text)) == bold.uncovered(tags.tokenize(b[i].text))
  }

  claim if count(poll, a) returns first and count(poll, b) returns second {
    identical(first, second)
  }

  prove every n in 0..a.size + 1 {
    if count.given(poll, a).reaches(n) and count.given(poll, b).reaches(n) {
      identical(count.given(poll, a).after(n).so_far, count.given(poll, b).after(n).so_far)
        and identical(count.given(poll, a).after(n).roll, count.given(poll, b).after(n).roll)
    }
  }

  count_is_last_pass(poll, a)
  count_is_last_pass(poll, b)
}

proof fn count_is_last_pass(poll: Poll, posts: [Post]) {
  claim if count(poll, posts) returns counted {
    count.given(poll, posts).reaches(posts.size)
      and identical(counted, count.given(poll, posts).after(posts.size).so_far)
  }
}

// A post that isn't ruled on asks for just what it would with no rulings at all.
pub proof fn other_posts_read_the_same(poll: Poll, posts: [Post]) {
  spec bare = poll.without_rulings()

  claim if count(poll, posts) returns ruled and count(bare, posts) returns unruled {
    every i, post in posts {
      poll.rulings.has(post.heading.number) or ruled.turns[i] == unruled.turns[i]
    }
  }

  prove every n in 0..posts.size + 1 {
    if count.given(poll, posts).reaches(n) and count.given(bare, posts).reaches(n) {
      spec ruled = count.given(poll, posts).after(n).so_far.turns
      spec unruled = count.given(bare, posts).after(n).so_far.turns
      identical(count.given(poll, posts).after(n).roll, count.given(bare, posts).after(n).roll)
        and ruled.size == n
        and unruled.size == n
        and every i in 0..n {
          poll.rulings.has(posts[i].heading.number) or ruled[i] == unruled[i]
        }
    }
  }

  count_is_last_pass(poll, posts)
  count_is_last_pass(bare, posts)
}

// If a member's last post is in time, isn't ruled on, and just names a choice or withdraws, then
// that's how they end, whatever was ruled on their earlier posts or on anyone else's.
pub proof fn rulings_never_beat_a_later_post(poll: Poll, posts: [Post], at: Int) {
  require 0 <= at < posts.size and not poll.rulings.has(posts[at].heading.number)
  require posts[at].heading.posted <= poll.deadline

  claim if count(poll, posts) returns ruled
      and count(poll.without_rulings(), posts) returns unruled {
    spec author = unruled.turns[at].post.author
    if every later in at + 1..posts.size { ruled.turns[later].post.author != author } {
      match unruled.turns[at].requests {
        [:choose(choice)] => ruled.ballots.choice_of(author) == choice
        [:withdraw(none)] => ruled.ballots.choice_of(author) is none
        else => true
      }
    }
  }

  other_posts_read_the_same(poll, posts)
  if count(poll, posts) returns ruled { last_plain_post_counts(poll.deadline, ruled.turns, at) }
}

proof fn last_plain_post_counts(deadline: Moment, turns: [Turn], at: Int) {
  require 0 <= at < turns.size and turns[at].post.posted <= deadline

  spec author = turns[at].post.author
  spec is_last = every later in at + 1..turns.size { turns[later].post.author != author }
  claim if is_last {
    match turns[at].requests {
      [:choose(choice)] => votes_after(deadline, turns).get(author)?.choice == choice
      [:withdraw(none)] => not votes_after(deadline, turns).has(author)
      else => true
    }
  }
}

// What the tally says beside a post that's unclear or ruled on is so. The thread file's numbers
// have to rise.
pub proof fn sequel_is_true(counted: Count, at: Int) {
  spec deadline = counted.ballots.deadline
  spec turns = counted.turns

  require 0 <= at < turns.size
  require every later in 0..turns.size {
    every earlier in 0..later { turns[earlier].post.number < turns[later].post.number }
  }

  spec author = turns[at].post.author
  spec before = votes_after(deadline, turns[..at]).get(author)
  spec now = counted.ballots.live.get(author)
  spec latest = history.latest_of(deadline, turns, author) else -1
  spec is_counted = history.counts_for(deadline, turns, at, author)

  claim match counted.sequel(turns[at].post) {
    :stands(_) | :no_vote if is_counted => latest == at
    :stands(vote) => latest < at and before == vote and now == vote
    :no_vote => latest < at and before is none and now is none
    :voted_since(number) =>
      latest > at and turns[latest].post.number == number and now?.post == number
    :withdrew_since(number) => latest > at and turns[latest].post.number == number and now is none
  }

  if latest >= 0 {
    history.latest_post_counts(deadline, turns, latest, author)
  } else {
    history.vote_stands(deadline, turns, 0, author)
  }
}
