// Ranks the choices by their live votes.
import ./ballots { Ballots, Choice, Vote }
import ./poll { Named, are_distinct, is_listed }

pub data Standing { choice: Choice, votes: List<Vote> }

// Most votes first. Choices that are level keep their order.
pub fn standings(ballots: Ballots, choices: [Named]) -> List<Standing> {
  claim result.size == choices.size
  claim every named in choices {
    any standing in result { standing.choice == named.name }
  }

  claim every standing in result { standing.votes == ballots.votes_for(standing.choice) }
  claim every i in 1..result.size { result[i - 1].votes.size >= result[i].votes.size }

  // Each live vote is counted once.
  claim if are_distinct(choices)
      and every _, vote in ballots.live { is_listed(choices, vote.choice) } {
    result.sum(standing => standing.votes.size) == ballots.live.size
  }

  unsorted =
    choices.map(named => Standing { choice: named.name, votes: ballots.votes_for(named.name) })
  proof votes_add_up(ballots.live.values(), choices)

  unsorted.sorted_by(standing => -standing.votes.size)
}

proof fn votes_add_up(votes: [Vote], choices: [Named]) {
  claim if are_distinct(choices) {
    choices.sum(named => votes.count(vote => vote.choice == named.name))
      == votes.count(vote => is_listed(choices, vote.choice))
  }

  if choices.last() is some(last) and are_distinct(choices) {
    rest = choices[..choices.size - 1]
    votes_add_up(votes, rest)
  }
}
