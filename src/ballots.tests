const deadline = Moment.from_ms(1_000_000)

fn on_time(number: Int, author: Str) -> Heading { Heading { number, author, posted: deadline } }

// Ann votes for the zoo in post 1, and Bob for the park in post 2.
fn two_votes() -> Ballots {
  var ballots = Ballots.new(deadline)
  _ = ballots.cast(on_time(1, "Ann"), [:choose("Zoo")])
  _ = ballots.cast(on_time(2, "Bob"), [:choose("Park")])
  ballots
}

fn Ballots.posts_for(self, choice: Str) -> List<Int> { @votes_for(choice).map(vote => vote.post) }

test "a change of mind replaces the earlier vote" {
  var ballots = two_votes()
  _ = ballots.cast(on_time(3, "Ann"), [:choose("Park")])
  expect ballots.posts_for("Zoo").is_empty() and ballots.posts_for("Park") == [2, 3]
}

test "a withdrawal may name the member's own choice, but no other" {
  var ballots = two_votes()
  expect ballots.cast(on_time(3, "Ann"), [:withdraw("Park")]) == :unclear(:not_their_vote("Park"))
  expect ballots.choice_of("Ann") == "Zoo"
  expect ballots.cast(on_time(4, "Ann"), [:withdraw("Zoo")]) == :withdrew
  expect ballots.cast(on_time(5, "Bob"), [:withdraw(none)]) == :withdrew
  expect ballots.live.is_empty()
}

test "same as doesn't follow the other member afterward" {
  var ballots = two_votes()
  _ = ballots.cast(on_time(3, "Cat"), [:same_as("Ann")])
  _ = ballots.cast(on_time(4, "Ann"), [:withdraw(none)])
  expect ballots.votes_for("Zoo")
    == [Vote { member: "Cat", choice: "Zoo", post: 3, copied_from: "Ann" }]
}

test "same as a member with no vote leaves the earlier vote, even once they have one" {
  var ballots = two_votes()
  expect ballots.cast(on_time(3, "Ann"), [:same_as("Cat")]) == :unclear(:no_vote_to_copy("Cat"))
  _ = ballots.cast(on_time(4, "Cat"), [:choose("Park")])
  expect ballots.posts_for("Zoo") == [1]
}

test "a post may withdraw and then vote, or say the same thing twice" {
  var ballots = two_votes()
  _ = ballots.cast(on_time(3, "Ann"), [:withdraw("Zoo"), :choose("Park"), :same_as("Bob")])
  expect ballots.posts_for("Park") == [2, 3]
}

test "a post that is partly unclear or contradicts itself changes nothing" {
  var ballots = two_votes()
  doubt = Doubt.ambiguous(["Lyme Park", "Tatton Park"])
  expect ballots.cast(on_time(3, "Ann"), [:withdraw(none), :unclear(doubt)]) == :unclear(doubt)
  second = each(Request.choose("Zoo"), Request.same_as("Ann"), Request.withdraw(none))
  expect ballots.cast(on_time(4, "Ann"), [:choose("Park"), second]) == :unclear(:conflicting)
  expect ballots.live == two_votes().live
}

test "a post may copy two members only if they agree" {
  var ballots = two_votes()
  expect ballots.cast(on_time(3, "Cat"), [:same_as("Ann"), :same_as("Bob")])
    == :unclear(:conflicting)
  expect ballots.live == two_votes().live

  _ = ballots.cast(on_time(4, "Bob"), [:choose("Zoo")])
  expect ballots.cast(on_time(5, "Cat"), [:same_as("Ann"), :same_as("Bob")])
    == :voted(Vote { member: "Cat", choice: "Zoo", post: 5, copied_from: "Ann" })
}

test "nothing counts after the deadline" {
  var ballots = two_votes()
  post = Heading { number: 3, author: "Ann", posted: deadline + 1ms }
  request = each(Request.choose("Park"), Request.same_as("Bob"), Request.withdraw(none))
  expect ballots.cast(post, [request]) == :late
  expect ballots.live == two_votes().live
}
