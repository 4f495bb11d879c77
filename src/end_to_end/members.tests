// Whose vote a post is, and whom "same as" means.
import server/scenarios { CommandResult }
import /src/main { run_with, tally_lines, two_choices }

test "an author who has someone's nickname as their name is another member" with scenarios {
  posts = [
    ("Dave Jones", "[b]Zoo[/b]"),
    ("Tom", "[b]same as Dave[/b]"),
    ("Dave", "[b]Lyme[/b]"),
    ("Priya", "[b]same as Dave[/b]"),
  ]
  expect tally_lines(posts, "member: Dave Jones = Dave") == [
    "[b]Chester Zoo: 2 votes[/b] - Dave Jones (#1), Tom (#2, same as Dave Jones)",
    "[b]Lyme Park: 1 vote[/b] - Dave (#3)",
    "In the lead: Chester Zoo, with 2 of 3 votes.",
    "[u]Unclear votes[/u]",
    `Priya (#4) "same as Dave": could mean Dave Jones or Dave. No vote is counted.`,
  ]
}

test "a namesake can't withdraw a member's vote, but can copy it" with scenarios {
  posts = [
    ("Dave Jones", "[b]Lyme[/b]"),
    ("Dave", "[b]Count me out[/b]"),
    ("Dave", "[b]same as Dave[/b]"),
  ]
  expect tally_lines(posts, "member: Dave Jones = Dave") == [
    "[b]Lyme Park: 2 votes[/b] - Dave Jones (#1), Dave (#3, same as Dave Jones)",
    "[b]Chester Zoo: 0 votes[/b]",
    "In the lead: Lyme Park, with 2 of 2 votes.",
  ]
}

test "a member has one vote from all of their listed accounts" with scenarios {
  posts = [
    ("Margaret Okafor", "[b]Zoo[/b]"),
    ("Tom", "[b]same as Mags[/b]"),
    ("MAGS1952", "On the tablet now. [b]Lyme[/b]"),
    ("Priya", "[b]same as mags1952[/b]"),
  ]
  expect tally_lines(posts, "member: Margaret Okafor = Mags, @mags1952") == [
    "[b]Lyme Park: 2 votes[/b] - Margaret Okafor (#3), Priya (#4, same as Margaret Okafor)",
    "[b]Chester Zoo: 1 vote[/b] - Tom (#2, same as Margaret Okafor)",
    "In the lead: Lyme Park, with 2 of 3 votes.",
  ]
}

test "a nickname can't be one member's and another's account" with scenarios {
  members = "member: Dave Jones = Dave\nmember: David Roy = @dave\n"
  expect run_with("{two_choices}{members}", "") == CommandResult {
    exit_code: 1,
    stderr: "votes: poll:5: \"dave\" already stands for Dave Jones\n",
  }
}
