// What members write in bold, including choices that are named like set words.
import server/scenarios
import /src/main { tally_lines, tally_lines_in }

test "names are read without their case, accents or signs, and other bold text is listed"
    with scenarios {
  posts = [
    ("Mary Okafor", "[b]SIM[/b]"),
    ("Mohammed", "[b]CAFE[/b]"),
    ("Ann [admin]", "[b]science and industry[/b]"),
    ("Tom", "[b]same as Mo[/b]"),
    ("Raj", "[b]10 pin[/b]"),
    (
      "Sue",
      "It's [b]£10[/b] each. [b]Please bring waterproofs, stout shoes and a packed lunch for everyone[/b]",
    ),
    ("Raj", "[b]Café Crawl 👎[/b]"),
  ]
  listed = "choice: Science & Industry Museum\nchoice: Café Crawl\nchoice: Pizza + 10 Pin"
  expect tally_lines_in(listed, posts) == [
    "[b]Science & Industry Museum: 2 votes[/b] - Mary Okafor (#1), Ann (admin) (#3)",
    "[b]Café Crawl: 1 vote[/b] - Mohammed (#2)",
    "[b]Pizza + 10 Pin: 1 vote[/b] - Raj (#5)",
    "In the lead: Science & Industry Museum, with 2 of 4 votes.",
    "[u]Unclear votes[/u]",
    `Tom (#4) "same as Mo": could mean Mary Okafor or Mohammed. No vote is counted.`,
    `Raj (#7) "Café Crawl 👎": doesn't plainly name one choice. `
      + "The vote for Pizza + 10 Pin in #5 stands.",
    "[u]Other bold text, not read as votes[/u]",
    `"£10" (#6), "Please bring waterproofs, stout shoes and a packed lunch for…" (#6)`,
  ]
}

test "\"Changing my zoo vote\" isn't a vote for the zoo" with scenarios {
  posts = [
    ("Bob", "[b]Zoo[/b]"),
    ("Bob", "[b]Changing my zoo vote[/b] to Lyme"),
    ("Tom", "[b]Change my vote: zoo[/b]"),
    ("Priya", "[b]Zoo gets my vote[/b]"),
    ("Priya", "[b]Withdraw my zoo vote[/b]"),
  ]
  expect tally_lines(posts) == [
    "[b]Chester Zoo: 2 votes[/b] - Bob (#1), Tom (#3)",
    "[b]Lyme Park: 0 votes[/b]",
    "In the lead: Chester Zoo, with 2 of 2 votes.",
    "[u]Withdrawn[/u]",
    "Priya (#5)",
    "[u]Unclear votes[/u]",
    `Bob (#2) "Changing my zoo vote": doesn't plainly name one choice. `
      + "The vote for Chester Zoo in #1 stands.",
  ]
}

test "a question without its mark is no vote" with scenarios {
  posts = [
    ("Bob", "[b]Lyme[/b]"),
    ("Bob", "[b]Is it the zoo[/b]"),
    ("Tom", "[b]Would like the zoo[/b]"),
    ("Priya", "[b]So will it be the same as Tom[/b]"),
    ("Aisha", "[b]It is the zoo[/b]"),
    ("Colin", "[b]Is it raining[/b]"),
  ]
  expect tally_lines(posts) == [
    "[b]Chester Zoo: 2 votes[/b] - Tom (#3), Aisha (#5)",
    "[b]Lyme Park: 1 vote[/b] - Bob (#1)",
    "In the lead: Chester Zoo, with 2 of 3 votes.",
    "[u]Unclear votes[/u]",
    `Bob (#2) "Is it the zoo": doesn't plainly name one choice. `
      + "The vote for Lyme Park in #1 stands.",
    `Priya (#4) "So will it be the same as Tom": doesn't plainly name one choice. `
      + "No vote is counted.",
    "[u]Other bold text, not read as votes[/u]",
    `"Is it raining" (#6)`,
  ]
}

test "a choice's name may read as a question, but a withdrawal may not" with scenarios {
  posts = [
    ("Bob", "[b]Is It Cake Night[/b]"),
    ("Tom", "[b]I vote for Is It Cake Night[/b]"),
    ("Bob", "[b]Will I withdraw[/b]"),
  ]
  expect tally_lines(posts, "choice: Is It Cake Night") == [
    "[b]Is It Cake Night: 2 votes[/b] - Bob (#1), Tom (#2)",
    "[b]Chester Zoo: 0 votes[/b]",
    "[b]Lyme Park: 0 votes[/b]",
    "In the lead: Is It Cake Night, with 2 of 2 votes.",
    "[u]Unclear votes[/u]",
    `Bob (#3) "Will I withdraw": doesn't plainly name one choice. `
      + "The vote for Is It Cake Night in #1 stands.",
  ]
}

test "a choice called AM asks no question if it's only written once" with scenarios {
  posts = [
    ("Ann", "[b]AM it is[/b]"),
    ("Tom", "[b]Am I down for AM[/b]"),
    ("Raj", "[b]I am for PM[/b]"),
    ("Sue", "[b]PM, please[/b]"),
    ("Sue", "[b]AM/PM[/b]"),
    ("Raj", "[b]I vote PM[/b]"),
  ]
  listed = "choice: Morning = AM\nchoice: Afternoon = PM"
  expect tally_lines_in(listed, posts) == [
    "[b]Afternoon: 2 votes[/b] - Sue (#4), Raj (#6)",
    "[b]Morning: 1 vote[/b] - Ann (#1)",
    "In the lead: Afternoon, with 2 of 3 votes.",
    "[u]Unclear votes[/u]",
    `Tom (#2) "Am I down for AM": doesn't plainly name one choice. No vote is counted.`,
    `Raj (#3) "I am for PM": doesn't plainly name one choice. Has since voted in #6.`,
    `Sue (#5) "AM/PM": doesn't plainly name one choice. The vote for Afternoon in #4 stands.`,
  ]
}

test "a choice called A is read as B and C are" with scenarios {
  posts = [
    ("Tom", "[b]B[/b]"),
    ("Tom", "[b]Unvote, vote A[/b]"),
    ("Ann", "[b]B[/b]"),
    ("Ann", "[b]Unvote A[/b]"),
    ("Raj", "[b]A[/b]"),
    ("Raj", "[b]Unvote A, vote C[/b]"),
    ("Sue", "[b]A[/b]"),
    ("Sue", "[b]A and B[/b]"),
    ("Joe", "[b]A/B[/b]"),
    ("Kim", "[b]A, same as Raj[/b]"),
    ("Lee", "[b]I vote for A[/b]"),
  ]
  listed = "choice: Chester Zoo = A\nchoice: Lyme Park = B\nchoice: Tatton Park = C"
  expect tally_lines_in(listed, posts) == [
    "[b]Chester Zoo: 3 votes[/b] - Tom (#2), Sue (#7), Lee (#11)",
    "[b]Lyme Park: 1 vote[/b] - Ann (#3)",
    "[b]Tatton Park: 1 vote[/b] - Raj (#6)",
    "In the lead: Chester Zoo, with 3 of 5 votes.",
    "[u]Unclear votes[/u]",
    `Ann (#4) "Unvote A": had no vote for Chester Zoo to withdraw. `
      + "The vote for Lyme Park in #3 stands.",
    `Sue (#8) "A and B": doesn't plainly name one choice. The vote for Chester Zoo in #7 stands.`,
    `Joe (#9) "A/B": doesn't plainly name one choice. No vote is counted.`,
    `Kim (#10) "A, same as Raj": asks for different things. No vote is counted.`,
  ]
}

test "a lettered choice may be an initial or lead in to itself, but is never overlooked"
    with scenarios {
  posts = [
    ("Ann", "[b]C Zoo[/b]"),
    ("Tom", "[b]A: Chester Zoo[/b]"),
    ("Raj", "[b]B[/b]"),
    ("Raj", "[b]C/Zoo[/b]"),
    ("Sue", "[b]what a day[/b]"),
    ("Raj", "[b]Changing my B vote[/b]"),
    ("Joe", "[b]Changing my vote to C[/b]"),
    ("Kim", "[b]C, same as Joe[/b]"),
  ]
  listed = "choice: Chester Zoo = A\nchoice: Lyme Park = B\nchoice: Tatton Park = C"
  expect tally_lines_in(listed, posts) == [
    "[b]Chester Zoo: 2 votes[/b] - Ann (#1), Tom (#2)",
    "[b]Tatton Park: 2 votes[/b] - Joe (#7), Kim (#8)",
    "[b]Lyme Park: 1 vote[/b] - Raj (#3)",
    "Tied: Chester Zoo and Tatton Park, each with 2 of 5 votes.",
    "[u]Unclear votes[/u]",
    `Raj (#4) "C/Zoo": doesn't plainly name one choice. The vote for Lyme Park in #3 stands.`,
    `Sue (#5) "what a day": doesn't plainly name one choice. No vote is counted.`,
    `Raj (#6) "Changing my B vote": doesn't plainly name one choice. `
      + "The vote for Lyme Park in #3 stands.",
  ]
}

test "a choice called Yes is read as one, though it may lead in to itself" with scenarios {
  posts = [
    ("Tom", "[b]No[/b]"),
    ("Tom", "[b]Unvote, vote Yes[/b]"),
    ("Ann", "[b]Yes please[/b]"),
    ("Ann", "[b]Yes and no[/b]"),
    ("Raj", "[b]Yes or No[/b]"),
    ("Sue", "[b]Yes, I vote yes[/b]"),
    ("Joe", "[b]Yes[/b]"),
    ("Joe", "[b]Unvote Yes, vote No[/b]"),
    ("Kim", "[b]not Yes[/b]"),
  ]
  listed = "choice: Yes\nchoice: No"
  expect tally_lines_in(listed, posts) == [
    "[b]Yes: 3 votes[/b] - Tom (#2), Ann (#3), Sue (#6)",
    "[b]No: 1 vote[/b] - Joe (#8)",
    "In the lead: Yes, with 3 of 4 votes.",
    "[u]Unclear votes[/u]",
    `Ann (#4) "Yes and no": doesn't plainly name one choice. The vote for Yes in #3 stands.`,
    `Raj (#5) "Yes or No": doesn't plainly name one choice. No vote is counted.`,
    `Kim (#9) "not Yes": doesn't plainly name one choice. No vote is counted.`,
  ]
}

test "a choice called Go for it or Cancel can be voted for and given up" with scenarios {
  posts = [
    ("Ann", "[b]Cancel[/b]"),
    ("Ann", "[b]Unvote Cancel, vote Go for it[/b]"),
    ("Tom", "[b]Go for it[/b]"),
    ("Tom", "[b]Cancel my vote, vote Cancel[/b]"),
    ("Raj", "[b]Go for it, same as Ann[/b]"),
    ("Sue", "[b]Cancel[/b]"),
    ("Sue", "[b]Cancel my vote for Cancel[/b]"),
    ("Tom", "[b]Unvote Go for it[/b]"),
  ]
  listed = "choice: Go for it\nchoice: Cancel"
  expect tally_lines_in(listed, posts) == [
    "[b]Go for it: 2 votes[/b] - Ann (#2), Raj (#5)",
    "[b]Cancel: 1 vote[/b] - Tom (#4)",
    "In the lead: Go for it, with 2 of 3 votes.",
    "[u]Withdrawn[/u]",
    "Sue (#7)",
    "[u]Unclear votes[/u]",
    `Tom (#8) "Unvote Go for it": had no vote for Go for it to withdraw. `
      + "The vote for Cancel in #4 stands.",
  ]
}

test "\"Cancel my vote\" withdraws, even if a choice is called Cancel" with scenarios {
  posts = [
    ("Tom", "[b]Go ahead[/b]"),
    ("Tom", "[b]Cancel my vote[/b]"),
    ("Ann", "[b]Cancel[/b]"),
    ("Raj", "[b]I vote to cancel[/b]"),
    ("Sue", "[b]Cancel gets my vote[/b]"),
    ("Joe", "[b]Go ahead[/b]"),
    ("Joe", "[b]Cancel vote[/b]"),
  ]
  listed = "choice: Go ahead\nchoice: Cancel"
  expect tally_lines_in(listed, posts) == [
    "[b]Cancel: 3 votes[/b] - Ann (#3), Raj (#4), Sue (#5)",
    "[b]Go ahead: 1 vote[/b] - Joe (#6)",
    "In the lead: Cancel, with 3 of 4 votes.",
    "[u]Withdrawn[/u]",
    "Tom (#2)",
    "[u]Unclear votes[/u]",
    `Joe (#7) "Cancel vote": doesn't plainly name one choice. The vote for Go ahead in #6 stands.`,
  ]
}

test "\"Withdraw my vote\" withdraws beside the nickname Withdraw, in a ruling too" with scenarios {
  posts = [
    ("Tom", "[b]Stay in[/b]"),
    ("Tom", "[b]I withdraw my vote[/b]"),
    ("Ann", "[b]I vote to withdraw[/b]"),
    ("Raj", "[b]Stay in[/b]"),
    ("Raj", "Forget [i]mine[/i]."),
  ]
  listed = "choice: Stay in\nchoice: Leave the league = Withdraw\ncount: #5 Raj = Withdraw my vote"
  expect tally_lines_in(listed, posts) == [
    "[b]Leave the league: 1 vote[/b] - Ann (#3)",
    "[b]Stay in: 0 votes[/b]",
    "In the lead: Leave the league, with 1 of 1 vote.",
    "[u]Organiser's rulings[/u]",
    "Raj (#5): counted as a withdrawal.",
    `Without these rulings: "Tied: Stay in and Leave the league, each with 1 of 2 votes."`,
    "[u]Withdrawn[/u]",
    "Tom (#2), Raj (#5, ruled)",
  ]
}
