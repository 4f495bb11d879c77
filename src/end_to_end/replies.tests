// A "+1" under a quotation.
import server/scenarios { CommandResult }
import /src/main { run_with, tally_lines, tally_lines_in, tally_up_to, two_choices }

test "a \"+1\" under a quotation copies the quoted member" with scenarios {
  posts = """
    #1 Ann Lee, 2027-03-01 09:00
      [b]Chester Zoo[/b]
    #2 Tom, 2027-03-02 09:00
      [quote=Ann Lee][b]Chester Zoo[/b][/quote]
      [b]+1[/b]
    #3 Colin, 2027-03-03 09:00
      [b]Lyme[/b] has deer.
    #4 Priya, 2027-03-04 09:00
      [QUOTE="Colin"][b]Lyme[/b] has deer.[/QUOTE]
      I do like deer. [b]Me too![/b]
    #5 Aisha, 2027-03-05 09:00
      [quote="Ann Lee"][b]Chester Zoo[/b][/quote] [b]Same here.[/b]
    """
  expected = """
    [b]Chester Zoo: 3 votes[/b] - Ann Lee (#1), Tom (#2, same as Ann Lee), Aisha (#5, same as Ann Lee)
    [b]Lyme Park: 2 votes[/b] - Colin (#3), Priya (#4, same as Colin)

    In the lead: Chester Zoo, with 3 of 5 votes.
    """
  expect run_with(two_choices, posts) == tally_up_to(5, expected)
}

test "a \"+1\" may name a nickname or account, replace a vote or follow a withdrawal"
    with scenarios {
  posts = """
    #1 mags1952, 2027-03-01 09:00
      [b]Lyme[/b]
    #2 Tom, 2027-03-02 09:00
      [b]Zoo[/b]
    #3 Colin, 2027-03-03 09:00
      [b]Zoo[/b]
    #4 Tom, 2027-03-04 09:00
      [quote=mags1952][b]Lyme[/b][/quote] [b]SAME[/b]
    #5 Colin, 2027-03-05 09:00
      [b]Unvote zoo[/b]
      [quote=Mags][b]Lyme[/b][/quote]
      [b]+1[/b]
    """
  expected = """
    [b]Lyme Park: 3 votes[/b] - Margaret Okafor (#1), Tom (#4, same as Margaret Okafor), Colin (#5, same as Margaret Okafor)
    [b]Chester Zoo: 0 votes[/b]

    In the lead: Lyme Park, with 3 of 3 votes.
    """
  expect run_with("{two_choices}member: Margaret Okafor = Mags, @mags1952", posts)
    == tally_up_to(5, expected)
}

test "a \"+1\" goes with the nearest quotation above it, and is only bold text with none"
    with scenarios {
  posts = """
    #1 Ann Lee, 2027-03-01 09:00
      [b]Zoo[/b]
    #2 Colin, 2027-03-02 09:00
      [b]Lyme[/b]
    #3 Tom, 2027-03-03 09:00
      [quote=Ann Lee][b]Zoo[/b][/quote]
      Too dear.
      [quote=Colin][b]Lyme[/b][/quote]
      [b]+1[/b]
    #4 Priya, 2027-03-04 09:00
      [quote=Colin][b]Lyme[/b][/quote]
      [b]me too[/b]
      [quote=Ann Lee][b]Zoo[/b][/quote]
      Another time.
    #5 Aisha, 2027-03-05 09:00
      [b]+1[/b]
      [quote=Ann Lee][b]Zoo[/b][/quote]
    #6 Dave, 2027-03-06 09:00
      [b]Me too[/b]
    """
  expected = """
    [b]Lyme Park: 3 votes[/b] - Colin (#2), Tom (#3, same as Colin), Priya (#4, same as Colin)
    [b]Chester Zoo: 1 vote[/b] - Ann Lee (#1)

    In the lead: Lyme Park, with 3 of 4 votes.

    [u]Other bold text, not read as votes[/u]
    "+1" (#5), "Me too" (#6)
    """
  expect run_with(two_choices, posts) == tally_up_to(6, expected)
}

test "a \"+1\" copies the live vote, whatever the quotation says" with scenarios {
  quoted = each("[b]Lyme[/b]", "[b]Zoo[/b]", "[b]unvote[/b]", "Bring a picnic.", "")
  posts = [
    ("Ann", "[b]Zoo[/b]"),
    ("Ann", "[b]Lyme[/b]"),
    ("Tom", "[quote=Ann]{quoted}[/quote] [b]+1[/b]"),
    ("Ann", "[b]unvote[/b]"),
    ("Tom", "[quote=Ann]{quoted}[/quote] [b]+1[/b]"),
  ]
  expect tally_lines(posts.map(((author, text)) => (author[..], text[..]))) == [
    "[b]Lyme Park: 1 vote[/b] - Tom (#3, same as Ann)",
    "[b]Chester Zoo: 0 votes[/b]",
    "In the lead: Lyme Park, with 1 of 1 vote.",
    "[u]Withdrawn[/u]",
    "Ann (#4)",
    "[u]Unclear votes[/u]",
    `Tom (#5) "+1": Ann had no vote to copy. The vote for Lyme Park in #3 stands.`,
  ]
}

test "\"+ 1\" is \"+1\", and \"- 1\" is \"-1\", even if a choice has a 1" with scenarios {
  posts = [
    ("Ann", "[b]8 May[/b]"),
    ("Tom", "[quote=Ann][b]8 May[/b][/quote] [b]+ 1[/b]"),
    ("Raj", "[quote=Ann][b]8 May[/b][/quote] [b]➕1[/b]"),
    ("Sue", "[quote=Ann][b]8 May[/b][/quote] [b]- 1[/b]"),
    ("Joe", "[b]+ 1[/b]"),
    ("Kim", "[b]Vote - 1 May[/b]"),
  ]
  listed = "choice: Saturday 1 May\nchoice: Saturday 8 May"
  expect tally_lines_in(listed, posts) == [
    "[b]Saturday 8 May: 3 votes[/b] - Ann (#1), Tom (#2, same as Ann), Raj (#3, same as Ann)",
    "[b]Saturday 1 May: 1 vote[/b] - Kim (#6)",
    "In the lead: Saturday 8 May, with 3 of 4 votes.",
    "[u]Other bold text, not read as votes[/u]",
    `"- 1" (#4), "+ 1" (#5)`,
  ]
}

test "a choice called \"Same\" is still named under a quotation" with scenarios {
  posts = """
    #1 Ann Lee, 2027-03-01 09:00
      [b]Zoo[/b]
    #2 Tom, 2027-03-02 09:00
      [quote=Ann Lee][b]Zoo[/b][/quote] [b]Same[/b]
    #3 Priya, 2027-03-03 09:00
      [quote=Ann Lee][b]Zoo[/b][/quote] [b]+1[/b]
    #4 Colin, 2027-03-04 09:00
      [quote=Ann Lee][b]Zoo[/b][/quote] [b]+1 to that[/b]
    """
  expected = """
    [b]Chester Zoo: 2 votes[/b] - Ann Lee (#1), Priya (#3, same as Ann Lee)
    [b]Same Old Pub: 1 vote[/b] - Tom (#2)
    [b]Lyme Park: 0 votes[/b]

    In the lead: Chester Zoo, with 2 of 3 votes.

    [u]Other bold text, not read as votes[/u]
    "+1 to that" (#4)
    """
  expect run_with("{two_choices}choice: Same Old Pub", posts) == tally_up_to(4, expected)
}

test "a \"+1\" that can't be counted is listed with the reason" with scenarios {
  posts = """
    #1 Dave Jones, 2027-03-01 09:00
      [b]Zoo[/b]
    #2 Dave Smith, 2027-03-02 09:00
      [b]Zoo[/b]
    #3 Tom, 2027-03-03 09:00
      [b]Lyme[/b]
    #4 Tom, 2027-03-04 09:00
      [quote][b]Zoo[/b][/quote] [b]+1[/b]
    #5 Priya, 2027-03-05 09:00
      [quote=Dave][b]Zoo[/b][/quote] [b]Same[/b]
    #6 Aisha, 2027-03-06 09:00
      [quote=Dave Jones][b]Zoo[/b][/quote] [b]+1?[/b]
    #7 Colin, 2027-03-07 09:00
      [quote=Dave Jones][b]Zoo[/b][/quote] [b]Me too[/b], or else [b]Lyme[/b]
    #8 Dave Smith, 2027-03-08 09:00
      [quote=Dave Smith][b]Zoo[/b][/quote] [b]same here[/b]
    """
  expected = """
    [b]Chester Zoo: 2 votes[/b] - Dave Jones (#1), Dave Smith (#2)
    [b]Lyme Park: 1 vote[/b] - Tom (#3)

    In the lead: Chester Zoo, with 2 of 3 votes.

    [u]Unclear votes[/u]
    Tom (#4) "+1": doesn't name another member. The vote for Lyme Park in #3 stands.
    Priya (#5) "Same": could mean Dave Jones or Dave Smith. No vote is counted.
    Aisha (#6) "+1?": doesn't plainly name one choice. No vote is counted.
    Colin (#7) "Me too", "Lyme": asks for different things. No vote is counted.
    Dave Smith (#8) "same here": doesn't name another member. The vote for Chester Zoo in #2 stands.
    """
  expect run_with(two_choices, posts) == tally_up_to(8, expected)
}

test "a \"+1\" after a withdrawal in one phrase is unclear under a quotation" with scenarios {
  posts = [
    ("Ann", "[b]Lyme[/b]"),
    ("Tom", "[b]Tatton[/b]"),
    ("Tom", "[quote=Ann][b]Lyme[/b][/quote]\n  [b]Unvote[/b] [b]+1[/b]"),
    ("Raj", "[quote=Ann][b]Lyme[/b][/quote]\n  [b]Unvote, vote +1[/b]"),
    ("Sue", "[quote=Ann][b]Lyme[/b][/quote]\n  [b]Unvote[/b]\n  [b]+1[/b]"),
    ("Joe", "[b]Zoo[/b]"),
    ("Joe", "[quote=Ann][b]Lyme[/b][/quote]\n  [b]Withdraw me too[/b]"),
    ("Kim", "[b]Zoo[/b]"),
    ("Kim", "[b]Unvote +1[/b]"),
  ]
  listed = "choice: Chester Zoo\nchoice: Lyme Park\nchoice: Tatton Park"
  expect tally_lines_in(listed, posts) == [
    "[b]Lyme Park: 2 votes[/b] - Ann (#1), Sue (#5, same as Ann)",
    "[b]Tatton Park: 1 vote[/b] - Tom (#2)",
    "[b]Chester Zoo: 0 votes[/b]",
    "In the lead: Lyme Park, with 2 of 3 votes.",
    "[u]Withdrawn[/u]",
    "Joe (#7), Kim (#9)",
    "[u]Unclear votes[/u]",
    `Tom (#3) "Unvote +1": doesn't plainly name one choice. `
      + "The vote for Tatton Park in #2 stands.",
    `Raj (#4) "Unvote, vote +1": doesn't plainly name one choice. No vote is counted.`,
  ]
}

test "a \"+1\" can be ignored or late" with scenarios {
  posts = """
    #1 Ann Lee, 2027-03-01 09:00
      [b]Zoo[/b], and a picnic.
    #2 Tom, 2027-03-02 09:00
      [b]Lyme[/b]
    #3 Tom, 2027-03-03 09:00
      [quote=Ann Lee][b]Zoo[/b], and a picnic.[/quote] [b]+1[/b]
    #4 Priya, 2027-03-12 20:01
      [quote=Ann Lee][b]Zoo[/b], and a picnic.[/quote] [b]+1[/b]
    """
  expected = """
    [b]Chester Zoo: 1 vote[/b] - Ann Lee (#1)
    [b]Lyme Park: 1 vote[/b] - Tom (#2)

    Tied: Chester Zoo and Lyme Park, each with 1 of 2 votes.

    [u]Organiser's rulings[/u]
    Tom (#3) "+1": ignored (he meant the picnic). The vote for Lyme Park in #2 stands.
    Without these rulings: "In the lead: Chester Zoo, with 2 of 2 votes."

    [u]After the deadline[/u]
    Priya (#4)
    """
  expect run_with("{two_choices}ignore: #3 Tom; he meant the picnic", posts)
    == tally_up_to(3, expected)
}

test "a \"+1\" is refused as a ruling's words, even on a post with a quotation" with scenarios {
  posts = """
    #1 Ann Lee, 2027-03-01 09:00
      [b]Zoo[/b]
    #2 Tom, 2027-03-02 09:00
      [quote=Ann Lee][b]Zoo[/b][/quote] Agreed.
    """
  reason = "can't be counted with these words: doesn't plainly name one choice"
  expect run_with("{two_choices}count: #2 Tom = {each("+1", "same", "same here", "me too")}", posts)
    == CommandResult { exit_code: 1, stderr: "votes: poll:4: post #2 {reason}\n" }
}

test "a \"+1\" and a later withdrawal go by the ruled choice" with scenarios {
  posts = [
    ("Ann", "[b]Zoo[/b]"),
    ("Tom", "[quote=Ann][b]Zoo[/b][/quote] [b]+1[/b]"),
    ("Ann", "[b]Unvote zoo[/b]"),
  ]
  listed = "choice: Chester Zoo\nchoice: Lyme Park\ncount: #1 Ann = Lyme; she rang"
  expect tally_lines_in(listed, posts) == [
    "[b]Lyme Park: 2 votes[/b] - Ann (#1, ruled), Tom (#2, same as Ann)",
    "[b]Chester Zoo: 0 votes[/b]",
    "In the lead: Lyme Park, with 2 of 2 votes.",
    "[u]Organiser's rulings[/u]",
    `Ann (#1) "Zoo": counted for Lyme Park (she rang).`,
    `Without these rulings: "In the lead: Chester Zoo, with 1 of 1 vote."`,
    "[u]Unclear votes[/u]",
    `Ann (#3) "Unvote zoo": had no vote for Chester Zoo to withdraw. `
      + "The vote for Lyme Park in #1 stands.",
  ]
}
