// The organiser's rulings, as they're refused or shown.
import server/scenarios
import /src/main { run_with, tally_lines, tally_up_to, two_choices }

const four_choices = "{two_choices}choice: Tatton Park\nchoice: Ten Pin Bowling\n"

const ruled_thread = """
  #1 Margaret Okafor, 2027-03-01 09:00
    Meet at [b]ten[/b].
  #3 Bob, 2027-03-02 09:00
    [b]Same as above[/b]
  #4 mags1952, 2027-03-02 09:00
    [b]Zoo[/b]
  #5 Mags, 2027-03-12 20:01
    [b]Zoo[/b]
  """

// Why `ruled_thread` gets no tally with these rulings, which begin on line 7 of the poll.
fn refusal_of(rulings: Str) -> Text {
  run = run_with("{four_choices}member: Margaret Okafor = Mags, @mags1952\n{rulings}", ruled_thread)
  expect run.exit_code == 1 and run.stdout == ""
  run.stderr.trim_prefix("votes: poll:").trim_end()
}

test "a ruling on a post that isn't in the thread is refused" with scenarios {
  expect refusal_of("ignore: #1 Margaret Okafor\nignore: #2 Bob")
    == "8: post #2 isn't in the thread"
  expect refusal_of("count: #3 Bob = unvote zoo\ncount: #9 Bob = Zoo")
    == "8: post #9 isn't in the thread"
}

test "a ruling has to name an account of the member who wrote the post" with scenarios {
  name = each("Mags", "Margaret", "@mags1952", "Bob", "Margaret Okafor = Zoo")
  expect refusal_of("ignore: #4 {name}")
    == "7: post #4 is by Margaret Okafor, and \"{name}\" isn't an account of theirs"
  expect refusal_of("count: #1 Mags = Zoo")
    == `7: post #1 is by Margaret Okafor, and "Mags" isn't an account of theirs`
  expect refusal_of("ignore: #5 Margaret Okafor")
    == `7: post #5 is by Mags, and "Margaret Okafor" isn't an account of theirs`
}

test "a late post can't be counted" with scenarios {
  expect refusal_of("count: #5 Mags = {each("Zoo", "unvote", "the park", "Brilliant")}")
    == "7: post #5 came after the deadline, so it can't be counted"
}

test "words that wouldn't be clear at that point are refused with the reason" with scenarios {
  (words, reason) = each(
    ("the park", "could mean Lyme Park or Tatton Park"),
    ("Brilliant", "doesn't plainly name one choice"),
    ("Zoo?", "doesn't plainly name one choice"),
    ("[s]Zoo[/s]", "doesn't plainly name one choice"),
    ("same as Bob", "doesn't name another member"),
    ("same as Mags", "Margaret Okafor had no vote to copy"),
    ("unvote zoo", "had no vote for Chester Zoo to withdraw"),
    ("unvote zoo, vote zoo", "asks for different things"),
  )
  expect refusal_of("ignore: #1 mags1952\ncount: #3 Bob = {words}")
    == "8: post #3 can't be counted with these words: {reason}"
}

test "rulings are marked and listed, with the verdict that there'd be without them" with scenarios {
  rulings = """
    count: #7 Priya = Tatton; she told me on Sunday
    count: #9 Dave Jones = unvote
    ignore: #14 Colin; that's the meeting time
    """
  posts = """
    #2 Dave Jones, 2027-03-02 09:00
      [b]Zoo[/b]
    #3 Priya, 2027-03-02 09:00
      [b]Lyme[/b]
    #7 Priya, 2027-03-04 09:00
      Forecast's better, so [b]the park[/b].
    #8 Colin, 2027-03-05 09:00
      [b]Zoo[/b]
    #9 Dave Jones, 2027-03-05 09:00
      On shift, so [b]I'm out[/b].
    #14 Colin, 2027-03-08 09:00
      Meet at [b]ten[/b].
    #16 Dave Jones, 2027-03-09 09:00
      Shift swapped! [b]Tatton[/b]
    """
  expected = """
    [b]Tatton Park: 2 votes[/b] - Priya (#7, ruled), Dave Jones (#16)
    [b]Chester Zoo: 1 vote[/b] - Colin (#8)
    [b]Lyme Park: 0 votes[/b]
    [b]Ten Pin Bowling: 0 votes[/b]

    In the lead: Tatton Park, with 2 of 3 votes.

    [u]Organiser's rulings[/u]
    Priya (#7) "the park": counted for Tatton Park (she told me on Sunday).
    Dave Jones (#9) "I'm out": counted as a withdrawal. Has since voted in #16.
    Colin (#14) "ten": ignored (that's the meeting time). The vote for Chester Zoo in #8 stands.
    Without these rulings: "Tied: Lyme Park, Tatton Park and Ten Pin Bowling, each with 1 of 3 votes."
    """
  expect run_with("{four_choices}{rulings}", posts) == tally_up_to(16, expected)
}

test "a counted post can be copied, and someone who only copies it isn't marked" with scenarios {
  rulings = """
    count: #4 Tom = same as Ann
    count: #2 Ann = Chester Zoo
    """
  posts = """
    #1 Ann, 2027-03-01 09:00
      When are we going?
    #2 Ann, 2027-03-02 09:00
      [b]Zoo sounds good[/b]
    #3 Bob, 2027-03-02 09:00
      [b]Same as Ann[/b]
    #4 Tom, 2027-03-03 09:00
      [b]Same as above[/b], and [b]bring a coat[/b].
    #5 Ann, 2027-03-03 09:00
      [b]Lyme[/b] after all.
    #6 Tom, 2027-03-04 09:00
      Or [b]the park[/b].
    """
  expected = """
    [b]Chester Zoo: 2 votes[/b] - Bob (#3, same as Ann), Tom (#4, same as Ann, ruled)
    [b]Lyme Park: 1 vote[/b] - Ann (#5)
    [b]Tatton Park: 0 votes[/b]
    [b]Ten Pin Bowling: 0 votes[/b]

    In the lead: Chester Zoo, with 2 of 3 votes.

    [u]Organiser's rulings[/u]
    Ann (#2) "Zoo sounds good": counted for Chester Zoo. Has since voted in #5.
    Tom (#4) "Same as above", "bring a coat": counted for Chester Zoo.
    Without these rulings: "In the lead: Lyme Park, with 1 of 1 vote."

    [u]Unclear votes[/u]
    Tom (#6) "the park": could mean Lyme Park or Tatton Park. The vote for Chester Zoo in #4 stands.
    """
  expect run_with("{four_choices}{rulings}", posts) == tally_up_to(6, expected)
}

test "an ignored post's line ends as an unclear one's does, even after the deadline"
    with scenarios {
  rulings = """
    ignore: #2 Ann
    ignore: #5 Cat;
    ignore: #6 Bob
    """
  posts = """
    #1 Ann, 2027-03-01 09:00
      [b]Zoo[/b]
    #2 Ann, 2027-03-02 09:00
      It's [b]ten[/b] quid each.
    #3 Bob, 2027-03-02 09:00
      [b]Same as Ann[/b]
    #4 Ann, 2027-03-03 09:00
      [b]Unvote zoo[/b]
    #5 Cat, 2027-03-03 09:00
      Anything but [b]Lyme[/b].
    #6 Bob, 2027-03-12 20:01
      See you at [b]ten[/b].
    #7 Cat, 2027-03-12 20:01
      [b]Tatton[/b]
    """
  expected = """
    [b]Chester Zoo: 1 vote[/b] - Bob (#3, same as Ann)
    [b]Lyme Park: 0 votes[/b]
    [b]Tatton Park: 0 votes[/b]
    [b]Ten Pin Bowling: 0 votes[/b]

    In the lead: Chester Zoo, with 1 of 1 vote.

    [u]Organiser's rulings[/u]
    Ann (#2) "ten": ignored. Has since withdrawn in #4.
    Cat (#5) "Lyme": ignored. No vote is counted.
    Bob (#6) "ten": ignored. The vote for Chester Zoo in #3 stands.
    Without these rulings: "In the lead: Ten Pin Bowling, with 2 of 3 votes."

    [u]Withdrawn[/u]
    Ann (#4)

    [u]After the deadline[/u]
    Cat (#7)
    """
  expect run_with("{four_choices}{rulings}", posts) == tally_up_to(5, expected)
}

test "a ruling covers a post with no bold or broken tags, and its note can't bring in tags"
    with scenarios {
  first = "count: #3 margaret  okafor = Lyme; see [/quote] [b]Zoo[/b]; she rang = fine"
  rest = """
    member: Margaret Okafor = Mags, @mags1952
    count: #4 Bob = count me out
    count: #1 mags1952 = zoo
    """
  posts = """
    #1 Margaret Okafor, 2027-03-01 09:00
      The zoo for me.
    #2 Bob, 2027-03-02 09:00
      It [b]poured[/b] last year.
    #3 mags1952, 2027-03-02 09:00
      [b]Lyme, on second thoughts
    #4 Bob, 2027-03-12 20:00
      [quote=Ann][b]Tatton[/b][/quote] [b]Can't make it[/b]
    """
  expected = """
    [b]Lyme Park: 1 vote[/b] - Margaret Okafor (#3, ruled)
    [b]Chester Zoo: 0 votes[/b]
    [b]Tatton Park: 0 votes[/b]
    [b]Ten Pin Bowling: 0 votes[/b]

    In the lead: Lyme Park, with 1 of 1 vote.

    [u]Organiser's rulings[/u]
    Margaret Okafor (#1): counted for Chester Zoo. Has since voted in #3.
    Margaret Okafor (#3): counted for Lyme Park (see (/quote) (b)Zoo(/b); she rang = fine).
    Bob (#4) "Can't make it": counted as a withdrawal.
    Without these rulings: "Nobody has a live vote."

    [u]Withdrawn[/u]
    Bob (#4, ruled)

    [u]Other bold text, not read as votes[/u]
    "poured" (#2)
    """
  expect run_with("{first}\n{four_choices}{rest}", posts) == tally_up_to(4, expected)
}

test "a note is shown whole, though an excerpt is cut short" with scenarios {
  long = "é".repeat(61)
  expect tally_lines([("Ann", "[b]{long}[/b]")], "ignore: #1 Ann; {long}\u{1b}")
    .has("Ann (#1) \"{"é".repeat(60)}…\": ignored ({long}\u{fffd}). No vote is counted.")
}
