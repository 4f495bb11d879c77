// These tests run the real main on a simulated machine.
import server/scenarios { CommandResult, run_command, write_file }
import ./helpers { thread_file_of }
import ./model

const two_choices = "deadline: 2027-03-12 20:00\nchoice: Chester Zoo\nchoice: Lyme Park\n"

fn run_with(poll_text: Str, thread_text: Str) -> CommandResult {
  var run = CommandResult {}
  scenarios.run(main, autostart: false, () => {
    write_file("poll", poll_text)
    run = run_command("poll", input: thread_text)
  })

  run
}

// A run that prints this `body` in a tally with no title, which has counted up to that post.
fn tally_up_to(last_post: Int, body: Str) -> CommandResult {
  stdout = """
    [quote]
    [b]Vote count[/b]
    Deadline: Friday 12 March 2027 at 20:00. Counted up to post #{last_post}.

    {body}
    [/quote]

    """
  CommandResult { stdout }
}

// What's printed below the deadline, without the blank lines, for posts that are given as (author,
// text).
fn tally_lines_in(listed: Str, posts: [(Str, Str)]) -> List<Text> {
  run = run_with("deadline: 2027-03-12 20:00\n{listed}", thread_file_of(posts))
  expect run.exit_code == 0 and run.stderr == ""

  lines = run.stdout.lines().filter(line => not line.is_empty())
  lines[3..lines.size - 1].map(line => copy line)
}

fn tally_lines(posts: [(Str, Str)], rest_of_poll: Str = "") -> List<Text> {
  tally_lines_in("choice: Chester Zoo\nchoice: Lyme Park\n{rest_of_poll}", posts)
}

const example_poll: [u8] = embed "../example/poll.txt"
const example_thread: [u8] = embed "../example/thread.txt"
const example_tally: [u8] = embed "../example/tally.txt"

fn with_example(scene: fn()) {
  scenarios.run(main, autostart: false, () => {
    write_file("poll", example_poll)
    write_file("thread", example_thread)
    scene()
  })
}

test "the example, from a file or from standard input" with scenarios {
  with_example(() => {
    expected = CommandResult { stdout: example_tally.utf8_lossy() }
    expect run_command("poll thread") == expected
    expect run_command("poll", input: example_thread) == expected
  })
}

test "the rulings in README.md, on the example" with scenarios {
  with_example(() => {
    rulings =
      "count: #7 Priya = Tatton; she told me on Sunday\nignore: #8 Colin; he was only joking"
    write_file("poll", concat([example_poll, rulings]))
    printed = run_command("poll thread").stdout
    expect printed.contains("[b]Tatton Park: 1 vote[/b] - Priya (#7, ruled)\n")
    expect printed.contains("""
      [u]Organiser's rulings[/u]
      Priya (#7) "the park": counted for Tatton Park (she told me on Sunday).
      Colin (#8) "Ches. Zoo": ignored (he was only joking). No vote is counted.
      Without these rulings: "In the lead: Lyme Park, with 3 of 6 votes."
      """)
  })
}

test "a mistake in a file is reported with its place, and no tally is printed" with scenarios {
  with_example(() => {
    expect run_command("thread poll") == CommandResult {
      exit_code: 1,
      stderr: "votes: thread:2: expected title:, deadline:, choice:, member:, count: or ignore:\n",
    }

    expect run_command("poll", input: "  Hello") == CommandResult {
      exit_code: 1,
      stderr: "votes: standard input:1: this text comes before any post's heading\n",
    }

    write_file("stray", "  Hello")
    expect run_command("poll stray") == CommandResult {
      exit_code: 1,
      stderr: "votes: stray:1: this text comes before any post's heading\n",
    }

    write_file("empty", "")
    expect run_command("empty thread")
      == CommandResult { exit_code: 1, stderr: "votes: empty: the poll has no choices\n" }
  })
}

test "a missing file or operand exits with 2" with scenarios {
  with_example(() => {
    expect run_command("poll x")
      == CommandResult { exit_code: 2, stderr: "votes: \"x\": no such file or folder\n" }
    expect run_command("").exit_code == 2
  })
}

test "the whole tally matches a simple model" (posts: List<model.Post>) with scenarios {
  expect run_with(model.poll_text, model.thread_text(posts))
    == CommandResult { stdout: model.tally_text(posts) }
}

// Like an organiser, this takes out each ruling that's refused, and counts again.
test "rulings are refused or shown as in the model" (drawn: List<(model.Post, model.Ruling?)>)
    with scenarios {
  posts = drawn.map(each => each.0)
  var rulings: model.Rulings = Map()
  for index, (_, ruling) in drawn {
    if ruling is some(given) { rulings[index] = given }
  }

  scenarios.run(main, autostart: false, () => {
    write_file("thread", model.thread_text(posts))
    loop {
      write_file("poll", "{model.rulings_text(posts, rulings)}{model.poll_text}")
      run = run_command("poll thread")
      expected = model.tally_text(posts, rulings) catch refused {
        stderr = "votes: poll:{posts.size - refused.index}: {refused.message}\n"
        expect run == CommandResult { exit_code: 1, stderr }
        _ = rulings.swap_remove(refused.index)
        continue
      }

      expect run == CommandResult { stdout: expected }
      break
    }
  })
}

test "posting the tally changes only how far it has counted" with scenarios {
  with_example(() => {
    tally = example_tally.utf8_lossy()
    post = "#12 Priya, 2027-03-12 20:00\n  {tally.replace("\n", "\n  ")}"
    expect run_command("poll", input: concat([example_thread, post]))
      == CommandResult { stdout: tally.replace("up to post #10", "up to post #12") }
  })
}

test "an author who has someone's nickname as their name is another member" with scenarios {
  posts = [
    ("Dave Jones", "[b]Zoo[/b]"),
    ("Tom", "[b]same as Dave[/b]"),
    ("Dave", "[b]Lyme[/b]"),
    ("Priya", "[b]same as Dave[/b]"),
  ]
  expect tally_lines(posts, "member: Dave Jones = Dave") == [
    "[b]Chester Zoo: 2 votes[/b] - Dave Jones (#1), Tom (#2, same as Dave Jones)",
    "[b]Lyme Park: 1 vote[/b] - Dave (#3)",
    "In the lead: Chester Zoo, with 2 of 3 votes.",
    "[u]Unclear votes[/u]",
    `Priya (#4) "same as Dave": could mean Dave Jones or Dave. No vote is counted.`,
  ]
}

test "a namesake can't withdraw a member's vote, but can copy it" with scenarios {
  posts = [
    ("Dave Jones", "[b]Lyme[/b]"),
    ("Dave", "[b]Count me out[/b]"),
    ("Dave", "[b]same as Dave[/b]"),
  ]
  expect tally_lines(posts, "member: Dave Jones = Dave") == [
    "[b]Lyme Park: 2 votes[/b] - Dave Jones (#1), Dave (#3, same as Dave Jones)",
    "[b]Chester Zoo: 0 votes[/b]",
    "In the lead: Lyme Park, with 2 of 2 votes.",
  ]
}

test "a member has one vote from all of their listed accounts" with scenarios {
  posts = [
    ("Margaret Okafor", "[b]Zoo[/b]"),
    ("Tom", "[b]same as Mags[/b]"),
    ("MAGS1952", "On the tablet now. [b]Lyme[/b]"),
    ("Priya", "[b]same as mags1952[/b]"),
  ]
  expect tally_lines(posts, "member: Margaret Okafor = Mags, @mags1952") == [
    "[b]Lyme Park: 2 votes[/b] - Margaret Okafor (#3), Priya (#4, same as Margaret Okafor)",
    "[b]Chester Zoo: 1 vote[/b] - Tom (#2, same as Margaret Okafor)",
    "In the lead: Lyme Park, with 2 of 3 votes.",
  ]
}

test "a nickname can't be one member's and another's account" with scenarios {
  members = "member: Dave Jones = Dave\nmember: David Roy = @dave\n"
  expect run_with("{two_choices}{members}", "") == CommandResult {
    exit_code: 1,
    stderr: "votes: poll:5: \"dave\" already stands for Dave Jones\n",
  }
}

test "a vote between the halves of someone's strikeout is listed as unclear" with scenarios {
  posts = [
    ("Bob", "[b]Zoo[/b]"),
    (
      "Bob",
      "[quote=Ann][s]It's shut.[/quote] [b]Lyme[/b] then. [quote=Ann]So is the cafe.[/s][/quote]",
    ),
    (
      "Tom",
      "[quote=Ann][s]It's shut.[/quote] Shame. [quote=Ann][b]Lyme[/b][/s][/quote] [b]Zoo[/b]",
    ),
    ("Priya", "[s][quote=Ann]It's shut.[/quote] [b]Zoo[/b][/s] [b]Lyme[/b]"),
  ]
  expect tally_lines(posts) == [
    "[b]Chester Zoo: 2 votes[/b] - Bob (#1), Tom (#3)",
    "[b]Lyme Park: 1 vote[/b] - Priya (#4)",
    "In the lead: Chester Zoo, with 2 of 3 votes.",
    "[u]Unclear votes[/u]",
    "Bob (#2): the post's tags don't pair up. The vote for Chester Zoo in #1 stands.",
  ]
}

test "\"Changing my zoo vote\" isn't a vote for the zoo" with scenarios {
  posts = [
    ("Bob", "[b]Zoo[/b]"),
    ("Bob", "[b]Changing my zoo vote[/b] to Lyme"),
    ("Tom", "[b]Change my vote: zoo[/b]"),
    ("Priya", "[b]Zoo gets my vote[/b]"),
    ("Priya", "[b]Withdraw my zoo vote[/b]"),
  ]
  expect tally_lines(posts) == [
    "[b]Chester Zoo: 2 votes[/b] - Bob (#1), Tom (#3)",
    "[b]Lyme Park: 0 votes[/b]",
    "In the lead: Chester Zoo, with 2 of 2 votes.",
    "[u]Withdrawn[/u]",
    "Priya (#5)",
    "[u]Unclear votes[/u]",
    `Bob (#2) "Changing my zoo vote": doesn't plainly name one choice. `
      + "The vote for Chester Zoo in #1 stands.",
  ]
}

test "a question without its mark is no vote" with scenarios {
  posts = [
    ("Bob", "[b]Lyme[/b]"),
    ("Bob", "[b]Is it the zoo[/b]"),
    ("Tom", "[b]Would like the zoo[/b]"),
    ("Priya", "[b]So will it be the same as Tom[/b]"),
    ("Aisha", "[b]It is the zoo[/b]"),
    ("Colin", "[b]Is it raining[/b]"),
  ]
  expect tally_lines(posts) == [
    "[b]Chester Zoo: 2 votes[/b] - Tom (#3), Aisha (#5)",
    "[b]Lyme Park: 1 vote[/b] - Bob (#1)",
    "In the lead: Chester Zoo, with 2 of 3 votes.",
    "[u]Unclear votes[/u]",
    `Bob (#2) "Is it the zoo": doesn't plainly name one choice. `
      + "The vote for Lyme Park in #1 stands.",
    `Priya (#4) "So will it be the same as Tom": doesn't plainly name one choice. `
      + "No vote is counted.",
    "[u]Other bold text, not read as votes[/u]",
    `"Is it raining" (#6)`,
  ]
}

test "a choice's name may read as a question, but a withdrawal may not" with scenarios {
  posts = [
    ("Bob", "[b]Is It Cake Night[/b]"),
    ("Tom", "[b]I vote for Is It Cake Night[/b]"),
    ("Bob", "[b]Will I withdraw[/b]"),
  ]
  expect tally_lines(posts, "choice: Is It Cake Night") == [
    "[b]Is It Cake Night: 2 votes[/b] - Bob (#1), Tom (#2)",
    "[b]Chester Zoo: 0 votes[/b]",
    "[b]Lyme Park: 0 votes[/b]",
    "In the lead: Is It Cake Night, with 2 of 2 votes.",
    "[u]Unclear votes[/u]",
    `Bob (#3) "Will I withdraw": doesn't plainly name one choice. `
      + "The vote for Is It Cake Night in #1 stands.",
  ]
}

const ruled_thread = """
  #1 Margaret Okafor, 2027-03-01 09:00
    Meet at [b]ten[/b].
  #3 Bob, 2027-03-02 09:00
    [b]Same as above[/b]
  #4 mags1952, 2027-03-02 09:00
    [b]Zoo[/b]
  #5 Mags, 2027-03-12 20:01
    [b]Zoo[/b]
  """

const four_choices = "{two_choices}choice: Tatton Park\nchoice: Ten Pin Bowling\n"

// Why `ruled_thread` gets no tally with these rulings, which begin on line 7 of the poll.
fn refusal_of(rulings: Str) -> Text {
  run = run_with("{four_choices}member: Margaret Okafor = Mags, @mags1952\n{rulings}", ruled_thread)
  expect run.exit_code == 1 and run.stdout == ""
  run.stderr.trim_prefix("votes: poll:").trim_end()
}

test "a ruling on a post that isn't in the thread is refused" with scenarios {
  expect refusal_of("ignore: #1 Margaret Okafor\nignore: #2 Bob")
    == "8: post #2 isn't in the thread"
  expect refusal_of("count: #3 Bob = unvote zoo\ncount: #9 Bob = Zoo")
    == "8: post #9 isn't in the thread"
}

test "a ruling has to name an account of the member who wrote the post" with scenarios {
  name = each("Mags", "Margaret", "@mags1952", "Bob", "Margaret Okafor = Zoo")
  expect refusal_of("ignore: #4 {name}")
    == "7: post #4 is by Margaret Okafor, and \"{name}\" isn't an account of theirs"
  expect refusal_of("count: #1 Mags = Zoo")
    == `7: post #1 is by Margaret Okafor, and "Mags" isn't an account of theirs`
  expect refusal_of("ignore: #5 Margaret Okafor")
    == `7: post #5 is by Mags, and "Margaret Okafor" isn't an account of theirs`
}

test "a late post can't be counted" with scenarios {
  expect refusal_of("count: #5 Mags = {each("Zoo", "unvote", "the park", "Brilliant")}")
    == "7: post #5 came after the deadline, so it can't be counted"
}

test "words that wouldn't be clear at that point are refused with the reason" with scenarios {
  (words, reason) = each(
    ("the park", "could mean Lyme Park or Tatton Park"),
    ("Brilliant", "doesn't plainly name one choice"),
    ("Zoo?", "doesn't plainly name one choice"),
    ("[s]Zoo[/s]", "doesn't plainly name one choice"),
    ("same as Bob", "doesn't name another member"),
    ("same as Mags", "Margaret Okafor had no vote to copy"),
    ("unvote zoo", "had no vote for Chester Zoo to withdraw"),
    ("unvote zoo, vote zoo", "asks for different things"),
  )
  expect refusal_of("ignore: #1 mags1952\ncount: #3 Bob = {words}")
    == "8: post #3 can't be counted with these words: {reason}"
}

test "rulings are marked and listed, with the verdict that there'd be without them" with scenarios {
  rulings = """
    count: #7 Priya = Tatton; she told me on Sunday
    count: #9 Dave Jones = unvote
    ignore: #14 Colin; that's the meeting time
    """
  posts = """
    #2 Dave Jones, 2027-03-02 09:00
      [b]Zoo[/b]
    #3 Priya, 2027-03-02 09:00
      [b]Lyme[/b]
    #7 Priya, 2027-03-04 09:00
      Forecast's better, so [b]the park[/b].
    #8 Colin, 2027-03-05 09:00
      [b]Zoo[/b]
    #9 Dave Jones, 2027-03-05 09:00
      On shift, so [b]I'm out[/b].
    #14 Colin, 2027-03-08 09:00
      Meet at [b]ten[/b].
    #16 Dave Jones, 2027-03-09 09:00
      Shift swapped! [b]Tatton[/b]
    """
  expected = """
    [b]Tatton Park: 2 votes[/b] - Priya (#7, ruled), Dave Jones (#16)
    [b]Chester Zoo: 1 vote[/b] - Colin (#8)
    [b]Lyme Park: 0 votes[/b]
    [b]Ten Pin Bowling: 0 votes[/b]

    In the lead: Tatton Park, with 2 of 3 votes.

    [u]Organiser's rulings[/u]
    Priya (#7) "the park": counted for Tatton Park (she told me on Sunday).
    Dave Jones (#9) "I'm out": counted as a withdrawal. Has since voted in #16.
    Colin (#14) "ten": ignored (that's the meeting time). The vote for Chester Zoo in #8 stands.
    Without these rulings: "Tied: Lyme Park, Tatton Park and Ten Pin Bowling, each with 1 of 3 votes."
    """
  expect run_with("{four_choices}{rulings}", posts) == tally_up_to(16, expected)
}

test "a counted post can be copied, and someone who only copies it isn't marked" with scenarios {
  rulings = """
    count: #4 Tom = same as Ann
    count: #2 Ann = Chester Zoo
    """
  posts = """
    #1 Ann, 2027-03-01 09:00
      When are we going?
    #2 Ann, 2027-03-02 09:00
      [b]Zoo sounds good[/b]
    #3 Bob, 2027-03-02 09:00
      [b]Same as Ann[/b]
    #4 Tom, 2027-03-03 09:00
      [b]Same as above[/b], and [b]bring a coat[/b].
    #5 Ann, 2027-03-03 09:00
      [b]Lyme[/b] after all.
    #6 Tom, 2027-03-04 09:00
      Or [b]the park[/b].
    """
  expected = """
    [b]Chester Zoo: 2 votes[/b] - Bob (#3, same as Ann), Tom (#4, same as Ann, ruled)
    [b]Lyme Park: 1 vote[/b] - Ann (#5)
    [b]Tatton Park: 0 votes[/b]
    [b]Ten Pin Bowling: 0 votes[/b]

    In the lead: Chester Zoo, with 2 of 3 votes.

    [u]Organiser's rulings[/u]
    Ann (#2) "Zoo sounds good": counted for Chester Zoo. Has since voted in #5.
    Tom (#4) "Same as above", "bring a coat": counted for Chester Zoo.
    Without these rulings: "In the lead: Lyme Park, with 1 of 1 vote."

    [u]Unclear votes[/u]
    Tom (#6) "the park": could mean Lyme Park or Tatton Park. The vote for Chester Zoo in #4 stands.
    """
  expect run_with("{four_choices}{rulings}", posts) == tally_up_to(6, expected)
}

test "an ignored post's line ends as an unclear one's does, even after the deadline"
    with scenarios {
  rulings = """
    ignore: #2 Ann
    ignore: #5 Cat;
    ignore: #6 Bob
    """
  posts = """
    #1 Ann, 2027-03-01 09:00
      [b]Zoo[/b]
    #2 Ann, 2027-03-02 09:00
      It's [b]ten[/b] quid each.
    #3 Bob, 2027-03-02 09:00
      [b]Same as Ann[/b]
    #4 Ann, 2027-03-03 09:00
      [b]Unvote zoo[/b]
    #5 Cat, 2027-03-03 09:00
      Anything but [b]Lyme[/b].
    #6 Bob, 2027-03-12 20:01
      See you at [b]ten[/b].
    #7 Cat, 2027-03-12 20:01
      [b]Tatton[/b]
    """
  expected = """
    [b]Chester Zoo: 1 vote[/b] - Bob (#3, same as Ann)
    [b]Lyme Park: 0 votes[/b]
    [b]Tatton Park: 0 votes[/b]
    [b]Ten Pin Bowling: 0 votes[/b]

    In the lead: Chester Zoo, with 1 of 1 vote.

    [u]Organiser's rulings[/u]
    Ann (#2) "ten": ignored. Has since withdrawn in #4.
    Cat (#5) "Lyme": ignored. No vote is counted.
    Bob (#6) "ten": ignored. The vote for Chester Zoo in #3 stands.
    Without these rulings: "In the lead: Ten Pin Bowling, with 2 of 3 votes."

    [u]Withdrawn[/u]
    Ann (#4)

    [u]After the deadline[/u]
    Cat (#7)
    """
  expect run_with("{four_choices}{rulings}", posts) == tally_up_to(5, expected)
}

test "a ruling covers a post with no bold or broken tags, and its note can't bring in tags"
    with scenarios {
  first = "count: #3 margaret  okafor = Lyme; see [/quote] [b]Zoo[/b]; she rang = fine"
  rest = """
    member: Margaret Okafor = Mags, @mags1952
    count: #4 Bob = count me out
    count: #1 mags1952 = zoo
    """
  posts = """
    #1 Margaret Okafor, 2027-03-01 09:00
      The zoo for me.
    #2 Bob, 2027-03-02 09:00
      It [b]poured[/b] last year.
    #3 mags1952, 2027-03-02 09:00
      [b]Lyme, on second thoughts
    #4 Bob, 2027-03-12 20:00
      [quote=Ann][b]Tatton[/b][/quote] [b]Can't make it[/b]
    """
  expected = """
    [b]Lyme Park: 1 vote[/b] - Margaret Okafor (#3, ruled)
    [b]Chester Zoo: 0 votes[/b]
    [b]Tatton Park: 0 votes[/b]
    [b]Ten Pin Bowling: 0 votes[/b]

    In the lead: Lyme Park, with 1 of 1 vote.

    [u]Organiser's rulings[/u]
    Margaret Okafor (#1): counted for Chester Zoo. Has since voted in #3.
    Margaret Okafor (#3): counted for Lyme Park (see (/quote) (b)Zoo(/b); she rang = fine).
    Bob (#4) "Can't make it": counted as a withdrawal.
    Without these rulings: "Nobody has a live vote."

    [u]Withdrawn[/u]
    Bob (#4, ruled)

    [u]Other bold text, not read as votes[/u]
    "poured" (#2)
    """
  expect run_with("{first}\n{four_choices}{rest}", posts) == tally_up_to(4, expected)
}

test "a note is shown whole, though an excerpt is cut short" with scenarios {
  long = "é".repeat(61)
  expect tally_lines([("Ann", "[b]{long}[/b]")], "ignore: #1 Ann; {long}\u{1b}")
    .has("Ann (#1) \"{"é".repeat(60)}…\": ignored ({long}\u{fffd}). No vote is counted.")
}

test "a \"+1\" under a quotation copies the quoted member" with scenarios {
  posts = """
    #1 Ann Lee, 2027-03-01 09:00
      [b]Chester Zoo[/b]
    #2 Tom, 2027-03-02 09:00
      [quote=Ann Lee][b]Chester Zoo[/b][/quote]
      [b]+1[/b]
    #3 Colin, 2027-03-03 09:00
      [b]Lyme[/b] has deer.
    #4 Priya, 2027-03-04 09:00
      [QUOTE="Colin"][b]Lyme[/b] has deer.[/QUOTE]
      I do like deer. [b]Me too![/b]
    #5 Aisha, 2027-03-05 09:00
      [quote="Ann Lee"][b]Chester Zoo[/b][/quote] [b]Same here.[/b]
    """
  expected = """
    [b]Chester Zoo: 3 votes[/b] - Ann Lee (#1), Tom (#2, same as Ann Lee), Aisha (#5, same as Ann Lee)
    [b]Lyme Park: 2 votes[/b] - Colin (#3), Priya (#4, same as Colin)

    In the lead: Chester Zoo, with 3 of 5 votes.
    """
  expect run_with(two_choices, posts) == tally_up_to(5, expected)
}

test "a \"+1\" may name a nickname or account, replace a vote or follow a withdrawal"
    with scenarios {
  posts = """
    #1 mags1952, 2027-03-01 09:00
      [b]Lyme[/b]
    #2 Tom, 2027-03-02 09:00
      [b]Zoo[/b]
    #3 Colin, 2027-03-03 09:00
      [b]Zoo[/b]
    #4 Tom, 2027-03-04 09:00
      [quote=mags1952][b]Lyme[/b][/quote] [b]SAME[/b]
    #5 Colin, 2027-03-05 09:00
      [b]Unvote zoo[/b]
      [quote=Mags][b]Lyme[/b][/quote]
      [b]+1[/b]
    """
  expected = """
    [b]Lyme Park: 3 votes[/b] - Margaret Okafor (#1), Tom (#4, same as Margaret Okafor), Colin (#5, same as Margaret Okafor)
    [b]Chester Zoo: 0 votes[/b]

    In the lead: Lyme Park, with 3 of 3 votes.
    """
  expect run_with("{two_choices}member: Margaret Okafor = Mags, @mags1952", posts)
    == tally_up_to(5, expected)
}

test "a \"+1\" goes with the nearest quotation above it, and is only bold text with none"
    with scenarios {
  posts = """
    #1 Ann Lee, 2027-03-01 09:00
      [b]Zoo[/b]
    #2 Colin, 2027-03-02 09:00
      [b]Lyme[/b]
    #3 Tom, 2027-03-03 09:00
      [quote=Ann Lee][b]Zoo[/b][/quote]
      Too dear.
      [quote=Colin][b]Lyme[/b][/quote]
      [b]+1[/b]
    #4 Priya, 2027-03-04 09:00
      [quote=Colin][b]Lyme[/b][/quote]
      [b]me too[/b]
      [quote=Ann Lee][b]Zoo[/b][/quote]
      Another time.
    #5 Aisha, 2027-03-05 09:00
      [b]+1[/b]
      [quote=Ann Lee][b]Zoo[/b][/quote]
    #6 Dave, 2027-03-06 09:00
      [b]Me too[/b]
    """
  expected = """
    [b]Lyme Park: 3 votes[/b] - Colin (#2), Tom (#3, same as Colin), Priya (#4, same as Colin)
    [b]Chester Zoo: 1 vote[/b] - Ann Lee (#1)

    In the lead: Lyme Park, with 3 of 4 votes.

    [u]Other bold text, not read as votes[/u]
    "+1" (#5), "Me too" (#6)
    """
  expect run_with(two_choices, posts) == tally_up_to(6, expected)
}

test "a \"+1\" that can't be counted is listed with the reason" with scenarios {
  posts = """
    #1 Dave Jones, 2027-03-01 09:00
      [b]Zoo[/b]
    #2 Dave Smith, 2027-03-02 09:00
      [b]Zoo[/b]
    #3 Tom, 2027-03-03 09:00
      [b]Lyme[/b]
    #4 Tom, 2027-03-04 09:00
      [quote][b]Zoo[/b][/quote] [b]+1[/b]
    #5 Priya, 2027-03-05 09:00
      [quote=Dave][b]Zoo[/b][/quote] [b]Same[/b]
    #6 Aisha, 2027-03-06 09:00
      [quote=Dave Jones][b]Zoo[/b][/quote] [b]+1?[/b]
    #7 Colin, 2027-03-07 09:00
      [quote=Dave Jones][b]Zoo[/b][/quote] [b]Me too[/b], or else [b]Lyme[/b]
    #8 Dave Smith, 2027-03-08 09:00
      [quote=Dave Smith][b]Zoo[/b][/quote] [b]same here[/b]
    """
  expected = """
    [b]Chester Zoo: 2 votes[/b] - Dave Jones (#1), Dave Smith (#2)
    [b]Lyme Park: 1 vote[/b] - Tom (#3)

    In the lead: Chester Zoo, with 2 of 3 votes.

    [u]Unclear votes[/u]
    Tom (#4) "+1": doesn't name another member. The vote for Lyme Park in #3 stands.
    Priya (#5) "Same": could mean Dave Jones or Dave Smith. No vote is counted.
    Aisha (#6) "+1?": doesn't plainly name one choice. No vote is counted.
    Colin (#7) "Me too", "Lyme": asks for different things. No vote is counted.
    Dave Smith (#8) "same here": doesn't name another member. The vote for Chester Zoo in #2 stands.
    """
  expect run_with(two_choices, posts) == tally_up_to(8, expected)
}

test "a \"+1\" can be ignored or late" with scenarios {
  posts = """
    #1 Ann Lee, 2027-03-01 09:00
      [b]Zoo[/b], and a picnic.
    #2 Tom, 2027-03-02 09:00
      [b]Lyme[/b]
    #3 Tom, 2027-03-03 09:00
      [quote=Ann Lee][b]Zoo[/b], and a picnic.[/quote] [b]+1[/b]
    #4 Priya, 2027-03-12 20:01
      [quote=Ann Lee][b]Zoo[/b], and a picnic.[/quote] [b]+1[/b]
    """
  expected = """
    [b]Chester Zoo: 1 vote[/b] - Ann Lee (#1)
    [b]Lyme Park: 1 vote[/b] - Tom (#2)

    Tied: Chester Zoo and Lyme Park, each with 1 of 2 votes.

    [u]Organiser's rulings[/u]
    Tom (#3) "+1": ignored (he meant the picnic). The vote for Lyme Park in #2 stands.
    Without these rulings: "In the lead: Chester Zoo, with 2 of 2 votes."

    [u]After the deadline[/u]
    Priya (#4)
    """
  expect run_with("{two_choices}ignore: #3 Tom; he meant the picnic", posts)
    == tally_up_to(3, expected)
}

test "a choice called \"Same\" is still named under a quotation" with scenarios {
  posts = """
    #1 Ann Lee, 2027-03-01 09:00
      [b]Zoo[/b]
    #2 Tom, 2027-03-02 09:00
      [quote=Ann Lee][b]Zoo[/b][/quote] [b]Same[/b]
    #3 Priya, 2027-03-03 09:00
      [quote=Ann Lee][b]Zoo[/b][/quote] [b]+1[/b]
    #4 Colin, 2027-03-04 09:00
      [quote=Ann Lee][b]Zoo[/b][/quote] [b]+1 to that[/b]
    """
  expected = """
    [b]Chester Zoo: 2 votes[/b] - Ann Lee (#1), Priya (#3, same as Ann Lee)
    [b]Same Old Pub: 1 vote[/b] - Tom (#2)
    [b]Lyme Park: 0 votes[/b]

    In the lead: Chester Zoo, with 2 of 3 votes.

    [u]Other bold text, not read as votes[/u]
    "+1 to that" (#4)
    """
  expect run_with("{two_choices}choice: Same Old Pub", posts) == tally_up_to(4, expected)
}

test "a \"+1\" is refused as a ruling's words, even on a post with a quotation" with scenarios {
  posts = """
    #1 Ann Lee, 2027-03-01 09:00
      [b]Zoo[/b]
    #2 Tom, 2027-03-02 09:00
      [quote=Ann Lee][b]Zoo[/b][/quote] Agreed.
    """
  reason = "can't be counted with these words: doesn't plainly name one choice"
  expect run_with("{two_choices}count: #2 Tom = {each("+1", "same", "same here", "me too")}", posts)
    == CommandResult { exit_code: 1, stderr: "votes: poll:4: post #2 {reason}\n" }
}

test "a \"+1\" copies the live vote, whatever the quotation says" with scenarios {
  quoted = each("[b]Lyme[/b]", "[b]Zoo[/b]", "[b]unvote[/b]", "Bring a picnic.", "")
  posts = [
    ("Ann", "[b]Zoo[/b]"),
    ("Ann", "[b]Lyme[/b]"),
    ("Tom", "[quote=Ann]{quoted}[/quote] [b]+1[/b]"),
    ("Ann", "[b]unvote[/b]"),
    ("Tom", "[quote=Ann]{quoted}[/quote] [b]+1[/b]"),
  ]
  expect tally_lines(posts.map(((author, text)) => (author[..], text[..]))) == [
    "[b]Lyme Park: 1 vote[/b] - Tom (#3, same as Ann)",
    "[b]Chester Zoo: 0 votes[/b]",
    "In the lead: Lyme Park, with 1 of 1 vote.",
    "[u]Withdrawn[/u]",
    "Ann (#4)",
    "[u]Unclear votes[/u]",
    `Tom (#5) "+1": Ann had no vote to copy. The vote for Lyme Park in #3 stands.`,
  ]
}

// Most drawn posts are unclear for some other reason. These are only votes and replies, in time.
test "replies are counted as in the model" (drawn: List<model.Post>) with scenarios {
  posts = drawn.map(post => post.simplified())
  expect run_with(model.poll_text, model.thread_text(posts))
    == CommandResult { stdout: model.tally_text(posts) }
}

test "a choice called A is read as B and C are" with scenarios {
  posts = [
    ("Tom", "[b]B[/b]"),
    ("Tom", "[b]Unvote, vote A[/b]"),
    ("Ann", "[b]B[/b]"),
    ("Ann", "[b]Unvote A[/b]"),
    ("Raj", "[b]A[/b]"),
    ("Raj", "[b]Unvote A, vote C[/b]"),
    ("Sue", "[b]A[/b]"),
    ("Sue", "[b]A and B[/b]"),
    ("Joe", "[b]A/B[/b]"),
    ("Kim", "[b]A, same as Raj[/b]"),
    ("Lee", "[b]I vote for A[/b]"),
  ]
  listed = "choice: Chester Zoo = A\nchoice: Lyme Park = B\nchoice: Tatton Park = C"
  expect tally_lines_in(listed, posts) == [
    "[b]Chester Zoo: 3 votes[/b] - Tom (#2), Sue (#7), Lee (#11)",
    "[b]Lyme Park: 1 vote[/b] - Ann (#3)",
    "[b]Tatton Park: 1 vote[/b] - Raj (#6)",
    "In the lead: Chester Zoo, with 3 of 5 votes.",
    "[u]Unclear votes[/u]",
    `Ann (#4) "Unvote A": had no vote for Chester Zoo to withdraw. `
      + "The vote for Lyme Park in #3 stands.",
    `Sue (#8) "A and B": doesn't plainly name one choice. The vote for Chester Zoo in #7 stands.`,
    `Joe (#9) "A/B": doesn't plainly name one choice. No vote is counted.`,
    `Kim (#10) "A, same as Raj": asks for different things. No vote is counted.`,
  ]
}

test "a choice called Yes is read as one, though it may lead in to itself" with scenarios {
  posts = [
    ("Tom", "[b]No[/b]"),
    ("Tom", "[b]Unvote, vote Yes[/b]"),
    ("Ann", "[b]Yes please[/b]"),
    ("Ann", "[b]Yes and no[/b]"),
    ("Raj", "[b]Yes or No[/b]"),
    ("Sue", "[b]Yes, I vote yes[/b]"),
    ("Joe", "[b]Yes[/b]"),
    ("Joe", "[b]Unvote Yes, vote No[/b]"),
    ("Kim", "[b]not Yes[/b]"),
  ]
  listed = "choice: Yes\nchoice: No"
  expect tally_lines_in(listed, posts) == [
    "[b]Yes: 3 votes[/b] - Tom (#2), Ann (#3), Sue (#6)",
    "[b]No: 1 vote[/b] - Joe (#8)",
    "In the lead: Yes, with 3 of 4 votes.",
    "[u]Unclear votes[/u]",
    `Ann (#4) "Yes and no": doesn't plainly name one choice. The vote for Yes in #3 stands.`,
    `Raj (#5) "Yes or No": doesn't plainly name one choice. No vote is counted.`,
    `Kim (#9) "not Yes": doesn't plainly name one choice. No vote is counted.`,
  ]
}

test "\"+ 1\" is \"+1\", and \"- 1\" is \"-1\", even if a choice has a 1" with scenarios {
  posts = [
    ("Ann", "[b]8 May[/b]"),
    ("Tom", "[quote=Ann][b]8 May[/b][/quote] [b]+ 1[/b]"),
    ("Raj", "[quote=Ann][b]8 May[/b][/quote] [b]➕1[/b]"),
    ("Sue", "[quote=Ann][b]8 May[/b][/quote] [b]- 1[/b]"),
    ("Joe", "[b]+ 1[/b]"),
    ("Kim", "[b]Vote - 1 May[/b]"),
  ]
  listed = "choice: Saturday 1 May\nchoice: Saturday 8 May"
  expect tally_lines_in(listed, posts) == [
    "[b]Saturday 8 May: 3 votes[/b] - Ann (#1), Tom (#2, same as Ann), Raj (#3, same as Ann)",
    "[b]Saturday 1 May: 1 vote[/b] - Kim (#6)",
    "In the lead: Saturday 8 May, with 3 of 4 votes.",
    "[u]Other bold text, not read as votes[/u]",
    `"- 1" (#4), "+ 1" (#5)`,
  ]
}

test "\"Cancel my vote\" withdraws, even if a choice is called Cancel" with scenarios {
  posts = [
    ("Tom", "[b]Go ahead[/b]"),
    ("Tom", "[b]Cancel my vote[/b]"),
    ("Ann", "[b]Cancel[/b]"),
    ("Raj", "[b]I vote to cancel[/b]"),
    ("Sue", "[b]Cancel gets my vote[/b]"),
    ("Joe", "[b]Go ahead[/b]"),
    ("Joe", "[b]Cancel vote[/b]"),
  ]
  listed = "choice: Go ahead\nchoice: Cancel"
  expect tally_lines_in(listed, posts) == [
    "[b]Cancel: 3 votes[/b] - Ann (#3), Raj (#4), Sue (#5)",
    "[b]Go ahead: 1 vote[/b] - Joe (#6)",
    "In the lead: Cancel, with 3 of 4 votes.",
    "[u]Withdrawn[/u]",
    "Tom (#2)",
    "[u]Unclear votes[/u]",
    `Joe (#7) "Cancel vote": doesn't plainly name one choice. The vote for Go ahead in #6 stands.`,
  ]
}

test "\"Withdraw my vote\" withdraws beside the nickname Withdraw, in a ruling too" with scenarios {
  posts = [
    ("Tom", "[b]Stay in[/b]"),
    ("Tom", "[b]I withdraw my vote[/b]"),
    ("Ann", "[b]I vote to withdraw[/b]"),
    ("Raj", "[b]Stay in[/b]"),
    ("Raj", "Forget [i]mine[/i]."),
  ]
  listed = "choice: Stay in\nchoice: Leave the league = Withdraw\ncount: #5 Raj = Withdraw my vote"
  expect tally_lines_in(listed, posts) == [
    "[b]Leave the league: 1 vote[/b] - Ann (#3)",
    "[b]Stay in: 0 votes[/b]",
    "In the lead: Leave the league, with 1 of 1 vote.",
    "[u]Organiser's rulings[/u]",
    "Raj (#5): counted as a withdrawal.",
    `Without these rulings: "Tied: Stay in and Leave the league, each with 1 of 2 votes."`,
    "[u]Withdrawn[/u]",
    "Tom (#2), Raj (#5, ruled)",
  ]
}

test "a \"+1\" after a withdrawal in one phrase is unclear under a quotation" with scenarios {
  posts = [
    ("Ann", "[b]Lyme[/b]"),
    ("Tom", "[b]Tatton[/b]"),
    ("Tom", "[quote=Ann][b]Lyme[/b][/quote]\n  [b]Unvote[/b] [b]+1[/b]"),
    ("Raj", "[quote=Ann][b]Lyme[/b][/quote]\n  [b]Unvote, vote +1[/b]"),
    ("Sue", "[quote=Ann][b]Lyme[/b][/quote]\n  [b]Unvote[/b]\n  [b]+1[/b]"),
    ("Joe", "[b]Zoo[/b]"),
    ("Joe", "[quote=Ann][b]Lyme[/b][/quote]\n  [b]Withdraw me too[/b]"),
    ("Kim", "[b]Zoo[/b]"),
    ("Kim", "[b]Unvote +1[/b]"),
  ]
  listed = "choice: Chester Zoo\nchoice: Lyme Park\nchoice: Tatton Park"
  expect tally_lines_in(listed, posts) == [
    "[b]Lyme Park: 2 votes[/b] - Ann (#1), Sue (#5, same as Ann)",
    "[b]Tatton Park: 1 vote[/b] - Tom (#2)",
    "[b]Chester Zoo: 0 votes[/b]",
    "In the lead: Lyme Park, with 2 of 3 votes.",
    "[u]Withdrawn[/u]",
    "Joe (#7), Kim (#9)",
    "[u]Unclear votes[/u]",
    `Tom (#3) "Unvote +1": doesn't plainly name one choice. `
      + "The vote for Tatton Park in #2 stands.",
    `Raj (#4) "Unvote, vote +1": doesn't plainly name one choice. No vote is counted.`,
  ]
}

test "a post is unclear if tags in its quotations cover or uncover its own bold" with scenarios {
  posts = [
    ("Tom", "[b]Zoo[/b]"),
    ("Tom", "[s]no [quote]x[/s][/quote] [b]Lyme[/b] [quote][s]y[/quote] [/s]"),
    ("Ann", "[quote][code]a[/quote] [b]Lyme[/b] [quote]b[/code][/quote]"),
    ("Raj", "[quote=Tom][code]x[/quote] [b]+1[/b] [quote=Tom]y[/code][/quote]"),
    ("Sue", "[quote=Ann]Write [code][quote=Jo]x[/quote] [b]+1[/b][/code][/quote] [b]Zoo[/b]"),
  ]
  listed = "choice: Chester Zoo\nchoice: Lyme Park\nchoice: Tatton Park"
  expect tally_lines_in(listed, posts) == [
    "[b]Chester Zoo: 2 votes[/b] - Tom (#1), Sue (#5)",
    "[b]Lyme Park: 0 votes[/b]",
    "[b]Tatton Park: 0 votes[/b]",
    "In the lead: Chester Zoo, with 2 of 2 votes.",
    "[u]Unclear votes[/u]",
    "Tom (#2): the post's tags don't pair up. The vote for Chester Zoo in #1 stands.",
    "Ann (#3): the post's tags don't pair up. No vote is counted.",
    "Raj (#4): the post's tags don't pair up. No vote is counted.",
  ]
}

test "a lettered choice may be an initial or lead in to itself, but is never overlooked"
    with scenarios {
  posts = [
    ("Ann", "[b]C Zoo[/b]"),
    ("Tom", "[b]A: Chester Zoo[/b]"),
    ("Raj", "[b]B[/b]"),
    ("Raj", "[b]C/Zoo[/b]"),
    ("Sue", "[b]what a day[/b]"),
    ("Raj", "[b]Changing my B vote[/b]"),
    ("Joe", "[b]Changing my vote to C[/b]"),
    ("Kim", "[b]C, same as Joe[/b]"),
  ]
  listed = "choice: Chester Zoo = A\nchoice: Lyme Park = B\nchoice: Tatton Park = C"
  expect tally_lines_in(listed, posts) == [
    "[b]Chester Zoo: 2 votes[/b] - Ann (#1), Tom (#2)",
    "[b]Tatton Park: 2 votes[/b] - Joe (#7), Kim (#8)",
    "[b]Lyme Park: 1 vote[/b] - Raj (#3)",
    "Tied: Chester Zoo and Tatton Park, each with 2 of 5 votes.",
    "[u]Unclear votes[/u]",
    `Raj (#4) "C/Zoo": doesn't plainly name one choice. The vote for Lyme Park in #3 stands.`,
    `Sue (#5) "what a day": doesn't plainly name one choice. No vote is counted.`,
    `Raj (#6) "Changing my B vote": doesn't plainly name one choice. `
      + "The vote for Lyme Park in #3 stands.",
  ]
}

test "a choice called Go for it or Cancel can be voted for and given up" with scenarios {
  posts = [
    ("Ann", "[b]Cancel[/b]"),
    ("Ann", "[b]Unvote Cancel, vote Go for it[/b]"),
    ("Tom", "[b]Go for it[/b]"),
    ("Tom", "[b]Cancel my vote, vote Cancel[/b]"),
    ("Raj", "[b]Go for it, same as Ann[/b]"),
    ("Sue", "[b]Cancel[/b]"),
    ("Sue", "[b]Cancel my vote for Cancel[/b]"),
    ("Tom", "[b]Unvote Go for it[/b]"),
  ]
  listed = "choice: Go for it\nchoice: Cancel"
  expect tally_lines_in(listed, posts) == [
    "[b]Go for it: 2 votes[/b] - Ann (#2), Raj (#5)",
    "[b]Cancel: 1 vote[/b] - Tom (#4)",
    "In the lead: Go for it, with 2 of 3 votes.",
    "[u]Withdrawn[/u]",
    "Sue (#7)",
    "[u]Unclear votes[/u]",
    `Tom (#8) "Unvote Go for it": had no vote for Go for it to withdraw. `
      + "The vote for Cancel in #4 stands.",
  ]
}

test "a choice called AM asks no question if it's only written once" with scenarios {
  posts = [
    ("Ann", "[b]AM it is[/b]"),
    ("Tom", "[b]Am I down for AM[/b]"),
    ("Raj", "[b]I am for PM[/b]"),
    ("Sue", "[b]PM, please[/b]"),
    ("Sue", "[b]AM/PM[/b]"),
    ("Raj", "[b]I vote PM[/b]"),
  ]
  listed = "choice: Morning = AM\nchoice: Afternoon = PM"
  expect tally_lines_in(listed, posts) == [
    "[b]Afternoon: 2 votes[/b] - Sue (#4), Raj (#6)",
    "[b]Morning: 1 vote[/b] - Ann (#1)",
    "In the lead: Afternoon, with 2 of 3 votes.",
    "[u]Unclear votes[/u]",
    `Tom (#2) "Am I down for AM": doesn't plainly name one choice. No vote is counted.`,
    `Raj (#3) "I am for PM": doesn't plainly name one choice. Has since voted in #6.`,
    `Sue (#5) "AM/PM": doesn't plainly name one choice. The vote for Afternoon in #4 stands.`,
  ]
}

test "tags may overlap, nest or be shown as code, but a stray one makes the post unclear"
    with scenarios {
  posts = [
    ("Ann", "Use [noparse][quote][/noparse] to reply. [b]Zoo[/b]"),
    ("Bob", "[b][s]Zoo[/b][/s] [strong]Ly[color=red]me[/color][/strong]"),
    ("Tom", "[quote=Ann][quote=Bob][b]Lyme[/b][/quote] [b]Zoo[/b][/quote] [b]+1[/b]"),
    ("Raj", "[s][quote=Ann][b]Zoo[/b][/quote][/s] [b]+1[/b]"),
    ("Sue", "[quote=Ann][code][/quote][/code] [b]Lyme[/b][/quote] [b]Zoo[/b]"),
    ("Joe", "[code]no [quote]x[/code][/quote] [b]Lyme[/b] [quote][code]y[/quote] [/code]"),
    ("Bob", "Ann said [b]Zoo[/b][/quote] Not me."),
    ("Kim", "[b]Lyme"),
  ]
  listed = "choice: Chester Zoo\nchoice: Lyme Park"
  expect tally_lines_in(listed, posts) == [
    "[b]Chester Zoo: 3 votes[/b] - Ann (#1), Tom (#3, same as Ann), Sue (#5)",
    "[b]Lyme Park: 1 vote[/b] - Bob (#2)",
    "In the lead: Chester Zoo, with 3 of 4 votes.",
    "[u]Unclear votes[/u]",
    `Raj (#4) "+1": doesn't name another member. No vote is counted.`,
    "Joe (#6): the post's tags don't pair up. No vote is counted.",
    "Bob (#7): the post's tags don't pair up. The vote for Lyme Park in #2 stands.",
    "Kim (#8): the post's tags don't pair up. No vote is counted.",
  ]
}

test "names are read without their case, accents or signs, and other bold text is listed"
    with scenarios {
  posts = [
    ("Mary Okafor", "[b]SIM[/b]"),
    ("Mohammed", "[b]CAFE[/b]"),
    ("Ann [admin]", "[b]science and industry[/b]"),
    ("Tom", "[b]same as Mo[/b]"),
    ("Raj", "[b]10 pin[/b]"),
    (
      "Sue",
      "It's [b]£10[/b] each. [b]Please bring waterproofs, stout shoes and a packed lunch for everyone[/b]",
    ),
    ("Raj", "[b]Café Crawl 👎[/b]"),
  ]
  listed = "choice: Science & Industry Museum\nchoice: Café Crawl\nchoice: Pizza + 10 Pin"
  expect tally_lines_in(listed, posts) == [
    "[b]Science & Industry Museum: 2 votes[/b] - Mary Okafor (#1), Ann (admin) (#3)",
    "[b]Café Crawl: 1 vote[/b] - Mohammed (#2)",
    "[b]Pizza + 10 Pin: 1 vote[/b] - Raj (#5)",
    "In the lead: Science & Industry Museum, with 2 of 4 votes.",
    "[u]Unclear votes[/u]",
    `Tom (#4) "same as Mo": could mean Mary Okafor or Mohammed. No vote is counted.`,
    `Raj (#7) "Café Crawl 👎": doesn't plainly name one choice. `
      + "The vote for Pizza + 10 Pin in #5 stands.",
    "[u]Other bold text, not read as votes[/u]",
    `"£10" (#6), "Please bring waterproofs, stout shoes and a packed lunch for…" (#6)`,
  ]
}

test "a \"+1\" and a later withdrawal go by the ruled choice" with scenarios {
  posts = [
    ("Ann", "[b]Zoo[/b]"),
    ("Tom", "[quote=Ann][b]Zoo[/b][/quote] [b]+1[/b]"),
    ("Ann", "[b]Unvote zoo[/b]"),
  ]
  listed = "choice: Chester Zoo\nchoice: Lyme Park\ncount: #1 Ann = Lyme; she rang"
  expect tally_lines_in(listed, posts) == [
    "[b]Lyme Park: 2 votes[/b] - Ann (#1, ruled), Tom (#2, same as Ann)",
    "[b]Chester Zoo: 0 votes[/b]",
    "In the lead: Lyme Park, with 2 of 2 votes.",
    "[u]Organiser's rulings[/u]",
    `Ann (#1) "Zoo": counted for Lyme Park (she rang).`,
    `Without these rulings: "In the lead: Chester Zoo, with 1 of 1 vote."`,
    "[u]Unclear votes[/u]",
    `Ann (#3) "Unvote zoo": had no vote for Chester Zoo to withdraw. `
      + "The vote for Lyme Park in #1 stands.",
  ]
}

test "a thread whose only post is late has no posts to count" with scenarios {
  expected = """
    [quote]
    [b]March outing[/b]
    Deadline: Friday 12 March 2027 at 20:00. No posts to count.

    [b]Chester Zoo: 0 votes[/b]
    [b]Lyme Park: 0 votes[/b]

    Nobody has a live vote.

    [u]After the deadline[/u]
    Ann (#1)
    [/quote]

    """
  posts = "#1 Ann, 2027-03-12 20:01\r\n  [b]Zoo[/b]\r\n"
  expect run_with("# Spring\ntitle: March outing\n{two_choices}", posts)
    == CommandResult { stdout: expected }
}

test "a post that was pasted twice is a mistake in the thread" with scenarios {
  posts = """
    #1 Ann, 2027-03-01 09:00
      [b]Zoo[/b]
    #2 Ann, 2027-03-01 09:00
      [b]Lyme[/b]
    #1 Ann, 2027-03-01 09:00
      [b]Zoo[/b]
    """
  expect run_with(two_choices, posts)
    == CommandResult { exit_code: 1, stderr: "votes: standard input:5: post #1 can't follow #2\n" }
}
