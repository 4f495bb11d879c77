// These tests run the real main on a simulated machine.
import server/scenarios { CommandResult, run_command, write_file }
import ./model

const example_poll: [u8] = embed "../example/poll.txt"
const example_thread: [u8] = embed "../example/thread.txt"
const example_tally: [u8] = embed "../example/tally.txt"

fn with_example(scene: fn()) {
  scenarios.run(main, autostart: false, () => {
    write_file("poll", example_poll)
    write_file("thread", example_thread)
    scene()
  })
}

test "the example, from a file or from standard input" with scenarios {
  with_example(() => {
    expected = CommandResult { stdout: example_tally.utf8_lossy() }
    expect run_command("poll thread") == expected
    expect run_command("poll", input: example_thread) == expected
  })
}

test "a mistake in a file is reported with its place, and no tally is printed" with scenarios {
  with_example(() => {
    expect run_command("thread poll") == CommandResult {
      exit_code: 1,
      stderr: "votes: thread:2: expected title:, deadline:, choice: or member:\n",
    }

    expect run_command("poll", input: "  Hello") == CommandResult {
      exit_code: 1,
      stderr: "votes: standard input:1: this text comes before any post's heading\n",
    }

    write_file("stray", "  Hello")
    expect run_command("poll stray") == CommandResult {
      exit_code: 1,
      stderr: "votes: stray:1: this text comes before any post's heading\n",
    }

    write_file("empty", "")
    expect run_command("empty thread")
      == CommandResult { exit_code: 1, stderr: "votes: empty: the poll has no choices\n" }
  })
}

test "a missing file or operand exits with 2" with scenarios {
  with_example(() => {
    expect run_command("poll x")
      == CommandResult { exit_code: 2, stderr: "votes: \"x\": no such file or folder\n" }
    expect run_command("").exit_code == 2
  })
}

test "the whole tally matches a simple model" (posts: List<model.Post>) with scenarios {
  scenarios.run(main, autostart: false, () => {
    write_file("poll", model.poll_text)
    expect run_command("poll", input: model.thread_text(posts))
      == CommandResult { stdout: model.tally_text(posts) }
  })
}

test "posting the tally changes only how far it has counted" with scenarios {
  with_example(() => {
    tally = example_tally.utf8_lossy()
    post = "#12 Priya, 2027-03-12 20:00\n  {tally.replace("\n", "\n  ")}"
    expect run_command("poll", input: concat([example_thread, post]))
      == CommandResult { stdout: tally.replace("up to post #10", "up to post #12") }
  })
}

// What's printed below the deadline, without the blank lines, for posts that are given as (author,
// text). The poll offers Chester Zoo and Lyme Park.
fn tally_lines(posts: [(Str, Str)], rest_of_poll: Str = "") -> List<Text> {
  poll = "deadline: 2027-03-12 20:00\nchoice: Chester Zoo\nchoice: Lyme Park\n{rest_of_poll}"
  var thread_text = "", printed = ""
  for index, (author, text) in posts {
    thread_text.add("#{index + 1} {author}, 2027-03-01 09:00\n  {text}\n")
  }

  scenarios.run(main, autostart: false, () => {
    write_file("poll", poll)
    run = run_command("poll", input: thread_text)
    expect run.exit_code == 0 and run.stderr == ""
    printed = run.stdout
  })

  lines = printed.lines().filter(line => not line.is_empty())
  lines[3..lines.size - 1].map(line => copy line)
}

test "an author who has someone's nickname as their name is another member" with scenarios {
  posts = [
    ("Dave Jones", "[b]Zoo[/b]"),
    ("Tom", "[b]same as Dave[/b]"),
    ("Dave", "[b]Lyme[/b]"),
    ("Priya", "[b]same as Dave[/b]"),
  ]
  expect tally_lines(posts, "member: Dave Jones = Dave") == [
    "[b]Chester Zoo: 2 votes[/b] - Dave Jones (#1), Tom (#2, same as Dave Jones)",
    "[b]Lyme Park: 1 vote[/b] - Dave (#3)",
    "In the lead: Chester Zoo, with 2 of 3 votes.",
    "[u]Unclear votes[/u]",
    `Priya (#4) "same as Dave": could mean Dave Jones or Dave. No vote is counted.`,
  ]
}

test "a namesake can't withdraw a member's vote, but can copy it" with scenarios {
  posts = [
    ("Dave Jones", "[b]Lyme[/b]"),
    ("Dave", "[b]Count me out[/b]"),
    ("Dave", "[b]same as Dave[/b]"),
  ]
  expect tally_lines(posts, "member: Dave Jones = Dave") == [
    "[b]Lyme Park: 2 votes[/b] - Dave Jones (#1), Dave (#3, same as Dave Jones)",
    "[b]Chester Zoo: 0 votes[/b]",
    "In the lead: Lyme Park, with 2 of 2 votes.",
  ]
}
