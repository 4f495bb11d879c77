// These tests run the real main on a simulated machine. They cover the files, the exit codes and
// the model. Those in end_to_end/ use the same helpers, and cover one subject each.
import server/scenarios { CommandResult, run_command, write_file }
import ./helpers { thread_file_of }
import ./model

pub const two_choices = "deadline: 2027-03-12 20:00\nchoice: Chester Zoo\nchoice: Lyme Park\n"

pub fn run_with(poll_text: Str, thread_text: Str) -> CommandResult {
  var run = CommandResult {}
  scenarios.run(main, autostart: false, () => {
    write_file("poll", poll_text)
    run = run_command("poll", input: thread_text)
  })

  run
}

// A run that prints this `body` in a tally with no title, which has counted up to that post.
pub fn tally_up_to(last_post: Int, body: Str) -> CommandResult {
  stdout = """
    [quote]
    [b]Vote count[/b]
    Deadline: Friday 12 March 2027 at 20:00. Counted up to post #{last_post}.

    {body}
    [/quote]

    """
  CommandResult { stdout }
}

// What's printed below the deadline, without the blank lines, for posts that are given as (author,
// text).
pub fn tally_lines_in(listed: Str, posts: [(Str, Str)]) -> List<Text> {
  run = run_with("deadline: 2027-03-12 20:00\n{listed}", thread_file_of(posts))
  expect run.exit_code == 0 and run.stderr == ""

  lines = run.stdout.lines().filter(line => not line.is_empty())
  lines[3..lines.size - 1].map(line => copy line)
}

pub fn tally_lines(posts: [(Str, Str)], rest_of_poll: Str = "") -> List<Text> {
  tally_lines_in("choice: Chester Zoo\nchoice: Lyme Park\n{rest_of_poll}", posts)
}

const example_poll: [u8] = embed "../example/poll.txt"
const example_thread: [u8] = embed "../example/thread.txt"
const example_tally: [u8] = embed "../example/tally.txt"

fn with_example(scene: fn()) {
  scenarios.run(main, autostart: false, () => {
    write_file("poll", example_poll)
    write_file("thread", example_thread)
    scene()
  })
}

test "the example, from a file or from standard input" with scenarios {
  with_example(() => {
    expected = CommandResult { stdout: example_tally.utf8_lossy() }
    expect run_command("poll thread") == expected
    expect run_command("poll", input: example_thread) == expected
  })
}

test "the rulings in README.md, on the example" with scenarios {
  with_example(() => {
    rulings =
      "count: #7 Priya = Tatton; she told me on Sunday\nignore: #8 Colin; he was only joking"
    write_file("poll", concat([example_poll, rulings]))
    printed = run_command("poll thread").stdout
    expect printed.contains("[b]Tatton Park: 1 vote[/b] - Priya (#7, ruled)\n")
    expect printed.contains("""
      [u]Organiser's rulings[/u]
      Priya (#7) "the park": counted for Tatton Park (she told me on Sunday).
      Colin (#8) "Ches. Zoo": ignored (he was only joking). No vote is counted.
      Without these rulings: "In the lead: Lyme Park, with 3 of 6 votes."
      """)
  })
}

test "posting the tally changes only how far it has counted" with scenarios {
  with_example(() => {
    tally = example_tally.utf8_lossy()
    post = "#12 Priya, 2027-03-12 20:00\n  {tally.replace("\n", "\n  ")}"
    expect run_command("poll", input: concat([example_thread, post]))
      == CommandResult { stdout: tally.replace("up to post #10", "up to post #12") }
  })
}

test "a thread whose only post is late has no posts to count" with scenarios {
  expected = """
    [quote]
    [b]March outing[/b]
    Deadline: Friday 12 March 2027 at 20:00. No posts to count.

    [b]Chester Zoo: 0 votes[/b]
    [b]Lyme Park: 0 votes[/b]

    Nobody has a live vote.

    [u]After the deadline[/u]
    Ann (#1)
    [/quote]

    """
  posts = "#1 Ann, 2027-03-12 20:01\r\n  [b]Zoo[/b]\r\n"
  expect run_with("# Spring\ntitle: March outing\n{two_choices}", posts)
    == CommandResult { stdout: expected }
}

test "a mistake in a file is reported with its place, and no tally is printed" with scenarios {
  with_example(() => {
    expect run_command("thread poll") == CommandResult {
      exit_code: 1,
      stderr: "votes: thread:2: expected title:, deadline:, choice:, member:, count: or ignore:\n",
    }

    expect run_command("poll", input: "  Hello") == CommandResult {
      exit_code: 1,
      stderr: "votes: standard input:1: this text comes before any post's heading\n",
    }

    write_file("stray", "  Hello")
    expect run_command("poll stray") == CommandResult {
      exit_code: 1,
      stderr: "votes: stray:1: this text comes before any post's heading\n",
    }

    write_file("empty", "")
    expect run_command("empty thread")
      == CommandResult { exit_code: 1, stderr: "votes: empty: the poll has no choices\n" }
  })
}

test "a post that was pasted twice is a mistake in the thread" with scenarios {
  posts = """
    #1 Ann, 2027-03-01 09:00
      [b]Zoo[/b]
    #2 Ann, 2027-03-01 09:00
      [b]Lyme[/b]
    #1 Ann, 2027-03-01 09:00
      [b]Zoo[/b]
    """
  expect run_with(two_choices, posts)
    == CommandResult { exit_code: 1, stderr: "votes: standard input:5: post #1 can't follow #2\n" }
}

test "a missing file or operand exits with 2" with scenarios {
  with_example(() => {
    expect run_command("poll x")
      == CommandResult { exit_code: 2, stderr: "votes: \"x\": no such file or folder\n" }
    expect run_command("").exit_code == 2
  })
}

test "the whole tally matches a simple model" (posts: List<model.Post>) with scenarios {
  expect run_with(model.poll_text, model.thread_text(posts))
    == CommandResult { stdout: model.tally_text(posts) }
}

// Most drawn posts are unclear for some other reason. These are only votes and replies, in time.
test "replies are counted as in the model" (drawn: List<model.Post>) with scenarios {
  posts = drawn.map(post => post.simplified())
  expect run_with(model.poll_text, model.thread_text(posts))
    == CommandResult { stdout: model.tally_text(posts) }
}

// Like an organiser, this takes out each ruling that's refused, and counts again.
test "rulings are refused or shown as in the model" (drawn: List<(model.Post, model.Ruling?)>)
    with scenarios {
  posts = drawn.map(each => each.0)
  var rulings: model.Rulings = Map()
  for index, (_, ruling) in drawn {
    if ruling is some(given) { rulings[index] = given }
  }

  scenarios.run(main, autostart: false, () => {
    write_file("thread", model.thread_text(posts))
    loop {
      write_file("poll", "{model.rulings_text(posts, rulings)}{model.poll_text}")
      run = run_command("poll thread")
      expected = model.tally_text(posts, rulings) catch refused {
        stderr = "votes: poll:{posts.size - refused.index}: {refused.message}\n"
        expect run == CommandResult { exit_code: 1, stderr }
        _ = rulings.swap_remove(refused.index)
        continue
      }

      expect run == CommandResult { stdout: expected }
      break
    }
  })
}
