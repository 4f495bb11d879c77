// These tests run the real main on a simulated machine.
import server/scenarios { CommandResult, run_command, write_file }
import ./model

const example_poll: [u8] = embed "../example/poll.txt"
const example_thread: [u8] = embed "../example/thread.txt"
const example_tally: [u8] = embed "../example/tally.txt"

fn with_example(scene: fn()) {
  scenarios.run(main, autostart: false, () => {
    write_file("poll", example_poll)
    write_file("thread", example_thread)
    scene()
  })
}

test "the example, from a file or from standard input" with scenarios {
  with_example(() => {
    expected = CommandResult { stdout: example_tally.utf8_lossy() }
    expect run_command("poll thread") == expected
    expect run_command("poll", input: example_thread) == expected
  })
}

test "a mistake in a file is reported with its place, and no tally is printed" with scenarios {
  with_example(() => {
    expect run_command("thread poll") == CommandResult {
      exit_code: 1,
      stderr: "votes: thread:2: expected title:, deadline:, choice: or member:\n",
    }

    expect run_command("poll", input: "  Hello") == CommandResult {
      exit_code: 1,
      stderr: "votes: standard input:1: this text comes before any post's heading\n",
    }

    write_file("stray", "  Hello")
    expect run_command("poll stray") == CommandResult {
      exit_code: 1,
      stderr: "votes: stray:1: this text comes before any post's heading\n",
    }

    write_file("empty", "")
    expect run_command("empty thread")
      == CommandResult { exit_code: 1, stderr: "votes: empty: the poll has no choices\n" }
  })
}

test "a missing file or operand exits with 2" with scenarios {
  with_example(() => {
    expect run_command("poll x")
      == CommandResult { exit_code: 2, stderr: "votes: \"x\": no such file or folder\n" }
    expect run_command("").exit_code == 2
  })
}

test "the whole tally matches a simple model" (posts: List<model.Post>) with scenarios {
  scenarios.run(main, autostart: false, () => {
    write_file("poll", model.poll_text)
    expect run_command("poll", input: model.thread_text(posts))
      == CommandResult { stdout: model.tally_text(posts) }
  })
}

test "posting the tally changes only how far it has counted" with scenarios {
  with_example(() => {
    tally = example_tally.utf8_lossy()
    post = "#12 Priya, 2027-03-12 20:00\n  {tally.replace("\n", "\n  ")}"
    expect run_command("poll", input: concat([example_thread, post]))
      == CommandResult { stdout: tally.replace("up to post #10", "up to post #12") }
  })
}
