// votes POLL [THREAD]
import cli
import io
import system
import ./count { count }
import ./input { Mistake }
import ./poll
import ./report
import ./thread

// Counts the bold votes in a forum thread, and prints a tally that's ready to post. Reads the
// thread from standard input if no file is named.
data Options {
  poll: cli.File,     // the deadline, choices, nicknames and rulings
  thread: cli.File?,  // the posts
}

Options is cli.Cli { poll as "POLL", thread as "THREAD" }

data MistakeInFile { file: Text, mistake: Mistake }

fn MistakeInFile.message(self) -> Text {
  line = @mistake.line else return "{@file}: {@mistake.message}"
  "{@file}:{line}: {@mistake.message}"
}

fn tally(options: Options) -> Text {
  poll_bytes = io.read(options.poll.path())
  rules = poll.parse(poll_bytes) catch mistake {
    fail MistakeInFile { file: options.poll.text(), mistake }
  }

  thread_bytes = io.reader_or_stdin(options.thread?.path()).read_all()
  posts = thread.parse(thread_bytes) catch mistake {
    fail MistakeInFile { file: options.thread?.text() else "standard input", mistake }
  }

  tally_of(rules, posts) catch refusal {
    fail MistakeInFile { file: options.poll.text(), mistake: report.mistake(refusal) }
  }
}

fn tally_of(rules: poll.Poll, posts: [thread.Post]) -> Text {
  counted = count(rules, posts)
  if rules.rulings.is_empty() { return report.tally(rules, counted, unruled: counted) }
  report.tally(rules, counted, unruled: count(rules.without_rulings(), posts))
}

fn main() -> u8 {
  options = cli.read<Options>("votes") catch e { return cli.report(e) }
  text = tally(options) catch e {
    return match e {
      MistakeInFile(found) => io.report(1, "votes: {system.unquoted_line(found.message())}")
      io.Error(reason) => io.report(2, "votes: {reason}")
    }
  }

  io.write_stdout(text) catch e { return io.report(3, "votes: the tally wasn't written: {e}") }

  0
}
