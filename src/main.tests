// These tests run the real main on a simulated machine.
import server/scenarios { CommandResult, run_command, write_file }

const example_poll: [u8] = embed "../example/poll.txt"
const example_thread: [u8] = embed "../example/thread.txt"
const example_tally: [u8] = embed "../example/tally.txt"

fn with_example(scene: fn()) {
  scenarios.run(main, autostart: false, () => {
    write_file("poll", example_poll)
    write_file("thread", example_thread)
    scene()
  })
}

test "the example, from a file or from standard input" with scenarios {
  with_example(() => {
    expected = CommandResult { stdout: example_tally.utf8_lossy() }
    expect run_command("poll thread") == expected
    expect run_command("poll", input: example_thread) == expected
  })
}

test "a mistake in a file is reported with its place, and no tally is printed" with scenarios {
  with_example(() => {
    expect run_command("thread poll") == CommandResult {
      exit_code: 1,
      stderr: "votes: thread:2: expected title:, deadline:, choice: or member:\n",
    }

    expect run_command("poll", input: "  Hello") == CommandResult {
      exit_code: 1,
      stderr: "votes: standard input:1: this text comes before any post's heading\n",
    }

    write_file("empty", "")
    expect run_command("empty thread")
      == CommandResult { exit_code: 1, stderr: "votes: empty: the poll has no choices\n" }
  })
}

test "a missing file or operand exits with 2" with scenarios {
  with_example(() => {
    expect run_command("poll x")
      == CommandResult { exit_code: 2, stderr: "votes: \"x\": no such file or folder\n" }
    expect run_command("").exit_code == 2
  })
}

table Person | account: Str {
  ann        | "Ann"
  bob        | "Bob"
  cat        | "Cat"
}

table Outing | full_name: Str | short_name: Str {
  zoo        | "Chester Zoo"  | "zoo"
  lyme       | "Lyme Park"    | "Pemberley"
  tatton     | "Tatton Park"  | "Tatt"
}

type Act = vote(Outing) | same_as(Person) | withdraw | ambiguous | chat
type Cover = quote | strike | nested

// `decoy` is another act in the same post, which is quoted or struck out.
data ModelPost { author: Person, act: Act, decoy: Act, cover: Cover, minutes_late: Lateness }
type Lateness = Int where -3 <= it <= 1

fn Act.written(self) -> Text {
  match self {
    :vote(outing) => "[b]Vote: {outing.short_name}[/b]"
    :same_as(other) => "[b]same as {other.account}[/b]"
    :withdraw => "[b]unvote[/b]"
    :ambiguous => "[b]the park[/b]"
    :chat => "Is the zoo open?"
  }
}

fn ModelPost.written(self, number: Int) -> Text {
  decoy = @decoy.written()
  covered = match @cover {
    :quote => "[quote=Ann]{decoy}[/quote]"
    :strike => "[s]{decoy}[/s]"
    :nested => "[quote][quote]{decoy}[/quote]\n  {decoy}[/quote]"
  }

  heading = "#{number} {@author.account}, 2027-03-12 20:{30 + @minutes_late}"
  "{heading}\n  {covered} {@act.written()} {covered}\n"
}

// This person's choice at the end of these posts, and the number of the post that made it.
fn model_vote(posts: [ModelPost], person: Person) -> (Outing, Int)? {
  var held: List<(Outing, Int)?> = [none, none, none]
  for index, post in posts {
    if post.minutes_late > 0 { continue }
    author = Int(post.author)
    match post.act {
      :vote(outing) => held[author] = (outing, index + 1)
      :withdraw => held[author] = none
      :same_as(other) => if other != post.author and held[Int(other)] is some((outing, _)) {
        held[author] = (outing, index + 1)
      }
      :ambiguous | :chat => {}
    }
  }

  held[Int(person)]
}

fn model_line(posts: [ModelPost], outing: Outing) -> Text {
  var supporters = List<Text>()
  for index, post in posts {
    if model_vote(posts, post.author) != (outing, index + 1) { continue }
    note = if post.act is :same_as(other) { ", same as {other.account}" } else { "" }
    supporters.push("{post.author.account} (#{index + 1}{note})")
  }

  match supporters.size {
    0 => "[b]{outing.full_name}: 0 votes[/b]"
    1 => "[b]{outing.full_name}: 1 vote[/b] - {supporters[0]}"
    else => "[b]{outing.full_name}: {supporters.size} votes[/b] - {supporters.join(", ")}"
  }
}

fn model_is_unclear(earlier: [ModelPost], post: ModelPost) -> Bool {
  post.minutes_late <= 0 and match post.act {
    :ambiguous => true
    :same_as(other) => other == post.author or model_vote(earlier, other) is none
    :vote(_) | :withdraw | :chat => false
  }
}

test "the tally matches a simple model" (posts: List<ModelPost>) with scenarios {
  var input = ""
  for index, post in posts { input.add(post.written(index + 1)) }
  with_example(() => {
    write_file(
      "poll",
      """
        deadline: 2027-03-12 20:30
        choice: Chester Zoo
        choice: Lyme Park = Pemberley
        choice: Tatton Park
        """,
    )
    result = run_command("poll", input: input)
    expect result.exit_code == 0
    lines = result.stdout.lines()
    for outing in Outing.all { expect lines.has(model_line(posts, outing)) }
    for index, post in posts {
      is_listed = lines.any(line => line.starts_with("{post.author.account} (#{index + 1}) \""))
      expect is_listed == model_is_unclear(posts[..index], post)
    }
  })
}
