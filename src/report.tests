import ./bold
import ./helpers { thread_of }
import ./poll as poll_file
import ./thread

const poll_text = "deadline: 2027-03-12 20:00\nchoice: Zoo\nchoice: Lyme Park\nchoice: Tatton Park"

fn tally_of(posts: [(Str, Str)]) -> Text {
  poll = poll_file.parse(poll_text)
  counted = count.count(poll, thread_of(posts))
  tally(poll, counted, unruled: counted)
}

test "an empty thread" {
  expect tally_of([]) == """
    [quote]
    [b]Vote count[/b]
    Deadline: Friday 12 March 2027 at 20:00. No posts to count.

    [b]Zoo: 0 votes[/b]
    [b]Lyme Park: 0 votes[/b]
    [b]Tatton Park: 0 votes[/b]

    Nobody has a live vote.
    [/quote]

    """
}

test "a tie has no leader" {
  expect tally_of([("Ann", "[b]Tatton[/b]"), ("Bob", "[b]Zoo[/b]")])
    .lines()
    .has("Tied: Zoo and Tatton Park, each with 1 of 2 votes.")
}

test "the verdict's numbers have commas" {
  votes = List.filled(1200, Vote { member: "Ann", choice: "Zoo", post: 1 })
  expect verdict([Standing { choice: "Zoo", votes }])
    == "In the lead: Zoo, with 1,200 of 1,200 votes."
}

test "withdrawals are listed in the order of their posts" {
  lines = tally_of([
    ("Ann", "[b]unvote[/b]"),
    ("Bob", "[b]unvote[/b]"),
    ("Cat", "[b]unvote[/b]"),
    ("Dan", "[b]unvote[/b]"),
    ("Ann", "[b]Zoo[/b]"),
    ("Bob", "[b]unvote[/b]"),
  ]).lines()
  expect lines.last_items(3) == ["[u]Withdrawn[/u]", "Cat (#3), Dan (#4), Bob (#6)", "[/quote]"]
}

test "an unclear vote says why, and what is counted in its place" {
  lines = tally_of([
    ("Ann", "[b]Zoo[/b] or [b]Lyme[/b]"),
    ("Bob", "[b]same as Ann[/b]"),
    ("Cat", "[b]same as Zed[/b]"),
    ("Ann", "[b]Zoo[/b]"),
    ("Ann", "[b]unvote Lyme[/b]"),
    ("Bob", "[b]unvote[/b]"),
    ("Bob", "[b]Lyme"),
  ]).lines()
  expect lines.last_items(6) == [
    `Ann (#1) "Zoo", "Lyme": asks for different things. Has since voted in #4.`,
    `Bob (#2) "same as Ann": Ann had no vote to copy. Has since withdrawn in #6.`,
    `Cat (#3) "same as Zed": doesn't name another member. No vote is counted.`,
    `Ann (#5) "unvote Lyme": had no vote for Lyme Park to withdraw. The vote for Zoo in #4 stands.`,
    `Bob (#7): the post's tags don't pair up. No vote is counted.`,
    "[/quote]",
  ]
}

test excerpt {
  "a\n  [img]\u{1b}" => "\"a (img)\u{fffd}\""
  "é".repeat(60)     => "\"{"é".repeat(60)}\""
  "é".repeat(61)     => "\"{"é".repeat(60)}…\""
}

test "no title, choice, member or excerpt brings its brackets into the tally" {
  poll = poll_file.parse("""
    title: [/quote][b]Zoo[/b]\u{1b}
    deadline: 2027-03-12 20:00
    choice: Zoo [/quote]
    choice: Lyme [/quote]
    """)
  posts = thread.parse("""
    #1 Ann [s], 2027-03-12 20:00
      [b]Zoo[/b], [b][sic][/b]
    #2 Bob [s], 2027-03-12 20:00
      [b]same as Ann[/b]
    #3 Bob [s], 2027-03-12 20:00
      [b]unvote [Lyme][/b]
    #4 Cat [s], 2027-03-12 20:00
      [b]unvote[/b]
    #5 Dan [s], 2027-03-12 20:00
      [b]same as Cat[/b]
    #6 Dan [s], 2027-03-12 20:00
      [b]quote[/b]
    #7 Dan [s], 2027-03-12 20:01
      [b]Zoo[/b]
    """)
  counted = count.count(poll, posts)
  expect tally(poll, counted, unruled: counted).lines() == [
    "[quote]",
    "[b](/quote)(b)Zoo(/b)\u{fffd}[/b]",
    "Deadline: Friday 12 March 2027 at 20:00. Counted up to post #6.",
    "",
    "[b]Zoo (/quote): 2 votes[/b] - Ann (s) (#1), Bob (s) (#2, same as Ann (s))",
    "[b]Lyme (/quote): 0 votes[/b]",
    "",
    "In the lead: Zoo (/quote), with 2 of 2 votes.",
    "",
    "[u]Withdrawn[/u]",
    "Cat (s) (#4)",
    "",
    "[u]Unclear votes[/u]",
    `Bob (s) (#3) "unvote (Lyme)": had no vote for Lyme (/quote) to withdraw. `
      + "The vote for Zoo (/quote) in #2 stands.",
    `Dan (s) (#5) "same as Cat": Cat (s) had no vote to copy. No vote is counted.`,
    `Dan (s) (#6) "quote": could mean Zoo (/quote) or Lyme (/quote). No vote is counted.`,
    "",
    "[u]After the deadline[/u]",
    "Dan (s) (#7)",
    "",
    "[u]Other bold text, not read as votes[/u]",
    `"(sic)" (#1)`,
    "[/quote]",
  ]
}

table Scrap   | text: Str {
  end_quote   | "[/quote]"
  quote       | "[quote]"
  bold        | "[b]"
  end_bold    | "[/b]"
  left        | "["
  rest_of_tag | "/quote]"
  zoo         | "Zoo"
  same_as     | "[b]same as Zoo[/b]"
  vote        | "[b]Zoo[/b]"
}

fn joined(scraps: [Scrap]) -> Text { scraps.map(scrap => scrap.text).join("") }

test "a posted tally has no bold of its own, whatever members write or call themselves" (
  posts: List<(List<Scrap>, List<Scrap>)>,
) {
  texts = posts.map(((author, text)) => (joined(author), joined(text)))
  posted = tally_of(texts.map(((author, text)) => (author[..], text[..])))
  found = bold.find(posted)
  expect found.phrases().is_empty() and not found.is_broken
}

type Words = Text where not it.has('[') and not it.has(']')
type Cover = quote | s | strike | del | code | noparse

// The scraps leave tags open and close ones that never opened, and bold may span the cover.
data CoveredPost { before: List<Scrap>, cover: Cover, words: Words, after: List<Scrap> }

fn tally_covering(posts: [CoveredPost], words: fn(CoveredPost) -> Text) -> Text {
  texts = posts.map(post => {
    covered = "[{post.cover.name}]{words(post)}[/{post.cover.name}]"
    "{joined(post.before)}{covered}{joined(post.after)}"
  })

  tally_of(texts.map(text => ("Ann", text[..])))
}

test "the words inside a quotation, a strikeout or code make no difference to the tally" (
  posts: List<CoveredPost>,
) {
  without = tally_covering(posts, _ => "")
  expect tally_covering(posts, post => post.words) == without
  for words in ["Lyme", "not", "unvote", "?", " ", "[i]same as[/i] Ann"] {
    expect tally_covering(posts, _ => words) == without
  }
}
