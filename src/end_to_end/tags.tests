// Tags that overlap, are cut by a quotation or don't pair up.
import server/scenarios
import /src/main { tally_lines, tally_lines_in }

test "tags may overlap, nest or be shown as code, but a stray one makes the post unclear"
    with scenarios {
  posts = [
    ("Ann", "Use [noparse][quote][/noparse] to reply. [b]Zoo[/b]"),
    ("Bob", "[b][s]Zoo[/b][/s] [strong]Ly[color=red]me[/color][/strong]"),
    ("Tom", "[quote=Ann][quote=Bob][b]Lyme[/b][/quote] [b]Zoo[/b][/quote] [b]+1[/b]"),
    ("Raj", "[s][quote=Ann][b]Zoo[/b][/quote][/s] [b]+1[/b]"),
    ("Sue", "[quote=Ann][code][/quote][/code] [b]Lyme[/b][/quote] [b]Zoo[/b]"),
    ("Joe", "[code]no [quote]x[/code][/quote] [b]Lyme[/b] [quote][code]y[/quote] [/code]"),
    ("Bob", "Ann said [b]Zoo[/b][/quote] Not me."),
    ("Kim", "[b]Lyme"),
  ]
  listed = "choice: Chester Zoo\nchoice: Lyme Park"
  expect tally_lines_in(listed, posts) == [
    "[b]Chester Zoo: 3 votes[/b] - Ann (#1), Tom (#3, same as Ann), Sue (#5)",
    "[b]Lyme Park: 1 vote[/b] - Bob (#2)",
    "In the lead: Chester Zoo, with 3 of 4 votes.",
    "[u]Unclear votes[/u]",
    `Raj (#4) "+1": doesn't name another member. No vote is counted.`,
    "Joe (#6): the post's tags don't pair up. No vote is counted.",
    "Bob (#7): the post's tags don't pair up. The vote for Lyme Park in #2 stands.",
    "Kim (#8): the post's tags don't pair up. No vote is counted.",
  ]
}

test "a vote between the halves of someone's strikeout is listed as unclear" with scenarios {
  posts = [
    ("Bob", "[b]Zoo[/b]"),
    (
      "Bob",
      "[quote=Ann][s]It's shut.[/quote] [b]Lyme[/b] then. [quote=Ann]So is the cafe.[/s][/quote]",
    ),
    (
      "Tom",
      "[quote=Ann][s]It's shut.[/quote] Shame. [quote=Ann][b]Lyme[/b][/s][/quote] [b]Zoo[/b]",
    ),
    ("Priya", "[s][quote=Ann]It's shut.[/quote] [b]Zoo[/b][/s] [b]Lyme[/b]"),
  ]
  expect tally_lines(posts) == [
    "[b]Chester Zoo: 2 votes[/b] - Bob (#1), Tom (#3)",
    "[b]Lyme Park: 1 vote[/b] - Priya (#4)",
    "In the lead: Chester Zoo, with 2 of 3 votes.",
    "[u]Unclear votes[/u]",
    "Bob (#2): the post's tags don't pair up. The vote for Chester Zoo in #1 stands.",
  ]
}

test "a post is unclear if tags in its quotations cover or uncover its own bold" with scenarios {
  posts = [
    ("Tom", "[b]Zoo[/b]"),
    ("Tom", "[s]no [quote]x[/s][/quote] [b]Lyme[/b] [quote][s]y[/quote] [/s]"),
    ("Ann", "[quote][code]a[/quote] [b]Lyme[/b] [quote]b[/code][/quote]"),
    ("Raj", "[quote=Tom][code]x[/quote] [b]+1[/b] [quote=Tom]y[/code][/quote]"),
    ("Sue", "[quote=Ann]Write [code][quote=Jo]x[/quote] [b]+1[/b][/code][/quote] [b]Zoo[/b]"),
  ]
  listed = "choice: Chester Zoo\nchoice: Lyme Park\nchoice: Tatton Park"
  expect tally_lines_in(listed, posts) == [
    "[b]Chester Zoo: 2 votes[/b] - Tom (#1), Sue (#5)",
    "[b]Lyme Park: 0 votes[/b]",
    "[b]Tatton Park: 0 votes[/b]",
    "In the lead: Chester Zoo, with 2 of 2 votes.",
    "[u]Unclear votes[/u]",
    "Tom (#2): the post's tags don't pair up. The vote for Chester Zoo in #1 stands.",
    "Ann (#3): the post's tags don't pair up. No vote is counted.",
    "Raj (#4): the post's tags don't pair up. No vote is counted.",
  ]
}
