const first = "#4 Ann, 2027-03-01 09:15\n"

fn mistake_in(file: Str) -> Text {
  _ = parse(file) catch e { return "{e.line else 0}: {e.message}" }
  "none"
}

test "a post has a number, an author, a time and its text" {
  posts = parse("{first}  Hello\r\n\n\tall\n#9 Lee, Bob, 2027-03-01 09:16")
  expect posts.map(post => (post.heading.number, post.heading.author, post.text))
    == [(4, "Ann", "  Hello\n\tall\n"), (9, "Lee, Bob", "")]
  expect posts[1].heading.posted - posts[0].heading.posted == 1m
  expect parse("").is_empty()
}

test "spaces around an author, and lines of only spaces, are ignored" {
  posts = parse(" \n#4  Ann , 2027-03-01 09:15\n\u{a0}\n  Hello")
  expect posts.map(post => (post.heading.author, post.text)) == [("Ann", "  Hello\n")]
}

test "a heading inside a post is only text" {
  expect parse("{first}  #5 Bob, 2027-03-01 09:16\n  [b]Zoo[/b]").size == 1
}

test "a line at the margin has to be a heading" {
  line = each(
    "Hello",
    "#5 Bob",
    "#5 , 2027-03-01 09:16",
    "#-5 Bob, 2027-03-01 09:16",
    "#5 Bob, 2027-03-01 25:00",
    "#99999999999999999999 Bob, 2027-03-01 09:16",
  )
  expect mistake_in("{first}{line}")
    == "2: expected indented text, or a heading such as #7 Ann Lee, 2027-03-12 20:00"
}

test "posts come in order, each under a heading" {
  expect mistake_in("  Hello\n{first}") == "1: this text comes before any post's heading"
  expect mistake_in("{first}{first}") == "2: post #4 can't follow #4"
  expect mistake_in("{first}#3 Bob, 2027-03-01 09:16") == "2: post #3 can't follow #4"
}
