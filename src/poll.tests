const start = "deadline: 2027-03-12 20:00\nchoice: Chester Zoo = animals\n"

fn mistake_in(file: [u8]) -> Text {
  _ = parse(file) catch e { return "{e.line else 0}: {e.message}" }
  "none"
}

test "a poll has a title, a deadline, choices and members" {
  poll = parse("\u{feff}# Spring\r\nTitle: March: out\r\n\r\n{start}member: Margaret = Mags, Peg")
  expect poll.title == "March: out"
  expect "{poll.deadline}" == "2027-03-12T20:00:00.000Z"
  expect poll.choices == [Named { name: "Chester Zoo", nicknames: ["animals"] }]
  expect poll.members == [Named { name: "Margaret", nicknames: ["Mags", "Peg"] }]
}

test "a poll's lines may be indented" {
  expect parse("  # Spring\n  title : Out\n{start}").title == "Out"
}

test "a mistake is reported with its line" {
  expect mistake_in(start) == "none"
  expect mistake_in("choice: Zoo") == "0: the poll has no deadline"
  expect mistake_in("deadline: 2027-03-12 20:00") == "0: the poll has no choices"
  expect mistake_in("deadline: {each("2027-02-29 20:00", "2027-03-12", "2027-03-12 8:00pm")}")
    == "1: expected a date and time such as 2027-03-12 20:00"
  expect mistake_in("{start}deadline: 2027-03-13 20:00") == "3: there's already a deadline"
  expect mistake_in("title: a\ntitle: b") == "2: there's already a title"
  expect mistake_in("title:") == "1: the title is blank"
  expect mistake_in("{start}option: Lyme")
    == "3: expected title:, deadline:, choice:, member:, count: or ignore:"
  expect mistake_in("{start}choice: Lyme = ?") == "3: a name or nickname has no letters or digits"
  expect mistake_in(['\n', 0xa3]) == "2: this isn't UTF-8 text"
}

test "no spelling stands for two choices or two members" {
  expect mistake_in("{start}choice: chester zoo!")
    == `3: "chester zoo!" already stands for Chester Zoo`
  expect mistake_in("{start}choice: Farm = Animals")
    == `3: "Animals" already stands for Chester Zoo`
  expect mistake_in("{start}member: Ann\nmember: Anne = ANN") == `4: "ANN" already stands for Ann`
}

test "a leading @ marks a member's other account, and means nothing for a choice" {
  poll = parse("{start}choice: Lyme = @hall\nmember: @Margaret = Mags, @mags, @ Peg, m@home")
  expect poll.choices[1] == Named { name: "Lyme", nicknames: ["@hall"] }
  expect poll.members[0] == Named {
    name: "@Margaret",
    nicknames: ["Mags", "mags", "Peg", "m@home"],
    other_accounts: ["mags", "Peg"],
  }
}

test "the @ hides neither a repeated nickname nor a blank one" {
  first = each("Dave Jones = Dave", "Dave Jones = @Dave")
  second = each("David Roy = @dave", "David Roy = dave", "dave")
  expect mistake_in("{start}member: {first}\nmember: {second}")
    == `4: "dave" already stands for Dave Jones`
  expect mistake_in("{start}member: Ann = {each("@", "@ , Nan")}")
    == "3: a name or nickname has no letters or digits"
}

test "rulings may stand anywhere in the poll" {
  poll = parse("Count: #7 Ann = Zoo\n{start}  ignore : #2 Bob; a joke")
  expect poll.rulings == Map.of_pairs([
    (7, Ruling { line: 1, post: 7, name: "Ann", words: "Zoo", note: none }),
    (2, Ruling { line: 4, post: 2, name: "Bob", words: none, note: "a joke" }),
  ])
}

test "a malformed ruling, or a second on the same post, is a mistake" {
  expect mistake_in("{start}count: #7 Ann")
    == "3: expected a ruling such as count: #7 Ann Lee = Zoo; a note"
  expect mistake_in("{start}ignore: #7")
    == "3: expected a ruling such as ignore: #7 Ann Lee; a note"
  second = each("ignore: #7 Ann", "ignore: #07 Bob", "count: #7 Ann = Zoo")
  expect mistake_in("{start}ignore: #7 Ann\n{second}") == "4: there's already a ruling on post #7"
}
