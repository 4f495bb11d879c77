test "a ruling names a post and its author, and may have a note" {
  expect parse(:count, "#7 Dave Jones = unvote", 3)
    == Ruling { line: 3, post: 7, name: "Dave Jones", words: "unvote", note: none }
  expect parse(:ignore, "#14\tColin ; that's the time ", 3)
    == Ruling { line: 3, post: 14, name: "Colin", words: none, note: "that's the time" }
}

test "the note is all that follows the first semicolon, unless that's blank" {
  expect parse(:count, "#7 Ann=Zoo; she rang; Zoo = fine", 1)?.note == "she rang; Zoo = fine"
  expect parse(:ignore, "#7 Ann;{each("", " ", "\u{a0}")}", 1)
    == Ruling { line: 1, post: 7, name: "Ann", words: none, note: none }
}

test "only the name in a count ends at an equals sign" {
  expect parse(:count, "#7 Ann = same as =Bob=", 1)?.words == "same as =Bob="
  expect parse(:ignore, "#7 =Bob=", 1)?.name == "=Bob="
}

test "a ruling needs a post's number and a name" {
  subject = each("", "#7", "Ann", "7 Ann", "# 7 Ann", "#7Ann", "#-7 Ann", "#{"9".repeat(20)} Ann")
  expect parse(:count, "{subject} = Zoo", 1) is none
  expect parse(:ignore, "{subject}; Ann", 1) is none
}

test "a count needs its words before the note" {
  expect parse(:count, "#7 Ann{each("", " Zoo", " =", " = ; Zoo", "; Ann = Zoo")}", 1) is none
}
