test split {
  " KING’S  Café! "           => ["kings", "cafe"]
  "Cafe\u{301}s"              => ["cafes"]
  "Science&Industry"          => ["science", "and", "industry"]
  "@dave_m2\u{a0}Z\u{200b}oo" => ["dave", "m2", "zoo"]
  "?! 🐘"                     => []
}

test "the core has no lead-in or sign-off" {
  expect core(split("OK, I'll vote for the Walk to Edale, please")).join(" ") == "walk to edale"
  expect core(split("I vote not the zoo")).join(" ") == "not the zoo"
  expect core(split("My vote, thanks")).is_empty()
}
