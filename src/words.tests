import ./names { Names }

test split {
  " KING’S  Café! "            => ["kings", "cafe"]
  "Cafe\u{301}s"               => ["cafes"]
  "Science&Industry"           => ["science", "and", "industry"]
  "@dave_m2\u{a0}Z\u{200b}oo"  => ["dave", "m2", "zoo"]
  "+1, me+1 -1 (£5) 10-12 - 3" => ["+1", "me", "+1", "-1", "£5", "10", "12", "3"]
  "?! 🐘"                      => []
}

test "the core has no lead-in or sign-off" {
  expect core(split("OK, I'll vote for the Walk to Edale, please")).join(" ") == "walk to edale"
  expect core(split("I vote not the zoo")).join(" ") == "not the zoo"
  expect core(split("My vote, thanks")).is_empty()
}

// Each of these is plainly a vote for the zoo.
const ways_to_vote: List<Text> = [
  "+1, the zoo",
  "Actually, I am definitely going for the zoo, thanks",
  "And my new choice is the zoo",
  "Change my vote to the zoo instead, please",
  "I'd like a zoo",
  "I'll choose the zoo again",
  "I'm changing my vote to the zoo too",
  "I voted zoo, and it is definitely for me",
  "It will be the zoo, then",
  "Let's go with the zoo",
  "My vote goes to the zoo now",
  "OK, make that the zoo",
  "Okay, so it's the zoo",
  "Please put my votes down for the zoo",
  "Put me down: zoo",
  "Sorry, switching to the zoo",
  "Switch me to the zoo",
  "Voting zoo",
  "Well, I would prefer the zoo",
  "Yes, now I pick the zoo",
  "Zoo gets my vote",
]

// So a word can't join either list until someone has written a real vote that needs it.
test "the lead-ins and sign-offs are just the words that these votes use" {
  var before = Set<Text>(), after = Set<Text>()
  for phrase in ways_to_vote {
    all = split(phrase)
    expect core(all) == ["zoo"]
    at = all.find("zoo") else panic("each names the zoo")
    before.extend(all[..at])
    after.extend(all[at + 1..])
  }

  expect before == lead_ins.union(Set.of(split("down new")))
  expect after == sign_offs
}

// The words that may surround a vote also turn up in names, where only an article can be left off.
test "part of a name never beats another choice that has it too, whatever the rest is" {
  rest = lead_ins.union(sign_offs).union(everyday).keys().filter(word => word is not "the" | "a")
  for word in rest {
    for name in ["{word} Mills", "Mills {word}", "The {word} Mills"] {
      var choices = Names.new()
      choices.add(name, name)
      choices.add("Quarry Mills", "Quarry Mills")
      for phrase in ["Mills", "I pick Mills!"].filter(each => not split(each).has(word)) {
        expect choices.choices_for(split(phrase)) == [name, "Quarry Mills"]
      }

      expect choices.choices_for(split("I pick {name}, thanks")) == [name]
    }
  }
}
