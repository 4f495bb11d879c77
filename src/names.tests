import ./helpers { named }

fn outings() -> Names {
  var names = named([
    "Chester",
    "Chester Zoo",
    "Lyme Park",
    "Tatton Park",
    "Go Ape",
    "The Lowry",
    "Route 660 Diner",
    "Museum of Science and Industry",
    "Nottingham Castle",
    "Canal Night Out",
  ])
  names.add("Lyme Park", "Pemberley")
  names.add("Lyme Park", "Lyme Hall")
  names
}

fn meaning(phrase: Str) -> Text { outings().choices_for(words.split(phrase)).join("|") }

test "a name or nickname in full beats an abbreviation" {
  expect meaning("chester") == "Chester"
  expect meaning("I vote for Chester, please") == "Chester"
  expect meaning("PEMBERLEY!") == "Lyme Park"
  expect meaning("vote: go ape") == "Go Ape"
  expect meaning("Lowry") == "The Lowry"
}

test "a name can be shortened to some words, their beginnings or its initials" {
  expect meaning(each("zoo", "Ches. Zoo", "C Zoo", "chester z", "CZ")) == "Chester Zoo"
  expect meaning(each("mus", "science & industry", "MSI", "mosai"))
    == "Museum of Science and Industry"
  expect meaning(each("lyme", "pember")) == "Lyme Park"
}

test "an abbreviation gives every name that it fits" {
  expect meaning("the park") == "Lyme Park|Tatton Park"
  expect meaning("chest") == "Chester|Chester Zoo"
}

test "everyday words, scraps and negations stand for nothing" {
  phrase = each(
    "",
    "not",
    "can",
    "and",
    "out",
    "the",
    "ly",
    "l p",
    "p",
    "route 66",
    "no castle",
    "not the zoo",
    "zoo or lyme",
  )
  expect meaning(phrase) == ""
}

test "a name as it's written beats one with a lead-in, which beats a longer one" {
  names = named(["The Quays", "Quays", "The Lowry", "Lowry Outlet"])
  expect names.choices_for(words.split("the quays")) == ["The Quays"]
  expect names.choices_for(words.split("vote: quays")) == ["The Quays", "Quays"]
  expect names.choices_for(words.split("vote: lowry")) == ["The Lowry"]
}

test "a common word never abbreviates a choice that begins with it" {
  common = words.split("""
    all any are bad but can can't did don't for had has her him his how lets make may more most must
    never new none not now off one only our out over pick put she that the then there they this too
    very was well what when who why will with won't yes yet you
    """)
  for word in common {
    expect named(["{word}bury Hall"]).choices_for([word]).is_empty()
  }

  expect named(["Padbury Hall"]).choices_for(["pad"]) == ["Padbury Hall"]
}

test "a name that's made of common words has to be written whole" {
  names = named(["Go Out", "Yes"])
  expect names.choices_for(words.split("I vote go out, please")) == ["Go Out"]
  expect names.choices_for(words.split("vote: yes")) == ["Yes"]
  expect names.choices_for(words.split(each("I'm out", "out", "vote"))).is_empty()
}

test "a phrase may mention a name without standing for it" {
  expect outings().is_mentioned_in(words.split("anything but the zoo"))
  expect not outings().is_mentioned_in(words.split("do not be late"))
}

fn who(phrase: Str) -> Text {
  names = named(["Will Hart", "Dave Jones", "Dave Smith", "Jo Herbert", "Joanna Lee"])
  names.members_for(words.split(phrase)).join("|")
}

test who {
  "Will"           => "Will Hart"
  "Jo"             => "Jo Herbert"
  "Dave S please"  => "Dave Smith"
  "Jo Herbert too" => "Jo Herbert"
  "DJ"             => "Dave Jones"
  "Dave"           => "Dave Jones|Dave Smith"
  "Will Jones"     => ""
  "her"            => ""
}

test "a member's whole name beats a longer one, and no name at all is nobody" {
  names = named(["Sam", "Sam Too", "Sam Hill", "🐘"])
  expect names.members_for(words.split("Sam too")) == ["Sam Too"]
  expect names.members_for(words.split(each("Sam", "Sam, please"))) == ["Sam"]
  expect names.members_for(words.split(each("", "me", "again, thanks"))).is_empty()
}

test "initials that also begin another name could mean either, for members and choices alike" {
  letters = "abcdefghijklmnopqrstuvwxyz".char_list()
  for first in letters {
    for second in letters {
      short = "{first}{second}"
      if words.is_common(short) { continue }
      (initialled, begun) = ("{first}1x {second}1x", "Mrs {short}1x")
      expect named([initialled, begun]).members_for([short]) == [initialled, begun]
      expect named([initialled, begun]).choices_for([short]) == [initialled, begun]
      expect named([initialled]).members_for([short]) == [initialled]
      expect named(["{short}1x"]).members_for([short]).is_empty()
    }
  }
}
