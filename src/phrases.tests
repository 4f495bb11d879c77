import ./ballots { Member }
import ./helpers { named }
import ./quotations { Quotation }
import ./wording { withdrawals }

// What the phrase asks for when Dave Smith writes it, in a poll of these outings and members. It's
// under a quotation if one is `quoted`.
fn asked_in(
  outings: [Str],
  phrase: Str,
  club: [Str] = ["Ann Lee"],
  quoted: Str? = none,
) -> List<Request> {
  (choices, members) = (named(outings), named(club))
  author: Member = "Dave Smith"
  context = Context { choices, members, author }
  var quotation = Quotation.new(quoted else return requests(phrase, context))
  quotation.requests(phrase, context)
}

fn asked(phrase: Str) -> List<Request> {
  outings = ["Zoo", "Lyme Park", "Tatton Park", "Same as last year", "Whodunnit? Night"]
  asked_in(outings, phrase, club: ["Ann Lee", "Anne Roy", "Dave Jones", "Dave Smith"])
}

fn asked_under(name: Str, phrase: Str, outings: [Str] = ["Zoo", "Lyme Park"]) -> List<Request> {
  club = ["Ann Lee", "Anne Roy", "Dave Jones", "Dave Smith", "Will I"]
  asked_in(outings, phrase, club, quoted: name)
}

test "a vote is a choice, with or without a lead-in" {
  phrase = each(
    "Zoo",
    "VOTE: zoo",
    "My vote goes to the zoo",
    "Sorry, I prefer the zoo",
    "+1 for the zoo!",
    " +1 zoo",
    "Changing my vote to Zoo",
    "zoo it is 🐘",
  )
  expect asked(phrase) == [:choose("Zoo")]
}

test "a choice's own name comes before any other reading" {
  expect asked("vote: same as last year") == [:choose("Same as last year")]
  expect asked(each("Whodunnit?", "vote: WHODUNNIT? night")) == [:choose("Whodunnit? Night")]
}

test "a choice's own question mark excuses no other" {
  expect asked(each("Night?", "Whodunnit night?", "Whodunnit? Night?", "Whodunnit 👎"))
    == [:unclear(:not_understood)]
}

test "a question mark, a thumbs-down or a cross makes any request unclear" {
  questions = "? ？ ﹖ ¿ ‽ ⁇ ⁈ ⁉️ ❓ ❔"
  refusing = "👎 👎🏽 ❌ ❎ ✖ ✖️ ✕ ✗ ✘ × ☒ 🚫 ⛔"
  request = each("zoo", "unvote", "same as Ann")
  for mark in "{questions} {refusing}".words() {
    expect asked("{request} {mark}") == [:unclear(:not_understood)]
    expect asked("{mark}{request}") == [:unclear(:not_understood)]
  }

  expect asked("{request} {each("!", "👍", "✓", "✅")}") == asked(request)
}

test "a choice that's struck out letter by letter gets no vote" {
  expect asked("Z\u{336}o\u{336}o\u{336}") == [:unclear(:not_understood)]
}

fn chars_at(code_points: Str) -> List<Char> {
  code_points.words().map(
    hex => Char.of(u32(hex.parse_digits(16) else panic("it's hex"))) else panic("it's a character")
  )
}

// These two lists were taken from the characters' names in Unicode 14, and not from the code.
// They leave out the Greek question mark, which looks like a semicolon, and the invisible one.
test "no line through a letter leaves a request standing" {
  request = each("zoo", "unvote", "same as Ann")
  for line in chars_at("""
    0334 0335 0336 0337 0338 20d2 20d3 20e0 20e5 20e6 20ea 20eb
    """) {
    expect asked("{request}{line}") == [:unclear(:not_understood)]
    struck = request.char_list().map(letter => "{letter}{line}").join("")
    expect asked(struck) is [] | [:unclear(_)]
  }
}

test "no kind of question mark, cross, thumbs-down or prohibition leaves a request standing" {
  request = each("zoo", "unvote", "same as Ann")
  for mark in chars_at("""
    003f 00bf 055e 061f 1367 1945 203d 2047 2049 2612 2613 26d4 26dd 2715 2716 2717 2718 274c 274e
    2753 2754 2a7b 2a7c 2b59 2bbd 2cfa 2cfb 2e18 2e2e 2e54 a60f a6f7 fe16 fe56 ff1f 11143 1e95f
    1f44e 1f593 1f5d9 1f5f4 1f5f5 1f5f6 1f5f7 1f645 1f679 1f67a 1f67b 1f6ab 1f6c7 1f7a8 1f7a9
    1f7aa 1f7ab 1f7ac 1f7ad 1f7ae 1fbc0 1fbc4
    """) {
    expect asked("{request} {mark}") == [:unclear(:not_understood)]
  }
}

test "a question, a refusal or a vote for something unknown is unclear" {
  phrase = each(
    "Zoo?",
    "not the zoo",
    "-1 zoo",
    "Zoo 👎",
    "zoo or lyme",
    "vote Blackpool",
    "unvote?",
    "from Zoo to Lyme",
    "withdraw cash",
    "I won't unvote",
    "vote down",
    "I vote the same, Ann",
    "I vote as Ann",
  )
  expect asked(phrase) == [:unclear(:not_understood)]
}

const refusals: List<Text> = words.split("""
  against anti avoid bar but can't cannot don't down drop except forget hate maybe minus nah neither
  never no non nope nor not off oppose or out perhaps reject scrap skip unless veto without won't
  """)

test "a word of refusal or doubt never gives a vote, wherever it stands" {
  word = refusals[each(0..refusals.size)]
  for phrase in [
    "{word} zoo",
    "{word} with the zoo",
    "I vote {word} the zoo",
    "I {word} vote for the zoo",
    "zoo {word}",
    "I vote zoo, {word}, thanks",
  ] {
    expect asked(phrase) == [:unclear(:not_understood)]
  }

  expect asked("I vote {word} the same as Ann").first() == :unclear(:not_understood)
  expect asked("same as Ann, {word}") == [:unclear(:unknown_member)]
}

test "a number votes for the choice that has it, unless it has a sign" (number: u8) {
  diner = "Route {number} Diner"
  for plain in ["{number}", "#{number}", "Vote - {number}", "route-{number}", "{number} diner"] {
    expect asked_in([diner], plain) == [:choose(diner)]
  }

  for sign in "+ ＋ - − – £ $ €".words() {
    for signed in ["{sign}{number}", "I vote {sign}{number}!", "({sign}{number}) please"] {
      expect asked_in([diner], signed) is [] | [:unclear(_)]
    }
  }
}

test "emphasis asks for nothing" {
  expect asked(each("really", "not", "My vote:", "bring a coat", "cancel", "why?", "!!")).is_empty()
}

test "withdrawals" {
  expect asked(each("Unvote", "I withdraw my vote", "count me out, thanks")) == [:withdraw(none)]
  expect asked(each("unvote zoo", "withdraw my vote for the zoo")) == [:withdraw("Zoo")]
  expect asked("unvote\nvote: Lyme") == [:withdraw(none), :choose("Lyme Park")]
  expect asked("Unvote zoo, vote Lyme") == [:withdraw("Zoo"), :choose("Lyme Park")]
  expect asked("Withdraw my vote and vote Lyme") == [:withdraw(none), :choose("Lyme Park")]
}

test "a new vote may follow once the withdrawal is over" {
  for link in "and,then,so,now,instead,to,I,I'd,I'll,I will,I would,let's,new".split(',') {
    expect asked("Withdraw my vote, {link} vote Lyme") == [:withdraw(none), :choose("Lyme Park")]
  }

  opening = each("Unvote", "Un-vote", "Unvoting", "Cancel my vote", "Withdraw my vote")
  expect asked("{opening}. {each("Vote", "New vote")}: Lyme")
    == [:withdraw(none), :choose("Lyme Park")]
}

test "every way to withdraw, alone or with a choice" {
  opening = each(
    "unvote",
    "un-vote",
    "unvoting",
    "withdraw",
    "withdrawing",
    "withdrawn",
    "retract",
    "abstain",
    "abstaining",
    "cancel my vote",
    "remove my vote",
    "count me out",
  )
  expect asked(opening) == [:withdraw(none)]
  expect asked("{opening}: zoo") == [:withdraw("Zoo")]
  expect asked("{opening}: park") == [:unclear(:ambiguous(["Lyme Park", "Tatton Park"]))]
  expect asked("{opening} and vote Lyme") == [:withdraw(none), :choose("Lyme Park")]
}

test "withdrawing a vote for a choice never votes for it" {
  verb = each("Withdraw", "I'm withdrawing", "Withdrawn", "Retract")
  vote = each("vote", "my vote", "the vote", "that vote", "a vote", "my new vote")
  expect asked("{verb} {vote} for the zoo") == [:withdraw("Zoo")]
}

test "a withdrawal isn't a vote when the old vote is described in other words" {
  phrase = each(
    "Withdraw me vote for the zoo",
    "Unvote my new vote for the zoo",
    "Withdraw my yes vote for the zoo",
  )
  expect asked(phrase) == [:withdraw("Zoo")]
}

type Owner = my | me | our | the | that | this | a
type Epithet = new | yes | choice | definitely | actually | changing | old | first | previous | lyme

test "however the vote that's withdrawn is described, its choice gets no vote" (
  owner: Owner,
  epithets: List<Epithet>,
) {
  described = "{owner.name} {epithets.map(epithet => epithet.name).join(" ")}"
  for opening in withdrawals {
    found = asked("{opening.join(" ")} {described} vote for Lyme Park")
    expect found == [:withdraw("Lyme Park")] or found.any(request => request is :unclear(_))
  }
}

type Change = change | changing | switch | switching
type Filler = i | am | my | the | sorry | vote | to | now
type Ending = please | now | thanks | vote | again

// Some begin or end with words that could also be a lead-in or a sign-off.
table Outing | full_name: Str      | written: Str {
  whole      | "Chester Zoo"       | "Chester Zoo"
  short      | "Chester Zoo"       | "zoo"
  initials   | "Chester Zoo"       | "CZ"
  go         | "Go Ape"            | "Go Ape"
  too        | "Tea For Me Too"    | "tea for me"
  common     | "Yes"               | "yes"
  switch     | "Switch Island"     | "Switch Isl"
  vote       | "The People's Vote" | "People's Vote"
  is_it      | "Is It Cake Night"  | "Is it cake"
  will_it    | "Snow, Will It"     | "Snow, will it"
}

// What the phrase asks for, in a poll of those outings and two parks.
fn asked_of_outings(phrase: Str) -> List<Request> {
  outings = Outing.all.map(outing => outing.full_name) + ["Lyme Park", "Tatton Park"]
  asked_in(outings, phrase, club: ["Ann Lee", "Will Ingram", "Am I Late"])
}

test "a choice whose vote is being changed never gets it, however that's worded" (
  before: List<Filler>,
  change: Change,
  between: List<Filler>,
  outing: Outing,
  after: List<Ending>,
) {
  (start, middle) =
    (before.map(each => each.name).join(" "), between.map(each => each.name).join(" "))
  end = after.map(each => each.name).join(" ")
  expect asked_of_outings("{start} {change.name} {middle} {outing.written} vote {end}")
    == [:unclear(:not_understood)]
}

test "changing a vote is unclear beside \"same as\" or a withdrawal, unless a new vote follows" {
  phrase = each(
    "Changing my park vote",
    "Changing my zoo vote, same as Ann",
    "Change: withdraw my zoo vote",
    "Unvote, changing my zoo vote",
  )
  expect asked(phrase) == [:unclear(:not_understood)]
  expect asked("Switching: {each("unvote zoo,", "withdraw my zoo vote and")} vote Lyme")
    == [:withdraw("Zoo"), :choose("Lyme Park")]
  expect asked("Changing to the same as Ann vote") == [:same_as("Ann Lee")]
}

test "a change or the word \"vote\" alone leaves a vote, even if its choice has the other" {
  outing = each(Outing.all)
  for lead_in in ["Change my vote:", "Switching to"] {
    expect asked_of_outings("{lead_in} {outing.written}") == [:choose(outing.full_name)]
  }

  expect asked_of_outings("{outing.written} vote") == [:choose(outing.full_name)]
  expect asked_of_outings("Change: {outing.written} gets my vote") == [:choose(outing.full_name)]
}

table Asking | written: Str {
  vote       | "the zoo"
  own_words  | "Is It Cake Night"
  part_way   | "the cake night"
  ambiguous  | "the park"
  withdraw   | "withdraw"
  named      | "unvote zoo"
  replace    | "unvote zoo, vote Go Ape"
  copying    | "same as Will I"
  both       | "zoo, same as Ann"
  stranger   | "same as Zed"
  emphasis   | "raining"
}

test "the words of a question count as its mark does, before or after any request" (
  before: List<Filler>,
  after: List<Ending>,
  asking: Asking,
) {
  (start, end) = (before.map(each => each.name).join(" "), after.map(each => each.name).join(" "))
  for verb in ["is", "Am", "WILL", "would"] {
    for subject in ["it", "that", "I"] {
      for phrase in [
        "{start} {verb} {subject} be {asking.written} {end}",
        "{start} {asking.written} {end} then, {verb} {subject}",
      ] {
        expect asked_of_outings(phrase) == asked_of_outings("{phrase}?")
        expect asked_of_outings(phrase) is [] | [:unclear(:not_understood)]
      }
    }
  }
}

test "words that are part of the name that's meant ask no question" {
  outing = each(Outing.all)
  expect asked_of_outings(
    "{each("", "It is", "I would like")} {outing.written} {each("", "it is")}"
  ) == [:choose(outing.full_name)]
  expect asked_of_outings("unvote Is It Cake Night") == [:withdraw("Is It Cake Night")]
  expect asked_of_outings("unvote snow will it, vote Is It Cake Night")
    == [:withdraw("Snow, Will It"), :choose("Is It Cake Night")]
  expect asked_of_outings("same as Will I") == [:same_as("Will Ingram")]
  expect asked_of_outings("Is it cake, same as Am I Late")
    == [:choose("Is It Cake Night"), :same_as("Am I Late")]
}

test "a name's own words excuse no other question" {
  phrase = each(
    "Is it zoo",
    "Is it the cake night",
    "Is it Is It Cake Night",
    "Will it snow",
    "Will I vote the same as Will Ingram",
    "Is it same as Ann",
  )
  expect asked_of_outings(phrase) == [:unclear(:not_understood)]
}

test asked {
  "park"                       => [:unclear(:ambiguous(["Lyme Park", "Tatton Park"]))]
  "I'll vote the same as @Lee" => [:same_as("Ann Lee")]
  "same as Dave"               => [:same_as("Dave Jones")]
  "same as Ann"                => [:same_as("Ann Lee")]
  "same as Zed"                => [:unclear(:unknown_member)]
  "same as Dave Smith"         => [:unclear(:unknown_member)]
  "Zoo, same as Anne"          => [:choose("Zoo"), :same_as("Anne Roy")]
  "not the same as Anne"       => [:unclear(:not_understood), :same_as("Anne Roy")]
}

test "under a quotation, agreeing copies its member, unless it's in doubt" {
  phrase = each("+1", "same", "same here", "me too")
  written = each("{phrase}", phrase.upper_ascii(), "({phrase}!) 👍", phrase.replace(" ", ", "))
  expect asked_under("Ann Lee", written) == [:same_as("Ann Lee")]
  expect asked_under("Ann Lee", "{written}{each("?", " 👎")}") == [:unclear(:not_understood)]
}

test "the quotation's name is read as it is after \"same as\"" {
  name = each("ann", "@Lee", "AR", "Dave", "Dave Smith", "Zed", "Will I", "Ann?", "Zoo", "")
  expect asked_under(name, "+1") == asked_under("Anne Roy", "same as {name}")
}

test "any other phrase reads the same under a quotation" {
  phrase = each(
    "-1",
    "- 1",
    "+10",
    "+1 to that",
    "+1 zoo",
    "not me too",
    "the same",
    "me",
    "unvote",
    "+1, unvote",
    "withdraw me too",
  )
  expect asked_under("Ann Lee", phrase) == asked_in(["Zoo", "Lyme Park"], phrase)
}

test "a phrase that names a choice still names it under a quotation" {
  outings = ["Same Old Pub", "Me Too"]
  expect asked_under("Ann Lee", "same", outings) == [:choose("Same Old Pub")]
  expect asked_under("Ann Lee", "me too", outings) == [:choose("Me Too")]
  expect asked_under("Ann Lee", "same here", outings) == [:same_as("Ann Lee")]
  expect asked_under("Ann Lee", "same", ["Same Old Pub", "Same Again"])
    == [:unclear(:ambiguous(["Same Old Pub", "Same Again"]))]
}

// Words that mean something else in a poll with no choice of that name.
const set_words: List<Text> = words.split("""
  a again am and change down for go in is it may me my new no now ok out please switch that the then
  to vote will yes
  """)

table Piece | text: Str {
  vote      | "vote"
  i_vote    | "I vote for"
  my_vote   | "my vote"
  new_vote  | "new vote"
  joined    | "and"
  either    | "or"
  please    | "please"
  it_is     | "it is"
  refusal   | "not"
  zoo       | "zoo"
  lyme      | "Lyme Park"
  park      | "park"
  unvote    | "unvote"
  withdraw  | "withdraw"
  count_me  | "count me"
  copying   | "same as Ann"
  chat      | "day"
}

type Pieces = List<Piece> where it.size <= 3

fn text_of(pieces: [Piece]) -> Text { pieces.map(piece => piece.text).join(" ") }

// What the phrase comes to in a poll with a choice of this name, which is shown as "it".
fn gist(name: Str, before: Str, after: Str) -> List<Text> {
  found = asked_in([name, "Zoo", "Lyme Park", "Tatton Park"], "{before} {name} {after}")
  if found.any(request => request is :unclear(_)) { return ["unclear"] }
  found.map(request => match request {
    :choose(choice) if choice == name => "choose it"
    :withdraw(some(choice)) if choice == name => "withdraw it"
    else => "{request}"
  })
}

test "a choice's name reads the same in any phrase, whichever word it is" (
  before: Pieces,
  after: Pieces,
) {
  (start, end) = (text_of(before), text_of(after))
  for name in set_words.filter(word => not words.split("{start} {end}").has(word)) {
    expect (name, gist(name, start, end)) == (name, gist("c", start, end))
  }
}

test "a phrase that offers two choices votes for neither, whatever they're called" {
  // "C" and "Z" are also the initials of a word in Chester Zoo.
  others = ["Yes please", "Go for it", "Abstain", "C", "Z", "PM"]
  names = set_words + others.map(name => copy name)
  name = names[each(0..names.size)]
  for link in [" and ", " & ", " or ", "/", ", ", " + "] {
    for second in ["B", "No thanks", "Chester", "Zoo", "Chester Zoo"] {
      for offer in ["{name}{link}{second}", "{second}{link}{name}"] {
        for phrase in [offer, "I vote {offer}, thanks", "Unvote, vote {offer}"] {
          found = asked_in([name, "B", "No thanks", "Chester Zoo"], phrase)
          expect (phrase, found.any(request => request is :choose(_))) == (phrase, false)
        }
      }
    }
  }
}

test "a choice's name may be part of a longer one, or lead in to its own choice" {
  outings = ["A", "B", "A and B", "Take a Hike", "Go", "Go Karting", "C", "Chester Zoo"]
  (phrase, choice) = each(
    ("I vote A and B", "A and B"),
    ("take a hike, please", "Take a Hike"),
    ("a hike", "Take a Hike"),
    ("I vote Go Karting", "Go Karting"),
    ("go kart", "Go Karting"),
    ("C. Zoo, please", "Chester Zoo"),
    ("Go with Go", "Go"),
  )
  expect asked_in(outings, phrase) == [:choose(choice)]
}

test "a choice's name doesn't settle an ambiguous word" {
  expect asked_in(["A", "Alexandra Park", "Lyme Park"], "I'd like a park")
    == [:unclear(:ambiguous(["Alexandra Park", "Lyme Park"]))]
}

test "a choice's name is read as one even in chat or a withdrawal's own words" {
  (name, phrase) = each(
    ("A", "what a day"),
    ("AM", "I am for PM"),
    ("AM", "Am I down for AM"),
    ("Yes", "Yes, unvote"),
    ("Out", "Count me out"),
    ("Abstain", "Abstain and vote PM"),
    ("Yes please", "Yes please / PM"),
  )
  expect asked_in([name, "PM"], phrase) == [:unclear(:not_understood)]
}

test "a name of several set words isn't overlooked either" {
  outings = ["Go for it", "Stay in"]
  expect asked_in(outings, "Unvote, vote Go for it") == [:withdraw(none), :choose("Go for it")]
  expect asked_in(outings + ["No thanks"], "Go for it/No thanks") == [:unclear(:not_understood)]
  expect asked_in(outings, "Unvote Go for it") == [:withdraw("Go for it")]
  expect asked_in(outings, "Go for it, same as Ann") == [:choose("Go for it"), :same_as("Ann Lee")]
}

test "\"I\" and \"same as\" keep their meanings, even if they're choices" {
  outings = ["B", "I", "Same"]
  expect asked_in(outings, "I vote B") == [:choose("B")]
  expect asked_in(outings, each("I", "I vote I")) == [:choose("I")]
  expect asked_in(outings, "I withdraw") == [:withdraw(none)]
  expect asked_in(outings, "I vote the same as Ann") == [:same_as("Ann Lee")]
}

table Plus | text: Str {
  plain    | "+"
  wide     | "＋"
  heavy    | "➕"
  emoji    | "➕\u{fe0f}"
}

table Minus | text: Str {
  hyphen    | "-"
  minus     | "−"
  dash      | "–"
  heavy     | "➖"
  emoji     | "➖\u{fe0f}"
}

table Gap   | text: Str {
  space     | " "
  no_break  | "\u{a0}"
  thin      | "\u{2009}"
  tab       | "\t"
  line      | "\n"
  invisible | "\u{200b}"
}

test "a plus reads the same in any phrase, however it's written and spaced" (
  before: Pieces,
  plus: Plus,
  gaps: List<Gap>,
  number: u8,
  after: Pieces,
) {
  outings = ["Zoo", "Lyme Park", "Saturday {number} May"]
  (start, gap, end) = (text_of(before), gaps.map(each => each.text).join(""), text_of(after))
  expect asked_under("Ann Lee", "{start} {plus.text}{gap}{number} {end}", outings)
    == asked_under("Ann Lee", "{start} +{number} {end}", outings)
  expect asked_under("Ann Lee", "{plus.text}{gap}1", outings) == [:same_as("Ann Lee")]
}

test "a minus and a number cast no vote alone, but a dash may lead in to one" (
  minus: Minus,
  gaps: List<Gap>,
  number: u8,
) {
  date = "Saturday {number} May"
  dashed = "{minus.text}{gaps.map(each => each.text).join("")}{number}"
  for phrase in [dashed, "({dashed})!"] { expect asked_under("Ann Lee", phrase, [date]).is_empty() }
  for phrase in ["Vote {minus.text} {number}", "{minus.text} {number} May"] {
    expect asked_under("Ann Lee", phrase, [date]) == [:choose(date)]
  }
}

test "a plus in a choice's name may be written or left out" {
  phrase = each("Pizza + 10 Pin", "pizza +10 pin", "Pizza 10 Pin", "10 pin")
  expect asked_in(["Pizza + 10 Pin", "Zoo"], phrase) == [:choose("Pizza + 10 Pin")]
  expect asked_under("Ann Lee", "+ 1", ["Zoo + 1 Night"]) == [:same_as("Ann Lee")]
}

const ways_to_withdraw: List<Text> = words.split("""
  unvote unvoting withdraw withdrawing withdrawn retract abstain abstaining cancel remove
  """)

// Where the phrase opens with a withdrawal of its own, the word names what's given up.
test "a word for withdrawing, straight before \"vote\", reads as it does in any other poll" (
  before: Pieces,
  is_mine: Bool,
  after: Pieces,
) {
  outings = ["Zoo", "Lyme Park", "Tatton Park"]
  start = text_of(before.filter(piece => piece is not :unvote | :withdraw))
  for word in ways_to_withdraw {
    phrase = "{start} {word} {if is_mine { "my vote" } else { "vote" }} {text_of(after)}"

    // A later "withdraw" rightly names the choice Withdraw, or is short for Withdrawn.
    if after.any(piece => word.starts_with(piece.text)) { continue }
    expect (phrase, asked_in(outings + [word], phrase)) == (phrase, asked_in(outings, phrase))
  }
}

test "a word for withdrawing still votes for its choice anywhere else" {
  word = ways_to_withdraw[each(0..ways_to_withdraw.size)]
  outings = [word[..], "Zoo"]
  for phrase in ["{word}", "I vote to {word}", "{word} gets my vote", "My vote: {word}, please"] {
    expect asked_in(outings, phrase) == [:choose(word)]
  }
}

test "a vote for Cancel can be given up or made anew, and a longer name is still read whole" {
  outings = ["Cancel", "Go ahead", "Don't cancel", "Cancel vote of thanks"]
  expect asked_in(outings, "Cancel my vote for Cancel") == [:withdraw("Cancel")]
  expect asked_in(outings, "Cancel my vote, vote Cancel") == [:withdraw(none), :choose("Cancel")]
  expect asked_in(outings, "Unvote Cancel, vote Go ahead")
    == [:withdraw("Cancel"), :choose("Go ahead")]
  expect asked_in(outings, "Don't cancel, my vote") == [:choose("Don't cancel")]
  expect asked_in(outings, "Cancel vote of thanks") == [:choose("Cancel vote of thanks")]
}

test "under a quotation, a \"+1\" after a withdrawal is unclear unless a choice goes with it" (
  before: List<Filler>,
  between: Pieces,
  plus: Plus,
  after: Pieces,
) {
  start = before.map(each => each.name).join(" ")
  for opening in withdrawals {
    phrase = "{start} {opening.join(" ")} {text_of(between)} {plus.text}1 {text_of(after)}"
    found = asked_under("Ann Lee", phrase)
    if (between + after).any(piece => piece is :zoo | :lyme | :park) {
      expect found == asked_in(["Zoo", "Lyme Park"], phrase)
    } else {
      expect found.has(:unclear(:not_understood))
    }
  }
}
