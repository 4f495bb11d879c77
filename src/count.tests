import ./helpers { thread_of }
import ./poll as poll_file
import ./standings { standings }

const poll_text = """
  deadline: 2027-03-12 20:00
  choice: Chester Zoo
  choice: Lyme Park = Pemberley
  choice: Tatton Park
  member: Margaret = @Mags
  """

fn counted(posts: [(Str, Str)], text_of_poll: Str = poll_text) -> Count {
  poll = poll_file.parse(text_of_poll) catch _ { panic("the poll is valid") }
  count(poll, thread_of(posts))
}

fn Count.summary(self) -> Text {
  @ballots.live.map((member, vote) => "{member}: {vote.choice} #{vote.post}").join(", ")
}

test "a member is the same in any case, spacing or listed account" {
  result = counted([
    ("mags", "[b]Zoo[/b]"),
    ("Ann Lee", "[b]Zoo[/b]"),
    ("MARGARET", "[b]Pemberley[/b]"),
    ("ann  lee", "[b]same as Mags[/b]"),
  ])
  expect result.summary() == "Margaret: Lyme Park #3, Ann Lee: Lyme Park #4"
}

test "accounts that differ in punctuation are different members" {
  result = counted([("dave_m", "[b]Zoo[/b]"), ("Dave M", "[b]Lyme[/b]")])
  expect result.summary() == "dave_m: Chester Zoo #1, Dave M: Lyme Park #2"
}

test "a namesake only makes \"same as\" ambiguous once they have posted" {
  result = counted([
    ("Dave Jones", "[b]Zoo[/b]"),
    ("Ann", "[b]same as Dave[/b]"),
    ("Dave Smith", "Hello"),
    ("Bob", "[b]same as Dave[/b]"),
  ])
  expect result.summary() == "Dave Jones: Chester Zoo #1, Ann: Chester Zoo #2"
  expect result.unclear.map(each => each.doubt) == [:ambiguous(["Dave Jones", "Dave Smith"])]
}

test "a member and the author who has their nickname each mean the other by it" {
  posts = [
    ("Dave Jones", "[b]same as Dave[/b]"),
    ("dave", "[b]Zoo[/b]"),
    ("Dave Jones", "[b]same as Dave[/b]"),
  ]
  result = counted(posts, "{poll_text}\nmember: Dave Jones = Dave")
  expect result.summary() == "dave: Chester Zoo #2, Dave Jones: Chester Zoo #3"
  expect result.unclear.map(each => each.doubt) == [:unknown_member]
}

test "unclear posts and emphasis are kept apart, and neither changes a vote" {
  result = counted([
    ("Ann", "[b]Zoo[/b], [b]really[/b]"),
    ("Ann", "[b]park[/b]"),
    ("Ann", "[b]Lyme[/b][/quote]"),
  ])
  expect result.summary() == "Ann: Chester Zoo #1"
  expect result.unclear.map(each => (each.post.number, each.phrases)) == [(2, ["park"]), (3, [])]
  expect result.emphasis == [Emphasis { post: 1, phrase: "really" }]
}

test "a withdrawal is forgotten once the member votes again" {
  result = counted([("Ann", "[b]unvote[/b]"), ("Bob", "[b]unvote[/b]"), ("Ann", "[b]Zoo[/b]")])
  expect result.withdrawals == Map.of_pairs([("Bob", 2)])
}

test "the standings have every choice, most votes first" {
  ballots = counted([("Ann", "[b]Tatton[/b]")]).ballots
  expect standings(ballots, poll_file.parse(poll_text).choices).map(standing => standing.choice)
    == ["Tatton Park", "Chester Zoo", "Lyme Park"]
}

// What Ann's vote is after these two posts of hers, in a poll with these choices.
fn vote_after(choices: [Str], first: Str, second: Str) -> Text {
  listed = choices.map(choice => "choice: {choice}\n").join("")
  counted([("Ann", first), ("Ann", second)], "deadline: 2027-03-12 20:00\n{listed}").summary()
}

test "a word that two choices share leaves the earlier vote, even after \"Go\" or \"New\"" {
  expect vote_after(["Zoo", "Go Karting", "Indoor Karting"], "[b]Zoo[/b]", "[b]karting[/b]")
    == "Ann: Zoo #1"
  expect vote_after(["Zoo", "New Brighton", "Brighton Pier"], "[b]Zoo[/b]", "[b]Brighton[/b]")
    == "Ann: Zoo #1"
}

test "New Brighton isn't Brighton" {
  expect vote_after(["Brighton", "New Brighton Beach"], "Hello", "[b]New Brighton[/b]")
    == "Ann: New Brighton Beach #2"
}

test "words that were put in bold one at a time are read together" {
  choices = ["Zoo", "Lyme"]
  expect vote_after(choices, "[b]Zoo[/b]", "[b]Unvote[/b] [b]Zoo[/b]") == ""
  expect vote_after(choices, "[b]Zoo[/b]", "[b]Unvote [/b][color=red][b]Zoo[/b][/color]") == ""
  expect vote_after(choices, "[b]Lyme[/b]", "[b]not[/b] [b]Zoo[/b]") == "Ann: Lyme #1"
  expect vote_after(choices, "[b]Lyme[/b]", "[b]Zoo[/b][b]?[/b]") == "Ann: Lyme #1"
}

test "\"+1\" and a price aren't votes for a choice with that number" {
  choices = ["Zoo", "Formula 1 Karting", "10 Pin Bowling"]
  second = each("[b]+1[/b]", "[b]-1 karting[/b]", "It's [b]£10[/b] each")
  expect vote_after(choices, "[b]Zoo[/b]", second) == "Ann: Zoo #1"
}

test "\"same as Mo\" doesn't pick someone's initials over Mohammed" {
  result = counted([
    ("Mary Okafor", "[b]Zoo[/b]"),
    ("Mohammed", "[b]Lyme[/b]"),
    ("Ann", "[b]same as Mo[/b]"),
  ])
  expect result.summary() == "Mary Okafor: Chester Zoo #1, Mohammed: Lyme Park #2"
  expect result.unclear.map(each => each.doubt) == [:ambiguous(["Mary Okafor", "Mohammed"])]
}

type Account = ann | bob | cat | dan | eve
type Listed = ann | bob
type Role = unlisted | nickname_of(Listed) | second_account_of(Listed)
type Outing = zoo | lyme | tatton

// What the poll says of the names Cat, Dan and Eve. Ann and Bob are always listed as members.
data Roles { cat: Role, dan: Role, eve: Role }

fn Roles.of(self, account: Account) -> Role {
  match account {
    :ann | :bob => :unlisted
    :cat => @cat
    :dan => @dan
    :eve => @eve
  }
}

fn Roles.poll_text(self) -> Text {
  var text: Text = poll_text
  for member in Listed.all {
    nicknames = Account.all.filter_map(account => match @of(account) {
      :nickname_of(owner) if owner == member => some("{account.name}")
      :second_account_of(owner) if owner == member => some("@{account.name}")
      else => none
    })

    text.add("\nmember: {member.name}")
    if not nicknames.is_empty() { text.add(" = {nicknames.join(", ")}") }
  }

  text
}

// A post with no outing withdraws.
test "each person has the one vote that their own accounts last gave, whatever the nicknames" (
  roles: Roles,
  posts: List<(Account, Outing?)>,
) {
  var written = List<(Text, Text)>(), expected = Map<Member, Int>()
  for index, (account, outing) in posts {
    written.push((account.name, "[b]{outing?.name else "unvote"}[/b]"))
    person = if roles.of(account) is :second_account_of(owner) { owner.name } else { account.name }
    if outing is none { _ = expected.swap_remove(person) } else { expected[person] = index + 1 }
  }

  result = counted(written.map(((author, text)) => (author[..], text[..])), roles.poll_text())
  expect Map.of(result.ballots.live.values(), vote => (vote.member, vote.post)) == expected
}

test "a counted post is read as the ruling's words, whatever it holds" {
  text = each("Hello", "[b]Lyme[/b]", "[b]unvote[/b]", "[b]park[/b], [b]really[/b]", "[b]Lyme")
  posts = [("Ann", "[b]Tatton[/b]"), ("Ann", text), ("Bob", "[b]same as Ann[/b]")]
  result = counted(posts, "{poll_text}\ncount: #2 Ann = zoo")
  expect result.summary() == "Ann: Chester Zoo #2, Bob: Chester Zoo #3"
  expect result.unclear.is_empty() and result.emphasis.is_empty() and result.withdrawals.is_empty()
}

test "an ignored post leaves the earlier vote standing, whatever it holds" {
  text = each("Hello", "[b]Lyme[/b]", "[b]unvote[/b]", "[b]park[/b], [b]really[/b]", "[b]Lyme")
  result = counted([("Ann", "[b]Tatton[/b]"), ("Ann", text)], "{poll_text}\nignore: #2 Ann")
  expect result.summary() == "Ann: Tatton Park #1" and result.last_post == 2
  expect result.unclear.is_empty() and result.emphasis.is_empty() and result.withdrawals.is_empty()
}

test "a ruling may withdraw or copy, as things stand at its post" {
  posts = [("Ann", "[b]Zoo[/b]"), ("Bob", "Me too"), ("Ann", "No"), ("Bob", "Or not")]
  rulings = """
    count: #4 Bob = unvote zoo, vote Lyme
    count: #3 Ann = unvote zoo
    count: #2 Bob = same as Ann
    """
  expect counted(posts, "{poll_text}\n{rulings}").ruled.map(each => each.effect)
    == [:voted("Chester Zoo"), :withdrew, :voted("Lyme Park")]
}

test "a member's later vote or withdrawal beats a ruling" {
  ruled = "{poll_text}\n{each("count: #1 Ann = Lyme", "count: #1 Ann = unvote", "ignore: #1 Ann")}"
  expect counted([("Ann", "[b]Zoo[/b]"), ("Ann", "[b]Zoo[/b]")], ruled).summary()
    == "Ann: Chester Zoo #2"
  expect counted([("Ann", "[b]Zoo[/b]"), ("Ann", "[b]unvote[/b]")], ruled).summary() == ""
}

test "a later withdrawal of a vote that was ruled away is listed as unclear" {
  posts = [("Ann", "[b]Zoo[/b]"), ("Ann", "[b]unvote zoo[/b]")]
  result = counted(posts, "{poll_text}\ncount: #1 Ann = Lyme")
  expect result.summary() == "Ann: Lyme Park #1"
  expect result.unclear.map(each => each.doubt) == [:not_their_vote("Chester Zoo")]
}

test "a ruling may name any account of the author's, in any case or spacing" {
  name = each("Ann Lee", "ann   LEE", "Nan", "annie 52")
  ruled = "{poll_text}\nmember: Ann Lee = @nan, @Annie 52\ncount: #1 {name} = Zoo"
  expect counted([(each("Ann Lee", "NAN"), "Hello")], ruled).summary() == "Ann Lee: Chester Zoo #1"
}
