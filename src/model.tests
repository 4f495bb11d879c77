// A slow, plain model of the whole tally, which shares no code with the program.

pub const poll_text = """
  title: March outing
  deadline: 2027-03-12 20:30
  choice: Chester Zoo = A
  choice: Lyme Park = Pemberley
  choice: Tatton Park = Cancel
  member: Ann Lee = @Nan
  member: Robert = Bob, @rob52
  """

// Cat isn't in the poll, so nobody can name her until she has posted. Nor is Bob, whose name is
// also Robert's nickname.
table Person | full_name: Str | other_name: Str {
  ann        | "Ann Lee"      | "nan"
  robert     | "Robert"       | "rob52"
  bob        | "Bob"          | "bob"
  cat        | "Cat"          | "CAT"
}

table Outing | full_name: Str | short_name: Str {
  zoo        | "Chester Zoo"  | "A"
  lyme       | "Lyme Park"    | "Pemberley"
  tatton     | "Tatton Park"  | "Tatt"
}

data Name { person: Person, is_full: Bool }

fn Name.written(self) -> Str {
  if @is_full { @person.full_name } else { @person.other_name }
}

table Refusal | written: Str {
  negation    | "not the zoo"
  leaving     | "Changing my zoo vote"
  question    | "Will it be the zoo"
  two_choices | "A and Pemberley"
}

type Request =
  | vote(Outing)
  | same_as(Name)
  | same_as_nobody
  | withdraw(Outing?)
  | ambiguous
  | refusal(Refusal)

type Requests = List<Request> where it.size <= 3

table Agreement | written: Str {
  plus_one      | "+1"
  spaced        | "+ 1"
  emoji         | "➕1"
  same          | "SAME"
  same_here     | "Same here."
  me_too        | "Me too!"
  question      | "+1?"
  after_unvote  | "Unvote, vote +1"
}

type Form = bare | in_quotes | nameless | with_post_number | struck_out

// A quotation of the post's decoy, and an agreement under it.
data Reply { to: Name, form: Form, agreement: Agreement }

type Cover = quote | strike | nested

table Aside       | is_broken: Bool {
  nothing         | false
  chat            | false
  emphasis        | false
  shown_quotation | false
  stray_tag       | true
  split_strikeout | true
  ended_strikeout | true
  split_code      | true
}

type Lateness = Int where -3 <= it <= 1

// `decoy` is another request in the same post, which is quoted or struck out. A reply follows the
// requests.
pub data Post {
  author: Name,
  requests: Requests,
  reply: Reply?,
  decoy: Request,
  cover: Cover,
  aside: Aside,
  minutes_late: Lateness,
}

fn Request.written(self) -> Text {
  match self {
    :vote(outing) => "Vote: {outing.short_name}"
    :same_as(other) => "same as {other.written()}"
    :same_as_nobody => "same as above"
    :withdraw(none) => "Cancel my vote"
    :withdraw(some(outing)) => "unvote {outing.short_name}"
    :ambiguous => "the park"
    :refusal(refusal) => refusal.written
  }
}

fn Reply.written(self, quoted: Str) -> Text {
  name = @to.written()
  quotation = match @form {
    :bare => "[quote={name}]{quoted}[/quote]"
    :in_quotes => "[QUOTE=\"{name}\"]{quoted}[/QUOTE]"
    :nameless => "[quote]{quoted}[/quote]"
    :with_post_number => "[quote={name};2]{quoted}[/quote]"
    :struck_out => "[s][quote={name}]{quoted}[/quote][/s]"
  }

  "{quotation}\n  Quite right. [b]{@agreement.written}[/b] "
}

// The request that it comes to.
fn Reply.meaning(self) -> Request {
  if @agreement is :question | :after_unvote { return :refusal(:question) }
  if @form is :bare | :in_quotes { :same_as(@to) } else { :same_as_nobody }
}

// Just the post's reply or, if it has none, its votes.
pub fn Post.simplified(self) -> Post {
  requests = @requests.filter(request => @reply is none and request is :vote(_))
  Post { ..self, requests, aside: :nothing, minutes_late: 0 }
}

fn Post.asked(self) -> List<Request> {
  var all: List<Request> = copy @requests
  if @reply is some(reply) { all.push(reply.meaning()) }
  all
}

fn Post.excerpts(self) -> List<Text> {
  var all = @requests.map(request => request.written())
  if @reply is some(reply) { all.push(reply.agreement.written) }
  all.map(phrase => " \"{phrase}\"")
}

// The numbers have gaps, as they do when posts are deleted.
fn number_of(index: Int) -> Int { 3 * index + 2 }

pub fn thread_text(posts: [Post]) -> Text {
  var text = ""
  for index, post in posts {
    decoy = "[b]{post.decoy.written()}[/b]"
    covered = match post.cover {
      :quote => "[quote=Ann]{decoy}[/quote]"
      :strike => "[s]{decoy}[/s]"
      :nested => "[quote][quote]{decoy}[/quote]\n  {decoy}[/quote]"
    }

    aside = match post.aside {
      :nothing => ""
      :chat => "Is the zoo open?"
      :emphasis => "[b]Brilliant[/b]"
      :stray_tag => "[b]"
      :split_strikeout => "[quote][s]Shut.[/quote] [b]Lyme[/b] [quote]Sorry.[/s][/quote]"
      :ended_strikeout => "[s][quote]Shut.[/s][/quote] [b]Lyme[/b] [quote][s]Sorry.[/quote][/s]"
      :split_code => "[quote][code]Shut.[/quote] [b]Lyme[/b] [quote]Sorry.[/code][/quote]"
      :shown_quotation => "[quote][code][quote]Shut.[/quote] [b]Lyme[/b][/code][/quote]"
    }

    own = post.requests.map(request => "{covered} [b]{request.written()}[/b] ").join("")
    reply = post.reply?.written(covered) else ""
    time = "2027-03-12 20:{30 + post.minutes_late}"
    text.add(
      "#{number_of(index)} {post.author.written()}, {time}\n  {own}{reply}{covered} {aside}\n"
    )
  }

  text
}

table Note | written: Str                  | shown: Str {
  absent   | ""                            | ""
  blank    | "; "                          | ""
  tagged   | "; [/quote]; [b]zoo[/b] = ok" | " ((/quote); (b)zoo(/b) = ok)"
}

type Naming = as_posted | other_name | anyone(Name)

// One with no request ignores its post.
pub data Ruling { naming: Naming, request: Request?, note: Note }
pub type Rulings = Map<Int, Ruling>  // by the post's index

fn Ruling.name_for(self, post: Post) -> Name {
  match @naming {
    :as_posted => post.author
    :other_name => Name { ..post.author, is_full: not post.author.is_full }
    :anyone(name) => name
  }
}

// The poll's lines for the rulings, with the last post first. A post with none has a blank line.
pub fn rulings_text(posts: [Post], rulings: Rulings) -> Text {
  var text = ""
  for index, post in reverse posts {
    if rulings.get(index) is some(ruling) {
      subject = "#{number_of(index)} {ruling.name_for(post).written()}"
      text.add(match ruling.request {
        some(request) => "count: {subject} = {request.written()}{ruling.note.written}"
        none => "ignore: {subject}{ruling.note.written}"
      })
    }

    text.add("\n")
  }

  text
}

// A member's latest clear post, which is a withdrawal if it has no outing.
data Position {
  number: Int = 0,
  outing: Outing? = none,
  copied: Person? = none,
  is_ruled: Bool = false,
}

// `names` has how each member is shown, or none if they're unknown so far.
data Club { positions: List<Position>, names: List<Text?> }

fn Club.name(self, person: Person) -> Text { @names[Int(person)] else panic("they have posted") }

fn Club.outing_of(self, person: Person) -> Outing? { @positions[Int(person)].outing }

// Everyone whom the author could mean by "same as" this name.
fn Club.meant(self, name: Name, author: Person) -> List<Person> {
  called: List<Person> = if name.person is :bob { [:robert, :bob] } else { [name.person] }
  called.filter(person => person != author and @names[Int(person)] is not none)
}

fn Club.copied(self, request: Request, author: Person) -> Person? {
  if request is :same_as(name) and @meant(name, author) is [other] { other } else { none }
}

fn Club.wanted(self, request: Request, author: Person) -> Outing? {
  match request {
    :vote(outing) => outing
    :same_as(_) => @outing_of(try @copied(request, author))
    :same_as_nobody | :withdraw(_) | :ambiguous | :refusal(_) => none
  }
}

// Why the post is unclear, if it is.
fn Club.doubt(self, post: Post) -> Text? {
  if post.aside.is_broken { return "the post's tags don't pair up" }

  author = post.author.person
  for at, request in post.asked() {
    match request {
      :ambiguous => return "could mean Lyme Park or Tatton Park"
      :refusal(_) => return "doesn't plainly name one choice"
      :same_as_nobody => return "doesn't name another member"
      :same_as(name) => match @meant(name, author) {
        [] => return "doesn't name another member"
        [other] => if @outing_of(other) is none { return "{@name(other)} had no vote to copy" }
        else => return "could mean Robert or {@name(:bob)}"
      }
      :withdraw(some(outing)) if @outing_of(author) != outing =>
        return "had no vote for {outing.full_name} to withdraw"
      :vote(_) | :withdraw(_) => {}
    }

    earlier = post.asked()[..at].filter_map(each => @wanted(each, author))
    if earlier.any(outing => @wanted(request, author) != outing) {
      return "asks for different things"
    }
  }

  none
}

fn Club.position_after(self, post: Post, number: Int) -> Position {
  author = post.author.person
  asked = post.asked()
  vote = asked.first_where(request => @wanted(request, author) is not none)
    else return Position { number }
  Position { number, outing: @wanted(vote, author), copied: @copied(vote, author) }
}

// The members whose latest clear post is for this outing, or withdraws, in the order of those
// posts.
fn Club.credits(self, outing: Outing?) -> List<Text> {
  var credits = List<Text>()
  for person in Person.all.sorted_by(each => @positions[Int(each)].number) {
    position = @positions[Int(person)]
    if position.number == 0 or position.outing != outing { continue }
    note = if position.copied is some(other) { ", same as {@name(other)}" } else { "" }
    mark = if position.is_ruled { ", ruled" } else { "" }
    credits.push("{@name(person)} (#{position.number}{note}{mark})")
  }

  credits
}

fn votes(count: Int) -> Text {
  if count == 1 { "1 vote" } else { "{count} votes" }
}

fn Club.standings(self) -> Text {
  var lines = ""
  for count in reverse 0..=Person.all.size {
    for outing in Outing.all.filter(each => @credits(each).size == count) {
      supporters = if count == 0 { "" } else { " - {@credits(outing).join(", ")}" }
      lines.add("[b]{outing.full_name}: {votes(count)}[/b]{supporters}\n")
    }
  }

  lines
}

fn Club.verdict(self) -> Text {
  total = @positions.count(position => position.outing is not none)
  if total == 0 { return "Nobody has a live vote." }

  top = Outing.all.filter(outing => Outing.all.all(other => {
    @credits(outing).size >= @credits(other).size
  }))

  share = "{@credits(top[0]).size} of {votes(total)}"
  match top.map(outing => outing.full_name) {
    [only] => "In the lead: {only}, with {share}."
    [first, second] => "Tied: {first} and {second}, each with {share}."
    else => "Tied: Chester Zoo, Lyme Park and Tatton Park, each with {share}."
  }
}

// A post that's unclear or ruled on. `then` is the author's position just after it.
data Entry { author: Person, then: Position, start_of_line: Text, is_counted: Bool = false }

fn Club.line(self, entry: Entry) -> Text {
  now = @positions[Int(entry.author)]
  if entry.is_counted and now == entry.then { return "{entry.start_of_line}." }

  sequel = match (now == entry.then, now.outing) {
    (true, some(outing)) => "The vote for {outing.full_name} in #{now.number} stands."
    (true, none) => "No vote is counted."
    (false, some(_)) => "Has since voted in #{now.number}."
    (false, none) => "Has since withdrawn in #{now.number}."
  }

  "{entry.start_of_line}. {sequel}"
}

fn section(title: Str, items: [Text], separator: Str) -> Text {
  if items.is_empty() { "" } else { "\n[u]{title}[/u]\n{items.join(separator)}\n" }
}

// The post as it's read. A ruling's request takes the place of all its bold.
fn Post.as_ruled(self, ruling: Ruling?) -> Post {
  given = ruling else return self
  requests: Requests = if given.request is some(request) { [request] } else { [] }
  Post { ..self, requests, reply: none, aside: :nothing }
}

// Why the ruling is a mistake, if it is.
fn Club.flaw(self, post: Post, ruling: Ruling) -> Text? {
  author = post.author.person
  name = ruling.name_for(post)
  if name.person != author {
    return "is by {@name(author)}, and \"{name.written()}\" isn't an account of theirs"
  }

  if ruling.request is none { return none }
  if post.minutes_late > 0 { return "came after the deadline, so it can't be counted" }
  "can't be counted with these words: {try @doubt(post.as_ruled(ruling))}"
}

// This is called just after the post has taken effect.
fn Club.ruling_entry(self, post: Post, ruling: Ruling, credit: Str) -> Entry {
  author = post.author.person
  var excerpts = post.excerpts()
  if post.aside is :emphasis { excerpts.push(" \"Brilliant\"") }
  if post.aside.is_broken { excerpts.clear() }

  effect: Text = match (ruling.request, @outing_of(author)) {
    (none, _) => "ignored"
    (some(_), some(outing)) => "counted for {outing.full_name}"
    (some(_), none) => "counted as a withdrawal"
  }

  Entry {
    author,
    then: @positions[Int(author)],
    start_of_line: "{credit}{excerpts.join(",")}: {effect}{ruling.note.shown}",
    is_counted: ruling.request is not none,
  }
}

pub data Refused { index: Int, message: Text }

// The club at the end of the thread, and the tally.
fn follow(posts: [Post], rulings: Rulings) -> (Club, Text) {
  var club = Club {
    positions: List.filled(4, Position {}),
    names: ["Ann Lee", "Robert", none, none],
  }

  var unclear = List<Entry>(), ruled = List<Entry>(), late = List<Text>(), emphasis = List<Text>()
  var extent = "No posts to count."
  for index, written in posts {
    ruling = rulings.get(index)
    post = written.as_ruled(ruling)
    number = number_of(index)
    author = post.author.person
    if club.names[Int(author)] is none { club.names[Int(author)] = "{post.author.written()}" }
    if ruling is some(given) and club.flaw(written, given) is some(flaw) {
      fail Refused { index, message: "post #{number} {flaw}" }
    }

    credit = "{club.name(author)} (#{number})"
    is_broken = post.aside.is_broken
    if post.minutes_late > 0 {
      if is_broken or not post.asked().is_empty() { late.push(credit) }
    } else {
      extent = "Counted up to post #{number}."
      if post.aside is :emphasis { emphasis.push("\"Brilliant\" (#{number})") }
      if club.doubt(post) is some(doubt) {
        excerpts = post.excerpts().join(",")
        start_of_line = if is_broken { "{credit}: {doubt}" } else { "{credit}{excerpts}: {doubt}" }
        unclear.push(Entry { author, then: club.positions[Int(author)], start_of_line })
      } else if not post.asked().is_empty() {
        club.positions[Int(author)] = club.position_after(post, number)
        club.positions[Int(author)].is_ruled = ruling is not none
      }
    }

    if ruling is some(given) { ruled.push(club.ruling_entry(written, given, credit)) }
  }

  var ruling_lines = ruled.map(each => club.line(each))
  if not rulings.is_empty() {
    ruling_lines.push("Without these rulings: \"{follow(posts, Map()).0.verdict()}\"")
  }

  parts: List<Text> = [
    "[quote]\n[b]March outing[/b]\nDeadline: Friday 12 March 2027 at 20:30. {extent}\n",
    "\n{club.standings()}\n{club.verdict()}\n",
    section("Organiser's rulings", ruling_lines, "\n"),
    section("Withdrawn", club.credits(none), ", "),
    section("Unclear votes", unclear.map(each => club.line(each)), "\n"),
    section("After the deadline", late, ", "),
    section("Other bold text, not read as votes", emphasis, ", "),
    "[/quote]\n",
  ]
  (club, parts.join(""))
}

pub fn tally_text(posts: [Post], rulings: Rulings = Map()) -> Text { follow(posts, rulings).1 }
