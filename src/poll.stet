// Reads the organiser's file: the title, the deadline, the choices, the members' nicknames and the
// rulings.
import unicode
import ./input { Mistake }
import ./names { Names }
import ./rulings { Kind, Ruling }
import ./words

pub data Named {
  name: Text,
  nicknames: List<Text>,
  other_accounts: List<Text> = [],  // those of a member's nicknames that they also post under
}

pub fn Named.spellings(self) -> List<Text> { [@name] + @nicknames }

pub fn Named.accounts(self) -> List<Text> { [@name] + @other_accounts }

pub spec fn is_listed(listed: [Named], name: Text) -> Bool {
  any named in listed { named.name == name }
}

pub fn names_of(listed: [Named]) -> Names {
  claim every name: Text {
    if result.has(name) { is_listed(listed, name) }
  }

  var all = Names.new()
  for named in listed {
    for spelling in named.spellings() { all.add(named.name, spelling) }
  }

  all
}

pub data Poll {
  title: Text,
  deadline: Moment,
  choices: List<Named>,
  members: List<Named>,
  rulings: Map<Int, Ruling>,  // by the number of the post
}

pub fn Poll.without_rulings(self) -> Poll {
  claim result.rulings.is_empty() and identical(Poll { ..result, rulings: @rulings }, self)

  Poll { ..self, rulings: Map() }
}

pub spec fn are_distinct(listed: [Named]) -> Bool {
  every later in 0..listed.size {
    every earlier in 0..later { listed[earlier].name != listed[later].name }
  }
}

pub fn parse(file: [u8]) -> Poll {
  claim if succeeds { are_distinct(result.choices) }

  var title: Text? = none, deadline: Moment? = none, choices = Listing {}, members = Listing {}
  var by_post = Map<Int, Ruling>()
  for index, text in input.lines(file) {
    invariant choices.is_sound(choice_key)

    line = index + 1
    if text.is_blank() or text.trim_start().starts_with("#") { continue }
    (key, rest) = text.cut(':')
    value = unicode.trim(rest else "")
    match key.trim().lower_ascii() {
      "title" if title is not none => fail Mistake { line, message: "there's already a title" }
      "title" if value.is_empty() => fail Mistake { line, message: "the title is blank" }
      "title" => title = value
      "deadline" if deadline is not none => fail Mistake {
        line,
        message: "there's already a deadline",
      }
      "deadline" => deadline = parse_deadline(value, line)
      "choice" => choices.add(parse_named(value), line, choice_key)
      "member" => members.add(parse_member(value), line, account_key)
      "count" => add_ruling(edit by_post, :count, value, line)
      "ignore" => add_ruling(edit by_post, :ignore, value, line)
      else => fail Mistake {
        line,
        message: "expected title:, deadline:, choice:, member:, count: or ignore:",
      }
    }
  }

  if choices.all.is_empty() {
    fail Mistake { line: none, message: "the poll has no choices" }
  }

  Poll {
    title: title else "Vote count",
    deadline: deadline else fail Mistake { line: none, message: "the poll has no deadline" },
    choices: choices.all,
    members: members.all,
    rulings: by_post,
  }
}

fn parse_deadline(text: Str, line: Int) -> Moment {
  input.parse_time(text)
    else fail Mistake { line, message: "expected a date and time such as {input.time_example}" }
}

fn add_ruling(edit by_post: Map<Int, Ruling>, kind: Kind, entry: Str, line: Int) {
  ruling = rulings.parse(kind, entry, line)
    else fail Mistake { line, message: "expected a ruling such as {kind.example}" }
  if by_post.has(ruling.post) {
    fail Mistake { line, message: "there's already a ruling on post #{ruling.post}" }
  }

  by_post[ruling.post] = ruling
}

// Reads "Name" or "Name = nickname, nickname".
fn parse_named(entry: Str) -> Named {
  (name, after) = entry.cut('=')
  nicknames: List<Text> = if after is some(list) {
    list.split(',').map(each => copy unicode.trim(each))
  } else {
    []
  }

  Named { name: unicode.trim(name), nicknames }
}

// A leading "@" marks a nickname as an account of the member's, and isn't part of it.
fn parse_member(entry: Str) -> Named {
  written = parse_named(entry)
  var member = Named { name: written.name, nicknames: [] }
  for each in written.nicknames {
    nickname = unicode.trim(each.trim_prefix("@"))
    member.nicknames.push(nickname)
    if each.starts_with("@") { member.other_accounts.push(nickname) }
  }

  member
}

// Two authors are one member if their names differ only in case or spacing. Punctuation counts,
// since "dave_m" and "Dave M" can be different accounts.
pub fn account_key(name: Str) -> Text { unicode.words(unicode.name_key(name)).join(" ") }

// Choices that only differ in punctuation couldn't be told apart in a vote.
fn choice_key(name: Str) -> Text { words.split_apart(name).join(" ") }

type Listing { all: List<Named> = [], owners: Map<Text, Text> = Map() }

spec fn Listing.is_sound(self, key_of: fn(Str) -> Text) -> Bool {
  are_distinct(@all) and every named in @all { @owners.has(key_of(named.name)) }
}

// No spelling can belong to two entries.
fn Listing.add(edit self, named: Named, line: Int, key_of: fn(Str) -> Text) {
  claim if succeeds and (old self).is_sound(key_of) { @is_sound(key_of) }

  name = named.name
  spellings = named.spellings()
  for at, spelling in spellings {
    invariant at == 0 or not @owners.has(key_of(name))

    key = key_of(spelling)
    if key.is_empty() {
      fail Mistake { line, message: "a name or nickname has no letters or digits" }
    }

    if @owners.get(key) is some(owner) {
      fail Mistake { line, message: "\"{spelling}\" already stands for {owner}" }
    }
  }

  for at, spelling in spellings {
    invariant at == 0 or @owners.has(key_of(name))
    invariant every key, _ in old @owners { @owners.has(key) }

    @owners[key_of(spelling)] = name
  }

  @all.push(named)
}
