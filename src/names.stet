// Works out which choice or member some words stand for.
import ./ballots { Member }
import ./words

const min_abbreviation_chars = 3
const small_words: List<Text> = ["a", "and", "at", "in", "of", "on", "the", "to"]

// The names that a post can use.
pub data Context { choices: read Names, members: read Names, author: read Member }

// One way to write a name: the name itself, or one of its nicknames.
data Spelling { name: Text, words: List<Text>, initials: List<Text> }

// Whether it's taken for its name even where it could be a set word, as "a" or "yes" could. "I"
// leads in to too many votes for that.
fn Spelling.beats_set_words(self) -> Bool { @words is not ["i"] }

pub type Names {
  spellings: List<Spelling> = [],
  one_word_names: Set<Text> = Set(),
  // This is only for speed. Unless some spelling is all common words, none can be taken for a
  // lead-in or a sign-off, so `alone_in` needn't search those.
  has_common_name: Bool = false,
}

pub spec fn Names.has(self, name: Text) -> Bool {
  any spelling in @spellings { spelling.name == name }
}

pub fn Names.new() -> Names {
  claim every name: Text { not result.has(name) }

  Names {}
}

pub fn Names.add(edit self, name: Str, spelling: Str) {
  claim every each: Text { @has(each) == ((old self).has(each) or each == name) }

  (joined, apart) = (words.split(spelling), words.split_apart(spelling))
  @add_words(name, joined)
  if apart != joined { @add_words(name, apart) }
}

fn Names.add_words(edit self, name: Str, take all: List<Text>) {
  spelling = Spelling { name, words: all, initials: initials_of(all) }
  if not spelling.words.any(is_telling) { @has_common_name = true }
  if spelling.words is [word] and spelling.beats_set_words() { _ = @one_word_names.add(word) }
  @spellings.push(spelling)
}

// Whether the word is a whole name or nickname, and one that beats a set word.
pub fn Names.is_one_word_name(self, word: Str) -> Bool { @one_word_names.has(word) }

// Those with a name or nickname that beats set words, and is written out somewhere in the phrase.
pub fn Names.written_in(self, phrase: [Text]) -> List<Text> {
  @names_where(spelling => spelling.beats_set_words() and words.has_run(phrase, spelling.words))
}

// Every choice that the phrase could stand for. A name or nickname that's written out in full beats
// an abbreviation, or "Chester" could never be chosen over "Chester Zoo".
pub fn Names.choices_for(self, phrase: [Text]) -> List<Text> {
  claim every name in result { @has(name) }

  @choices_given(@in_full(phrase), phrase)
}

// Like `choices_for`, for a caller that has already looked up the phrase's names `in_full`.
pub fn Names.choices_given(self, take in_full: List<Text>, phrase: [Text]) -> List<Text> {
  claim every name in result { in_full.has(name) or @has(name) }

  core = words.core(phrase)
  if not in_full.is_empty() or not core.any(is_telling) { return @alone_in(in_full, phrase) }

  // These aren't narrowed down, or "a park" would pick Alexandra Park if there's a choice A.
  abbreviated = @abbreviated_to(core)
  if @alone_in(abbreviated, phrase).is_empty() { [] } else { abbreviated }
}

// Leaves out any choice that only fits the phrase if another is taken for a lead-in or a sign-off,
// as in "Yes and no". The one choice that's meant may lead in to itself, as in "Yes, I vote yes".
fn Names.alone_in(self, take meant: List<Text>, phrase: [Text]) -> List<Text> {
  claim every name in result { meant.has(name) }

  if not @has_common_name { return meant }
  meant.filter(choice => {
    (start, end) = @span_of([choice], phrase) else panic("a choice that's meant has a span")
    around = @written_in(phrase[..start]) + @written_in(phrase[end..])
    around.all(other => meant == [other])
  })
}

// Whether the word is another choice's name, and not a whole word of this one's.
pub fn Names.is_rival(self, word: Str, choice: Str) -> Bool {
  @is_one_word_name(word)
    and not @spellings.any(each => each.name == choice and each.words.has(word))
}

// The choices whose name or nickname is the phrase, apart from any lead-in and sign-off.
pub fn Names.in_full(self, phrase: [Text]) -> List<Text> {
  exact = @exactly(phrase)
  if not exact.is_empty() { return exact }

  @names_where(spelling => words.is_padded(phrase, without_article(spelling.words)))
}

// "Lowry" is The Lowry in full, but "Karting" is only part of Go Karting, and "Who" of The Who.
fn without_article(name: [Text]) -> [Text] {
  if name is ["the" | "a", ..] and name.any(is_telling) { name[1..] } else { name }
}

// Like `choices_for`. The phrase is known to be a name, so Will and May aren't common words here.
pub fn Names.members_for(self, phrase: [Text]) -> List<Text> {
  exact = @exactly(phrase)
  name = words.without_sign_off(phrase)
  if not exact.is_empty() or name.is_empty() { return exact }

  in_full = @exactly(name)
  if not in_full.is_empty() { return in_full }

  // "Ann" is Ann Lee, even if there's an Anne Roy.
  by_words = @names_where(spelling => name.all(word => spelling.words.has(word)))
  if not by_words.is_empty() { return by_words }

  @abbreviated_to(name)
}

fn Names.abbreviated_to(self, phrase: [Text]) -> List<Text> {
  claim every name in result { @has(name) }

  // "Mo" is too short to name Mohammed, but while he's there it can't be taken for Mary Okafor.
  if phrase is [word] and is_telling(word) and @spellings.any(each => each.initials.has(word)) {
    return @names_where(spelling => {
      spelling.initials.has(word) or spelling.words.any(whole => is_short_for(word, whole))
    })
  }

  @names_where(spelling => spelling.is_shortened_to(phrase))
}

fn Names.exactly(self, phrase: [Text]) -> List<Text> {
  if phrase.is_empty() { return [] }
  @names_where(spelling => spelling.words == phrase)
}

// Where the name starts and ends in a phrase that stands for these choices or members. It takes in
// words of its own that could pass for a lead-in or a sign-off, as "Is It Cake Night" has.
pub fn Names.span_of(self, meant: [Text], phrase: [Text]) -> (Int, Int)? {
  if meant.is_empty() { return none }

  latest_start = phrase.size - words.without_lead_in(phrase).size
  earliest_end = words.without_sign_off(phrase).size
  var longest = (latest_start, latest_start + words.core(phrase).size)
  for spelling in @spellings.filter(each => meant.has(each.name)) {
    for start in 0..=latest_start {
      for end in max(start, earliest_end)..=min(start + spelling.words.size, phrase.size) {
        if end - start > longest.1 - longest.0 and spelling.is_shortened_to(phrase[start..end]) {
          longest = (start, end)
        }
      }
    }
  }

  longest
}

// Whether any one word of the phrase could stand for a choice.
pub fn Names.is_mentioned_in(self, phrase: [Text]) -> Bool {
  phrase.any(
    word => @is_one_word_name(word) or (is_telling(word) and not @choices_for([word]).is_empty())
  )
}

fn Names.names_where(self, fits: fn(Spelling) -> Bool) -> List<Text> {
  claim every name in result { @has(name) }

  var names = Set<Text>()
  for spelling in @spellings {
    invariant every name in names { @has(name) }

    if fits(spelling) { _ = names.add(spelling.name) }
  }

  names.keys()
}

fn is_telling(word: Str) -> Bool { not words.is_common(word) }

// Some of the words in order, each whole or cut short.
fn Spelling.is_shortened_to(self, phrase: [Text]) -> Bool {
  var matched = 0
  for whole in @words {
    if matched < phrase.size and is_short_for(phrase[matched], whole) { matched += 1 }
  }

  matched == phrase.size
    and phrase.any(word => @words.has(word) or word.char_count() >= min_abbreviation_chars)
}

// A number isn't short for a longer one. A lone letter is an initial, even if it's "a" or "i".
fn is_short_for(word: Str, whole: Str) -> Bool {
  if not whole.starts_with(word) { return false }
  word == whole
    or (not word.bytes.any(byte => byte.is_digit()) and (word.size == 1 or is_telling(word)))
}

// "Museum of Science and Industry" has "mosai" and "msi".
fn initials_of(all: [Text]) -> List<Text> {
  main = all.filter(word => not small_words.has(word))
  [first_letters(all), first_letters(main)].filter(initials => initials.char_count() >= 2)
}

fn first_letters(all: [Text]) -> Text {
  var letters = ""
  for word in all {
    if word.chars.first() is some(letter) { letters.push_char(letter) }
  }

  letters
}
