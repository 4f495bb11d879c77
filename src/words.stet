// Text as a list of words, for comparing what people type.
import unicode

// Lower-case words without punctuation or accents, so that "King's Café" is "kings cafe".
pub fn split(text: Str) -> List<Text> { words_of(with_signs_joined(folded(text))) }

// Like `split`, for a name such as "Pizza + 10 Pin", whose plus may be only punctuation.
pub fn split_apart(text: Str) -> List<Text> { words_of(folded(text)) }

fn folded(text: Str) -> List<Char> { unicode.nfkd(unicode.fold_full(text)).char_list() }

fn words_of(chars: [Char]) -> List<Text> {
  var spaced = ""
  for at, c in chars {
    if c == '&' {
      spaced.add(" and ")
    } else if is_sign(chars, at) {
      spaced.add(" {c}")
    } else if is_letter_or_digit(c) {
      spaced.push_char(unicode.fold_char(c))
    } else if not is_within_word(c) {
      spaced.push(' ')
    }
  }

  spaced.words().map(word => copy word)
}

pub fn is_letter_or_digit(c: Char) -> Bool { unicode.is_letter(c) or unicode.is_digit(c) }

// "+ 1" and "➕1" become "+1". A minus is only joined to a number that's alone, since in
// "Vote - 1 May" it's a dash.
fn with_signs_joined(take chars: List<Char>) -> List<Char> {
  if not chars.any(c => is_plus(c) or is_minus(c)) { return chars }

  is_alone = is_one_number(chars)
  var joined = List<Char>()
  for c in chars {
    if unicode.is_digit(c) and joined.find_last_where(each => not is_gap(each)) is some(at) {
      sign = joined[at]
      if is_plus(sign) or (is_alone and is_minus(sign)) {
        joined.truncate(at)
        joined.push(if is_plus(sign) { '+' } else { '-' })
      }
    }

    joined.push(c)
  }

  joined
}

fn is_plus(c: Char) -> Bool { c is '+' | '➕' }

fn is_minus(c: Char) -> Bool { c is '-' | '−' | '–' | '➖' }

fn is_gap(c: Char) -> Bool { c.is_space() or unicode.is_default_ignorable(c) }

fn is_one_number(chars: [Char]) -> Bool {
  first = chars.find_where(is_letter_or_digit) else return false
  last = chars.find_last_where(is_letter_or_digit) else return false
  chars[first..last + 1].all(unicode.is_digit)
}

// A number keeps its sign, since "+1", "-1" and "£1" aren't choice 1. In "route-1" it's a hyphen.
fn is_sign(chars: [Char], at: Int) -> Bool {
  if not (chars.get(at + 1) is some(next) and unicode.is_digit(next)) { return false }
  if chars[at] is '-' | '−' | '–' {
    return not (chars[..at].last() is some(c) and is_letter_or_digit(c))
  }

  chars[at] == '+' or unicode.category(chars[at]) is :currency_symbol
}

// Apostrophes, accents and invisible characters are dropped without ending the word.
fn is_within_word(c: Char) -> Bool {
  c is '\'' | '’' | '‘' | '\u{300}'..='\u{36f}' or unicode.is_default_ignorable(c)
}

// What may come before and after a name without changing what's meant, as in "I vote for the zoo
// please". Neither has a word that could turn a vote around, such as "not" or "against".
const lead_ins = Set.of(split("""
  a actually am and be change changing choice choose definitely for go goes going i id ill im is it
  its lets like make me my now ok okay pick please prefer put so sorry switch switching that
  the to vote voted votes voting well will with would yes +1
  """))
const sign_offs = Set.of(split("""
  again and definitely for gets instead is it me my now please thanks then too vote
  """))

// Members put these in bold for emphasis, so "not" mustn't pass for Nottingham.
const everyday = Set.of(split("""
  against all an any anything are at bad but by can cant did do does dont down ever everyone from
  had has have her here him his how if in may maybe more most much must need never new no none not of
  off on one only or our out over really she should that them there they this up us very was we
  what when who why wont yet you your
  """))

pub fn is_common(word: Str) -> Bool {
  lead_ins.has(word) or sign_offs.has(word) or everyday.has(word)
}

pub fn without_lead_in(words: [Text]) -> [Text] {
  var start = 0
  while start < words.size and is_lead_in(words, start) { start += 1 }
  words[start..]
}

fn is_lead_in(words: [Text], at: Int) -> Bool {
  match words[at..] {
    // "I'm down for" and "put me down" lead in to a vote, but "down with" and "vote down" refuse.
    ["down", "for", ..] => true
    ["down", ..] => words[..at] is [.., "me"]
    // Anywhere else it may be part of a name, as in "New Brighton".
    ["new", "vote" | "choice" | "pick", ..] => true
    else => lead_ins.has(words[at])
  }
}

pub fn without_sign_off(words: [Text]) -> [Text] {
  last = words.find_last_where(word => not sign_offs.has(word)) else return words[..0]
  words[..last + 1]
}

pub fn core(words: [Text]) -> [Text] { without_sign_off(without_lead_in(words)) }

// Whether the phrase is the whole name with only a lead-in and a sign-off around it. The name may
// have such words of its own, as "Go Karting" does.
pub fn is_padded(phrase: [Text], name: [Text]) -> Bool {
  latest_start = phrase.size - without_lead_in(phrase).size
  earliest_end = without_sign_off(phrase).size
  for start in 0..=latest_start {
    end = start + name.size
    if earliest_end <= end <= phrase.size and phrase[start..end] == name { return true }
  }

  false
}

// Whether the phrase has these words one after another.
pub fn has_run(phrase: [Text], run: [Text]) -> Bool {
  for start in 0..phrase.size {
    if phrase[start..].starts_with(run) { return true }
  }

  false
}
