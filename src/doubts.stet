// The four reasons for doubting a phrase that would otherwise ask for something.
import unicode
import ./ballots { Request }
import ./grammar { Clause }
import ./names { Context }
import ./wording { Wording }
import ./words

// `found` is what the phrase's clauses ask for.
pub fn is_in_doubt(
  phrase: Str,
  all: Wording,
  clauses: [Clause],
  found: [Request],
  context: Context,
) -> Bool {
  name = if found is [:choose(choice)] { choice[..] } else { "" }
  has_doubting_mark(phrase, name)
    or is_asking(all.words, clauses, context)
    or is_leaving(all, clauses, context)
    or is_listing(phrase, clauses, found, context)
}

// A mark that's written as part of the choice's own name, as in "Whodunnit? Night", is no sign of
// doubt. In "Night?" it is.
pub fn has_doubting_mark(phrase: Str, name: Str) -> Bool {
  marks = doubting_marks_in(phrase)
  if marks == 0 { return false }

  written = unicode.fold_full(phrase)
  name_words = name.words().filter(word => written.contains(unicode.fold_full(word)))
  marks > name_words.sum(word => doubting_marks_in(word))
}

// These make a phrase a question or a refusal, or strike it out, though they aren't words.
const question_marks = "?？﹖︖¿⸮‽⸘⁇⁈⁉❓❔🙹🙺🙻🯄⩻⩼՞\u{61f}፧᥅⳺⳻⹔꘏꛷𑅃\u{1e95f}"
const crosses = "❌❎✖✕✗✘×☒☓⛝⭙⮽🗙🗴🗵🗶🗷🞨🞩🞪🞫🞬🞭🞮🯀"
const refusing_signs = "👎🖓🙅🚫🛇⛔"

const lines_through =
  "\u{334}\u{335}\u{336}\u{337}\u{338}\u{20d2}\u{20d3}\u{20e0}\u{20e5}\u{20e6}\u{20ea}\u{20eb}"

const doubting_marks =
  Set.of("{question_marks}{crosses}{refusing_signs}{lines_through}".char_list())

fn doubting_marks_in(text: Str) -> Int { text.chars.filter(c => doubting_marks.has(c)).size }

// "Is it the zoo" is a question without its mark, but "Is It Cake Night" may be just a name.
fn is_asking(all: [Text], clauses: [Clause], context: Context) -> Bool {
  questions = questions_in(all)
  if questions == 0 { return false }

  questions > clauses.sum(clause => questions_in_name(clause, context))
}

// A choice's one-word name is no part of a question if it's only written once, so "AM it is" asks
// nothing, but "Am I down for AM" does.
fn questions_in_name(clause: Clause, context: Context) -> Int {
  (start, end) = clause.name_span(context) else return 0
  all = clause.wording.words
  if clause.act is not :same_as
      and all[start..end] is [word]
      and clause.wording.is_choice(start)
      and all.count(each => each == word) == 1 {
    return questions_in(all[max(start - 1, 0)..min(end + 1, all.size)])
  }

  questions_in(all[start..end])
}

fn questions_in(all: [Text]) -> Int {
  var count = 0
  for at in 0..all.size {
    if all[at..] is ["is" | "am" | "will" | "would", "it" | "that" | "i", ..] { count += 1 }
  }

  count
}

// "Changing my zoo vote" names the choice that's being left. In "Switching: unvote zoo, vote Lyme",
// the choice is Lyme.
fn is_leaving(all: Wording, clauses: [Clause], context: Context) -> Bool {
  if not all.words.any(is_change) { return false }
  clause = clauses.last_where(each => each.act is not :same_as) else return false
  (start, end) = clause.name_span(context) else return false
  all.before(clause.wording.start + start).find_last_set_word(is_change) is not none
    and clause.wording.words[end..] is ["vote", ..]
}

fn is_change(word: Str) -> Bool { word is "change" | "changing" | "switch" | "switching" }

const list_marks = ascii_set("/\\|,;+\n")

// "C Zoo" is short for Chester Zoo even if another choice is called C, but "C/Zoo" offers the two.
fn is_listing(phrase: Str, clauses: [Clause], found: [Request], context: Context) -> Bool {
  for at, request in found {
    :choose(choice) = request else continue
    clause = clauses[at]
    if not clause.wording.words.any(word => context.choices.is_rival(word, choice)) { continue }
    (start, end) = clause.name_span(context) else continue
    name = clause.wording.words[start..end]
    parts = phrase.split_in(list_marks).map(part => words.split(part))
    return name.any(word => word is "and" | "or")
      or not parts.any(part => words.has_run(part, name))
  }

  false
}
