// The organiser's rulings on posts, as they're written in the poll.
import unicode

pub data Ruling {
  line: Int,  // in the poll file
  post: Int,
  name: Text,    // of the post's author, which catches a mistyped number
  words: Text?,  // what the post is counted as, or none if it's ignored
  note: Text?,
}

pub table Kind | example: Str {
  count        | "count: #7 Ann Lee = Zoo; a note"
  ignore       | "ignore: #7 Ann Lee; a note"
}

// Reads what follows "count:" or "ignore:".
pub fn parse(kind: Kind, entry: Str, line: Int) -> Ruling? {
  (body, after) = entry.cut(';')
  note = unless_blank(after)
  var subject = body, words: Text? = none
  if kind is :count {
    (before, written) = body.cut('=')
    subject = before
    words = try unless_blank(written)
  }

  parts = unicode.words(subject)
  [number, _, ..] = parts else return none
  post = try (try number.strip_prefix("#")).parse_digits(10)
  Ruling { line, post, name: parts[1..].join(" "), words, note }
}

fn unless_blank(text: Str?) -> Text? {
  trimmed = unicode.trim(try text)
  if trimmed.is_empty() { none } else { trimmed }
}
