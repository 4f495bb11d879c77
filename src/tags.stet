// Splits a post into text and the bracket tags that matter to a vote.

pub type Tag = bold | quote | strike | code

pub type Token =
  | text(Str)
  | name(Str)  // whom a quotation is from, just before it opens
  | open(Tag)
  | close(Tag)
  | shown_open(Tag)  // These two are in code, so they're only shown.
  | shown_close(Tag)

const brackets = ascii_set("[]")
const bare_name_ends = ascii_set("[];\"")
const name_bytes = ascii_set_where(c => c.is_letter())

// These tags only change how text looks, so a vote reads the same without them.
const decorations: List<Text> = [
  "i", "em", "u", "color", "colour", "size", "font", "highlight", "sub", "sup", "url", "center",
  "centre", "left", "right", "spoiler", "user", "mention",
]

table tag_named(name: Str) -> Tag? {
  "b" or "strong"          => :bold
  "quote"                  => :quote
  "s" or "strike" or "del" => :strike
  "code" or "noparse"      => :code
  else                     => none
}

// A tag as it's written. `token` is none for a decoration.
data Written { size: Int, name: Text, token: Token? }

// The tag that began a stretch of code, and how many of that name are open.
data Code { name: Text = "", depth: Size = 0 }

// Whether the tag is only shown. Bold tags are let through, so that a vote that's lost in code
// which never closes can be reported.
fn Code.shows(self, tag: Written) -> Bool {
  @depth > 0 and tag.name != @name and tag.token is not some(:open(:bold) | :close(:bold))
}

fn Code.pass(edit self, tag: Written) {
  match tag.token {
    some(:open(:code)) => self = Code { name: tag.name, depth: @depth + 1 }
    some(:close(:code)) if @depth > 0 => @depth -= 1
    else => {}
  }
}

// Decorations are dropped. Brackets that aren't a known tag stay as text.
pub fn tokenize(post: Str) -> List<Token> {
  var tokens = List<Token>(), code = Code {}, text_start = 0, at = 0
  while post[at..].find('[') is some(offset) {
    start = at + offset
    at = start + 1
    tag = read_tag(post[at..]) else continue
    if text_start < start { tokens.push(:text(post[text_start..start])) }
    if code.shows(tag) {
      if tag.token is some(:open(kind)) { tokens.push(:shown_open(kind)) }
      if tag.token is some(:close(kind)) { tokens.push(:shown_close(kind)) }
    } else if tag.token is some(token) {
      code.pass(tag)
      if token is :open(:quote) and quoted_name(post[at + tag.name.size..]) is some(name) {
        tokens.push(:name(name))
      }

      tokens.push(token)
    }

    at += tag.size
    text_start = at
  }

  if text_start < post.size { tokens.push(:text(post[text_start..])) }

  tokens
}

// Reads what follows a "[".
fn read_tag(rest: Str) -> Written? {
  end = rest.find_in(brackets) else rest.size
  is_complete = rest[end..].starts_with("]")
  size = if is_complete { end + 1 } else { end }
  is_closing = rest.starts_with("/")
  inside = rest[..end].trim_prefix("/").trim_end()
  name_size = inside.skip(0, name_bytes)
  name = inside[..name_size].lower_ascii()
  attributes = inside[name_size..]

  // A quotation's attributes are free text, which may hold brackets, as in [quote="Ann [admin]"].
  // Missing one would let it vote, so it's recognized more loosely than the other tags.
  is_tag = if name == "quote" {
    attributes.get(0) is none | some('=' | ':' | ' ' | '\t' | '\n')
  } else {
    is_complete and attributes.get(0) is none | some('=' | ':')
  }

  if not is_tag { return none }
  if decorations.has(name) { return Written { size, name, token: none } }
  tag = try tag_named(name)
  Written { size, name, token: if is_closing { :close(tag) } else { :open(tag) } }
}

// Reads what follows "[quote", if the tag is like [quote=Ann Lee] or [quote="Ann Lee"].
fn quoted_name(attributes: Str) -> Str? {
  value = (try attributes.strip_prefix("=")).trim_start()
  if value.strip_prefix("\"") is some(inside) {
    (name, after) = inside.cut('"')
    return if (try after).trim_start().starts_with("]") { name } else { none }
  }

  end = try value.find_in(bare_name_ends)
  name = value[..end].trim_end()
  is_in_single_quotes = name.starts_with("'") and name.ends_with("'")
  if value[end] != ']' or name.is_empty() or is_in_single_quotes { none } else { name }
}
