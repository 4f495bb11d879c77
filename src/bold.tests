// The post's bold phrases, or "broken".
fn found(post: Str) -> Text {
  bold = find(post)
  if bold.is_broken { "broken" } else { bold.phrases().join("|") }
}

test "bold is found amid chat" {
  expect found("No vote here") == ""
  expect found("I [b]really[/b] fancy [B]the\nzoo[/B][b] [/b]") == "really|the\nzoo"
  expect found("[b]Ly[color=red]me[/color] [b]Park[/b][/b]") == "Lyme Park"
}

test "quoted, struck-out and code text is left out" {
  tag = each("quote", "s", "strike", "del", "code", "noparse")
  expect found("[{tag}][b]Zoo[/b][/{tag}] [b]Lyme[/b]") == "Lyme"
  expect found("[b][{tag}]Zoo[/{tag}][/b]") == ""
  expect found("[b]Vote[{tag}]Zoo[/{tag}]Lyme[/b]") == "Vote Lyme"
  expect found("[{tag}][{tag}][b]Zoo[/b][/{tag}][b]Hall[/b][/{tag}][b]Lyme[/b]") == "Lyme"
}

test "tags that don't pair up are harmless if they leave no doubt" {
  expect found("[b][s]Zoo[/b][/s] [b]Lyme[/b]") == "Lyme"
  expect found("[quote][b]Zoo[/quote] no, [b]Lyme[/b]") == "Lyme"
  expect found("[b]Lyme[/b] [quote]and so on") == "Lyme"
  expect found("and so on[/quote] [b]Lyme[/b][/b]") == "Lyme"
  expect found("[b][/b][/b] [b]Lyme[/b]") == "Lyme"
}

test "tags that leave doubt about a vote are broken" {
  expect found("[b]Zoo") == "broken"
  expect found("[b]Zoo[b]") == "broken"
  expect found("Zoo[/b]") == "broken"
  expect found("[quote]Which? [b]Zoo[/b]") == "broken"
  expect found("[s]Lyme [b]Zoo[/b]") == "broken"
  expect found("[code]Lyme [b]Zoo[/b]") == "broken"
  expect found("[code]Lyme[/noparse] [b]Zoo[/b]") == "broken"
  expect found("Ann said [b]Zoo[/b][/quote] Not me") == "broken"
}

test "a stray tag is just as doubtful if the bold overlaps a strikeout" {
  expect found("[b]Zoo [s]or not[s] or Lyme[/b]") == "broken"
  expect found("[b][s]Lyme[s] Zoo[/b]") == "broken"
  expect found("Ann said [s][b]Lyme[/s] Zoo[/b][/quote]") == "broken"
  expect found("[s][b]Lyme[/s][/b] Zoo[/b]") == "broken"
}

const first_half = "[quote][s]It's shut.[/quote]"
const second_half = "[quote]So is the cafe.[/s][/quote]"

test "bold is broken while a strikeout from a quotation is open" {
  expect found("{first_half} [b]Lyme[/b] {each(second_half, "[/s]")}") == "broken"
  expect found("[b]Zoo {first_half} or Lyme {second_half}[/b]") == "broken"
  expect found("{first_half} [s]Zoo[/s] [b]Lyme[/b] {second_half}") == "broken"
  expect found("{first_half} [s][b]Zoo[/b][/s] {second_half} [b]Lyme[/b]") == "broken"
  expect found("[s]{first_half} [b]Zoo[/b] {second_half}[/s] [b]Lyme[/b]") == "broken"
  expect found("[s]{first_half}[/s] [b]Lyme[/b] [s]{second_half}[/s]") == "broken"
}

test "a strikeout from a quotation is harmless to bold before it, after it, quoted or in code" {
  between = each("Shame.", "[quote][b]Zoo[/b][/quote]", "[code][b]Zoo[/b][/code]", "[s]Zoo[/s]")
  halves = "{first_half} {between} {second_half}"
  expect found("[b]Lyme[/b] {halves}") == "Lyme"
  expect found("{halves} [s][b]Zoo[/b][/s] [b]Lyme[/b]") == "Lyme"
  expect found("[s]{halves} [b]Zoo[/b][/s] [b]Lyme[/b]") == "Lyme"
  expect found("[b]Lyme[/b] {first_half} Shame.") == "Lyme"
}

test "a tag that's shown as code doesn't end a quotation or start a strikeout" {
  expect found("[quote][code][/quote][/code] [b]Zoo[/b] [code][quote][/code][/quote]") == ""
  expect found("Put [code][s][/code] first, [b]Zoo[/b], and [code][/s][/code] last") == "Zoo"
  expect found("Use [noparse][quote][/noparse] to reply. [b]Zoo[/b]") == "Zoo"
}

test "bold is broken where a quoted tag ends the author's own strikeout or code" {
  tag = each("s", "code", "noparse")
  (ending, beginning) = ("[quote]x[/{tag}][/quote]", "[quote][{tag}]y[/quote]")
  expect found("[{tag}]no {ending} [b]Lyme[/b] {each("", "{beginning} [/{tag}]")}") == "broken"
  expect found("[b]Zoo[/b] [s]no [quote]x[/s][/quote] Lyme [quote][s]y[/quote][/s]") == "Zoo"
}

test "quoted code is harmless unless it covers bold between the quotations" {
  harmless = each(
    "[quote][code][quote]x[/quote] [b]Lyme[/b][/code][/quote]",
    "[quote][code][quote] [b]Lyme[/b][/code][/quote]",
    "[quote][code][/quote][/code] [b]Lyme[/b][/quote]",
    "[quote][code]a[/quote] Shame. [quote][b]Lyme[/b][/code][/quote]",
    "[code][quote][/code] and [noparse][/quote][/noparse]",
  )
  expect found("{harmless} [b]Zoo[/b]") == "Zoo"
  expect found("{harmless} [quote][code]a[/quote] [b]Zoo[/b] [quote]b[/code][/quote]") == "broken"
}

// A post whose tags all pair up, as a tree. Those that are only shown, in [noparse], needn't.
type Markup = word(u8) | tagged(Tag, List<Markup>) | shown(List<LoneTag>)
data LoneTag { tag: Tag, is_closing: Bool }

table tag_name(tag: Tag) -> Str {
  :bold   => "b"
  :quote  => "quote"
  :strike => "s"
  :code   => "code"
}

fn LoneTag.written(self) -> Text { "[{if @is_closing { "/" } else { "" }}{tag_name(@tag)}]" }

fn written(parts: [Markup], is_in_code: Bool = false) -> Text {
  parts
    .map(part => match part {
      :word(number) => " w{number} "
      :tagged(tag, inner) =>
        "[{tag_name(tag)}]{written(inner, is_in_code or tag is :code)}[/{tag_name(tag)}]"
      :shown(lone) => {
        // In [code], the [noparse] is itself only shown, so a lone [code] would be unpaired.
        shown = lone.filter(each => not (is_in_code and each.tag is :code))
        "[noparse]{shown.map(each => each.written()).join("Zoo")}[/noparse]"
      }
    })
    .join("")
}

fn bold_words(parts: [Markup], is_bold: Bool) -> List<Text> {
  var all = List<Text>()
  for part in parts {
    match part {
      :word(number) => if is_bold { all.push("w{number}") }
      :tagged(:bold, inner) => all.append(bold_words(inner, true))
      :tagged(_, _) | :shown(_) => {}
    }
  }

  all
}

// Inside a quotation or other code, just one of a quotation's tags is shown. That leaves doubt
// about which code tags are quoted.
fn shows_half_a_quotation(parts: [Markup], is_quoted: Bool = false) -> Bool {
  parts.any(part => match part {
    :word(_) => false
    :tagged(tag, inner) => shows_half_a_quotation(inner, is_quoted or tag is :quote | :code)
    :shown(lone) => is_quoted and has_unpaired_quote(lone)
  })
}

fn has_unpaired_quote(lone: [LoneTag]) -> Bool {
  var open = 0
  for each in lone.filter(one => one.tag is :quote) {
    open += if each.is_closing { -1 } else { 1 }
    if open < 0 { return true }
  }

  open > 0
}

test "a well-formed post gives all of its own bold words, and no others" (
  parts: List<Markup>,
  is_bold: Bool,
) {
  post = written(parts)
  bold = find(if is_bold { "[b]{post}[/b]" } else { post })
  expect not bold.is_broken or shows_half_a_quotation(parts)
  expect bold.phrases().join(" ").words().list().join(" ") == bold_words(parts, is_bold).join(" ")
}

table Bit | text: Str {
  word    | "Zoo"
  mark    | "?"
  struck  | "[s]Lyme[/s]"
}

// Ways to write what lies between two bits of bold, and the plainest that looks the same.
table Seam | written: Str          | plain: Str {
  unbroken | ""                    | ""
  space    | " "                   | " "
  touching | "[/b][b]"             | ""
  spaced   | "[/b] [b]"            | " "
  hard     | "[/b]\u{a0}[strong]"  | "\u{a0}"
  nested   | "[b][/b]"             | ""
  coloured | " [/b][color=red][b]" | " "
  italic   | "[/b][i] [/i][b]"     | " "
}

test "bold that looks unbroken is one phrase, however its tags divide it" (
  bits: List<(Bit, Seam)>,
) {
  divided = bits.map(((bit, seam)) => "{bit.text}{seam.written}").join("")
  whole = bits.map(((bit, seam)) => "{bit.text}{seam.plain}").join("")
  expect find("[b]{divided}[/b]").phrases().size <= 1
  expect find("[b]{divided}[/b]") == find("[b]{whole}[/b]")
}

test "anything that shows between two stretches of bold keeps them apart" {
  between = each(", ", " or ", "\n", " \n  ", "[s][/s]", " [quote][b]Hall[/b][/quote] ")
  expect found("[b]Zoo[/b]{between}[b]Lyme[/b]") == "Zoo|Lyme"
}

// A reply whose own tags pair up. Its quotations were cut anywhere, so theirs needn't.
type Reply = vote(u8) | quoted(Cut) | struck(List<Reply>) | code(List<Reply>)

table Cut     | text: Str                                  | is_whole: Bool {
  start       | "[s]It's shut."                            | false
  end         | "So is the cafe.[/s]"                      | false
  whole       | "[s][b]Zoo[/b][/s]"                        | true
  between     | "shut.[/s] Try [s][b]the"                  | false
  nested      | "[quote][del]It's shut.[/quote]"           | false
  code_start  | "[code]It's shut."                         | false
  code_end    | "So is the cafe.[/code]"                   | false
  other_start | "[noparse]It's shut."                      | false
  other_end   | "So is the cafe.[/noparse]"                | false
  inner_start | "[quote][code]It's shut.[/quote]"          | false
  inner_end   | "[quote]So is the cafe.[/code][/quote]"    | false
  code_shown  | "[code][quote]x[/quote] [b]Zoo[/b][/code]" | true
}

fn reply_text(parts: [Reply]) -> Text {
  parts
    .map(part => match part {
      :vote(number) => "[b]w{number}[/b],"
      :quoted(cut) => "[quote]{cut.text}[/quote]"
      :struck(inner) => "[s]{reply_text(inner)}[/s]"
      :code(inner) => "[code]{reply_text(inner)}[/code]"
    })
    .join("")
}

fn has_only_whole_quotations(parts: [Reply]) -> Bool {
  parts.all(part => match part {
    :vote(_) => true
    :quoted(cut) => cut.is_whole
    :struck(inner) | :code(inner) => has_only_whole_quotations(inner)
  })
}

// The reply gives just the votes that its own tags leave standing. Only a cut quotation excuses it.
fn check_reply(parts: [Reply]) {
  post = reply_text(parts)
  bold = find(post)
  if bold.is_broken and not has_only_whole_quotations(parts) { return }

  own = parts.filter_map(part => if part is :vote(number) { some("w{number}") } else { none })
  expect (post, bold.is_broken, bold.phrases().filter(each => each.starts_with("w")))
    == (post, false, own)
}

test "whatever its quotations hold, a reply has just its own bold or is broken" (
  parts: List<Reply>,
) {
  check_reply(parts)
}

test "no four quotations around a vote can hide it, or uncover it, without breaking the post" {
  (first, last) = (Reply.quoted(each(Cut.all)), Reply.quoted(each(Cut.all)))
  for above in Cut.all {
    for below in Cut.all {
      middle: List<Reply> = [:quoted(above), :vote(1), :quoted(below)]
      check_reply([first] + middle + [last])
      check_reply([first, :struck(middle), last])
      check_reply([first, :code(middle), last])
    }
  }
}

// Each bold phrase, after the name of the quotation that it's under.
fn placed(post: Str) -> Text {
  find(post).passages
    .flat_map(passage => passage.phrases.map(phrase => "{passage.under else "top"}: {phrase}"))
    .join("|")
}

const from_ann = "[quote=Ann][b]Zoo[/b][/quote]"
const from_bob = "[quote=Bob][b]Lyme[/b][/quote]"

test "bold is under the nearest quotation above it" {
  expect placed("[b]a[/b] {from_ann} Well, [b]b[/b], [b]c[/b] {from_bob} [b]d[/b] {from_ann}")
    == "top: a|Ann: b|Ann: c|Bob: d"
  expect placed("{from_ann} Too dear. {from_bob} [b]a[/b]") == "Bob: a"
}

test "a quotation inside another, or in code, has no bold under it" {
  expect placed("[quote=Ann]{from_bob} No.[/quote] [b]a[/b]") == "Ann: a"
  expect placed("[quote]{from_bob}[/quote] [b]a[/b]") == ": a"
  expect placed("{from_ann} [code]{from_bob}[/code] [b]a[/b]") == "Ann: a"
}

test "a quotation that's nameless, struck out or never opened doesn't pass on the name before it" {
  nearest = each("[quote]Lyme[/quote]", "[s]{from_bob}[/s]", "Lyme[/quote]")
  expect placed("{from_ann} {nearest} [b]a[/b]") == ": a"
}

test "bold that runs across a quotation is where its first word is" {
  expect placed("[b]+1 {from_ann}[/b]") == "top: +1"
  expect placed("[b]{from_ann} +1 {from_bob}![/b]") == "Ann: +1 !"
  expect placed("{from_ann} [b]* {from_bob} +1[/b]") == "Bob: *  +1"
}
