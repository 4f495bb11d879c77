test tokenize {
  ""                         => []
  "Go [b]Zoo[/b]!"           => [:text("Go "), :open(:bold), :text("Zoo"), :close(:bold), :text("!")]
  "[B][/STRONG]"             => [:open(:bold), :close(:bold)]
  "[s][strike][/del]"        => [:open(:strike), :open(:strike), :close(:strike)]
  "[b:1x9f][/b:1x9f]"        => [:open(:bold), :close(:bold)]
  "[color=red]é[/color][i]à" => [:text("é"), :text("à")]
  "[[b]]"                    => [:text("["), :open(:bold), :text("]")]
}

test "every name for a tag opens and closes it, in either case" {
  (name, tag) = each(
    ("b", Tag.bold),
    ("strong", Tag.bold),
    ("quote", Tag.quote),
    ("s", Tag.strike),
    ("strike", Tag.strike),
    ("del", Tag.strike),
    ("code", Tag.code),
    ("noparse", Tag.code),
  )
  expect tokenize("[{name}][/{name.upper_ascii()}]") == [:open(tag), :close(tag)]
  named: List<Token> = if tag is :quote { [:name("1")] } else { [] }
  expect tokenize("[{name}=1][/{name} ]") == named + [:open(tag), :close(tag)]
}

test "every decoration is dropped" {
  names = "i em u color colour size font highlight sub sup url center centre left right spoiler"
  for name in "{names} user mention".words() {
    expect tokenize("[{name}]a[/{name}][{name}=1]b") == [:text("a"), :text("b")]
  }
}

test "a quotation's tag gives a name, bare or in double quotation marks" {
  (opening, name) = each(
    ("[quote=Ann Lee]", "Ann Lee"),
    (`[QUOTE="Ann Lee"]`, "Ann Lee"),
    ("[quote= Seán O'Neill ]", "Seán O'Neill"),
    (`[quote= "Ann; Lee" ]`, "Ann; Lee"),
    (`[quote="Ann [admin]"]`, "Ann [admin]"),
  )
  tokens = tokenize("{opening}[b]")
  expect tokens.first_items(2) == [:name(name), :open(:quote)] and tokens.last() == :open(:bold)
  expect tokenize("[/quote=Ann]") == [:close(:quote)]
}

test "a quotation in any other form opens with no name" {
  opening = each(
    "[quote]",
    "[quote=]",
    "[QUOTE=Ann;12]",
    "[quote author=Ann post=3]",
    "[quote='Ann']",
    `[quote="Ann" post_id=3]`,
    `[quote="Ann]`,
    `[quote=Ann"]`,
    "[quote=Ann [admin]]",
    "[quote=Ann ",
    "[quote:1x9f=Ann]",
    "[quote\tname=Ann]",
    "[quote\n  name=Ann]",
  )
  tokens = tokenize("{opening}[b]")
  expect tokens.first() == :open(:quote) and tokens.last() == :open(:bold)
}

test "other brackets are text" {
  text = each(
    "[sic]",
    "[]",
    "[/]",
    "[",
    "]",
    "[b",
    "[b and b]",
    "[i think so]",
    "[quotes]",
    "[b2]",
    "[é]",
  )
  expect tokenize(text) == [:text(text)]
}

test "in code, a tag is only shown, unless it's bold or has the code's own name" {
  expect tokenize("[code][quote=Ann][/s][i][noparse][b][/code]") == [
    :open(:code),
    :shown_open(:quote),
    :shown_close(:strike),
    :shown_open(:code),
    :open(:bold),
    :close(:code),
  ]
}
