test tokenize {
  ""                         => []
  "Go [b]Zoo[/b]!"           => [:text("Go "), :open(:bold), :text("Zoo"), :close(:bold), :text("!")]
  "[B][/STRONG]"             => [:open(:bold), :close(:bold)]
  "[s][strike][/del]"        => [:open(:strike), :open(:strike), :close(:strike)]
  "[b:1x9f][/b:1x9f]"        => [:open(:bold), :close(:bold)]
  "[color=red]é[/color][i]à" => [:text("é"), :text("à")]
  "[[b]]"                    => [:text("["), :open(:bold), :text("]")]
}

test "a quotation opens however its author is given" {
  opening = each(
    "[quote]",
    "[QUOTE=Ann;12]",
    "[quote author=Ann post=3]",
    `[quote="Ann [admin]"]`,
    "[quote=Ann ",
  )
  tokens = tokenize("{opening}[b]")
  expect tokens.first() == :open(:quote) and tokens.last() == :open(:bold)
}

test "other brackets are text" {
  text = each(
    "[sic]",
    "[]",
    "[/]",
    "[",
    "]",
    "[b",
    "[b and b]",
    "[i think so]",
    "[quotes]",
    "[b2]",
    "[é]",
  )
  expect tokenize(text) == [:text(text)]
}
