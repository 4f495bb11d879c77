// The post's bold phrases, or "broken".
fn found(post: Str) -> Text {
  bold = find(post)
  if bold.is_broken { "broken" } else { bold.phrases.join("|") }
}

test "bold is found amid chat" {
  expect found("No vote here") == ""
  expect found("I [b]really[/b] fancy [B]the\nzoo[/B][b] [/b]") == "really|the\nzoo"
  expect found("[b]Ly[color=red]me[/color] [b]Park[/b][/b]") == "Lyme  Park"
}

test "quoted, struck-out and code text is left out" {
  tag = each("quote", "s", "strike", "del", "code")
  expect found("[{tag}][b]Zoo[/b][/{tag}] [b]Lyme[/b]") == "Lyme"
  expect found("[b][{tag}]Zoo[/{tag}][/b]") == ""
  expect found("[b]Vote[{tag}]Zoo[/{tag}]Lyme[/b]") == "Vote Lyme"
  expect found("[{tag}][{tag}][b]Zoo[/b][/{tag}][b]Hall[/b][/{tag}][b]Lyme[/b]") == "Lyme"
}

test "tags that don't pair up are harmless if they leave no doubt" {
  expect found("[b][s]Zoo[/b][/s] [b]Lyme[/b]") == "Lyme"
  expect found("[quote][b]Zoo[/quote] no, [b]Lyme[/b]") == "Lyme"
  expect found("[b]Lyme[/b] [quote]and so on") == "Lyme"
  expect found("and so on[/quote] [b]Lyme[/b][/b]") == "Lyme"
}

test "tags that leave doubt about a vote are broken" {
  expect found("[b]Zoo") == "broken"
  expect found("[b]Zoo[b]") == "broken"
  expect found("Zoo[/b]") == "broken"
  expect found("[quote]Which? [b]Zoo[/b]") == "broken"
  expect found("[s]Lyme [b]Zoo[/b]") == "broken"
  expect found("Ann said [b]Zoo[/b][/quote] Not me") == "broken"
}
