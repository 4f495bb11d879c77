// Writes the tally, in the forum's own tags.
part proofs/report

import printf
import unicode
import zone
import ./ballots { Doubt, Heading, Vote }
import ./count { Count, Sequel, Unclear }
import ./input { Mistake }
import ./poll { Poll }
import ./rulings { Refusal, Ruled }
import ./standings { Standing, standings }

const max_excerpt_size = 60  // in the characters that a reader sees

// Every "[" begins [b], [u], [/b] or [/u], so the text can't end a quotation that it's in.
spec fn is_inert(text: [u8]) -> Bool {
  every at in 0..text.size {
    text[at] != '['
      or is_style(text, at + 1)
      or (text.get(at + 1) == '/' and is_style(text, at + 2))
  }
}

spec fn is_style(text: [u8], at: Int) -> Bool {
  text.get(at) is some('b' | 'u') and text.get(at + 1) == ']'
}

// The whole tally is a quotation, so that its bold lines don't vote once it's posted in the thread.
// `unruled` is the count that the same thread gives with no rulings.
pub fn tally(poll: Poll, count: Count, unruled: Count) -> Text {
  claim result.starts_with("[quote]\n") and result.ends_with("\n[/quote]\n")
  claim result.size >= 18 and is_inert(result.bytes[8..result.size - 10])

  ranked = standings(count.ballots, poll.choices)
  sections = [
    introduction(poll, count),
    ranked.map(standing => standing_lines(standing, count)).join("\n"),
    verdict(ranked),
    section("Organiser's rulings", ruling_lines(poll, count, unruled)),
    section("Withdrawn", withdrawals(count)),
    section("Unclear votes", count.unclear.map(unclear => unclear_line(unclear, count)).join("\n")),
    section(
      "After the deadline",
      count.late.map(post => credit(post.author, post.number)).join(", "),
    ),
    section(
      "Other bold text, not read as votes",
      count.emphasis.map(each => "{excerpt(each.phrase)} (#{each.post})").join(", "),
    ),
  ]

  // The prover needs the standings, the late posts and the other bold text pointed out.
  prove is_inert(sections[1]) and is_inert(sections[6]) and is_inert(sections[7])
  body = sections.filter(text => not text.is_empty()).join("\n\n")
  prove is_inert(body)
  "[quote]\n{body}\n[/quote]\n"
}

fn introduction(poll: Poll, count: Count) -> Text {
  claim is_inert(result)

  deadline = zone.format("%A %-d %B %Y at %H:%M", poll.deadline)
  extent = if count.last_post is some(number) {
    "Counted up to post #{number}."
  } else {
    "No posts to count."
  }

  "[b]{plain(poll.title)}[/b]\nDeadline: {plain(deadline)}. {extent}"
}

fn standing_lines(standing: Standing, count: Count) -> Text {
  claim is_inert(result)

  line = "[b]{plain(standing.choice)}: {standing.votes.size.with_noun("vote", "votes")}[/b]"
  if standing.votes.is_empty() {
    line
  } else {
    "{line} - {standing.votes.map(vote => supporter(vote, count)).join(", ")}"
  }
}

fn supporter(vote: Vote, count: Count) -> Text {
  claim is_inert(result)

  copying = if vote.copied_from is some(other) { ", same as {plain(other)}" } else { "" }
  credit(vote.member, vote.post, "{copying}{ruled_mark(vote.post, count)}")
}

fn ruled_mark(post: Int, count: Count) -> Str {
  if count.is_ruled(post) { ", ruled" } else { "" }
}

fn verdict(ranked: [Standing]) -> Text {
  claim is_inert(result)

  total = ranked.sum(standing => standing.votes.size)
  if total == 0 { return "Nobody has a live vote." }

  most = ranked[0].votes.size
  leaders = ranked.filter(standing => standing.votes.size == most).map(standing => standing.choice)
  share = "{most.with_commas()} of {total.with_noun("vote", "votes")}"
  if leaders is [leader] { return "In the lead: {plain(leader)}, with {share}." }
  "Tied: {series(leaders, "and")}, each with {share}."
}

fn ruling_lines(poll: Poll, count: Count, unruled: Count) -> Text {
  claim is_inert(result)

  if count.ruled.is_empty() { return "" }

  lines = count.ruled.map(ruled => ruling_line(ruled, count)).join("\n")
  "{lines}\nWithout these rulings: \"{verdict(standings(unruled.ballots, poll.choices))}\""
}

fn ruling_line(ruled: Ruled, count: Count) -> Text {
  claim is_inert(result)

  effect = match ruled.effect {
    :voted(choice) => "counted for {plain(choice)}"
    :withdrew => "counted as a withdrawal"
    :ignored => "ignored"
  }

  note = if ruled.note is some(text) { " ({plain(text)})" } else { "" }
  line = "{post_with_excerpts(ruled.post, ruled.phrases)}: {effect}{note}."
  sequel = count.sequel(ruled.post)
  if ruled.effect is :ignored or sequel is :voted_since(_) | :withdrew_since(_) {
    "{line} {ending(sequel)}"
  } else {
    line
  }
}

fn withdrawals(count: Count) -> Text {
  claim is_inert(result)

  in_order = count.withdrawals.entry_list().sorted_by(entry => entry.value)
  in_order.map(entry => credit(entry.key, entry.value, ruled_mark(entry.value, count))).join(", ")
}

fn unclear_line(unclear: Unclear, count: Count) -> Text {
  claim is_inert(result)

  start = post_with_excerpts(unclear.post, unclear.phrases)
  "{start}: {reason(unclear.doubt)}. {ending(count.sequel(unclear.post))}"
}

fn post_with_excerpts(post: Heading, phrases: [Text]) -> Text {
  claim is_inert(result)

  written = phrases.map(phrase => " {excerpt(phrase)}").join(",")
  "{credit(post.author, post.number)}{written}"
}

fn ending(sequel: Sequel) -> Text {
  claim is_inert(result)

  match sequel {
    :stands(vote) => "The vote for {plain(vote.choice)} in #{vote.post} stands."
    :no_vote => "No vote is counted."
    :voted_since(number) => "Has since voted in #{number}."
    :withdrew_since(number) => "Has since withdrawn in #{number}."
  }
}

fn reason(doubt: Doubt) -> Text {
  claim is_inert(result)

  match doubt {
    :ambiguous(names) => "could mean {series(names, "or")}"
    :not_understood => "doesn't plainly name one choice"
    :unknown_member => "doesn't name another member"
    :no_vote_to_copy(member) => "{plain(member)} had no vote to copy"
    :not_their_vote(choice) => "had no vote for {plain(choice)} to withdraw"
    :conflicting => "asks for different things"
    :broken_tags => "the post's tags don't pair up"
  }
}

// What the organiser is told in place of a tally.
pub fn mistake(refusal: Refusal) -> Mistake {
  ruling = refusal.ruling
  problem = match refusal.flaw {
    :no_such_post => "isn't in the thread"
    :written_by(member) => "is by {member}, and \"{ruling.name}\" isn't an account of theirs"
    :late => "came after the deadline, so it can't be counted"
    :unclear(doubt) => "can't be counted with these words: {reason(doubt)}"
  }

  Mistake { line: ruling.line, message: "post #{ruling.post} {problem}" }
}

fn section(title: Str, body: Str) -> Text {
  claim if is_inert(title) and is_inert(body) { is_inert(result) }

  if body.is_empty() { "" } else { "[u]{title}[/u]\n{body}" }
}

fn credit(member: Str, post: Int, marks: Str = "") -> Text { "{plain(member)} (#{post}{marks})" }

// Joins two or more names, as in "A, B or C".
fn series(names: [Text], conjunction: Str) -> Text {
  require names.size >= 2

  last = names.size - 1
  plain("{names[..last].join(", ")} {conjunction} {names[last]}")
}

fn excerpt(phrase: Str) -> Text {
  claim is_inert(result)

  whole = plain(phrase)
  start = unicode.first_graphemes(whole, max_excerpt_size)
  if start.size < whole.size { "\"{start}…\"" } else { "\"{whole}\"" }
}

// Other people's text, on one line, with nothing that the forum or a terminal would act on.
fn plain(text: Str) -> Text {
  claim not result.bytes.has('[')

  printf.replace_control_chars(unicode.words(text).join(" ")).replace("[", "(").replace("]", ")")
}
