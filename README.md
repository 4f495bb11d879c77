# votes

This is a command for a club that picks its outings in a forum thread, where members put their votes
in bold amid ordinary chat. It reads the thread, and prints a tally that's ready to post there. It
follows nicknames, abbreviations, withdrawals, changes of mind and "same as" up to a deadline, and
lists the posts that it can't make out. If it misreads one, the organiser can rule on it, and the
tally shows that she has.

## Counting a thread
Describe the poll in one file, and copy the thread into another. Then build the program, and give it
the two files. These commands count the example, from the project's top folder:

    stet build
    tmp/main example/poll.txt example/thread.txt

They print this tally, which gives each choice with its supporters and their post numbers:

    [quote]
    [b]March outing[/b]
    Deadline: Friday 12 March 2027 at 20:00. Counted up to post #10.

    [b]Lyme Park: 3 votes[/b] - Tom (#4, same as Margaret Okafor), Siobhan (#5), Aisha (#10)
    [b]Chester Zoo: 2 votes[/b] - Margaret Okafor (#6), Colin (#8)
    [b]Science and Industry Museum: 1 vote[/b] - Priya (#3)
    [b]Tatton Park: 0 votes[/b]

    In the lead: Lyme Park, with 3 of 6 votes.

    [u]Withdrawn[/u]
    Dave Jones (#9)

    [u]Unclear votes[/u]
    Priya (#7) "the park": could mean Lyme Park or Tatton Park. The vote for Science and Industry Museum in #3 stands.

    [u]After the deadline[/u]
    Tom (#11)

    [u]Other bold text, not read as votes[/u]
    "poured" (#3)
    [/quote]

With no second file, the program reads the thread from standard input. It exits with 1 for a mistake
in a file, which it names by line, with 2 for a wrong argument or a file that can't be read, and
with 3 if the tally can't be written.

## The two files
Both files are UTF-8 text. The poll needs a deadline and at least one choice. Nicknames go after
`=`, and a line that starts with `#` is a comment. Anyone who posts is a member, so members only
need listing if they have nicknames or other accounts.

    title: March outing
    deadline: 2027-03-12 20:00
    choice: Chester Zoo
    choice: Lyme Park = Pemberley
    member: Margaret Okafor = Mags, Peggy, @mags1952

List members by their account names. A plain nickname serves only in "same as", so an author called
Peggy is someone else. One with a leading `@` is also a second account: posts from mags1952 are
Margaret's, and she still has just one vote.

In the thread, each post is a heading at the left margin, with its text indented below it. The
indent stops a member from forging a heading. Post numbers have to rise. Write the times and the
deadline as the forum's clock shows them.

    #1 Margaret Okafor, 2027-03-01 09:15
      I'll start us off: [b]Lyme[/b].

    #2 Tom, 2027-03-02 18:21
      [s][b]Zoo[/b][/s] [b]Same as Mags[/b]

## How members vote
| In bold | Means |
|-|-|
| `Lyme Park`, `Pemberley`, `I vote for Lyme, please` | a vote, which replaces any earlier one |
| `zoo`, `Ches. Zoo`, `CZ` | the same, if the words, beginnings or initials fit just one choice |
| `same as Mags` | the choice that she has at that moment |
| `+1`, `+ 1`, `same`, `same here`, `me too`, under a quotation | "same as" the member who is quoted |
| `unvote`, `I withdraw my vote`, `count me out` | no vote |
| `Zoo?`, `not the zoo`, `zoo or Lyme` | unclear, so the earlier vote stands |
| `Is it the zoo`, `Changing my zoo vote` | unclear too |
| `Unvote, +1`, under a quotation | unclear, since it may be agreeing or taking a "+1" back |

A `+1` goes with the nearest quotation above it in the post, even if chat comes between. This is
listed as `Tom (#2, same as Ann Lee)`:

    #2 Tom, 2027-03-02 18:21
      [quote=Ann Lee][b]Chester Zoo[/b][/quote]
      [b]+1[/b]

Nothing inside `[quote]`, `[s]` or `[code]` votes. If such a tag in a quotation covers or uncovers
the member's own bold, the post is unclear. The program doesn't guess at misspellings, but it lists
other bold text at the end of the tally, so that you can spot a misspelled vote. Add the spelling as
a nickname, and count again. [NOTES.md](NOTES.md) has the finer rules.

## Rulings
The example's tally has an unclear post:

    Priya (#7) "the park": could mean Lyme Park or Tatton Park. The vote for Science and Industry Museum in #3 stands.

If you know what she meant, copy the post's number and her name into a `count:` line, anywhere in
the poll, and count again. Use `ignore:` for a post whose bold wasn't meant as a vote. Anything
after the first `;` is a note.

    count: #7 Priya = Tatton; she told me on Sunday
    ignore: #8 Colin; he was only joking

`count:` reads the post as if the words after `=` were its one bold phrase, so they may vote,
withdraw or say "same as". `ignore:` reads it as having no bold, so any earlier vote stands. Either
replaces whatever the post holds, even a clear vote or broken tags, and the member's later vote or
withdrawal still wins.

Priya is now listed for Tatton Park as `Priya (#7, ruled)`, and this follows the verdict:

    [u]Organiser's rulings[/u]
    Priya (#7) "the park": counted for Tatton Park (she told me on Sunday).
    Colin (#8) "Ches. Zoo": ignored (he was only joking). No vote is counted.
    Without these rulings: "In the lead: Lyme Park, with 3 of 6 votes."

A ruling is a mistake in the poll, and there's no tally, in these cases:
- It's malformed, it's the second on its post, or the post isn't in the thread.
- The name isn't an account of the member who wrote the post. Their listed name or an `@` account
  will do (`mags1952`, without the `@`), but a plain nickname won't.
- It's a `count:` on a post after the deadline.
- Its words wouldn't be a clear vote or withdrawal at that point in the thread.

Look at the unclear votes again after a ruling. A later "unvote zoo" or "same as" is judged by the
ruled votes, so it may now need a ruling too.

## Limits
**Some posts are miscounted without a warning,** so read the thread beside the tally. A ruling can
put any of these right.
- Chat outside the bold is never read, so `not [b]Zoo[/b]`, `[b]Unvote[/b]: [b]Zoo[/b]` and
  `[b]Park[/b]ing` all vote.
- Bold that was only emphasis counts if it fits. A bold "PS" votes for Peak Safari, and a bold
  "withdrawn" in chat withdraws.
- "I'd prefer that to the zoo" votes for the zoo, and a question without a question mark may too.
- "Same as" can hit a stranger: "John's" finds Sue Johnson, and "#2" finds dave_2.
- The quoted words are never read, so a `+1` copies the member's vote as it then stands. If Ann has
  changed her mind since the post that Tom quotes, he gets her new choice, and he gets her vote even
  if he only quoted her chat.
- Only `[quote]`, `[s]`, `[strike]` and `[del]` quote or strike out, with `[code]` and `[noparse]`
  for code. Bold in quotation marks, after `>`, between `~~` or in any other tag still votes.
- A mistyped tag after good bold can go unnoticed. So can quotations that end and restart the
  author's own code.

**Some good votes are listed and not counted.**
- The program doesn't understand "Same as Will" for William, "M.O.S.I." for MOSI, or "Unvote zoo,
  vote Whodunnit? Night".
- For a `+1`, the tag has to be like `[quote=Ann Lee]` or `[quote="Ann Lee"]`. With no name, or in
  another form such as `[quote=Ann Lee;12]`, the post is unclear.

**Take care when you write the two files.**
- A heading that's indented is text of the post above it. A comment after a choice is part of its
  name, and a comma splits an `@` account in two.
- A word that's a choice's whole name or nickname is read as that choice, even in chat. So with a
  choice called A, a bold "what a day" is unclear, and with one called AM, so is "I am for PM".
- That isn't so of a word that's only part of a name. Give `Option A` the nickname `A`, or "A and B"
  votes for Option B.
- Nor is it so of the word "I". If a choice is called I, "I" votes for it, but "I and B" votes for
  B, and "Unvote, vote I" only withdraws. It's best to skip that letter.

## What's proved, and what's tested
The program splits each post into tags and text, reads its bold as requests (votes, withdrawals and
"same as"), counts those, and writes the tally. The counting is proved. Most of the reading and the
writing is only tested, so a misread post can still be miscounted. The proofs cover every run that
ends without a panic. Here is how far they go at each step.

**Reading the files.** Files that are accepted are proved to give choices with different names, and
posts whose numbers rise. The rest is only tested, including that a file with a repeat is refused,
what `@` means, and that no account is listed for two members.

**Finding the author.** A post from a listed account is proved to go to a member whom it's listed
for, and any other post to a member of the account's own name, whatever the plain nicknames are.
Which spellings are the same account, and that an unlisted account stays one member, is only tested.

**Finding the bold.** Once a post is split into tags and text, it's proved that the words inside a
quotation, a strikeout or code never change the tally, however the tags nest, overlap or fail to
close. That proof doesn't cover whether a ruling is refused, and it's only about words: a quoted tag
can make a post unclear, and the name in a quotation's tag decides whom a "+1" copies. It's also
proved that a post's tags are found to be broken if quoted strikeout tags cover bold that the author
didn't strike out, or uncover bold that they did. Finding the same of code tags, or of a strikeout
whose tags they hide, is only tested. So are recognizing tags, collecting the bold text, noticing
stray tags, and listing a post whose tags are broken.

**Reading the bold.** What a phrase or an abbreviation means is only tested, such as that a refusal,
a question or an offer of two choices isn't a vote. So is whom "same as" means, and that all of a
post's phrases are read. A little more is proved under a quotation. A post with "+1", "same", "same
here" or "me too" there counts as a vote or is among the unclear posts, if it's in time and isn't
ruled on. A phrase that would only withdraw, and then has a "+1", is unclear. Any other phrase,
taken alone, means the same there as anywhere else. Which quotation a "+1" is under, and that it
copies the member whom the tag names, is only tested.

**Counting.** Once the posts are read as requests, all of this is proved for a whole thread:
- A post takes effect just when it's in time and clear: each of its requests can be met, and
  whatever follows a vote is a vote for the same choice. Any other post changes no vote.
- Each member ends with what they asked for in their latest post that took effect. "Same as" gives
  the other member's choice at that moment, and no post changes anyone's vote but its author's.
- Nobody has two live votes. The standings have every choice, most votes first, and count each live
  vote once.
- The lists have exactly the unclear posts, the late posts that asked for something, and the members
  whose latest post that took effect was a withdrawal.
- What's noted for an unclear or ruled post is true: that the earlier vote stands, that no vote is
  counted, or that the member has since voted or withdrawn.

**Applying rulings.** Each ruling that's accepted is proved to be on a post in the thread, and to
name an account of its author. The list of rulings has every ruled post and no other, in post order,
with its note and what it really came to. A counted post is always clear and in time, an ignored one
asks for nothing, and any other asks for just what it would with no rulings. The rules of counting
still hold, so a member whose last post is in time, isn't ruled on, and just names a choice or says
"unvote" ends that way, whatever the rulings are. It's only tested that a sound ruling is accepted
and read as its words say, and that the right reason is given for refusing one.

**Writing the tally.** The text is proved to be one `[quote]` with no tags inside but `[b]` and
`[u]`, whatever the title, the names, the notes and the posts hold. The rest is only tested: that
posting it casts no vote, that it shows the numbers and lists above, and its wording, order,
excerpts, reasons, "ruled" marks, other bold text and verdicts, with and without the rulings.

Besides examples of each step, the tests compare the whole tally with a simple model's, on generated
threads and rulings (src/model.tests). A script counts 100,000 posts with no rulings, with one on
each, and with a "+1" in each. These commands run the proofs and the tests:

    stet prove --thorough
    stet test --thorough --scripts
