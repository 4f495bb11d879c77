# votes

Counts the bold votes in a forum thread, and prints a tally that's ready to post there. It follows
nicknames, abbreviations, withdrawals, changes of mind and "same as", up to a deadline. Where it
misreads a post, the organiser can rule on it, and the tally shows that she has.

    stet build
    tmp/main example/poll.txt example/thread.txt

That prints [example/tally.txt](example/tally.txt): each choice with its supporters and their post
numbers, and then any rulings, withdrawals, unclear votes and late ones. With no second file, the
thread is read from standard input. It exits with 1 for a mistake in a file, which it names by line,
with 2 for a wrong argument or a file that can't be read, and with 3 if the tally can't be written.

## The two files
Both are UTF-8. The poll needs a deadline and at least one choice. Nicknames go after `=`, and a
line that starts with `#` is a comment. Members only need listing if they have nicknames.

    title: March outing
    deadline: 2027-03-12 20:00
    choice: Chester Zoo
    choice: Lyme Park = Pemberley
    member: Margaret Okafor = Mags, Peggy, @mags1952

List members by their account names. A plain nickname serves only in "same as", so an author called
Peggy is someone else. One with a leading `@` is also a second account: posts from mags1952 are
Margaret's, and she still has just one vote.

In the thread, each post is a heading at the left margin, with its text indented below it. Post
numbers have to rise. Write the times and the deadline as the forum's clock shows them.

    #1 Margaret Okafor, 2027-03-01 09:15
      I'll start us off: [b]Lyme[/b].

    #2 Tom, 2027-03-02 18:21
      [s][b]Zoo[/b][/s] [b]Same as Mags[/b]

## How members vote
| In bold | Means |
|-|-|
| `Lyme Park`, `Pemberley`, `I vote for Lyme, please` | a vote, which replaces any earlier one |
| `zoo`, `Ches. Zoo`, `CZ` | the same, if the words, beginnings or initials fit just one choice |
| `same as Mags` | the choice that she has at that moment |
| `+1`, `+ 1`, `same`, `same here`, `me too`, under a quotation | "same as" the member who is quoted |
| `unvote`, `I withdraw my vote`, `count me out` | no vote |
| `Zoo?`, `not the zoo`, `zoo or Lyme` | unclear, so the earlier vote stands |
| `Is it the zoo`, `Changing my zoo vote` | unclear too |
| `Unvote, +1`, under a quotation | unclear, since it may be agreeing or taking a "+1" back |

A `+1` goes with the nearest quotation above it in the post, even if chat comes between. This is
listed as `Tom (#2, same as Ann Lee)`:

    #2 Tom, 2027-03-02 18:21
      [quote=Ann Lee][b]Chester Zoo[/b][/quote]
      [b]+1[/b]

Nothing inside `[quote]`, `[s]` or `[code]` votes. If such a tag in a quotation covers or uncovers
the member's own bold, the post is unclear. Other bold text is listed at the end of the tally, so
that a misspelled vote can be spotted. Add it as a nickname, and count again. [NOTES.md](NOTES.md)
has the finer rules.

## Rulings
The example's tally has an unclear post:

    Priya (#7) "the park": could mean Lyme Park or Tatton Park. The vote for Science and Industry Museum in #3 stands.

If you know what she meant, copy the post's number and her name into a `count:` line, anywhere in
the poll, and count again. Use `ignore:` for a post whose bold wasn't meant as a vote. Anything
after the first `;` is a note.

    count: #7 Priya = Tatton; she told me on Sunday
    ignore: #8 Colin; he was only joking

`count:` reads the post as if the words after `=` were its one bold phrase, so they may vote,
withdraw or say "same as". `ignore:` reads it as having no bold, so any earlier vote stands. Either
replaces whatever the post holds, and the member's later vote or withdrawal still wins.

Priya is now listed for Tatton Park as `Priya (#7, ruled)`, and this follows the verdict:

    [u]Organiser's rulings[/u]
    Priya (#7) "the park": counted for Tatton Park (she told me on Sunday).
    Colin (#8) "Ches. Zoo": ignored (he was only joking). No vote is counted.
    Without these rulings: "In the lead: Lyme Park, with 3 of 6 votes."

A ruling is a mistake in the poll, and there's no tally, if:
- it's malformed, it's the second on its post, or the post isn't in the thread
- the name isn't an account of the member who wrote the post. Their listed name or an `@` account
  will do (`mags1952`, without the `@`), but a plain nickname won't.
- it's a `count:` on a post after the deadline
- its words wouldn't be a clear vote or withdrawal at that point in the thread

Look at the unclear votes again after a ruling. A later "unvote zoo" or "same as" is judged by the
ruled votes, so it may now need a ruling too.

## Limits
- Chat outside the bold is never read, so `not [b]Zoo[/b]` votes.
- A bare abbreviation votes, even if it was only emphasis.
- A word that's a choice's whole name or nickname is read as that choice, even in chat. So with a
  choice called A, a bold "what a day" is unclear, and with one called AM, so is "I am for PM".
- The word "I" is the exception. If a choice is called I, "I" votes for it, but "I and B" votes for
  B, and "Unvote, vote I" only withdraws. It's best to skip that letter.
- That's only so of a whole name. Give `Option A` the nickname `A`, or "A and B" votes for Option B.
- Only the listed tags quote or strike out, so `>` and `~~` don't. They're `[quote]`, `[s]`,
  `[strike]` and `[del]`, with `[code]` and `[noparse]` for code.
- A question without a question mark may be read as a vote.
- For a `+1`, the tag has to be like `[quote=Ann Lee]` or `[quote="Ann Lee"]`. With no name, or in
  another form such as `[quote=Ann Lee;12]`, the post is unclear.
- The quoted words are never read, so a `+1` copies the member's vote as it then stands. If Ann has
  changed her mind since the post that Tom quotes, he gets her new choice, and he gets her vote even
  if he only quoted her chat. A ruling can put either right.

## What's proved, and what's tested
The proofs cover every run that ends without a panic.

**Counting** is proved for a whole thread, once each post has been read as requests: votes,
withdrawals and "same as". That reading is only tested, so a misread post can still be miscounted.
The proofs of counting, rulings and "+1" also stop at the numbers and lists, and turning those into
the tally's text is only tested.
- A post from a listed account goes to a member whom it's listed for, and any other post to a member
  of the account's own name, whatever the plain nicknames are. It changes nobody else's vote.
- Nobody has two live votes. The standings have every choice, most votes first, and count each live
  vote once.
- A post takes effect just when it's in time and clear: each of its requests can be met, and
  whatever follows a vote is a vote for the same choice. Any other post changes no vote.
- Each member ends with what they asked for in their latest post that took effect. "Same as" gives
  the other member's choice at that moment, and nobody else's post changes it afterward.
- The lists have exactly the unclear posts, the late posts that asked for something, and the members
  whose latest post that took effect was a withdrawal.
- What's said beside an unclear or ruled post is true: that the earlier vote stands, that no vote is
  counted, or that the member has since voted or withdrawn.

Once the **rulings** have been accepted, this is proved of them:
- Each ruling is on a post in the thread, and names an account of the member who wrote it.
- The list of rulings has every ruled post and no other, in post order, with its note and what it
  really came to: a vote for that choice, a withdrawal or nothing. A counted post is always clear
  and in time, and an ignored one asks for nothing.
- Any other post asks for just what it would with no rulings, and the rules above still hold, so a
  late post never counts. If a member's last post is in time, isn't ruled on, and just names a
  choice or says "unvote", that's how they end, whatever the rulings are.

Once a **"+1"**, "same", "same here" or "me too" has been found under a quotation, its post is proved
to count as a vote or to be among the unclear posts, if it's in time and isn't ruled on. A phrase
that would only withdraw, and then has a "+1", is proved to be unclear there. Any other phrase,
taken alone, is proved to mean the same there as anywhere else.

**Quotations, strikeouts and code** are proved once a post has been split into tags and text.
- Adding, removing or changing the words inside them never changes the tally, however the tags nest,
  overlap or fail to close. The proof doesn't cover whether a ruling is refused.
- That's true only of words. A stray tag inside a quotation can make the post unclear, and the name
  in a quotation's tag decides whom a "+1" copies.
- If strikeout tags in a quotation cover bold that the author didn't strike out, or uncover bold
  that they did, the post's tags are found to be broken. That the tally then lists the post is
  tested. Finding the same of code tags, or of a strikeout whose tags they hide, is only tested.

**The tally's text** is proved to be one `[quote]` with no tags inside but `[b]` and `[u]`, whatever
the title, the names, the notes and the posts hold. That it then casts no vote when it's posted is
tested.

**The two files**, once they're accepted, are proved to give choices with different names, and posts
whose numbers rise. That a file with a repeat is refused, and not just read without it, is tested.

Only tested:
- the rest of reading the files, including the `@` and that no account is listed for two members
- recognizing tags and those that are only shown as code, finding the bold text and noticing stray
  tags
- that all of a post's bold phrases are read, under a quotation or not
- which quotation a "+1" is under, whom its tag names, and that the "+1" copies that member
- which spellings are the same account, that an unlisted account stays one member, and whom
  "same as" means, including that a later namesake doesn't affect an earlier one
- what a phrase or an abbreviation means, such as that a refusal, a question, a word that fits two
  choices or a phrase that offers two isn't a vote, that "+ 1" is "+1", and that "Cancel my vote"
  withdraws
- that a sound ruling is accepted, that it's read as its words say, the reason for refusing one, its
  excerpts, the "ruled" marks, and the verdict "without these rulings", which comes from counting
  the same thread again with none
- the verdict, the reason that's given for an unclear post, the list of other bold text, the order
  of supporters, withdrawals and level choices, and the tally's wording

The whole text of the tally is compared with a simple model's on generated threads and rulings
(src/model.tests), and a script counts 100,000 posts, with no rulings, with one on each, and with a
"+1" in each.
