# Reviews

## 2027-01-09, at 64f57b0
I read the code and ran the built program on about 200 hand-written threads: phrases, lettered and
numbered choices, nested and broken tags, "+1", namesakes, rulings and odd dates. I also tried the
example cut short at every byte, given twice, through a link and piped into itself, and files with
CRLF, a byte-order mark or UTF-16. 300,000 random posts caused no panic, and their tallies cast no
vote when posted. 100,000 "+1" posts from 300 members took 0.3 s.

### Bugs, worst first
Each poll also has `deadline: 2027-03-12 20:00`, and every post is in time. Bugs 1 and 2 use these
choices:

    choice: Chester Zoo = A
    choice: Lyme Park = B
    choice: Tatton Park = C

**1. Withdrawing and voting for choice A loses the vote.**

    #1 Tom, 2027-03-01 09:00
      [b]B[/b]
    #2 Tom, 2027-03-01 09:00
      [b]Unvote, vote A[/b]

- Right: Tom has Chester Zoo. NOTES.md says that a post may withdraw and then vote, and gives this
  very form. A bare "A" does vote, and so does "Unvote, vote C".
- Seen: Tom has no vote. He's under "Withdrawn", and nothing is listed as unclear.
- The same happens with "Withdraw and vote A", with "Unvote, vote Yes" in a Yes/No poll, and with
  "Unvote, vote AM" for `choice: Morning = AM`. A ruling with the words "Unvote, vote A" is "counted
  as a withdrawal".
- "Unvote A" in #2 withdraws his vote for B. It should be unclear, as "Unvote C" is.
- If #1 is "A", then "Unvote A, vote C" should give him Tatton Park. He's left with the zoo, and told
  that he "had no vote for Tatton Park to withdraw".

**2. A phrase that names choice A and another votes for the other.**

    #1 Tom, 2027-03-01 09:00
      [b]A[/b]
    #2 Tom, 2027-03-01 09:00
      [b]A and B[/b]

- Right: #2 is unclear, and the zoo stands, as with "B and C". SPEC.md says that an ambiguous choice
  leaves the earlier vote standing, and NOTES.md that of two choices "the last one doesn't win".
- Seen: `Lyme Park: 1 vote - Tom (#2)`, and nothing is listed as unclear.
- The same happens with "A & B", "A/B" and "A, B". "Yes and no" votes for No, and "AM/PM" for PM.
- "A, same as Ann" copies Ann's vote for C, though "B, same as Ann" rightly "asks for different
  things".

**3. "+ 1" with a space votes for a choice that has a 1 in its name.** The choices are
`Saturday 1 May` and `Saturday 8 May`.

    #1 Ann, 2027-03-01 09:00
      [b]8 May[/b]
    #2 Tom, 2027-03-01 09:00
      [quote=Ann][b]8 May[/b][/quote] [b]+ 1[/b]

- Right: Tom copies Ann, or else his post is listed and casts no vote. He's agreeing with 8 May, and
  NOTES.md says that a number keeps its sign, so that "+1" never names a choice 1.
- Seen: `Saturday 1 May: 1 vote - Tom (#2)`, and nothing is listed as unclear.
- The same happens with "➕1" and "- 1", and with `choice: Chester Zoo = 1`.

### For the owner to decide
These follow README.md or NOTES.md, so I don't count them as bugs. I saw each one, and in none is
the post listed as unclear.
- **A "+1" ignores what was quoted.** Ann votes Zoo and then Lyme. Tom quotes her "Zoo" with "+1",
  and gets Lyme. TICKET.md asks for "the choice that he quoted". This is NOTES.md's open question.
- **Agreeing with chat changes a vote.** `[quote=Ann]I need a lift[/quote] [b]Me too[/b]` replaces
  Tom's own vote with Ann's.
- **A quotation's name can be taken for someone else's.** The account Peggy quotes her own vote with
  `Still the [b]same[/b]`, and gets the vote of Margaret, whose nickname is Peggy. Likewise dave_m
  gets Dave M's. `[quote=Sam]` copies Samantha, if Sam hasn't posted in this thread.
- **A withdrawal in two stretches of bold votes.** `[b]Unvote[/b]: [b]Zoo[/b]` and
  `[b]Withdraw[/b] my vote for [b]Zoo[/b]` both vote for the zoo.
- **So do these:** `not [b]Zoo[/b]`, `[b]Zoo[/b]?`, `> [b]Zoo[/b]`, `~~[b]Zoo[/b]~~`, and in bold
  "Is the zoo for me" and "Count me out, I'd vote zoo".
- **Code that's split between two quotations hides what's between them.**
  `[quote=Ann][code]x[/quote] [b]+1[/b] [quote=Ann]y[/code][/quote]` appears nowhere in the tally,
  which strains rule 13.
- **Quoted tags can undo my own strikeout.**
  `[s][quote]x[/s][/quote][b]Zoo[/b][quote][s]y[/quote][/s]` votes for the zoo.
- **A heading that's indented by mistake is text,** as is one joined to the line above. The vote
  below it goes to the author of the post before.
- **Lettered choices are uneven.** With `Option A` and `Option B` and no nicknames, "Vote B" votes,
  but "Vote A" is only listed as other bold text.
