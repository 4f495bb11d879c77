# Reviews

## 2027-01-09, at 64f57b0
I read the code and ran the built program on about 200 hand-written threads: phrases, lettered and
numbered choices, nested and broken tags, "+1", namesakes, rulings and odd dates. I also tried the
example cut short at every byte, given twice, through a link and piped into itself, and files with
CRLF, a byte-order mark or UTF-16. 300,000 random posts caused no panic, and their tallies cast no
vote when posted. 100,000 "+1" posts from 300 members took 0.3 s.

### Bugs, worst first
Each poll also has `deadline: 2027-03-12 20:00`, and every post is in time. Bugs 1 and 2 use these
choices:

    choice: Chester Zoo = A
    choice: Lyme Park = B
    choice: Tatton Park = C

**1. Withdrawing and voting for choice A loses the vote.**

    #1 Tom, 2027-03-01 09:00
      [b]B[/b]
    #2 Tom, 2027-03-01 09:00
      [b]Unvote, vote A[/b]

- Right: Tom has Chester Zoo. NOTES.md says that a post may withdraw and then vote, and gives this
  very form. A bare "A" does vote, and so does "Unvote, vote C".
- Seen: Tom has no vote. He's under "Withdrawn", and nothing is listed as unclear.
- The same happens with "Withdraw and vote A", with "Unvote, vote Yes" in a Yes/No poll, and with
  "Unvote, vote AM" for `choice: Morning = AM`. A ruling with the words "Unvote, vote A" is "counted
  as a withdrawal".
- "Unvote A" in #2 withdraws his vote for B. It should be unclear, as "Unvote C" is.
- If #1 is "A", then "Unvote A, vote C" should give him Tatton Park. He's left with the zoo, and told
  that he "had no vote for Tatton Park to withdraw".

**2. A phrase that names choice A and another votes for the other.**

    #1 Tom, 2027-03-01 09:00
      [b]A[/b]
    #2 Tom, 2027-03-01 09:00
      [b]A and B[/b]

- Right: #2 is unclear, and the zoo stands, as with "B and C". SPEC.md says that an ambiguous choice
  leaves the earlier vote standing, and NOTES.md that of two choices "the last one doesn't win".
- Seen: `Lyme Park: 1 vote - Tom (#2)`, and nothing is listed as unclear.
- The same happens with "A & B", "A/B" and "A, B". "Yes and no" votes for No, and "AM/PM" for PM.
- "A, same as Ann" copies Ann's vote for C, though "B, same as Ann" rightly "asks for different
  things".

**3. "+ 1" with a space votes for a choice that has a 1 in its name.** The choices are
`Saturday 1 May` and `Saturday 8 May`.

    #1 Ann, 2027-03-01 09:00
      [b]8 May[/b]
    #2 Tom, 2027-03-01 09:00
      [quote=Ann][b]8 May[/b][/quote] [b]+ 1[/b]

- Right: Tom copies Ann, or else his post is listed and casts no vote. He's agreeing with 8 May, and
  NOTES.md says that a number keeps its sign, so that "+1" never names a choice 1.
- Seen: `Saturday 1 May: 1 vote - Tom (#2)`, and nothing is listed as unclear.
- The same happens with "➕1" and "- 1", and with `choice: Chester Zoo = 1`.

### For the owner to decide
These follow README.md or NOTES.md, so I don't count them as bugs. I saw each one, and in none is
the post listed as unclear.
- **A "+1" ignores what was quoted.** Ann votes Zoo and then Lyme. Tom quotes her "Zoo" with "+1",
  and gets Lyme. TICKET.md asks for "the choice that he quoted". This is NOTES.md's open question.
- **Agreeing with chat changes a vote.** `[quote=Ann]I need a lift[/quote] [b]Me too[/b]` replaces
  Tom's own vote with Ann's.
- **A quotation's name can be taken for someone else's.** The account Peggy quotes her own vote with
  `Still the [b]same[/b]`, and gets the vote of Margaret, whose nickname is Peggy. Likewise dave_m
  gets Dave M's. `[quote=Sam]` copies Samantha, if Sam hasn't posted in this thread.
- **A withdrawal in two stretches of bold votes.** `[b]Unvote[/b]: [b]Zoo[/b]` and
  `[b]Withdraw[/b] my vote for [b]Zoo[/b]` both vote for the zoo.
- **So do these:** `not [b]Zoo[/b]`, `[b]Zoo[/b]?`, `> [b]Zoo[/b]`, `~~[b]Zoo[/b]~~`, and in bold
  "Is the zoo for me" and "Count me out, I'd vote zoo".
- **Code that's split between two quotations hides what's between them.**
  `[quote=Ann][code]x[/quote] [b]+1[/b] [quote=Ann]y[/code][/quote]` appears nowhere in the tally,
  which strains rule 13.
- **Quoted tags can undo my own strikeout.**
  `[s][quote]x[/s][/quote][b]Zoo[/b][quote][s]y[/quote][/s]` votes for the zoo.
- **A heading that's indented by mistake is text,** as is one joined to the line above. The vote
  below it goes to the author of the post before.
- **Lettered choices are uneven.** With `Option A` and `Option B` and no nicknames, "Vote B" votes,
  but "Vote A" is only listed as other bold text.

## 2027-01-09, a second review, at f707c3f
The code is as it was above, so those three bugs are still open. I looked elsewhere, with about 130
hand-written threads: possessives and post numbers after "same as", choices that are named like a
withdrawal, comparisons, two requests in one phrase, look-alike accounts and odd times.

These found nothing:
- 100,000 random posts with no "+1" gave the same tallies as the program before the ticket.
- In 1,500 random threads, a "+1" did just what "same as" does. In the 657 where a random ruling was
  accepted, it gave the same standings as editing the post, and the right verdict without it.
- 20,000 "same as" posts from 5,000 members took 2.3 s. A poll of 500 choices, a post of a million
  lines and a letter with 400,000 accents each took under a second.

### Bugs, worst first
Each poll has `deadline: 2027-03-12 20:00`. The choices are `Chester Zoo`, `Lyme Park` and
`Tatton Park`, unless others are given. In bugs 1 to 4, nothing is listed as unclear.

**1. "Same as John's" copies Sue Johnson.**

    #1 John Hart, 2027-03-01 09:00
      [b]Zoo[/b]
    #2 Sue Johnson, 2027-03-01 09:00
      [b]Lyme[/b]
    #3 Tom, 2027-03-01 09:00
      [b]My vote is the same as John's[/b]

- Right: Tom copies John Hart, or else #3 is unclear, as it is when there's no Johnson. He named
  John, and SPEC.md has "same as" copy that member's choice.
- Seen: `Lyme Park: 2 votes - Sue Johnson (#2), Tom (#3, same as Sue Johnson)`.
- The same happens with "Same as John’s vote", with "Robert's" beside a Roberts, "William's" beside a
  Williams, and "David's" beside a Davidson, even if the account is just "David".

**2. "Cancel my vote" is a vote to cancel the outing.** The choices are `Go ahead` and `Cancel`.

    #1 Tom, 2027-03-01 09:00
      [b]Go ahead[/b]
    #2 Tom, 2027-03-01 09:00
      [b]Cancel my vote[/b]

- Right: Tom withdraws, or else #2 is unclear. The phrase withdraws in other polls, even beside
  `Cancel the trip`, and he never asked for the outing to be cancelled.
- Seen: `Cancel: 1 vote - Tom (#2)`, and Cancel is in the lead.
- The same happens with `choice: Call it off = Cancel`, and in a ruling's words. Beside a choice
  `Withdraw`, README.md's own "I withdraw my vote" votes for it.

**3. "I'd prefer that to the zoo" votes for the zoo.**

    #1 Ann, 2027-03-01 09:00
      [b]Lyme[/b]
    #2 Tom, 2027-03-01 09:00
      [b]Tatton[/b]
    #3 Tom, 2027-03-01 09:00
      [quote=Ann][b]Lyme[/b][/quote] [b]I'd prefer that to the zoo[/b]

- Right: #3 is unclear, and Tatton stands, as with "I prefer this to the zoo". The zoo is what he's
  turning down, and README.md says that a refusal isn't a vote.
- Seen: `Chester Zoo: 1 vote - Tom (#3)`. "I prefer it to the zoo" does the same.

**4. A "+1" straight after "Unvote" is lost.** Posts #1 and #2 are as in bug 3.

    #3 Tom, 2027-03-01 09:00
      [quote=Ann][b]Lyme[/b][/quote]
      [b]Unvote[/b] [b]+1[/b]

- Right: Tom copies Ann, since TICKET.md says that a "+1" may follow a withdrawal. Or, as the two
  stretches are one phrase, #3 is unclear, as "Unvote, same here" is. NOTES.md says that a post takes
  effect whole or not at all.
- Seen: only the withdrawal counts. Tom is under "Withdrawn" with no vote, and the tally doesn't
  mention his "+1". With a line break between the two stretches, he gets Lyme.
- The same happens with "Unvote, +1", "Unvote and +1" and "Unvote, vote +1".

**5. A choice's own question mark spoils a phrase that withdraws or copies too.** The choices are
`Whodunnit? Night` and `Chester Zoo`. Tom votes "Zoo", and then "Unvote zoo, vote Whodunnit? Night".
- Right: he has Whodunnit? Night. NOTES.md excuses a mark that's "part of the choice's own name".
- Seen: the post "doesn't plainly name one choice", and the zoo stands.
- The same happens with "Unvote Whodunnit? Night" from one of its voters, "Whodunnit? Night, same as
  Ann" when she's one, and "Unvote, vote 4×4 Driving" for a choice of that name.

**6. "Same as Will" doesn't find William.** William Hart votes "Lyme", and Tom writes "Same as Will".
- Right: Tom copies him, as "Same as Wil" does. NOTES.md lets three letters abbreviate a name, and
  bars common words only for choices.
- Seen: the post "doesn't name another member". Nor does "Same as Will Hart".

### For the owner to decide
These follow the written rules, or aren't ruled out by them. I saw each one.
- **"Same as" can hit a stranger, with no warning.** "Same as #2", meaning the post, copies the
  account dave_2. "Same as Mum" copies Mumtaz, and "same as bro" copies Sue Brown.
- **A withdrawal's word always withdraws, unless it's a choice's whole name.** `The coach offer has
  been [b]withdrawn[/b]` takes away my vote. So does "I vote to withdraw", beside a choice `Withdraw
  from the league`.
- **Part of a word or name votes.** If there's one park, `[b]Park[/b]ing is dear` votes for it, and
  so does `[b][s]Lyme[/s] Park[/b]`. A bold "We'd" votes for Wednesday.
- **Dates have initials.** With the choices `10/4`, `24/4` and `1/5`, "14" votes for 10/4.
- **A mistyped tag after good bold goes unnoticed.** `[b]Zoo[/b] no wait [/b]MOSI[/b]` votes for the
  zoo, and the post isn't listed.
- **Full stops in initials aren't ignored.** "M.O.S.I." isn't the nickname MOSI, and "MEN Arena"
  isn't `M.E.N. Arena`. These posts are listed.
- **A comma in an `@` account silently splits it.** With `member: Margaret = @Okafor, M`, her two
  accounts have a vote each.
- **A comment after a choice is part of its name.** With `choice: Lyme Park # free for members`, a
  bold "free" votes for it.
