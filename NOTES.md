# Notes

## Rules that must always hold
1. I have at most one live vote, however many of my listed accounts I post from, and the tally counts it once.
2. Nothing that I quote or strike out ever votes, whatever tags the quoted text holds.
3. If my post is unclear, my earlier vote stands, and the tally says so, unless a ruling counts the post.
4. "Same as" gives me the other member's choice at that moment. Nothing that anyone else posts later changes my vote.
5. My latest clear vote or withdrawal up to the deadline is the one that counts, and nothing after the deadline does. No ruling on an earlier post beats it, and none makes a late post count. A post that's ruled on is read as the ruling says, and whether any post is clear is judged in the thread as ruled.
6. Posting the tally in the thread never casts a vote.
7. Only a post from one of my own accounts changes my vote, whatever nicknames I have.
8. Strikeout or code tags in what I quote never hide my own vote without the tally listing my post.
9. If my "+1" under a quotation is in time but can't be counted, the tally lists my post.
10. Every ruling is shown in the tally, so the organiser never changes my vote unseen. The verdict "without these rulings" is just what the same thread gives with none.
11. A phrase that offers two choices, each by its whole name, a nickname or an abbreviation, never votes for either, even if one is called A, Yes or AM. The "A" of Option A is none of those.

## Other rules
These are the rules that neither SPEC.md nor README.md gives.

### Posts and members
- Posts take effect in the order of their numbers, and each is judged late or not by its own time. One at the very minute of the deadline is in time. An edited post counts as it now reads, at the time in its heading.
- Times have no zone, so a deadline shouldn't fall in the hour that repeats when the clocks go back.
- Authors are one member if their names differ only in case or in the spaces between the same words.
- No name or nickname can be listed for two members, or for two choices, and none can be blank. The `@` isn't part of a member's nickname for either check.
- A post takes effect whole or not at all. It may withdraw and then vote, or give the same choice twice, as in "Zoo, same as Ann". Voting and then withdrawing is unclear. So is putting two different choices in bold: the last one doesn't win.

### Naming a choice
- Case, accents and punctuation are ignored, and "&" is "and".
- A number keeps its sign, so "+1", "-1" and "£1" never name a choice 1. A plus, as + or ➕, belongs to the number after it, even across spaces. So does a minus or ➖, if the phrase has nothing else but the number's digits and punctuation: "- 1" casts no vote, but "Vote - 1 May" does. A name such as "Pizza + 10 Pin" can be written with or without its plus.
- A name or nickname in full, with or without its leading "the" or "a", beats an abbreviation. An abbreviation needs a whole word, the first three letters of one, or the initials. Initials that also begin another name, as "Mo" does for Mary Okafor and Mohammed, are ambiguous. A common word such as "not" or "can" never abbreviates a choice.
- Only set words may surround a choice, such as "I vote for" and "please" (src/words.stet). With any others, bold text that mentions a choice or says "vote" is unclear. "Down" is one only in "me down" and "down for", so "down with the zoo" is unclear. "New" is one only before "vote", "choice" or "pick".
- A choice's whole name or nickname isn't taken for set words, even if it's made of several, as "Go for it" is. So with a choice Out, "count me out" is unclear, and with a choice Abstain, so is "Abstain and vote No". There are these exceptions:
  - It may be part of a longer name that's written there, or lead in to its own choice, as in "Yes, I vote yes" or "A: Chester Zoo".
  - "I" is only a choice where it's all that the phrase names, and "same as" and "same here" keep their meanings (rule 4).
  - A word for withdrawing isn't a choice straight before "my vote" or "vote", in a post or a ruling. So beside a choice Cancel, "Cancel my vote" withdraws and "Cancel vote" is unclear, while "Cancel gets my vote" votes. A "vote" that begins a new request doesn't count, so "Unvote Cancel, vote Go ahead" changes the vote.

### What puts a phrase in doubt
- A question mark, a thumbs-down, a cross, a no-entry sign or a line through a letter (Z̶o̶o̶) makes a phrase unclear, unless it's written as part of the choice's own name.
- "Is", "am", "will" or "would" followed at once by "it", "that" or "I" counts as a question mark, also beside "same as" or a withdrawal. It doesn't where both words are part of the name that's meant, in full or abbreviated, as in "Is It Cake Night" or "same as Will I", or where one is the choice's whole name and is only written once, as in "AM it is".
- A phrase is unclear if "change", "changing", "switch" or "switching" comes before the choice and "vote" comes straight after it. Words of the choice's own name don't count. In a phrase that withdraws and then votes, the choice is the one that's voted for.
- A choice's name may be an initial in another's, so "C Zoo" is Chester Zoo even if there's a choice C. With "and", "or", a line break or one of `/ \ | , ; +` between the words, as in "C/Zoo", the phrase offers both, and is unclear.

### Withdrawals, "same as" and "+1"
- A withdrawal that names a choice is unclear unless that's the member's live vote. One that names none is listed even if they had no vote. "Withdraw vote: Zoo" and "Unvote, my vote: Zoo" name the choice that's given up, while "Unvote, vote: Zoo" and "Withdraw and vote Zoo" vote for it. A phrase that gives up a choice and votes for it too is unclear.
- "Same as" can name anyone else who is listed or has already posted. A whole word of a name beats the start of one, so "Ann" is Ann Lee before Anne Roy. It's unclear if that member has no live vote, or if the name fits only the author best, as when the account "Dave" writes "same as Dave".
- Once an author whose name is another member's plain nickname has posted, "same as" that name is unclear from anyone else. From one of the two, it means the other.
- "+1", "same", "same here" or "me too" copies only as a whole bold phrase, and not with no quotation above it or as a ruling's words. If it fits a choice, it names that choice instead, and if it fits several, it's ambiguous.
- Under a quotation, a phrase that withdraws and then has "+1" and no choice is unclear, as `[b]Unvote[/b] [b]+1[/b]` is. A line break between those two stretches makes them two phrases, so that the "+1" copies, but one inside a single stretch doesn't. "+1, unvote" and "Withdraw me too" only withdraw.
- Of nested quotations, a "+1" goes with the outermost. If the nearest quotation begins in a strikeout, or has lost its opening tag, it names nobody, and the "+1" is unclear. Bold that runs across a quotation stands where its first word does.
- The name in a quotation's tag can't hold `"`, and it needs double quotation marks around it if it holds `;` or a square bracket. `[quote='Ann']` names nobody.

### Tags
- `[strong]` is bold. Code ends only at a closing tag of its own name, and other tags in it are only shown. Tags such as `[i]`, `[color]` and `[spoiler]` are ignored.
- Stretches of bold with only spaces between them are read as one, so `[b]Unvote[/b] [b]Zoo[/b]` gives up the zoo. A line break or anything else between them keeps them apart.
- A tag never reaches into the next post. A post is unclear if it leaves bold open, has a `[/b]` before any `[b]`, has bold after a quotation, strikeout or code that never closes, or has bold before the end of one that never opened.
- A strikeout that began in a quotation runs on to its `[/s]`. While it's open, bold outside every quotation and all code makes the post unclear, even if that bold has no words there. A `[/s]` closes the latest strikeout, but the post is also unclear if its bold is struck out and wouldn't be by the author's tags alone, or the other way around.
- Likewise a post is unclear if code that begins or ends in a quotation changes which of the author's bold counts, even if that bold has no words there. For this a `[/quote]` in code ends its quotation, so quoted code that shows one without its `[quote]` and then has bold is unclear. It's harmless to show a whole quotation in code, or a lone `[quote]` or `[/quote]` that can't pair with the tags after that code. A `[quote]` in one stretch of the author's own code and a `[/quote]` in the next are no quotation.

### Rulings
- A post that's ruled on keeps its author, place and time, so a later "same as" copies the ruled choice. Tags in the words of a `count:` are only text.
- The name of a `count:` ends at the first `=`. To rule on an account that has `;` or `=` in its name, list it as a member's `@` account, and use the member's name.
- Only one mistake is reported. Rulings that are malformed or repeated come first, then those on a missing post, and then the rest in post order.

### The tally
- A member who repeats their vote is listed with the later post.
- A tie is reported and not broken. Choices that are level keep the poll's order.
- A supporter or withdrawal is marked "ruled" only if that very post was ruled on. A ruled post is never among the unclear votes, the late posts or the other bold text.
- A ruling is listed with all of the post's own bold, or none if its tags don't pair up. An ignored post's line ends as an unclear one's does. A counted post's has that ending only if the member has since voted or withdrawn.
- Square brackets in names, excerpts and notes become round ones, and runs of spaces become one. Excerpts stop at 60 characters, but notes are shown whole. A blank note is no note.
