# votes

Counts the bold votes in a forum thread, and prints a tally that's ready to post there. It follows
nicknames, abbreviations, withdrawals, changes of mind and "same as", up to a deadline.

    stet build
    tmp/main example/poll.txt example/thread.txt

That prints [example/tally.txt](example/tally.txt): each choice with its supporters and their post
numbers, and then withdrawals, unclear votes and late ones. With no second file, the thread is read
from standard input. It exits with 1 for a mistake in a file, which it names by line, with 2 for a
wrong argument or a file that can't be read, and with 3 if the tally can't be written.

## The two files
Both are UTF-8. The poll needs a deadline and at least one choice. Nicknames go after `=`, and a
line that starts with `#` is a comment. Members only need listing if they have nicknames.

    title: March outing
    deadline: 2027-03-12 20:00
    choice: Chester Zoo
    choice: Lyme Park = Pemberley
    member: Margaret Okafor = Mags, Peggy

In the thread, each post is a heading at the left margin, with its text indented below it. Post
numbers have to rise. Write the times and the deadline as the forum's clock shows them.

    #1 Margaret Okafor, 2027-03-01 09:15
      I'll start us off: [b]Lyme[/b].

    #2 Tom, 2027-03-02 18:21
      [s][b]Zoo[/b][/s] [b]Same as Mags[/b]

## How members vote
| In bold | Means |
|-|-|
| `Lyme Park`, `Pemberley`, `I vote for Lyme, please` | a vote, which replaces any earlier one |
| `zoo`, `Ches. Zoo`, `CZ` | the same, if the words, beginnings or initials fit just one choice |
| `same as Mags` | the choice that she has at that moment |
| `unvote`, `I withdraw my vote`, `count me out` | no vote |
| `Zoo?`, `not the zoo`, `zoo or Lyme` | unclear, so the earlier vote stands |

Nothing inside `[quote]`, `[s]` or `[code]` votes. Other bold text is listed at the end of the
tally, so that a misspelled vote can be spotted. Add it as a nickname, and count again.
[NOTES.md](NOTES.md) has the finer rules.

## What's proved, and what's tested
Proved, once a post has been read as votes, withdrawals and "same as":
- Nobody has two live votes, and a post never changes anyone's vote but its author's. So "same as"
  doesn't follow the other member's later changes.
- A post that's in time and makes one clear request gets it. Nobody is given a choice that their
  post didn't name or copy, or loses their vote without withdrawing it.
- A post that's late, or has an unclear part, changes nothing.
- The standings have every choice, most votes first, each with exactly its live votes.

Proved, once a post has been split into tags and text: no piece of text that's picked out as bold
is inside a quotation, a strikeout or code, however the tags nest or overlap.

Only tested: reading the two files, recognizing tags, finding all of the bold text, telling members
apart, what a phrase or an abbreviation means, passing each post to the proved rules, the tally's
wording, and that a posted tally casts no vote. Whole tallies are compared with a simple model on
generated threads, and a script counts 100,000 posts.
