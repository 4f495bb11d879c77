# Notes

## Open questions
SPEC.md is a short brief. These are the decisions that the owner is most likely to want otherwise.

- **What does the forum export?** No format is given, so the thread is a text file with a heading for each post and the post's text indented below it. The indent stops a member from forging a heading.
- **Does the last vote in a post win?** No. A post that puts two different choices in bold is unclear, since "Zoo or Lyme" and "Zoo, no, Lyme" look alike, and an opening post may list every choice.
- **Who is a member?** Anyone who posts. The poll file only lists members to give them nicknames.
- **Is a post at the very minute of the deadline in time?** Yes.

## Rules that must always hold
1. Nobody has more than one live vote, and the tally counts each live vote once.
2. Nothing that I quote or strike out ever votes.
3. If my post is unclear, my earlier vote stands, and the tally says so.
4. "Same as" gives me the other member's choice at that moment. Nothing that anyone else posts later changes my vote.
5. My latest clear vote or withdrawal up to the deadline is the one that counts, and nothing after the deadline does.
6. Posting the tally in the thread never casts a vote.
