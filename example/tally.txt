[quote]
[b]March outing[/b]
Deadline: Friday 12 March 2027 at 20:00. Counted up to post #10.

[b]Lyme Park: 3 votes[/b] - Tom (#4, same as Margaret Okafor), Siobhan (#5), Aisha (#10)
[b]Chester Zoo: 2 votes[/b] - Margaret Okafor (#6), Colin (#8)
[b]Science and Industry Museum: 1 vote[/b] - Priya (#3)
[b]Tatton Park: 0 votes[/b]

In the lead: Lyme Park, with 3 of 6 votes.

[u]Withdrawn[/u]
Dave Jones (#9)

[u]Unclear votes[/u]
Priya (#7) "the park": could mean Lyme Park or Tatton Park. The vote for Science and Industry Museum in #3 stands.

[u]After the deadline[/u]
Tom (#11)

[u]Other bold text, not read as votes[/u]
"poured" (#3)
[/quote]
