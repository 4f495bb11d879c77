#1 Margaret Okafor, 2027-03-01 09:15
  Morning all! Put your vote for the March outing in bold by Friday the 12th.
  I'll start us off: [b]Lyme Park[/b].

#2 Dave Jones, 2027-03-01 10:02
  [b]Vote: zoo[/b], because they've got a baby giraffe.

#3 Priya, 2027-03-01 12:40
  [quote=Dave Jones][b]Vote: zoo[/b][/quote]
  We went last year and it [b]poured[/b]. [b]MOSI[/b] has a roof.

#4 Tom, 2027-03-02 18:21
  [b]Same as Mags[/b]

#5 Siobhan, 2027-03-03 08:05
  [s][b]Tatton[/b][/s] [b]Pemberley, please![/b]

#6 mags1952, 2027-03-05 19:30
  The giraffe has won me over. [b]Changing my vote to the zoo[/b]

#7 Priya, 2027-03-08 13:12
  Forecast's better now, so [b]the park[/b].

#8 Colin, 2027-03-09 07:55
  [b]Ches. Zoo[/b]

#9 Dave Jones, 2027-03-11 22:47
  I've been put on shift that weekend. [b]Count me out[/b], sorry.

#10 Aisha, 2027-03-12 20:00
  Just in time: [b]Lyme[/b]

#11 Tom, 2027-03-12 20:04
  Oh go on then, [b]zoo[/b].
