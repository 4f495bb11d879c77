#!/bin/sh
# Runs the built program on a thread far longer than a club's, and on posts meant to slow it down.
set -eu

expect_line() {
  grep -qF -- "$1" tally || { echo "expected '$1' in: $(cut -c 1-200 tally | head -20)"; exit 1; }
}

# Runs a block of awk, which can use these functions to write one thing 200,000 times.
long_text() {
  awk 'function repeat(text,   i) { for (i = 0; i < 200000; i++) printf "%s", text }
  function heading(author) { printf "\n#%d %s, 2027-03-01 09:00\n  ", ++number, author }
  function post(before, repeated, after) {
    heading("Member " (number + 1)); printf "%s", before; repeat(repeated); printf "%s", after
  }
  BEGIN '"$1"
}

printf 'deadline: 2027-03-12 20:00\nchoice: Chester Zoo\nchoice: Lyme Park\n' > poll

# 1,000 members post 100 times each. Every fourth one copies member 1, who stays with the zoo.
awk 'BEGIN {
  for (post = 1; post <= 100000; post++) {
    member = (post - 1) % 1000 + 1
    vote = member % 4 == 0 ? "same as Member 1" : post > 99001 ? "lyme" : "zoo"
    printf "#%d Member %d, 2027-03-01 09:00\n", post, member
    printf "  [quote=Ann][b]Lyme[/b][/quote] Well, [s][b]unvote[/b][/s] [b]%s[/b]\n", vote
  }
}' > thread
"$PROGRAM" poll thread > tally
expect_line '[b]Lyme Park: 749 votes[/b]'
expect_line '[b]Chester Zoo: 251 votes[/b]'
expect_line 'In the lead: Lyme Park, with 749 of 1,000 votes.'

# Every post is ruled on, the last first. The final round is ignored, and the others give the odd
# members Lyme.
awk 'BEGIN {
  for (post = 100000; post >= 1; post--) {
    member = (post - 1) % 1000 + 1
    if (post > 99000) printf "ignore: #%d Member %d; a joke\n", post, member
    else printf "count: #%d Member %d = %s\n", post, member, member % 2 ? "lyme" : "zoo"
  }
}' | cat poll - > ruled
"$PROGRAM" ruled thread > tally
expect_line 'Tied: Chester Zoo and Lyme Park, each with 500 of 1,000 votes.'
expect_line 'Member 1 (#1) "zoo": counted for Lyme Park. Has since voted in #98001.'
expect_line 'Member 3 (#99003) "lyme": ignored (a joke). The vote for Lyme Park in #98003 stands.'
expect_line 'Without these rulings: "In the lead: Lyme Park, with 749 of 1,000 votes."'
shown=$(grep -cE ': (counted for|ignored) ' tally)
[ "$shown" -eq 100000 ] || { echo "expected 100000 rulings, not $shown"; exit 1; }

# Each post repeats one thing 200,000 times, and ends in a vote.
long_text '{
  post("", "[", "[b]zoo[/b]")
  post("", "[color=", " [b]zoo[/b]")
  post("", "[b]zoo[/b], ", "")
  post("", "[b]vote[/b] ", "[b]zoo[/b]")
  post("[b]", "vote ", "zoo[/b]")
  post("", "[quote]", "[b]lyme[/b]")
  post("[b]not ", "so ", "lyme[/b]")
  post("[b]", "is it ", "lyme[/b]")
  post("[b]", "changing my ", "lyme vote[/b]")
  post("", "[quote][s][/quote]", "[b]lyme[/b]")
}' > thread
"$PROGRAM" poll < thread > tally
expect_line '[b]Chester Zoo: 5 votes[/b]'
expect_line '[b]Lyme Park: 0 votes[/b]'

# One ruling has 200,000 words and as long a note, and is on the post with 200,000 bold phrases.
long_text '{
  printf "count: #3 Member 3 = "; repeat("vote "); printf "lyme; "; repeat("[b] "); print "the end"
}' | cat poll - > ruled
"$PROGRAM" ruled thread > tally
expect_line '[b]Lyme Park: 1 vote[/b] - Member 3 (#3, ruled)'
expect_line '(b) the end).'

# After member 1's vote, 1,000 members agree with it 100 times each.
awk 'BEGIN {
  printf "#1 Member 1, 2027-03-01 09:00\n  [b]lyme[/b]\n"
  for (post = 2; post <= 100001; post++) {
    printf "#%d Member %d, 2027-03-01 09:00\n", post, post % 1000 + 2
    printf "  [quote=Member 1][b]lyme[/b][/quote] [b]+1[/b]\n"
  }
}' > thread
"$PROGRAM" poll thread > tally
expect_line '[b]Lyme Park: 1,001 votes[/b]'
expect_line 'Member 3 (#100001, same as Member 1)'

# A name of 200,000 words has as many "+1"s under it, and then posts have 200,000 quotations.
long_text '{
  heading("Ann"); printf "[b]lyme[/b]"
  heading("Bob"); printf "[quote=Ann"; repeat(" please"); printf "][/quote]"; repeat("[b]+1[/b], ")
  heading("Cat"); repeat("[quote=Ann][/quote][b]+1[/b]")
  heading("Dan"); repeat("[quote=\"[/quote]"); printf "[b]+1[/b]"
}' > thread
"$PROGRAM" poll thread > tally
expect_line '[b]Lyme Park: 3 votes[/b] - Ann (#1), Bob (#2, same as Ann), Cat (#3, same as Ann)'
expect_line "Dan (#4) \"+1\": doesn't name another member."

# With choices that are also set words, each post repeats one thing 200,000 times.
printf 'deadline: 2027-03-12 20:00\nchoice: Chester Zoo = A\nchoice: Cancel = C, 1\n' > poll
long_text '{
  post("[b]Unvote, vote ", "a ", "zoo[/b]")
  post("[quote=Member 1][/quote][b]+", " ", "1[/b]")
  post("", "[quote][code][quote][/quote][/code][/quote]", "[b]A[/b]")
  post("[b]", "a, ", "C[/b]")
  post("[b]", "so, ", "C/Zoo[/b]")
  post("[b]", "- 1 ", "[/b]")
  post("[b]Cancel my vote", " please", "[/b]")
  post("[quote=Member 1][/quote][b]Unvote", " + 1", "[/b]")
  post("", "[quote][code][/quote][quote][/code][/quote]", "[s][quote][/s][/quote][b]C[/b]")
}' > thread
"$PROGRAM" poll thread > tally
expect_line '[b]Chester Zoo: 3 votes[/b] - Member 1 (#1), Member 2 (#2, same as Member 1), Member 3'
expect_line '[b]Cancel: 0 votes[/b]'
grep -qxF 'Member 7 (#7)' tally || { echo "expected member 7 to have withdrawn"; exit 1; }
listed=$(grep -c 'No vote is counted' tally)
[ "$listed" -eq 5 ] || { echo "expected 5 unclear posts, not $listed"; exit 1; }
