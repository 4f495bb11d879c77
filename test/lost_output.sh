#!/bin/sh
# A tally that can't be written is reported, and doesn't pass for a finished count.
set -eu

[ -w /dev/full ] || { echo "there's no /dev/full" > "$SKIP_FILE"; exit 0; }

printf 'deadline: 2027-03-12 20:00\nchoice: Chester Zoo\n' > poll
: > thread
code=0
"$PROGRAM" poll thread > /dev/full 2> errors || code=$?
[ "$code" -eq 3 ] || { echo "expected exit code 3, not $code: $(cat errors)"; exit 1; }
grep -q "^votes: the tally wasn't written" errors
