#!/bin/sh
# Plays the built program, $PROGRAM. It runs in an empty folder.
set -eu

expect_text() {
  grep -qF -- "$1" out || { echo "expected '$1', but got: $(tail -n 30 out)"; exit 1; }
}

printf 'next\nnext\nlook pineheath\nquit\n' | "$PROGRAM" --seed 1 > out
expect_text 'Year 1 of 10, winter, week 1 of 10'
expect_text 'Snow, from the top'

# Neither bytes that aren't text nor a 10 MB line stop the game.
{ printf '\377\376\000\n'; head -c 10000000 /dev/zero | tr '\0' x; printf '\nweek\n'; } |
  "$PROGRAM" > out
expect_text 'autumn, week 2 of 7'

# A herder who does nothing is ruined.
yes next | head -n 400 | "$PROGRAM" --seed 1 > out
expect_text 'The trader takes the herd.'

# A short game can be played to the handover.
{ printf 'gather\nsell 130 calves\nmove lakemoor\n'; yes week | head -n 52; } |
  "$PROGRAM" --seed 1 --years 1 > out
expect_text 'your daughter takes over the herd'

# A plan on a 10 MB line is given to its last order, and the year goes on.
{ printf 'plan autumn '; yes 'move birchvale,' | head -n 666666 | tr -d '\n'; printf 'buy 1\nyear\n'; } |
  "$PROGRAM" --seed 1 | tail -n 200 > out
expect_text 'You pay 170 kr.'
expect_text 'Report for the autumn of year 1'
