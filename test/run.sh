#!/bin/sh
# Plays the built program, $PROGRAM. It runs in an empty folder.
set -eu

expect_text() {
  grep -qF -- "$1" out || { echo "expected '$1', but got:"; cat out; exit 1; }
}

"$PROGRAM" --help > out
expect_text usage

# A line of a million words is refused like any other that's too long.
{ yes lion | head -n 1000000 | tr '\n' ' '; printf '\nwait\n'; } | "$PROGRAM" > out
expect_text 'The drums swallow'
expect_text '[Turn 2 of 10]'

# Bytes that aren't text, and terminal escapes, are neither fatal nor echoed.
printf 'shout \377\033lion\r\n' | "$PROGRAM" > out
expect_text '"LION!" you shout'

# An evening of each kind is won by its own solution, and its pages fit an 80-column terminal.
for evening in 1 2 3 4 5 6 10 11 49 54; do
  printf 'help\nlook\nmap\nwho\nmarshal\n' > lines
  echo solution | "$PROGRAM" --evening "$evening" | sed -n 's/^ *[0-9][0-9]*\. //p' >> lines
  "$PROGRAM" --evening "$evening" < lines > out
  expect_text "You have won evening $evening."
  if grep '.\{81\}' out; then echo "those lines are too wide"; exit 1; fi
done
