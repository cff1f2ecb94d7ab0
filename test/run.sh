#!/bin/sh
# Plays the built program, $PROGRAM. It runs in an empty folder.
set -eu

expect_text() {
  grep -qF -- "$1" out || { echo "expected '$1', but got:"; cat out; exit 1; }
}

"$PROGRAM" --help > out
expect_text usage

# A line of a million words is refused like any other that's too long.
{ yes lion | head -n 1000000 | tr '\n' ' '; printf '\nwait\n'; } | "$PROGRAM" > out
expect_text 'The drums swallow'
expect_text '[Turn 2 of 10]'
