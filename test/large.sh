#!/bin/sh
# Runs the built program, $PROGRAM, at four times its default size.
set -eu

expect_line() {
  grep -qE -- "$2" "$1" || { echo "expected /$2/ in $1, but got:"; cat "$1"; exit 1; }
}

# A large community on a bad network, with joins coming faster than handovers can be certified.
"$PROGRAM" --servers 4096 --committees 32 --colluders 160 --tactic usurp --rejoins 80 \
  --period 10 --delay 200 --loss 20 --trace 101 > large
expect_line large '^period 100: game 101 .* certified it'
expect_line large '^results: 101 true, 0 forged, 0 undecided$'
