#!/bin/sh
# Runs the built program, $PROGRAM, at its default size.
set -eu

expect_line() {
  grep -qE -- "$2" "$1" || { echo "expected /$2/ in $1, but got:"; cat "$1"; exit 1; }
}

"$PROGRAM" > default
expect_line default '^results: 21 true, 0 forged, 0 undecided$'

"$PROGRAM" > again
diff default again
