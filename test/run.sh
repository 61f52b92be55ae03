#!/bin/sh
# Runs the built program, $PROGRAM, at its default size.
set -eu

expect_line() {
  grep -qE -- "$2" "$1" || { echo "expected /$2/ in $1, but got:"; cat "$1"; exit 1; }
}

"$PROGRAM" > default
expect_line default '^compromised: 0 of 16 committees$'
expect_line default '^results: 621 true, 0 forged, 0 undecided$'

# The same colluders succeed if newcomers displace nobody.
"$PROGRAM" --rule random > random
expect_line random '^compromised: 1 of 16 committees$'

"$PROGRAM" > again
diff default again
