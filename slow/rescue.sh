#!/bin/sh
# Takes about three minutes: stet build && PROGRAM=tmp/main slow/rescue.sh
# Without rescues, these runs leave 2,685 games undecided. Only 216 were played while their
# committee was a third dishonest, and those are all that rescues should leave.
set -eu

undecided=0
for seed in $(seq 1 12); do
  report=$("$PROGRAM" --tactic stall --rejoins 3000 --seed "$seed" --rescue 2)
  if echo "$report" | grep stalled; then exit 1; fi
  count=$(echo "$report" | sed -n 's/^results: .* true, 0 forged, \(.*\) undecided$/\1/p')
  undecided=$((undecided + ${count:?seed $seed has a forged result}))
done

[ "$undecided" -eq 216 ] || { echo "expected 216 undecided games, but got $undecided"; exit 1; }
