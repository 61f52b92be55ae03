#!/bin/sh
# Takes about four minutes: stet build && PROGRAM=tmp/main slow/rescue.sh
# Without rescues, these runs leave 2,685 games undecided. Only 216 were played while their
# committee was a third dishonest, and those are all that rescues should leave.
set -eu

undecided=0
for seed in $(seq 1 12); do
  report=$("$PROGRAM" --tactic stall --rejoins 3000 --seed "$seed" --rescue 2)
  if echo "$report" | grep stalled; then exit 1; fi
  count=$(echo "$report" | sed -n 's/^results: .* true, 0 forged, \(.*\) undecided$/\1/p')
  undecided=$((undecided + ${count:?seed $seed has a forged result}))
done

[ "$undecided" -eq 216 ] || { echo "expected 216 undecided games, but got $undecided"; exit 1; }

# On a slow network every committee is behind from period 17 on, so none of the stalls is rescued.
report=$("$PROGRAM" --tactic stall --rejoins 3000 --seed 2 --rescue 2 --delay 1000)
for line in 'results: 2610 true, 0 forged, 411 undecided' \
  'no stand-in: every committee was behind in 3,004 periods'; do
  echo "$report" | grep -qxF "$line" || { echo "expected '$line', but got: $report"; exit 1; }
done
