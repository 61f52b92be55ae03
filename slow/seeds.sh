#!/bin/sh
# Takes about five minutes: stet build && PROGRAM=tmp/main slow/seeds.sh
# The default run has no compromised committee, but README.md warns that many other seeds do.
set -eu

compromised=0
for seed in $(seq 1 40); do
  report=$("$PROGRAM" --seed "$seed")
  if echo "$report" | grep -q COMPROMISED; then compromised=$((compromised + 1)); fi
done

[ "$compromised" -eq 18 ] || { echo "expected 18 such seeds, but got $compromised"; exit 1; }
