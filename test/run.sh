#!/bin/sh
# Runs the built program, $PROGRAM, at its default size and smaller ones.
set -eu

expect_line() {
  grep -qE -- "$2" "$1" || { echo "expected /$2/ in $1, but got:"; cat "$1"; exit 1; }
}

"$PROGRAM" > default
expect_line default '^compromised: 0 of 16 committees$'
expect_line default '^results: 621 true, 0 forged, 0 undecided$'

# The same colluders succeed if newcomers displace nobody.
"$PROGRAM" --rule random > random
expect_line random '^compromised: 1 of 16 committees$'
expect_line random '^ +1 .* 40/97 = 41\.2% +505 .*  COMPROMISED in period 322$'

"$PROGRAM" --rule random > again
diff random again

# A warm-up that outlasts the compromise doesn't hide it, or change the run.
"$PROGRAM" --rule random --warmup 500 --log > warmed
head -n 1 warmed > opening
expect_line opening '^period 500: '
expect_line warmed '^results: 114 true, 0 forged, 7 undecided$'
expect_line warmed '^ +1 .* 40/97 = 41\.2% +505 .*  COMPROMISED in period 322$'
expect_line warmed "^$(tail -n 1 random)\$"

# The worst network changes nothing but the traffic.
for loss in 0 99; do
  "$PROGRAM" --servers 128 --committees 8 --colluders 30 --rejoins 40 --log --loss $loss > lossy
  grep -v '^network: ' lossy > "loss-$loss"
done
diff loss-0 loss-99

# Without rescues, this run leaves 193 games undecided.
"$PROGRAM" --servers 256 --committees 8 --colluders 50 --tactic stall --rejoins 400 --rescue 2 \
  --trace 418 > rescued
expect_line rescued '^results: 304 true, 0 forged, 117 undecided$'
expect_line rescued '^compromised: 4 of 8 committees$'
expect_line rescued '^period [0-9]+: rescued in period '

# On a bad network the calls are all false alarms, and cost no result.
"$PROGRAM" --rejoins 200 --period 10 --delay 200 --loss 20 --rescue 1 > alarmed
expect_line alarmed '^rescues: [1-9][0-9]* called'
expect_line alarmed '^results: 221 true, 0 forged, 0 undecided$'

# A rescue turns 47 undecided games into forged ones, and other seeds fare no better.
usurpers="--servers 48 --committees 4 --colluders 20 --rejoins 200 --rule random --tactic usurp"
"$PROGRAM" $usurpers > stalled
expect_line stalled '^results: 154 true, 0 forged, 67 undecided$'
for seed in $(seq 1 40); do "$PROGRAM" $usurpers --rescue 2 --seed "$seed" > "usurped-$seed"; done
expect_line usurped-1 '^results: 154 true, 47 forged, 20 undecided$'
awk '/^results: / { forged += $4 } END { print forged }' usurped-* > forged
expect_line forged '^1482$'

# Only the time shows that a community can't keep up with its joins, the last of which is at 62 s.
"$PROGRAM" --delay 1000 > backlog
expect_line backlog '^results: 621 true, 0 forged, 0 undecided$'
expect_line backlog '^network: .* in 166613 ms$'
expect_line default '^network: .* in 62444 ms$'

# README.md's first example, and the same run under the cuckoo rule.
example="--servers 128 --committees 4 --regions 8 --colluders 16 --rejoins 100"
"$PROGRAM" $example --rule random > example
diff - example <<'END'
128 founders in 4 committees, random rule, seed 1
16 colluders (lie), 100 rejoins, 20 honest newcomers

committee  size  handovers    worst share  in period  true  forged  undecided  status
        0    33         53   7/35 = 20.0%         12    31       0          0  sound
        1    35         49   4/33 = 12.1%         11    30       0          0  sound
        2    48         36  16/45 = 35.5%         46    24       0          6  COMPROMISED in period 43
        3    32         32   3/32 =  9.3%          0    30       0          0  sound

compromised: 1 of 4 committees
results: 115 true, 0 forged, 6 undecided
network: 267048 sent, 13291 lost, 12717 repeated, in 12303 ms
END
"$PROGRAM" $example > shuffled
expect_line shuffled '^compromised: 0 of 4 committees$'
