# Reviews

## 2027-01-09, at 83112b6: no bug found

### What was tried
- About 2,300 random communities of 1 to 48 founders, in 73,000 runs of the built program, with every tactic, both rules, bad networks, rescues and warm-ups. A separate checker rebuilt each period's members from traces. From those it worked out who rejoins, each game's fate, where a chain stalls without rescues, and the table's figures and statuses. It also checked each traced rescue's quorum, and rules 1, 7, 10 and 11 of NOTES.md. All agreed. It skipped 34 more communities, in which a stall hid the members. The timing of calls and the choice of stand-in were read in the code, and not worked out again.
- The options at their limits: `--warmup` at the last period, past it, malformed and given twice; no games, no colluders, only colluders and a single server; `--period 0`; and the largest seed, delay, patience and number of regions. A full or closed output ends the report with exit code 1.
- Large runs: 100,000 rejoins with a log or a trace, 100,000 games in a period, and 1 to 4,096 committees. None panicked, and twice the rejoins took about twice the time.

### For the owner to decide
README.md or NOTES.md allows each of these, so none is counted as a bug.

1. **Rescues look safer against `usurp` than they are.** Take `--servers 48 --committees 4 --colluders 20 --rejoins 200 --rule random`. With `--tactic usurp --rescue 2`, committee 3's chain is whole, and colluders are above two thirds of it for 47 of its games, but only 3 are forged. `--tactic lie` forges all 47. The usurpers go on signing in an old term's name, as NOTES.md says, while README.md's table says that above two thirds "results are forged". Should they sign in the current term's name once it's rescued?
2. **A rescue can turn an undecided game into a forged one.** That same `usurp` run has 0 forged results without `--rescue`, and 3 with it. A stand-in certifies a handover even to members who are over two thirds colluders. Rule 10 holds, since no true result is lost, but README.md tells only of what rescues gain. Should it warn of this?
3. **`--warmup` doesn't apply to the status or to `compromised:`.** This is the open question in NOTES.md. `--rejoins 3000 --warmup 2900` prints `compromised: 2 of 16 committees`, though those two have worst shares of 22.9% and 29.5% in the counted periods. Someone who compares settled states by that line still counts the warm-up. Should the report give both counts?
4. **A committee that's left empty stalls, whatever the tactic.** In `--servers 8 --committees 8 --colluders 1 --rejoins 20 --newcomers 100`, committee 4 ends with 14 members and all 15 of its games undecided. README.md's table shows no stall under `lie`. It takes very small committees. Should the table mention it?
5. **Nothing warns of a run that's too large.** `--servers 100000 --committees 1000 --rejoins 1 --newcomers 0` passed 4.7 GB in 7 s, when it was stopped by hand. Its copies of the circle alone would take 40 GB. `--committees 2` takes nearly 4 minutes, for 369 million messages. One cost isn't in README.md's table: joins that come faster than messages arrive. `--rejoins 3000 --period 0` takes 1.4 GB, against about 110 MB at the default period. Should the program estimate a run's size first?
