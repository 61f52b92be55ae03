# Reviews

## 2027-01-09, at 83112b6: no bug found

### What was tried
- About 2,300 random communities of 1 to 48 founders, in 73,000 runs of the built program, with every tactic, both rules, bad networks, rescues and warm-ups. A separate checker rebuilt each period's members from traces. From those it worked out who rejoins, each game's fate, where a chain stalls without rescues, and the table's figures and statuses. It also checked each traced rescue's quorum, and rules 1, 7, 10 and 11 of NOTES.md. All agreed. It skipped 34 more communities, in which a stall hid the members. The timing of calls and the choice of stand-in were read in the code, and not worked out again.
- The options at their limits: `--warmup` at the last period, past it, malformed and given twice; no games, no colluders, only colluders and a single server; `--period 0`; and the largest seed, delay, patience and number of regions. A full or closed output ends the report with exit code 1.
- Large runs: 100,000 rejoins with a log or a trace, 100,000 games in a period, and 1 to 4,096 committees. None panicked, and twice the rejoins took about twice the time.

### For the owner to decide
README.md or NOTES.md allows each of these, so none is counted as a bug.

1. **Rescues look safer against `usurp` than they are.** Take `--servers 48 --committees 4 --colluders 20 --rejoins 200 --rule random`. With `--tactic usurp --rescue 2`, committee 3's chain is whole, and colluders are above two thirds of it for 47 of its games, but only 3 are forged. `--tactic lie` forges all 47. The usurpers go on signing in an old term's name, as NOTES.md says, while README.md's table says that above two thirds "results are forged". Should they sign in the current term's name once it's rescued?
2. **A rescue can turn an undecided game into a forged one.** That same `usurp` run has 0 forged results without `--rescue`, and 3 with it. A stand-in certifies a handover even to members who are over two thirds colluders. Rule 10 holds, since no true result is lost, but README.md tells only of what rescues gain. Should it warn of this?
3. **`--warmup` doesn't apply to the status or to `compromised:`.** This is the open question in NOTES.md. `--rejoins 3000 --warmup 2900` prints `compromised: 2 of 16 committees`, though those two have worst shares of 22.9% and 29.5% in the counted periods. Someone who compares settled states by that line still counts the warm-up. Should the report give both counts?
4. **A committee that's left empty stalls, whatever the tactic.** In `--servers 8 --committees 8 --colluders 1 --rejoins 20 --newcomers 100`, committee 4 ends with 14 members and all 15 of its games undecided. README.md's table shows no stall under `lie`. It takes very small committees. Should the table mention it?
5. **Nothing warns of a run that's too large.** `--servers 100000 --committees 1000 --rejoins 1 --newcomers 0` passed 4.7 GB in 7 s, when it was stopped by hand. Its copies of the circle alone would take 40 GB. `--committees 2` takes nearly 4 minutes, for 369 million messages. One cost isn't in README.md's table: joins that come faster than messages arrive. `--rejoins 3000 --period 0` takes 1.4 GB, against about 110 MB at the default period. Should the program estimate a run's size first?

## 2027-01-09, at 9587c3a: no bug found

This one looked where the review above didn't. Its five questions still stand.

### What was tried
- **The timing of calls and the choice of stand-in.** A scratch copy of the program listed every letter as it was sent and delivered, and printed the same report as the built program. A separate checker replayed those lists for 4,000 random communities of 1 to 41 founders, with periods of 0 to 100 ms, delays of up to 40 ms and up to 60% loss. From NOTES.md's rules it worked out who must send what, and in which millisecond, for the simulator, the honest servers and each tactic. All 9 million letters agreed, including those of 42,000 calls. So did the table's counts, the `network:` line, the log's calls, and which rescues and chains a trace shows. The checker failed, as it should, on each of three rules that were made wrong on purpose.
- **Whether the chances are fair.** Under each rule, 2,000 seeds were compared with a plain simulation that has its own random numbers. The worst shares, compromises, displacements, handovers and order of joins agreed within chance. No committee or outcome is favored, and no two seeds shared a stretch of 24 joins.
- **Long backlogs.** Up to 400,000 rejoins with joins far faster than messages, and 80,000 with constant rescues. None panicked, and four times the rejoins took three to five times as long.
- **Odd text in the options,** such as `1,000`, `010`, `5%`, `40ms`, `--log=false` and bytes that aren't UTF-8. Each was read rightly or refused with exit code 2.
- **README.md's figures.** Its sample trace and its 411 and 21 undecided games are exact. The memory that it gives for the default run, `--games 1000` and the long stall is about right.

### For the owner to decide
NOTES.md allows each of these, so none is counted as a bug.

1. **On a slow network, `--rescue` stops working, and the report doesn't say why.** README.md's example `--tactic stall --rejoins 3000 --seed 2 --rescue 2` leaves 21 games undecided. Add `--delay 1000` or `--period 5`, and it leaves 411, just as without `--rescue`. Handovers then fall due faster than they're certified, so every committee is behind and none can stand in. With `--delay 1000` the last call is in period 16, and the first stall comes after period 386. So none of the three stalled committees is rescued, though thirteen are sound, and the report says only `rescues: 169 called, 1 accepted`. Should a committee that's merely slow be able to stand in, or should the report count the calls that had no stand-in?
2. **A community that can't keep up looks as healthy as one that can.** `--delay 1000` reports 621 true results and no compromise, as the default run does. But the last join is at 62 s and the work goes on until 167 s, and with 3,000 rejoins, as in the run above, it's 302 s against 693 s. The only sign is the time on the `network:` line. Should the report say how long results waited?
3. **Two more costs aren't in README.md's table.** False alarms nearly triple the traffic: `--period 20` sends 15.6 million messages, and 44.5 million with `--rescue 1`, though nothing stalls. Newcomers make the committees larger for good, so `--newcomers 2000` sends 353 million and takes nearly 3 minutes. Should the table list them?
