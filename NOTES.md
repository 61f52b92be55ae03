# Notes

## Open questions about the spec
None.

## Rules that must always hold
1. Every server belongs to exactly one committee in each period.
2. A newcomer lands at a random place, and displaces its neighbors to random places. Nobody else moves.
3. No result is accepted unless more than two thirds of that period's committee endorsed it. That's the servers that the joins put there, even once it's compromised, whatever colluders sign, however many they are, and in whatever order messages arrive. Nobody counts twice, and outsiders don't count.
4. Every committee that endorses a result can be traced back to the founders, through handovers that were each signed by more than two thirds of the outgoing committee, or of a stand-in that was called.
5. An honest server signs nothing for a committee until it has seen that committee's handover certified.
6. A committee is reported as compromised if, and only if, it was at least one third dishonest in some period, even one of the warm-up.
7. While a committee has never been compromised, each of its games gets its true result, however slow or lossy the network is.
8. Every membership in a certified chain is the real one, so no server's endorsement counts for two committees in one period.
9. No rescue rests on itself. The archive accepts one only for a real handover that was called, signed by more than two thirds of the stand-in's real members in the call's period, once the stand-in's own chain has reached that term. That holds whatever any number of colluders sign, in any order of arrival.
10. A false alarm is harmless. However slow or lossy the network is, a game that gets its true result without `--rescue` gets it with it.
11. A warm-up never changes what happens in a run: the joins, calls and results are the same with it and without it. `--warmup 0` only adds its line to the heading.
12. Under `lie` or `usurp`, a game is forged exactly when colluders are above two thirds of its committee in its period, and the chain reaches that term.
13. An endorsement in the name of an ended term never counts, even though no tactic sends one.

## Other rules
- The founders are spaced evenly around the circle in a random order, so the committees begin equal in size, give or take one. There can't be more committees than founders.
- A newcomer's neighbors are the servers in the region where it lands. Those that it displaces don't displace others.
- A rejoin is one period, in which the colluder both leaves and joins. Honest servers never leave, and later newcomers are all honest.
- The colluders are the lowest-numbered servers. The one that rejoins is in the committee where their share is smallest, and of equals it's the lowest-numbered. With no colluders, `--rejoins` is ignored.
- Newcomers and rejoins come in a random order. For one seed, the joins don't depend on the tactic, the games or the network.
- A committee needs a handover only if its members changed, and not if they merely moved within its arc.
- A join pauses only the committees whose members it changes. The others go on voting.
- Games go to the committees in turn, beginning in period 0. A game belongs to the members of its own period, even if it reaches them after they've moved on.
- An honest server endorses the first outcome that it hears for a game, and no other.
- An undecided game gets no second vote, even if its committee recovers.
- Joins and game reports aren't signed, and are trusted to come from the simulator.
- The archive hears of each join as a server does, by one message, which the `network:` line counts. It sends none.
- The archive accepts a handover only if it leads from a committee's real outgoing members to its real next ones, dated in the period when they changed. Knowing the joins never replaces the certificate. Refused handovers are neither counted nor traced.
- The archive accepts a result only from the term that really serves in the game's period, and only once the chain has reached that term. So colluders who really are more than two thirds of a period's committee can forge that period's games, and no others.
- A signature that reaches the archive ahead of a join counts once the joins up to its period have arrived.
- `usurp` colluders who are more than two thirds of a committee sign only the handover to themselves, and none for that committee afterwards. It's accepted if their list happens to be the true one. Otherwise the committee stalls, and is reported as any stalled one is.
- `usurp` colluders endorse each game's false result just as `lie` colluders do, in the name of the term that really serves in the game's period, even after handing that committee to themselves.
- A committee that can't certify a handover is stalled. It keeps its turn of the games, which all go undecided unless it's rescued. Its status says "stalled" only if a handover is still missing at the end.
- The run goes on after a compromise, and the committee stays reported even if later joins thin the colluders out.
- A committee that a rejoin leaves empty has a share of zero, and can't certify its next handover itself.
- The report's sizes and shares are those of the true circle, even for a committee that's stalled. Percentages are rounded down, and of equal worst shares the earliest is shown.
- A lost message is sent again until it's acknowledged, and a run ends when all have arrived. So `--loss` has to be below 100.
- No run is refused for its size.
- The exit code is 0 for a finished run, whatever became of the committees, 1 if the report couldn't be written in full, and 2 for bad options.

With `--rescue N`, where N is at least 1:
- Just before the join of period P, a committee is *behind* if the oldest handover missing from its chain in the archive was due in period P − N or earlier. That's so even if the archive hasn't yet heard of the join that made it due.
- With that join, each committee that's behind gets one *call*, for that handover alone. Nothing is called after the last join.
- The call's *stand-in* is the next committee by number, wrapping round, that isn't behind, even if it's compromised or empty. A further call for the same handover searches on from the last stand-in, and may come round to it again. If every committee is behind, there's no call.
- A call is one message to the archive, and one to each server that's in the stand-in in period P, or among the handover's incoming members, or both. It's trusted as a join is.
- Each honest member of the stand-in's period P term signs each call once, even if it has moved on or the rescue is no longer needed. It first waits for the handover to that term. The signature goes to each incoming member and to the archive.
- More than two thirds of that term certify the handover, and the incoming members then do all that they had put off. Signatures on different calls never add up, with each other or with the outgoing members'.
- The archive keeps the first certificate that it can accept for a handover, of either kind. A signature waits if it's ahead of its call, or of either committee's chain. If one message makes two certificates acceptable, either may be kept.
- A stand-in never decides another committee's game, and a rescue never clears "COMPROMISED".
- No tactic signs a call, and a rescue changes nothing that colluders send.
- The table's `rescued` column counts the handovers accepted from a stand-in, and `handovers` includes them. The `rescues:` line counts the calls and those handovers.
- If there were periods in which every committee was behind, even a lone one, the next line counts them: `no stand-in: every committee was behind in 1,200 periods`, or `in 1 period`. Otherwise there's no such line. The log and the trace don't show those periods.
- `--log` lists the calls right after their join, in order of committee.
- Before a game's own chain, `--trace` shows every other chain on which that rests, directly or through further rescues. Each appears once, in order of committee, from its founders to the last term relied on.

With `--warmup N`:
- N is from 0 to the run's last period, which is the number of joins, so ignored `--rejoins` don't count. Anything else is refused before the run, as a bad option.
- The heading's third line is `counted from period N`, with no commas in the number.
- The table and `results:` count the games played in period N or later. Games keep their numbers and their committees.
- `handovers` and `rescued` count the accepted handovers that were due in period N or later, whenever they were called or accepted.
- The worst share is the largest from period N on, and of equals the earliest of those. Period N counts even if the members didn't change then.
- `rescues:` counts the calls made in period N or later, whichever handover they're for. Its `accepted` is the total of the `rescued` column, so it leaves out a rescue of a handover that was due in the warm-up, even if its call is counted.
- `no stand-in:` counts only the periods from N on, and is left out if there are none.
- `--log` begins with period N's line.
- The status, the `compromised:` line, the `network:` line and `--trace` cover the whole run, so a status or a trace may name a period before N. A warm-up never hides a compromise, and there's no second count of compromises for the periods after it.
