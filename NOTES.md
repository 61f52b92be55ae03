# Notes

## Open questions about the spec
None.

## Rules that must always hold
1. Every server belongs to exactly one committee in each period.
2. A newcomer lands at a random place, and displaces its neighbors to random places. Nobody else moves.
3. The archive accepts only what a committee's real members certified. Those are the servers that the joins put there. That holds even once it's compromised, whatever any number of colluders sign, and in whatever order messages arrive.
   - A result needs more than two thirds of the term that really serves in the game's period, signing in that term's name, and the chain has to have reached that term. Nobody counts twice, and neither an outsider nor an endorsement in an ended term's name counts. So no server's endorsement counts for two committees in one period.
   - A handover has to lead from the real outgoing members to the real next ones, and be dated in the period when they changed. Knowing the joins never replaces its certificate.
4. Every committee that endorses a result can be traced back to the founders, through handovers that were each signed by more than two thirds of the outgoing committee, or of a stand-in that was called.
5. An honest server signs nothing for a committee until it has seen that committee's handover certified.
6. A committee is reported as compromised if, and only if, it was at least one third dishonest in some period. No warm-up hides that, and no later join or rescue clears it.
7. While a committee has never been compromised, each of its games gets its true result, however slow or lossy the network is.
8. No rescue rests on itself. The archive accepts one only for a real handover that was called, signed by more than two thirds of the stand-in's real members in the call's period, once the stand-in's own chain has reached that term. That holds whatever any number of colluders sign, in any order of arrival.
9. A false alarm is harmless. However slow or lossy the network is, a game that gets its true result without `--rescue` gets it with it.
10. A warm-up never changes what happens in a run: the joins, calls and results are the same with it and without it. `--warmup 0` only adds its line to the heading.
11. Under `lie` or `usurp`, a game is forged exactly when colluders are above two thirds of its committee in its period, and the chain reaches that term. That's so even after usurpers have handed the committee to themselves. They do that at the first handover at which they're above two thirds of its outgoing members, and sign no other handover for it, then or afterwards.

## Other rules
- The founders are spaced evenly around the circle in a random order. There can't be more committees than founders.
- A rejoin is one period, in which the colluder both leaves and joins. Honest servers never leave, and later newcomers are all honest.
- The colluders are the lowest-numbered servers. Of those who sit where their share is smallest, the lowest-numbered one rejoins. With no colluders, `--rejoins` is ignored.
- A committee needs no handover if its members merely moved within its arc.
- A join pauses only the committees whose members it changes. The others go on voting.
- A game belongs to the members of its own period, even if it reaches them after they've moved on.
- An undecided game gets no second vote, even if its committee recovers.
- Joins, game reports and calls aren't signed.
- The archive hears of each join as a server does, by one message, which the `network:` line counts. It sends none.
- A handover that the archive refuses is neither counted nor traced.
- A signature that reaches the archive ahead of a join counts once the joins up to its period have arrived.
- A stalled committee keeps its turn of the games.
- A committee that a rejoin leaves empty has a share of zero.
- The report's sizes and shares are those of the true circle, even for a committee that's stalled. Percentages are rounded down.
- A lost message is sent again until it's acknowledged, so `--loss` has to be below 100.
- The exit code is 0 for a finished run, whatever became of the committees, 1 if the report couldn't be written in full, and 2 for bad options.

With `--rescue N`, where N is at least 1:
- Just before the join of period P, a committee is *behind* if the oldest handover missing from its chain in the archive was due in period P − N or earlier. That's so even if the archive hasn't yet heard of the join that made it due.
- With that join, each committee that's behind gets one *call*, for that handover alone. Nothing is called after the last join.
- The call's *stand-in* is the next committee by number, wrapping round, that isn't behind, even if it's compromised or empty. A further call for the same handover searches on from the last stand-in, and may come round to it again.
- A call is one message to the archive, and one to each server that's in the stand-in in period P, or among the handover's incoming members, or both.
- Each honest member of the stand-in's period P term signs each call once, even if it has moved on or the rescue is no longer needed. It first waits for the handover to that term. The signature goes to each incoming member and to the archive.
- More than two thirds of that term certify the handover, and the incoming members then do all that they had put off. Signatures on different calls never add up, with each other or with the outgoing members'.
- The archive keeps the first certificate that it can accept for a handover, of either kind. A signature waits if it's ahead of its call, or of either committee's chain. If one message makes two certificates acceptable, either may be kept.
- No tactic signs a call.
- The `no stand-in:` line follows the `rescues:` line, even for a lone committee. It reads `no stand-in: every committee was behind in 1,200 periods`, or `in 1 period`.
- `--log` lists the calls right after their join, in order of committee.
- Before a game's own chain, `--trace` shows every other chain on which that rests, directly or through further rescues. Each appears once, in order of committee, from its founders to the last term relied on.

With `--warmup N`:
- N is from 0 to the run's last period, which is the number of joins, so ignored `--rejoins` don't count. Anything else is refused before the run, as a bad option.
- The heading's third line is `counted from period N`, with no commas in the number.
- `handovers` and `rescued` count the accepted handovers that were due in period N or later, whenever they were called or accepted.
- The worst share is the largest from period N on, and of equals the earliest of those. Period N counts even if the members didn't change then.
- `rescues:` counts the calls made in period N or later, whichever handover they're for. Its `accepted` is the total of the `rescued` column, so it leaves out a rescue of a handover that was due in the warm-up, even if its call is counted.
