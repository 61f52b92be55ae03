# Notes

## Open questions about the spec
- **Who is "that period's committee", once colluders have usurped it?** Whoever its certified handovers name, since the archive never sees the circle. So from then on, rule 3 below holds only of those members, and rule 1 only of the true circle. With `--servers 4 --committees 1 --colluders 3 --rejoins 0 --newcomers 9 --tactic usurp --trace 10`, it accepts a forged result from 3 servers when the true committee has 13. A usurper that moves elsewhere can endorse results for two committees in one period. The report does call the committee compromised and usurped. The alternative is for the archive to work out the circle from the public joins and refuse any other successor, so that such a committee would stall.
- **Does a game that a compromised committee leaves undecided get another vote?** No. It stays undecided, even if the committee recovers in the next period. The alternative is to put it to a later term, as a game of that term's period.
- **Does a join pause all voting, or only the affected committees'?** Only theirs. A committee whose members didn't change keeps its mandate and goes on voting.
- **What becomes of a committee that can't certify its handover?** The spec gives no way to recover, and any would skip a link of the chain. So that committee never votes again, and is reported as stalled. It's still given its turn of the games, which all go undecided. The others go on.
- **Does the run stop when a committee is compromised?** No. It goes on, to show what the colluders make of it, and the committee stays reported even if later joins thin them out.

## Rules that must always hold
1. Every server belongs to exactly one committee in each period.
2. A newcomer lands at a random place, and displaces its neighbors to random places. Nobody else moves.
3. No result is accepted unless more than two thirds of that period's committee endorsed it. Nobody counts twice, and outsiders don't count.
4. Every committee that endorses a result can be traced back to the founders, through handovers that more than two thirds of each outgoing committee signed.
5. An honest server signs nothing for a committee until it has seen that committee's handover certified.
6. A committee is reported as compromised if, and only if, it was at least one third dishonest in some period.
7. While a committee has never been compromised, each of its games gets its true result, however slow or lossy the network is.

## Other rules
- The founders are spaced evenly around the circle in a random order, so the committees begin equal in size, give or take one. There can't be more committees than founders.
- A newcomer's neighbors are the servers in the region where it lands. Those that it displaces don't displace others.
- A rejoin is one period, in which the colluder both leaves and joins. Honest servers never leave, and later newcomers are all honest.
- The colluders are the lowest-numbered servers. The one that rejoins is in the committee where their share is smallest, and of equals it's the lowest-numbered. With no colluders, `--rejoins` is ignored.
- Newcomers and rejoins come in a random order. For one seed, the joins don't depend on the tactic, the games or the network.
- A committee needs a handover only if its members changed, and not if they merely moved within its arc.
- Games go to the committees in turn, beginning in period 0. A game belongs to the members of its own period, even if it reaches them after they've moved on.
- An honest server endorses the first outcome that it hears for a game, and no other.
- The archive refuses a handover that's dated at or before a period for which it has that committee's result.
- A committee that a rejoin leaves empty has a share of zero, and stalls at its next handover.
- The report's sizes and shares are those of the true circle, even for a committee that's stalled or usurped. Percentages are rounded down, and of equal worst shares the earliest is shown.
- A lost message is sent again until it's acknowledged, and a run ends when all have arrived. So `--loss` has to be below 100.
- The exit code is 0 for a finished run, whatever became of the committees, 1 if the report couldn't be written in full, and 2 for bad options.
