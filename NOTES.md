# Notes

## Open questions about the spec
None.

## Rules that must always hold
1. Every server belongs to exactly one committee in each period.
2. A newcomer lands at a random place, and displaces its neighbors to random places. Nobody else moves.
3. No result is accepted unless more than two thirds of that period's committee endorsed it. That's the servers that the joins put there, even once it's compromised, whatever colluders sign, however many they are, and in whatever order messages arrive. Nobody counts twice, and outsiders don't count.
4. Every committee that endorses a result can be traced back to the founders, through handovers that more than two thirds of each outgoing committee signed.
5. An honest server signs nothing for a committee until it has seen that committee's handover certified.
6. A committee is reported as compromised if, and only if, it was at least one third dishonest in some period.
7. While a committee has never been compromised, each of its games gets its true result, however slow or lossy the network is.
8. Every membership in a certified chain is the real one, so no server's endorsement counts for two committees in one period.

## Other rules
- The founders are spaced evenly around the circle in a random order, so the committees begin equal in size, give or take one. There can't be more committees than founders.
- A newcomer's neighbors are the servers in the region where it lands. Those that it displaces don't displace others.
- A rejoin is one period, in which the colluder both leaves and joins. Honest servers never leave, and later newcomers are all honest.
- The colluders are the lowest-numbered servers. The one that rejoins is in the committee where their share is smallest, and of equals it's the lowest-numbered. With no colluders, `--rejoins` is ignored.
- Newcomers and rejoins come in a random order. For one seed, the joins don't depend on the tactic, the games or the network.
- A committee needs a handover only if its members changed, and not if they merely moved within its arc.
- A join pauses only the committees whose members it changes. The others go on voting.
- Games go to the committees in turn, beginning in period 0. A game belongs to the members of its own period, even if it reaches them after they've moved on.
- An honest server endorses the first outcome that it hears for a game, and no other.
- An undecided game gets no second vote, even if its committee recovers.
- Joins and game reports aren't signed, and are trusted to come from the simulator.
- The archive hears of each join as a server does, by one message, which the `network:` line counts. It sends none.
- The archive accepts a handover only from a committee's real outgoing members to its real next ones, dated in the period when they changed. Knowing the joins never replaces the certificate. Refused handovers are neither counted nor traced.
- The archive accepts a result only from the term that really serves in the game's period, and only once the chain has reached that term. So colluders who really are more than two thirds of a period's committee can forge that period's games, and no others.
- A signature that reaches the archive ahead of a join counts once the joins up to its period have arrived.
- `usurp` colluders who are more than two thirds of a committee sign only the handover to themselves, and none for that committee afterwards. It's accepted if their list happens to be the true one. Otherwise the committee stalls, and is reported as any stalled one is.
- A committee that can't certify a handover is stalled. It never recovers, and keeps its turn of the games, which all go undecided.
- The run goes on after a compromise, and the committee stays reported even if later joins thin the colluders out.
- A committee that a rejoin leaves empty has a share of zero, and stalls at its next handover.
- The report's sizes and shares are those of the true circle, even for a committee that's stalled. Percentages are rounded down, and of equal worst shares the earliest is shown.
- A lost message is sent again until it's acknowledged, and a run ends when all have arrived. So `--loss` has to be below 100.
- No run is refused for its size.
- The exit code is 0 for a finished run, whatever became of the committees, 1 if the report couldn't be written in full, and 2 for bad options.
