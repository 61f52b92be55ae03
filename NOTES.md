# Notes

## Open questions about the spec
- **Does a join pause all voting, or only the affected committees'?** Only theirs. A committee whose members didn't change keeps its mandate and goes on voting.
- **What becomes of a committee that can't certify its handover?** The spec gives no way to recover, and any would skip a link of the chain. So that committee never votes again, and is reported as stalled. The others go on.
- **Does the run stop when a committee is compromised?** No. It goes on, to show what the colluders make of it, and the committee stays reported even if later joins thin them out.

## Rules that must always hold
1. Every server belongs to exactly one committee in each period.
2. A newcomer lands at a random place, and displaces its neighbors to random places. Nobody else moves.
3. No result is accepted unless more than two thirds of that period's committee endorsed it. Nobody counts twice, and outsiders don't count.
4. Every committee that endorses a result can be traced back to the founders, through handovers that more than two thirds of each outgoing committee signed.
5. An honest server signs nothing for a committee until it has seen that committee's handover certified.
6. A committee is reported as compromised if, and only if, it was at least one third dishonest in some period.
7. While a committee has never been compromised, each of its games gets its true result, however slow or lossy the network is.
