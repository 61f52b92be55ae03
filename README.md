# Committees that keep reshuffling

An online chess community has too many volunteer servers for all of them to vote on each game's result, so it divides them into small committees. Dishonest servers, the *colluders*, keep leaving and rejoining in the hope of gathering in one committee. The defense is to reshuffle the committees on every join. This program simulates such a community on an unreliable network, so that you can see how well that works. It reports what became of the games, and each committee's worst dishonest share.

## The community

- Servers sit on a circle, and each equal arc of it is a *committee*. The servers that are there at the start are the *founders*.
- The founding is *period* 0, and each join begins the next period. Games end in every period, and go to the committees in turn.
- A server that joins lands at a random place. By the *cuckoo rule*, it also scatters the servers in that *region*, which is a small part of an arc, to random places.
- A committee's *term* lasts from one change of its members to the next. Its *real* members are the servers that the founding and the joins put there.
- When a term ends, its members sign a *handover*, which names the next members. A handover or a game's result is *certified* once more than two thirds of the term have signed it. A signature on a result is an *endorsement*.
- One more node, the *archive*, keeps the results. It also keeps each committee's *chain*, which is the handovers that it has accepted for that committee, from the founders on. It accepts a result only from a term that the chain has reached.
- A committee is *compromised* once a third or more of its members collude. It's *stalled* if it can't certify a handover, and then its later games go undecided.

## Running it

Run `stet build` first, which writes the program to tmp/main. `tmp/main --help` lists its options. With no options, it simulates 1,024 servers in 16 committees, 40 of them colluding, which takes about 4 s and 30 MB. This smaller run turns the cuckoo rule off with `--rule random`, so that a join displaces nobody:

    $ tmp/main --servers 128 --committees 4 --regions 8 --colluders 16 --rejoins 100 --rule random
    128 founders in 4 committees, random rule, seed 1
    16 colluders (lie), 100 rejoins, 20 honest newcomers

    committee  size  handovers    worst share  in period  true  forged  undecided  status
            0    33         53   7/35 = 20.0%         12    31       0          0  sound
            1    35         49   4/33 = 12.1%         11    30       0          0  sound
            2    48         36  16/45 = 35.5%         46    24       0          6  COMPROMISED in period 43
            3    32         32   3/32 =  9.3%          0    30       0          0  sound

    compromised: 1 of 4 committees
    results: 115 true, 0 forged, 6 undecided
    network: 267048 sent, 13291 lost, 12717 repeated, in 12303 ms

Here all 16 colluders gathered in committee 2. They reached a third of it in period 43, and kept six of its games from being decided. Leave out `--rule random`, and all four committees stay sound. The report has a row for each committee:

| Column | What it says |
|-|-|
| `size` | This is how many members the committee has at the end. |
| `handovers` | This is how many handovers its chain has. |
| `worst share`, `in period` | This is the largest share that colluders had of it, and when they first had that. Committee 2's was 16 of 45 members, in period 46. |
| `true`, `forged`, `undecided` | These count its games. A certified result is *true* if it's how the game ended, and otherwise it's *forged*. A game with no certified result is *undecided*. |
| `status` | This is `sound` if the committee was never compromised, and otherwise gives the first period in which it was. If it's stalled at the end, the status also names the last term in its chain. |

The `compromised:` and `results:` lines add up the rows. The `network:` line counts the messages that were sent, and how many of those were lost or were repeats. It ends with the simulated time at which the last one arrived.

### Following a result

`--log` lists every join and every game's result. `--trace GAME` follows one game's committee along its chain, with who came in and went out at each handover:

    $ tmp/main --servers 12 --committees 2 --regions 3 --colluders 1 --rejoins 2 --newcomers 2 --trace 5
    period 0: committee 0 is founded by 1 2 5 6 8 10
    period 1: handed over by 5 of 6; in: 0; out: 8
    period 2: handed over by 5 of 6; in: 3 9; out: 0
    period 3: handed over by 5 of 7; in: 12; out: 1 3 9 10
    period 4: handed over by 3 of 4; in: 0 3; out: none
    period 4: game 5 ended 0-1, and committee 0 certified it, by 5 of 6
    endorsers: 2 3 5 6 12

    12 founders in 2 committees, cuckoo rule, seed 1
    1 colluder (lie), 2 rejoins, 2 honest newcomers

    committee  size  handovers  worst share  in period  true  forged  undecided  status
            0     6          4  1/6 = 16.6%          1     3       0          0  sound
            1     8          4  1/5 = 20.0%          2     2       0          0  sound

    compromised: 0 of 2 committees
    results: 5 true, 0 forged, 0 undecided
    network: 546 sent, 33 lost, 25 repeated, in 618 ms

### Choosing the colluders' tactic

What colluders can do depends on their share of a committee and on `--tactic`:

| Tactic | They sign | From one third | Above two thirds |
|-|-|-|-|
| `lie` | true handovers and false results | games are undecided | results are forged |
| `stall` | nothing | games are undecided, and the next handover stalls the committee | the same |
| `usurp` | as for `lie`, and handovers to themselves | games are undecided | results are forged, and the next handover stalls the committee, unless the colluders alone really are its next members |

A committee that's left empty stalls under any tactic, since it has nobody to sign its next handover. That takes very small committees. In `--servers 8 --committees 8 --colluders 1 --rejoins 20 --newcomers 100`, committee 4's only member leaves in period 3. The committee ends with 14 members, but all 15 of its games are undecided.

### Rescuing a stalled committee

A stall is for good, unless the run has `--rescue N`. Then a committee whose handover is N periods overdue is *behind*, and *calls* on another, its *stand-in*, to certify that handover, so that its waiting games can go ahead. A committee that's merely slow may be rescued too, and a call for one is a *false alarm*.

    tmp/main --tactic stall --rejoins 3000 --seed 2              # committees stall, and 411 games are undecided
    tmp/main --tactic stall --rejoins 3000 --seed 2 --rescue 2   # others rescue them, and only 21 are

The report gains a `rescued` column, which says how many of a committee's `handovers` came from a stand-in, and a `rescues:` line, which counts the calls and those handovers. The log lists the calls, and a trace begins with the other committees' chains on which the game rests. NOTES.md has the exact rules.

### Leaving out a warm-up

Colluders need time to gather, so the opening periods flatter a long run. `--warmup N` leaves the periods before N out of the log, and out of the report's games, handovers, calls, periods with no stand-in and worst shares. The run itself is the same. The status, the `compromised:` and `network:` lines and `--trace` still cover all of it. So a committee that was compromised during the warm-up is reported, even if its worst share since then is under one third.

    tmp/main --rejoins 3000                # in committees this small, the cuckoo rule only slows the colluders
    tmp/main --rejoins 3000 --warmup 500   # this is the same run, counted from period 500 on

## Before you draw a conclusion

**One run is one seed.** The same options always give the same run, and `--seed` chooses another. The default run has no compromised committee, but 18 of the seeds from 1 to 40 have at least one. So try many seeds before you call a setting safe.

**A true result may have waited any length of time.** A run goes on until every message has arrived, so the results don't show whether the community kept up with its joins. To see that, compare the time on the `network:` line, which is when the work ended, with that of the last join, which is the number of joins times `--period`. The default run's 620 joins are 100 ms apart, so its last is at 62 s, and its work ends `in 62444 ms`. `--delay 1000` reports the same 621 true results, but its work ends `in 166613 ms`, at 167 s. The 105 s after the last join are its backlog.

**A rescue can turn undecided games into forged ones.** A stand-in certifies a handover whoever the incoming members are, even if more than two thirds of them collude. `--servers 48 --committees 4 --colluders 20 --rejoins 200 --rule random --tactic usurp` has 154 true results, none forged and 67 undecided, because the committee that colluders capture stalls. With `--rescue 2` it goes on, and 47 of those undecided games are forged: 154 true, 47 forged and 20 undecided.

**Rescues can't help a community whose handovers all fall due faster than they're certified.** A committee that's behind can't stand in, whether it's stalled or only slow. While every committee is behind, nothing is called, and the report counts those periods on a `no stand-in:` line, which it leaves out if there are none. `--tactic stall --rejoins 3000 --seed 2 --rescue 2` leaves 21 games undecided, but with `--delay 1000` it leaves 411, as many as with no rescue, though thirteen committees are sound:

    rescues: 169 called, 1 accepted
    no stand-in: every committee was behind in 3,004 periods

## Costs and limits

No run is refused for its size, and one that runs out of memory stops without a report. These cost the most:

| Cost | Example |
|-|-|
| Each server has its own copy of the circle, so memory grows with the square of their number. | `--servers 8192 --committees 128` takes 700 MB, and a tenth of a second for each join. |
| In a handover, each outgoing member writes to each incoming one, so large committees are slow. | `--servers 8192`, in the default 16 committees, takes 1 GB, and 5 s for each join. |
| Every copy of a message is delivered, and at the worst loss there are a hundred of each. | `--loss 99` takes 14 minutes and 800 MB. |
| Every result is kept, and so is every handover and endorsement that waits on a stalled committee. | `--games 1000` takes 3 GB, and `--tactic stall --rejoins 20000` takes 1.4 GB. |
| Usurpers' endorsements wait on a stalled committee too. That memory, and the time that goes with it, are accepted. | `--servers 48 --committees 1 --colluders 48 --rejoins 200 --tactic usurp --games 1000` takes about 800 MB. |
| When joins outrun messages, the messages pile up. | `--rejoins 3000 --period 0` takes 1.4 GB, against about 80 MB at the default period. |
| Newcomers make the committees larger for good. | `--newcomers 2000` sends 353 million messages, against the default run's 16 million. |
| Each false alarm costs about as many messages as a handover. | `--period 20` sends 16 million messages, and 44 million with `--rescue 1`. |

## How it works

1. The simulator announces a join with fresh shared randomness, and each server applies the cuckoo rule itself (src/circle.stet). So does the archive, which keeps a register of every committee's real terms (src/register.stet).
2. If a committee's members changed, each outgoing member signs the new list, and sends that to the incoming members and to the archive.
3. An incoming member signs nothing for the committee until more than two thirds of the outgoing ones have signed the list that it worked out (src/server.stet).
4. Players report a game to its committee, whose members send their endorsements to the archive.
5. The archive accepts a handover only from one real term to the next, signed by more than two thirds of the outgoing members. It accepts a result from more than two thirds of the term that really serves in the game's period, once the chain of handovers has reached that term (src/archive.stet, src/ledger.stet). A signature that overtakes a join or a handover waits for it.
6. With `--rescue`, the simulator looks at the archive before each join, and calls on a stand-in for each committee that's behind (src/lookout.stet). More than two thirds of the stand-in's members then take the outgoing members' place in steps 2, 3 and 5, by signing the call. The archive first waits for the call, and for the stand-in's own chain to reach their term.

The network delays, loses, repeats and reorders messages, and joins don't wait for it. Signatures are ideal and not cryptographic: only a server's key can make one.

## What's proved

These hold in every run, whatever the network delays, repeats or reorders, however many servers collude, and whatever they sign with their own keys (src/guarantees.stet):

- Every result in the archive was endorsed by more than two thirds of the real members of the game's committee in the game's period, even if it's compromised. Nobody else is counted, so no server's endorsement counts for two committees in one period. Nor does one count in the name of any term but the one that really serves then.
- A game that has a result was really played, and ended that way, unless colluders were more than two thirds of those members. So a committee that has never been compromised has no false result, and none for a game that was never played.
- Every membership in a chain is the real one. Each handover leads from one real term to the very next, and is dated when that began. It was either signed by more than two thirds of the real outgoing members, or rescued.
- The simulator calls only for a real handover, and only on a real term. Every rescue answers such a call, which more than two thirds of the stand-in's real members in the call's period signed. The stand-in is another committee, whose own chain has reached that term.
- No rescue rests on itself, even by way of other rescues. So every result leads back to founders.
- Honest servers are never wrong about where a server sits, and sign only true handovers, true results and calls that were made.
- Every committee's dishonest share is measured in every period, among its real members. The share that's kept as its worst is the largest, leaving out any warm-up. The committee is marked as compromised from the first period in which its share reaches one third.
- A committee's status begins with "COMPROMISED" if it was ever at least one third dishonest, even during the warm-up, and otherwise with "sound". The count of compromised committees follows the same rule.

These hold of the parts:

- Every server on the circle is in exactly one committee.
- A join moves the newcomer and, under the cuckoo rule, the servers in the region where it lands, to the places that the shared randomness gives. Nobody else moves. Any committee that gains or loses a member begins a new term.
- An honest server signs for a term only if it's a member. Unless that's the founders' term, it first needs the handover to it, signed by more than two thirds of the outgoing members, or of a stand-in that it heard called (src/memory.stet).
- A signature counts only once, only from a member, and only for the statement that was signed. A certificate is complete once it has signatures from more than two thirds of a real term's members, and no sooner.
- Every signature that the archive counts really arrived, and no later message changes an accepted handover or result.
- A committee's record in the archive takes each complete certificate that it's offered, if that fits its chain, and takes no other. A result fits if it's the game's first, and comes from the chain's term for that period. A handover fits if it follows the chain's last term and last result, and comes from that term or a stand-in (src/ledger.stet).
- While a committee is under one third dishonest, any two groups of more than two thirds of it share an honest member.
- Given which committees are behind, the search for a stand-in finds the next that isn't, and fails only if all are. Each that's behind gets a call unless all are, and a period is noted as having no stand-in exactly when all are.
- Given each committee's dishonest share, the colluder who's chosen to rejoin is one of those who sit where it's smallest.

The proofs stop there. They don't rule out a false result: colluders who are more than two thirds of a committee can forge its games. Nor do they show that any game is decided or any handover certified, that a run ends, or that it never panics. Indexes and overflow that aren't proved safe are checked as it runs. The proofs assume that signatures can't be faked, and that only the simulator sends joins, game reports and calls.

## What's only tested

Tests check the following on examples and on random runs, but nothing proves it:

- That a committee decides every game until it's compromised. That takes the network to deliver each letter, the servers to sign once they may, and the archive to offer each complete certificate to its ledger.
- That under `lie` or `usurp` a game is forged whenever colluders are above two thirds of its committee in its period and the chain reaches that term, and only if the chain does.
- That a false alarm is harmless: a game that gets its true result without `--rescue` gets it with it.
- That a called handover is certified if the stand-in's chain reaches its term and under a third of that term collude, and that the waiting games then go ahead.
- Which committees are behind, which handover is called, where the search for its stand-in begins, and who's sent the call.
- That the archive follows every join that arrives, and loses no good signature that comes ahead of a join, a call or a chain.
- That an honest server signs each statement only once, and endorses only the first outcome that it hears.
- That the committees begin equal in size, give or take one, and that one begins a new term only if its members changed.
- That places, outcomes and the order of joins are random, and that for one seed the joins don't depend on the tactic, the games or the network.
- That the network loses and delays messages as the options say, and holds only one copy of each at a time.
- That a warm-up changes no join, call or result, and which games, handovers, calls and periods with no stand-in it leaves out.
- The colluders' tactics, and that the colluder who's chosen is the one who rejoins.
- The options, and the rest of what's printed: the report's figures, periods and layout, whether a status says "stalled", the log and the trace.

Whole runs on random small communities and bad networks are compared with a plain model (src/model.tests), and so are the report, the log and the trace that the command prints for them (src/report.tests, src/history.tests). src/protocol.tests replays such runs with letters in any order and colluders who sign false handovers and verdicts, and checks each honest signature as it's sent. With any number of colluders, who may sign for terms that have ended or never were, it checks that the archive accepts exactly what the real members certified. It does the same with calls, including ones that have two committees call on each other, and ones that colluders make up. The model works out the calls, and the periods with no stand-in, for itself only where every message arrives before the next join, or none does. slow/rescue.sh, which the gate doesn't run, tries rescues on twelve long runs, and on one whose network is too slow for them. slow/seeds.sh, which it doesn't run either, tries the forty seeds. Whether the cuckoo rule keeps a committee under one third is a matter of chance, which the simulator measures and nothing guarantees.
