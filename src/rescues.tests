// What the command prints when committees call on each other.
import server/scenarios
import ./main { expect_output }

test "a rescued committee decides its waiting game, which is traced through the stand-in"
    with scenarios {
  options = "--servers 10 --committees 2 --regions 3 --colluders 2 --tactic stall --rejoins 0 "
    + "--newcomers 5 --rescue 2 --log --seed 119 --trace 3"
  expect_output(options, """
    period 0: the founding
      game 1 ended 0-1, and committee 0 left it undecided
    period 1: newcomer 10 lands in committee 1 and displaces 1; handovers due: 1
      game 2 ended 1/2-1/2, and committee 1 certified it, by 5 of 6
    period 2: newcomer 11 lands in committee 0 and displaces 2; handovers due: 0 1
      game 3 ended 0-1, and committee 0 certified it, by 4 of 5
    period 3: newcomer 12 lands in committee 0 and displaces 2; handovers due: 0 1
      game 4 ended 1-0, and committee 1 certified it, by 6 of 8
    period 4: newcomer 13 lands in committee 0 and displaces 2; handovers due: 0 1
      committee 0 lacks its handover of period 2, and calls on committee 1
      game 5 ended 1-0, and committee 0 certified it, by 4 of 5
    period 5: newcomer 14 lands in committee 0 and displaces 1; handovers due: 0
      game 6 ended 1/2-1/2, and committee 1 certified it, by 7 of 9

    period 0: committee 1 is founded by 2 4 5 8 9
    period 1: handed over by 4 of 5; in: 10; out: none
    period 2: handed over by 5 of 6; in: 0; out: none
    period 3: handed over by 5 of 7; in: 11; out: none
    period 4: handed over by 6 of 8; in: 6; out: none
    period 0: committee 0 is founded by 0 1 3 6 7
    period 2: rescued in period 4 by committee 1, by 7 of 9; in: 11; out: 0
    period 2: game 3 ended 0-1, and committee 0 certified it, by 4 of 5
    endorsers: 3 6 7 11

    10 founders in 2 committees, cuckoo rule, seed 119
    2 colluders (stall), 0 rejoins, 5 honest newcomers

    committee  size  handovers  rescued  worst share  in period  true  forged  undecided  status
            0     6          4        1  2/5 = 40.0%          0     2       0          1  COMPROMISED in period 0
            1     9          4        0  1/7 = 14.2%          2     3       0          0  sound

    compromised: 1 of 2 committees
    results: 5 true, 0 forged, 1 undecided
    rescues: 1 called, 1 accepted
    network: 502 sent, 0 lost, 0 repeated, in 502 ms

    """)
}

test "a further call moves on from a stand-in that's compromised" with scenarios {
  options = "--servers 12 --committees 3 --regions 2 --colluders 4 --tactic stall --rejoins 0 "
    + "--newcomers 6 --rescue 1 --log --seed 4560"
  expect_output(options, """
    period 0: the founding
      game 1 ended 1-0, and committee 0 certified it, by 3 of 4
    period 1: newcomer 12 lands in committee 2 and displaces 2; handovers due: 2
      game 2 ended 1-0, and committee 1 left it undecided
    period 2: newcomer 13 lands in committee 2 and displaces 2; handovers due: 1 2
      game 3 ended 1/2-1/2, and committee 2 certified it, by 4 of 5
    period 3: newcomer 14 lands in committee 2 and displaces 3; handovers due: 1 2
      committee 1 lacks its handover of period 2, and calls on committee 2
      game 4 ended 1/2-1/2, and committee 0 certified it, by 3 of 4
    period 4: newcomer 15 lands in committee 1 and displaces 3; handovers due: 1 2
      committee 1 lacks its handover of period 3, and calls on committee 2
      game 5 ended 0-1, and committee 1 certified it, by 5 of 7
    period 5: newcomer 16 lands in committee 0 and displaces 2; handovers due: 0 1 2
      committee 1 lacks its handover of period 4, and calls on committee 2
      game 6 ended 0-1, and committee 2 left it undecided
    period 6: newcomer 17 lands in committee 1 and displaces 3; handovers due: 0 1
      committee 1 lacks its handover of period 4, and calls on committee 0
      game 7 ended 0-1, and committee 0 certified it, by 3 of 4

    12 founders in 3 committees, cuckoo rule, seed 4560
    4 colluders (stall), 0 rejoins, 6 honest newcomers

    committee  size  handovers  rescued  worst share  in period  true  forged  undecided  status
            0     4          2        0  1/4 = 25.0%          0     3       0          0  sound
            1     8          5        3  2/4 = 50.0%          0     1       0          1  COMPROMISED in period 0
            2     6          5        0  2/6 = 33.3%          5     1       0          1  COMPROMISED in period 5

    compromised: 2 of 3 committees
    results: 5 true, 0 forged, 2 undecided
    rescues: 4 called, 3 accepted
    network: 622 sent, 0 lost, 0 repeated, in 605 ms

    """)
}

test "a trace follows a rescue that rests on another" with scenarios {
  options = "--servers 12 --committees 3 --regions 2 --colluders 3 --tactic stall --rejoins 3 "
    + "--newcomers 6 --rescue 1 --seed 36 --trace 6"
  expect_output(options, """
    period 0: committee 0 is founded by 1 6 7 8
    period 3: handed over by 3 of 4; in: 0 4; out: none
    period 4: rescued in period 5 by committee 1, by 3 of 4; in: 15; out: 1 8
    period 6: handed over by 4 of 5; in: 3 14; out: 0
    period 0: committee 1 is founded by 0 4 5 9
    period 1: handed over by 3 of 4; in: 3; out: none
    period 2: handed over by 4 of 5; in: 12; out: none
    period 3: handed over by 5 of 6; in: 14; out: 0 4
    period 5: handed over by 4 of 5; in: 16; out: 3 14
    period 0: committee 2 is founded by 2 3 10 11
    period 1: handed over by 3 of 4; in: 12; out: 3
    period 2: handed over by 3 of 4; in: 13; out: 12
    period 4: handed over by 3 of 4; in: 1 8; out: none
    period 5: rescued in period 6 by committee 0, by 5 of 6; in: 3 14; out: none
    period 5: game 6 ended 0-1, and committee 2 certified it, by 6 of 8
    endorsers: 3 8 10 11 13 14

    12 founders in 3 committees, cuckoo rule, seed 36
    3 colluders (stall), 3 rejoins, 6 honest newcomers

    committee  size  handovers  rescued  worst share  in period  true  forged  undecided  status
            0     9          5        1  2/6 = 33.3%          3     3       0          1  COMPROMISED in period 3
            1     6          7        0  2/6 = 33.3%          9     3       0          0  COMPROMISED in period 9
            2     3          6        2  3/6 = 50.0%          6     2       0          1  COMPROMISED in period 4, stalled after the term of period 8

    compromised: 3 of 3 committees
    results: 8 true, 0 forged, 2 undecided
    rescues: 3 called, 3 accepted
    network: 958 sent, 0 lost, 0 repeated, in 904 ms

    """)
}

test "false alarms are called, and the outgoing members still come first" with scenarios {
  options = "--servers 9 --committees 3 --regions 3 --colluders 0 --newcomers 4 --period 1 "
    + "--rescue 1 --log --seed 1"
  expect_output(options, """
    period 0: the founding
      game 1 ended 1-0, and committee 0 certified it, by 3 of 3
    period 1: newcomer 9 lands in committee 1 and displaces 1; handovers due: 1 2
      game 2 ended 1/2-1/2, and committee 1 certified it, by 3 of 3
    period 2: newcomer 10 lands in committee 2 and displaces 1; handovers due: 1 2
      committee 1 lacks its handover of period 1, and calls on committee 0
      committee 2 lacks its handover of period 1, and calls on committee 0
      game 3 ended 1/2-1/2, and committee 2 certified it, by 3 of 4
    period 3: newcomer 11 lands in committee 2 and displaces 2; handovers due: 0 2
      committee 1 lacks its handover of period 2, and calls on committee 0
      committee 2 lacks its handover of period 2, and calls on committee 0
      game 4 ended 1-0, and committee 0 certified it, by 3 of 4
    period 4: newcomer 12 lands in committee 2 and displaces 2; handovers due: 1 2
      committee 0 lacks its handover of period 3, and calls on committee 1
      committee 2 lacks its handover of period 3, and calls on committee 1
      game 5 ended 0-1, and committee 1 certified it, by 4 of 5

    9 founders in 3 committees, cuckoo rule, seed 1
    0 colluders (lie), 0 rejoins, 4 honest newcomers

    committee  size  handovers  rescued  worst share  in period  true  forged  undecided  status
            0     4          1        0  0/3 =  0.0%          0     2       0          0  sound
            1     5          3        0  0/3 =  0.0%          0     2       0          0  sound
            2     4          4        0  0/3 =  0.0%          0     1       0          0  sound

    compromised: 0 of 3 committees
    results: 5 true, 0 forged, 0 undecided
    rescues: 6 called, 0 accepted
    network: 397 sent, 0 lost, 0 repeated, in 7 ms

    """)
}

test "a committee that was left empty is rescued" with scenarios {
  options = "--servers 3 --committees 3 --regions 2 --rule random --colluders 1 --rejoins 2 "
    + "--newcomers 5 --rescue 3 --log --seed 2"
  expect_output(options, """
    period 0: the founding
      game 1 ended 0-1, and committee 0 certified it, by 1 of 1
    period 1: newcomer 3 lands in committee 0 and displaces 0; handovers due: 0
      game 2 ended 1-0, and committee 1 certified it, by 1 of 1
    period 2: colluder 0 lands in committee 1 and displaces 0; handovers due: 1 2
      game 3 ended 1/2-1/2, and committee 2 left it undecided
    period 3: newcomer 4 lands in committee 0 and displaces 0; handovers due: 0
      game 4 ended 1-0, and committee 0 certified it, by 3 of 3
    period 4: newcomer 5 lands in committee 2 and displaces 0; handovers due: 2
      game 5 ended 0-1, and committee 1 left it undecided
    period 5: colluder 0 lands in committee 1 and displaces 0; handovers due: none
      game 6 ended 1-0, and committee 2 certified it, by 1 of 1
    period 6: newcomer 6 lands in committee 1 and displaces 0; handovers due: 1
      game 7 ended 0-1, and committee 0 certified it, by 3 of 3
    period 7: newcomer 7 lands in committee 2 and displaces 0; handovers due: 2
      committee 2 lacks its handover of period 4, and calls on committee 0
      game 8 ended 0-1, and committee 1 left it undecided

    3 founders in 3 committees, random rule, seed 2
    1 colluder (lie), 2 rejoins, 5 honest newcomers

    committee  size  handovers  rescued   worst share  in period  true  forged  undecided  status
            0     3          2        0   0/1 =  0.0%          0     3       0          0  sound
            1     3          2        0   1/2 = 50.0%          2     1       0          2  COMPROMISED in period 2
            2     2          3        1  1/1 = 100.0%          0     1       0          1  COMPROMISED in period 0

    compromised: 2 of 3 committees
    results: 5 true, 0 forged, 3 undecided
    rescues: 1 called, 1 accepted
    network: 118 sent, 0 lost, 0 repeated, in 703 ms

    """)
}

test "a committee that usurpers stalled is rescued, and stays compromised" with scenarios {
  options = "--servers 8 --committees 2 --regions 3 --colluders 3 --tactic usurp --rejoins 0 "
    + "--newcomers 6 --rescue 1 --log --seed 6"
  expect_output(options, """
    period 0: the founding
      game 1 ended 0-1, and committee 0 FORGED 1-0, by 3 of 4
    period 1: newcomer 8 lands in committee 0 and displaces 1; handovers due: 0 1
      game 2 ended 1-0, and committee 1 certified it, by 4 of 5
    period 2: newcomer 9 lands in committee 0 and displaces 2; handovers due: 0 1
      committee 0 lacks its handover of period 1, and calls on committee 1
      game 3 ended 1-0, and committee 0 certified it, by 3 of 4
    period 3: newcomer 10 lands in committee 0 and displaces 1; handovers due: 0 1
      committee 0 lacks its handover of period 1, and calls on committee 1
      game 4 ended 0-1, and committee 1 certified it, by 5 of 7
    period 4: newcomer 11 lands in committee 0 and displaces 2; handovers due: 0 1
      committee 0 lacks its handover of period 2, and calls on committee 1
      game 5 ended 1-0, and committee 0 certified it, by 3 of 4
    period 5: newcomer 12 lands in committee 0 and displaces 1; handovers due: 0 1
      committee 0 lacks its handover of period 2, and calls on committee 1
      game 6 ended 0-1, and committee 1 left it undecided
    period 6: newcomer 13 lands in committee 1 and displaces 4; handovers due: 0 1
      committee 0 lacks its handover of period 2, and calls on committee 1
      game 7 ended 0-1, and committee 0 left it undecided

    8 founders in 2 committees, cuckoo rule, seed 6
    3 colluders (usurp), 0 rejoins, 6 honest newcomers

    committee  size  handovers  rescued  worst share  in period  true  forged  undecided  status
            0     6          6        2  3/4 = 75.0%          0     2       1          1  COMPROMISED in period 0
            1     8          6        0  3/8 = 37.5%          4     2       0          1  COMPROMISED in period 2

    compromised: 2 of 2 committees
    results: 4 true, 1 forged, 2 undecided
    rescues: 5 called, 2 accepted
    network: 825 sent, 0 lost, 0 repeated, in 608 ms

    """)
}

test "rescued usurpers forge every game in which they're over two thirds" with scenarios {
  options = "--servers 48 --committees 4 --colluders 20 --rejoins 200 --rule random --tactic usurp "
    + "--rescue 2"
  expect_output(options, """
    48 founders in 4 committees, random rule, seed 1
    20 colluders (usurp), 200 rejoins, 20 honest newcomers

    committee  size  handovers  rescued    worst share  in period  true  forged  undecided  status
            0    10         92        0   9/15 = 60.0%          8    46       0         10  COMPROMISED in period 0
            1    18        100        0   6/13 = 46.1%          3    53       0          2  COMPROMISED in period 0
            2    11         73        0   4/12 = 33.3%          0    55       0          0  COMPROMISED in period 0
            3    29         55       45  20/28 = 71.4%         73     0      47          8  COMPROMISED in period 0

    compromised: 4 of 4 committees
    results: 154 true, 47 forged, 20 undecided
    rescues: 46 called, 45 accepted
    network: 88305 sent, 0 lost, 0 repeated, in 22002 ms

    """)
}

test "a forgery by rescued usurpers is logged, and traced through the stand-in" with scenarios {
  options = "--servers 10 --committees 2 --regions 3 --colluders 4 --tactic usurp --rejoins 4 "
    + "--newcomers 6 --games 2 --rescue 1 --seed 41 --log --trace 8"
  expect_output(options, """
    period 0: the founding
      game 1 ended 1/2-1/2, and committee 0 certified it, by 4 of 5
      game 2 ended 1-0, and committee 1 left it undecided
    period 1: colluder 2 lands in committee 1 and displaces 2; handovers due: 0 1
      game 3 ended 1/2-1/2, and committee 0 certified it, by 4 of 5
      game 4 ended 1-0, and committee 1 FORGED 0-1, by 4 of 5
    period 2: colluder 0 lands in committee 0 and displaces 1; handovers due: 0 1
      game 5 ended 0-1, and committee 0 certified it, by 5 of 6
      game 6 ended 0-1, and committee 1 FORGED 1-0, by 3 of 4
    period 3: newcomer 10 lands in committee 0 and displaces 1; handovers due: 0 1
      committee 1 lacks its handover of period 2, and calls on committee 0
      game 7 ended 0-1, and committee 0 certified it, by 5 of 6
      game 8 ended 1/2-1/2, and committee 1 FORGED 1-0, by 4 of 5
    period 4: newcomer 11 lands in committee 0 and displaces 1; handovers due: 0
      committee 1 lacks its handover of period 3, and calls on committee 0
      game 9 ended 1/2-1/2, and committee 0 certified it, by 5 of 7
      game 10 ended 1/2-1/2, and committee 1 FORGED 1-0, by 4 of 5
    period 5: newcomer 12 lands in committee 1 and displaces 2; handovers due: 0 1
      game 11 ended 0-1, and committee 0 certified it, by 6 of 8
      game 12 ended 0-1, and committee 1 left it undecided
    period 6: newcomer 13 lands in committee 1 and displaces 2; handovers due: 0 1
      committee 1 lacks its handover of period 5, and calls on committee 0
      game 13 ended 1-0, and committee 0 certified it, by 7 of 10
      game 14 ended 1-0, and committee 1 left it undecided
    period 7: colluder 1 lands in committee 0 and displaces 1; handovers due: none
      committee 1 lacks its handover of period 6, and calls on committee 0
      game 15 ended 1/2-1/2, and committee 0 certified it, by 7 of 10
      game 16 ended 1-0, and committee 1 left it undecided
    period 8: newcomer 14 lands in committee 0 and displaces 4; handovers due: 0 1
      game 17 ended 0-1, and committee 0 certified it, by 7 of 10
      game 18 ended 1-0, and committee 1 left it undecided
    period 9: newcomer 15 lands in committee 1 and displaces 2; handovers due: 0 1
      committee 1 lacks its handover of period 8, and calls on committee 0
      game 19 ended 1/2-1/2, and committee 0 certified it, by 9 of 12
      game 20 ended 0-1, and committee 1 certified it, by 3 of 4
    period 10: colluder 0 lands in committee 0 and displaces 5; handovers due: 0 1
      committee 1 lacks its handover of period 9, and calls on committee 0
      game 21 ended 0-1, and committee 0 certified it, by 7 of 10
      game 22 ended 1-0, and committee 1 certified it, by 5 of 6

    period 0: committee 0 is founded by 2 4 5 7 8
    period 1: handed over by 4 of 5; in: 9; out: 2
    period 2: handed over by 4 of 5; in: 0; out: none
    period 3: handed over by 5 of 6; in: 10; out: 0
    period 4: handed over by 5 of 6; in: 11; out: none
    period 0: committee 1 is founded by 0 1 3 6 9
    period 1: handed over by 4 of 5; in: 2; out: 9
    period 2: rescued in period 3 by committee 0, by 5 of 6; in: none; out: 0
    period 3: rescued in period 4 by committee 0, by 5 of 7; in: 0; out: none
    period 3: game 8 ended 1/2-1/2, and committee 1 FORGED 1-0, by 4 of 5
    endorsers: 0 1 2 3

    10 founders in 2 committees, cuckoo rule, seed 41
    4 colluders (usurp), 4 rejoins, 6 honest newcomers

    committee  size  handovers  rescued   worst share  in period  true  forged  undecided  status
            0    10          9        0  3/10 = 30.0%         10    11       0          0  sound
            1     6          8        6   4/5 = 80.0%          1     2       4          5  COMPROMISED in period 0

    compromised: 1 of 2 committees
    results: 13 true, 4 forged, 5 undecided
    rescues: 6 called, 6 accepted
    network: 1644 sent, 0 lost, 0 repeated, in 1005 ms

    """)
}

test "usurpers forge after a handover to themselves that was true, and after a rescue"
    with scenarios {
  options = "--servers 6 --committees 2 --regions 3 --colluders 3 --tactic usurp --rejoins 4 "
    + "--newcomers 2 --games 2 --rescue 1 --seed 115 --log"
  expect_output(options, """
    period 0: the founding
      game 1 ended 1-0, and committee 0 left it undecided
      game 2 ended 1-0, and committee 1 left it undecided
    period 1: colluder 1 lands in committee 0 and displaces 1; handovers due: 0 1
      game 3 ended 1-0, and committee 0 FORGED 0-1, by 3 of 4
      game 4 ended 1-0, and committee 1 certified it, by 2 of 2
    period 2: colluder 0 lands in committee 0 and displaces 2; handovers due: 0 1
      game 5 ended 1-0, and committee 0 FORGED 0-1, by 3 of 3
      game 6 ended 1/2-1/2, and committee 1 certified it, by 3 of 3
    period 3: colluder 0 lands in committee 0 and displaces 1; handovers due: none
      game 7 ended 1/2-1/2, and committee 0 FORGED 1-0, by 3 of 3
      game 8 ended 0-1, and committee 1 certified it, by 3 of 3
    period 4: colluder 0 lands in committee 0 and displaces 1; handovers due: 0 1
      game 9 ended 1/2-1/2, and committee 0 FORGED 1-0, by 2 of 2
      game 10 ended 1/2-1/2, and committee 1 certified it, by 3 of 4
    period 5: newcomer 6 lands in committee 0 and displaces 1; handovers due: 0
      committee 0 lacks its handover of period 4, and calls on committee 1
      game 11 ended 1/2-1/2, and committee 0 left it undecided
      game 12 ended 1-0, and committee 1 certified it, by 3 of 4
    period 6: newcomer 7 lands in committee 1 and displaces 1; handovers due: 1
      committee 0 lacks its handover of period 5, and calls on committee 1
      game 13 ended 1/2-1/2, and committee 0 left it undecided
      game 14 ended 1/2-1/2, and committee 1 certified it, by 4 of 5

    6 founders in 2 committees, cuckoo rule, seed 115
    3 colluders (usurp), 4 rejoins, 2 honest newcomers

    committee  size  handovers  rescued   worst share  in period  true  forged  undecided  status
            0     3          4        2  3/3 = 100.0%          2     0       4          3  COMPROMISED in period 0
            1     5          4        0   1/3 = 33.3%          0     6       0          1  COMPROMISED in period 0

    compromised: 2 of 2 committees
    results: 6 true, 4 forged, 4 undecided
    rescues: 2 called, 2 accepted
    network: 294 sent, 0 lost, 0 repeated, in 604 ms

    """)
}

test "a handover that isn't yet overdue at the last join is never called" with scenarios {
  options = "--servers 10 --committees 2 --regions 3 --colluders 2 --tactic stall --rejoins 0 "
    + "--newcomers 5 --rescue 4 --seed 119"
  expect_output(options, """
    10 founders in 2 committees, cuckoo rule, seed 119
    2 colluders (stall), 0 rejoins, 5 honest newcomers

    committee  size  handovers  rescued  worst share  in period  true  forged  undecided  status
            0     6          0        0  2/5 = 40.0%          0     0       0          3  COMPROMISED in period 0, stalled after the term of period 0
            1     9          4        0  1/7 = 14.2%          2     3       0          0  sound

    compromised: 1 of 2 committees
    results: 3 true, 0 forged, 3 undecided
    rescues: 0 called, 0 accepted
    network: 357 sent, 0 lost, 0 repeated, in 502 ms

    """)
}
