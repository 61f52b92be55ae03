// What a warm-up leaves out of the command's output, and what it doesn't.
import server/scenarios { run_command }
import ./circle { Rule }
import ./coalition { Tactic }
import ./main { arguments_for, expect_output, with_tool }
import ./model { rescue_scenario, with_warmup }
import ./simulation { Scenario }

test "a warm-up is left out of the log and the figures" with scenarios {
  options = "--servers 18 --committees 3 --regions 3 --colluders 2 --rejoins 5 --newcomers 2 "
    + "--warmup 4 --log --seed 20"
  expect_output(options, """
    period 4: newcomer 18 lands in committee 1 and displaces 1; handovers due: 1
      game 5 ended 1/2-1/2, and committee 1 certified it, by 6 of 8
    period 5: colluder 1 lands in committee 1 and displaces 1; handovers due: 1 2
      game 6 ended 1-0, and committee 2 certified it, by 5 of 7
    period 6: colluder 1 lands in committee 2 and displaces 3; handovers due: 0 1 2
      game 7 ended 0-1, and committee 0 certified it, by 5 of 7
    period 7: newcomer 19 lands in committee 2 and displaces 2; handovers due: 1 2
      game 8 ended 0-1, and committee 1 certified it, by 5 of 7

    18 founders in 3 committees, cuckoo rule, seed 20
    2 colluders (lie), 5 rejoins, 2 honest newcomers
    counted from period 4

    committee  size  handovers  worst share  in period  true  forged  undecided  status
            0     7          1  1/5 = 20.0%          4     1       0          0  sound
            1     7          4  1/7 = 14.2%          5     2       0          0  sound
            2     6          3  1/6 = 16.6%          6     1       0          0  sound

    compromised: 0 of 3 committees
    results: 4 true, 0 forged, 0 undecided
    network: 880 sent, 0 lost, 0 repeated, in 703 ms

    """)
}

test "a warm-up drops the log's earlier periods, and changes nothing else in it or in a trace" (
  seed: u64,
  rule: Rule,
  tactic: Tactic,
  choice: u16,
) with scenarios {
  scenario = Scenario { ..rescue_scenario(seed, rule, tactic), games_per_period: 2 }
  warmed = with_warmup(scenario)
  details = "--log --trace {1 + choice % scenario.game_count()}"
  with_tool(() => {
    whole = run_command("{arguments_for(scenario)} {details}").stdout.split_text("\n\n").list()
    rest = run_command("{arguments_for(warmed)} {details}").stdout.split_text("\n\n").list()
    log = whole[0].lines()
    first = log.find_where(line => line.starts_with("period {warmed.warmup else 0}: "))
      else panic("the log has every period")
    expect rest[0].lines() == log[first..] and rest[1] == whole[1]
  })
}

test "a game of the warm-up can be traced" with scenarios {
  options = "--servers 12 --committees 2 --regions 3 --colluders 1 --rejoins 3 --newcomers 2 "
    + "--warmup 4 --trace 3 --seed 11"
  expect_output(options, """
    period 0: committee 0 is founded by 0 1 4 8 10 11
    period 1: handed over by 5 of 6; in: 12; out: 1
    period 2: handed over by 5 of 6; in: 13; out: 4 11
    period 2: game 3 ended 1-0, and committee 0 certified it, by 4 of 5
    endorsers: 8 10 12 13

    12 founders in 2 committees, cuckoo rule, seed 11
    1 colluder (lie), 3 rejoins, 2 honest newcomers
    counted from period 4

    committee  size  handovers  worst share  in period  true  forged  undecided  status
            0     5          2  0/4 =  0.0%          4     1       0          0  sound
            1     9          2  1/9 = 11.1%          5     1       0          0  sound

    compromised: 0 of 2 committees
    results: 2 true, 0 forged, 0 undecided
    network: 733 sent, 0 lost, 0 repeated, in 503 ms

    """)
}

test "a warm-up of 0 leaves nothing out" with scenarios {
  options = "--servers 12 --committees 2 --regions 3 --colluders 1 --rejoins 2 --newcomers 1 "
    + "--warmup 0 --log --seed 1"
  expect_output(options, """
    period 0: the founding
      game 1 ended 1-0, and committee 0 certified it, by 5 of 6
    period 1: colluder 0 lands in committee 0 and displaces 2; handovers due: 0 1
      game 2 ended 1/2-1/2, and committee 1 certified it, by 5 of 6
    period 2: colluder 0 lands in committee 1 and displaces 2; handovers due: 0 1
      game 3 ended 1/2-1/2, and committee 0 certified it, by 5 of 7
    period 3: newcomer 12 lands in committee 0 and displaces 5; handovers due: 0 1
      game 4 ended 1-0, and committee 1 certified it, by 7 of 9

    12 founders in 2 committees, cuckoo rule, seed 1
    1 colluder (lie), 2 rejoins, 1 honest newcomer
    counted from period 0

    committee  size  handovers  worst share  in period  true  forged  undecided  status
            0     4          3  1/6 = 16.6%          1     2       0          0  sound
            1     9          3  1/5 = 20.0%          2     2       0          0  sound

    compromised: 0 of 2 committees
    results: 4 true, 0 forged, 0 undecided
    network: 352 sent, 0 lost, 0 repeated, in 303 ms

    """)
}

test "a warm-up of 0 only adds its line to the heading" (seed: u64, rule: Rule, tactic: Tactic)
    with scenarios {
  options = "{arguments_for(rescue_scenario(seed, rule, tactic))} --log"
  with_tool(() => {
    plain = run_command(options).stdout
    expect run_command("{options} --warmup 0").stdout
      == plain.replace("\n\ncommittee  size", "\ncounted from period 0\n\ncommittee  size")
  })
}

test "a warm-up may end in the last period" with scenarios {
  options = "--servers 24 --committees 2 --rule random --colluders 2 --rejoins 1198 "
    + "--newcomers 2 --games 3 --warmup 1200 --seed 1"
  expect_output(options, """
    24 founders in 2 committees, random rule, seed 1
    2 colluders (lie), 1,198 rejoins, 2 honest newcomers
    counted from period 1200

    committee  size  handovers   worst share  in period  true  forged  undecided  status
            0    14          0  1/14 =  7.1%       1200     2       0          0  sound
            1    12          0  1/12 =  8.3%       1200     1       0          0  sound

    compromised: 0 of 2 committees
    results: 3 true, 0 forged, 0 undecided
    network: 329589 sent, 0 lost, 0 repeated, in 120002 ms

    """)
}

// The two stallers are a third of the founders, and the newcomers then thin them out.
test "a committee that was compromised only during the warm-up is still reported" with scenarios {
  options = "--servers 6 --committees 1 --colluders 2 --rejoins 0 --newcomers 3 --tactic stall "
    + "--warmup 2"
  expect_output(options, """
    6 founders in 1 committee, cuckoo rule, seed 1
    2 colluders (stall), 0 rejoins, 3 honest newcomers
    counted from period 2

    committee  size  handovers  worst share  in period  true  forged  undecided  status
            0     9          0  2/8 = 25.0%          2     0       0          2  COMPROMISED in period 0, stalled after the term of period 0

    compromised: 1 of 1 committee
    results: 0 true, 0 forged, 2 undecided
    network: 93 sent, 0 lost, 0 repeated, in 301 ms

    """)
}

test "a warm-up, with a committee that's compromised and rescued after it" with scenarios {
  options = "--servers 21 --committees 3 --regions 3 --colluders 4 --tactic stall --rejoins 8 "
    + "--newcomers 2 --games 2 --rescue 2 --warmup 3 --seed 7"
  expect_output(options, """
    21 founders in 3 committees, cuckoo rule, seed 7
    4 colluders (stall), 8 rejoins, 2 honest newcomers
    counted from period 3

    committee  size  handovers  rescued  worst share  in period  true  forged  undecided  status
            0    11          5        1  4/9 = 44.4%          8     3       0          3  COMPROMISED in period 3, stalled after the term of period 8
            1     6          6        0  1/5 = 20.0%          6     5       0          0  sound
            2     6          7        0  1/5 = 20.0%          7     5       0          0  sound

    compromised: 1 of 3 committees
    results: 13 true, 0 forged, 3 undecided
    rescues: 1 called, 1 accepted
    network: 1727 sent, 0 lost, 0 repeated, in 1003 ms

    """)
}

test "only the calls made after the warm-up are counted" with scenarios {
  options = "--servers 12 --committees 3 --regions 2 --colluders 0 --newcomers 8 --period 1 "
    + "--rescue 1 --warmup 5 --log --seed 1"
  expect_output(options, """
    period 5: newcomer 16 lands in committee 0 and displaces 3; handovers due: 0 2
      committee 1 lacks its handover of period 4, and calls on committee 0
      committee 2 lacks its handover of period 4, and calls on committee 0
      game 6 ended 1/2-1/2, and committee 2 certified it, by 3 of 4
    period 6: newcomer 17 lands in committee 0 and displaces 1; handovers due: 0 1
      committee 0 lacks its handover of period 5, and calls on committee 1
      committee 2 lacks its handover of period 5, and calls on committee 1
      game 7 ended 1-0, and committee 0 certified it, by 4 of 5
    period 7: newcomer 18 lands in committee 2 and displaces 3; handovers due: 0 1 2
      committee 0 lacks its handover of period 6, and calls on committee 2
      committee 1 lacks its handover of period 6, and calls on committee 2
      game 8 ended 1/2-1/2, and committee 1 certified it, by 8 of 11
    period 8: newcomer 19 lands in committee 1 and displaces 3; handovers due: 0 1 2
      game 9 ended 1-0, and committee 2 certified it, by 3 of 4

    12 founders in 3 committees, cuckoo rule, seed 1
    0 colluders (lie), 0 rejoins, 8 honest newcomers
    counted from period 5

    committee  size  handovers  rescued  worst share  in period  true  forged  undecided  status
            0     7          4        0  0/5 =  0.0%          5     1       0          0  sound
            1     9          3        0  0/8 =  0.0%          5     1       0          0  sound
            2     4          3        0  0/4 =  0.0%          5     2       0          0  sound

    compromised: 0 of 3 committees
    results: 4 true, 0 forged, 0 undecided
    rescues: 6 called, 0 accepted
    no stand-in: every committee was behind in 1 period
    network: 1445 sent, 0 lost, 0 repeated, in 11 ms

    """)
}

// The run's only call is made in period 4, for a handover that was due in period 2.
test "a call is counted by when it was made, and its rescue by when the handover was due"
    with scenarios {
  options = "--servers 10 --committees 2 --regions 3 --colluders 2 --tactic stall --rejoins 0 "
    + "--newcomers 5 --rescue 2 --seed 119 --delay 1 --loss 0"
  (warmup, called, accepted) = each((2, 1, 1), (3, 1, 0), (4, 1, 0), (5, 0, 0))
  with_tool(() => {
    output = run_command("{options} --warmup {warmup}").stdout
    expect output.contains("\nrescues: {called} called, {accepted} accepted\n")
  })
}

test "a rescue of a handover that was due in the warm-up is traced, but not counted"
    with scenarios {
  options = "--servers 10 --committees 2 --regions 3 --colluders 2 --tactic stall --rejoins 0 "
    + "--newcomers 5 --rescue 2 --seed 119 --warmup 4 --log --trace 3"
  expect_output(options, """
    period 4: newcomer 13 lands in committee 0 and displaces 2; handovers due: 0 1
      committee 0 lacks its handover of period 2, and calls on committee 1
      game 5 ended 1-0, and committee 0 certified it, by 4 of 5
    period 5: newcomer 14 lands in committee 0 and displaces 1; handovers due: 0
      game 6 ended 1/2-1/2, and committee 1 certified it, by 7 of 9

    period 0: committee 1 is founded by 2 4 5 8 9
    period 1: handed over by 4 of 5; in: 10; out: none
    period 2: handed over by 5 of 6; in: 0; out: none
    period 3: handed over by 5 of 7; in: 11; out: none
    period 4: handed over by 6 of 8; in: 6; out: none
    period 0: committee 0 is founded by 0 1 3 6 7
    period 2: rescued in period 4 by committee 1, by 7 of 9; in: 11; out: 0
    period 2: game 3 ended 0-1, and committee 0 certified it, by 4 of 5
    endorsers: 3 6 7 11

    10 founders in 2 committees, cuckoo rule, seed 119
    2 colluders (stall), 0 rejoins, 5 honest newcomers
    counted from period 4

    committee  size  handovers  rescued  worst share  in period  true  forged  undecided  status
            0     6          2        0  1/5 = 20.0%          4     1       0          0  COMPROMISED in period 0
            1     9          1        0  1/9 = 11.1%          4     1       0          0  sound

    compromised: 1 of 2 committees
    results: 2 true, 0 forged, 0 undecided
    rescues: 1 called, 0 accepted
    network: 502 sent, 0 lost, 0 repeated, in 502 ms

    """)
}
