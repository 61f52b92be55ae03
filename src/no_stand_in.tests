// What the command prints of the periods in which every committee was behind.
import server/scenarios { run_command }
import ./circle { Rule }
import ./coalition { Tactic }
import ./main { arguments_for, expect_output, with_tool }
import ./model { rescue_scenario, with_extreme_period, with_warmup }
import ./simulation { Scenario }

test "there's no call while every committee is behind" with scenarios {
  options = "--servers 8 --committees 2 --regions 2 --colluders 4 --tactic stall --rejoins 1 "
    + "--newcomers 4 --rescue 2 --log --seed 8"
  expect_output(options, """
    period 0: the founding
      game 1 ended 1-0, and committee 0 left it undecided
    period 1: newcomer 8 lands in committee 0 and displaces 2; handovers due: 0 1
      game 2 ended 0-1, and committee 1 left it undecided
    period 2: colluder 0 lands in committee 1 and displaces 3; handovers due: 0 1
      game 3 ended 1/2-1/2, and committee 0 left it undecided
    period 3: newcomer 9 lands in committee 1 and displaces 1; handovers due: 1
      committee 0 lacks its handover of period 1, and calls on committee 1
      game 4 ended 1/2-1/2, and committee 1 left it undecided
    period 4: newcomer 10 lands in committee 1 and displaces 2; handovers due: 0 1
      game 5 ended 1-0, and committee 0 left it undecided
    period 5: newcomer 11 lands in committee 0 and displaces 5; handovers due: 0 1
      game 6 ended 1-0, and committee 1 left it undecided

    8 founders in 2 committees, cuckoo rule, seed 8
    4 colluders (stall), 1 rejoin, 4 honest newcomers

    committee  size  handovers  rescued  worst share  in period  true  forged  undecided  status
            0     6          0        0  3/4 = 75.0%          0     0       0          3  COMPROMISED in period 0, stalled after the term of period 0
            1     6          1        0  1/2 = 50.0%          2     0       0          3  COMPROMISED in period 1, stalled after the term of period 1

    compromised: 2 of 2 committees
    results: 0 true, 0 forged, 6 undecided
    rescues: 1 called, 0 accepted
    no stand-in: every committee was behind in 2 periods
    network: 133 sent, 0 lost, 0 repeated, in 501 ms

    """)
}

test "the report says when slow committees leave a stalled one with no stand-in" with scenarios {
  options = "--servers 24 --committees 3 --regions 2 --colluders 3 --tactic stall --rejoins 20 "
    + "--newcomers 0 --period 1 --rescue 1 --seed 3"
  expect_output(options, """
    24 founders in 3 committees, cuckoo rule, seed 3
    3 colluders (stall), 20 rejoins, 0 honest newcomers

    committee  size  handovers  rescued   worst share  in period  true  forged  undecided  status
            0    12         18        0   1/8 = 12.5%          0     7       0          0  sound
            1     6         13        0   1/4 = 25.0%          6     7       0          0  sound
            2     6          8        5  2/2 = 100.0%         10     0       0          7  COMPROMISED in period 1, stalled after the term of period 9

    compromised: 1 of 3 committees
    results: 14 true, 0 forged, 7 undecided
    rescues: 15 called, 5 accepted
    no stand-in: every committee was behind in 11 periods
    network: 6017 sent, 0 lost, 0 repeated, in 24 ms

    """)
}

test "a lone committee that's behind has no stand-in" with scenarios {
  options = "--servers 6 --committees 1 --colluders 2 --tactic stall --rejoins 1499 --newcomers 3 "
    + "--rescue 2 --seed 1"
  expect_output(options, """
    6 founders in 1 committee, cuckoo rule, seed 1
    2 colluders (stall), 1,499 rejoins, 3 honest newcomers

    committee  size  handovers  rescued  worst share  in period  true  forged  undecided  status
            0     9          0        0  2/6 = 33.3%          0     0       0       1503  COMPROMISED in period 0, stalled after the term of period 0

    compromised: 1 of 1 committee
    results: 0 true, 0 forged, 1503 undecided
    rescues: 0 called, 0 accepted
    no stand-in: every committee was behind in 1,295 periods
    network: 26594 sent, 0 lost, 0 repeated, in 150201 ms

    """)
}

test "periods with no stand-in aren't counted during the warm-up" with scenarios {
  options = "--servers 12 --committees 3 --regions 2 --colluders 0 --newcomers 10 --period 1 "
    + "--rescue 1 --warmup 7 --seed 42"
  expect_output(options, """
    12 founders in 3 committees, cuckoo rule, seed 42
    0 colluders (lie), 0 rejoins, 10 honest newcomers
    counted from period 7

    committee  size  handovers  rescued  worst share  in period  true  forged  undecided  status
            0     8          3        0  0/6 =  0.0%          7     1       0          0  sound
            1     9          2        0  0/5 =  0.0%          7     2       0          0  sound
            2     5          2        0  0/8 =  0.0%          7     1       0          0  sound

    compromised: 0 of 3 committees
    results: 4 true, 0 forged, 0 undecided
    rescues: 8 called, 0 accepted
    network: 1711 sent, 0 lost, 0 repeated, in 13 ms

    """)
}

test "there's no line about stand-ins if every counted period had one" with scenarios {
  options = "--servers 48 --committees 4 --colluders 12 --rejoins 60 --tactic stall --rescue 2 "
    + "--warmup 70 --seed 3"
  expect_output(options, """
    48 founders in 4 committees, cuckoo rule, seed 3
    12 colluders (stall), 60 rejoins, 20 honest newcomers
    counted from period 70

    committee  size  handovers  rescued   worst share  in period  true  forged  undecided  status
            0    21          4        4  9/21 = 42.8%         74     0       0          3  COMPROMISED in period 0
            1    16          9        0  3/16 = 18.7%         80     2       0          0  sound
            2    17          6        0  1/18 =  5.5%         79     3       0          0  sound
            3    14          2        0  3/15 = 20.0%         70     3       0          0  COMPROMISED in period 0

    compromised: 2 of 4 committees
    results: 8 true, 0 forged, 3 undecided
    rescues: 4 called, 4 accepted
    network: 41980 sent, 0 lost, 0 repeated, in 8004 ms

    """)
}

// The number on the report's `no stand-in:` line, or 0 if it has no such line.
fn reported_without_stand_in(scenario: Scenario) -> Int {
  output = run_command(arguments_for(scenario)).stdout
  rest = output.cut_text("\nno stand-in: every committee was behind in ").1 else return 0
  rest.cut(' ').0.to_int() else panic("the line has a number")
}

test "the periods with no stand-in agree with the model, on the quickest and the slowest networks" (
  seed: u64,
  rule: Rule,
  tactic: Tactic,
  do_all_arrive: Bool,
) with scenarios {
  plain = with_extreme_period(rescue_scenario(seed, rule, tactic), do_all_arrive)
  scenario = each(plain, with_warmup(plain))
  all_behind_in = model.expected_calling(simulation.run(scenario), do_all_arrive).all_behind_in
  with_tool(() => {
    expect reported_without_stand_in(scenario)
      == all_behind_in.count(period => period >= (scenario.warmup else 0))
  })
}

// A committee that ends up stalled has been behind ever since its handover was overdue.
test "on any network, the report owns up to each period in which a stalled committee got no call" (
  seed: u64,
  rule: Rule,
  tactic: Tactic,
) with scenarios {
  scenario = rescue_scenario(seed, rule, tactic)
  patience = scenario.rescue_after else panic("the scenario has rescues")
  run = simulation.run(scenario)
  calls = model.calls_of(run)
  var neglected = Set<Int>()
  for committee, story in model.stories(run) {
    due_in = story.stalled_in else continue
    for period in due_in + patience..=run.joins.size {
      is_called = calls.any(call => call.period == period and call.committee == committee)
      if not is_called { neglected.add(period) }
    }
  }

  without_calls = run.joins.count(join => calls.all(call => call.period != join.period))
  with_tool(() => {
    expect neglected.size <= reported_without_stand_in(scenario) <= without_calls
  })
}
