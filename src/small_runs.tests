// What the command prints for small runs, with their logs and traces.
import server/scenarios { run_command }
import ./main { expect_output, with_tool }

// One committee of 4, then 5. The join takes an announcement and 4 signatures to 6 nodes each, and
// the games take a report and an endorsement for each of 4 + 5 members.
test "a small run, whose messages can be counted by hand" with scenarios {
  with_tool(() => {
    result =
      run_command("--servers 4 --committees 1 --colluders 0 --newcomers 1 --delay 1 --loss 0")
    expect result.exit_code == 0 and result.stderr == ""
    expect result.stdout == """
      4 founders in 1 committee, cuckoo rule, seed 1
      0 colluders (lie), 0 rejoins, 1 honest newcomer

      committee  size  handovers  worst share  in period  true  forged  undecided  status
              0     5          1  0/4 =  0.0%          0     2       0          0  sound

      compromised: 0 of 1 committee
      results: 2 true, 0 forged, 0 undecided
      network: 48 sent, 0 lost, 0 repeated, in 103 ms

      """
  })
}

// The trace's changes lead from the founders to 0 2 3 5 6 12, which the endorsers are drawn from.
test "the log, and a result traced to the founders" with scenarios {
  with_tool(() => {
    options = "--servers 12 --committees 2 --regions 3 --colluders 1 --rejoins 2 --newcomers 2"
    expect run_command("{options} --log --trace 5").stdout == """
      period 0: the founding
        game 1 ended 1-0, and committee 0 certified it, by 5 of 6
      period 1: colluder 0 lands in committee 0 and displaces 2; handovers due: 0 1
        game 2 ended 1/2-1/2, and committee 1 certified it, by 5 of 6
      period 2: colluder 0 lands in committee 1 and displaces 2; handovers due: 0 1
        game 3 ended 1/2-1/2, and committee 0 certified it, by 5 of 7
      period 3: newcomer 12 lands in committee 0 and displaces 5; handovers due: 0 1
        game 4 ended 1-0, and committee 1 certified it, by 7 of 9
      period 4: newcomer 13 lands in committee 1 and displaces 2; handovers due: 0 1
        game 5 ended 0-1, and committee 0 certified it, by 5 of 6

      period 0: committee 0 is founded by 1 2 5 6 8 10
      period 1: handed over by 5 of 6; in: 0; out: 8
      period 2: handed over by 5 of 6; in: 3 9; out: 0
      period 3: handed over by 5 of 7; in: 12; out: 1 3 9 10
      period 4: handed over by 3 of 4; in: 0 3; out: none
      period 4: game 5 ended 0-1, and committee 0 certified it, by 5 of 6
      endorsers: 2 3 5 6 12

      12 founders in 2 committees, cuckoo rule, seed 1
      1 colluder (lie), 2 rejoins, 2 honest newcomers

      committee  size  handovers  worst share  in period  true  forged  undecided  status
              0     6          4  1/6 = 16.6%          1     3       0          0  sound
              1     8          4  1/5 = 20.0%          2     2       0          0  sound

      compromised: 0 of 2 committees
      results: 5 true, 0 forged, 0 undecided
      network: 546 sent, 33 lost, 25 repeated, in 618 ms

      """
  })
}

test "a trace says when a result is forged or missing" with scenarios {
  with_tool(() => {
    options = "--servers 4 --committees 1 --rejoins 0 --newcomers 1 --trace 2"
    forged = run_command("{options} --colluders 4").stdout
    expect forged.contains("period 1: handed over by 3 of 4; in: 4; out: none\n")
    expect forged.contains("committee 0 FORGED 1-0, by 4 of 5\nendorsers: 0 1 2 3\n")

    stalled = run_command("{options} --colluders 2 --tactic stall").stdout
    expect stalled.starts_with(
      "period 0: committee 0 is founded by 0 1 2 3\n"
        + "period 1: game 2 ended 1/2-1/2, and committee 0 left it undecided\n\n"
    )
  })
}

test "joins that all come at once" with scenarios {
  options = "--servers 12 --committees 2 --regions 3 --colluders 1 --rejoins 2 --newcomers 2 "
    + "--period 0 --log"
  expect_output(options, """
    period 0: the founding
      game 1 ended 1-0, and committee 0 certified it, by 5 of 6
    period 1: colluder 0 lands in committee 0 and displaces 2; handovers due: 0 1
      game 2 ended 1/2-1/2, and committee 1 certified it, by 5 of 6
    period 2: colluder 0 lands in committee 1 and displaces 2; handovers due: 0 1
      game 3 ended 1/2-1/2, and committee 0 certified it, by 5 of 7
    period 3: newcomer 12 lands in committee 0 and displaces 5; handovers due: 0 1
      game 4 ended 1-0, and committee 1 certified it, by 7 of 9
    period 4: newcomer 13 lands in committee 1 and displaces 2; handovers due: 0 1
      game 5 ended 0-1, and committee 0 certified it, by 5 of 6

    12 founders in 2 committees, cuckoo rule, seed 1
    1 colluder (lie), 2 rejoins, 2 honest newcomers

    committee  size  handovers  worst share  in period  true  forged  undecided  status
            0     6          4  1/6 = 16.6%          1     3       0          0  sound
            1     8          4  1/5 = 20.0%          2     2       0          0  sound

    compromised: 0 of 2 committees
    results: 5 true, 0 forged, 0 undecided
    network: 488 sent, 0 lost, 0 repeated, in 6 ms

    """)
}

test "a run with no games still hands over" with scenarios {
  options = "--servers 9 --committees 3 --regions 2 --colluders 2 --rejoins 3 --newcomers 1 "
    + "--games 0 --log"
  expect_output(options, """
    period 0: the founding
    period 1: colluder 0 lands in committee 2 and displaces 1; handovers due: 0 1 2
    period 2: colluder 1 lands in committee 2 and displaces 1; handovers due: 0 1 2
    period 3: colluder 0 lands in committee 1 and displaces 3; handovers due: 0 1 2
    period 4: newcomer 9 lands in committee 1 and displaces 1; handovers due: 1 2

    9 founders in 3 committees, cuckoo rule, seed 1
    2 colluders (lie), 3 rejoins, 1 honest newcomer

    committee  size  handovers   worst share  in period  true  forged  undecided  status
            0     3          3   1/3 = 33.3%          0     0       0          0  COMPROMISED in period 0
            1     1          4  1/1 = 100.0%          3     0       0          0  COMPROMISED in period 0
            2     6          4   1/3 = 33.3%          1     0       0          0  COMPROMISED in period 1

    compromised: 3 of 3 committees
    results: 0 true, 0 forged, 0 undecided
    network: 186 sent, 0 lost, 0 repeated, in 402 ms

    """)
}

test "a lone server certifies its own games" with scenarios {
  options = "--servers 1 --committees 1 --colluders 0 --rejoins 5 --newcomers 0 --games 2 --log "
    + "--trace 2"
  expect_output(options, """
    period 0: the founding
      game 1 ended 1-0, and committee 0 certified it, by 1 of 1
      game 2 ended 1/2-1/2, and committee 0 certified it, by 1 of 1

    period 0: committee 0 is founded by 0
    period 0: game 2 ended 1/2-1/2, and committee 0 certified it, by 1 of 1
    endorsers: 0

    1 founder in 1 committee, cuckoo rule, seed 1
    0 colluders (lie), 0 rejoins, 0 honest newcomers

    committee  size  handovers  worst share  in period  true  forged  undecided  status
            0     1          0  0/1 =  0.0%          0     2       0          0  sound

    compromised: 0 of 1 committee
    results: 2 true, 0 forged, 0 undecided
    network: 4 sent, 0 lost, 0 repeated, in 2 ms

    """)
}

test "the largest seed, with more games in a period than committees" with scenarios {
  options = "--servers 11 --committees 3 --regions 2 --colluders 1 --rejoins 1 --newcomers 1 "
    + "--games 4 --seed 18446744073709551615 --log"
  expect_output(options, """
    period 0: the founding
      game 1 ended 1-0, and committee 0 certified it, by 3 of 4
      game 2 ended 0-1, and committee 1 certified it, by 3 of 4
      game 3 ended 0-1, and committee 2 certified it, by 3 of 3
      game 4 ended 1-0, and committee 0 certified it, by 3 of 4
    period 1: newcomer 11 lands in committee 0 and displaces 2; handovers due: 0 1
      game 5 ended 1/2-1/2, and committee 1 certified it, by 5 of 6
      game 6 ended 0-1, and committee 2 certified it, by 3 of 3
      game 7 ended 1-0, and committee 0 certified it, by 3 of 3
      game 8 ended 1-0, and committee 1 certified it, by 5 of 6
    period 2: colluder 0 lands in committee 2 and displaces 1; handovers due: 0 1 2
      game 9 ended 1-0, and committee 2 left it undecided
      game 10 ended 1/2-1/2, and committee 0 certified it, by 3 of 4
      game 11 ended 1/2-1/2, and committee 1 certified it, by 4 of 5
      game 12 ended 1-0, and committee 2 left it undecided

    11 founders in 3 committees, cuckoo rule, seed 18446744073709551615
    1 colluder (lie), 1 rejoin, 1 honest newcomer

    committee  size  handovers  worst share  in period  true  forged  undecided  status
            0     4          2  1/4 = 25.0%          0     4       0          0  sound
            1     5          2  1/6 = 16.6%          1     4       0          0  sound
            2     3          1  1/3 = 33.3%          2     2       0          2  COMPROMISED in period 2

    compromised: 1 of 3 committees
    results: 10 true, 0 forged, 2 undecided
    network: 235 sent, 0 lost, 0 repeated, in 203 ms

    """)
}
