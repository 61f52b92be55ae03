// What the command prints when colluders lie, stall or usurp, and nobody is rescued.
import server/scenarios { run_command }
import ./main { expect_output, with_tool }

// With one committee, the share is the same in every period.
test "what colluders achieve at, and just short of, one third and two thirds" with scenarios {
  (arguments, results, status) = each(
    ("--colluders 1", "4 true, 0 forged, 0 undecided", "sound"),
    ("--colluders 2", "0 true, 0 forged, 4 undecided", "COMPROMISED in period 0"),
    ("--colluders 4", "0 true, 0 forged, 4 undecided", "COMPROMISED in period 0"),
    ("--colluders 5", "0 true, 4 forged, 0 undecided", "COMPROMISED in period 0"),
    ("--colluders 1 --tactic stall", "4 true, 0 forged, 0 undecided", "sound"),
    ("--colluders 6 --tactic stall", "0 true, 0 forged, 4 undecided", "COMPROMISED in period 0"),
  )
  with_tool(() => {
    output = run_command("--servers 6 --committees 1 --rejoins 3 --newcomers 0 {arguments}").stdout
    expect output.contains("\nresults: {results}\n") and output.contains("  {status}\n")
  })
}

// Committee 1 begins with 2 colluders of 8, and gains one more in period 2.
test "a committee that touches exactly one third in a later period is reported" with scenarios {
  with_tool(() => {
    output = run_command(
      "--servers 16 --committees 2 --colluders 3 --rejoins 6 --newcomers 4 --rule random"
    ).stdout
    expect output.contains("3/9 = 33.3%") and output.contains("  COMPROMISED in period 2\n")
    expect output.contains("\ncompromised: 1 of 2 committees\n")
  })
}

test "liars forge a game only while they're over two thirds" with scenarios {
  options = "--servers 4 --committees 1 --colluders 3 --rejoins 0 --newcomers 9 --tactic lie --log"
  expect_output(options, """
    period 0: the founding
      game 1 ended 1-0, and committee 0 FORGED 0-1, by 3 of 4
    period 1: newcomer 4 lands in committee 0 and displaces 0; handovers due: 0
      game 2 ended 1/2-1/2, and committee 0 left it undecided
    period 2: newcomer 5 lands in committee 0 and displaces 1; handovers due: 0
      game 3 ended 1/2-1/2, and committee 0 left it undecided
    period 3: newcomer 6 lands in committee 0 and displaces 0; handovers due: 0
      game 4 ended 1-0, and committee 0 left it undecided
    period 4: newcomer 7 lands in committee 0 and displaces 1; handovers due: 0
      game 5 ended 0-1, and committee 0 left it undecided
    period 5: newcomer 8 lands in committee 0 and displaces 1; handovers due: 0
      game 6 ended 1/2-1/2, and committee 0 left it undecided
    period 6: newcomer 9 lands in committee 0 and displaces 2; handovers due: 0
      game 7 ended 1-0, and committee 0 certified it, by 7 of 10
    period 7: newcomer 10 lands in committee 0 and displaces 1; handovers due: 0
      game 8 ended 1/2-1/2, and committee 0 certified it, by 8 of 11
    period 8: newcomer 11 lands in committee 0 and displaces 0; handovers due: 0
      game 9 ended 1-0, and committee 0 certified it, by 9 of 12
    period 9: newcomer 12 lands in committee 0 and displaces 0; handovers due: 0
      game 10 ended 1-0, and committee 0 certified it, by 9 of 13

    4 founders in 1 committee, cuckoo rule, seed 1
    3 colluders (lie), 0 rejoins, 9 honest newcomers

    committee  size  handovers  worst share  in period  true  forged  undecided  status
            0    13          9  3/4 = 75.0%          0     4       1          5  COMPROMISED in period 0

    compromised: 1 of 1 committee
    results: 4 true, 1 forged, 5 undecided
    network: 1040 sent, 0 lost, 0 repeated, in 903 ms

    """)
}

test "stallers with one third stop the first handover" with scenarios {
  options = "--servers 6 --committees 1 --colluders 2 --rejoins 0 --newcomers 3 --tactic stall "
    + "--trace 4"
  expect_output(options, """
    period 0: committee 0 is founded by 0 1 2 3 4 5
    period 3: game 4 ended 1-0, and committee 0 left it undecided

    6 founders in 1 committee, cuckoo rule, seed 1
    2 colluders (stall), 0 rejoins, 3 honest newcomers

    committee  size  handovers  worst share  in period  true  forged  undecided  status
            0     9          0  2/6 = 33.3%          0     0       0          4  COMPROMISED in period 0, stalled after the term of period 0

    compromised: 1 of 1 committee
    results: 0 true, 0 forged, 4 undecided
    network: 93 sent, 0 lost, 0 repeated, in 301 ms

    """)
}

test "a committee whose handover is withheld never votes again, though it recovers" with scenarios {
  with_tool(() => {
    output = run_command(
      "--servers 3 --committees 1 --colluders 1 --tactic stall --rejoins 0 --newcomers 3"
    ).stdout
    expect output.contains("COMPROMISED in period 0, stalled after the term of period 0\n")
    expect output.contains("results: 0 true, 0 forged, 4 undecided\n")
  })
}

test "three usurpers of four forge their own term's game, and then their committee stalls"
    with scenarios {
  options = "--servers 4 --committees 1 --colluders 3 --rejoins 0 --newcomers 9 --tactic usurp "
    + "--trace 10"
  output = """
    period 0: committee 0 is founded by 0 1 2 3
    period 9: game 10 ended 1-0, and committee 0 left it undecided

    4 founders in 1 committee, cuckoo rule, seed 1
    3 colluders (usurp), 0 rejoins, 9 honest newcomers

    committee  size  handovers  worst share  in period  true  forged  undecided  status
            0    13          0  3/4 = 75.0%          0     0       1          9  COMPROMISED in period 0, stalled after the term of period 0

    compromised: 1 of 1 committee
    results: 0 true, 1 forged, 9 undecided
    network: 224 sent, 0 lost, 0 repeated, in 901 ms

    """
  expect_output(options, output)

  // The default network, which is slower and loses messages, changes only the last line.
  with_tool(() => {
    expect run_command(options).stdout.starts_with(output.cut_text("network: ").0)
  })
}

test "usurpers with only half hold up results until the third newcomer thins them out"
    with scenarios {
  options = "--servers 4 --committees 1 --colluders 2 --rejoins 0 --newcomers 9 --tactic usurp"
  with_tool(() => {
    expect run_command(options).stdout.contains("7 true, 0 forged, 3 undecided\n")
  })
}

test "usurpers with exactly two thirds keep the committee going" with scenarios {
  options = "--servers 6 --committees 1 --colluders 4 --rejoins 0 --newcomers 7 --tactic usurp "
    + "--trace 8"
  expect_output(options, """
    period 0: committee 0 is founded by 0 1 2 3 4 5
    period 1: handed over by 5 of 6; in: 6; out: none
    period 2: handed over by 5 of 7; in: 7; out: none
    period 3: handed over by 6 of 8; in: 8; out: none
    period 4: handed over by 7 of 9; in: 9; out: none
    period 5: handed over by 7 of 10; in: 10; out: none
    period 6: handed over by 8 of 11; in: 11; out: none
    period 7: handed over by 9 of 12; in: 12; out: none
    period 7: game 8 ended 1/2-1/2, and committee 0 certified it, by 9 of 13
    endorsers: 4 5 6 7 8 9 10 11 12

    6 founders in 1 committee, cuckoo rule, seed 1
    4 colluders (usurp), 0 rejoins, 7 honest newcomers

    committee  size  handovers  worst share  in period  true  forged  undecided  status
            0    13          7  4/6 = 66.6%          0     1       0          7  COMPROMISED in period 0

    compromised: 1 of 1 committee
    results: 1 true, 0 forged, 7 undecided
    network: 1090 sent, 0 lost, 0 repeated, in 703 ms

    """)
}

test "usurpers who reach two thirds in a later period forge nothing after it" with scenarios {
  options = "--servers 48 --committees 4 --colluders 20 --rejoins 200 --rule random --tactic usurp"
  expect_output(options, """
    48 founders in 4 committees, random rule, seed 1
    20 colluders (usurp), 200 rejoins, 20 honest newcomers

    committee  size  handovers    worst share  in period  true  forged  undecided  status
            0    10         92   9/15 = 60.0%          8    46       0         10  COMPROMISED in period 0
            1    18        100   6/13 = 46.1%          3    53       0          2  COMPROMISED in period 0
            2    11         73   4/12 = 33.3%          0    55       0          0  COMPROMISED in period 0
            3    29         10  20/28 = 71.4%         73     0       0         55  COMPROMISED in period 0, stalled after the term of period 21

    compromised: 4 of 4 committees
    results: 154 true, 0 forged, 67 undecided
    network: 63285 sent, 0 lost, 0 repeated, in 22002 ms

    """)
}

test "usurpers whose list is the true one hand over like anyone else" with scenarios {
  options =
    "--servers 8 --committees 2 --regions 4 --colluders 3 --rejoins 3 --newcomers 0 --games 2 "
      + "--tactic usurp --seed 43 --log --trace 3"
  expect_output(options, """
    period 0: the founding
      game 1 ended 1-0, and committee 0 FORGED 0-1, by 3 of 4
      game 2 ended 1/2-1/2, and committee 1 certified it, by 3 of 4
    period 1: colluder 0 lands in committee 0 and displaces 1; handovers due: 0 1
      game 3 ended 0-1, and committee 0 FORGED 1-0, by 3 of 3
      game 4 ended 1/2-1/2, and committee 1 certified it, by 4 of 5
    period 2: colluder 0 lands in committee 0 and displaces 0; handovers due: none
      game 5 ended 1-0, and committee 0 FORGED 0-1, by 3 of 3
      game 6 ended 0-1, and committee 1 certified it, by 4 of 5
    period 3: colluder 0 lands in committee 1 and displaces 1; handovers due: 0 1
      game 7 ended 0-1, and committee 0 left it undecided
      game 8 ended 1-0, and committee 1 certified it, by 5 of 6

    period 0: committee 0 is founded by 0 1 2 4
    period 1: handed over by 3 of 4; in: none; out: 4
    period 1: game 3 ended 0-1, and committee 0 FORGED 1-0, by 3 of 3
    endorsers: 0 1 2

    8 founders in 2 committees, cuckoo rule, seed 43
    3 colluders (usurp), 3 rejoins, 0 honest newcomers

    committee  size  handovers   worst share  in period  true  forged  undecided  status
            0     2          1  3/3 = 100.0%          1     0       3          1  COMPROMISED in period 0, stalled after the term of period 1
            1     6          2   1/6 = 16.6%          3     4       0          0  sound

    compromised: 1 of 2 committees
    results: 4 true, 3 forged, 1 undecided
    network: 178 sent, 0 lost, 0 repeated, in 303 ms

    """)
}

test "a committee that a rejoin leaves empty stalls, even under liars" with scenarios {
  options = "--servers 8 --committees 8 --colluders 1 --rejoins 20 --newcomers 100"
  expect_output(options, """
    8 founders in 8 committees, cuckoo rule, seed 1
    1 colluder (lie), 20 rejoins, 100 honest newcomers

    committee  size  handovers   worst share  in period  true  forged  undecided  status
            0    15         17   0/1 =  0.0%          0    16       0          0  sound
            1    14         21   1/2 = 50.0%         13    14       0          1  COMPROMISED in period 13
            2    14         24   1/2 = 50.0%          3    15       0          0  COMPROMISED in period 3
            3    12         18   0/1 =  0.0%          0    15       0          0  sound
            4    14          1  1/1 = 100.0%          0     0       0         15  COMPROMISED in period 0, stalled after the term of period 3
            5    16         27   1/4 = 25.0%         29    15       0          0  sound
            6    14         16   0/1 =  0.0%          0    15       0          0  sound
            7     9         26   1/4 = 25.0%         24    15       0          0  sound

    compromised: 3 of 8 committees
    results: 105 true, 0 forged, 16 undecided
    network: 21531 sent, 0 lost, 0 repeated, in 12002 ms

    """)
}

test "when every server colludes, every game is forged" with scenarios {
  options = "--servers 6 --committees 2 --regions 1 --colluders 6 --rejoins 3 --newcomers 0 --log"
  expect_output(options, """
    period 0: the founding
      game 1 ended 1-0, and committee 0 FORGED 0-1, by 3 of 3
    period 1: colluder 0 lands in committee 1 and displaces 3; handovers due: 0 1
      game 2 ended 1/2-1/2, and committee 1 FORGED 1-0, by 3 of 4
    period 2: colluder 0 lands in committee 0 and displaces 2; handovers due: 0 1
      game 3 ended 1/2-1/2, and committee 0 FORGED 1-0, by 1 of 1
    period 3: colluder 0 lands in committee 0 and displaces 0; handovers due: none
      game 4 ended 1-0, and committee 1 FORGED 0-1, by 4 of 5

    6 founders in 2 committees, cuckoo rule, seed 1
    6 colluders (lie), 3 rejoins, 0 honest newcomers

    committee  size  handovers   worst share  in period  true  forged  undecided  status
            0     1          2  3/3 = 100.0%          0     0       2          0  COMPROMISED in period 0
            1     5          2  3/3 = 100.0%          0     0       2          0  COMPROMISED in period 0

    compromised: 2 of 2 committees
    results: 0 true, 4 forged, 0 undecided
    network: 110 sent, 0 lost, 0 repeated, in 301 ms

    """)
}
