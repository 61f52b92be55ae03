// These tests run the real main on a simulated machine.
import server/scenarios { CommandResult, run_command }

fn with_tool(scene: fn()) { scenarios.run(main, autostart: false, scene) }

// One committee of 4, then 5. The join takes 5 announcements and 4 signatures to 6 nodes each, and
// the games take a report and an endorsement for each of 4 + 5 members.
test "a small run, whose messages can be counted by hand" with scenarios {
  with_tool(() => {
    result =
      run_command("--servers 4 --committees 1 --colluders 0 --newcomers 1 --delay 1 --loss 0")
    expect result.exit_code == 0 and result.stderr == ""
    expect result.stdout == """
      4 founders in 1 committee, cuckoo rule, seed 1
      0 colluders (lie), 0 rejoins, 1 honest newcomer

      committee  size  handovers  worst share  in period  true  forged  undecided  status
              0     5          1  0/4 =  0.0%          0     2       0          0  sound

      compromised: 0 of 1 committee
      results: 2 true, 0 forged, 0 undecided
      network: 47 sent, 0 lost, 0 repeated, in 103 ms

      """
  })
}

// With one committee, the share is the same in every period.
test "what colluders achieve at, and just short of, one third and two thirds" with scenarios {
  (arguments, results, status) = each(
    ("--colluders 1", "4 true, 0 forged, 0 undecided", "sound"),
    ("--colluders 2", "0 true, 0 forged, 4 undecided", "COMPROMISED in period 0"),
    ("--colluders 4", "0 true, 0 forged, 4 undecided", "COMPROMISED in period 0"),
    ("--colluders 5", "0 true, 4 forged, 0 undecided", "COMPROMISED in period 0"),
    ("--colluders 1 --tactic stall", "4 true, 0 forged, 0 undecided", "sound"),
    ("--colluders 6 --tactic stall", "0 true, 0 forged, 4 undecided", "COMPROMISED in period 0"),
  )
  with_tool(() => {
    output = run_command("--servers 6 --committees 1 --rejoins 3 --newcomers 0 {arguments}").stdout
    expect output.contains("\nresults: {results}\n") and output.contains("  {status}\n")
  })
}

test "a committee whose handover is withheld never votes again, though it recovers" with scenarios {
  with_tool(() => {
    output = run_command(
      "--servers 3 --committees 1 --colluders 1 --tactic stall --rejoins 0 --newcomers 3"
    ).stdout
    expect output.contains("COMPROMISED in period 0, stalled after the term of period 0\n")
    expect output.contains("results: 0 true, 0 forged, 4 undecided\n")
  })
}

test "colluders with over two thirds keep the committee, however many newcomers come"
    with scenarios {
  with_tool(() => {
    options = "--servers 4 --committees 1 --rejoins 0 --newcomers 9 --tactic usurp"
    output = run_command("{options} --colluders 3").stdout
    expect output.contains("COMPROMISED in period 0, usurped in period 1\n")
    expect output.contains("results: 0 true, 10 forged, 0 undecided\n")

    // With only half, they hold up results until the third newcomer thins them out.
    expect run_command("{options} --colluders 2").stdout.contains("7 true, 0 forged, 3 undecided\n")
  })
}

test "options that make no sense are refused" with scenarios {
  (arguments, complaint) = each(
    ("--servers 3 --committees 4", "--committees is more than --servers"),
    ("--colluders 1025", "--colluders is more than --servers"),
    ("--regions 2147483648", "--committees times --regions"),
    ("--committees 0", "--committees"),
    ("--regions 0", "--regions"),
    ("--loss 100", "--loss"),
    ("--delay 0", "--delay"),
    ("--rule dove", "--rule"),
  )
  with_tool(() => {
    result = run_command(arguments)
    expect result.exit_code == 2 and result.stdout == "" and result.stderr.contains(complaint)
  })
}
