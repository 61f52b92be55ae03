// These tests run the real main on a simulated machine.
import server/scenarios { CommandResult, run_command }

fn with_tool(scene: fn()) { scenarios.run(main, autostart: false, scene) }

// One committee of 4, then 5. The join takes 5 announcements and 4 signatures to 6 nodes each, and
// the games take a report and an endorsement for each of 4 + 5 members.
test "a small run, whose messages can be counted by hand" with scenarios {
  with_tool(() => {
    result = run_command("--servers 4 --committees 1 --newcomers 1 --delay 1 --loss 0")
    expect result.exit_code == 0 and result.stderr == ""
    expect result.stdout == """
      4 founders in 1 committee, cuckoo rule, seed 1
      1 join

      committee  size  handovers  true  forged  undecided
              0     5          1     2       0          0

      results: 2 true, 0 forged, 0 undecided
      network: 47 sent, 0 lost, 0 repeated, in 103 ms

      """
  })
}

test "options that make no sense are refused" with scenarios {
  (arguments, complaint) = each(
    ("--servers 3 --committees 4", "--committees is more than --servers"),
    ("--regions 2147483648", "--committees times --regions"),
    ("--committees 0", "--committees"),
    ("--regions 0", "--regions"),
    ("--loss 100", "--loss"),
    ("--delay 0", "--delay"),
    ("--rule dove", "--rule"),
  )
  with_tool(() => {
    result = run_command(arguments)
    expect result.exit_code == 2 and result.stdout == "" and result.stderr.contains(complaint)
  })
}
