// The options, and the helpers with which other tests run the real main on a simulated machine.
// Its output is checked by subject, in small_runs, tactics, rescues, no_stand_in and warmup.tests.
// report.tests and history.tests compare it with the model.
import server/scenarios { CommandResult, run_command }

pub fn with_tool(scene: fn()) { scenarios.run(main, autostart: false, scene) }

pub fn arguments_for(scenario: Scenario) -> Text {
  layout = scenario.layout
  "--servers {scenario.founders} --committees {layout.committees} "
    + "--regions {layout.regions_per_committee} --rule {layout.rule.name} "
    + "--colluders {scenario.colluders} --tactic {scenario.tactic.name} "
    + "--rejoins {scenario.rejoins} --newcomers {scenario.newcomers} "
    + "--games {scenario.games_per_period} --period {scenario.period_length} "
    + "--delay {scenario.conditions.max_delay} --loss {scenario.conditions.loss} "
    + "--seed {scenario.seed}"
    + (scenario.rescue_after.map(patience => " --rescue {patience}") else "")
    + (scenario.warmup.map(period => " --warmup {period}") else "")
}

// Checks all that the command prints, on a network that's quick and loses nothing.
pub fn expect_output(options: Str, stdout: Str) {
  with_tool(() => {
    expect run_command("{options} --delay 1 --loss 0") == CommandResult { stdout }
  })
}

test "options that make no sense are refused" with scenarios {
  (arguments, complaint) = each(
    ("--servers 3 --committees 4", "--committees is more than --servers"),
    ("--colluders 1025", "--colluders is more than --servers"),
    ("--regions 2147483648", "--committees times --regions"),
    ("--committees 0", "--committees"),
    ("--regions 0", "--regions"),
    ("--rejoins 2 --newcomers 1 --games 2 --trace 9", "--trace is past the last game"),
    ("--games 0 --trace 1", "--trace is past the last game"),
    ("--trace 0", "--trace"),
    ("--loss 100", "--loss"),
    ("--delay 0", "--delay"),
    ("--rescue 0", "--rescue"),
    ("--rejoins 2 --newcomers 1 --warmup 4", "--warmup is past the last period"),
    ("--rejoins 0 --newcomers 0 --warmup 1", "--warmup is past the last period"),
    ("--warmup 9223372036854775807", "--warmup is past the last period"),
    ("--warmup 9223372036854775808", "--warmup"),
    ("--servers 12 --committees 2 --colluders 0 --rejoins 50 --newcomers 3 --warmup 4", "--warmup"),
    ("--servers 12 --committees 2 --colluders 1 --warmup -1", "--warmup"),
    ("--warmup 1.5", "--warmup"),
    ("--rule dove", "--rule"),
  )
  with_tool(() => {
    result = run_command(arguments)
    expect result.exit_code == 2 and result.stdout == "" and result.stderr.contains(complaint)
  })
}
