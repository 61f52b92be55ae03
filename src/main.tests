// These tests run the real main on a simulated machine.
import server/scenarios { CommandResult, run_command }
import ./model { Fate, Story, rescue_scenario, small_scenario, with_warmup }

pub fn with_tool(scene: fn()) { scenarios.run(main, autostart: false, scene) }

pub fn arguments_for(scenario: Scenario) -> Text {
  layout = scenario.layout
  "--servers {scenario.founders} --committees {layout.committees} "
    + "--regions {layout.regions_per_committee} --rule {layout.rule.name} "
    + "--colluders {scenario.colluders} --tactic {scenario.tactic.name} "
    + "--rejoins {scenario.rejoins} --newcomers {scenario.newcomers} "
    + "--games {scenario.games_per_period} --period {scenario.period_length} "
    + "--delay {scenario.conditions.max_delay} --loss {scenario.conditions.loss} "
    + "--seed {scenario.seed}"
    + (scenario.rescue_after.map(patience => " --rescue {patience}") else "")
    + (scenario.warmup.map(period => " --warmup {period}") else "")
}

// Checks all that the command prints, on a network that's quick and loses nothing.
pub fn expect_output(options: Str, stdout: Str) {
  with_tool(() => {
    expect run_command("{options} --delay 1 --loss 0") == CommandResult { stdout }
  })
}

// One committee of 4, then 5. The join takes an announcement and 4 signatures to 6 nodes each, and
// the games take a report and an endorsement for each of 4 + 5 members.
test "a small run, whose messages can be counted by hand" with scenarios {
  with_tool(() => {
    result =
      run_command("--servers 4 --committees 1 --colluders 0 --newcomers 1 --delay 1 --loss 0")
    expect result.exit_code == 0 and result.stderr == ""
    expect result.stdout == """
      4 founders in 1 committee, cuckoo rule, seed 1
      0 colluders (lie), 0 rejoins, 1 honest newcomer

      committee  size  handovers  worst share  in period  true  forged  undecided  status
              0     5          1  0/4 =  0.0%          0     2       0          0  sound

      compromised: 0 of 1 committee
      results: 2 true, 0 forged, 0 undecided
      network: 48 sent, 0 lost, 0 repeated, in 103 ms

      """
  })
}

// The trace's changes lead from the founders to 0 2 3 5 6 12, which the endorsers are drawn from.
test "the log, and a result traced to the founders" with scenarios {
  with_tool(() => {
    options = "--servers 12 --committees 2 --regions 3 --colluders 1 --rejoins 2 --newcomers 2"
    expect run_command("{options} --log --trace 5").stdout == """
      period 0: the founding
        game 1 ended 1-0, and committee 0 certified it, by 5 of 6
      period 1: colluder 0 lands in committee 0 and displaces 2; handovers due: 0 1
        game 2 ended 1/2-1/2, and committee 1 certified it, by 5 of 6
      period 2: colluder 0 lands in committee 1 and displaces 2; handovers due: 0 1
        game 3 ended 1/2-1/2, and committee 0 certified it, by 5 of 7
      period 3: newcomer 12 lands in committee 0 and displaces 5; handovers due: 0 1
        game 4 ended 1-0, and committee 1 certified it, by 7 of 9
      period 4: newcomer 13 lands in committee 1 and displaces 2; handovers due: 0 1
        game 5 ended 0-1, and committee 0 certified it, by 5 of 6

      period 0: committee 0 is founded by 1 2 5 6 8 10
      period 1: handed over by 5 of 6; in: 0; out: 8
      period 2: handed over by 5 of 6; in: 3 9; out: 0
      period 3: handed over by 5 of 7; in: 12; out: 1 3 9 10
      period 4: handed over by 3 of 4; in: 0 3; out: none
      period 4: game 5 ended 0-1, and committee 0 certified it, by 5 of 6
      endorsers: 2 3 5 6 12

      12 founders in 2 committees, cuckoo rule, seed 1
      1 colluder (lie), 2 rejoins, 2 honest newcomers

      committee  size  handovers  worst share  in period  true  forged  undecided  status
              0     6          4  1/6 = 16.6%          1     3       0          0  sound
              1     8          4  1/5 = 20.0%          2     2       0          0  sound

      compromised: 0 of 2 committees
      results: 5 true, 0 forged, 0 undecided
      network: 546 sent, 33 lost, 25 repeated, in 618 ms

      """
  })
}

test "a trace says when a result is forged or missing" with scenarios {
  with_tool(() => {
    options = "--servers 4 --committees 1 --rejoins 0 --newcomers 1 --trace 2"
    forged = run_command("{options} --colluders 4").stdout
    expect forged.contains("period 1: handed over by 3 of 4; in: 4; out: none\n")
    expect forged.contains("committee 0 FORGED 1-0, by 4 of 5\nendorsers: 0 1 2 3\n")

    stalled = run_command("{options} --colluders 2 --tactic stall").stdout
    expect stalled.starts_with(
      "period 0: committee 0 is founded by 0 1 2 3\n"
        + "period 1: game 2 ended 1/2-1/2, and committee 0 left it undecided\n\n"
    )
  })
}

test "options that make no sense are refused" with scenarios {
  (arguments, complaint) = each(
    ("--servers 3 --committees 4", "--committees is more than --servers"),
    ("--colluders 1025", "--colluders is more than --servers"),
    ("--regions 2147483648", "--committees times --regions"),
    ("--committees 0", "--committees"),
    ("--regions 0", "--regions"),
    ("--rejoins 2 --newcomers 1 --games 2 --trace 9", "--trace is past the last game"),
    ("--trace 0", "--trace"),
    ("--loss 100", "--loss"),
    ("--delay 0", "--delay"),
    ("--rescue 0", "--rescue"),
    ("--rejoins 2 --newcomers 1 --warmup 4", "--warmup is past the last period"),
    ("--rejoins 0 --newcomers 0 --warmup 1", "--warmup is past the last period"),
    ("--warmup 9223372036854775807", "--warmup is past the last period"),
    ("--warmup 9223372036854775808", "--warmup"),
    ("--servers 12 --committees 2 --colluders 0 --rejoins 50 --newcomers 3 --warmup 4", "--warmup"),
    ("--servers 12 --committees 2 --colluders 1 --warmup -1", "--warmup"),
    ("--warmup 1.5", "--warmup"),
    ("--rule dove", "--rule"),
  )
  with_tool(() => {
    result = run_command(arguments)
    expect result.exit_code == 2 and result.stdout == "" and result.stderr.contains(complaint)
  })
}

fn count_of(story: Story, fate: Fate, from: Int) -> Int {
  story.fates.count((game, met) => met == fate and game.period >= from)
}

// A committee's row of the report, with one space between its words.
fn expected_row(committee: Size, story: Story, rescued: Size?, from: Int) -> Text {
  liars = story.liars[story.worst_in]
  members = story.rosters[story.worst_in].size
  var tenths = 0
  while liars > 0 and (tenths + 1) * members <= 1000 * liars { tenths += 1 }

  handovers = story.chain[1..].count(((due_in, _)) => due_in >= from)
  var row = "{committee} {story.rosters[story.rosters.size - 1].size} {handovers} "
  if rescued is some(count) { row.add("{count} ") }
  row.add("{liars}/{members} = {(F64(tenths) / 10.0).to_fixed(1)}% {story.worst_in} ")
  for fate in Fate.all { row.add("{count_of(story, fate, from)} ") }
  if story.compromised_in is some(period) {
    row.add("COMPROMISED in period {period}")
  } else {
    row.add("sound")
  }

  if story.stalled_in is not none {
    row.add(", stalled after the term of period {story.chain[story.chain.size - 1].0}")
  }

  row
}

fn check_report(scenario: Scenario) {
  run = simulation.run(scenario)
  stories = model.stories(run)
  result = run_command(arguments_for(scenario))
  expect result.exit_code == 0 and result.stderr == ""
  lines = result.stdout.lines().map(line => line.words().list().join(" "))
  has_rescues = scenario.rescue_after is not none
  from = scenario.warmup else 0
  first_row = if scenario.warmup is none { 4 } else { 5 }

  // Who's behind is a matter of timing, so that's taken from the run, as the calls are.
  all_behind =
    run.lookout.map(lookout => lookout.all_behind_in.count(period => period >= from)) else 0
  expect lines.size == first_row + stories.size + 4 + Int(has_rescues) + Int(all_behind > 0)
  expect lines[2] == if scenario.warmup is none { "" } else { "counted from period {from}" }

  // A stand-in may also outrun outgoing members who are only slow, which the model can't foresee.
  rescued = run.archive.ledgers.map(ledger => {
    Size(ledger.handovers.count(certificate => {
      certificate is :rescued(tally) and tally.statement.handover.successor.start >= from
    }))
  })

  for committee, story in stories {
    row = lines[first_row + committee]
    expect row
      == expected_row(committee, story, if has_rescues { rescued[committee] } else { none }, from)

    // The harm that must never happen: a committee is called sound, though it lost a game's result.
    if row.contains("sound") { expect row.ends_with(" 0 0 sound") }
  }

  compromised = stories.count(story => story.compromised_in is not none)
  totals = Fate.all.map(fate => stories.sum(story => count_of(story, fate, from)))
  traffic = run.network.traffic
  var expected: List<Text> = [
    "compromised: {compromised} of {stories.size.with_noun("committee", "committees")}",
    "results: {totals[0]} true, {totals[1]} forged, {totals[2]} undecided",
    "network: {traffic.sent} sent, {traffic.lost} lost, {traffic.repeated} repeated, "
      + "in {run.network.now} ms",
  ]
  if has_rescues {
    called = model.pleas_of(run).count(plea => plea.period >= from)
    expected.insert(2, "rescues: {called} called, {rescued.sum()} accepted")
  }

  if all_behind > 0 {
    noun = if all_behind == 1 { "period" } else { "periods" }
    expected.insert(3, "no stand-in: every committee was behind in {all_behind} {noun}")
  }

  expect lines.last_items(expected.size) == expected
}

test "the printed report agrees with the model" (seed: u64, rule: Rule, tactic: Tactic)
    with scenarios {
  with_tool(() => check_report(small_scenario(seed, rule, tactic)))
}

test "the printed report of a run with rescues agrees with the model" (
  seed: u64,
  rule: Rule,
  tactic: Tactic,
) with scenarios {
  with_tool(() => check_report(rescue_scenario(seed, rule, tactic)))
}

test "the printed report of a run with a warm-up agrees with the model" (
  seed: u64,
  rule: Rule,
  tactic: Tactic,
  has_rescues: Bool,
) with scenarios {
  scenario = if has_rescues {
    rescue_scenario(seed, rule, tactic)
  } else {
    small_scenario(seed, rule, tactic)
  }

  with_tool(() => check_report(with_warmup(scenario)))
}

test "joins that all come at once" with scenarios {
  options = "--servers 12 --committees 2 --regions 3 --colluders 1 --rejoins 2 --newcomers 2 "
    + "--period 0 --log"
  expect_output(options, """
    period 0: the founding
      game 1 ended 1-0, and committee 0 certified it, by 5 of 6
    period 1: colluder 0 lands in committee 0 and displaces 2; handovers due: 0 1
      game 2 ended 1/2-1/2, and committee 1 certified it, by 5 of 6
    period 2: colluder 0 lands in committee 1 and displaces 2; handovers due: 0 1
      game 3 ended 1/2-1/2, and committee 0 certified it, by 5 of 7
    period 3: newcomer 12 lands in committee 0 and displaces 5; handovers due: 0 1
      game 4 ended 1-0, and committee 1 certified it, by 7 of 9
    period 4: newcomer 13 lands in committee 1 and displaces 2; handovers due: 0 1
      game 5 ended 0-1, and committee 0 certified it, by 5 of 6

    12 founders in 2 committees, cuckoo rule, seed 1
    1 colluder (lie), 2 rejoins, 2 honest newcomers

    committee  size  handovers  worst share  in period  true  forged  undecided  status
            0     6          4  1/6 = 16.6%          1     3       0          0  sound
            1     8          4  1/5 = 20.0%          2     2       0          0  sound

    compromised: 0 of 2 committees
    results: 5 true, 0 forged, 0 undecided
    network: 488 sent, 0 lost, 0 repeated, in 6 ms

    """)
}
