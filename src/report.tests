// Compares the report that the command prints with the plain model in model.tests.
import server/scenarios { run_command }
import ./circle { Rule }
import ./coalition { Tactic }
import ./main { arguments_for, with_tool }
import ./model { Story, rescue_scenario, small_scenario, with_warmup }

fn count_of(story: Story, fate: model.Fate, from: Int) -> Int {
  story.fates.count((game, met) => met == fate and game.period >= from)
}

// A committee's row of the report, with one space between its words.
fn expected_row(committee: Size, story: Story, rescued: Size?, from: Int) -> Text {
  liars = story.liars[story.worst_in]
  members = story.rosters[story.worst_in].size
  var tenths = 0
  while liars > 0 and (tenths + 1) * members <= 1000 * liars { tenths += 1 }

  handovers = story.chain[1..].count(((due_in, _)) => due_in >= from)
  var row = "{committee} {story.rosters[story.rosters.size - 1].size} {handovers} "
  if rescued is some(count) { row.add("{count} ") }
  row.add("{liars}/{members} = {(F64(tenths) / 10.0).to_fixed(1)}% {story.worst_in} ")
  for fate in model.Fate.all { row.add("{count_of(story, fate, from)} ") }
  if story.compromised_in is some(period) {
    row.add("COMPROMISED in period {period}")
  } else {
    row.add("sound")
  }

  if story.stalled_in is not none {
    row.add(", stalled after the term of period {story.chain[story.chain.size - 1].0}")
  }

  row
}

fn check_report(scenario: Scenario) {
  run = simulation.run(scenario)
  stories = model.stories(run)
  result = run_command(arguments_for(scenario))
  expect result.exit_code == 0 and result.stderr == ""
  lines = result.stdout.lines().map(line => line.words().list().join(" "))
  has_rescues = scenario.rescue_after is not none
  from = scenario.warmup else 0
  first_row = if scenario.warmup is none { 4 } else { 5 }

  // Who's behind is a matter of timing, so that's taken from the run, as the calls are.
  all_behind =
    run.lookout.map(lookout => lookout.all_behind_in.count(period => period >= from)) else 0
  expect lines.size == first_row + stories.size + 4 + Int(has_rescues) + Int(all_behind > 0)
  expect lines[2] == if scenario.warmup is none { "" } else { "counted from period {from}" }

  // A stand-in may also outrun outgoing members who are only slow, which the model can't foresee.
  rescued = run.archive.ledgers.map(ledger => {
    Size(ledger.handovers.count(certificate => {
      certificate is :rescued(tally) and tally.statement.handover.successor.start >= from
    }))
  })

  for committee, story in stories {
    row = lines[first_row + committee]
    expect row
      == expected_row(committee, story, if has_rescues { rescued[committee] } else { none }, from)

    // The harm that must never happen: a committee is called sound, though it lost a game's result.
    if row.contains("sound") { expect row.ends_with(" 0 0 sound") }
  }

  compromised = stories.count(story => story.compromised_in is not none)
  totals = model.Fate.all.map(fate => stories.sum(story => count_of(story, fate, from)))
  traffic = run.network.traffic
  var expected: List<Text> = [
    "compromised: {compromised} of {stories.size.with_noun("committee", "committees")}",
    "results: {totals[0]} true, {totals[1]} forged, {totals[2]} undecided",
    "network: {traffic.sent} sent, {traffic.lost} lost, {traffic.repeated} repeated, "
      + "in {run.network.now} ms",
  ]
  if has_rescues {
    called = model.calls_of(run).count(call => call.period >= from)
    expected.insert(2, "rescues: {called} called, {rescued.sum()} accepted")
  }

  if all_behind > 0 {
    noun = if all_behind == 1 { "period" } else { "periods" }
    expected.insert(3, "no stand-in: every committee was behind in {all_behind} {noun}")
  }

  expect lines.last_items(expected.size) == expected
}

test "the printed report agrees with the model" (seed: u64, rule: Rule, tactic: Tactic)
    with scenarios {
  with_tool(() => check_report(small_scenario(seed, rule, tactic)))
}

test "the printed report of a run with rescues agrees with the model" (
  seed: u64,
  rule: Rule,
  tactic: Tactic,
) with scenarios {
  with_tool(() => check_report(rescue_scenario(seed, rule, tactic)))
}

test "the printed report of a run with a warm-up agrees with the model" (
  seed: u64,
  rule: Rule,
  tactic: Tactic,
  has_rescues: Bool,
) with scenarios {
  scenario = if has_rescues {
    rescue_scenario(seed, rule, tactic)
  } else {
    small_scenario(seed, rule, tactic)
  }

  with_tool(() => check_report(with_warmup(scenario)))
}
