// Compares the report that the command prints with the plain model in model.tests.
import server/scenarios { run_command }
import ./circle { Rule }
import ./coalition { Tactic }
import ./main { arguments_for, with_tool }
import ./model { Fate, Story, rescue_scenario, small_scenario, with_warmup }

// What the report should show of one committee, from the period `from` on.
data Expected { committee: Size, story: Story, from: Int, rescued: Size? }

fn Expected.of(run: Simulation, committee: Size, story: Story) -> Expected {
  from = run.scenario.warmup else 0

  // A stand-in may also outrun outgoing members who are only slow, which the model can't foresee.
  rescued = run.archive.ledgers[committee].handovers.count(certificate => {
    certificate is :rescued(tally) and tally.statement.handover.successor.start >= from
  })

  Expected { committee, story, from, rescued: run.scenario.rescue_after.map(_ => Size(rescued)) }
}

fn Expected.games(self, fate: Fate) -> Int {
  @story.fates.count((game, met) => met == fate and game.period >= @from)
}

// With one space between its words.
fn Expected.row(self) -> Text {
  handovers = @story.chain[1..].count(((due_in, _)) => due_in >= @from)
  var row = "{@committee} {@story.rosters[@story.rosters.size - 1].size} {handovers} "
  if @rescued is some(count) { row.add("{count} ") }
  row.add("{expected_worst_share(@story)} {@story.worst_in} ")
  for fate in Fate.all { row.add("{@games(fate)} ") }
  row + expected_status(@story)
}

fn expected_worst_share(story: Story) -> Text {
  liars = story.liars[story.worst_in]
  members = story.rosters[story.worst_in].size
  var tenths = 0
  while liars > 0 and (tenths + 1) * members <= 1000 * liars { tenths += 1 }
  "{liars}/{members} = {(F64(tenths) / 10.0).to_fixed(1)}%"
}

fn expected_status(story: Story) -> Text {
  health = story.compromised_in.map(period => "COMPROMISED in period {period}") else "sound"
  if story.stalled_in is none { return health }
  "{health}, stalled after the term of period {story.chain[story.chain.size - 1].0}"
}

// Each line below the table has a function, which gives none if the line should be left out.
fn expected_totals(run: Simulation, committees: [Expected]) -> List<Text> {
  lines: List<Text?> = [
    compromised_line(committees),
    results_line(committees),
    rescues_line(run, committees),
    no_stand_in_line(run),
    network_line(run),
  ]
  lines.filter_map(line => line)
}

fn compromised_line(committees: [Expected]) -> Text {
  compromised = committees.count(expected => expected.story.compromised_in is not none)
  "compromised: {compromised} of {committees.size.with_noun("committee", "committees")}"
}

fn results_line(committees: [Expected]) -> Text {
  games = Fate.all.map(fate => committees.sum(expected => expected.games(fate)))
  "results: {games[0]} true, {games[1]} forged, {games[2]} undecided"
}

fn rescues_line(run: Simulation, committees: [Expected]) -> Text? {
  if run.scenario.rescue_after is none { return none }
  called = model.calls_of(run).count(call => call.period >= (run.scenario.warmup else 0))
  "rescues: {called} called, {committees.sum(expected => expected.rescued else 0)} accepted"
}

// Who's behind is a matter of timing, so that's taken from the run, as the calls are.
fn no_stand_in_line(run: Simulation) -> Text? {
  lookout = try run.lookout
  periods = lookout.all_behind_in.count(period => period >= (run.scenario.warmup else 0))
  if periods == 0 { return none }
  noun = if periods == 1 { "period" } else { "periods" }
  "no stand-in: every committee was behind in {periods} {noun}"
}

fn network_line(run: Simulation) -> Text {
  traffic = run.network.traffic
  "network: {traffic.sent} sent, {traffic.lost} lost, {traffic.repeated} repeated, "
    + "in {run.network.now} ms"
}

fn check_report(scenario: Scenario) {
  run = simulation.run(scenario)
  stories = model.stories(run)
  committees = List.filled_by(stories.size, at => Expected.of(run, at, stories[at]))
  result = run_command(arguments_for(scenario))
  expect result.exit_code == 0 and result.stderr == ""
  sections = result.stdout.split_text("\n\n").map(section => section.lines())
  expect sections.size == 3

  warmup_line = scenario.warmup.map(period => "counted from period {period}") else ""
  expect sections[0][2..].join("\n") == warmup_line
  rows = sections[1][1..].map(line => line.words().list().join(" "))
  expect rows == committees.map(expected => expected.row())
  expect sections[2].join("\n") == expected_totals(run, committees).join("\n")

  // The harm that must never happen: a committee is called sound, though it lost a game's result.
  for row in rows {
    if row.contains("sound") { expect row.ends_with(" 0 0 sound") }
  }
}

test "the printed report agrees with the model" (seed: u64, rule: Rule, tactic: Tactic)
    with scenarios {
  with_tool(() => check_report(small_scenario(seed, rule, tactic)))
}

test "the printed report of a run with rescues agrees with the model" (
  seed: u64,
  rule: Rule,
  tactic: Tactic,
) with scenarios {
  with_tool(() => check_report(rescue_scenario(seed, rule, tactic)))
}

test "the printed report of a run with a warm-up agrees with the model" (
  seed: u64,
  rule: Rule,
  tactic: Tactic,
  has_rescues: Bool,
) with scenarios {
  scenario = if has_rescues {
    rescue_scenario(seed, rule, tactic)
  } else {
    small_scenario(seed, rule, tactic)
  }

  with_tool(() => check_report(with_warmup(scenario)))
}
