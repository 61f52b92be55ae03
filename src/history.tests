// Compares the log and the trace that the command prints with the plain model in model.tests.
import server/scenarios { run_command }
import ./circle { Layout, Rule }
import ./coalition { Tactic }
import ./main { arguments_for, with_tool }
import ./model { Fate, Story, rescue_scenario, small_scenario }
import ./network { Conditions }
import ./simulation { Scenario }

fn spaced(numbers: [Size]) -> Text {
  if numbers.is_empty() { "none" } else { numbers.map(number => "{number}").join(" ") }
}

fn expected_join_line(run: Simulation, stories: [Story], period: Size) -> Text {
  if period == 0 { return "period 0: the founding" }
  positions = model.positions_by_period(run)
  joiner = run.joins[period - 1].server
  servers = List.filled_by(positions[period - 1].size, server => server)
  displaced = servers.count(server => {
    server != joiner and positions[period][server] != positions[period - 1][server]
  })

  who = if joiner < run.scenario.founders { "colluder" } else { "newcomer" }
  landing = model.part_of(positions[period][joiner], stories.size)
  changed = List
    .filled_by(stories.size, committee => Size(committee))
    .filter(at => stories[at].rosters[period] != stories[at].rosters[period - 1])
  "period {period}: {who} {joiner} lands in committee {landing} and displaces {displaced}; "
    + "handovers due: {spaced(changed)}"
}

table wording(fate: Fate) -> Str {
  :genuine   => "certified it, by "
  :forged    => "FORGED "
  :undecided => "left it undecided"
}

fn check_game_line(line: Str, played: Played, stories: [Story]) {
  game = played.game
  opening = "game {game.number} ended {played.outcome.score}, and committee {game.committee}"
  expect line.starts_with("{opening} {wording(stories[game.committee].fates[game])}")
}

// The lines that the options add ahead of the report.
fn printed_details(scenario: Scenario, options: Str) -> List<Text> {
  output = run_command("{arguments_for(scenario)} {options}").stdout
  output.cut_text("\n\n").0.lines().map(line => "{line}")
}

fn check_log(scenario: Scenario) {
  run = simulation.run(scenario)
  stories = model.stories(run)
  var lines = printed_details(scenario, "--log")
  for period in 0..=run.joins.size {
    expect lines.remove(0) == expected_join_line(run, stories, period)
    for call in model.calls_of(run).filter(made => made.period == period) {
      expect lines.remove(0)
        == "  committee {call.committee} lacks its handover of period {call.due_in}, "
          + "and calls on committee {call.stand_in}"
    }

    for played in run.played.filter(ended => ended.game.period == period) {
      check_game_line(lines.remove(0).trim(), played, stories)
    }
  }

  expect lines.is_empty()
}

test "the log has each join, then its calls and then its games, as the model does" (
  seed: u64,
  rule: Rule,
  tactic: Tactic,
) with scenarios {
  scenario = each(small_scenario(seed, rule, tactic), rescue_scenario(seed, rule, tactic))
  with_tool(() => check_log(scenario))
}

// The smallest number of signers that's more than two thirds, which is when a certificate is made.
fn quorum_of(members: [Size]) -> Text { "{2 * members.size / 3 + 1} of {members.size}" }

// Which certificate the archive kept is a matter of timing, so that's taken from the run.
fn accepted_call(run: Simulation, committee: Size, due_in: Size) -> Call? {
  run.archive.ledgers[committee].handovers
    .filter_map(certificate => {
      if certificate is :rescued(tally) { tally.statement } else { none }
    })
    .first_where(call => call.handover.successor.start == due_in)
}

// The lines of the committee's chain, as far as the term that serves in `period`.
fn expected_chain(run: Simulation, stories: [Story], committee: Size, period: Size) -> List<Text> {
  chain = stories[committee].chain.filter(((start, _)) => start <= period)
  var lines: List<Text> = ["period 0: committee {committee} is founded by {spaced(chain[0].1)}"]
  for at in 1..chain.size {
    (outgoing, (start, incoming)) = (chain[at - 1].1, chain[at])
    how = if accepted_call(run, committee, start) is some(call) {
      "rescued in period {call.period} by committee {call.stand_in.committee}, "
        + "by {quorum_of(stories[call.stand_in.committee].rosters[call.period])}"
    } else {
      "handed over by {quorum_of(outgoing)}"
    }

    joined = spaced(incoming.filter(id => not outgoing.has(id)))
    left = spaced(outgoing.filter(id => not incoming.has(id)))
    lines.push("period {start}: {how}; in: {joined}; out: {left}")
  }

  lines
}

// Each committee and period that this one's term rests on.
fn supports(run: Simulation, committee: Size, period: Size) -> List<(Size, Size)> {
  var found: List<(Size, Size)> = [(committee, period)]
  for due_in in 1..=period {
    if accepted_call(run, committee, due_in) is some(call) {
      for support in supports(run, call.stand_in.committee, call.period) {
        found.push_unique(support)
      }
    }
  }

  found
}

// The other committees' chains on which the game rests, and then its own.
fn expected_chains(run: Simulation, stories: [Story], game: Game) -> List<Text> {
  needed = supports(run, game.committee, game.period)
  var expected = List<Text>()
  for committee in 0..stories.size {
    last =
      needed.filter(((id, _)) => id == committee).map(((_, period)) => period).max() else continue
    if committee != game.committee { expected += expected_chain(run, stories, committee, last) }
  }

  expected + expected_chain(run, stories, game.committee, game.period)
}

fn check_trace(run: Simulation, played: Played) {
  stories = model.stories(run)
  game = played.game
  chains = expected_chains(run, stories, game)
  lines = printed_details(run.scenario, "--trace {game.number}")
  expect lines[..chains.size].join("\n") == chains.join("\n")
  game_line = lines[chains.size].trim_prefix("period {game.period}: ")
  check_game_line(game_line, played, stories)

  // A game that's decided has one more line, which lists a quorum of its members.
  rest = lines[chains.size + 1..]
  if stories[game.committee].fates[game] == :undecided {
    expect rest.is_empty()
  } else {
    members = stories[game.committee].rosters[game.period]
    endorsers = members.filter(id => rest[0].words().has("{id}"))
    expect rest == ["endorsers: {spaced(endorsers)}"]
    expect model.is_over_two_thirds(endorsers.size, members.size)
    expect game_line.ends_with(", by {endorsers.size} of {members.size}")
  }
}

test "a trace leads from the founders to a quorum of the game's committee" (
  seed: u64,
  tactic: Tactic,
  choice: u16,
) with scenarios {
  run = simulation.run(Scenario { ..small_scenario(seed, :cuckoo, tactic), games_per_period: 2 })

  // Without `--rescue`, each chain that's expected has only ordinary handovers.
  expect run.archive.ledgers.all(ledger => ledger.handovers.all(kept => kept is :handed_over(_)))
  with_tool(() => check_trace(run, run.played[Int(choice) % run.played.size]))
}

test "a trace shows each chain that a rescue rests on once, as far as it's relied on" (
  seed: u64,
  tactic: Tactic,
  choice: u8,
) with scenarios {
  run = simulation.run(Scenario { ..rescue_scenario(seed, :cuckoo, tactic), games_per_period: 2 })
  played = run.played[run.played.size - 1 - Int(choice) % min(run.played.size, 8)]
  with_tool(() => check_trace(run, played))
}

// Short runs seldom rely on one chain several times, and to different lengths.
test "a trace of a long run, in which the committees keep rescuing each other" with scenarios {
  run = simulation.run(Scenario {
    layout: Layout { committees: 4, regions_per_committee: 2, rule: :cuckoo },
    founders: 24,
    colluders: 5,
    tactic: :stall,
    rejoins: 30,
    newcomers: 0,
    games_per_period: 1,
    period_length: 100,
    conditions: Conditions { max_delay: 1, loss: 0 },
    rescue_after: 1,
    seed: u64(each(1..=4)),
  })

  played = run.played[each(27..=30)]
  with_tool(() => check_trace(run, played))
}
