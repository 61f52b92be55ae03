// Words what happened in a simulation.
import unicode
import ./circle { Committee, Period }
import ./guarantees { forging_takes_two_thirds_of_that_period }
import ./shares { Share }
import ./simulation { Scenario, Simulation }
import ./truth { is_compromised }
import ./statements { Played }

// How the archive's result compares with the game that was played.
table Fate  | label: Str {
  genuine   | "true"
  forged    | "forged"
  undecided | "undecided"
}

fn fate_of(run: Simulation, played: Played) -> Fate {
  // No game is counted as forged unless its committee was compromised in that period.
  spec game = played.game
  spec is_safe = run.played.has(played)
    and not is_compromised(run.truth.circles, run.scenario.colluders, game.committee, game.period)
  claim if is_safe { result != :forged }

  prove if is_safe {
    (run.archive.outcome_of(game) else played.outcome) == played.outcome
  } by {
    forging_takes_two_thirds_of_that_period(run, game)
  }

  recorded = run.archive.outcome_of(played.game) else return :undecided
  if recorded == played.outcome { :genuine } else { :forged }
}

pub fn summary(run: Simulation) -> Text {
  "{heading(run.scenario)}\n{committee_table(run)}\n{totals(run)}"
}

fn heading(scenario: Scenario) -> Text {
  founders = scenario.founders.with_noun("founder", "founders")
  committees = scenario.layout.committees.with_noun("committee", "committees")
  colluders = scenario.colluders.with_noun("colluder", "colluders")
  rejoins = Int(scenario.rejoins).with_noun("rejoin", "rejoins")
  newcomers = Int(scenario.newcomers).with_noun("honest newcomer", "honest newcomers")
  "{founders} in {committees}, {scenario.layout.rule.name} rule, seed {scenario.seed}\n"
    + "{colluders} ({scenario.tactic.name}), {rejoins}, {newcomers}\n"
    + (scenario.warmup.map(period => "counted from period {period}\n") else "")
}

fn committee_table(run: Simulation) -> Text {
  has_rescues = run.scenario.rescue_after is not none
  first = run.scenario.counted_from()
  var titles: List<Text> = ["committee", "size", "handovers"]
  if has_rescues { titles.push("rescued") }
  titles.append(["worst share", "in period"])
  var rows: List<List<Text>> = [titles + Fate.all.map(fate => "{fate.label}") + ["status"]]
  for committee, watch in run.watches {
    ledger = run.archive.ledgers[committee]
    var figures: List<Text> = [
      "{committee}",
      "{run.circle.members(committee).size}",
      "{ledger.handovers_from(first).size}",
    ]
    if has_rescues { figures.push("{ledger.rescue_count(due_from: first)}") }
    figures.append([describe(watch.worst), "{watch.worst_in}"])
    games = run.counted_games().filter(played => played.game.committee == committee)
    counts = Fate.all.map(fate => "{games.count(played => fate_of(run, played) == fate)}")
    rows.push(figures + counts + [status(run, committee)])
  }

  unicode.format_table(rows, List.filled(titles.size + Fate.all.size, unicode.Align.right))
}

// The percentage is rounded down, so that it never overstates a share.
fn describe(share: Share) -> Text {
  per_mille = 1000 * share.dishonest / max(share.members, 1)
  "{share.dishonest}/{share.members} = {"{per_mille / 10}.{per_mille % 10}".pad_start(4)}%"
}

spec fn was_ever_compromised(run: Simulation, committee: Committee) -> Bool {
  any period: Period {
    is_compromised(run.truth.circles, run.scenario.colluders, committee, period)
  }
}

fn status(run: Simulation, committee: Committee) -> Text {
  // A committee is called compromised if it ever was, and sound only if it never was.
  claim if was_ever_compromised(run, committee) {
    result.starts_with("COMPROMISED")
  } else {
    result.starts_with("sound")
  }

  // A compromise during the warm-up counts too, or such a committee could be called sound.
  health = if run.compromised_in(committee) is some(period) {
    "COMPROMISED in period {period}"
  } else {
    "sound"
  }

  // Every message has arrived by now, so a chain that's behind will never catch up.
  certified = run.archive.ledgers[committee].latest_term()
  if certified == run.circle.term(committee) {
    health
  } else {
    "{health}, stalled after the term of period {certified.start}"
  }
}

fn compromised_count(run: Simulation) -> Size {
  claim result == range_list(0, run.scenario.layout.committees)
    .count(committee => was_ever_compromised(run, committee))

  var count = 0
  for committee in 0..run.watches.size {
    if run.compromised_in(committee) is not none { count += 1 }
  }

  count
}

fn totals(run: Simulation) -> Text {
  compromised = compromised_count(run)
  games = run.counted_games()
  results =
    Fate.all.map(fate => "{games.count(played => fate_of(run, played) == fate)} {fate.label}")
  traffic = run.network.traffic
  "compromised: {compromised} of {run.watches.size.with_noun("committee", "committees")}\n"
    + "results: {results.join(", ")}\n"
    + rescue_lines(run)
    + "network: {traffic.sent} sent, {traffic.lost} lost, {traffic.repeated} repeated, "
    + "in {run.network.now} ms\n"
}

fn rescue_lines(run: Simulation) -> Text {
  lookout = run.lookout else return ""
  first = run.scenario.counted_from()
  called = run.calls.count(call => call.period >= first)
  accepted = run.archive.ledgers.sum(ledger => ledger.rescue_count(due_from: first))
  var lines = "rescues: {called} called, {accepted} accepted\n"
  periods = lookout.all_behind_in.count(period => period >= first)
  if periods > 0 {
    lines.add(
      "no stand-in: every committee was behind in {periods.with_noun("period", "periods")}\n"
    )
  }

  lines
}
