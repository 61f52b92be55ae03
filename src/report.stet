// Words what happened in a simulation.
import unicode
import ./circle { Committee }
import ./simulation { Played, Simulation }

// How the archive's result compares with the game that was played.
type Fate = certified | forged | undecided

fn fate_of(run: Simulation, played: Played) -> Fate {
  recorded = run.archive.outcome_of(played.game) else return :undecided
  if recorded == played.outcome { :certified } else { :forged }
}

pub fn summary(run: Simulation) -> Text {
  "{heading(run)}\n\n{committee_table(run)}\n{totals(run)}"
}

fn heading(run: Simulation) -> Text {
  scenario = run.scenario
  "{scenario.founders.with_noun("founder", "founders")} in "
    + "{scenario.layout.committees.with_noun("committee", "committees")}, "
    + "{scenario.layout.rule.name} rule, seed {scenario.seed}\n"
    + run.circle.period.with_noun("join", "joins")
}

fn committee_table(run: Simulation) -> Text {
  fates = run.played.map(played => (played.game.committee, fate_of(run, played)))
  var rows: List<List<Text>> = [["committee", "size", "handovers", "true", "forged", "undecided"]]
  for committee, ledger in run.archive.ledgers {
    var row: List<Text> = [
      "{committee}",
      "{run.circle.members(committee).size}",
      "{ledger.handovers.size}",
    ]
    for fate in Fate.all { row.push("{fates.count(pair => pair == (committee, fate))}") }
    rows.push(row)
  }

  unicode.format_table(rows, List.filled(rows[0].size, unicode.Align.right))
}

fn totals(run: Simulation) -> Text {
  fates = run.played.map(played => fate_of(run, played))
  traffic = run.network.traffic
  "results: {fates.count(fate => fate == :certified)} true, "
    + "{fates.count(fate => fate == :forged)} forged, "
    + "{fates.count(fate => fate == :undecided)} undecided\n"
    + "network: {traffic.sent} sent, {traffic.lost} lost, {traffic.repeated} repeated, "
    + "in {run.network.now} ms\n"
}
