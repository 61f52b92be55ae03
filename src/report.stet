// Words what happened in a simulation.
import unicode
import ./circle { Committee, Period }
import ./figures { CommitteeFigures, Figures }
import ./shares { Share }
import ./simulation { Scenario, Simulation }
import ./truth { is_compromised }

pub fn summary(run: Simulation) -> Text {
  figures = Figures.of(run)
  "{heading(run.scenario)}\n{committee_table(run, figures)}\n{totals(run, figures)}"
}

fn heading(scenario: Scenario) -> Text {
  founders = scenario.founders.with_noun("founder", "founders")
  committees = scenario.layout.committees.with_noun("committee", "committees")
  colluders = scenario.colluders.with_noun("colluder", "colluders")
  rejoins = Int(scenario.rejoins).with_noun("rejoin", "rejoins")
  newcomers = Int(scenario.newcomers).with_noun("honest newcomer", "honest newcomers")
  "{founders} in {committees}, {scenario.layout.rule.name} rule, seed {scenario.seed}\n"
    + "{colluders} ({scenario.tactic.name}), {rejoins}, {newcomers}\n"
    + (scenario.warmup.map(period => "counted from period {period}\n") else "")
}

table Column  | title: Str    | align: unicode.Align {
  committee   | "committee"   | :right
  members     | "size"        | :right
  handovers   | "handovers"   | :right
  rescued     | "rescued"     | :right
  worst_share | "worst share" | :right
  worst_in    | "in period"   | :right
  genuine     | "true"        | :right
  forged      | "forged"      | :right
  undecided   | "undecided"   | :right
  status      | "status"      | :left
}

fn Column.is_shown(self, scenario: Scenario) -> Bool {
  self != :rescued or scenario.rescue_after is not none
}

fn Column.cell(self, run: Simulation, committee: Committee, figures: CommitteeFigures) -> Text {
  match self {
    :committee => "{committee}"
    :members => "{run.circle.members(committee).size}"
    :handovers => "{figures.handovers}"
    :rescued => "{figures.rescued}"
    :worst_share => describe(run.watches[committee].worst)
    :worst_in => "{run.watches[committee].worst_in}"
    :genuine => "{figures.genuine}"
    :forged => "{figures.forged}"
    :undecided => "{figures.undecided}"
    :status => status(run, committee)
  }
}

fn committee_table(run: Simulation, figures: Figures) -> Text {
  columns = Column.all.filter(column => column.is_shown(run.scenario))
  var rows: List<List<Text>> = [columns.map(column => "{column.title}")]
  for committee, own in figures.committees {
    rows.push(columns.map(column => column.cell(run, committee, own)))
  }

  unicode.format_table(rows, columns.map(column => column.align))
}

// The percentage is rounded down, so that it never overstates a share.
fn describe(share: Share) -> Text {
  per_mille = 1000 * share.dishonest / max(share.members, 1)
  "{share.dishonest}/{share.members} = {"{per_mille / 10}.{per_mille % 10}".pad_start(4)}%"
}

spec fn was_ever_compromised(run: Simulation, committee: Committee) -> Bool {
  any period: Period {
    is_compromised(run.truth.circles, run.scenario.colluders, committee, period)
  }
}

fn status(run: Simulation, committee: Committee) -> Text {
  // A committee is called compromised if it ever was, and sound only if it never was.
  claim if was_ever_compromised(run, committee) {
    result.starts_with("COMPROMISED")
  } else {
    result.starts_with("sound")
  }

  // A compromise during the warm-up counts too, or such a committee could be called sound.
  health = if run.compromised_in(committee) is some(period) {
    "COMPROMISED in period {period}"
  } else {
    "sound"
  }

  // Every message has arrived by now, so a chain that's behind will never catch up.
  certified = run.archive.ledgers[committee].latest_term()
  if certified == run.circle.term(committee) {
    health
  } else {
    "{health}, stalled after the term of period {certified.start}"
  }
}

fn compromised_count(run: Simulation) -> Size {
  claim result == range_list(0, run.scenario.layout.committees)
    .count(committee => was_ever_compromised(run, committee))

  var count = 0
  for committee in 0..run.watches.size {
    if run.compromised_in(committee) is not none { count += 1 }
  }

  count
}

fn totals(run: Simulation, figures: Figures) -> Text {
  compromised = compromised_count(run)
  genuine = figures.committees.sum(own => own.genuine)
  forged = figures.committees.sum(own => own.forged)
  undecided = figures.committees.sum(own => own.undecided)
  traffic = run.network.traffic
  "compromised: {compromised} of {run.watches.size.with_noun("committee", "committees")}\n"
    + "results: {genuine} true, {forged} forged, {undecided} undecided\n"
    + (if run.scenario.rescue_after is none { "" } else { rescue_lines(figures) })
    + "network: {traffic.sent} sent, {traffic.lost} lost, {traffic.repeated} repeated, "
    + "in {run.network.now} ms\n"
}

fn rescue_lines(figures: Figures) -> Text {
  accepted = figures.committees.sum(own => own.rescued)
  var lines = "rescues: {figures.calls} called, {accepted} accepted\n"
  if figures.periods_without_stand_in > 0 {
    periods = figures.periods_without_stand_in.with_noun("period", "periods")
    lines.add("no stand-in: every committee was behind in {periods}\n")
  }

  lines
}
