// Compares whole runs with a plain model of the spec, which has no nodes, signatures or network. It
// takes only the founders' places, the joins and the games from the run.
import ./circle { Rule }

type Roster = List<ServerId>

// Which of `parts` equal parts of the circle a position is in.
fn part_of(position: u32, parts: Int) -> Int {
  var part = 0
  while (part + 1) * (1 << 32) <= Int(position) * parts { part += 1 }
  part
}

// The positions of all servers in each period.
fn model_positions(run: Simulation) -> List<List<u32>> {
  layout = run.scenario.layout
  regions = layout.committees * layout.regions_per_committee
  var periods: List<List<u32>> = [run.founding.positions]
  for join in run.joins {
    draw = random_places(join.seed, periods[periods.size - 1].size + 1)
    var positions = periods[periods.size - 1]
    for server, edit position in positions {
      is_neighbor = part_of(position, regions) == part_of(draw[join.server], regions)
      if server == join.server or (is_neighbor and layout.rule == :cuckoo) {
        position = draw[server]
      }
    }

    if join.server == positions.size { positions.push(draw[join.server]) }
    periods.push(positions)
  }

  periods
}

fn random_places(seed: u64, count: Size) -> List<u32> {
  List.filled_by(count, server => {
    var rng = random.stream(seed, server)
    u32(rng.next() / (1 << 32))
  })
}

fn model_roster(positions: [u32], committee: Int, committees: Int) -> Roster {
  var roster = Roster()
  for server, position in positions {
    if part_of(position, committees) == committee { roster.push(server) }
  }

  roster
}

fn is_over_two_thirds(part: Int, whole: Int) -> Bool { part > 2 * (whole - part) }

fn check_committee(run: Simulation, committee: Size, rosters: [Roster]) {
  tactic = run.scenario.tactic
  liars = rosters.map(roster => roster.count(server => server < run.scenario.colluders))
  var chain: List<(Size, Roster)> = [(0, rosters[0])], is_stalled = false, is_usurped = false
  var worst = 0.0, compromised_in: Int? = none
  for period, roster in rosters {
    if period > 0 and roster != rosters[period - 1] and not is_usurped {
      outgoing = rosters[period - 1].size
      signers = if tactic == :stall { outgoing - liars[period - 1] } else { outgoing }
      if not is_over_two_thirds(signers, outgoing) { is_stalled = true }
      is_usurped = tactic == :usurp and is_over_two_thirds(liars[period - 1], outgoing)
      if is_usurped {
        chain.push((period, rosters[period - 1].filter(server => server < run.scenario.colluders)))
      } else if not is_stalled {
        chain.push((period, roster))
      }
    }

    honest = roster.size - liars[period]
    if liars[period] > 0 {
      worst = max(worst, F64(liars[period]) / F64(roster.size))
      if compromised_in is none and 2 * liars[period] >= honest { compromised_in = period }
    }

    for played in run.played {
      if played.game.committee != committee or played.game.period != period { continue }
      recorded = run.archive.outcome_of(played.game)
      is_captured = tactic != :stall and is_over_two_thirds(liars[period], roster.size)
      if is_usurped or (is_captured and not is_stalled) {
        expect recorded is not none and recorded != played.outcome
      } else if is_over_two_thirds(honest, roster.size) and not is_stalled {
        expect recorded == played.outcome
      } else {
        expect recorded is none
      }

      // The harm that must never happen, whatever the rest of this model says.
      if compromised_in is none { expect recorded == played.outcome }
    }
  }

  expect run.archive.ledgers[committee].terms.map(term => (term.start, term.members.value)) == chain
  expect run.coalition.usurped.has(committee) == is_usurped
  watch = run.watches[committee]
  expect F64(watch.worst.dishonest) / F64(max(watch.worst.members, 1)) == worst
  expect (watch.worst.dishonest, watch.worst.members)
    == (liars[watch.worst_in], rosters[watch.worst_in].size)
  expect watch.compromised_in == compromised_in
}

fn check_against_model(scenario: Scenario) {
  simulation = run(scenario)
  periods = model_positions(simulation)
  expect simulation.joins.count(join => join.server < scenario.colluders) == scenario.rejoins
  expect simulation.joins.size == Int(scenario.rejoins) + scenario.newcomers
  expect simulation.played.size == periods.size * scenario.games_per_period

  // Every honest server has worked out the same circle for itself.
  expect simulation.circle.positions == periods[periods.size - 1]
  expect simulation.honest.all(server => server.circle == simulation.circle)

  committees = scenario.layout.committees
  for committee in 0..committees {
    rosters = periods.map(positions => model_roster(positions, committee, committees))
    check_committee(simulation, committee, rosters)
  }
}

// Small committees are often compromised, captured or emptied. When periods are short and the
// network is bad, many handovers and votes overlap.
fn small_scenario(seed: u64, rule: Rule, tactic: Tactic) -> Scenario {
  var rng = random.new(seed)
  committees = rng.between(1, 4)
  founders = committees + rng.below(20)
  colluders = rng.between(0, founders) / rng.between(1, 4)
  Scenario {
    layout: Layout { committees, regions_per_committee: rng.between(1, 4), rule },
    founders,
    colluders,
    tactic,
    rejoins: if colluders == 0 { 0 } else { u32(rng.below(20)) },
    newcomers: u32(rng.below(5)),
    games_per_period: u32(rng.between(0, 4)),
    period_length: [u32(0), 5, 200][rng.below(3)],
    conditions: Conditions {
      max_delay: [u32(1), 50][rng.below(2)],
      loss: [0, 10, 60][rng.below(3)],
    },
    seed,
  }
}

test "a run agrees with the model" (seed: u64, rule: Rule, tactic: Tactic) {
  check_against_model(small_scenario(seed, rule, tactic))
}

test "committees of one, which a rejoin can leave empty" {
  check_against_model(Scenario {
    ..small_scenario(u64(each(0..5)), :cuckoo, each(Tactic.all)),
    layout: Layout { committees: 4, regions_per_committee: 1, rule: :cuckoo },
    founders: 4,
    colluders: each(1, 4),
    rejoins: 10,
    games_per_period: 4,
  })
}
