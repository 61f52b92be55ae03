// Compares whole runs with the plain model in model.tests.
import ./circle { Rule }
import ./coalition { check_usurpations }
import ./model {
  Story, capture_scenario, is_over_two_thirds, rescue_scenario, small_scenario, with_extreme_period,
  with_warmup,
}

fn check_committee(run: Simulation, committee: Size, story: Story) {
  for played in run.played.filter(each_played => each_played.game.committee == committee) {
    recorded = run.archive.outcome_of(played.game)
    match story.fates[played.game] {
      :genuine => expect recorded == played.outcome
      :forged => expect recorded is not none and recorded != played.outcome
      :undecided => expect recorded is none
    }

    // The harm that must never happen, whatever the rest of the model says.
    was_compromised = story.compromised_in is some(period) and period <= played.game.period
    if not was_compromised { expect recorded == played.outcome }
  }

  terms = run.archive.ledgers[committee].terms
  expect terms.map(term => (term.start, term.members.value)) == story.chain
  for due_in in story.rescued_in {
    at = run.archive.ledgers[committee].term_position(due_in)
    expect run.archive.ledgers[committee].handovers[at - 1] is :rescued(_)
  }

  watch = run.watches[committee]
  expect watch.worst_in == story.worst_in
  expect (watch.worst.dishonest, watch.worst.members)
    == (story.liars[story.worst_in], story.rosters[story.worst_in].size)
  expect watch.compromised_in == story.compromised_in
}

// The model takes its joins from the run, so this checks who they were by.
fn check_joiners(run: Simulation, stories: [Story]) {
  colluders = List.filled_by(run.scenario.colluders, id => id)
  var next_newcomer = Int(run.scenario.founders)
  for period, join in run.joins {
    expect join.period == period + 1
    if colluders.has(join.server) {
      // Each colluder's committee's share, just before the join.
      shares = colluders.flat_map(colluder => {
        stories
          .filter(story => story.rosters[period].has(colluder))
          .map(story => story.share_in(period))
      })

      expect join.server == shares.find_min_by(share => share)
    } else {
      expect join.server == next_newcomer
      next_newcomer += 1
    }
  }
}

fn check_against_model(scenario: Scenario) {
  simulation = run(scenario)
  periods = model.positions_by_period(simulation)
  expect simulation.joins.count(join => join.server < scenario.colluders) == scenario.rejoins
  expect simulation.joins.size == Int(scenario.rejoins) + scenario.newcomers
  expect simulation.played.size == periods.size * scenario.games_per_period

  // Each join has fresh randomness, and the games go to the committees in turn.
  expect Set.of(simulation.joins.map(join => join.seed)).size == simulation.joins.size
  for index, played in simulation.played {
    expect played.game == Game {
      number: index + 1,
      period: index / scenario.games_per_period,
      committee: index % scenario.layout.committees,
    }
  }

  // Every honest server has worked out the same circle for itself, and so has the archive.
  expect simulation.circle.positions == periods[periods.size - 1]
  expect simulation.honest.all(server => server.circle == simulation.circle)
  expect simulation.archive.register.circle == simulation.circle

  stories = model.stories(simulation)
  check_joiners(simulation, stories)
  check_usurpations(simulation, stories)
  for committee, story in stories { check_committee(simulation, committee, story) }
}

test "a run agrees with the model" (seed: u64, rule: Rule, tactic: Tactic) {
  check_against_model(small_scenario(seed, rule, tactic))
}

test "a run with rescues agrees with the model" (seed: u64, rule: Rule, tactic: Tactic) {
  check_against_model(rescue_scenario(seed, rule, tactic))
}

test "a run in which colluders capture a committee agrees with the model" (
  seed: u64,
  rule: Rule,
  tactic: Tactic,
) {
  check_against_model(capture_scenario(seed, rule, tactic))
}

// This takes only the members from the model, so it holds whatever that says of the tactics.
test "a game is forged exactly when liars are over two thirds of a term that the chain reaches" (
  seed: u64,
  rule: Rule,
) {
  simulation = run(capture_scenario(seed, rule, each(Tactic.lie, Tactic.usurp)))
  stories = model.stories(simulation)
  for Played { game, outcome } in simulation.played {
    Story { rosters, liars, .. } = stories[game.committee]
    members = rosters[game.period]
    chain_end = simulation.archive.ledgers[game.committee].latest_term().start
    is_reached =
      chain_end >= game.period or rosters[chain_end..game.period].all(earlier => earlier == members)
    is_forged = (simulation.archive.outcome_of(game) else outcome) != outcome
    expect is_forged == (is_over_two_thirds(liars[game.period], members.size) and is_reached)
  }
}

test "the calls agree with the model, on the quickest and the slowest networks" (
  seed: u64,
  rule: Rule,
  tactic: Tactic,
  do_all_arrive: Bool,
) {
  simulation = run(with_extreme_period(rescue_scenario(seed, rule, tactic), do_all_arrive))
  expect model.calls_of(simulation) == model.expected_calling(simulation, do_all_arrive).calls
}

test "rescues cost no game its true result, and change no join or compromise" (
  seed: u64,
  rule: Rule,
  tactic: Tactic,
  delay: u8,
  period_length: u8,
) {
  var scenario = Scenario { ..rescue_scenario(seed, rule, tactic), period_length }
  scenario.conditions.max_delay = u32(delay) + 1
  (rescued, plain) = (run(scenario), run(Scenario { ..scenario, rescue_after: none }))
  expect plain.calls.is_empty() and rescued.joins == plain.joins and rescued.played == plain.played
  for Played { game, outcome } in plain.played {
    if plain.archive.outcome_of(game) == outcome {
      expect rescued.archive.outcome_of(game) == outcome
    }

    expect rescued.compromised_in(game.committee) == plain.compromised_in(game.committee)
  }
}

test "a warm-up changes no join, call, result or compromise" (
  seed: u64,
  rule: Rule,
  tactic: Tactic,
  has_rescues: Bool,
) {
  var scenario = rescue_scenario(seed, rule, tactic)
  if not has_rescues { scenario.rescue_after = none }
  (warmed, plain) = (run(with_warmup(scenario)), run(scenario))
  expect warmed.joins == plain.joins and warmed.calls == plain.calls
  expect warmed.played == plain.played and warmed.network.traffic == plain.network.traffic
  for committee, ledger in plain.archive.ledgers {
    expect warmed.archive.ledgers[committee] == ledger
    expect warmed.compromised_in(committee) == plain.compromised_in(committee)
  }
}

test "committees of one, which a rejoin can leave empty" {
  check_against_model(Scenario {
    ..small_scenario(u64(each(0..5)), :cuckoo, each(Tactic.all)),
    layout: Layout { committees: 4, regions_per_committee: 1, rule: :cuckoo },
    founders: 4,
    colluders: each(1, 4),
    rejoins: 10,
    games_per_period: 4,
    rescue_after: each(none, 1),
  })
}

test "for one seed, the joins don't depend on the tactic, the games or the network" (
  seed: u64,
  rule: Rule,
  tactic: Tactic,
) {
  busy = small_scenario(seed, rule, tactic)
  quiet = Scenario {
    ..busy,
    tactic: :stall,
    games_per_period: 0,
    period_length: 100,
    conditions: Conditions { max_delay: 1, loss: 0 },
  }

  (a, b) = (run(busy), run(quiet))
  expect a.founding == b.founding and a.joins == b.joins
}

// With two newcomers among four joins, each join is a newcomer's in half of all runs.
test "the seed decides who founds which committee, the order of the joins, and the outcomes" {
  runs = List.filled_by(200, seed => run(Scenario {
    layout: Layout { committees: 2, regions_per_committee: 1, rule: :cuckoo },
    founders: 2,
    colluders: 1,
    tactic: :lie,
    rejoins: 2,
    newcomers: 2,
    games_per_period: 1,
    period_length: 0,
    conditions: Conditions { max_delay: 1, loss: 0 },
    seed: u64(seed),
  }))

  expect 75 <= runs.count(each_run => each_run.founding.committee_of(0) == 0) <= 125
  for at in 0..4 {
    expect 75 <= runs.count(each_run => each_run.joins[at].server > 0) <= 125
  }

  for outcome in Outcome.all {
    expect 45 <= runs.count(each_run => each_run.played[0].outcome == outcome) <= 90
  }
}
