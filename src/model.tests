// A plain model of the spec, which has no nodes, signatures or network. It takes only the founders'
// places, the joins and the games from a run, and calls none of the code that it checks.
import random
import ./circle { Layout, Rule, ServerId }
import ./coalition { Tactic }
import ./network { Conditions }
import ./simulation { Scenario, Simulation }
import ./statements { Game }

pub type Roster = List<ServerId>

pub type Fate = genuine | forged | undecided

// What should become of one committee.
pub data Story {
  rosters: List<Roster>,        // by period
  liars: List<Int>,             // by period
  chain: List<(Size, Roster)>,  // the certified terms, each with its first period
  fates: Map<Game, Fate> = Map(),
  worst_in: Size = 0,
  compromised_in: Size? = none,
  usurped_in: Size? = none,  // after which the colluders sign no more handovers
  is_stalled: Bool = false,
}

// Which of `parts` equal parts of the circle a position is in.
pub fn part_of(position: u32, parts: Int) -> Int {
  var part = 0
  while (part + 1) * (1 << 32) <= Int(position) * parts { part += 1 }
  part
}

// The positions of all servers in each period.
pub fn positions_by_period(run: Simulation) -> List<List<u32>> {
  layout = run.scenario.layout
  regions = layout.committees * layout.regions_per_committee
  var periods: List<List<u32>> = [run.founding.positions]
  for join in run.joins {
    draw = random_places(join.seed, periods[periods.size - 1].size + 1)
    var positions = periods[periods.size - 1]
    for server, edit position in positions {
      is_neighbor = part_of(position, regions) == part_of(draw[join.server], regions)
      if server == join.server or (is_neighbor and layout.rule == :cuckoo) {
        position = draw[server]
      }
    }

    if join.server == positions.size { positions.push(draw[join.server]) }
    periods.push(positions)
  }

  periods
}

fn random_places(seed: u64, count: Size) -> List<u32> {
  List.filled_by(count, server => {
    var rng = random.stream(seed, server)
    u32(rng.next() / (1 << 32))
  })
}

fn roster_of(positions: [u32], committee: Int, committees: Int) -> Roster {
  var roster = Roster()
  for server, position in positions {
    if part_of(position, committees) == committee { roster.push(server) }
  }

  roster
}

pub fn is_over_two_thirds(part: Int, whole: Int) -> Bool { part > 2 * (whole - part) }

pub fn Story.share_in(self, period: Size) -> F64 {
  if @liars[period] == 0 { 0.0 } else { F64(@liars[period]) / F64(@rosters[period].size) }
}

// By committee.
pub fn stories(run: Simulation) -> List<Story> {
  periods = positions_by_period(run)
  committees = run.scenario.layout.committees
  List.filled_by(committees, committee => {
    story_of(run, committee, periods.map(positions => roster_of(positions, committee, committees)))
  })
}

fn story_of(run: Simulation, committee: Size, rosters: [Roster]) -> Story {
  tactic = run.scenario.tactic
  liars = rosters.map(roster => roster.count(server => server < run.scenario.colluders))
  var story = Story { rosters, liars, chain: [(0, rosters[0])] }
  for period, roster in rosters {
    if period > 0 and roster != rosters[period - 1] {
      outgoing = rosters[period - 1]
      var do_liars_sign = tactic != :stall and story.usurped_in is none
      if do_liars_sign
          and tactic == :usurp
          and is_over_two_thirds(liars[period - 1], outgoing.size) {
        story.usurped_in = period
        do_liars_sign = roster == outgoing.filter(server => server < run.scenario.colluders)
      }

      signers = if do_liars_sign { outgoing.size } else { outgoing.size - liars[period - 1] }
      if not is_over_two_thirds(signers, outgoing.size) { story.is_stalled = true }
      if not story.is_stalled { story.chain.push((period, roster)) }
    }

    honest = roster.size - liars[period]
    if story.share_in(period) > story.share_in(story.worst_in) { story.worst_in = period }
    if story.compromised_in is none and liars[period] > 0 and 2 * liars[period] >= honest {
      story.compromised_in = period
    }

    is_captured = tactic != :stall and is_over_two_thirds(liars[period], roster.size)
    fate: Fate = if is_captured and not story.is_stalled {
      :forged
    } else if is_over_two_thirds(honest, roster.size) and not story.is_stalled {
      :genuine
    } else {
      :undecided
    }

    for played in run.played {
      if played.game.committee == committee and played.game.period == period {
        story.fates[played.game] = fate
      }
    }
  }

  story
}

// Small committees are often compromised, captured or emptied. When periods are short and the
// network is bad, many handovers and votes overlap.
pub fn small_scenario(seed: u64, rule: Rule, tactic: Tactic) -> Scenario {
  var rng = random.new(seed)
  committees = rng.between(1, 4)
  founders = committees + rng.below(20)
  colluders = rng.between(0, founders) / rng.between(1, 4)
  Scenario {
    layout: Layout { committees, regions_per_committee: rng.between(1, 4), rule },
    founders,
    colluders,
    tactic,
    rejoins: if colluders == 0 { 0 } else { u32(rng.below(20)) },
    newcomers: u32(rng.below(5)),
    games_per_period: u32(rng.between(0, 4)),
    period_length: [u32(0), 5, 200][rng.below(3)],
    conditions: Conditions {
      max_delay: [u32(1), 50][rng.below(2)],
      loss: [0, 10, 60][rng.below(3)],
    },
    seed,
  }
}
