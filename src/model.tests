// A plain model of the spec, which has no nodes, signatures or network. It takes only the founders'
// places, the joins and the games from a run, and calls none of the code that it checks. What's
// called depends on the network's timing, so it takes the calls too, and works them out for itself
// only for the quickest and the slowest networks.
import random
import ./circle { Layout, Rule, ServerId }
import ./coalition { Tactic }
import ./network { Conditions }
import ./simulation { Scenario, Simulation }
import ./statements { Game }

pub type Roster = List<ServerId>

pub type Fate = genuine | forged | undecided

// What should become of one committee.
pub data Story {
  rosters: List<Roster>,        // by period
  liars: List<Int>,             // by period
  chain: List<(Size, Roster)>,  // the certified terms, each with its first period
  fates: Map<Game, Fate> = Map(),
  worst_in: Size = 0,
  compromised_in: Size? = none,
  usurped_in: Size? = none,     // after which the colluders sign no more handovers
  stalled_in: Size? = none,     // when the oldest handover that's missing was due
  rescued_in: List<Size> = [],  // when the handovers that only a stand-in could certify were due
}

// A call, in plain numbers.
pub data PlainCall { period: Size, committee: Size, due_in: Size, stand_in: Size }

pub fn calls_of(run: Simulation) -> List<PlainCall> {
  run.calls.map(call => PlainCall {
    period: call.period,
    committee: call.handover.successor.committee,
    due_in: call.handover.successor.start,
    stand_in: call.stand_in.committee,
  })
}

// Which of `parts` equal parts of the circle a position is in.
pub fn part_of(position: u32, parts: Int) -> Int {
  var part = 0
  while (part + 1) * (1 << 32) <= Int(position) * parts { part += 1 }
  part
}

// The positions of all servers in each period.
pub fn positions_by_period(run: Simulation) -> List<List<u32>> {
  layout = run.scenario.layout
  regions = layout.committees * layout.regions_per_committee
  var periods: List<List<u32>> = [run.founding.positions]
  for join in run.joins {
    draw = random_places(join.seed, periods[periods.size - 1].size + 1)
    var positions = periods[periods.size - 1]
    for server, edit position in positions {
      is_neighbor = part_of(position, regions) == part_of(draw[join.server], regions)
      if server == join.server or (is_neighbor and layout.rule == :cuckoo) {
        position = draw[server]
      }
    }

    if join.server == positions.size { positions.push(draw[join.server]) }
    periods.push(positions)
  }

  periods
}

fn random_places(seed: u64, count: Size) -> List<u32> {
  List.filled_by(count, server => {
    var rng = random.stream(seed, server)
    u32(rng.next() / (1 << 32))
  })
}

fn roster_of(positions: [u32], committee: Int, committees: Int) -> Roster {
  var roster = Roster()
  for server, position in positions {
    if part_of(position, committees) == committee { roster.push(server) }
  }

  roster
}

pub fn is_over_two_thirds(part: Int, whole: Int) -> Bool { part > 2 * (whole - part) }

pub fn Story.share_in(self, period: Size) -> F64 {
  if @liars[period] == 0 { 0.0 } else { F64(@liars[period]) / F64(@rosters[period].size) }
}

// Whether the committee's chain reaches that period, and its honest members are a quorum then.
pub fn Story.can_stand_in(self, period: Size) -> Bool {
  members = @rosters[period].size
  (@stalled_in else period + 1) > period and is_over_two_thirds(members - @liars[period], members)
}

// By committee.
pub fn stories(run: Simulation) -> List<Story> {
  stories_of(run, positions_by_period(run), calls_of(run))
}

// It begins with no rescue, and adds one at a time, so none can rest on itself.
fn stories_of(run: Simulation, periods: [List<u32>], calls: [PlainCall]) -> List<Story> {
  committees = run.scenario.layout.committees
  var told = List.filled_by(committees, committee => {
    rosters = periods.map(positions => roster_of(positions, committee, committees))
    story_of(run, committee, rosters, rescued_in: [])
  })

  loop {
    call = calls.first_where(made => {
      told[made.committee].stalled_in == made.due_in
        and told[made.stand_in].can_stand_in(made.period)
    }) else return told

    story = told[call.committee]
    told[call.committee] =
      story_of(run, call.committee, story.rosters, story.rescued_in + [call.due_in])
  }
}

// The calls, and the periods that had none because every committee was behind.
pub data Calling { calls: List<PlainCall>, all_behind_in: List<Size> }

// This is for a run in which all messages arrive before the next join, or else none do.
pub fn expected_calling(run: Simulation, do_all_arrive: Bool) -> Calling {
  patience = run.scenario.rescue_after else panic("the scenario has rescues")
  periods = positions_by_period(run)
  var calls = List<PlainCall>(), all_behind_in = List<Size>()
  for period in 1..periods.size {
    missing = stories_of(run, periods[..period], calls).map(story => {
      if do_all_arrive {
        story.stalled_in
      } else {
        story.rosters.find_where(roster => roster != story.rosters[0])
      }
    })

    is_behind = missing.map(due => due is some(due_in) and due_in <= period - patience)
    if not is_behind.has(false) {
      all_behind_in.push(period)
      continue
    }

    for committee, due in missing {
      if due is some(due_in) and is_behind[committee] {
        last = calls.last_where(call => call.committee == committee and call.due_in == due_in)
        var stand_in = ((last?.stand_in else committee) + 1) % missing.size
        while is_behind[stand_in] { stand_in = (stand_in + 1) % missing.size }
        calls.push(PlainCall { period, committee, due_in, stand_in })
      }
    }
  }

  Calling { calls, all_behind_in }
}

fn story_of(run: Simulation, committee: Size, rosters: [Roster], rescued_in: [Size]) -> Story {
  tactic = run.scenario.tactic
  liars = rosters.map(roster => roster.count(server => server < run.scenario.colluders))
  var story = Story { rosters, liars, chain: [(0, rosters[0])], rescued_in }
  for period, roster in rosters {
    if period > 0 and roster != rosters[period - 1] {
      outgoing = rosters[period - 1]
      var do_liars_sign = tactic != :stall and story.usurped_in is none
      if do_liars_sign
          and tactic == :usurp
          and is_over_two_thirds(liars[period - 1], outgoing.size) {
        story.usurped_in = period
        do_liars_sign = roster == outgoing.filter(server => server < run.scenario.colluders)
      }

      signers = if do_liars_sign { outgoing.size } else { outgoing.size - liars[period - 1] }
      is_certified = is_over_two_thirds(signers, outgoing.size) or rescued_in.has(period)
      if story.stalled_in is none and not is_certified { story.stalled_in = period }
      if story.stalled_in is none { story.chain.push((period, roster)) }
    }

    honest = roster.size - liars[period]
    is_counted = period >= (run.scenario.warmup else 0)
    if period == run.scenario.warmup { story.worst_in = period }
    if is_counted and story.share_in(period) > story.share_in(story.worst_in) {
      story.worst_in = period
    }

    if story.compromised_in is none and liars[period] > 0 and 2 * liars[period] >= honest {
      story.compromised_in = period
    }

    is_captured = tactic != :stall and is_over_two_thirds(liars[period], roster.size)
    fate: Fate = if is_captured and story.stalled_in is none {
      :forged
    } else if is_over_two_thirds(honest, roster.size) and story.stalled_in is none {
      :genuine
    } else {
      :undecided
    }

    for played in run.played {
      if played.game.committee == committee and played.game.period == period {
        story.fates[played.game] = fate
      }
    }
  }

  story
}

// Small committees are often compromised, captured or emptied. When periods are short and the
// network is bad, many handovers and votes overlap.
pub fn small_scenario(seed: u64, rule: Rule, tactic: Tactic) -> Scenario {
  var rng = random.new(seed)
  committees = rng.between(1, 4)
  founders = committees + rng.below(20)
  colluders = rng.between(0, founders) / rng.between(1, 4)
  Scenario {
    layout: Layout { committees, regions_per_committee: rng.between(1, 4), rule },
    founders,
    colluders,
    tactic,
    rejoins: if colluders == 0 { 0 } else { u32(rng.below(20)) },
    newcomers: u32(rng.below(5)),
    games_per_period: u32(rng.between(0, 4)),
    period_length: [u32(0), 5, 200][rng.below(3)],
    conditions: Conditions {
      max_delay: [u32(1), 50][rng.below(2)],
      loss: [0, 10, 60][rng.below(3)],
    },
    seed,
  }
}

// The same, with rescues. It has enough committees, colluders and joins for them to be common.
pub fn rescue_scenario(seed: u64, rule: Rule, tactic: Tactic) -> Scenario {
  var rng = random.stream(seed, 4), scenario = small_scenario(seed, rule, tactic)
  scenario.rescue_after = rng.between(1, 3)
  if rng.below(4) == 0 { return scenario }
  committees = rng.between(2, 4)
  founders = committees * rng.between(1, 5)
  Scenario {
    ..scenario,
    layout: Layout { ..scenario.layout, committees },
    founders,
    colluders: max(1, founders / rng.between(2, 5)),
    rejoins: u32(rng.below(10)),
    newcomers: u32(rng.below(10)),
  }
}

// The same, with colluders who often capture one committee while another can still rescue it.
pub fn capture_scenario(seed: u64, rule: Rule, tactic: Tactic) -> Scenario {
  var rng = random.stream(seed, 6), scenario = rescue_scenario(seed, rule, tactic)
  committees = rng.between(2, 3)
  size = rng.between(2, 4)
  Scenario {
    ..scenario,
    layout: Layout { committees, regions_per_committee: 8, rule },
    founders: committees * size,
    colluders: size + rng.below(2),
    rejoins: u32(rng.between(10, 20)),
    games_per_period: u32(committees),
  }
}

// Makes the periods so long that every message arrives before the next join, or else so short that
// none does, as `expected_calling` needs. The long one has room for thousands of resendings, since
// a sender in these scenarios waits at most 100 ms before it tries again.
pub fn with_extreme_period(scenario: Scenario, do_all_arrive: Bool) -> Scenario {
  Scenario { ..scenario, period_length: if do_all_arrive { 1_000_000 } else { 0 } }
}

// Adds a warm-up that ends in any of the scenario's periods.
pub fn with_warmup(scenario: Scenario) -> Scenario {
  var rng = random.stream(scenario.seed, 5)
  Scenario { ..scenario, warmup: rng.between(0, Int(scenario.rejoins) + scenario.newcomers) }
}
