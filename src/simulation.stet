// Drives the nodes over the network. The simulator plays the world: it draws the shared randomness,
// announces the joins, reports the games and calls for rescues. It never waits for the nodes, so
// the handovers and votes of several periods can be under way at once.
import random
import ./archive { Archive }
import ./circle { Circle, Committee, Divisions, Join, Layout, Period, ServerId }
import ./coalition { Coalition, Tactic }
import ./lookout { Lookout, Patience }
import ./memory { honest_server_sends_only_truth }
import ./messages { Letter, publish_call, publish_join }
import ./network { Conditions, Network, Time }
import ./register { register_is_true }
import ./server { Server }
import ./shares { Share, Watch, observe_all }
import ./signing { Key }
import ./statements { Call, Game, Outcome, Played }
import ./truth { Truth, is_compromised, is_part_of, is_true_call }

// How many of the opening periods the report leaves out.
pub type Warmup = Int where it >= 0

pub data Scenario {
  layout: Layout,
  founders: Divisions,
  colluders: Size,  // of the founders
  tactic: Tactic,
  rejoins: u32,    // by colluders
  newcomers: u32,  // who are all honest
  games_per_period: u32,
  period_length: u32,  // in milliseconds
  conditions: Conditions,
  rescue_after: Patience? = none,
  seed: u64,
  warmup: Warmup? = none,  // only the watches and the report may depend on this
} where layout.committees <= founders, colluders <= founders, colluders > 0 or rejoins == 0

pub fn Scenario.last_period(self) -> Period { Int(@rejoins) + @newcomers }

pub fn Scenario.counted_from(self) -> Period { @warmup else 0 }

// The founding's period has games too. They're numbered from 1.
pub fn Scenario.game_count(self) -> i128 { i128(@games_per_period) * (1 + @last_period()) }

pub type Simulation {
  pub readonly scenario: Scenario,
  pub readonly founding: Circle,
  pub readonly joins: List<Join> = [],
  pub readonly circle: Circle,  // what those joins have made of the founding
  pub readonly played: List<Played> = [],
  pub readonly calls: List<Call> = [],
  pub readonly archive: Archive,
  pub readonly network: Network<Letter>,
  pub readonly watches: List<Watch>,  // by committee
  pub readonly coalition: Coalition,
  pub readonly lookout: Lookout?,
  honest: List<Server>,  // in the order of their ids, which follow the colluders'
  // Each has its own stream, so that changing the games or the network doesn't change the joins.
  beacon: random.Rng,
  players: random.Rng,
  pub readonly truth: ProofOnly<Truth>,
}
  // `truth` is this run's own history.
  claim @truth.colluders == @scenario.colluders and @coalition.size() == @scenario.colluders
  claim @truth.joins == @joins and @truth.played == @played and @truth.calls == @calls
  claim every index, played in @played {
    played.game.number == index + 1 and played.game.committee < @scenario.layout.committees
  }

  // There's a circle for each period so far, which that period's join made of the one before.
  claim @truth.follows_joins()
  claim @truth.circles.get(0) == @founding and @truth.circles.get(@joins.size) == @circle
  claim every period: Period {
    if @truth.circles.get(period) is some(circle) {
      period <= @joins.size and circle.period == period and circle.layout == @scenario.layout
    } else {
      period > @joins.size
    }
  }

  // Every committee's share has been measured in every period.
  claim @watches.size == @scenario.layout.committees
  claim every watch in @watches { watch.counted_from == (@scenario.warmup else 0) }
  claim every committee, watch in @watches {
    watch.history.size == @joins.size + 1 and every period, share in watch.history {
      @truth.circles.get(period) is some(circle)
        and is_share_of(share, circle, committee, @scenario.colluders)
    }
  }

  // Only real handovers are called, and only on real terms.
  claim every call in @calls { is_true_call(@truth.circles, call) }
  claim if @lookout is some(lookout) {
    lookout.register.joins == @joins and lookout.register.circles.get(0) == @founding
  }

  // The nodes began from the true circle, and nothing false has been sent except by colluders.
  claim every letter in @network.carried { @truth.allows(letter) }
  claim every server in @honest { server.memory.is_informed_by(@truth) }
  claim every message in @archive.heard { @truth.allows(:to_archive(message)) }
  claim @archive.register.circles.get(0) == @founding
  claim @archive.ledgers.size == @scenario.layout.committees
  claim every committee, ledger in @archive.ledgers {
    ledger.terms[0].committee == committee and @founding.has_term(ledger.terms[0])
  }

spec fn is_share_of(share: Share, circle: Circle, committee: Committee, colluders: Size) -> Bool {
  share.members == circle.roster(committee).size
    and share.dishonest == circle.roster(committee).count(member => member < colluders)
}

// The first period in which the committee was at least one third dishonest, if it ever was.
pub fn Simulation.compromised_in(self, committee: Committee) -> Period? {
  require committee < @watches.size
  claim if result is some(first) {
    is_compromised(@truth.circles, @scenario.colluders, committee, first)
  }

  claim every period: Period {
    if is_compromised(@truth.circles, @scenario.colluders, committee, period) {
      result is some(first) and first <= period
    }
  }

  @watches[committee].compromised_in
}

// Runs the scenario until every message has arrived.
pub fn run(scenario: Scenario) -> Simulation {
  claim result.scenario == scenario

  var simulation = Simulation.new(scenario)
  simulation.play_games()
  var newcomers_left = Int(scenario.newcomers)
  for joins_left in reverse 1..=Int(scenario.newcomers) + scenario.rejoins {
    simulation.deliver_until(simulation.network.now + scenario.period_length)
    if simulation.beacon.below(joins_left) < newcomers_left {
      newcomers_left -= 1
      simulation.admit_newcomer()
    } else {
      simulation.readmit_colluder()
    }

    simulation.play_games()
  }

  while not simulation.network.is_idle() { simulation.deliver_next(Time.max_value()) }
  simulation
}

pub fn Simulation.played_in(self, period: Period) -> [Played] {
  @played[period * @scenario.games_per_period..(period + 1) * @scenario.games_per_period]
}

pub fn Simulation.calls_in(self, period: Period) -> [Call] {
  first = @calls.partition_point(call => call.period < period)
  @calls[first..@calls.partition_point(call => call.period <= period)]
}

fn Simulation.new(scenario: Scenario) -> Simulation {
  var beacon = random.stream(scenario.seed, 0)
  circle = Circle.found(scenario.layout, scenario.founders, edit beacon)
  var honest = List<Server>()
  for id in scenario.colluders..scenario.founders {
    honest.push(Server.founder(Key.issue(id), circle))
  }

  Simulation {
    scenario,
    founding: circle,
    circle,
    archive: Archive.new(circle),
    network: Network.new<Letter>(scenario.conditions, random.stream(scenario.seed, 2)),
    watches: shares_of(circle, scenario.colluders)
      .map(share => Watch.new(share, scenario.counted_from())),
    coalition: Coalition.new(
      scenario.tactic,
      List.filled_by(scenario.colluders, id => Key.issue(id)),
    ),
    honest,
    lookout: scenario.rescue_after.map(patience => Lookout.new(patience, circle)),
    beacon,
    players: random.stream(scenario.seed, 1),
    truth: proof_only(Truth.new(scenario.colluders, circle)),
  }
}

fn shares_of(circle: Circle, colluders: Size) -> List<Share> {
  claim result.size == circle.layout.committees
  claim every committee, share in result { is_share_of(share, circle, committee, colluders) }

  List.filled_by(
    circle.layout.committees,
    committee => Share.among(circle.members(committee), colluders),
  )
}

fn Simulation.admit_newcomer(edit self) {
  id = @circle.server_count()
  @honest.push(Server.newcomer(Key.issue(id), @circle))
  @begin_period(id)
}

fn Simulation.readmit_colluder(edit self) {
  @begin_period(@coalition.next_to_rejoin(@circle, shares_of(@circle, @scenario.colluders)))
}

// Nothing is delivered in here, so no node can act between one step and the next.
fn Simulation.begin_period(edit self, joiner: ServerId) {
  join = Join { period: @circle.period + 1, server: joiner, seed: @beacon.next() }
  before = copy @circle

  // This comes first, since a join or a call may be sent only once it's part of the run's truth.
  calls = @record_period(join)

  // The network draws each letter's delay and losses as it's sent. So the rules would hold in any
  // order of these three, but a seed would no longer give the same run.
  var outbox = List<Letter>()
  publish_join(join, @circle.server_count(), edit outbox)
  @coalition.answer_join(before, @circle, edit outbox)
  for call in calls { publish_call(call, edit outbox) }
  @send_all(outbox)
}

// Moves the simulator's own records on to the join's period, and returns the calls that go out with
// it. None of this sends or draws anything, and a Simulation's claims need it all to move together.
fn Simulation.record_period(edit self, join: Join) -> List<Call> {
  claim @joins.has(join) and every call in result { @calls.has(call) }

  @joins.push(join)
  @circle = @circle.after(join)
  observe_all(edit @watches, shares_of(@circle, @scenario.colluders))
  calls = if edit @lookout is some(lookout) {
    lookout.make_calls(join, @archive.ledgers)
  } else {
    []
  }

  @calls.extend(calls)
  spec circles = @truth.circles.with_entry(@circle.period, @circle)
  @truth = proof_only(Truth { ..@truth, circles, joins: @joins, calls: @calls })
  prove @truth.extends(old @truth)
  prove if @lookout is some(lookout) { is_part_of(lookout.register.circles, @truth.circles) } by {
    if @lookout is some(lookout) { register_is_true(lookout.register, @truth) }
  }

  calls
}

// Games go to the committees in turn.
fn Simulation.play_games(edit self) {
  for _ in 0..@scenario.games_per_period {
    committee = @played.size % @circle.layout.committees
    game = Game { number: @played.size + 1, period: @circle.period, committee }
    outcome = Outcome.all[@players.below(Outcome.all.size)]
    @played.push(Played { game, outcome })
    spec earlier = @truth
    @truth = proof_only(Truth { ..@truth, played: @played })
    prove @truth.extends(earlier)
    var outbox = @circle.members(committee).map(id => Letter.to_server(id, :report(game, outcome)))
    @coalition.answer_game(@circle, game, outcome, edit outbox)
    @send_all(outbox)
  }
}

fn Simulation.send_all(edit self, letters: [Letter]) {
  proved require every letter in letters { @truth.allows(letter) }

  for letter in letters { @network.send(letter) }
}

fn Simulation.deliver_until(edit self, deadline: Time) {
  while @deliver_next(deadline) {}
}

// Delivers the next letters and sends the answers. Returns false if none was due by the deadline.
fn Simulation.deliver_next(edit self, deadline: Time) -> ignorable Bool {
  letters = @network.next_arrivals(deadline) else return false
  var outbox = List<Letter>()
  for letter in take letters {
    invariant every sent in outbox { @truth.allows(sent) }

    match take letter {
      // Colluders know everything already, so they don't read their letters.
      :to_server(id, message) => if not @coalition.has(id) {
        @honest[id - @scenario.colluders].receive(message, edit outbox)
        proof honest_server_sends_only_truth(@honest[id - @scenario.colluders].memory, @truth)
      }
      :to_archive(message) => @archive.receive(message)
    }
  }

  @send_all(outbox)
  true
}
