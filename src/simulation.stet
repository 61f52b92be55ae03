// Drives the nodes over the network. The simulator plays the world: it draws the shared randomness,
// announces the joins and reports the games. It never waits for the nodes, so the handovers and
// votes of several periods can be under way at once.
import random
import ./archive { Archive }
import ./circle { Circle, Divisions, Join, Layout, ServerId }
import ./messages { Letter }
import ./network { Conditions, Network, Time }
import ./server { Server }
import ./signing { Key }
import ./statements { Game, Outcome }

pub data Scenario {
  layout: Layout,
  founders: Divisions,
  newcomers: u32,
  games_per_period: u32,
  period_length: u32,  // in milliseconds
  conditions: Conditions,
  seed: u64,
} where layout.committees <= founders

pub data Played { game: Game, outcome: Outcome }

pub type Simulation {
  pub readonly scenario: Scenario,
  pub readonly circle: Circle,
  pub readonly played: List<Played> = [],
  pub readonly archive: Archive,
  pub readonly network: Network<Letter>,
  servers: List<Server>,
  // Each has its own stream, so that changing the games or the network doesn't change the joins.
  beacon: random.Rng,
  players: random.Rng,
}

// Runs the scenario until every message has arrived.
pub fn run(scenario: Scenario) -> Simulation {
  var simulation = Simulation.new(scenario)
  simulation.play_games()
  for _ in 0..scenario.newcomers {
    simulation.deliver_until(simulation.network.now + scenario.period_length)
    simulation.admit_newcomer()
    simulation.play_games()
  }

  while not simulation.network.is_idle() { simulation.deliver_next(Time.max_value()) }
  simulation
}

fn Simulation.new(scenario: Scenario) -> Simulation {
  var beacon = random.stream(scenario.seed, 0)
  circle = Circle.found(scenario.layout, scenario.founders, edit beacon)
  Simulation {
    scenario,
    circle,
    archive: Archive.new(
      List.filled_by(scenario.layout.committees, committee => circle.term(committee))
    ),
    network: Network.new<Letter>(scenario.conditions, random.stream(scenario.seed, 2)),
    servers: List.filled_by(scenario.founders, id => Server.founder(Key.issue(id), circle)),
    beacon,
    players: random.stream(scenario.seed, 1),
  }
}

fn Simulation.admit_newcomer(edit self) {
  id = @circle.server_count()
  @servers.push(Server.newcomer(Key.issue(id), @circle))
  @begin_period(id)
}

fn Simulation.begin_period(edit self, joiner: ServerId) {
  join = Join { period: @circle.period + 1, server: joiner, seed: @beacon.next() }
  @circle = @circle.after(join)
  for id in 0..@circle.server_count() { @network.send(:to_server(id, :join(join))) }
}

// Games go to the committees in turn.
fn Simulation.play_games(edit self) {
  for _ in 0..@scenario.games_per_period {
    committee = @played.size % @circle.layout.committees
    game = Game { number: @played.size + 1, period: @circle.period, committee }
    outcome = Outcome.all[@players.below(Outcome.all.size)]
    @played.push(Played { game, outcome })
    for id in @circle.members(committee) { @network.send(:to_server(id, :report(game, outcome))) }
  }
}

fn Simulation.deliver_until(edit self, deadline: Time) {
  while @deliver_next(deadline) {}
}

// Delivers the next letters and sends the answers. Returns false if none was due by the deadline.
fn Simulation.deliver_next(edit self, deadline: Time) -> ignorable Bool {
  letters = @network.next_arrivals(deadline) else return false
  var outbox = List<Letter>()
  for letter in take letters {
    match take letter {
      :to_server(id, message) => @servers[id].receive(message, edit outbox)
      :to_archive(message) => @archive.receive(message)
    }
  }

  for letter in outbox { @network.send(letter) }
  true
}
