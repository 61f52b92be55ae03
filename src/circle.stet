// The circle that servers sit on, and the cuckoo rule that reshuffles it. A circle follows from the
// founding and the public list of joins alone, so every server can keep its own copy.
import random

pub type ServerId = Size
pub type Committee = Size

// Period 0 is the founding, and each join begins the next.
pub type Period = Size

// A place on the circle, as a fraction of `full_turn`.
pub type Position = u32
const full_turn = 1 << 32

pub type Rule =
  | cuckoo  // A newcomer displaces the servers in the region where it lands.
  | random  // A newcomer displaces nobody. This shows what the cuckoo rule prevents.

// The most that can be multiplied by a position without overflow.
pub const max_regions = 1 << 31
pub type Divisions = Int where 1 <= it <= max_regions

// The circle is cut into one equal arc for each committee, and each arc into equal regions.
pub data Layout { committees: Divisions, regions_per_committee: Divisions, rule: Rule }
  where committees * regions_per_committee <= max_regions

pub fn Layout.committee_at(self, position: Position) -> Committee {
  claim result < @committees
  claim result * full_turn <= position * @committees < (result + 1) * full_turn

  Int(position) * @committees / full_turn
}

fn Layout.region_at(self, position: Position) -> Int {
  claim result * full_turn
    <= position * (@committees * @regions_per_committee)
    < (result + 1) * full_turn

  Int(position) * (@committees * @regions_per_committee) / full_turn
}

// Whether a newcomer that lands at `landing` displaces a server at `position`.
pub fn Layout.displaces(self, landing: Position, position: Position) -> Bool {
  // Under the cuckoo rule, it displaces just those in the same region.
  spec regions = @committees * @regions_per_committee
  claim result
    == (@rule == :cuckoo and landing * regions / full_turn == position * regions / full_turn)

  // A newcomer only ever displaces members of the committee that it joins.
  claim if result { @committee_at(landing) == @committee_at(position) }

  @rule == :cuckoo and @region_at(landing) == @region_at(position)
}

// A server that's already on the circle leaves its place as it joins again. `seed` is the shared
// randomness, which is drawn only once the server has asked to join.
pub data Join { period: Period, server: ServerId, seed: u64 }

// Where this join sends `server`, if it moves it.
pub fn Join.destination(self, server: ServerId) -> Position {
  var rng = random.stream(@seed, server)
  u32(rng.next() >> 32)
}

// One committee's membership, from the period `start` until its members next change.
pub data Term { committee: Committee, start: Period, members: Frozen<List<ServerId>> }

pub type Circle {
  pub readonly layout: Layout,
  pub readonly period: Period,
  pub readonly positions: List<Position>,  // by server
  pub readonly term_starts: List<Period>,  // by committee
}
  claim @term_starts.size == @layout.committees
  claim every start in @term_starts { start <= @period }

pub fn Circle.new(layout: Layout, take positions: List<Position>) -> Circle {
  Circle { layout, period: 0, positions, term_starts: List.filled(layout.committees, 0) }
}

// Spaces the founders evenly in a random order, so that the committees begin equal in size.
pub fn Circle.found(layout: Layout, founders: Divisions, edit rng: random.Rng) -> Circle {
  var positions = List.filled_by(founders, rank => u32((rank * full_turn).ceil_div(founders)))
  rng.shuffle(edit positions)
  Circle.new(layout, positions)
}

// Servers are numbered from 0, in the order in which they first joined.
pub fn Circle.server_count(self) -> Size { @positions.size }

pub fn Circle.committee_of(self, server: ServerId) -> Committee {
  require server < @server_count()
  claim result < @layout.committees and result == @layout.committee_at(@positions[server])

  @layout.committee_at(@positions[server])
}

// The servers on the committee's arc, in order.
pub spec fn Circle.roster(self, committee: Committee) -> [Int] {
  range_list(0, @positions.size)
    .filter(server => @layout.committee_at(@positions[server]) == committee)
}

// `term` is the current term of its committee.
pub spec fn Circle.has_term(self, term: Term) -> Bool {
  term.committee < @layout.committees
    and term.start == @term_starts[term.committee]
    and term.members.value == @roster(term.committee)
}

pub fn Circle.members(self, committee: Committee) -> List<ServerId> {
  claim every server: ServerId {
    result.has(server) == (server < @server_count() and @committee_of(server) == committee)
  }

  claim result.all_distinct(server => server)
  claim result == @roster(committee)

  var members = List<ServerId>()
  for server, position in @positions {
    if @layout.committee_at(position) == committee { members.push(server) }
  }

  members
}

// The committee's current term.
pub fn Circle.term(self, committee: Committee) -> Term {
  require committee < @layout.committees
  claim result.committee == committee and @has_term(result)

  Term { committee, start: @term_starts[committee], members: Frozen.of(@members(committee)) }
}

// Whether this period begins a term for the committee.
pub fn Circle.has_new_term(self, committee: Committee) -> Bool {
  require committee < @layout.committees

  @term_starts[committee] == @period
}

// The circle of the next period. Displaced servers don't displace others in their turn.
pub fn Circle.after(self, join: Join) -> Circle {
  require join.period == @period + 1, join.server <= @server_count()
  claim result.period == join.period and result.layout == @layout
  claim result.server_count() == max(@server_count(), join.server + 1)

  // The newcomer and its neighbors go where the shared randomness says, and nobody else moves.
  claim every server, position in result.positions {
    is_moved =
      server == join.server or @layout.displaces(join.destination(join.server), @positions[server])
    if is_moved { position == join.destination(server) } else { position == @positions[server] }
  }

  // No server enters or leaves a committee unless that committee begins a new term.
  claim every server in 0..result.server_count() {
    if server == @server_count() {
      result.has_new_term(result.committee_of(server))
    } else if result.committee_of(server) != @committee_of(server) {
      result.has_new_term(result.committee_of(server))
        and result.has_new_term(@committee_of(server))
    }
  }

  // A committee that doesn't begin a new term keeps the one that it had.
  claim every committee in 0..@layout.committees {
    if not result.has_new_term(committee) {
      result.term_starts[committee] == @term_starts[committee]
        and result.roster(committee) == @roster(committee)
    }
  }

  var positions = copy @positions, term_starts = copy @term_starts
  landing = join.destination(join.server)
  for server, position in @positions {
    invariant every committee, start in term_starts {
      start == join.period or start == @term_starts[committee]
    }

    invariant every done in 0..server {
      was = @layout.committee_at(@positions[done])
      now = @layout.committee_at(positions[done])
      was == now or (term_starts[was] == join.period and term_starts[now] == join.period)
    }

    if server != join.server and not @layout.displaces(landing, position) { continue }
    destination = join.destination(server)
    positions[server] = destination
    from = @layout.committee_at(position)
    to = @layout.committee_at(destination)
    if from != to {
      term_starts[from] = join.period
      term_starts[to] = join.period
    }
  }

  if join.server == @server_count() {
    positions.push(landing)
    term_starts[@layout.committee_at(landing)] = join.period
  }

  next = Circle { layout: @layout, period: join.period, positions, term_starts }
  prove every committee in 0..@layout.committees {
    if not next.has_new_term(committee) { next.roster(committee) == @roster(committee) }
  } by {
    same_roster(self, next, committee)
  }

  next
}

pub spec fn Circle.leads_to(self, join: Join, next: Circle) -> Bool {
  join.period == @period + 1
    and join.server <= @server_count()
    and @after(join) returns _
    and @after(join) == next
}

proof fn same_roster(before: Circle, after: Circle, committee: Committee) {
  require before.server_count() <= after.server_count() <= before.server_count() + 1
  require every server in 0..after.server_count() {
    (after.committee_of(server) == committee)
      == (server < before.server_count() and before.committee_of(server) == committee)
  }

  claim after.roster(committee) == before.roster(committee)

  filter_same(
    range_list(0, before.positions.size),
    server => before.layout.committee_at(before.positions[server]) == committee,
    server => after.layout.committee_at(after.positions[server]) == committee,
  )
}

pub proof fn every_server_is_in_exactly_one_committee(circle: Circle, server: ServerId) {
  require server < circle.server_count()
  claim circle.committee_of(server) < circle.layout.committees
  claim every committee in 0..circle.layout.committees {
    circle.term(committee).members.has(server) == (committee == circle.committee_of(server))
  }
}
