const quarters = Layout { committees: 4, regions_per_committee: 2, rule: :cuckoo }

type Founders = Int where 1 <= it <= 1000

fn founded(layout: Layout, founders: Founders) -> Circle {
  var rng = random.new(1)
  Circle.found(layout, founders, edit rng)
}

test "an arc includes its start and not its end" {
  expect quarters.committee_at(0) == 0
  expect quarters.committee_at((1 << 30) - 1) == 0
  expect quarters.committee_at(1 << 30) == 1
  expect quarters.committee_at(u32.max_value()) == 3
}

test "neighbors are the servers in the same region" {
  expect quarters.displaces(0, (1 << 29) - 1)
  expect not quarters.displaces(1 << 29, (1 << 29) - 1)
  expect not quarters.displaces(0, u32.max_value())
  expect not Layout { ..quarters, rule: :random }.displaces(7, 7)
}

test "the founding committees differ in size by at most one" {
  committees = each(1..8)
  founders = committees + each(0..20)
  circle = founded(Layout { ..quarters, committees }, founders)
  for committee in 0..committees {
    expect founders / committees <= circle.members(committee).size <= founders.ceil_div(committees)
  }
}

test "a newcomer empties its region, and the displaced are spread over the circle" {
  before = founded(quarters, 800)
  after = before.after(Join { period: 1, server: 800, seed: 5 })
  moved = List
    .filled_by(800, server => server)
    .filter(server => before.positions[server] != after.positions[server])
  expect moved.size == 100
  expect moved.all(server => before.positions[server] >> 29 == after.positions[800] >> 29)
  for committee in 0..4 {
    expect 15 <= moved.count(server => after.committee_of(server) == committee) <= 35
  }
}

test "a committee begins a new term just when its members change" (joins: List<(u8, u64)>) {
  var circle = founded(quarters, 8)
  for (choice, seed) in joins {
    server = Int(choice) % (circle.server_count() + 1)
    after = circle.after(Join { period: circle.period + 1, server, seed })
    for committee in 0..4 {
      has_changed = after.members(committee) != circle.members(committee)
      expect after.term(committee).start
        == if has_changed { after.period } else { circle.term(committee).start }
    }

    circle = after
  }
}
