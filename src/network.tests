// Sends the numbers below `count`, and returns each arrival with its time.
fn carry(edit network: Network<Int>, count: Size) -> List<(Time, Int)> {
  for message in 0..count { network.send(message) }
  var arrived = List<(Time, Int)>()
  while network.next_arrivals(Int.max_value()) is some(messages) {
    for message in messages { arrived.push((network.now, message)) }
  }

  arrived
}

test "every message arrives, and every transmission is accounted for" (
  conditions: Conditions,
  seed: u64,
) {
  var network = Network.new<Int>(conditions, random.new(seed))
  arrived = carry(edit network, 5)
  expect Set.of(arrived.map(arrival => arrival.1)) == Set.of([0, 1, 2, 3, 4])
  expect arrived.map(arrival => arrival.0).is_sorted() and network.is_idle()
  expect arrived.size == 5 + network.traffic.repeated
  expect network.traffic.sent == arrived.size + network.traffic.lost
}

test "without loss, messages come once, within the delay, and out of order" {
  var network = Network.new<Int>(Conditions { max_delay: 10, loss: 0 }, random.new(1))
  arrived = carry(edit network, 200)
  expect network.traffic == Traffic { sent: 200 }
  expect arrived[0].0 == 1 and arrived[199].0 == 10
  expect not arrived.map(arrival => arrival.1).is_sorted()
}

test "at a loss of half, a message takes four tries and arrives twice, on average" {
  var network = Network.new<Int>(Conditions { max_delay: 10, loss: 50 }, random.new(1))
  expect 1900 <= carry(edit network, 1000).size <= 2100
  expect 3800 <= network.traffic.sent <= 4200
}

test "attempts and acknowledgments are both lost at the rate that's asked for" {
  loss = each(1, 5, 30, 80, 99)
  var network = Network.new<Int>(Conditions { max_delay: 10, loss }, random.new(1))
  arrived = carry(edit network, Size(400 * (100 - loss)))
  traffic = network.traffic
  expect (100.0 * F64(traffic.lost) / F64(traffic.sent)).round() == F64(loss)
  expect (100.0 * F64(traffic.repeated) / F64(arrived.size)).round() == F64(loss)
}

test "each attempt comes a round trip after the one before" (loss: LossPercent, seed: u64) {
  var network = Network.new<Int>(Conditions { max_delay: 1, loss }, random.new(seed))
  arrived = carry(edit network, 1)
  expect arrived[arrived.size - 1].0 == 2 * (network.traffic.sent - 1) + 1
}

test "nothing is delivered past the deadline" {
  var network = Network.new<Int>(Conditions { max_delay: 1, loss: 0 }, random.new(1))
  expect network.next_arrivals(50) is none and network.now == 50
  network.send(7)
  expect network.next_arrivals(50) is none
  expect network.next_arrivals(51) == [7]
}

fn copies_held(network: Network<Int>) -> Int { network.arrivals.values().sum(due => due.size) }

test "at the worst loss, the network holds no more than it was given to carry" {
  var network = Network.new<Int>(Conditions { max_delay: 40, loss: 99 }, random.new(1))
  for message in 0..20 { network.send(message) }
  expect copies_held(network) == 20
}

// How many numbers a generator has given since it was made from `seed`.
fn draws_made(rng: random.Rng, seed: u64) -> Int {
  var replay = random.new(seed), draws = 0
  while replay.stand_in() != rng.stand_in() {
    _ = replay.next()
    draws += 1
  }

  draws
}

test "however bad the network, it holds one copy of a message at a time" (
  conditions: Conditions,
  seed: u64,
) {
  var network = Network.new<Int>(conditions, random.new(seed))
  for message in 0..5 { network.send(message) }
  loop {
    expect copies_held(network) <= 5
    if network.next_arrivals(Int.max_value()) is none { break }
  }
}

// Random draws stand in for time. A copy needs about three: for the losses before it, for its delay
// and for its acknowledgment.
test "however bad the network, its work is in step with the copies that arrive" (
  conditions: Conditions,
  seed: u64,
) {
  var network = Network.new<Int>(conditions, random.new(seed))
  arrived = carry(edit network, 5)
  expect draws_made(network.rng, seed) <= 4 * arrived.size
}
