fn share(dishonest: Size, members: Size) -> Share { Share { dishonest, members } }

test "exactly one third is compromised, and an empty committee isn't" {
  expect share(1, 3).is_compromised() and share(21, 63).is_compromised()
  expect not share(21, 64).is_compromised() and not share(0, 0).is_compromised()
}

test "the worst share is the largest fraction, and of equals the first" {
  var watch = Watch.new(share(0, 0), counted_from: 0)
  for next in [share(3, 30), share(1, 5), share(4, 40), share(2, 10), share(0, 0)] {
    watch.observe(next)
  }

  expect watch.worst == share(1, 5) and watch.worst_in == 2 and watch.compromised_in is none
}

test "a committee stays reported after its colluders leave" {
  var watch = Watch.new(Share.among([0, 2, 3, 4], 2), counted_from: 0)
  watch.observe(Share.among([0, 2, 3], 2))
  watch.observe(Share.among([0, 1, 2], 2))
  watch.observe(Share.among([2, 3, 4], 2))
  expect watch.compromised_in == 1 and watch.worst == share(2, 3) and watch.worst_in == 2
}

test "earlier periods can be left out of the worst share, but their compromise is kept" {
  shares = [share(1, 4), share(1, 2), share(1, 5), share(1, 5), share(2, 10), share(0, 0)]
  (counted_from, worst_in) = each((0, 1), (1, 1), (2, 2), (3, 3), (4, 4), (5, 5))
  var watch = Watch.new(shares[0], counted_from)
  for next in shares[1..] { watch.observe(next) }
  expect watch.worst == shares[worst_in] and watch.worst_in == worst_in
  expect watch.compromised_in == 1
}
