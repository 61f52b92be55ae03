fn tally_of(members: Size, signers: [ServerId]) -> Tally<Text> {
  term = Term { committee: 0, start: 0, members: Frozen.of(List.filled_by(members, id => id)) }
  var tally = Tally.new<Text>(term, "white won")
  for signer in signers { tally.add(Key.issue(signer).sign<Text>("white won")) }
  tally
}

test is_quorum {
  0, 0   => false
  1, 1   => true
  2, 3   => false
  3, 3   => true
  3, 4   => true
  42, 63 => false
  43, 64 => true
}

test "exactly two thirds isn't enough" {
  expect not tally_of(6, [0, 1, 2, 3]).is_certified()
  expect tally_of(6, [0, 1, 2, 3, 5]).is_certified()
}

test "repeats, outsiders and signatures on other statements don't count" {
  var tally = tally_of(3, [0, 1, 1, 3, 0, 4])
  tally.add(Key.issue(2).sign<Text>("black won"))
  expect tally.signers == [0, 1] and not tally.is_certified()
}
