import ./helpers {
  call, first, game_in, handed_over, handover, rescued, second, signed_by, term, third, verdict,
}

fn ledger_of_two_terms() -> Ledger {
  var ledger = Ledger.new(first())
  expect ledger.add_handover(handed_over([0, 1, 2], first(), handover(first(), second())))
  ledger
}

test "a handover needs a quorum of the latest term" {
  var ledger = ledger_of_two_terms()
  expect not ledger.add_handover(handed_over([0, 1, 2, 5], second(), handover(second(), third())))
  expect not ledger.add_handover(handed_over([0, 1, 2], first(), handover(first(), third())))
  expect not ledger.add_handover(handed_over([1, 2, 3], second(), handover(first(), third())))
  expect not ledger.add_handover(handed_over([9], term(5, [9]), handover(second(), third())))
  expect ledger.add_handover(handed_over([1, 2, 3], second(), handover(second(), third())))
  expect ledger.terms == [first(), second(), third()]
}

test "a handover can't go back in time, or to another committee" {
  var ledger = ledger_of_two_terms()
  successor = each(term(5, [7]), term(4, [7]), Term { ..third(), committee: 1 })
  expect not ledger.add_handover(handed_over([1, 2, 3], second(), handover(second(), successor)))
}

test "a result needs a quorum of the term that serves in its period" {
  var ledger = ledger_of_two_terms()
  expect not ledger.add_result(signed_by([0, 1, 2], first(), verdict(first(), 5, :drawn)))
  expect not ledger.add_result(signed_by([1, 2, 3], second(), verdict(second(), 4, :drawn)))
  expect not ledger.add_result(signed_by([1, 2, 3], second(), verdict(first(), 5, :drawn)))
  expect not ledger.add_result(signed_by([0, 1, 2], second(), verdict(second(), 5, :drawn)))
  expect ledger.add_result(signed_by([1, 2, 3], second(), verdict(second(), 5, :drawn)))
  expect ledger.add_result(signed_by([0, 1, 2], first(), verdict(first(), 4, :drawn)))
}

test "a committee can't decide another's game" {
  var ledger = Ledger.new(first())
  foreign = Verdict { game: Game { ..game_in(0), committee: 1 }, outcome: :drawn, term_start: 0 }
  expect not ledger.add_result(signed_by([0, 1, 2], first(), foreign))
}

test "a recorded result can't be replaced, or undercut by a backdated handover" {
  var ledger = Ledger.new(first())
  expect ledger.add_result(signed_by([0, 1, 2], first(), verdict(first(), 5, :drawn)))
  expect not ledger.add_result(signed_by([0, 1, 2], first(), verdict(first(), 5, :white_won)))
  expect not ledger.add_handover(handed_over([0, 1, 2], first(), handover(first(), second())))
  expect ledger.add_handover(handed_over([0, 1, 2], first(), handover(first(), third())))
  expect ledger.results[game_in(5)].statement.outcome == :drawn
}

fn stand_in() -> Term { Term { ..term(7, [6, 7, 8, 9]), committee: 1 } }

test "a rescue needs a quorum of the term that its call names, and the chain goes on from it" {
  var ledger = Ledger.new(first())
  called = call(8, handover(first(), second()), stand_in())
  expect not ledger.add_handover(rescued([0, 1, 2, 6, 7], stand_in(), called))
  expect not ledger.add_handover(rescued([0, 1, 2], Term { ..first(), committee: 1 }, called))
  expect ledger.add_handover(rescued([6, 7, 8], stand_in(), called))
  expect ledger.add_result(signed_by([1, 2, 3], second(), verdict(second(), 5, :drawn)))
  expect ledger.add_handover(handed_over([1, 2, 3], second(), handover(second(), third())))
  expect ledger.terms == [first(), second(), third()]
}

test "a rescue can't repeat a handover, skip one, or come from the committee itself" {
  var ledger = ledger_of_two_terms()
  (missing, voters) = each(
    (handover(first(), second()), stand_in()),
    (handover(third(), term(10, [7])), stand_in()),
    (handover(second(), third()), third()),
  )
  expect not ledger.add_handover(rescued(voters.members, voters, call(11, missing, voters)))
}
