import ./circle { Layout, Period }
import ./helpers { handed_over, handover }

expect next_not_behind([false, true, true, false], after: 1) == 3
expect next_not_behind([false, true, true, false], after: 3) == 0
expect next_not_behind([true, false, true], after: 1) == 1
expect next_not_behind([true, true], after: 0) is none

// Three committees of one founder each, and an archive whose chains a test extends by hand.
type Scene { lookout: Lookout, ledgers: List<Ledger> }

fn Scene.new(patience: Patience) -> Scene {
  layout = Layout { committees: 3, regions_per_committee: 1, rule: :random }
  founding = Circle.new(layout, [0, 1 << 31, 3 << 30])
  Scene {
    lookout: Lookout.new(patience, founding),
    ledgers: List.filled_by(3, committee => Ledger.new(founding.term(committee))),
  }
}

// A newcomer joins that committee. Each call is its committee, the period in which the handover was
// due, and the stand-in.
fn Scene.admit(edit self, committee: Committee) -> List<(Committee, Period, Committee)> {
  before = copy @lookout.register.circle
  var join = Join { period: before.period + 1, server: before.server_count(), seed: 0 }
  while before.after(join).committee_of(join.server) != committee { join.seed += 1 }
  @lookout.make_calls(join, @ledgers).map(call => {
    expect call.stand_in.value == before.after(join).term(call.stand_in.committee)
    (call.handover.successor.committee, call.handover.successor.start, call.stand_in.committee)
  })
}

fn Scene.certify(edit self, committee: Committee, due_in: Period) {
  outgoing = copy @ledgers[committee].latest_term()
  next = handover(outgoing, @lookout.register.term_in(committee, due_in))
  expect @ledgers[committee].add_handover(handed_over(outgoing.members, outgoing, next))
}

test "a handover is called once it has been due for that many periods" {
  patience = each(1, 2, 3, Int.max_value())
  var scene = Scene.new(patience)
  for period in 1..=5 { expect scene.admit(0).size == Int(period > patience) }
}

test "a further call searches on from the last stand-in, and the next handover's begins afresh" {
  var scene = Scene.new(1)
  expect scene.admit(1).is_empty()
  expect scene.admit(1) == [(1, 1, 2)]
  expect scene.admit(1) == [(1, 1, 0)]
  expect scene.admit(1) == [(1, 1, 2)]
  scene.certify(1, due_in: 1)
  expect scene.admit(1) == [(1, 2, 2)]
}

test "nobody is called while all are behind, and then the search goes on where it had stopped" {
  var scene = Scene.new(1)
  expect scene.admit(0).is_empty()
  expect scene.admit(2) == [(0, 1, 1)]
  expect scene.admit(1) == [(0, 1, 1), (2, 2, 1)]
  expect scene.admit(0).is_empty()
  scene.certify(1, due_in: 3)
  scene.certify(2, due_in: 2)
  expect scene.admit(0) == [(0, 1, 2)]
  expect scene.lookout.all_behind_in == [4]
}
