// The part of the simulator that notices when a committee is behind, and calls on a stand-in.
import ./circle { Circle, Committee, Join, Period }
import ./ledger { Ledger }
import ./register { Register }
import ./statements { Call, Handover }
import ./truth { is_part_of, is_true_call, is_true_handover }

// How many periods after it was due a missing handover is called.
pub type Patience = Int where it >= 1

pub type Lookout {
  patience: Patience,
  // It has its own, since the archive's lacks the joins that are still on their way.
  pub readonly register: Register,
  last_calls: Map<Committee, Call> = Map(),
  // The periods in which every committee was behind, so that none could stand in.
  pub readonly all_behind_in: List<Period> = [],
}

pub fn Lookout.new(patience: Patience, take founding: Circle) -> Lookout {
  claim result.register.joins.is_empty() and result.register.circles.get(0) == founding

  Lookout { patience, register: Register.new(founding) }
}

// Returns the calls that go out with the join, in order of committee. `ledgers` are the archive's.
pub fn Lookout.make_calls(edit self, join: Join, ledgers: [Ledger]) -> List<Call> {
  claim @register.joins == old @register.joins + [join]
  claim is_part_of(old @register.circles, @register.circles)

  // Only a real handover is called, and only on a real term of another committee.
  claim every call in result {
    call.period == join.period
      and is_true_call(@register.circles, call)
      and call.stand_in.committee != call.handover.successor.committee
  }

  // A committee that's behind goes without a call only in a period that's noted, and a period is
  // noted only if every committee is behind.
  claim if every committee, ledger in ledgers { @overdue(committee, ledger) is not none } {
    @all_behind_in == old @all_behind_in + [join.period]
  } else {
    @all_behind_in == old @all_behind_in and every committee, ledger in ledgers {
      if @overdue(committee, ledger) is some(handover) {
        any call in result { call.handover.value == handover }
      }
    }
  }

  @register.follow(join)
  overdue = List.filled_by(ledgers.size, committee => @overdue(committee, ledgers[committee]))
  is_behind = overdue.map(handover => handover is not none)
  if not is_behind.has(false) { @all_behind_in.push(join.period) }
  var calls = List<Call>()
  for committee, missing in overdue {
    invariant every done in 0..committee {
      if overdue[done] is some(handover) and is_behind.has(false) {
        any call in calls { call.handover.value == handover }
      }
    }

    handover = missing else continue
    stand_in = next_not_behind(is_behind, after: @last_asked(handover)) else continue
    call = Call {
      period: join.period,
      handover: Frozen.of(handover),
      stand_in: Frozen.of(@register.term_in(stand_in, join.period)),
    }

    @last_calls[committee] = call
    calls.push(call)
  }

  calls
}

// The oldest handover that's missing from the committee's chain, if the committee is behind.
fn Lookout.overdue(self, committee: Committee, ledger: Ledger) -> Handover? {
  claim if result is some(handover) {
    handover.successor.committee == committee and is_true_handover(@register.circles, handover)
  }

  missing = try @register.handover_after(committee, ledger.latest_term().start)
  if missing.successor.start <= @register.circle.period - @patience { missing } else { none }
}

// The handover's last stand-in, or its own committee if it hasn't been called.
fn Lookout.last_asked(self, handover: Handover) -> Committee {
  committee = handover.successor.committee
  if @last_calls.get(committee) is some(call) and call.handover.value == handover {
    call.stand_in.committee
  } else {
    committee
  }
}

// The search wraps round, and ends with `after` itself.
fn next_not_behind(is_behind: [Bool], after: Committee) -> Committee? {
  require after < is_behind.size
  claim if result is some(found) {
    found < is_behind.size and not is_behind[found]
  } else {
    every behind in is_behind { behind }
  }

  // It passes over no committee that isn't behind.
  claim if result is some(found) {
    every other, behind in is_behind {
      if after < found {
        behind or not (after < other < found)
      } else {
        behind or found <= other <= after
      }
    }
  }

  for committee in after + 1..is_behind.size {
    if not is_behind[committee] { return committee }
  }

  is_behind.find(false)
}
