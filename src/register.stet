// Who really sat in each committee in each period. It follows from the founding and the public list
// of joins alone, so nothing that anyone signs can change it.
import ./circle { Circle, Committee, Join, Period, Term }
import ./statements { Call, Handover }
import ./truth { Timeline, Truth, follows, is_part_of, is_true_call, is_true_handover, serves }

pub type Register {
  pub readonly circle: Circle,  // what the joins so far have made of the founding
  terms: List<List<Term>>,      // by committee, oldest first
  pub readonly joins: ProofOnly<List<Join>>,
  pub readonly circles: ProofOnly<Timeline>,
}
  // There's a circle for each period so far, which that period's join made of the one before.
  claim follows(@circles, @joins)
  claim @circle.period == @joins.size and @circles.get(@circle.period) == @circle
  claim every period: Period {
    if @circles.has(period) { period <= @circle.period }
  }

  claim @terms.size == @circle.layout.committees
  claim every committee, terms in @terms {
    are_terms_of(terms, committee, @circles, @circle.period)
  }

// From the founding to `now`, each of the terms serves until the next one begins.
spec fn are_terms_of(terms: [Term], committee: Committee, circles: Timeline, now: Period) -> Bool {
  terms.size > 0 and terms[0].start == 0 and every at, term in terms {
    term.committee == committee
      and term.start <= now
      and (at == 0 or terms[at - 1].start < term.start)
      and every period in term.start..=now {
        if at + 1 == terms.size or period < terms[at + 1].start { serves(circles, term, period) }
      }
  }
}

pub fn Register.new(take founding: Circle) -> Register {
  require founding.period == 0
  claim result.joins.is_empty() and result.circles.get(0) == founding

  terms: List<List<Term>> =
    List.filled_by(founding.layout.committees, committee => [founding.term(committee)])
  spec circles = SpecMap<Period, Circle>().with_entry(0, founding)
  Register { circle: founding, terms, joins: proof_only([]), circles: proof_only(circles) }
}

// Takes the join that begins the next period.
pub fn Register.follow(edit self, join: Join) {
  claim @joins == old @joins + [join] and is_part_of(old @circles, @circles)

  @circle = @circle.after(join)
  @joins = proof_only(@joins + [join])
  @circles = proof_only(@circles.with_entry(@circle.period, @circle))
  for committee in 0..@terms.size {
    invariant @terms.size == old @terms.size
    invariant every at in 0..committee { are_terms_of(@terms[at], at, @circles, @circle.period) }
    invariant every at in committee..@terms.size { @terms[at] == (old @terms)[at] }

    if @circle.has_new_term(committee) { @terms[committee].push(@circle.term(committee)) }
  }
}

// The committee's term that serves in `period`.
pub fn Register.term_in(self, committee: Committee, period: Period) -> read Term {
  require committee < @circle.layout.committees, period <= @circle.period
  claim result.committee == committee and serves(@circles, result, period)

  // Most signatures are for the latest term, which takes no search.
  latest = @terms[committee].size - 1
  if @terms[committee][latest].start <= period { return @terms[committee][latest] }
  @terms[committee][@terms[committee].partition_point(term => term.start <= period) - 1]
}

// The committee's first handover after `period`, if there has been one.
pub fn Register.handover_after(self, committee: Committee, period: Period) -> Handover? {
  require committee < @circle.layout.committees, period <= @circle.period
  claim if result is some(handover) {
    handover.successor.committee == committee
      and is_true_handover(@circles, handover)
      and handover.outgoing_start <= period < handover.successor.start
  } else {
    @circle.term_starts[committee] <= period
  }

  terms = @terms[committee]
  next = terms.partition_point(term => term.start <= period)
  Handover { outgoing_start: terms[next - 1].start, successor: try terms.get(next) }
}

// Whether the handover is from a real term to the very next, and is dated when that began.
pub fn Register.confirms_handover(self, handover: Handover) -> Bool {
  require handover.successor.committee < @circle.layout.committees
  require handover.successor.start <= @circle.period
  claim result == is_true_handover(@circles, handover)

  successor = handover.successor
  successor.start > 0
    and @term_in(successor.committee, successor.start) == successor
    and @term_in(successor.committee, successor.start - 1).start == handover.outgoing_start
}

// Whether the call is for a real handover, and names a real term of the call's period.
pub fn Register.confirms_call(self, call: Call) -> Bool {
  require call.period <= @circle.period, call.handover.successor.start <= @circle.period
  claim result == is_true_call(@circles, call)

  proof layout_lasts(self, call.period)
  call.handover.successor.committee < @circle.layout.committees
    and call.stand_in.committee < @circle.layout.committees
    and @confirms_handover(call.handover)
    and @term_in(call.stand_in.committee, call.period) == call.stand_in.value
}

proof fn layout_lasts(register: Register, period: Period) {
  require period <= register.circle.period
  claim register.circles.get(period) is some(circle) and circle.layout == register.circle.layout
  decreases register.circle.period - period

  if period < register.circle.period { layout_lasts(register, period + 1) }
}

// A register that began from the true circle, and has followed only true joins, has only true
// circles.
pub proof fn register_is_true(register: Register, truth: Truth) {
  require truth.follows_joins(), register.circles.get(0) == truth.circles.get(0)
  require every join in register.joins { truth.joins.has(join) }
  claim is_part_of(register.circles, truth.circles)

  prove every period: Period {
    if register.circles.get(period) is some(circle) { truth.circles.get(period) == circle }
  } by {
    circle_is_true(register, truth, period)
  }
}

proof fn circle_is_true(register: Register, truth: Truth, period: Period) {
  require truth.follows_joins(), register.circles.get(0) == truth.circles.get(0)
  require every join in register.joins { truth.joins.has(join) }
  claim if register.circles.get(period) is some(circle) { truth.circles.get(period) == circle }

  if 0 < period <= register.joins.size {
    circle_is_true(register, truth, period - 1)
    prove truth.joins.has(register.joins[period - 1])
  }
}
