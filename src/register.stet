// Who really sat in each committee in each period. It follows from the founding and the public list
// of joins alone, so nothing that anyone signs can change it.
import ./circle { Circle, Committee, Join, Period, Term }
import ./statements { Handover }

pub type Register {
  pub readonly circle: Circle,  // what the joins so far have made of the founding
  terms: List<List<Term>>,      // by committee, oldest first
}

pub fn Register.new(take founding: Circle) -> Register {
  require founding.period == 0

  terms: List<List<Term>> =
    List.filled_by(founding.layout.committees, committee => [founding.term(committee)])
  Register { circle: founding, terms }
}

// Takes the join that begins the next period.
pub fn Register.follow(edit self, join: Join) {
  @circle = @circle.after(join)
  for committee, edit terms in @terms {
    if @circle.has_new_term(committee) { terms.push(@circle.term(committee)) }
  }
}

// The committee's term that serves in `period`.
pub fn Register.term_in(self, committee: Committee, period: Period) -> read Term {
  require committee < @circle.layout.committees, period <= @circle.period

  @terms[committee][@terms[committee].partition_point(term => term.start <= period) - 1]
}

// Whether the handover is from a real term to the very next, and is dated when that began.
pub fn Register.confirms(self, handover: Handover) -> Bool {
  require handover.successor.committee < @circle.layout.committees
  require handover.successor.start <= @circle.period

  successor = handover.successor
  successor.start > 0
    and @term_in(successor.committee, successor.start) == successor
    and @term_in(successor.committee, successor.start - 1).start == handover.outgoing_start
}
