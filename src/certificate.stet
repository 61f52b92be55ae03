// The two ways in which a handover is certified.
import ./circle { Committee, Period, ServerId, Term }
import ./signing { Tally, is_endorsed }
import ./statements { Call, Handover }

pub type Certificate =
  | handed_over(Tally<Handover>)  // by the outgoing members
  | rescued(Tally<Call>)          // by a stand-in

pub fn Certificate.handover(self) -> read Handover {
  match self {
    :handed_over(tally) => tally.statement
    :rescued(tally) => tally.statement.handover.value
  }
}

// The term whose members signed it.
pub spec fn Certificate.term(self) -> Term {
  match self {
    :handed_over(tally) => tally.term
    :rescued(tally) => tally.term
  }
}

pub spec fn Certificate.signers(self) -> [ServerId] {
  match self {
    :handed_over(tally) => tally.signers
    :rescued(tally) => tally.signers
  }
}

pub fn Certificate.is_certified(self) -> Bool {
  claim if result { is_endorsed(@term().members, @signers()) }
  claim if @term().members.all_distinct(member => member)
      and is_endorsed(@term().members, @signers()) {
    result
  }

  match self {
    :handed_over(tally) => tally.is_certified()
    :rescued(tally) => tally.is_certified()
  }
}

// The committee's term that began in `start` is the founders', or one of these is for it.
pub spec fn is_backed_by(certificates: [Certificate], committee: Committee, start: Period) -> Bool {
  start == 0 or any certificate in certificates {
    certificate.handover().successor.committee == committee
      and certificate.handover().successor.start == start
  }
}

// The term that it succeeds and the term that signed it were both certified by `earlier` ones.
pub spec fn Certificate.rests_on(self, earlier: [Certificate]) -> Bool {
  is_backed_by(earlier, @handover().successor.committee, @handover().outgoing_start)
    and is_backed_by(earlier, @term().committee, @term().start)
}

// Each certificate rests only on those before it, so all lead back to founders, and none to itself.
pub spec fn are_well_founded(certificates: [Certificate]) -> Bool {
  every at, certificate in certificates { certificate.rests_on(certificates[..at]) }
}

pub proof fn one_more_is_well_founded(certificates: [Certificate], next: Certificate) {
  require are_well_founded(certificates), next.rests_on(certificates)
  claim are_well_founded(certificates + [next])
}
