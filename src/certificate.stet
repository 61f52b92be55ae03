// The two ways in which a handover is certified.
import ./circle { ServerId, Term }
import ./signing { Tally }
import ./statements { Call, Handover }

pub type Certificate =
  | handed_over(Tally<Handover>)  // by the outgoing members
  | rescued(Tally<Call>)          // by a stand-in

pub fn Certificate.handover(self) -> read Handover {
  match self {
    :handed_over(tally) => tally.statement
    :rescued(tally) => tally.statement.handover.value
  }
}

// The term whose members signed it.
pub spec fn Certificate.term(self) -> Term {
  match self {
    :handed_over(tally) => tally.term
    :rescued(tally) => tally.term
  }
}

pub spec fn Certificate.signers(self) -> [ServerId] {
  match self {
    :handed_over(tally) => tally.signers
    :rescued(tally) => tally.signers
  }
}
