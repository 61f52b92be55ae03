import ./certificate { Certificate }
import ./circle { Period, ServerId, Term }
import ./signing { Key, Tally }
import ./statements { Call, Game, Handover, Outcome, Verdict }

// A term of committee 0.
pub fn term(start: Period, take members: List<ServerId>) -> Term {
  Term { committee: 0, start, members: Frozen.of(members) }
}

// Three successive terms. Any three members of one are a quorum.
pub fn first() -> Term { term(0, [0, 1, 2, 3]) }
pub fn second() -> Term { term(5, [1, 2, 3, 4]) }
pub fn third() -> Term { term(9, [2, 3, 4, 5]) }

pub fn handover(outgoing: Term, take successor: Term) -> Handover {
  Handover { outgoing_start: outgoing.start, successor }
}

pub fn call(period: Period, take missing: Handover, take stand_in: Term) -> Call {
  Call { period, handover: Frozen.of(missing), stand_in: Frozen.of(stand_in) }
}

// The first game of committee 0 in that period.
pub fn game_in(period: Period) -> Game { Game { number: 1, period, committee: 0 } }

pub fn verdict(signed_in: Term, period: Period, outcome: Outcome) -> Verdict {
  Verdict { game: game_in(period), outcome, term_start: signed_in.start }
}

pub fn signed_by<T: Equal + Copy>(signers: [ServerId], voters: Term, statement: T) -> Tally<T> {
  var tally = Tally.new(voters, statement)
  for signer in signers { tally.add(Key.issue(signer).sign(statement)) }
  tally
}

pub fn handed_over(signers: [ServerId], voters: Term, statement: Handover) -> Certificate {
  :handed_over(signed_by(signers, voters, statement))
}

pub fn rescued(signers: [ServerId], voters: Term, statement: Call) -> Certificate {
  :rescued(signed_by(signers, voters, statement))
}
