// The three kinds of statement that committees sign.
import ./circle { Committee, Period, Term }

// The period and the committee are part of a game's identity, so no other committee, and no earlier
// term of the same one, can speak for it.
pub data Game { number: Size, period: Period, committee: Committee }

pub table Outcome | score: Str {
  white_won       | "1-0"
  black_won       | "0-1"
  drawn           | "1/2-1/2"
}

// How a game really ended.
pub data Played { game: Game, outcome: Outcome }

// A verdict names the term in which it's signed. Successive terms share most of their members, so
// without that, a reader who hadn't yet seen a handover would count it against the wrong term.
pub data Verdict { game: Game, outcome: Outcome, term_start: Period }

// The term that began in `outgoing_start` names the next term of its committee.
pub data Handover { outgoing_start: Period, successor: Term }

// With the join of `period`, another committee's term is asked to certify an overdue handover. Its
// members sign the whole call, so that their signatures count for no other. The parts are frozen to
// keep a call small, since every letter is as large as the largest kind.
pub data Call { period: Period, handover: Frozen<Handover>, stand_in: Frozen<Term> }
