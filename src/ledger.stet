// One committee's certified history: its chain of handovers, and the results that it endorsed. A
// ledger checks that each certificate follows from its founders. It never sees the circle, so it's
// for the archive to offer it only those of real terms. Nor does it see other committees' chains,
// so it's for the archive to check a stand-in's.
import ./certificate { Certificate }
import ./circle { Period, Term }
import ./signing { Tally, is_endorsed }
import ./statements { Game, Handover, Verdict }

pub type Ledger {
  pub readonly terms: List<Term>,
  pub readonly handovers: List<Certificate>,  // handovers[i] leads from terms[i] to the next
  pub readonly results: Map<Game, Tally<Verdict>>,
  // This is only for refusing a backdated handover, which the archive never offers. It stays
  // because a ledger doesn't see the circle, and has no other way to keep its claim that each
  // result comes from the term that serves in the game's period.
  last_result_period: Period,
}
  claim @terms.size == @handovers.size + 1 and @terms[0].start == 0

  // Each term after the founders' was named by more than two thirds of the term before it, or of
  // the other committee's term that a call names.
  claim every i, certificate in @handovers {
    is_endorsed(certificate.term().members, certificate.signers())
      and may_certify(certificate, outgoing: @terms[i])
      and certificate.handover().outgoing_start == @terms[i].start
      and certificate.handover().successor == @terms[i + 1]
      and @terms[i + 1].committee == @terms[i].committee
      and @terms[i + 1].start > @terms[i].start
  }

  // Each result was endorsed by more than two thirds of the game's committee in the game's period.
  claim every game, certificate in @results {
    certificate.statement.game == game
      and certificate.statement.term_start == certificate.term.start
      and certificate.term.committee == game.committee
      and serves_in(@terms, certificate.term, game.period)
      and is_endorsed(certificate.term.members, certificate.signers)
  }

  claim every game, _ in @results { game.period <= @last_result_period }
  claim @last_result_period == 0 or any game, _ in @results { game.period == @last_result_period }

pub spec fn may_certify(certificate: Certificate, outgoing: Term) -> Bool {
  match certificate {
    :handed_over(tally) => tally.term == outgoing
    :rescued(tally) => {
      tally.term == tally.statement.stand_in.value and tally.term.committee != outgoing.committee
    }
  }
}

// `term` is in the chain, has begun by `period`, and hasn't been succeeded by then.
pub spec fn serves_in(terms: [Term], term: Term, period: Period) -> Bool {
  terms.has(term)
    and term.start <= period
    and every other in terms { other.start <= term.start or other.start > period }
}

pub fn Ledger.new(take founders: Term) -> Ledger {
  require founders.start == 0
  claim result.terms == [founders] and result.results.is_empty()

  Ledger { terms: [founders], handovers: [], results: Map(), last_result_period: 0 }
}

pub fn Ledger.latest_term(self) -> read Term { @terms[@terms.size - 1] }

pub fn Ledger.has_reached(self, term: Term) -> Bool {
  claim if result { @terms.has(term) }

  @terms[@term_position(term.start)] == term
}

// The position in `terms` of the term that serves in `period`, as far as this ledger knows. It's
// also the number of handovers that lead to that term.
pub fn Ledger.term_position(self, period: Period) -> Size {
  claim result < @terms.size and serves_in(@terms, @terms[result], period)

  @terms.find_last_where(term => term.start <= period) else panic("the founders begin in period 0")
}

// Whether the handover leads on from the latest term. It can't be backdated to a period that
// already has a result, since that would change whose result it is.
fn Ledger.is_next(self, handover: Handover) -> Bool {
  handover.outgoing_start == @latest_term().start
    and handover.successor.committee == @latest_term().committee
    and handover.successor.start > max(@latest_term().start, @last_result_period)
}

// Whether it's from the latest term, or from the other committee's term that its call names.
fn Ledger.has_right_signers(self, certificate: Certificate) -> Bool {
  match certificate {
    :handed_over(tally) => tally.term == @latest_term()
    :rescued(tally) => {
      tally.term == tally.statement.stand_in.value
        and tally.term.committee != @latest_term().committee
    }
  }
}

// Extends the chain, if the certificate is complete and fits it.
pub fn Ledger.add_handover(edit self, certificate: Certificate) -> ignorable Bool {
  spec next = certificate.handover().successor
  claim @terms == if result { old @terms + [next] } else { old @terms }
  claim @handovers == if result { old @handovers + [certificate] } else { old @handovers }
  claim identical(@results, old @results)

  // Every valid certificate is accepted, and no other.
  spec latest = old @terms[@terms.size - 1]
  claim result
    == (certificate.is_certified()
      and may_certify(certificate, outgoing: latest)
      and certificate.handover().outgoing_start == latest.start
      and next.committee == latest.committee
      and next.start > latest.start
      and every game, _ in @results { game.period < next.start })

  is_valid = certificate.is_certified()
    and @has_right_signers(certificate)
    and @is_next(certificate.handover())
  if not is_valid { return false }
  @terms.push(certificate.handover().successor)
  @handovers.push(certificate)
  true
}

// Records a game's result, if the certificate is from the term that serves in the game's period.
pub fn Ledger.add_result(edit self, certificate: Tally<Verdict>) -> ignorable Bool {
  claim @terms == old @terms and @handovers == old @handovers
  claim if result { @results.get(certificate.statement.game) == certificate }

  // Every valid certificate for an undecided game is accepted, and no other.
  claim result
    == (certificate.is_certified()
      and serves_in(@terms, certificate.term, certificate.statement.game.period)
      and certificate.statement.term_start == certificate.term.start
      and certificate.statement.game.committee == certificate.term.committee
      and not (old @results).has(certificate.statement.game))

  // A result that's recorded never changes.
  claim every game, recorded in old @results { @results.get(game) == recorded }

  game = certificate.statement.game
  is_valid = certificate.is_certified()
    and certificate.term == @terms[@term_position(game.period)]
    and certificate.statement.term_start == certificate.term.start
    and game.committee == certificate.term.committee
    and not @results.has(game)
  if not is_valid { return false }
  @results[game] = certificate
  @last_result_period = max(@last_result_period, game.period)
  true
}
