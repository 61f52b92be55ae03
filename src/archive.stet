// The node that keeps the community's results. It gathers signatures, in whatever order they come,
// and offers each complete certificate to the committee's ledger, which decides.
import ./circle { Committee, Period, Term }
import ./ledger { Ledger, serves_in }
import ./messages { ArchiveMessage }
import ./signing { Signature, Tally, is_endorsed }
import ./statements { Game, Handover, Outcome, Verdict }

pub type Archive {
  pub readonly ledgers: List<Ledger>,  // by committee
  // For each committee, a tally of every successor that someone has proposed for its latest term.
  proposals: List<List<Tally<Handover>>>,
  verdicts: Map<Verdict, Tally<Verdict>>,
  // Signatures that have overtaken the handover to the term that they're made in.
  early: Map<(Committee, Period), List<ArchiveMessage>>,
  pub readonly heard: ProofOnly<List<ArchiveMessage>>,  // every message that it has been given
}
  // Nobody is counted as a signer unless their signature on that very statement has arrived.
  claim every ledger in @ledgers {
    every certificate in ledger.handovers { has_handover_signatures(@heard, certificate) }
  }

  claim every ledger in @ledgers {
    every _, certificate in ledger.results { has_verdict_signatures(@heard, certificate) }
  }

  claim every tallies in @proposals {
    every tally in tallies { has_handover_signatures(@heard, tally) }
  }

  claim every _, tally in @verdicts { has_verdict_signatures(@heard, tally) }
  claim every _, waiting in @early {
    every message in waiting { @heard.has(message) }
  }

pub spec fn has_handover_signatures(messages: [ArchiveMessage], tally: Tally<Handover>) -> Bool {
  every signer in tally.signers {
    any message in messages {
      message is :handover(signed)
        and signed.signer == signer
        and signed.statement == tally.statement
    }
  }
}

pub spec fn has_verdict_signatures(messages: [ArchiveMessage], tally: Tally<Verdict>) -> Bool {
  every signer in tally.signers {
    any message in messages {
      message is :verdict(signed)
        and signed.signer == signer
        and signed.statement == tally.statement
    }
  }
}

// Takes the first term of each committee, in order.
pub fn Archive.new(founders: [Term]) -> Archive {
  claim result.heard.is_empty() and result.ledgers.size == founders.size
  claim every committee, ledger in result.ledgers { ledger.terms == [founders[committee]] }

  Archive {
    ledgers: founders.map(term => Ledger.new(term)),
    proposals: founders.map(_ => List<Tally<Handover>>()),
    verdicts: Map(),
    early: Map(),
    heard: proof_only([]),
  }
}

pub fn Archive.outcome_of(self, game: Game) -> Outcome? {
  require game.committee < @ledgers.size

  // An outcome has a certificate, made of signatures that arrived, from more than two thirds of the
  // members that the chain gives for the game's period. A game with a certificate has an outcome.
  spec ledger = @ledgers[game.committee]
  claim if ledger.results.get(game) is some(certificate) {
    result is some(outcome)
      and certificate.statement == Verdict { game, outcome, term_start: certificate.term.start }
      and certificate.term.committee == game.committee
      and serves_in(ledger.terms, certificate.term, game.period)
      and is_endorsed(certificate.term.members, certificate.signers)
      and has_verdict_signatures(@heard, certificate)
  } else {
    result is none
  }

  @ledgers[game.committee].results.get(game)?.statement.outcome
}

// Each chain has only grown, and each result is as it was.
pub spec fn extends(now: [Ledger], before: [Ledger]) -> Bool {
  now.size == before.size and every committee, ledger in before {
    ledger.terms.is_prefix_of(now[committee].terms) and every game, certificate in ledger.results {
      now[committee].results.get(game) == certificate
    }
  }
}

pub fn Archive.receive(edit self, take message: ArchiveMessage) {
  claim @heard == old @heard + [message]
  claim extends(@ledgers, old @ledgers)

  @heard = proof_only(@heard + [message])
  var ready: List<ArchiveMessage> = [message]
  while ready.pop() is some(next) {
    invariant every waiting in ready { @heard.has(waiting) }
    invariant extends(@ledgers, old @ledgers)

    (committee, term_start) = signing_term(next)
    if committee >= @ledgers.size { continue }
    if term_start > @ledgers[committee].latest_term().start {
      @early.get_or_insert((committee, term_start), []).push(next)
      continue
    }

    match next {
      :verdict(signature) => @count_verdict(signature)
      :handover(signature) => if @count_handover(signature) {
        new_term = (committee, signature.statement.successor.start)
        if @early.swap_remove(new_term) is some(waiting) { ready.append(waiting) }
      }
    }
  }
}

// The committee and the start of the term that a message claims to speak for.
fn signing_term(message: ArchiveMessage) -> (Committee, Period) {
  match message {
    :handover(signed) => (signed.statement.successor.committee, signed.statement.outgoing_start)
    :verdict(signed) => (signed.statement.game.committee, signed.statement.term_start)
  }
}

// Returns whether this signature extended the chain.
fn Archive.count_handover(edit self, signature: Signature<Handover>) -> Bool {
  proved require @heard.has(:handover(signature))
  claim @heard == old @heard and extends(@ledgers, old @ledgers)

  handover = signature.statement
  edit ledger = @ledgers[handover.successor.committee]
  if handover.outgoing_start != ledger.latest_term().start { return false }

  edit proposals = @proposals[handover.successor.committee]
  at = proposals.find_where(tally => tally.statement == handover) else proposals.size
  if at == proposals.size { proposals.push(Tally.new(ledger.latest_term(), handover)) }
  proposals[at].add(signature)
  if not ledger.add_handover(proposals[at]) { return false }
  proposals.clear()
  true
}

fn Archive.count_verdict(edit self, signature: Signature<Verdict>) {
  proved require @heard.has(:verdict(signature))
  claim @heard == old @heard and extends(@ledgers, old @ledgers)

  verdict = signature.statement
  edit ledger = @ledgers[verdict.game.committee]
  if ledger.results.has(verdict.game) { return }
  term = ledger.terms[ledger.find_term(verdict.game.period)]
  if term.start != verdict.term_start { return }

  edit tally = @verdicts.get_or_insert_by(verdict, () => Tally.new(term, verdict))
  tally.add(signature)
  if ledger.add_result(tally) {
    for outcome in Outcome.all { @verdicts.swap_remove(Verdict { ..verdict, outcome }) }
  }
}
