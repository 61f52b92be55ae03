// The node that keeps the community's results. It gathers signatures, in whatever order they come,
// and offers each complete certificate to the committee's ledger, which decides.
import ./circle { Committee, Period, Term }
import ./ledger { Ledger }
import ./messages { ArchiveMessage }
import ./signing { Signature, Tally }
import ./statements { Game, Handover, Outcome, Verdict }

pub type Archive {
  pub readonly ledgers: List<Ledger>,  // by committee
  // For each committee, a tally of every successor that someone has proposed for its latest term.
  proposals: List<List<Tally<Handover>>>,
  verdicts: Map<Verdict, Tally<Verdict>>,
  // Signatures that have overtaken the handover to the term that they're made in.
  early: Map<(Committee, Period), List<ArchiveMessage>>,
}

// Takes the first term of each committee, in order.
pub fn Archive.new(founders: [Term]) -> Archive {
  Archive {
    ledgers: founders.map(term => Ledger.new(term)),
    proposals: founders.map(_ => List<Tally<Handover>>()),
    verdicts: Map(),
    early: Map(),
  }
}

pub fn Archive.outcome_of(self, game: Game) -> Outcome? {
  @ledgers[game.committee].results.get(game)?.statement.outcome
}

pub fn Archive.receive(edit self, take message: ArchiveMessage) {
  var ready: List<ArchiveMessage> = [message]
  while ready.pop() is some(next) {
    (committee, term_start) = signing_term(next)
    if committee >= @ledgers.size { continue }
    if term_start > @ledgers[committee].latest_term().start {
      @early.get_or_insert((committee, term_start), []).push(next)
      continue
    }

    match next {
      :verdict(signature) => @count_verdict(signature)
      :handover(signature) => if @count_handover(signature) {
        new_term = (committee, signature.statement.successor.start)
        if @early.swap_remove(new_term) is some(waiting) { ready.append(waiting) }
      }
    }
  }
}

// The committee and the start of the term that a message claims to speak for.
fn signing_term(message: ArchiveMessage) -> (Committee, Period) {
  match message {
    :handover(signed) => (signed.statement.successor.committee, signed.statement.outgoing_start)
    :verdict(signed) => (signed.statement.game.committee, signed.statement.term_start)
  }
}

// Returns whether this signature extended the chain.
fn Archive.count_handover(edit self, signature: Signature<Handover>) -> Bool {
  handover = signature.statement
  edit ledger = @ledgers[handover.successor.committee]
  if handover.outgoing_start != ledger.latest_term().start { return false }

  edit proposals = @proposals[handover.successor.committee]
  at = proposals.find_where(tally => tally.statement == handover) else proposals.size
  if at == proposals.size { proposals.push(Tally.new(ledger.latest_term(), handover)) }
  proposals[at].add(signature)
  if not ledger.add_handover(proposals[at]) { return false }
  proposals.clear()
  true
}

fn Archive.count_verdict(edit self, signature: Signature<Verdict>) {
  verdict = signature.statement
  edit ledger = @ledgers[verdict.game.committee]
  if ledger.results.has(verdict.game) { return }
  term = ledger.terms[ledger.find_term(verdict.game.period)]
  if term.start != verdict.term_start { return }

  edit tally = @verdicts.get_or_insert_by(verdict, () => Tally.new(term, verdict))
  tally.add(signature)
  if ledger.add_result(tally) {
    for outcome in Outcome.all { @verdicts.swap_remove(Verdict { ..verdict, outcome }) }
  }
}
