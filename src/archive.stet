// The node that keeps the community's results. It follows the joins to learn who really serves, and
// gathers only their signatures, in whatever order they come. It offers each complete certificate
// to the committee's ledger, which checks it against the chain.
import ./certificate { Certificate, are_well_founded, is_backed_by, one_more_is_well_founded }
import ./circle { Circle, Committee, Period }
import ./ledger { Ledger, serves_in }
import ./messages { ArchiveMessage }
import ./register { Register }
import ./signing { Signature, Tally, is_endorsed }
import ./statements { Call, Game, Handover, Outcome, Verdict }
import ./truth { is_part_of, is_true_call, is_true_handover, serves }

// What a message may have to wait for.
type Milestone =
  | period(Period)           // The joins up to this period have arrived.
  | term(Committee, Period)  // The committee's chain has reached the term that begins then.
  | call(Call)               // This call has arrived.

pub type Archive {
  pub readonly register: Register,
  pub readonly ledgers: List<Ledger>,          // by committee
  handovers: Map<Committee, Tally<Handover>>,  // from the latest term in each chain
  calls: Set<Call>,
  rescues: Map<Committee, Map<Call, Tally<Call>>>,  // of the next handover in each chain
  verdicts: Map<Verdict, Tally<Verdict>>,
  early: Map<Milestone, List<ArchiveMessage>>,
  pub readonly heard: ProofOnly<List<ArchiveMessage>>,  // every message that it has been given
  // all the chains' certificates, oldest first
  pub readonly accepted: ProofOnly<List<Certificate>>,
}
  // Nobody is counted as a signer unless their signature on that very statement has arrived.
  claim every ledger in @ledgers {
    every certificate in ledger.handovers { has_signatures(@heard, certificate) }
  }

  claim every ledger in @ledgers {
    every _, certificate in ledger.results { has_verdict_signatures(@heard, certificate) }
  }

  claim every _, tally in @handovers { has_signatures(@heard, :handed_over(tally)) }
  claim every _, tally in @verdicts { has_verdict_signatures(@heard, tally) }
  claim every _, tallies in @rescues {
    every call, tally in tallies {
      tally.statement == call and has_signatures(@heard, :rescued(tally))
    }
  }

  claim every _, waiting in @early {
    every message in waiting { @heard.has(message) }
  }

  // It follows only joins that have arrived, and counts only for the terms that they give.
  claim every join in @register.joins { @heard.has(:join(join)) }
  claim every ledger in @ledgers {
    every certificate in ledger.handovers {
      is_true_handover(@register.circles, certificate.handover())
    }
  }

  claim every ledger in @ledgers {
    every game, certificate in ledger.results {
      serves(@register.circles, certificate.term, game.period)
    }
  }

  claim every _, tally in @handovers { is_true_handover(@register.circles, tally.statement) }
  claim every _, tally in @verdicts {
    serves(@register.circles, tally.term, tally.statement.game.period)
  }

  // A rescue is of a call that has arrived, by the term that really served in the call's period.
  claim every call in @calls {
    @heard.has(:call(call)) and is_true_call(@register.circles, call)
  }
  claim every ledger in @ledgers {
    every certificate in ledger.handovers {
      if certificate is :rescued(tally) {
        @heard.has(:call(tally.statement)) and is_true_call(@register.circles, tally.statement)
      }
    }
  }

  // No certificate rests on itself, and each was signed by a term that's in its own chain.
  claim are_well_founded(@accepted)
  claim every committee, ledger in @ledgers {
    every term in ledger.terms {
      term.committee == committee and is_backed_by(@accepted, committee, term.start)
    }
  }

  claim every ledger in @ledgers {
    every certificate in ledger.handovers { @accepted.has(certificate) }
  }

  claim every certificate in @accepted {
    @ledgers.get(certificate.handover().successor.committee) is some(own)
      and own.handovers.has(certificate)
  }

  claim every certificate in @accepted {
    @ledgers.get(certificate.term().committee) is some(signing)
      and signing.terms.has(certificate.term())
  }

pub spec fn has_signatures(messages: [ArchiveMessage], certificate: Certificate) -> Bool {
  match certificate {
    :handed_over(tally) => tally.has_signatures(signed => messages.has(:handover(signed)))
    :rescued(tally) => tally.has_signatures(signed => messages.has(:rescue(signed)))
  }
}

pub spec fn has_verdict_signatures(messages: [ArchiveMessage], tally: Tally<Verdict>) -> Bool {
  tally.has_signatures(signed => messages.has(:verdict(signed)))
}

pub fn Archive.new(founding: Circle) -> Archive {
  claim result.heard.is_empty() and result.ledgers.size == founding.layout.committees
  claim every committee, ledger in result.ledgers { ledger.terms == [founding.term(committee)] }
  claim result.register.circles.get(0) == founding

  founders = List.filled_by(founding.layout.committees, committee => founding.term(committee))
  Archive {
    register: Register.new(founding),
    ledgers: founders.map(term => Ledger.new(term)),
    handovers: Map(),
    calls: Set(),
    rescues: Map(),
    verdicts: Map(),
    early: Map(),
    heard: proof_only([]),
    accepted: proof_only([]),
  }
}

pub fn Archive.outcome_of(self, game: Game) -> Outcome? {
  require game.committee < @ledgers.size

  // An outcome has a certificate, made of signatures that arrived, from more than two thirds of the
  // members that the chain gives for the game's period. A game with a certificate has an outcome.
  spec ledger = @ledgers[game.committee]
  claim if ledger.results.get(game) is some(certificate) {
    result is some(outcome)
      and certificate.statement == Verdict { game, outcome, term_start: certificate.term.start }
      and certificate.term.committee == game.committee
      and serves_in(ledger.terms, certificate.term, game.period)
      and is_endorsed(certificate.term.members, certificate.signers)
      and has_verdict_signatures(@heard, certificate)
  } else {
    result is none
  }

  @ledgers[game.committee].results.get(game)?.statement.outcome
}

// Each chain has only grown, and each certificate and result is as it was.
pub spec fn extends(now: [Ledger], before: [Ledger]) -> Bool {
  now.size == before.size and every committee, ledger in before {
    ledger.terms.is_prefix_of(now[committee].terms)
      and ledger.handovers.is_prefix_of(now[committee].handovers)
      and every game, certificate in ledger.results {
        now[committee].results.get(game) == certificate
      }
  }
}

pub fn Archive.receive(edit self, take message: ArchiveMessage) {
  claim @heard == old @heard + [message]
  claim extends(@ledgers, old @ledgers) and is_part_of(old @register.circles, @register.circles)

  @heard = proof_only(@heard + [message])
  milestone = @handle(message) else return
  var ready = @early.swap_remove(milestone) else return
  while ready.pop() is some(next) {
    invariant every waiting in ready { @heard.has(waiting) }
    invariant extends(@ledgers, old @ledgers)
    invariant is_part_of(old @register.circles, @register.circles)

    if @handle(next) is some(reached) and @early.swap_remove(reached) is some(waiting) {
      ready.append(waiting)
    }
  }
}

// Returns the milestone that the message brought the archive to, if any.
fn Archive.handle(edit self, take message: ArchiveMessage) -> Milestone? {
  proved require @heard.has(message)
  claim @heard == old @heard and extends(@ledgers, old @ledgers)
  claim is_part_of(old @register.circles, @register.circles)

  needed = match message {
    :join(join) => join.period - 1
    :call(call) => max(call.period, call.handover.successor.start)
    :handover(signature) => signature.statement.successor.start
    :rescue(signature) => signature.statement.period
    :verdict(signature) => signature.statement.game.period
  }

  if needed > @register.circle.period {
    @put_off(message, until: :period(needed))
    return none
  }

  match message {
    :join(join) => if join.period > @register.circle.period {
      @register.follow(join)
      return :period(join.period)
    }
    :call(call) => if @register.confirms_call(call) {
      @calls.add(call)
      return :call(call)
    }
    :handover(signature) => if @count_handover(signature) {
      return :term(signature.statement.successor.committee, signature.statement.successor.start)
    }
    :rescue(signature) => if @count_rescue(signature) {
      successor = signature.statement.handover.successor
      return :term(successor.committee, successor.start)
    }
    :verdict(signature) => @count_verdict(signature)
  }

  none
}

fn Archive.put_off(edit self, take message: ArchiveMessage, until: Milestone) {
  proved require @heard.has(message)

  @early.get_or_insert(until, []).push(message)
}

// Returns whether this signature extended the chain.
fn Archive.count_handover(edit self, signature: Signature<Handover>) -> Bool {
  proved require @heard.has(:handover(signature))
  claim @heard == old @heard and extends(@ledgers, old @ledgers)

  handover = signature.statement
  committee = handover.successor.committee
  if committee >= @ledgers.size or not @register.confirms_handover(handover) { return false }
  if handover.outgoing_start > @ledgers[committee].latest_term().start {
    @put_off(:handover(signature), until: :term(committee, handover.outgoing_start))
    return false
  }

  outgoing = @ledgers[committee].latest_term()
  if handover.outgoing_start != outgoing.start { return false }

  edit tally = @handovers.get_or_insert_by(committee, () => Tally.new(outgoing, handover))
  tally.add(signature)
  tally.is_certified() and @extend_chain(:handed_over(tally))
}

// Returns whether this signature extended the chain.
fn Archive.count_rescue(edit self, signature: Signature<Call>) -> Bool {
  proved require @heard.has(:rescue(signature))
  claim @heard == old @heard and extends(@ledgers, old @ledgers)

  call = signature.statement
  if not @calls.has(call) {
    @put_off(:rescue(signature), until: :call(call))
    return false
  }

  committee = call.handover.successor.committee
  if call.handover.outgoing_start > @ledgers[committee].latest_term().start {
    @put_off(:rescue(signature), until: :term(committee, call.handover.outgoing_start))
    return false
  }

  // The stand-in's term has to be certified first, or two committees could vouch for each other.
  if not @ledgers[call.stand_in.committee].has_reached(call.stand_in) {
    @put_off(:rescue(signature), until: :term(call.stand_in.committee, call.stand_in.start))
    return false
  }

  if call.handover.outgoing_start != @ledgers[committee].latest_term().start { return false }

  edit tallies = @rescues.get_or_insert(committee, Map())
  edit tally = tallies.get_or_insert_by(call, () => Tally.new(call.stand_in.value, call))
  tally.add(signature)
  tally.is_certified() and @extend_chain(:rescued(tally))
}

// Offers a complete certificate to its committee's ledger, and returns whether that took it.
fn Archive.extend_chain(edit self, certificate: Certificate) -> Bool {
  proved require has_signatures(@heard, certificate)
  proved require is_true_handover(@register.circles, certificate.handover())
  proved require if certificate is :rescued(tally) {
    call = tally.statement
    @calls.has(call)
      and @ledgers.get(call.stand_in.committee) is some(signing)
      and signing.terms.has(call.stand_in.value)
  }

  claim @heard == old @heard and extends(@ledgers, old @ledgers)

  committee = certificate.handover().successor.committee
  if not @ledgers[committee].add_handover(certificate) { return false }
  proof one_more_is_well_founded(@accepted, certificate)
  @accepted = proof_only(@accepted + [certificate])

  // The handover's other tallies have to make way for the next one's.
  @handovers.swap_remove(committee)
  @rescues.swap_remove(committee)
  true
}

fn Archive.count_verdict(edit self, signature: Signature<Verdict>) {
  proved require @heard.has(:verdict(signature))
  claim @heard == old @heard and extends(@ledgers, old @ledgers)

  verdict = signature.statement
  committee = verdict.game.committee
  if committee >= @ledgers.size { return }
  term = @register.term_in(committee, verdict.game.period)
  if verdict.term_start != term.start { return }
  if verdict.term_start > @ledgers[committee].latest_term().start {
    // A stalled chain keeps these waiting for good, and colluders endorse other committees' games.
    if term.members.has(signature.signer) {
      @put_off(:verdict(signature), until: :term(committee, verdict.term_start))
    }

    return
  }

  edit ledger = @ledgers[committee]
  if ledger.results.has(verdict.game) { return }

  edit tally = @verdicts.get_or_insert_by(verdict, () => Tally.new(term, verdict))
  tally.add(signature)
  if ledger.add_result(tally) {
    for outcome in Outcome.all { @verdicts.swap_remove(Verdict { ..verdict, outcome }) }
  }
}
