// What the nodes achieve together, in any run and at any moment of it. None of this runs.
//
// The guarantee that results are true is `forging_takes_two_thirds_of_that_period`. It rests on
// `results_are_endorsed_by_real_members`, and holds whatever has become of the chains.
import ./archive { has_signatures, has_verdict_signatures }
import ./certificate { Certificate, are_well_founded }
import ./circle { Committee, Period }
import ./register { register_is_true }
import ./signing { is_endorsed, quorum_has_an_honest_signer }
import ./simulation { Simulation }
import ./statements { Game }
import ./truth { is_part_of, is_true_handover, is_true_term }

// Colluders really were more than two thirds of the game's committee in the game's period.
spec fn is_captured(run: Simulation, game: Game) -> Bool {
  run.truth.circles.get(game.period) is some(circle)
    and 3 * circle.roster(game.committee).count(member => member < run.scenario.colluders)
      > 2 * circle.roster(game.committee).size
}

// A result is true unless its committee was captured in that very period. What colluders held
// before or afterwards doesn't help them, and a committee that's sound has only true results.
pub proof fn forging_takes_two_thirds_of_that_period(run: Simulation, game: Game) {
  require game.committee < run.scenario.layout.committees

  // A game that has a result was played, and ended so.
  claim if run.archive.ledgers[game.committee].results.get(game) is some(certificate) {
    run.truth.confirms_verdict(certificate.statement) or is_captured(run, game)
  }

  // It ended in no other way.
  claim if run.archive.outcome_of(game) is some(outcome) {
    every played in run.played {
      if played.game == game and played.outcome != outcome { is_captured(run, game) }
    }
  }

  results_are_endorsed_by_real_members(run, game)
  if run.archive.ledgers[game.committee].results.get(game) is some(certificate)
      and run.truth.circles.get(game.period) is some(circle) {
    quorum_has_an_honest_signer(
      circle.roster(game.committee),
      certificate.signers,
      server => server < run.scenario.colluders,
    )
  }
}

// Every result has the signatures of more than two thirds of the servers that the joins put in the
// game's committee in the game's period, and counts nobody else, however many collude. They signed
// in the name of the term that served then, so one in an ended term's name never counts, even if
// its signer still serves.
pub proof fn results_are_endorsed_by_real_members(run: Simulation, game: Game) {
  require game.committee < run.scenario.layout.committees
  claim if run.archive.ledgers[game.committee].results.get(game) is some(certificate) {
    run.truth.circles.get(game.period) is some(circle)
      and certificate.term.committee == game.committee
      and circle.has_term(certificate.term)
      and certificate.statement.game == game
      and certificate.statement.term_start == circle.term_starts[game.committee]
      and has_verdict_signatures(run.archive.heard, certificate)
      and is_endorsed(circle.roster(game.committee), certificate.signers)
      and every signer in certificate.signers { circle.roster(game.committee).has(signer) }
  }

  archive_has_only_true_circles(run)
}

// No server's endorsement counts for two committees in one period.
pub proof fn nobody_endorses_for_two_committees(run: Simulation, a: Game, b: Game) {
  require a.committee < run.scenario.layout.committees, b.committee < run.scenario.layout.committees
  require a.period == b.period, a.committee != b.committee
  claim if run.archive.ledgers[a.committee].results.get(a) is some(first)
      and run.archive.ledgers[b.committee].results.get(b) is some(second) {
    every signer in first.signers { not second.signers.has(signer) }
  }

  results_are_endorsed_by_real_members(run, a)
  results_are_endorsed_by_real_members(run, b)
}

// Every term in a chain is a real one, and so is every handover. Unless it was rescued, more than
// two thirds of the committee's real members in the period before it signed it.
pub proof fn chains_are_real(run: Simulation, committee: Committee) {
  require committee < run.scenario.layout.committees

  spec ledger = run.archive.ledgers[committee]
  claim every term in ledger.terms {
    term.committee == committee and is_true_term(run.truth.circles, term)
  }

  claim every certificate in ledger.handovers {
    is_true_handover(run.truth.circles, certificate.handover())
  }

  claim every certificate in ledger.handovers {
    if certificate is :handed_over(tally) {
      has_signatures(run.archive.heard, certificate)
        and run.truth.circles.get(tally.statement.successor.start - 1) is some(before)
        and is_endorsed(before.roster(committee), tally.signers)
    }
  }

  archive_has_only_true_circles(run)
  prove every i in 0..ledger.terms.size { ledger.terms[i].committee == committee }
  prove every i in 0..ledger.terms.size { is_true_term(run.truth.circles, ledger.terms[i]) }
  prove every i, certificate in ledger.handovers {
    run.truth.circles.get(certificate.handover().successor.start - 1) is some(before)
      and before.roster(committee) == ledger.terms[i].members.value
  } by {
    members_last_through_a_term(run, committee, certificate.handover().successor.start - 1)
  }
}

// A rescue is of a handover that the simulator called. More than two thirds of the servers that the
// joins put in another committee in the call's period signed that very call, nobody else is
// counted, and that committee's own chain has their term.
pub proof fn rescues_are_called_and_real(run: Simulation, committee: Committee) {
  require committee < run.scenario.layout.committees
  claim every certificate in run.archive.ledgers[committee].handovers {
    if certificate is :rescued(tally) {
      call = tally.statement
      stand_in = call.stand_in.committee
      run.calls.has(call)
        and is_true_handover(run.truth.circles, call.handover.value)
        and stand_in != committee
        and has_signatures(run.archive.heard, certificate)
        and run.truth.circles.get(call.period) is some(circle)
        and circle.has_term(call.stand_in.value)
        and is_endorsed(circle.roster(stand_in), tally.signers)
        and run.archive.ledgers[stand_in].terms.has(call.stand_in.value)
        and every signer in tally.signers { circle.roster(stand_in).has(signer) }
    }
  }

  archive_has_only_true_circles(run)
}

// The chains' certificates can be put in one order, in which each comes after those of the term
// that it succeeds and of the term that signed it.
pub proof fn no_rescue_rests_on_itself(run: Simulation) {
  claim are_well_founded(run.archive.accepted)
  claim every certificate: Certificate {
    run.archive.accepted.has(certificate)
      == any ledger in run.archive.ledgers { ledger.handovers.has(certificate) }
  }
}

proof fn archive_has_only_true_circles(run: Simulation) {
  claim is_part_of(run.archive.register.circles, run.truth.circles)

  register_is_true(run.archive.register, run.truth)
}

proof fn members_last_through_a_term(run: Simulation, committee: Committee, period: Period) {
  require committee < run.scenario.layout.committees
  claim if run.truth.circles.get(period) is some(circle) {
    run.truth.circles.get(circle.term_starts[committee]) is some(first)
      and first.roster(committee) == circle.roster(committee)
  }

  if period > 0 { members_last_through_a_term(run, committee, period - 1) }
}
