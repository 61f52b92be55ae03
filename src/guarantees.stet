// What the nodes achieve together, in any run and at any moment of it. None of this runs.
import ./circle { Committee, Period }
import ./ledger { colluders_forge_nothing }
import ./signing { is_endorsed }
import ./simulation { Simulation }
import ./statements { Played }
import ./truth { is_compromised, is_true_term }

// The committee has never been compromised, up to and including `until`.
pub spec fn is_sound_until(run: Simulation, committee: Committee, until: Period) -> Bool {
  every period in 0..=until {
    not is_compromised(run.truth.circles, run.scenario.colluders, committee, period)
  }
}

// Until a committee is compromised, its certified chain has only its true terms, and only true
// verdicts.
pub proof fn sound_committee_has_a_true_ledger(
  run: Simulation,
  committee: Committee,
  until: Period,
) {
  require committee < run.scenario.layout.committees, is_sound_until(run, committee, until)

  spec ledger = run.archive.ledgers[committee]
  claim every term in ledger.terms {
    if term.start <= until {
      term.committee == committee and is_true_term(run.truth.circles, term)
    }
  }

  claim every game, certificate in ledger.results {
    if game.period <= until { run.truth.confirms(certificate.statement) }
  }

  prove every i in 0..ledger.terms.size { ledger.terms[i].committee == committee }
  colluders_forge_nothing(
    ledger,
    until,
    server => server < run.scenario.colluders,
    term => is_true_term(run.truth.circles, term),
    verdict => run.truth.confirms(verdict),
  )
}

// If such a committee's game has a result, that's how the game ended, and more than two thirds of
// the committee's true members in the game's period endorsed it.
pub proof fn sound_committee_records_only_true_results(run: Simulation, played: Played) {
  require run.played.has(played), is_sound_until(run, played.game.committee, played.game.period)

  spec game = played.game
  claim if run.archive.outcome_of(game) is some(outcome) { outcome == played.outcome }
  claim if run.archive.ledgers[game.committee].results.get(game) is some(certificate) {
    run.truth.circles.get(game.period) is some(circle)
      and circle.has_term(certificate.term)
      and certificate.term.committee == game.committee
      and is_endorsed(certificate.term.members, certificate.signers)
  }

  sound_committee_has_a_true_ledger(run, game.committee, game.period)
  members_last_through_a_term(run, game.committee, game.period)
}

proof fn members_last_through_a_term(run: Simulation, committee: Committee, period: Period) {
  require committee < run.scenario.layout.committees
  claim if run.truth.circles.get(period) is some(circle) {
    run.truth.circles.get(circle.term_starts[committee]) is some(first)
      and first.roster(committee) == circle.roster(committee)
  }

  if period > 0 { members_last_through_a_term(run, committee, period - 1) }
}
