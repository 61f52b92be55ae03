// What the report counts of a finished run, which is all but the warm-up. The worst shares aren't
// here, since each `Watch` leaves the warm-up out of its own as the run goes.
import ./guarantees { forging_takes_two_thirds_of_that_period }
import ./simulation { Simulation }
import ./statements { Played }
import ./truth { is_compromised }

pub data Figures { committees: List<CommitteeFigures>, calls: Size, periods_without_stand_in: Size }

pub data CommitteeFigures {
  handovers: Size = 0,
  rescued: Size = 0,  // of those handovers
  genuine: Size = 0,
  forged: Size = 0,
  undecided: Size = 0,
}

// A game counts by when it was played, a handover by when it was due, and a call by when it was
// made. So a call may count though its rescue doesn't.
pub fn Figures.of(run: Simulation) -> Figures {
  first = run.scenario.counted_from()
  var committees = List.filled(run.scenario.layout.committees, CommitteeFigures {})
  for played in run.played {
    if played.game.period < first { continue }
    edit figures = committees[played.game.committee]
    match fate_of(run, played) {
      :genuine => figures.genuine += 1
      :forged => figures.forged += 1
      :undecided => figures.undecided += 1
    }
  }

  for committee, edit figures in committees {
    for certificate in run.archive.ledgers[committee].handovers {
      if certificate.handover().successor.start < first { continue }
      figures.handovers += 1
      if certificate is :rescued(_) { figures.rescued += 1 }
    }
  }

  Figures {
    committees,
    calls: run.calls.count(call => call.period >= first),
    periods_without_stand_in: run.lookout?.all_behind_in.count(period => period >= first) else 0,
  }
}

// How the archive's result compares with the game that was played.
type Fate = genuine | forged | undecided

fn fate_of(run: Simulation, played: Played) -> Fate {
  // No game is counted as forged unless its committee was compromised in that period.
  spec game = played.game
  spec is_safe = run.played.has(played)
    and not is_compromised(run.truth.circles, run.scenario.colluders, game.committee, game.period)
  claim if is_safe { result != :forged }

  prove if is_safe {
    (run.archive.outcome_of(game) else played.outcome) == played.outcome
  } by {
    forging_takes_two_thirds_of_that_period(run, game)
  }

  recorded = run.archive.outcome_of(played.game) else return :undecided
  if recorded == played.outcome { :genuine } else { :forged }
}
