// Words the details of a simulation: what happened in each period, and the evidence for one game.
import ./certificate { Certificate }
import ./circle { Circle, Join, Term }
import ./signing { Tally }
import ./simulation { Simulation }
import ./statements { Call, Played }

// A line for each join, call and game, in order.
pub fn log(run: Simulation) -> Text {
  var text = "period 0: the founding\n", circle = run.founding
  for period in 0..=run.joins.size {
    if period > 0 {
      next = circle.after(run.joins[period - 1])
      text.add("period {period}: {describe_join(run, run.joins[period - 1], circle, next)}\n")
      circle = next
    }

    for call in run.calls_in(period) { text.add("  {describe_call(call)}\n") }
    for played in run.played_in(period) { text.add("  {describe_game(run, played)}\n") }
  }

  text
}

fn describe_join(run: Simulation, join: Join, before: Circle, after: Circle) -> Text {
  who = if run.coalition.has(join.server) { "colluder" } else { "newcomer" }
  var displaced = 0, changed = List<Size>()
  for server, position in before.positions {
    if server != join.server and position != after.positions[server] { displaced += 1 }
  }

  for committee in 0..after.layout.committees {
    if after.has_new_term(committee) { changed.push(committee) }
  }

  "{who} {join.server} lands in committee {after.committee_of(join.server)} "
    + "and displaces {displaced}; handovers due: {listed(changed)}"
}

fn describe_call(call: Call) -> Text {
  successor = call.handover.successor
  "committee {successor.committee} lacks its handover of period {successor.start}, "
    + "and calls on committee {call.stand_in.committee}"
}

fn describe_game(run: Simulation, played: Played) -> Text {
  game = played.game
  opening = "game {game.number} ended {played.outcome.score}, and committee {game.committee}"
  certificate =
    run.archive.ledgers[game.committee].results.get(game) else return "{opening} left it undecided"
  recorded = certificate.statement.outcome
  action = if recorded == played.outcome { "certified it" } else { "FORGED {recorded.score}" }
  "{opening} {action}, by {votes(certificate)}"
}

// Follows the archive's certificates from the founders to the term that serves in the game's
// period.
pub fn trace(run: Simulation, played: Played) -> Text {
  game = played.game
  ledger = run.archive.ledgers[game.committee]
  var text =
    "period 0: committee {game.committee} is founded by {listed(ledger.terms[0].members)}\n"
  for at, certificate in ledger.handovers[..ledger.find_term(game.period)] {
    outgoing = ledger.terms[at]
    successor = ledger.terms[at + 1]
    text.add("period {successor.start}: {describe_certificate(certificate)}; ")
    text.add("in: {only_in(successor, outgoing)}; out: {only_in(outgoing, successor)}\n")
  }

  text.add("period {game.period}: {describe_game(run, played)}\n")
  if ledger.results.get(game) is some(certificate) {
    text.add("endorsers: {listed(certificate.signers.sorted())}\n")
  }

  text
}

fn describe_certificate(certificate: Certificate) -> Text {
  match certificate {
    :handed_over(tally) => "handed over by {votes(tally)}"
    :rescued(tally) => {
      "rescued in period {tally.statement.period} by committee {tally.term.committee}, "
        + "by {votes(tally)}"
    }
  }
}

fn votes<T>(certificate: Tally<T>) -> Text {
  "{certificate.signers.size} of {certificate.term.members.size}"
}

fn only_in(term: Term, other: Term) -> Text {
  listed(term.members.filter(member => not other.members.has(member)))
}

fn listed(numbers: [Size]) -> Text {
  if numbers.is_empty() { "none" } else { numbers.map(number => "{number}").join(" ") }
}
