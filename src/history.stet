// Words the details of a simulation: what happened in each period, and the evidence for one game.
import ./certificate { Certificate }
import ./circle { Circle, Committee, Join, Period, Term }
import ./ledger { Ledger }
import ./signing { Tally }
import ./simulation { Simulation }
import ./statements { Call, Game, Played }

// A line for each join, call and game after the warm-up, in order.
pub fn log(run: Simulation) -> Text {
  first = run.scenario.counted_from()
  var text = "", circle = run.founding

  // A join is described against the circle before it, so the warm-up's are replayed.
  for period in 1..first { circle = circle.after(run.joins[period - 1]) }
  for period in first..=run.joins.size {
    if period == 0 {
      text.add("period 0: the founding\n")
    } else {
      next = circle.after(run.joins[period - 1])
      text.add("period {period}: {describe_join(run, run.joins[period - 1], circle, next)}\n")
      circle = next
    }

    for call in run.calls_in(period) { text.add("  {describe_call(call)}\n") }
    for played in run.played_in(period) { text.add("  {describe_game(run, played)}\n") }
  }

  text
}

fn describe_join(run: Simulation, join: Join, before: Circle, after: Circle) -> Text {
  who = if run.coalition.has(join.server) { "colluder" } else { "newcomer" }
  var displaced = 0, changed = List<Size>()
  for server, position in before.positions {
    if server != join.server and position != after.positions[server] { displaced += 1 }
  }

  for committee in 0..after.layout.committees {
    if after.has_new_term(committee) { changed.push(committee) }
  }

  "{who} {join.server} lands in committee {after.committee_of(join.server)} "
    + "and displaces {displaced}; handovers due: {listed(changed)}"
}

fn describe_call(call: Call) -> Text {
  successor = call.handover.successor
  "committee {successor.committee} lacks its handover of period {successor.start}, "
    + "and calls on committee {call.stand_in.committee}"
}

fn describe_game(run: Simulation, played: Played) -> Text {
  game = played.game
  opening = "game {game.number} ended {played.outcome.score}, and committee {game.committee}"
  certificate =
    run.archive.ledgers[game.committee].results.get(game) else return "{opening} left it undecided"
  recorded = certificate.statement.outcome
  action = if recorded == played.outcome { "certified it" } else { "FORGED {recorded.score}" }
  "{opening} {action}, by {votes(certificate)}"
}

// Follows the archive's certificates from the founders to the term that serves in the game's
// period. Before that come the other committees' chains on which it rests.
pub fn trace(run: Simulation, played: Played) -> Text {
  game = played.game
  ledgers = run.archive.ledgers
  ledger = ledgers[game.committee]
  var text = ""
  for committee, relied_on in last_terms_relied_on(ledgers, game) {
    if relied_on is some(last) and committee != game.committee {
      text.add(describe_chain(ledgers[committee], last))
    }
  }

  text.add(describe_chain(ledger, ledger.term_position(game.period)))
  text.add("period {game.period}: {describe_game(run, played)}\n")
  if ledger.results.get(game) is some(certificate) {
    text.add("endorsers: {listed(certificate.signers.sorted())}\n")
  }

  text
}

// For each chain that the game rests on, directly or through rescues, the position of the last term
// that it needs.
fn last_terms_relied_on(ledgers: [Ledger], game: Game) -> List<Size?> {
  var lasts: List<Size?> = List.filled(ledgers.size, none)
  var needed: List<(Committee, Period)> = [(game.committee, game.period)]
  while needed.pop() is some((committee, period)) {
    seen = lasts[committee] else 0
    last = max(seen, ledgers[committee].term_position(period))
    lasts[committee] = last
    for certificate in ledgers[committee].handovers[seen..last] {
      if certificate is :rescued(tally) { needed.push((tally.term.committee, tally.term.start)) }
    }
  }

  lasts
}

// From the founders to the term at position `last`.
fn describe_chain(ledger: Ledger, last: Size) -> Text {
  founders = ledger.terms[0]
  var text = "period 0: committee {founders.committee} is founded by {listed(founders.members)}\n"
  for at, certificate in ledger.handovers[..last] {
    outgoing = ledger.terms[at]
    successor = ledger.terms[at + 1]
    text.add("period {successor.start}: {describe_certificate(certificate)}; ")
    text.add("in: {only_in(successor, outgoing)}; out: {only_in(outgoing, successor)}\n")
  }

  text
}

fn describe_certificate(certificate: Certificate) -> Text {
  match certificate {
    :handed_over(tally) => "handed over by {votes(tally)}"
    :rescued(tally) => {
      "rescued in period {tally.statement.period} by committee {tally.term.committee}, "
        + "by {votes(tally)}"
    }
  }
}

fn votes<T>(certificate: Tally<T>) -> Text {
  "{certificate.signers.size} of {certificate.term.members.size}"
}

fn only_in(term: Term, other: Term) -> Text {
  listed(term.members.filter(member => not other.members.has(member)))
}

fn listed(numbers: [Size]) -> Text {
  if numbers.is_empty() { "none" } else { numbers.map(number => "{number}").join(" ") }
}
