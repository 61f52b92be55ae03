// Replays the joins, games and calls of whole runs on fresh nodes, with a worse network and worse
// colluders than the simulator has. Any letter may come next, and colluders sign whatever they
// like. Each signature of an honest server is checked as it's sent, against what that server had
// been given.
import random
import ./archive { Archive }
import ./circle { Committee, Layout, Period, Rule, ServerId, Term }
import ./helpers
import ./messages {
  ArchiveMessage, Letter, ServerMessage, publish_call, publish_handover, publish_rescue,
}
import ./model { Story, is_over_two_thirds, rescue_scenario, small_scenario }
import ./server { Server }
import ./signing { Key }
import ./simulation { Scenario, Simulation }
import ./statements { Call, Handover, Outcome, Played, Verdict }

// The term that really serves in `period`, whether or not it was ever certified.
fn true_term(stories: [Story], committee: Committee, period: Period) -> Term {
  rosters = stories[committee].rosters
  var start = period
  while start > 0 and rosters[start - 1] == rosters[start] { start -= 1 }
  Term { committee, start, members: Frozen.of(rosters[period]) }
}

fn true_terms(stories: [Story], committee: Committee) -> List<Term> {
  periods = stories[committee].rosters.size
  var terms = List.filled_by(periods, period => true_term(stories, committee, period))
  terms.dedup()
  terms
}

fn true_handover(stories: [Story], successor: Term) -> Handover {
  outgoing = true_term(stories, successor.committee, successor.start - 1)
  Handover { outgoing_start: outgoing.start, successor }
}

type Referee {
  stories: List<Story>,
  played: List<Played>,
  // Whose signatures on each handover a server has been given.
  given: Map<(ServerId, Handover), Set<ServerId>> = Map(),
  // The calls that each server has been given, and whose signatures on each.
  calls: Map<ServerId, Set<Call>> = Map(),
  given_on_calls: Map<(ServerId, Call), Set<ServerId>> = Map(),
  signed: List<Letter> = [],
}

fn Referee.note_delivery(edit self, server: ServerId, message: ServerMessage) {
  if message is :handover(signature) {
    @given.get_or_insert((server, signature.statement), Set()).add(signature.signer)
  } else if message is :rescue(signature) {
    @given_on_calls.get_or_insert((server, signature.statement), Set()).add(signature.signer)
  } else if message is :call(call) {
    @calls.get_or_insert(server, Set()).add(call)
  }
}

// The server has been given a certificate of the handover to the term, of either kind.
fn Referee.has_mandate(self, server: ServerId, term: Term) -> Bool {
  if term.start == 0 { return true }
  handover = true_handover(@stories, term)
  outgoing = true_term(@stories, term.committee, term.start - 1)
  if has_quorum(outgoing, @given.get((server, handover))) { return true }
  @calls.get(server) is some(calls) and calls.any(call => {
    call.handover.value == handover
      and has_quorum(call.stand_in, @given_on_calls.get((server, call)))
  })
}

fn Referee.check_mandate(self, server: ServerId, term: Term) {
  expect term.members.has(server) and @has_mandate(server, term)
}

fn Referee.check_letter(edit self, server: ServerId, letter: Letter) {
  match letter {
    :to_server(_, :handover(signature)) | :to_archive(:handover(signature)) => {
      successor = signature.statement.successor
      expect signature.signer == server
      expect successor == true_term(@stories, successor.committee, successor.start)
      expect signature.statement == true_handover(@stories, successor)
      @check_mandate(server, true_term(@stories, successor.committee, successor.start - 1))
    }
    :to_archive(:verdict(signature)) => {
      Verdict { game, outcome, term_start } = signature.statement
      term = true_term(@stories, game.committee, game.period)
      expect signature.signer == server
      expect @played.has(Played { game, outcome }) and term_start == term.start
      @check_mandate(server, term)
    }
    :to_server(_, :rescue(signature)) | :to_archive(:rescue(signature)) => {
      call = signature.statement
      expect signature.signer == server and @calls[server].has(call)
      @check_mandate(server, true_term(@stories, call.stand_in.committee, call.period))
    }
    :to_server(_, :call(_)) | :to_archive(:call(_)) => panic("a server made a call")
    :to_server(_, :join(_)) | :to_archive(:join(_)) | :to_server(_, :report(_, _)) => {
      panic("a server posed as the world")
    }
  }

  // The archive gets a copy of each signature, so this finds one that's made twice.
  if letter is :to_archive(_) {
    expect not @signed.has(letter)
    @signed.push(letter)
  }
}

// Every server hears of every game, so it has to know for itself which are its own.
fn announcements(run: Simulation) -> List<Letter> {
  var letters = run.joins.map(join => Letter.to_archive(:join(join)))
  for id in 0..run.circle.server_count() {
    for join in run.joins { letters.push(:to_server(id, :join(join))) }
    for played in run.played {
      letters.push(:to_server(id, :report(played.game, played.outcome)))
    }
  }

  letters
}

// For each period and game, all the colluders sign one statement, any part of which may be false.
fn mischief(run: Simulation, stories: [Story], edit rng: random.Rng) -> List<Letter> {
  keys = List.filled_by(run.scenario.colluders, id => Key.issue(id))
  var letters = List<Letter>()
  for period in 1..=run.joins.size {
    committee = rng.below(stories.size)
    members = stories[committee].rosters[period]
    variants: List<List<ServerId>> = [
      members,
      members.filter(id => id < keys.size),
      members + [0, 0, 0],
      [],
    ]
    handover = Handover {
      outgoing_start: true_term(stories, committee, period - 1).start / rng.between(1, 2),
      successor: Term { committee, start: period, members: Frozen.of(variants[rng.below(4)]) },
    }

    for key in keys { publish_handover(key.sign(handover), edit letters) }
  }

  for played in run.played {
    game = played.game
    term = true_term(stories, game.committee, game.period / rng.between(1, 2))
    verdict = Verdict { game, outcome: Outcome.all[rng.below(3)], term_start: term.start }
    for key in keys { letters.push(:to_archive(:verdict(key.sign(verdict)))) }
  }

  letters
}

// In each period, they try to take over each committee, in the name of any term that it has had or
// that they've made up. They may sign the true handover too, or date it wrongly.
fn takeovers(run: Simulation, stories: [Story], edit rng: random.Rng) -> List<Letter> {
  keys = List.filled_by(run.scenario.colluders, id => Key.issue(id))
  var letters = List<Letter>()
  for committee, story in stories {
    var starts: List<Period> = [0]
    for period in 0..=run.joins.size + 1 {
      members = story.rosters[min(period, run.joins.size)]
      for chosen in [members, members.filter(id => id < keys.size)] {
        if rng.below(4) == 0 { continue }
        outgoing_start = starts[rng.below(starts.size)]
        successor = Term { committee, start: period, members: Frozen.of(chosen) }
        for key in keys {
          letters.push(:to_archive(:handover(key.sign(Handover { outgoing_start, successor }))))
        }
      }

      starts.push(period)
    }
  }

  // They endorse each game in the name of several terms.
  for played in run.played {
    for term_start in [0, rng.between(0, played.game.period), played.game.period + 1] {
      verdict = Verdict { game: played.game, outcome: Outcome.all[rng.below(3)], term_start }
      for key in keys { letters.push(:to_archive(:verdict(key.sign(verdict)))) }
    }
  }

  letters
}

// Most true handovers get the colluders' signatures, so that a compromised committee goes on.
fn cooperation(run: Simulation, stories: [Story], edit rng: random.Rng) -> List<Letter> {
  var letters = List<Letter>()
  for committee in 0..stories.size {
    for successor in true_terms(stories, committee)[1..] {
      if rng.below(8) == 0 { continue }
      for id in 0..run.scenario.colluders {
        publish_handover(Key.issue(id).sign(true_handover(stories, successor)), edit letters)
      }
    }
  }

  letters
}

// Calls for real handovers, on any other committee and with no regard to who's behind. They often
// have two committees call on each other.
fn reckless_calls(stories: [Story], edit rng: random.Rng) -> List<Call> {
  var calls = List<Call>()
  if stories.size == 1 { return calls }
  for committee, story in stories {
    for successor in true_terms(stories, committee)[1..] {
      period = min(successor.start + rng.below(4), story.rosters.size - 1)
      stand_in =
        true_term(stories, (committee + rng.between(1, stories.size - 1)) % stories.size, period)
      calls.push(helpers.call(period, true_handover(stories, successor), stand_in))
    }
  }

  calls
}

fn call_letters(calls: [Call]) -> List<Letter> {
  var letters = List<Letter>()
  for call in calls { publish_call(call, edit letters) }
  letters
}

// For each call, all the colluders may sign it, and they sign one that differs from it.
fn false_rescues(run: Simulation, calls: [Call], edit rng: random.Rng) -> List<Letter> {
  colluders = List.filled_by(run.scenario.colluders, id => ServerId(id))
  var letters = List<Letter>()
  for call in calls {
    takeover = Term { ..call.handover.successor, members: Frozen.of(colluders) }
    variants = [
      Call { ..call, period: call.period + 1 },
      Call {
        ..call,
        stand_in: Frozen.of(Term { ..call.stand_in.value, members: Frozen.of(colluders) }),
      },
      Call { ..call, stand_in: Frozen.of(run.founding.term(call.stand_in.committee)) },
      Call { ..call, handover: Frozen.of(Handover { ..call.handover.value, successor: takeover }) },
    ]
    var chosen: List<Call> = [variants[rng.below(4)]]
    if rng.below(2) == 0 { chosen.push(call) }
    for statement in chosen {
      for id in colluders { publish_rescue(Key.issue(id).sign(statement), edit letters) }
    }
  }

  letters
}

fn honest_servers(run: Simulation) -> Map<ServerId, Server> {
  var servers = Map<ServerId, Server>(), circle = run.founding
  for id in run.scenario.colluders..circle.server_count() {
    servers[id] = Server.founder(Key.issue(id), circle)
  }

  for join in run.joins {
    if join.server == circle.server_count() {
      servers[join.server] = Server.newcomer(Key.issue(join.server), circle)
    }

    circle = circle.after(join)
  }

  servers
}

// The archive at the end of a replay, and who had sent it a signature on each statement.
data Ending {
  archive: Archive,
  handovers: Map<Handover, Set<ServerId>> = Map(),
  rescues: Map<Call, Set<ServerId>> = Map(),
  verdicts: Map<Verdict, Set<ServerId>> = Map(),
}

fn Ending.deliver(edit self, message: ArchiveMessage) {
  if message is :handover(signed) {
    @handovers.get_or_insert(signed.statement, Set()).add(signed.signer)
  } else if message is :rescue(signed) {
    @rescues.get_or_insert(signed.statement, Set()).add(signed.signer)
  } else if message is :verdict(signed) {
    @verdicts.get_or_insert(signed.statement, Set()).add(signed.signer)
  }

  @archive.receive(message)

  // At no moment does a rescue rest on a term that's missing from the stand-in's chain.
  for ledger in @archive.ledgers {
    for certificate in ledger.handovers {
      if certificate is :rescued(tally) {
        expect @archive.ledgers[tally.term.committee].terms.has(tally.term)
      }
    }
  }
}

fn has_quorum(term: Term, signers: read Set<ServerId>?) -> Bool {
  signers is some(ids)
    and is_over_two_thirds(term.members.count(member => ids.has(member)), term.members.size)
}

// Delivers the announcements, the other letters and all that they lead to, in a random order.
fn replay(run: Simulation, stories: [Story], others: [Letter], edit rng: random.Rng) -> Ending {
  var servers = honest_servers(run)
  var ending = Ending { archive: Archive.new(run.founding) }
  var referee = Referee { stories, played: run.played }
  var pending = announcements(run) + others
  while not pending.is_empty() {
    letter = pending.swap_remove(rng.below(pending.size))
    if rng.below(10) == 0 { pending.push(letter) }
    match letter {
      :to_archive(message) => ending.deliver(message)
      :to_server(id, message) => if edit servers.get(id) is some(server) {
        var outbox = List<Letter>()
        referee.note_delivery(id, message)
        server.receive(message, edit outbox)
        for sent in outbox { referee.check_letter(id, sent) }
        pending.append(outbox)
      }
    }
  }

  // Each honest member of a stand-in has signed the call, if it ever could.
  for server, calls in referee.calls {
    for call in calls {
      if call.stand_in.members.has(server) and referee.has_mandate(server, call.stand_in) {
        expect ending.rescues[call].has(server)
      }
    }
  }

  ending
}

test "servers sign only what's true and certified, and a sound committee decides every game" (
  seed: u64,
  rule: Rule,
) {
  run = simulation.run(small_scenario(seed, rule, :stall))
  stories = model.stories(run)
  var rng = random.stream(seed, 3)
  lies = mischief(run, stories, edit rng)
  archive = replay(run, stories, lies, edit rng).archive
  for played in run.played {
    compromised_in = stories[played.game.committee].compromised_in
    if compromised_in is some(period) and period <= played.game.period { continue }
    expect archive.outcome_of(played.game) == played.outcome
  }
}

test "however many collude, the archive accepts just what the real members signed" (
  seed: u64,
  rule: Rule,
) {
  var rng = random.stream(seed, 3), scenario = small_scenario(seed, rule, :stall)
  scenario.colluders = rng.between(1, scenario.founders)
  run = simulation.run(scenario)
  stories = model.stories(run)
  lies = mischief(run, stories, edit rng)
    + takeovers(run, stories, edit rng)
    + cooperation(run, stories, edit rng)
  ending = replay(run, stories, lies, edit rng)

  // Each chain is the real terms, as far as the first handover that lacks a quorum.
  for committee, ledger in ending.archive.ledgers {
    terms = true_terms(stories, committee)
    var size = 1
    while size < terms.size
        and has_quorum(terms[size - 1], ending.handovers.get(true_handover(stories, terms[size]))) {
      size += 1
    }

    expect ledger.terms == terms[..size]
  }

  check_results(run, stories, ending)
}

// A game is decided if the chain has reached its real term, and that term endorsed an outcome.
fn check_results(run: Simulation, stories: [Story], ending: Ending) {
  for Played { game, .. } in run.played {
    term = true_term(stories, game.committee, game.period)
    endorsed = Outcome.all.filter(outcome => {
      ending.archive.ledgers[game.committee].terms.has(term)
        and has_quorum(term, ending.verdicts.get(Verdict { game, outcome, term_start: term.start }))
    })

    if ending.archive.outcome_of(game) is some(outcome) {
      expect endorsed.has(outcome)
    } else {
      expect endorsed.is_empty()
    }
  }
}

// The chains grow from the founders one handover at a time, so no rescue can rest on itself.
fn expected_chains(stories: [Story], calls: [Call], ending: Ending) -> List<List<Term>> {
  var chains: List<List<Term>> =
    List.filled_by(stories.size, committee => [true_term(stories, committee, 0)])
  var has_grown = true
  while has_grown {
    has_grown = false
    for committee in 0..stories.size {
      terms = true_terms(stories, committee)
      size = chains[committee].size
      if size == terms.size { continue }
      handover = true_handover(stories, terms[size])
      is_rescued = calls.any(call => {
        stand_in = true_term(stories, call.stand_in.committee, call.period)
        call.handover.value == handover
          and chains[stand_in.committee].has(stand_in)
          and has_quorum(stand_in, ending.rescues.get(call))
      })

      if is_rescued or has_quorum(terms[size - 1], ending.handovers.get(handover)) {
        chains[committee].push(terms[size])
        has_grown = true
      }
    }
  }

  chains
}

test "however many collude, the archive accepts just the called rescues that have a basis" (
  seed: u64,
  rule: Rule,
) {
  var rng = random.stream(seed, 3), scenario = rescue_scenario(seed, rule, :stall)
  scenario.colluders = rng.between(1, scenario.founders)
  run = simulation.run(scenario)
  stories = model.stories(run)
  calls = run.calls + reckless_calls(stories, edit rng)
  var lies = mischief(run, stories, edit rng) + false_rescues(run, calls, edit rng)
  if rng.below(2) == 0 { lies += cooperation(run, stories, edit rng) }
  ending = replay(run, stories, call_letters(calls) + lies, edit rng)

  expect ending.archive.ledgers.map(ledger => copy ledger.terms)
    == expected_chains(stories, calls, ending)
  check_results(run, stories, ending)
}

test "in any order, no calls cost a game its true result" (seed: u64, rule: Rule) {
  var rng = random.stream(seed, 3)
  run = simulation.run(rescue_scenario(seed, rule, :stall))
  stories = model.stories(run)
  calls = run.calls + reckless_calls(stories, edit rng)
  lies = cooperation(run, stories, edit rng) + false_rescues(run, calls, edit rng)
  plain = replay(run, stories, lies, edit rng).archive
  alarmed = replay(run, stories, call_letters(calls) + lies, edit rng).archive
  for Played { game, outcome } in run.played {
    if plain.outcome_of(game) == outcome { expect alarmed.outcome_of(game) == outcome }
  }
}

// Three of four founders collude, and a newcomer joins in each of nine periods.
test "founders who sign no handover can't go on deciding games after their term" (seed: u64) {
  run = simulation.run(Scenario {
    ..small_scenario(1, :cuckoo, :stall),
    layout: Layout { committees: 1, regions_per_committee: 16, rule: :cuckoo },
    founders: 4,
    colluders: 3,
    rejoins: 0,
    newcomers: 9,
    games_per_period: 1,
  })

  var lies = List<Letter>(), rng = random.new(seed)
  for played in run.played {
    verdict = Verdict { game: played.game, outcome: :black_won, term_start: 0 }
    for id in 0..3 {
      lies.push(:to_archive(:verdict(Key.issue(id).sign(verdict))))
    }
  }

  archive = replay(run, model.stories(run), lies, edit rng).archive
  expect archive.outcome_of(run.played[0].game) == :black_won
  for played in run.played[1..] { expect archive.outcome_of(played.game) is none }
}
