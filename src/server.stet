// The rules that each honest server follows. A server knows only its own state and the messages
// that it's given, which may come late, twice or out of order. It has no clock.
import ./circle { Circle, Committee, Join, Period, Term }
import ./messages { Letter, ServerMessage, publish_handover }
import ./signing { Key, Signature, Tally }
import ./statements { Game, Handover, Outcome, Verdict }

// This server's place in the term of `committee` that begins in `start`.
data Seat { committee: Committee, start: Period }

fn Seat.in_term(term: Term) -> Seat { Seat { committee: term.committee, start: term.start } }

// Something to sign for a seat.
type Duty = hand_over(successor: Term) | endorse(Game, Outcome)

// The handover that a seat is waiting for, and the duties that are put off until it's certified.
type Pause { handover: Tally<Handover>, duties: List<Duty> = [] }

pub type Server {
  key: Key,
  pub readonly circle: Circle,
  // The term that it belongs to now. Successive pauses share this list of members, which matters in
  // a stalled committee, where they pile up.
  term: Term? = none,
  // Oldest first. Past seats are kept because a game's report can arrive after its period.
  seats: List<Seat> = [],
  pauses: Map<Seat, Pause> = Map(),
  endorsed: Set<Game> = Set(),
  // Messages that can't be understood until the circle has reached that period.
  early: Map<Period, List<ServerMessage>> = Map(),
}

// A founder needs no handover to hold its first seat.
pub fn Server.founder(take key: Key, take circle: Circle) -> Server {
  require circle.period == 0, key.server < circle.server_count()

  term = circle.term(circle.committee_of(key.server))
  Server { key, circle, seats: [Seat.in_term(term)], term }
}

// A newcomer starts from the circle as it was before its join.
pub fn Server.newcomer(take key: Key, take circle: Circle) -> Server {
  require key.server >= circle.server_count()

  Server { key, circle }
}

pub fn Server.receive(edit self, take message: ServerMessage, edit outbox: List<Letter>) {
  var period = @circle.period
  @handle(message, edit outbox)

  // A join releases the messages that waited for its period, and the next join may be among them.
  while period < @circle.period {
    period += 1
    waiting = @early.swap_remove(period) else continue
    for next in take waiting { @handle(next, edit outbox) }
  }
}

fn Server.handle(edit self, take message: ServerMessage, edit outbox: List<Letter>) {
  needed = match message {
    :join(join) => join.period - 1
    :report(game, _) => game.period
    :handover(signature) => signature.statement.successor.start
  }

  if needed > @circle.period {
    @early.get_or_insert(needed, []).push(message)
    return
  }

  match message {
    :join(join) => if join.period > @circle.period { @reshuffle(join, edit outbox) }
    :report(game, outcome) => @judge(game, outcome, edit outbox)
    :handover(signature) => @count_handover(signature, edit outbox)
  }
}

// Applies the cuckoo rule. If that ends this server's term, it names the successor, and then waits
// for the handover to the term that it has joined, which may be of the same committee.
fn Server.reshuffle(edit self, join: Join, edit outbox: List<Letter>) {
  next = @circle.after(join)
  destination = if @key.server < next.server_count() {
    next.committee_of(@key.server)
  } else {
    none
  }

  current = copy @term
  if current is some(outgoing) and next.has_new_term(outgoing.committee) {
    successor = next.term(outgoing.committee)
    @assign(Seat.in_term(outgoing), :hand_over(successor), edit outbox)
    if destination == outgoing.committee { @await_handover(outgoing, successor) }
  }

  if destination is some(committee) and current?.committee != committee {
    @await_handover(@circle.term(committee), next.term(committee))
  }

  @circle = next
}

// Only the successor that this server worked out for itself is counted.
fn Server.await_handover(edit self, take outgoing: Term, take successor: Term) {
  seat = Seat.in_term(successor)
  @term = successor
  expected = Handover { outgoing_start: outgoing.start, successor }
  @seats.push(seat)
  @pauses[seat] = Pause { handover: Tally.new(outgoing, expected) }
}

fn Server.count_handover(edit self, signature: Signature<Handover>, edit outbox: List<Letter>) {
  seat = Seat.in_term(signature.statement.successor)
  edit pause = @pauses.get(seat) else return
  pause.handover.add(signature)
  if not pause.handover.is_certified() { return }

  duties = replace(edit pause.duties, [])
  @pauses.swap_remove(seat)
  for duty in take duties { @assign(seat, duty, edit outbox) }
}

// Endorses the first outcome that's reported for a game, if this server sat on the game's committee
// in the game's period.
fn Server.judge(edit self, game: Game, outcome: Outcome, edit outbox: List<Letter>) {
  seat = @seats.last_where(held => held.start <= game.period) else return
  if seat.committee != game.committee or @endorsed.has(game) { return }
  @endorsed.add(game)
  @assign(seat, :endorse(game, outcome), edit outbox)
}

// All signing goes through here, so nothing is signed for a seat until its handover is certified.
// That includes the next handover, so one certificate vouches for the whole chain before it.
fn Server.assign(edit self, seat: Seat, take duty: Duty, edit outbox: List<Letter>) {
  if edit @pauses.get(seat) is some(pause) {
    pause.duties.push(duty)
    return
  }

  match take duty {
    :hand_over(successor) => {
      publish_handover(@key.sign(Handover { outgoing_start: seat.start, successor }), edit outbox)
    }
    :endorse(game, outcome) => {
      verdict = Verdict { game, outcome, term_start: seat.start }
      outbox.push(:to_archive(:verdict(@key.sign(verdict))))
    }
  }
}
