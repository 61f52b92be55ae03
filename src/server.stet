// The rules that each honest server follows. A server knows only its own state and the messages
// that it's given, which may come late, twice or out of order. It has no clock.
import ./certificate { Certificate }
import ./circle { Circle, Committee, Join, Period, Term }
import ./memory { Memory }
import ./messages { Letter, ServerMessage, publish_handover, publish_rescue }
import ./signing { Key, Signature, Tally }
import ./statements { Call, Game, Handover, Outcome, Verdict }
import ./truth { sits }

// This server's place in the term of `committee` that begins in `start`.
data Seat { committee: Committee, start: Period }

fn Seat.in_term(term: Term) -> Seat { Seat { committee: term.committee, start: term.start } }

// Something to sign for a seat.
type Duty = hand_over(successor: Term) | endorse(Game, Outcome) | rescue(Call)

spec fn Duty.is_true(self, seat: Seat, memory: Memory) -> Bool {
  match self {
    :hand_over(successor) => {
      successor.committee == seat.committee
        and memory.vouches_for_handover(Handover { outgoing_start: seat.start, successor })
    }
    :endorse(game, outcome) => {
      game.committee == seat.committee
        and memory.vouches_for_verdict(Verdict { game, outcome, term_start: seat.start })
    }
    :rescue(call) => seat == Seat.in_term(call.stand_in) and memory.vouches_for_call(call)
  }
}

proof fn duty_stays_true(duty: Duty, seat: Seat, earlier: Memory, later: Memory) {
  about duty.is_true(seat, earlier), duty.is_true(seat, later)
  claim if later.extends(earlier) and duty.is_true(seat, earlier) { duty.is_true(seat, later) }
}

// The handover that a seat is waiting for, and the duties that are put off until it's certified.
type Pause { handover: Tally<Handover>, duties: List<Duty> = [] }

// Only the successor that this server worked out for itself is counted.
fn Pause.before(take successor: Term, take outgoing: Term) -> Pause {
  expected = Handover { outgoing_start: outgoing.start, successor }
  Pause { handover: Tally.new(outgoing, expected) }
}

pub type Server {
  key: Key,
  pub readonly circle: Circle,
  // The term that it belongs to now. Successive pauses share this list of members, which matters in
  // a stalled committee, where they pile up.
  term: Term? = none,
  // Oldest first. Past seats are kept because a game's report can arrive after its period.
  seats: List<Seat> = [],
  pauses: Map<Seat, Pause> = Map(),
  endorsed: Set<Game> = Set(),
  calls: Set<Call> = Set(),
  // The stand-ins' signatures for each paused seat. They may arrive ahead of their call.
  rescues: Map<Seat, Map<Call, Tally<Call>>> = Map(),
  // Messages that can't be understood until the circle has reached that period.
  early: Map<Period, List<ServerMessage>> = Map(),
  pub readonly memory: ProofOnly<Memory>,
}
  // Its circles follow from the joins that it has heard.
  claim @memory.server == @key.server and @memory.follows_joins()
  claim @memory.circles.get(@circle.period) == @circle
  claim every period: Period {
    if @memory.circles.has(period) { period <= @circle.period }
  }

  // A mandate takes more than two thirds of the outgoing members, or of a stand-in that was called.
  claim every certificate in @memory.certificates { @memory.accepts(certificate) }
  claim every call in @calls { @memory.heard.has(:call(call)) }
  claim every _, tallies in @rescues {
    every call, tally in tallies { tally.statement == call and @memory.backs_rescue(tally) }
  }

  // Its seats are where its circles put it, and each is paused until it has a mandate.
  claim if @term is some(term) {
    @circle.has_term(term) and @seats.last() == Seat.in_term(term)
  } else {
    @key.server >= @circle.server_count() and @seats.is_empty()
  }

  claim every seat in @seats {
    seat.start <= @circle.period
      and (@pauses.has(seat) or @memory.has_mandate(seat.committee, seat.start))
  }

  claim every period in 0..=@circle.period {
    if @seats.last_where(held => held.start <= period) is some(seat) {
      sits(@memory.circles, @key.server, period, seat.committee, seat.start)
    }
  }

  // What it has put off is as true as what it acts on at once.
  claim every seat, pause in @pauses {
    @memory.backs(pause.handover) and seat == Seat.in_term(pause.handover.statement.successor)
  }

  claim every seat, pause in @pauses {
    every duty in pause.duties { duty.is_true(seat, @memory) }
  }

  claim every _, waiting in @early {
    every message in waiting { @memory.heard.has(message) }
  }

// A founder needs no handover to hold its first seat.
pub fn Server.founder(take key: Key, take circle: Circle) -> Server {
  require circle.period == 0, key.server < circle.server_count()
  claim identical(result.memory, Memory.new(key.server, circle))

  term = circle.term(circle.committee_of(key.server))
  spec memory = Memory.new(key.server, circle)
  Server { key, circle, seats: [Seat.in_term(term)], term, memory: proof_only(memory) }
}

// A newcomer starts from the circle as it was before its join.
pub fn Server.newcomer(take key: Key, take circle: Circle) -> Server {
  require key.server >= circle.server_count()
  claim identical(result.memory, Memory.new(key.server, circle))

  spec memory = Memory.new(key.server, circle)
  Server { key, circle, memory: proof_only(memory) }
}

pub fn Server.receive(edit self, take message: ServerMessage, edit outbox: List<Letter>) {
  claim @memory.extends(old @memory) and @memory.heard == old @memory.heard + [message]

  // It signs only what's true, and nothing for a term until it has seen the handover certified.
  claim @memory.permits_additions(old outbox, outbox)

  spec heard = @memory.heard + [message]
  @memory = proof_only(Memory { ..@memory, heard })
  var period = @circle.period
  @handle(message, edit outbox)

  // A join releases the messages that waited for its period, and the next join may be among them.
  while period < @circle.period {
    invariant @memory.extends(old @memory) and @memory.heard == heard

    period += 1
    waiting = @early.swap_remove(period) else continue
    for next in take waiting { @handle(next, edit outbox) }
  }
}

fn Server.handle(edit self, take message: ServerMessage, edit outbox: List<Letter>) {
  proved require @memory.heard.has(message)
  claim @memory.extends(old @memory) and @memory.heard == old @memory.heard
  claim @memory.permits_additions(old outbox, outbox)

  needed = match message {
    :join(join) => join.period - 1
    :report(game, _) => game.period
    :call(call) => call.period
    :handover(signature) => signature.statement.successor.start
    :rescue(signature) => signature.statement.period
  }

  if needed > @circle.period {
    @early.get_or_insert(needed, []).push(message)
    return
  }

  match message {
    :join(join) => if join.period > @circle.period { @reshuffle(join, edit outbox) }
    :report(game, outcome) => @judge(game, outcome, edit outbox)
    :call(call) => @answer_call(call, edit outbox)
    :handover(signature) => @count_handover(signature, edit outbox)
    :rescue(signature) => @count_rescue(signature, edit outbox)
  }
}

// Applies the cuckoo rule. If that ends this server's term, it names the successor. It waits for
// the handover to the term that it has joined, which may be of the same committee.
fn Server.reshuffle(edit self, join: Join, edit outbox: List<Letter>) {
  proved require @memory.heard.has(:join(join))
  claim @memory.extends(old @memory) and @memory.heard == old @memory.heard
  claim @memory.permits_additions(old outbox, outbox)

  next = @circle.after(join)
  outgoing = copy @term
  if @key.server < next.server_count() and next.has_new_term(next.committee_of(@key.server)) {
    joined = next.term(next.committee_of(@key.server))
    seat = Seat.in_term(joined)
    @pauses[seat] = Pause.before(joined, term_sharing_members(@circle, joined.committee, outgoing))
    @seats.push(seat)
    @term = joined
  }

  @memory = proof_only(Memory { ..@memory, circles: @memory.circles.with_entry(next.period, next) })
  @circle = next
  prove @memory.extends(old @memory)
  if outgoing is some(ended) and @circle.has_new_term(ended.committee) {
    successor = term_sharing_members(@circle, ended.committee, @term)
    @assign(Seat.in_term(ended), :hand_over(successor), edit outbox)
  }
}

// The committee's term on that circle. If that's the `known` one, it shares its list of members.
fn term_sharing_members(circle: Circle, committee: Committee, known: Term?) -> Term {
  if known is some(term) and term.committee == committee { term } else { circle.term(committee) }
}

fn Server.count_handover(edit self, signature: Signature<Handover>, edit outbox: List<Letter>) {
  proved require @memory.heard.has(:handover(signature))
  claim @memory.extends(old @memory) and @memory.heard == old @memory.heard
  claim @memory.permits_additions(old outbox, outbox)

  seat = Seat.in_term(signature.statement.successor)
  edit pause = @pauses.get(seat) else return
  pause.handover.add(signature)
  if pause.handover.is_certified() {
    @resume(seat, proof_only(:handed_over(pause.handover)), edit outbox)
  }
}

// A call may be to this server as an incoming member, as one of the stand-in, or as both.
fn Server.answer_call(edit self, call: Call, edit outbox: List<Letter>) {
  proved require @memory.heard.has(:call(call)), call.period <= @circle.period
  claim @memory.extends(old @memory) and @memory.heard == old @memory.heard
  claim @memory.permits_additions(old outbox, outbox)

  if @calls.has(call) { return }
  @calls.add(call)
  if @seats.last_where(held => held.start <= call.period) is some(seat)
      and seat == Seat.in_term(call.stand_in) {
    @assign(seat, :rescue(call), edit outbox)
  }

  @resume_if_rescued(call, edit outbox)
}

fn Server.count_rescue(edit self, signature: Signature<Call>, edit outbox: List<Letter>) {
  proved require @memory.heard.has(:rescue(signature))
  claim @memory.extends(old @memory) and @memory.heard == old @memory.heard
  claim @memory.permits_additions(old outbox, outbox)

  call = signature.statement
  seat = Seat.in_term(call.handover.successor)
  if not @pauses.has(seat) { return }
  edit tallies = @rescues.get_or_insert(seat, Map())
  edit tally = tallies.get_or_insert_by(call, () => Tally.new(call.stand_in.value, call))
  tally.add(signature)
  if tally.is_certified() { @resume_if_rescued(call, edit outbox) }
}

// Colluders can sign a call that names themselves, so one counts only if the simulator made it.
fn Server.resume_if_rescued(edit self, call: Call, edit outbox: List<Letter>) {
  claim @memory.extends(old @memory) and @memory.heard == old @memory.heard
  claim @memory.permits_additions(old outbox, outbox)

  seat = Seat.in_term(call.handover.successor)
  pause = @pauses.get(seat) else return
  tallies = @rescues.get(seat) else return
  tally = tallies.get(call) else return
  if @calls.has(call) and tally.is_certified() and call.handover.value == pause.handover.statement {
    @resume(seat, proof_only(:rescued(tally)), edit outbox)
  }
}

// Ends the seat's pause, and does all that was put off.
fn Server.resume(
  edit self,
  seat: Seat,
  certificate: ProofOnly<Certificate>,
  edit outbox: List<Letter>,
) {
  proved require @memory.accepts(certificate),
    seat == Seat.in_term(certificate.handover().successor)
  claim @memory.extends(old @memory) and @memory.heard == old @memory.heard
  claim @memory.permits_additions(old outbox, outbox)

  @memory = proof_only(Memory { ..@memory, certificates: @memory.certificates + [certificate] })
  @rescues.swap_remove(seat)
  pause = @pauses.swap_remove(seat) else panic("only a paused seat resumes")
  for duty in take pause.duties {
    invariant @memory.permits_additions(old outbox, outbox)

    @assign(seat, duty, edit outbox)
  }
}

// Endorses the first outcome that's reported for a game, if this server sat on the game's committee
// in the game's period.
fn Server.judge(edit self, game: Game, outcome: Outcome, edit outbox: List<Letter>) {
  proved require @memory.heard.has(:report(game, outcome)), game.period <= @circle.period
  claim @memory.permits_additions(old outbox, outbox)

  seat = @seats.last_where(held => held.start <= game.period) else return
  if seat.committee != game.committee or @endorsed.has(game) { return }
  @endorsed.add(game)
  @assign(seat, :endorse(game, outcome), edit outbox)
}

// All signing goes through here, so nothing is signed for a seat until its handover is certified.
// That includes the next handover, so one certificate vouches for the whole chain before it.
fn Server.assign(edit self, seat: Seat, take duty: Duty, edit outbox: List<Letter>) {
  proved require duty.is_true(seat, @memory)
  proved require @pauses.has(seat) or @memory.has_mandate(seat.committee, seat.start)
  claim @memory.permits_additions(old outbox, outbox)

  if edit @pauses.get(seat) is some(pause) {
    pause.duties.push(duty)
    return
  }

  match take duty {
    :hand_over(successor) => {
      publish_handover(@key.sign(Handover { outgoing_start: seat.start, successor }), edit outbox)
    }
    :endorse(game, outcome) => {
      verdict = Verdict { game, outcome, term_start: seat.start }
      outbox.push(:to_archive(:verdict(@key.sign(verdict))))
    }
    :rescue(call) => publish_rescue(@key.sign(call), edit outbox)
  }
}
