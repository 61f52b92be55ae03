// The colluders, who act as one. They see the whole circle and each game at once, and hold each
// other's keys, but they can't sign for an honest server or foresee the shared randomness.
import ./circle { Circle, Committee, ServerId, Term }
import ./messages { Letter, publish_handover }
import ./shares { Share }
import ./signing { Key, is_quorum }
import ./statements { Game, Handover, Outcome, Verdict }

pub type Tactic =
  | lie    // Endorse false results, but sign true handovers, so as to go on gaining seats.
  | stall  // Sign nothing.
  | usurp  // Lie, and also try to hand each committee over to its colluders alone.

pub type Coalition {
  tactic: Tactic,
  keys: List<Key>,
  // The committees that they've handed to themselves, as a quorum of each. The archive refuses that
  // unless their list is the true one, and they sign none of those committees' later handovers.
  usurped: Set<Committee> = Set(),
}
  claim every server, key in @keys { key.server == server }

pub spec fn Coalition.size(self) -> Int { @keys.size }

// Each letter that has been added to the outbox is a colluder's own signature.
pub spec fn Coalition.signed_additions(self, before: [Letter], outbox: [Letter]) -> Bool {
  every letter in outbox {
    before.has(letter) or (letter.signer() is some(signer) and signer < @size())
  }
}

// The colluders are servers 0, 1, 2 and so on, and `keys` has their keys in that order.
pub fn Coalition.new(tactic: Tactic, take keys: List<Key>) -> Coalition {
  proved require every server, key in keys { key.server == server }
  claim result.size() == keys.size

  Coalition { tactic, keys }
}

pub fn Coalition.has(self, server: ServerId) -> Bool { server < @keys.size }

// They give up a seat where they're weakest, which gathers them where they're strongest. `shares`
// has their share of each committee.
pub fn Coalition.next_to_rejoin(self, circle: Circle, shares: [Share]) -> ServerId {
  require 0 < @keys.size <= circle.server_count(), shares.size == circle.layout.committees
  claim @has(result)

  // No colluder sits where their share is smaller.
  claim every colluder in 0..@keys.size {
    chosen = shares[circle.committee_of(result)]
    other = shares[circle.committee_of(colluder)]
    chosen.dishonest * max(other.members, 1) <= other.dishonest * max(chosen.members, 1)
  }

  var weakest = 0
  for server in 1..@keys.size {
    if shares[circle.committee_of(weakest)].exceeds(shares[circle.committee_of(server)]) {
      weakest = server
    }
  }

  weakest
}

// Answers each handover that the join between these two circles makes due.
pub fn Coalition.answer_join(edit self, before: Circle, after: Circle, edit outbox: List<Letter>) {
  claim @size() == (old self).size()
  claim @signed_additions(old outbox, outbox)

  for committee in 0..after.layout.committees {
    if after.has_new_term(committee) {
      @answer_handover(before.term(committee), after.term(committee), edit outbox)
    }
  }
}

fn Coalition.answer_handover(
  edit self,
  outgoing: Term,
  successor: Term,
  edit outbox: List<Letter>,
) {
  claim @size() == (old self).size()
  claim @signed_additions(old outbox, outbox)

  match @tactic {
    :lie => @sign_handover(outgoing, successor, edit outbox)
    :stall => {}
    :usurp => @try_to_usurp(outgoing, successor, edit outbox)
  }
}

// Until they're a quorum by themselves, they sign both successors, which keeps the committee going.
fn Coalition.try_to_usurp(edit self, outgoing: Term, successor: Term, edit outbox: List<Letter>) {
  if @usurped.has(outgoing.committee) { return }
  colluders = outgoing.members.filter(member => @has(member))
  @sign_handover(outgoing, Term { ..successor, members: Frozen.of(colluders) }, edit outbox)
  if is_quorum(colluders.size, outgoing.members.size) {
    @usurped.add(outgoing.committee)
  } else {
    @sign_handover(outgoing, successor, edit outbox)
  }
}

fn Coalition.sign_handover(self, outgoing: Term, successor: Term, edit outbox: List<Letter>) {
  claim @signed_additions(old outbox, outbox)

  handover = Handover { outgoing_start: outgoing.start, successor }
  for member in outgoing.members {
    if @has(member) { publish_handover(@keys[member].sign(handover), edit outbox) }
  }
}

// Liars all endorse the same false result, whether or not they're on the game's committee.
pub fn Coalition.answer_game(
  self,
  circle: Circle,
  game: Game,
  outcome: Outcome,
  edit outbox: List<Letter>,
) {
  claim @signed_additions(old outbox, outbox)

  if @tactic == :stall { return }
  term_start = circle.term_starts[game.committee]
  verdict = Verdict { game, outcome: falsified(outcome), term_start }
  for key in @keys { outbox.push(:to_archive(:verdict(key.sign(verdict)))) }
}

table falsified(outcome: Outcome) -> Outcome {
  :white_won           => :black_won
  :black_won or :drawn => :white_won
}
