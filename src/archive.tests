import random
import ./circle { Join, Layout, ServerId, Term }
import ./helpers { call, first, game_in, handover, second, term, third, verdict }
import ./signing { Key }

// Committee 0 is founded by servers 0 to 3, each in a region of its own, and committee 1 by 4 to 6.
fn founding() -> Circle {
  layout = Layout { committees: 2, regions_per_committee: 4, rule: :cuckoo }
  Circle.new(layout, List.filled_by(7, server => u32(server << 29)))
}

// The joins of periods 1 to 9, with seeds that give committee 0 the helpers' three terms.
fn joins() -> List<ArchiveMessage> {
  var circle = founding(), messages = List<ArchiveMessage>()
  for period in 1..=9 {
    (server, wanted) = match period {
      1..=4 => (6, first())
      5 => (4, second())
      6..=8 => (6, second())
      else => (5, third())
    }

    var join = Join { period, server, seed: 0 }
    while circle.after(join).term(0) != wanted { join.seed += 1 }
    circle = circle.after(join)
    messages.push(:join(join))
  }

  messages
}

fn handover_votes(signers: [ServerId], statement: Handover) -> List<ArchiveMessage> {
  signers.map(signer => ArchiveMessage.handover(Key.issue(signer).sign(statement)))
}

fn verdict_votes(signers: [ServerId], statement: Verdict) -> List<ArchiveMessage> {
  signers.map(signer => ArchiveMessage.verdict(Key.issue(signer).sign(statement)))
}

fn archive_given(messages: [ArchiveMessage]) -> Archive {
  var archive = Archive.new(founding())
  for message in messages { archive.receive(message) }
  archive
}

// The messages come after all the joins.
fn archive_after(messages: [ArchiveMessage]) -> Archive { archive_given(joins() + messages) }

test "the order of joins and signatures, their repeats and a liar change nothing" (seed: u64) {
  honest = joins()
    + handover_votes([0, 1, 2], handover(first(), second()))
    + handover_votes([1, 2, 4], handover(second(), third()))
    + verdict_votes([0, 1, 2], verdict(first(), 4, :white_won))
    + verdict_votes([2, 4, 5], verdict(third(), 9, :drawn))
  lies = handover_votes([3, 7, 8], handover(first(), term(5, [3])))
    + verdict_votes([3, 7, 8], verdict(third(), 9, :black_won))
  var messages = honest + honest + lies + lies + lies, rng = random.new(seed)
  rng.shuffle(edit messages)

  archive = archive_given(messages)
  expect archive.ledgers[0].terms == [first(), second(), third()]
  expect archive.outcome_of(game_in(4)) == :white_won
  expect archive.outcome_of(game_in(9)) == :drawn
}

test "a result waits for the handover, even if its signers are a quorum of the term before" {
  var archive = archive_after(verdict_votes([1, 2, 3], verdict(second(), 5, :drawn)))
  for message in handover_votes([0, 1, 2], handover(first(), second())) {
    expect archive.outcome_of(game_in(5)) is none
    archive.receive(message)
  }

  expect archive.outcome_of(game_in(5)) == :drawn
}

test "only a member's endorsement is kept waiting for the handover" {
  waiting = verdict_votes([1, 4], verdict(second(), 5, :drawn))
  archive = archive_after(waiting + verdict_votes([0, 5, 6], verdict(second(), 5, :drawn)))
  expect archive.early.values() == [waiting]
}

test "a signature counts as soon as the joins up to its period have arrived" {
  var archive = archive_given(
    handover_votes([0, 1, 2], handover(first(), second()))
      + verdict_votes([0, 1, 2], verdict(first(), 3, :white_won))
      + verdict_votes([1, 2, 3], verdict(second(), 7, :drawn))
  )

  // Each join overtakes the one before it, or is overtaken.
  for (join, known) in [(2, 0), (1, 2), (4, 2), (3, 4), (6, 4), (5, 6), (8, 6), (7, 8)] {
    archive.receive(joins()[join - 1])
    expect (archive.outcome_of(game_in(3)) == :white_won) == (known >= 3)
    expect archive.ledgers[0].terms.has(second()) == (known >= 5)
    expect (archive.outcome_of(game_in(7)) == :drawn) == (known >= 7)
  }
}

test "an earlier term can't decide a game that was played after its handover" {
  archive = archive_after(
    handover_votes([0, 1, 2], handover(first(), second()))
      + verdict_votes([0, 1, 2, 3], verdict(first(), 5, :drawn))
  )
  expect archive.outcome_of(game_in(5)) is none
}

test "a handover is refused unless it's to the real next members, in the period when they changed" {
  successor = each(
    term(5, [0, 1, 2]),
    term(5, [1, 2, 3, 4, 5]),
    term(5, [1, 2, 3, 4, 4]),
    Term { ..second(), start: each(0, 4, 6, 10) },
    Term { ..first(), start: 3 },
    third(),
  )
  votes = handover_votes([0, 1, 2, 3], handover(first(), successor))
  expect archive_after(votes).ledgers[0].terms == [first()]

  // It doesn't stand in the way of the real one.
  archive = archive_after(votes + handover_votes([0, 1, 2], handover(first(), second())))
  expect archive.ledgers[0].terms == [first(), second()]
}

test "knowing the joins doesn't replace a handover" {
  archive = archive_after(
    handover_votes([0, 1, 4], handover(first(), second()))
      + handover_votes([1, 2, 3, 4], handover(second(), third()))
      + verdict_votes([1, 2, 3, 4], verdict(second(), 5, :drawn))
  )
  expect archive.ledgers[0].terms == [first()] and archive.outcome_of(game_in(5)) is none
}

test "a term that has ended can't decide a game, whether or not that join has arrived" {
  votes = verdict_votes([0, 1, 2, 3], verdict(first(), 5, :drawn))
  archive = archive_given(each(joins() + votes, votes + joins(), votes + joins()[..4]))
  expect archive.outcome_of(game_in(5)) is none
}

test "an endorsement in an ended term's name doesn't count, even from a member who stayed on" {
  handed_over = handover_votes([0, 1, 2], handover(first(), second()))
  votes = verdict_votes([1, 2], verdict(second(), 5, :drawn))
    + verdict_votes([3], verdict(first(), 5, :drawn))
  archive = archive_after(each(handed_over + votes, votes + handed_over))
  expect archive.outcome_of(game_in(5)) is none
}

test "a split vote decides nothing" {
  archive = archive_after(
    verdict_votes([0, 1], verdict(first(), 0, :drawn))
      + verdict_votes([2, 3], verdict(first(), 0, :white_won))
      + handover_votes([0, 1], handover(first(), second()))
      + handover_votes([2, 3], handover(first(), third()))
  )
  expect archive.outcome_of(game_in(0)) is none and archive.ledgers[0].terms == [first()]
}

test "a signature for a committee that doesn't exist is ignored" {
  archive =
    archive_after(handover_votes([0, 1, 2], handover(first(), Term { ..second(), committee: 2 })))
  expect archive.ledgers[0].terms == [first()]
}

// Committee 1's terms, which follow from the same joins.
fn other_term(start: Period, take members: List<ServerId>) -> Term {
  Term { ..term(start, members), committee: 1 }
}

fn other_first() -> Term { other_term(0, [4, 5, 6]) }
fn other_second() -> Term { other_term(5, [0, 5, 6]) }
fn other_handover() -> Handover { handover(other_first(), other_second()) }

// The joins, and the handover that brings committee 1's chain to its second term.
fn ready_stand_in() -> List<ArchiveMessage> {
  joins() + handover_votes([4, 5, 6], other_handover())
}

fn call_in(period: Period) -> Call { call(period, handover(first(), second()), other_second()) }

fn rescue_votes(signers: [ServerId], statement: Call) -> List<ArchiveMessage> {
  signers.map(signer => ArchiveMessage.rescue(Key.issue(signer).sign(statement)))
}

// The call, and the signatures of all the members that it names.
fn rescue(called: Call) -> List<ArchiveMessage> {
  rescue_votes(called.stand_in.members, called) + [ArchiveMessage.call(called)]
}

test "in any order, a rescue is accepted as soon as all that it rests on has arrived" (seed: u64) {
  needed = joins()[..6] + handover_votes([4, 5, 6], other_handover()) + rescue(call_in(6))
  var messages = needed + needed, rng = random.new(seed)
  rng.shuffle(edit messages)

  var archive = archive_given(verdict_votes([1, 2, 3], verdict(second(), 5, :drawn)))
  for at, message in messages {
    archive.receive(message)
    is_due = needed.all(each_needed => messages[..at + 1].has(each_needed))
    expect archive.ledgers[0].terms.has(second()) == is_due
    expect (archive.outcome_of(game_in(5)) == :drawn) == is_due
  }
}

test "signatures on different calls don't add up, with each other or with the outgoing members'" {
  archive = archive_given(
    ready_stand_in()
      + [ArchiveMessage.call(call_in(6)), :call(call_in(7))]
      + rescue_votes([0, 5], call_in(6))
      + rescue_votes([5, 6, 1, 2], call_in(7))
      + handover_votes([1, 2, 5, 6], handover(first(), second()))
  )
  expect archive.ledgers[0].terms == [first()]
}

test "the first certificate is kept, and a tally that it overtook doesn't hold up the next" {
  is_rescue_first = each(true, false)
  ordinary = handover_votes([0, 1, 2], handover(first(), second()))
  rescued = rescue(call_in(6)).reversed()
  (winner, loser) = if is_rescue_first { (rescued, ordinary) } else { (ordinary, rescued) }
  archive = archive_given(
    ready_stand_in()
      + loser[..2]
      + winner
      + loser
      + handover_votes([1, 2, 4], handover(second(), third()))
  )
  expect archive.ledgers[0].terms == [first(), second(), third()]
  expect (archive.ledgers[0].handovers[0] is :rescued(_)) == is_rescue_first
}

test "two committees can't rescue each other on the strength of those same rescues" {
  var archive = archive_after(rescue(call_in(6)) + rescue(call(7, other_handover(), second())))
  expect archive.ledgers.all(ledger => ledger.handovers.is_empty())

  // Once one of them has a certificate of its own, it can rescue the other.
  for message in handover_votes([0, 1, 2], handover(first(), second())) { archive.receive(message) }
  expect archive.ledgers[0].handovers is [:handed_over(_)]
  expect archive.ledgers[1].handovers is [:rescued(_)]
}

test "a rescue of a later handover waits for the one before" {
  later = call(9, handover(second(), third()), other_term(9, [0, 1, 6]))
  var archive = archive_given(
    ready_stand_in()
      + handover_votes([0, 5, 6], handover(other_second(), later.stand_in))
      + rescue(later)
  )
  expect archive.ledgers[0].terms == [first()]
  for message in rescue(call_in(6)) { archive.receive(message) }
  expect archive.ledgers[0].terms == [first(), second(), third()]
}

test "a call has to be for a real handover, and on another committee's term of that period" {
  called = each(
    call(6, handover(first(), term(5, [0, 1, 2])), other_second()),
    call(6, handover(first(), Term { ..second(), committee: 2 }), other_second()),
    call(6, handover(first(), second()), other_first()),
    call(6, handover(first(), second()), other_term(5, [6])),
    call(6, handover(first(), second()), Term { ..other_second(), committee: 2 }),
    call(4, handover(first(), second()), first()),
  )
  expect archive_given(ready_stand_in() + rescue(called)).ledgers[0].terms == [first()]
}

test "a stand-in can't decide the game of the committee that it rescued" {
  archive = archive_given(
    ready_stand_in() + rescue(call_in(6)) + verdict_votes([0, 5, 6], verdict(second(), 6, :drawn))
  )
  expect archive.ledgers[0].terms == [first(), second()] and archive.outcome_of(game_in(6)) is none
}
