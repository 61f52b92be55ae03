import random
import ./circle { ServerId }
import ./helpers { first, game_in, handover, second, term, third, verdict }
import ./signing { Key }

fn handover_votes(signers: [ServerId], statement: Handover) -> List<ArchiveMessage> {
  signers.map(signer => ArchiveMessage.handover(Key.issue(signer).sign(statement)))
}

fn verdict_votes(signers: [ServerId], statement: Verdict) -> List<ArchiveMessage> {
  signers.map(signer => ArchiveMessage.verdict(Key.issue(signer).sign(statement)))
}

fn archive_after(messages: [ArchiveMessage]) -> Archive {
  var archive = Archive.new([first()])
  for message in messages { archive.receive(message) }
  archive
}

test "the order of signatures, their repeats and a liar among them change nothing" (seed: u64) {
  honest = handover_votes([0, 1, 2], handover(first(), second()))
    + handover_votes([1, 2, 4], handover(second(), third()))
    + verdict_votes([0, 1, 2], verdict(first(), 4, :white_won))
    + verdict_votes([2, 4, 5], verdict(third(), 9, :drawn))
  lies = handover_votes([3, 7, 8], handover(first(), term(5, [3])))
    + verdict_votes([3, 7, 8], verdict(third(), 9, :black_won))
  var messages = honest + honest + lies + lies + lies, rng = random.new(seed)
  rng.shuffle(edit messages)

  archive = archive_after(messages)
  expect archive.ledgers[0].terms == [first(), second(), third()]
  expect archive.outcome_of(game_in(4)) == :white_won
  expect archive.outcome_of(game_in(9)) == :drawn
}

test "a result waits for the handover, even if its signers are a quorum of the term before" {
  var archive = archive_after(verdict_votes([1, 2, 3], verdict(second(), 5, :drawn)))
  for message in handover_votes([0, 1, 2], handover(first(), second())) {
    expect archive.outcome_of(game_in(5)) is none
    archive.receive(message)
  }

  expect archive.outcome_of(game_in(5)) == :drawn
}

test "an earlier term can't decide a game that was played after its handover" {
  archive = archive_after(
    handover_votes([0, 1, 2], handover(first(), second()))
      + verdict_votes([0, 1, 2, 3], verdict(first(), 5, :drawn))
  )
  expect archive.outcome_of(game_in(5)) is none
}

test "a split vote decides nothing" {
  archive = archive_after(
    verdict_votes([0, 1], verdict(first(), 0, :drawn))
      + verdict_votes([2, 3], verdict(first(), 0, :white_won))
      + handover_votes([0, 1], handover(first(), second()))
      + handover_votes([2, 3], handover(first(), third()))
  )
  expect archive.outcome_of(game_in(0)) is none and archive.ledgers[0].terms == [first()]
}

test "a signature for a committee that doesn't exist is ignored" {
  archive =
    archive_after(handover_votes([0, 1, 2], handover(first(), Term { ..second(), committee: 1 })))
  expect archive.ledgers[0].terms == [first()]
}
