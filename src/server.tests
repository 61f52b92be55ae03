import random
import ./circle { Layout, ServerId }
import ./helpers { call, game_in, handover, term, verdict }
import ./messages { ArchiveMessage }

// One committee of servers 0 to 3. Server 4 joins it in period 1, and server 5 in period 2.
fn founding() -> Circle {
  Circle.new(Layout { committees: 1, regions_per_committee: 1, rule: :cuckoo }, [0, 1, 2, 3])
}

fn join_of(period: Period) -> ServerMessage { :join(Join { period, server: 3 + period, seed: 7 }) }
fn term_of(period: Period) -> Term { term(period, List.filled_by(4 + period, id => id)) }
fn handover_to(period: Period) -> Handover { handover(term_of(period - 1), term_of(period)) }
fn founder() -> Server { Server.founder(Key.issue(0), founding()) }

fn vote(signer: ServerId, statement: Handover) -> ServerMessage {
  :handover(Key.issue(signer).sign(statement))
}

// What the server sends to the archive in response.
fn Server.answer(edit self, messages: [ServerMessage]) -> List<ArchiveMessage> {
  var outbox = List<Letter>()
  for message in messages { @receive(message, edit outbox) }
  outbox.filter_map(letter => if letter is :to_archive(sent) { sent } else { none })
}

fn endorsement(signer: ServerId, period: Period) -> ArchiveMessage {
  :verdict(Key.issue(signer).sign(verdict(term_of(period), period, :drawn)))
}

test "a server endorses one outcome for a game, and only for its own committee" {
  var server = founder()
  expect server.answer([:report(Game { ..game_in(0), committee: 1 }, :drawn)]).is_empty()
  expect server.answer([:report(game_in(0), :drawn)]) == [endorsement(0, 0)]
  expect server.answer([:report(game_in(0), :drawn), :report(game_in(0), :white_won)]).is_empty()
}

test "an outgoing member sends its signature to each successor and to the archive" {
  var server = founder(), outbox = List<Letter>()
  server.receive(join_of(1), edit outbox)
  expect outbox
    == List.filled_by(5, member => Letter.to_server(member, vote(0, handover_to(1))))
      + [Letter.to_archive(:handover(Key.issue(0).sign(handover_to(1))))]
}

test "a newcomer votes once more than two thirds of the outgoing members have signed" {
  var server = Server.newcomer(Key.issue(4), founding())
  expect server.answer([join_of(1), :report(game_in(0), :drawn), :report(game_in(1), :drawn)])
    .is_empty()
  expect server.answer([0, 1, 1, 4].map(signer => vote(signer, handover_to(1)))).is_empty()
  expect server.answer([vote(2, handover_to(1))]) == [endorsement(4, 1)]
}

test "a handover to the wrong successor doesn't resume voting, whoever signs it" {
  var server = Server.newcomer(Key.issue(4), founding())
  wrong = handover(term_of(0), term(1, [1, 2, 3, 4]))
  expect server.answer([join_of(1), :report(game_in(1), :drawn)]).is_empty()
  expect server.answer([0, 1, 2, 3].map(signer => vote(signer, wrong))).is_empty()
}

test "in any order, each statement is signed once, as soon as its term is certified" (seed: u64) {
  joins = [1, 2].map(period => join_of(period))
  reports = [0, 1, 2].map(period => ServerMessage.report(game_in(period), :drawn))
  first_quorum = [1, 2, 3].map(signer => vote(signer, handover_to(1)))
  second_quorum = [1, 2, 3, 4].map(signer => vote(signer, handover_to(2)))
  once = joins + reports + first_quorum + second_quorum
  var messages = once + once, rng = random.new(seed)
  rng.shuffle(edit messages)

  // Each thing that the server signs, with the messages that it needs first.
  needs: List<(ArchiveMessage, List<ServerMessage>)> = [
    (endorsement(0, 0), [reports[0]]),
    (:handover(Key.issue(0).sign(handover_to(1))), [joins[0]]),
    (endorsement(0, 1), first_quorum + [joins[0], reports[1]]),
    (:handover(Key.issue(0).sign(handover_to(2))), first_quorum + joins),
    (endorsement(0, 2), second_quorum + joins + [reports[2]]),
  ]
  var server = founder(), signed = List<ArchiveMessage>()
  for at, message in messages {
    signed += server.answer([message])
    for (signature, needed) in needs {
      is_due = needed.all(each_needed => messages[..at + 1].has(each_needed))
      expect signed.count(sent => sent == signature) == Int(is_due)
    }
  }

  expect signed.size == needs.size
}

// A server takes a call's word for the committee that it isn't in, so that one is made up here.
fn elsewhere(start: Period) -> Term { Term { ..term(start, [7, 8, 9]), committee: 1 } }
fn call_for_first_handover(period: Period) -> Call { call(period, handover_to(1), elsewhere(0)) }

fn call_on_own_term(period: Period) -> Call {
  call(period, handover(elsewhere(0), elsewhere(1)), term_of(period))
}

fn rescue_votes(signers: [ServerId], statement: Call) -> List<ServerMessage> {
  signers.map(signer => ServerMessage.rescue(Key.issue(signer).sign(statement)))
}

test "a stand-in's member signs a call once its own term is certified, though it has moved on" {
  var server = founder(), outbox = List<Letter>()
  called = call_on_own_term(1)
  _ = server.answer([join_of(1), join_of(2)])
  expect server.answer([:call(called), vote(1, handover_to(1)), vote(2, handover_to(1))]).is_empty()

  server.receive(vote(3, handover_to(1)), edit outbox)
  signature = Key.issue(0).sign(called)
  expect outbox.last_items(4)
    == [7, 8, 9].map(member => Letter.to_server(member, :rescue(signature)))
      + [Letter.to_archive(:rescue(signature))]
  expect server.answer([:call(called)]).is_empty()
}

test "a server signs no call on a term that it isn't in" {
  var server = Server.newcomer(Key.issue(5), founding())
  _ = server.answer([join_of(1), join_of(2)] + [0, 1, 2, 3].map(id => vote(id, handover_to(2))))
  expect server.answer([:call(call_on_own_term(1))]).is_empty()
}

test "in any order, an incoming member resumes as soon as it has a call and its quorum" (
  seed: u64,
) {
  called = call_for_first_handover(2)
  needed = [join_of(1), join_of(2), :report(game_in(1), :drawn), :call(called)]
    + rescue_votes([7, 8, 9], called)
  var messages = needed + needed, rng = random.new(seed)
  rng.shuffle(edit messages)

  var server = Server.newcomer(Key.issue(4), founding()), signed = List<ArchiveMessage>()
  for at, message in messages {
    signed += server.answer([message])
    is_due = needed.all(each_needed => messages[..at + 1].has(each_needed))
    expect signed.has(endorsement(4, 1)) == is_due
  }

  expect signed.size == 2 and signed.has(:handover(Key.issue(4).sign(handover_to(2))))
}

test "a server doesn't add up signatures on different calls, or count a call that nobody made" {
  var server = Server.newcomer(Key.issue(4), founding())
  (earlier, later) = (call_for_first_handover(2), call_for_first_handover(3))
  messages = [join_of(1), join_of(2), join_of(3), :call(earlier), :call(later)]
    + rescue_votes([7, 8], earlier)
    + rescue_votes([8, 9, 0], later)
    + [0, 1, 9].map(signer => vote(signer, handover_to(1)))
    + rescue_votes([0], call(2, handover_to(1), Term { ..term(0, [0]), committee: 1 }))
  expect server.answer(messages).is_empty()

  // The calls don't stand in the way of the outgoing members.
  expect server.answer([vote(2, handover_to(1))]) == [:handover(Key.issue(4).sign(handover_to(2)))]
}
