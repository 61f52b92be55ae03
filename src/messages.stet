// Everything that travels over the network.
import ./circle { Join, ServerId }
import ./signing { Signature }
import ./statements { Call, Game, Handover, Outcome, Verdict }

// Joins, reports and calls aren't signed. Only the simulator sends them, and the nodes trust it.
pub type ServerMessage =
  | join(Join)
  | report(Game, Outcome)  // how a game ended, from its players
  | call(Call)
  | handover(Signature<Handover>)
  | rescue(Signature<Call>)

pub type ArchiveMessage =
  | join(Join)
  | call(Call)
  | handover(Signature<Handover>)
  | rescue(Signature<Call>)
  | verdict(Signature<Verdict>)

pub type Letter = to_server(ServerId, ServerMessage) | to_archive(ArchiveMessage)

// Who signed the letter, if it's a signature.
pub spec fn Letter.signer(self) -> ServerId? {
  match self {
    :to_server(_, :handover(signed)) | :to_archive(:handover(signed)) => signed.signer
    :to_server(_, :rescue(signed)) | :to_archive(:rescue(signed)) => signed.signer
    :to_archive(:verdict(signed)) => signed.signer
    :to_server(_, :call(_)) | :to_archive(:call(_)) => none
    :to_server(_, :join(_)) | :to_archive(:join(_)) | :to_server(_, :report(_, _)) => none
  }
}

pub spec fn Letter.carries(self, call: Call) -> Bool {
  self is :to_server(_, :call(carried)) | :to_archive(:call(carried)) and carried == call
}

// A join goes to each of the servers, and to the archive.
pub fn publish_join(join: Join, server_count: Size, edit outbox: List<Letter>) {
  claim every letter in outbox {
    (old outbox).has(letter)
      or (letter is :to_server(_, :join(carried)) | :to_archive(:join(carried)) and carried == join)
  }

  for server in 0..server_count { outbox.push(:to_server(server, :join(join))) }
  outbox.push(:to_archive(:join(join)))
}

// A signature on a handover goes to each incoming member, and to the archive.
pub fn publish_handover(signature: Signature<Handover>, edit outbox: List<Letter>) {
  for member in signature.statement.successor.members {
    outbox.push(:to_server(member, :handover(signature)))
  }

  outbox.push(:to_archive(:handover(signature)))
}

// So does a signature on a call.
pub fn publish_rescue(signature: Signature<Call>, edit outbox: List<Letter>) {
  for member in signature.statement.handover.successor.members {
    outbox.push(:to_server(member, :rescue(signature)))
  }

  outbox.push(:to_archive(:rescue(signature)))
}

// A call goes once to each server that it concerns, and to the archive.
pub fn publish_call(call: Call, edit outbox: List<Letter>) {
  claim every letter in outbox { (old outbox).has(letter) or letter.carries(call) }

  readers = Set.of(call.stand_in.members).union(Set.of(call.handover.successor.members))
  for reader in readers { outbox.push(:to_server(reader, :call(call))) }
  outbox.push(:to_archive(:call(call)))
}
