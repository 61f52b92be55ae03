// What an honest server has seen, and what that permits it to sign. This is only for proofs.
import ./certificate { Certificate, is_backed_by }
import ./circle { Circle, Committee, Period, ServerId }
import ./messages { Letter, ServerMessage }
import ./signing { Tally, is_endorsed }
import ./statements { Call, Handover, Verdict }
import ./truth { Timeline, Truth, is_part_of, is_true_handover, sits }

pub spec data Memory {
  server: ServerId,
  first: Circle,  // the one that it started from
  circles: Timeline,
  heard: List<ServerMessage>,
  certificates: List<Certificate>,
}

pub spec fn Memory.new(server: ServerId, first: Circle) -> Memory {
  Memory {
    server,
    first,
    circles: SpecMap<Period, Circle>().with_entry(first.period, first),
    heard: [],
    certificates: [],
  }
}

// Nothing has been forgotten or rewritten.
pub spec fn Memory.extends(self, earlier: Memory) -> Bool {
  @server == earlier.server
    and @first == earlier.first
    and is_part_of(earlier.circles, @circles)
    and earlier.heard.is_prefix_of(@heard)
    and earlier.certificates.is_prefix_of(@certificates)
}

// Each circle after the first is what a join that it heard made of the one before.
pub spec fn Memory.follows_joins(self) -> Bool {
  every period: Period {
    if @circles.get(period) is some(now) {
      now.period == period
        and (now == @first
          or (period > 0
            and @circles.get(period - 1) is some(before)
            and any message in @heard { message is :join(join) and before.leads_to(join, now) }))
    }
  }
}

// The tally is of a true handover, among its true outgoing members, whose signatures it has heard.
pub spec fn Memory.backs(self, tally: Tally<Handover>) -> Bool {
  successor = tally.statement.successor
  is_true_handover(@circles, tally.statement)
    and tally.term.committee == successor.committee
    and @circles.get(successor.start - 1) is some(before)
    and before.has_term(tally.term)
    and tally.has_signatures(signed => @heard.has(:handover(signed)))
}

// The tally is among the members that its call names, whose signatures it has heard.
pub spec fn Memory.backs_rescue(self, tally: Tally<Call>) -> Bool {
  tally.term == tally.statement.stand_in.value
    and tally.has_signatures(signed => @heard.has(:rescue(signed)))
}

// More than two thirds of the outgoing members signed a true handover, or of a stand-in that the
// server heard called for it.
pub spec fn Memory.accepts(self, certificate: Certificate) -> Bool {
  is_endorsed(certificate.term().members, certificate.signers()) and match certificate {
    :handed_over(tally) => @backs(tally)
    :rescued(tally) => {
      @backs_rescue(tally)
        and @heard.has(:call(tally.statement))
        and is_true_handover(@circles, tally.statement.handover.value)
    }
  }
}

// The term is the founders', or the server has seen its handover certified.
pub spec fn Memory.has_mandate(self, committee: Committee, start: Period) -> Bool {
  is_backed_by(@certificates, committee, start)
}

// The handover is true, and the server is one of its outgoing members.
pub spec fn Memory.vouches_for_handover(self, handover: Handover) -> Bool {
  successor = handover.successor
  is_true_handover(@circles, handover)
    and sits(@circles, @server, successor.start - 1, successor.committee, handover.outgoing_start)
}

// The outcome was reported, and the server sat in that term in the game's period.
pub spec fn Memory.vouches_for_verdict(self, verdict: Verdict) -> Bool {
  game = verdict.game
  @heard.has(:report(game, verdict.outcome))
    and sits(@circles, @server, game.period, game.committee, verdict.term_start)
}

// The call was made, and the server sat in the stand-in's term in the call's period.
pub spec fn Memory.vouches_for_call(self, call: Call) -> Bool {
  @heard.has(:call(call))
    and sits(@circles, @server, call.period, call.stand_in.committee, call.stand_in.start)
}

// A server sends only its own signatures, on what it can vouch for, for a term that has a mandate.
pub spec fn Memory.permits(self, letter: Letter) -> Bool {
  match letter {
    :to_server(_, :handover(signed)) | :to_archive(:handover(signed)) => {
      signed.signer == @server
        and @vouches_for_handover(signed.statement)
        and @has_mandate(signed.statement.successor.committee, signed.statement.outgoing_start)
    }
    :to_archive(:verdict(signed)) => {
      signed.signer == @server
        and @vouches_for_verdict(signed.statement)
        and @has_mandate(signed.statement.game.committee, signed.statement.term_start)
    }
    :to_server(_, :rescue(signed)) | :to_archive(:rescue(signed)) => {
      signed.signer == @server
        and @vouches_for_call(signed.statement)
        and @has_mandate(signed.statement.stand_in.committee, signed.statement.stand_in.start)
    }
    :to_server(_, :call(_)) | :to_archive(:call(_)) => false
    :to_server(_, :join(_)) | :to_archive(:join(_)) | :to_server(_, :report(_, _)) => false
  }
}

// Each letter that has been added to the outbox is permitted.
pub spec fn Memory.permits_additions(self, before: [Letter], outbox: [Letter]) -> Bool {
  every letter in outbox { before.has(letter) or @permits(letter) }
}

pub proof fn permission_lasts(earlier: Memory, later: Memory, letter: Letter) {
  about earlier.permits(letter), later.extends(earlier)
  claim if later.extends(earlier) and earlier.permits(letter) { later.permits(letter) }
}

// The server began from a true circle, and has heard nothing false except from colluders.
pub spec fn Memory.is_informed_by(self, truth: Truth) -> Bool {
  truth.circles.get(@first.period) == @first
    and every message in @heard { truth.allows(:to_server(@server, message)) }
}

// Such a server has worked out only true circles, so all that it may sign is true.
pub proof fn honest_server_sends_only_truth(memory: Memory, truth: Truth) {
  require memory.follows_joins(), truth.follows_joins(), memory.is_informed_by(truth)
  claim is_part_of(memory.circles, truth.circles)
  claim every letter: Letter {
    if memory.permits(letter) { truth.allows(letter) }
  }

  prove every period: Period {
    if memory.circles.get(period) is some(circle) { truth.circles.get(period) == circle }
  } by {
    circle_is_true(memory, truth, period)
  }
}

proof fn circle_is_true(memory: Memory, truth: Truth, period: Period) {
  require memory.follows_joins(), truth.follows_joins(), memory.is_informed_by(truth)
  claim if memory.circles.get(period) is some(circle) { truth.circles.get(period) == circle }

  if period > 0 { circle_is_true(memory, truth, period - 1) }
}
