// What's true of a run, and so what makes a signed statement true. This is only for proofs, and
// none of it runs.
import ./circle { Circle, Committee, Join, Period, ServerId, Term }
import ./messages { Letter }
import ./statements { Call, Handover, Played, Verdict }

// The circle in each period that someone knows of.
pub type Timeline = SpecMap<Period, Circle>

pub spec fn is_part_of(part: Timeline, whole: Timeline) -> Bool {
  every period: Period {
    if part.get(period) is some(circle) { whole.get(period) == circle }
  }
}

// In `period`, the server belongs to the committee's term that began in `start`.
pub spec fn sits(
  timeline: Timeline,
  server: ServerId,
  period: Period,
  committee: Committee,
  start: Period,
) -> Bool {
  timeline.get(period) is some(circle)
    and server < circle.server_count()
    and circle.committee_of(server) == committee
    and circle.term_starts[committee] == start
}

// The handover names the members that the circle gives, and the term that they really follow.
pub spec fn is_true_handover(timeline: Timeline, handover: Handover) -> Bool {
  successor = handover.successor
  successor.start > 0
    and timeline.get(successor.start) is some(now)
    and now.has_term(successor)
    and timeline.get(successor.start - 1) is some(before)
    and before.term_starts.get(successor.committee) == handover.outgoing_start
}

// In `period`, at least one third of the committee are among the first `colluders` servers.
pub spec fn is_compromised(
  timeline: Timeline,
  colluders: Size,
  committee: Committee,
  period: Period,
) -> Bool {
  timeline.get(period) is some(circle)
    and circle.roster(committee).size > 0
    and 3 * circle.roster(committee).count(member => member < colluders)
      >= circle.roster(committee).size
}

pub spec fn is_true_term(timeline: Timeline, term: Term) -> Bool {
  timeline.get(term.start) is some(circle) and circle.has_term(term)
}

// `term` is its committee's term in `period`.
pub spec fn serves(timeline: Timeline, term: Term, period: Period) -> Bool {
  timeline.get(period) is some(circle) and circle.has_term(term)
}

// The call is for a true handover, and names the term that serves in the call's period.
pub spec fn is_true_call(timeline: Timeline, call: Call) -> Bool {
  is_true_handover(timeline, call.handover.value)
    and serves(timeline, call.stand_in.value, call.period)
}

// Each join made the next period's circle of the one before.
pub spec fn follows(timeline: Timeline, joins: [Join]) -> Bool {
  every period, join in joins {
    timeline.get(period) is some(before)
      and before.period == period
      and timeline.get(period + 1) is some(next)
      and before.leads_to(join, next)
  }
}

// What has really happened in a run so far.
pub spec data Truth {
  colluders: Size,
  circles: Timeline,
  joins: List<Join>,
  played: List<Played>,
  calls: List<Call>,
}

pub spec fn Truth.new(colluders: Size, founding: Circle) -> Truth {
  circles = SpecMap<Period, Circle>().with_entry(0, founding)
  Truth { colluders, circles, joins: [], played: [], calls: [] }
}

pub spec fn Truth.follows_joins(self) -> Bool { follows(@circles, @joins) }

pub spec fn Truth.extends(self, earlier: Truth) -> Bool {
  @colluders == earlier.colluders
    and is_part_of(earlier.circles, @circles)
    and earlier.joins.is_prefix_of(@joins)
    and earlier.played.is_prefix_of(@played)
    and earlier.calls.is_prefix_of(@calls)
}

// The game ended so, and the verdict names the term that served in its period.
pub spec fn Truth.confirms_verdict(self, verdict: Verdict) -> Bool {
  @played.has(Played { game: verdict.game, outcome: verdict.outcome })
    and @circles.get(verdict.game.period) is some(circle)
    and circle.term_starts.get(verdict.game.committee) == verdict.term_start
}

// Only a colluder's signature may be on something false.
pub spec fn Truth.allows(self, letter: Letter) -> Bool {
  match letter {
    :to_server(_, :join(join)) | :to_archive(:join(join)) => @joins.has(join)
    :to_server(_, :report(game, outcome)) => @played.has(Played { game, outcome })
    :to_server(_, :handover(signed)) | :to_archive(:handover(signed)) => {
      signed.signer < @colluders or is_true_handover(@circles, signed.statement)
    }
    :to_server(_, :call(call)) | :to_archive(:call(call)) => @calls.has(call)
    :to_server(_, :rescue(signed)) | :to_archive(:rescue(signed)) => {
      signed.signer < @colluders or @calls.has(signed.statement)
    }
    :to_archive(:verdict(signed)) =>
      signed.signer < @colluders or @confirms_verdict(signed.statement)
  }
}

pub proof fn allowance_lasts(earlier: Truth, later: Truth, letter: Letter) {
  about earlier.allows(letter), later.extends(earlier)
  claim if later.extends(earlier) and earlier.allows(letter) { later.allows(letter) }
}
