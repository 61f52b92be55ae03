// What's true of a run, and so what makes a signed statement true. This is only for proofs, and
// none of it runs.
import ./circle { Circle, Committee, Period, ServerId }
import ./statements { Handover }

// The circle in each period that someone knows of.
pub type Timeline = SpecMap<Period, Circle>

pub spec fn is_part_of(part: Timeline, whole: Timeline) -> Bool {
  every period: Period {
    if part.get(period) is some(circle) { whole.get(period) == circle }
  }
}

// In `period`, the server belongs to the committee's term that began in `start`.
pub spec fn sits(
  timeline: Timeline,
  server: ServerId,
  period: Period,
  committee: Committee,
  start: Period,
) -> Bool {
  timeline.get(period) is some(circle)
    and server < circle.server_count()
    and circle.committee_of(server) == committee
    and circle.term_starts[committee] == start
}

// The handover names the members that the circle gives, and the term that they really follow.
pub spec fn is_true_handover(timeline: Timeline, handover: Handover) -> Bool {
  successor = handover.successor
  successor.start > 0
    and timeline.get(successor.start) is some(now)
    and now.has_term(successor)
    and timeline.get(successor.start - 1) is some(before)
    and before.term_starts.get(successor.committee) == handover.outgoing_start
}

// In `period`, at least one third of the committee are among the first `colluders` servers.
pub spec fn is_compromised(
  timeline: Timeline,
  colluders: Size,
  committee: Committee,
  period: Period,
) -> Bool {
  timeline.get(period) is some(circle)
    and circle.roster(committee).size > 0
    and 3 * circle.roster(committee).count(member => member < colluders)
      >= circle.roster(committee).size
}
