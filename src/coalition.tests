import ./model { Story }
import ./simulation { Simulation }

// Replays the run's joins on fresh colluders, who have to usurp each committee in the very period
// that the model gives.
pub fn check_usurpations(run: Simulation, stories: [Story]) {
  keys = List.filled_by(run.scenario.colluders, id => Key.issue(id))
  var replayed = Coalition.new(run.scenario.tactic, keys)
  var circle = run.founding, outbox = List<Letter>()
  for join in run.joins {
    next = circle.after(join)
    replayed.answer_join(circle, next, edit outbox)
    circle = next
    for committee, story in stories {
      is_usurped = story.usurped_in is some(period) and period <= join.period
      expect replayed.usurped.has(committee) == is_usurped
    }
  }

  expect run.coalition.usurped == replayed.usurped
}
