import ./circle { Rule }
import ./model { small_scenario }
import ./simulation

test "it gives each committee's term in every period so far" (seed: u64, rule: Rule) {
  run = simulation.run(small_scenario(seed, rule, :stall))
  var register = Register.new(run.founding), circles: List<Circle> = [run.founding]
  for join in run.joins {
    register.follow(join)
    circles.push(circles[circles.size - 1].after(join))
    for period, circle in circles {
      for committee in 0..circle.layout.committees {
        expect register.term_in(committee, period) == circle.term(committee)
      }
    }
  }
}
