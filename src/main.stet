// The command: it reads a scenario from the options, runs it and prints the report.
import cli
import io
import ./circle { Divisions, Layout, Rule, max_regions }
import ./coalition { Tactic }
import ./history
import ./lookout { Patience }
import ./network { Conditions, Delay, LossPercent }
import ./report
import ./simulation { Scenario, Warmup }

type GameNumber = Int where it >= 1

// Simulates chess servers that certify results in committees, which every join reshuffles.
data Options {
  servers: Divisions = 1024,   // how many servers found the circle
  committees: Divisions = 16,  // how many committees the circle is divided into
  regions: Divisions = 16,     // how many regions each committee has; a newcomer empties one
  rule: Rule = :cuckoo,        // whether a newcomer displaces its neighbors
  colluders: u32 = 40,         // how many of the founders collude
  tactic: Tactic = :lie,       // what the colluders sign
  rejoins: u32 = 600,          // how many times a colluder leaves and joins again, if there are any
  newcomers: u32 = 20,         // how many honest servers join later
  games: u32 = 1,              // how many games end in each period
  period: u32 = 100,           // the milliseconds from one join to the next
  delay: Delay = 40,           // the most milliseconds that a message takes
  loss: LossPercent = 5,       // the percentage of messages that are lost and sent again
  rescue: Patience?,           // call on another committee once a handover is N periods overdue
  seed: u64 = 1,               // the same seed and options give the same run
  warmup: Warmup?,             // leave the periods before N out of the report's figures and the log
  log: Bool,                   // also list every join and every game's result
  trace: GameNumber?,          // also follow this game's result back through the handovers
}
  where committees <= servers, "--committees is more than --servers",
    colluders <= servers, "--colluders is more than --servers",
    committees * regions <= max_regions, "--committees times --regions is more than 2^31"

Options is cli.Cli { rule as "--rule", tactic as "--tactic" }

fn Options.scenario(self) -> Scenario {
  Scenario {
    layout: Layout { committees: @committees, regions_per_committee: @regions, rule: @rule },
    founders: @servers,
    colluders: @colluders,
    tactic: @tactic,
    rejoins: if @colluders == 0 { 0 } else { @rejoins },
    newcomers: @newcomers,
    games_per_period: @games,
    period_length: @period,
    conditions: Conditions { max_delay: @delay, loss: @loss },
    rescue_after: @rescue,
    seed: @seed,
    warmup: @warmup,
  }
}

fn main() -> u8 {
  options = cli.read<Options>("committees") catch e { return cli.report(e) }
  scenario = options.scenario()
  if options.trace is some(number) and number > scenario.game_count() {
    return cli.report(cli.invalid("committees", "--trace is past the last game of the run"))
  }

  if options.warmup is some(period) and period > scenario.last_period() {
    return cli.report(cli.invalid("committees", "--warmup is past the last period of the run"))
  }

  run = simulation.run(scenario)
  var sections = List<Text>()
  if options.log { sections.push(history.log(run)) }
  if options.trace is some(number) { sections.push(history.trace(run, run.played[number - 1])) }
  sections.push(report.summary(run))
  io.with_stdout(print => print(sections.join("\n"))) catch e {
    return io.report(1, "committees: the report is incomplete: {e}")
  }

  0
}
