// approval [OPTIONS] [FILE]
//
// Plays a scenario, and prints each document's stamps and outcome.
import cli
import io
import system
import ./minutes { Time }
import ./report
import ./scenario
import ./simulation { Simulation, all_is_tended, is_settled }
import ./timeline

// Carries a scenario's documents from desk to desk, and prints their stamps and outcomes.
data Options {
  file: cli.File?,  // the scenario, which is read from standard input if there's no file
  seed: Int = 1,    // chooses the random faults, so the same seed gives the same run
  until: Text?,     // stop at this simulated time, such as 2h30m, even if desks are still waiting
  trace: Bool,      // first print every save, message and outage
}

Options is cli.Cli { file as "FILE", until as "--until TIME" }

fn read_scenario(file: cli.File?) -> scenario.Scenario {
  bytes = io.reader_or_stdin(file?.path()).read_all()
  scenario.parse(bytes)
}

fn read_until(option: Text?) -> Time? {
  text = try option
  minutes.parse(text) else fail cli.invalid("approval", "--until takes a time such as 45m or 1d2h")
}

fn play(
  take simulation: Simulation,
  until: Time?,
  is_traced: Bool,
  print: fn([u8]) fails io.Error,
) {
  proved require all_is_tended(simulation)

  // Without --until, the report is of a hall where every desk knows its outcomes.
  claim before report.format(reported, _) { until is not none or is_settled(reported.hall) }

  while simulation.step(until) {
    if is_traced { print(timeline.format_step(simulation)) }
  }

  if is_traced { print("\n") }
  print(report.format(simulation, until))
}

fn main() -> u8 {
  options = cli.read<Options>("approval") catch e { return cli.report(e) }
  until = read_until(options.until) catch e { return cli.report(e) }
  plan = read_scenario(options.file) catch e {
    return match e {
      scenario.Mistake(mistake) => io.report(
        1,
        "approval: line {mistake.line_number}: {system.unquoted_line(mistake.message)}",
      )
      io.Error(reason) => io.report(2, "approval: {reason}")
    }
  }

  simulation = Simulation.new(plan, options.seed)
  io.with_stdout(print => play(simulation, until, options.trace, print)) catch e {
    return io.report(3, "approval: the output is incomplete: {e}")
  }

  0
}
