// approval [OPTIONS] [FILE]
//
// Plays a scenario, and prints each document's stamps and outcome.
import cli
import io
import system
import ./report
import ./scenario
import ./simulation { Simulation }

// Carries a scenario's documents from desk to desk, and prints their stamps and outcomes.
data Options {
  file: cli.File?,  // the scenario, which is read from standard input if there's no file
  seed: Int = 1,    // chooses the random faults, so the same seed gives the same run
}

Options is cli.Cli { file as "FILE" }

fn read_scenario(file: cli.File?) -> scenario.Scenario {
  bytes = io.reader_or_stdin(file?.path()).read_all()
  scenario.parse(bytes)
}

fn main() -> u8 {
  options = cli.read<Options>("approval") catch e { return cli.report(e) }
  plan = read_scenario(options.file) catch e {
    return match e {
      scenario.Mistake(mistake) => io.report(
        1,
        "approval: line {mistake.line_number}: {system.unquoted_line(mistake.message)}",
      )
      io.Error(reason) => io.report(2, "approval: {reason}")
    }
  }

  var simulation = Simulation.new(plan, options.seed)
  while simulation.step() {}
  io.with_stdout(print => print(report.format(simulation))) catch e {
    return io.report(3, "approval: the output is incomplete: {e}")
  }

  0
}
