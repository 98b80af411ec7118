// pairs RESULTS LIMITS
import cli
import io
import system
import ./input
import ./round { Round }
import ./volume

// Turns a water exchange's pooled results into trades between one seller and one buyer.
data Options {
  results: cli.File,  // a CSV file with the columns participant, zone, side and volume
  limits: cli.File,   // a CSV file with the columns from, to and limit
}

Options is cli.Cli { results as "RESULTS", limits as "LIMITS" }

type Failure = bad_input(Text)

fn read_text(file: cli.File) -> Text {
  io.read_text(file.path()) catch e { fail Failure.bad_input(e.unquoted()) }
}

fn read_round(options: Options) -> Round {
  results = read_text(options.results)
  limits = read_text(options.limits)
  input.parse(results, limits) catch e {
    file = match e.source {
      :results => options.results
      :limits => options.limits
    }

    fail Failure.bad_input("{file.path()}: {e.message}")
  }
}

fn run(options: Options) -> u8 {
  round = read_round(options)
  Console.print("Pooled: {volume.show(round.total(:seller))}")
  0
}

fn report_error(exit_code: u8, message: Str) -> u8 {
  io.report(exit_code, "pairs: {system.unquoted_line(message)}")
}

fn main() -> u8 {
  options = cli.read<Options>("pairs") catch e { return cli.report(e) }
  run(options) catch failure {
    match failure {
      :bad_input(message) => report_error(2, message)
    }
  }
}
