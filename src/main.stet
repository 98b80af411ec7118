// pairs RESULTS LIMITS --out TRADES
//
// Saves the trades, and prints a report. It exits with 0 if everything was paired, with 1 if some
// volume is stranded, with 2 for bad input and with 3 if it couldn't write.
import cli
import io
import system
import ./input
import ./register
import ./report
import ./round { Round }
import ./settlement

// Turns a water exchange's pooled results into trades between one seller and one buyer.
data Options {
  results: cli.File,  // a CSV file with the columns participant, zone, side and volume
  limits: cli.File,   // a CSV file with the columns from, to and limit
  out: cli.File,      // where to save the trades, as CSV
}

Options is cli.Cli {
  results as "RESULTS", limits as "LIMITS", out as "-o --out TRADES"
}

type Failure = bad_input(Text) | write_failed(Text)

fn read_text(file: cli.File) -> Text {
  io.read_text(file.path()) catch e { fail Failure.bad_input(e.unquoted()) }
}

fn read_round(options: Options) -> Round {
  results = read_text(options.results)
  limits = read_text(options.limits)
  input.parse(results, limits) catch e {
    file = match e.source {
      :results => options.results
      :limits => options.limits
    }

    fail Failure.bad_input("{file.path()}: {e.message}")
  }
}

fn check_output(options: Options) {
  for file in [options.results, options.limits] {
    is_input = io.is_same_file(options.out.path(), file.path()) catch e {
      fail Failure.write_failed(e.unquoted())
    }

    if is_input {
      fail Failure.bad_input("--out would overwrite {file.path()}")
    }
  }
}

fn run(options: Options) -> u8 {
  round = read_round(options)
  check_output(options)
  settled = settlement.settle(round)
  io.save_or_print(options.out.path(), add => add(register.to_csv(round, settled.trades))) catch e {
    fail Failure.write_failed("couldn't save the trades: {e.unquoted()}")
  }

  io.with_stdout(add => add(report.report(round, settled))) catch e {
    fail Failure.write_failed("the trades are saved, but the report is incomplete: {e.unquoted()}")
  }

  if settled.tally.stranded.any(left => left > 0) { 1 } else { 0 }
}

fn report_error(exit_code: u8, message: Str) -> u8 {
  io.report(exit_code, "pairs: {system.unquoted_line(message)}")
}

fn main() -> u8 {
  options = cli.read<Options>("pairs") catch e { return cli.report(e) }
  run(options) catch failure {
    match failure {
      :bad_input(message) => report_error(2, message)
      :write_failed(message) => report_error(3, message)
    }
  }
}
