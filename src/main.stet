// pairs RESULTS LIMITS --out TRADES [--share STEP] [--limits-left FILE]
//
// Saves the trades, then the limits that are left if they're asked for, and prints a report. It
// exits with 0 if everything was paired, with 1 if some volume is stranded, with 2 for bad input
// and with 3 if it couldn't write.
import cli
import io
import system
import ./input
import ./limits_left
import ./overwrite { Files }
import ./register
import ./report
import ./round { Round }
import ./rules {
  delivered, has_no_crossings, has_no_detours, has_no_loops, has_plain_zones, has_whole_trades,
  has_whole_volumes, is_fair, is_sound, pooled, strands_only_in_linked_zones,
  unlinked_zones_balance,
}
import ./settlement { is_settled }
import ./volume { Step, Volume }

// Turns a water exchange's pooled results into trades between one seller and one buyer.
data Options {
  results: cli.File,  // a CSV file with the columns participant, zone, side and volume
  limits: cli.File,  // a CSV file with the columns from, to and limit
  out: cli.File,  // where to save the trades, as CSV
  share: Text?,  // share stranded volume by priority and then pro rata, in steps such as 0.1
  limits_left: cli.File?,  // where to save what's left of each limit, for the next round
}

Options is cli.Cli {
  results as "RESULTS",
  limits as "LIMITS",
  out as "-o --out TRADES",
  share as "--share STEP",
  limits_left as "--limits-left FILE"
}

type Failure = bad_input(Text) | write_failed(Text)

// All that's ever saved is a settlement of the round that was read, and the limits that it leaves.
// Each is saved once.
claim never uses files except [files.read, save_trades, save_limits_left]

claim before save_trades(_, text) {
  not save_trades called
    and last read_round returned round
    and last settlement.settle returned settled
    and is_settled(round, settled)
    and strands_only_in_linked_zones(round, settled.trades)
    and is_fair(round, settled.trades)
    and has_no_crossings(round, settled.trades)
    and has_no_detours(round, settled.trades)
    and has_no_loops(round, settled.trades)
    and has_whole_trades(round, settled.trades)
    and register.is_register(text, round, settled.trades)
    and register.has_readable_routes(text, round, settled.trades)
}

// It goes where --out says, and only once that's been found to be neither an input nor the report.
claim before save_trades(out, _) {
  any cli.read<Options>(_, _, _, _, _) returned options {
    out == options.out.path()
      and read_round(options) returned _
      and overwrite.would_replace(:trades, out, options.results.path()) returned false
      and overwrite.would_replace(:trades, out, options.limits.path()) returned false
      and overwrite.would_replace_report(out) returned false
  }
}

// The limits left are what the saved trades leave, and they're saved after those.
claim before save_limits_left(_, text) {
  not save_limits_left called
    and not print_report called
    and save_trades returned _
    and settlement.settle.calls.size == 1
    and read_round.calls.size == 1
    and last read_round returned round
    and last settlement.settle returned settled
    and limits_left.is_limits_left(text, round, settled.trades)
    // With these, `input.left_is_accepted` shows that the next round accepts them.
    and input.has_writable_links(round)
    and has_whole_volumes(round)
    and has_whole_trades(round, settled.trades)
}

// They go where --limits-left says, once that's been found to be no input, and neither the trades
// nor the report.
claim before save_limits_left(path, _) {
  any cli.read<Options>(_, _, _, _, _) returned options {
    options.limits_left is some(left)
      and path == left.path()
      and after save_trades(out, _) returned _ {
        overwrite.would_replace(:limits_left, path, options.results.path()) returned false
          and overwrite.would_replace(:limits_left, path, options.limits.path()) returned false
          and overwrite.would_replace(:limits_left, path, out) returned false
          and overwrite.would_replace_report(path) returned false
      }
  }
}

// The report is about the trades that were saved.
claim before print_report(text) {
  save_trades returned _
    and settlement.settle.calls.size == 1
    and read_round.calls.size == 1
    and last read_round returned round
    and last settlement.settle returned settled
    and is_sound(round)
    and is_settled(round, settled)
    and text == report.report(round, settled)
}

fn read_text(file: cli.File) -> Text {
  claim if succeeds {
    any io.read_text(path, _) returned text { path == file.path() and text == result }
  }

  io.read_text(file.path()) catch e { fail Failure.bad_input(e.unquoted()) }
}

fn read_step(text: Str) -> Step {
  Step.of(volume.parse(text) else 0)
    else fail Failure.bad_input("--share must be a volume above 0, with at most 6 decimal places")
}

fn read_round(options: Options) -> Round {
  claim if succeeds {
    is_sound(result) and unlinked_zones_balance(result) and has_plain_zones(result)
  }

  claim if succeeds { input.has_writable_links(result) }

  // It has a step just if --share gives one, and then its volumes are whole steps.
  claim if succeeds {
    has_whole_volumes(result)
      and if options.share is some(text) {
        result.step is some(step) and volume.parse(text) == Volume(step)
      } else {
        result.step is none
      }
  }

  claim if succeeds {
    any input.parse(results, limits, _) returned round {
      round == result
        and read_text(options.results) returned (results)
        and read_text(options.limits) returned (limits)
    }
  }

  step = options.share.map(text => read_step(text))
  results = read_text(options.results)
  limits = read_text(options.limits)
  input.parse(results, limits, step) catch e {
    file = match e.source {
      :results => options.results
      :limits => options.limits
    }

    fail Failure.bad_input("{file.path()}: {e.message}")
  }
}

fn Options.files(self) -> Files { Files { results: @results, limits: @limits, trades: @out } }

// Refuses the round, before anything is saved, if either output would overwrite a file.
fn refuse_overwrites(options: Options) {
  // The trades are saved next, so if there's no telling what they'd replace, the run has to stop.
  // The two messages for that differ only in their wording.
  lost_to_trades = overwrite.lost_file(:trades, options.out.path(), options.files()) catch e {
    fail if e.is_about_report { trades_not_saved(e.reason) } else { Failure.write_failed(e.reason) }
  }

  if lost_to_trades is some(file) { fail Failure.bad_input("--out would overwrite {file}") }

  // A doubt about the limits left mustn't cost the round its trades, so it waits until after them.
  left = options.limits_left else return
  lost_to_limits = overwrite.lost_file(:limits_left, left.path(), options.files()) catch _ {
    return
  }

  if lost_to_limits is some(file) {
    fail Failure.bad_input("--limits-left would overwrite {file}")
  }
}

// Asks about the limits left again, since two names may only turn out to be one file once the
// trades exist, as when one is a link. By then it's too late to refuse the round.
fn stop_late_overwrite(left: Path, options: Options) {
  lost = overwrite.lost_file(:limits_left, left, options.files()) catch e {
    fail limits_not_saved(e.reason)
  }

  if lost is some(file) { fail limits_not_saved("{left} would overwrite {file}") }
}

fn trades_not_saved(reason: Str) -> Failure { :write_failed("couldn't save the trades: {reason}") }

fn save_trades(out: Path, text: Str) {
  io.save_or_print(out, add => add(text)) catch e { fail trades_not_saved(e.unquoted()) }
}

fn limits_not_saved(reason: Str) -> Failure {
  :write_failed("the trades are saved, but the limits left aren't: {reason}")
}

fn save_limits_left(left: Path, text: Str) {
  io.save_or_print(left, add => add(text)) catch e { fail limits_not_saved(e.unquoted()) }
}

fn print_report(text: Str) {
  claim if succeeds { io.printed() == text }

  io.with_stdout(add => add(text)) catch e {
    fail Failure.write_failed("the trades are saved, but the report is incomplete: {e.unquoted()}")
  }
}

fn run(options: Options) -> u8 {
  // A round that's accepted is always offered to the disk.
  claim read_round failed _ or refuse_overwrites failed _ or save_trades called

  // If the limits left are asked for, there's no report until they're saved.
  claim before print_report(_) { options.limits_left is none or save_limits_left returned _ }

  // It only succeeds once the trades and the report are out, and 0 means that nothing is stranded.
  claim if succeeds { save_trades returned _ and print_report returned _ }
  claim if succeeds {
    last read_round returned round
      and last settlement.settle returned settled
      and result == if delivered(settled.trades) == pooled(round, :seller) { 0 } else { 1 }
  }

  round = read_round(options)
  refuse_overwrites(options)
  settled = settlement.settle(round)
  save_trades(options.out.path(), register.to_csv(round, settled.trades))
  if options.limits_left is some(left) {
    stop_late_overwrite(left.path(), options)
    save_limits_left(left.path(), limits_left.to_csv(round, settled))
  }

  print_report(report.report(round, settled))
  if report.totals(round, settled).stranded > 0 { 1 } else { 0 }
}

fn report_error(exit_code: u8, message: Str) -> u8 {
  io.report(exit_code, "pairs: {system.unquoted_line(message)}")
}

fn main() -> u8 {
  claim every run(_) returned code { result == code }

  options = cli.read<Options>("pairs") catch e { return cli.report(e) }
  run(options) catch failure {
    match failure {
      :bad_input(message) => report_error(2, message)
      :write_failed(message) => report_error(3, message)
    }
  }
}
