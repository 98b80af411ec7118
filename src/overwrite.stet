// Whether saving an output would lose a file. A run saves the trades, then the limits left, and
// then prints the report. No save may replace an input, an earlier output or the report's file.
import cli
import file_details
import io

pub type Output = trades | limits_left

// The files that every run names.
pub data Files { results: cli.File, limits: cli.File, trades: cli.File }

// Something couldn't be looked at, so there's no telling what a save would replace.
pub data Unsure { reason: Text, is_about_report: Bool = false }

// Names the file that would be lost if an output were saved to `path`.
pub fn lost_file(output: Output, path: Path, files: Files) -> Text? {
  earlier: List<cli.File> = match output {
    :trades => [files.results, files.limits]
    :limits_left => [files.results, files.limits, files.trades]
  }

  for file in earlier {
    other = file.path()
    is_lost = would_replace(output, path, other) catch e { fail Unsure { reason: e.unquoted() } }
    if is_lost { return other.display() }
  }

  loses_report = would_replace_report(path) catch e {
    fail Unsure { reason: e.unquoted(), is_about_report: true }
  }

  if loses_report { "the file that the report is going to" } else { none }
}

// Whether saving an output to one path would replace what's at the other, or is about to be.
fn would_replace(output: Output, path: Path, other: Path) -> Bool {
  claim if succeeds and output == :trades {
    any io.is_same_file(one, two) returned answer {
      one == path and two == other and answer == result
    }
  }

  // The trades only follow the inputs, which exist. They may not go back to one, even a pipe.
  if output == :trades { return io.is_same_file(path, other) }

  // The limits left also follow the trades, whose file may be a stream or may not exist yet.
  match io.stat(other)?.kind {
    // What's written to a pipe or a terminal only follows what came before it.
    :pipe | :socket | :char_device => false
    none => io.is_within(path, other) and io.is_within(other, path)
    else => io.is_same_file(path, other)
  }
}

// Whether a path leads to the file that standard output was sent to. What's saved by the name of a
// stream, or a link to that name, only comes before the report.
fn would_replace_report(path: Path) -> Bool {
  if io.stat(path)?.kind != :file or is_stream_name(path.display()) { return false }
  if not io.is_same_file(path, "/dev/stdout") { return false }

  // Only a link that can be read could turn out to name a stream.
  target = file_details.link_target(path) catch _ { return true }
  not is_stream_name(target.utf8_lossy())
}

fn is_stream_name(name: Str) -> Bool {
  number = name.strip_prefix("/dev/fd/") else name.strip_prefix("/proc/self/fd/") else ""
  name == "/dev/stdout" or name == "/dev/stderr" or number.to_u64() is not none
}
