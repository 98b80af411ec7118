// Saving the two outputs: what they never replace, and what's left when a save fails.
// The scripts in test/ try what takes real links, pipes or redirection.
import server/scenarios {
  CommandResult, check_all_or_nothing, check_concurrent, main_host, read_file, run_command,
  write_file,
}
import ../main { command, command_with_left, trades_header, with_round }
import ../samples { limits_header }

const old_limits = "the last round's limits"
const not_saved = "pairs: the trades are saved, but the limits left aren't"

test "an input is never overwritten" with scenarios {
  name = each("results", "limits")
  with_round("", "", () => {
    before = read_file(name)
    expect run_command("results limits --out ./{name}")
      == CommandResult { exit_code: 2, stderr: "pairs: --out would overwrite {name}\n" }
    expect read_file(name) == before
  })
}

test "the limits left never overwrite an input or the trades" with scenarios {
  (name, has_old_trades) = (each("results", "limits", "trades"), each(false, true))
  with_round("Ann,A,sold,5\nBo,B,bought,5", "A,B,9", () => {
    if has_old_trades { write_file("trades", "the last round's trades") }
    before = (read_file(name), read_file("trades"))
    expect run_command("{command} --limits-left {each("", "./")}{name}")
      == CommandResult { exit_code: 2, stderr: "pairs: --limits-left would overwrite {name}\n" }
    expect (read_file(name), read_file("trades")) == before
  })
}

test "new trades are kept if the limits left turn out to have the same file" with scenarios {
  with_round("Ann,A,sold,5\nBo,B,bought,5", "A,B,9", () => {
    main_host().edit_disk(disk => { disk.ignores_case = true })
    expect run_command("{command} --limits-left TRADES")
      == CommandResult { exit_code: 3, stderr: "{not_saved}: TRADES would overwrite trades\n" }
    expect read_file("trades") == "{trades_header}Ann,A,Bo,B,5,A > B\n"
  })
}

test "a run that's stopped before its trades are saved changes no file" with scenarios {
  pair = "Ann,A,sold,5\nBo,B,bought,5"
  (results, options, exit_code, message) = each(
    (pair, "--out ./limits", 2, "--out would overwrite limits"),
    (pair, "--out trades --limits-left ./trades", 2, "--limits-left would overwrite trades"),
    // A mistake in the files comes ahead of a file that's in the way.
    (
      "Ann,A,sold,5\nBo,B,bought,2\nBO,B,bought,3",
      "--out trades --limits-left limits",
      2,
      "results: line 4: BO already has a result, on line 3",
    ),
    (
      pair,
      "--out missing/trades --limits-left left",
      3,
      "couldn't save the trades: missing/trades: no such file or folder",
    ),
  )
  with_round(results, "A,B,9", () => {
    names = ["results", "limits", "trades", "left"]
    before = names.map(name => read_file(name))
    expect run_command("results limits {options}")
      == CommandResult { exit_code, stderr: "pairs: {message}\n" }
    expect names.map(name => read_file(name)) == before
  })
}

test "trades that can't be saved exit with 3, and print no report" with scenarios {
  with_round("", "", () => {
    expect run_command("results limits --out missing/trades") == CommandResult {
      exit_code: 3,
      stderr: "pairs: couldn't save the trades: missing/trades: no such file or folder\n",
    }
  })
}

test "limits left that can't be saved exit with 3, after the trades" with scenarios {
  (path, reason) = each(
    ("missing/left", "no such file or folder"),
    ("limits/left", "it isn't a folder"),
    ("left", "access is denied"),
  )
  with_round("Ann,A,sold,5\nBo,B,bought,5", "A,B,9", () => {
    write_file("left", old_limits)
    main_host().edit_disk(disk => { disk.denied = ["left"] })
    expect run_command("{command} --limits-left {path}")
      == CommandResult { exit_code: 3, stderr: "{not_saved}: {path}: {reason}\n" }
    main_host().edit_disk(disk => { disk.denied = [] })
    expect read_file("trades") == "{trades_header}Ann,A,Bo,B,5,A > B\n"
    expect read_file("left") == old_limits
  })
}

test "a round that gets no trades leaves the old limits left" with scenarios {
  (options, exit_code) =
    each(("--out missing/trades", 3), ("--out limits", 2), ("--out trades --share 2", 2))
  with_round("Ann,A,sold,5\nBo,B,bought,5", "A,B,9", () => {
    write_file("left", old_limits)
    result = run_command("results limits {options} --limits-left left")
    expect result.exit_code == exit_code and result.stdout == ""
    expect read_file("left") == old_limits
  })
}

test "whatever fails, the trades file is the old one or the whole new one" with scenarios {
  with_round("Ann,A,sold,5\nBo,B,bought,5", "A,B,9", () => {
    write_file("trades", "the last round's trades")
    check_all_or_nothing(command)
  })
}

test "whatever fails, the limits left are the old file or the whole new one" with scenarios {
  with_round("Ann,A,sold,5\nBo,B,bought,5", "A,B,9", () => {
    // The two files aren't saved as a pair, so the trades start as they're going to end.
    write_file("trades", "{trades_header}Ann,A,Bo,B,5,A > B\n")
    write_file("left", old_limits)
    check_all_or_nothing(command_with_left)
  })
}

test "two runs that save to one file act as if one ran after the other" with scenarios {
  with_round("Ann,A,sold,5\nBo,B,bought,5", "A,B,9", () => {
    write_file("tighter", limits_header + "A,B,3")
    check_concurrent(command, "results tighter --out trades")
  })
}

test "two runs that leave limits in one file act as if one ran after the other" with scenarios {
  with_round("Ann,A,sold,5\nBo,B,bought,5", "A,B,9", () => {
    write_file("tighter", limits_header + "A,B,3")
    check_concurrent(command_with_left, "results tighter --out other --limits-left left")
  })
}
