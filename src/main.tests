// These tests run the real main on a simulated machine.
import server/scenarios { CommandResult, run_command }

// Runs a test's commands on a machine whose files `results` and `limits` have these rows.
fn with_round(results: Str, limits: Str, scene: fn()) {
  results_file = "participant,zone,side,volume\n{results}"
  limits_file = "from,to,limit\n{limits}"
  files: [(Str, [u8])] = [("results", results_file.bytes), ("limits", limits_file.bytes)]
  scenarios.run(main, autostart: false, files: files, scene)
}

test "a round is read" with scenarios {
  with_round("Ann,A,sold,5\nBo,B,bought,5", "A,B,9", () => {
    expect run_command("results limits") == CommandResult { stdout: "Pooled: 5\n" }
  })
}

test "bad input exits with 2, and names the file" with scenarios {
  with_round("", "A,A,9", () => {
    expect run_command("results limits") == CommandResult {
      exit_code: 2,
      stderr: "pairs: limits: line 2: a link must join two different zones\n",
    }

    expect run_command("x limits")
      == CommandResult { exit_code: 2, stderr: "pairs: x: no such file or folder\n" }
  })
}
