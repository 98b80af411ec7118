// These tests run the real main on a simulated machine. This file has the main job, and the helpers
// for the files in command/, which have one subject each.
import server/scenarios { CommandResult, read_file, run_command }
import ./samples { limits_header, priority_header, results_header }

pub const command = "results limits --out trades"
pub const command_with_left = "{command} --limits-left left"
pub const trades_header = "seller,seller_zone,buyer,buyer_zone,volume,route\n"

// Runs a test's commands on a machine whose files `results` and `limits` have these rows.
pub fn with_round(results: Str, limits: Str, scene: fn()) {
  with_files(results_header + results, limits, scene)
}

// The same, where each result ends with a priority.
pub fn with_priorities(results: Str, limits: Str, scene: fn()) {
  with_files(priority_header + results, limits, scene)
}

pub fn with_files(results_file: Str, limits: Str, scene: fn()) {
  limits_file = limits_header + limits
  files: [(Str, [u8])] = [("results", results_file.bytes), ("limits", limits_file.bytes)]
  scenarios.run(main, autostart: false, files: files, scene)
}

test "the trades are saved, and everyone is accounted for" with scenarios {
  results = "\"Wu, Li\",A,sold,6.5\nBo,B,bought,5\nCy,A,bought,1.5\nDi,B,sold,0"
  with_round(results, "A,B,3\nA,C,unlimited\nC,B,2", () => {
    stdout = """
      Pooled 6.5, paired 6.5, stranded 0.
      2 trades to file.

      Link       Limit  Used
      A > B          3     3
      A > C  unlimited     2
      C > B          2     2

      Participant  Zone  Side    Pooled  Paired  Stranded
      Bo           B     bought       5       5         0
      Cy           A     bought     1.5     1.5         0
      Di           B     sold         0       0         0
      Wu, Li       A     sold       6.5     6.5         0

      """
    expect run_command(command) == CommandResult { stdout }
    expect read_file("trades") == trades_header + """
      "Wu, Li",A,Bo,B,5,A > B (3); A > C > B (2)
      "Wu, Li",A,Cy,A,1.5,A

      """
  })
}

test "an empty round has no trades" with scenarios {
  with_round("", "", () => {
    expect run_command(command)
      == CommandResult { stdout: "Pooled 0, paired 0, stranded 0.\n0 trades to file.\n" }
    expect read_file("trades") == trades_header
  })
}

test "the report says how many filings were saved" with scenarios {
  with_round("Ann,A,sold,10\nBo,A,sold,7\nCy,A,bought,7\nDi,A,bought,10", "", () => {
    expect run_command(command).stdout.lines()[1]
      == "2 trades to file, down from 3 in the first workable pairing."
    expect read_file("trades") == "{trades_header}Ann,A,Di,A,10,A\nBo,A,Cy,A,7,A\n"
  })
}
