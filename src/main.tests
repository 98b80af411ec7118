// These tests run the real main on a simulated machine. This file has the main job, and the helpers
// for the files in command/, which have one subject each.
import server/scenarios {
  CommandResult, check_all_or_nothing, check_concurrent, main_host, read_file, run_command,
  write_file,
}
import ./samples { limits_header, priority_header, results_header }

pub const command = "results limits --out trades"
pub const command_with_left = "{command} --limits-left left"
pub const trades_header = "seller,seller_zone,buyer,buyer_zone,volume,route\n"

// Runs a test's commands on a machine whose files `results` and `limits` have these rows.
pub fn with_round(results: Str, limits: Str, scene: fn()) {
  with_files(results_header + results, limits, scene)
}

// The same, where each result ends with a priority.
pub fn with_priorities(results: Str, limits: Str, scene: fn()) {
  with_files(priority_header + results, limits, scene)
}

pub fn with_files(results_file: Str, limits: Str, scene: fn()) {
  limits_file = limits_header + limits
  files: [(Str, [u8])] = [("results", results_file.bytes), ("limits", limits_file.bytes)]
  scenarios.run(main, autostart: false, files: files, scene)
}

test "the trades are saved, and everyone is accounted for" with scenarios {
  results = "\"Wu, Li\",A,sold,6.5\nBo,B,bought,5\nCy,A,bought,1.5\nDi,B,sold,0"
  with_round(results, "A,B,3\nA,C,unlimited\nC,B,2", () => {
    stdout = """
      Pooled 6.5, paired 6.5, stranded 0.
      2 trades to file.

      Link       Limit  Used
      A > B          3     3
      A > C  unlimited     2
      C > B          2     2

      Participant  Zone  Side    Pooled  Paired  Stranded
      Bo           B     bought       5       5         0
      Cy           A     bought     1.5     1.5         0
      Di           B     sold         0       0         0
      Wu, Li       A     sold       6.5     6.5         0

      """
    expect run_command(command) == CommandResult { stdout }
    expect read_file("trades") == trades_header + """
      "Wu, Li",A,Bo,B,5,A > B (3); A > C > B (2)
      "Wu, Li",A,Cy,A,1.5,A

      """
  })
}

test "an empty round has no trades" with scenarios {
  with_round("", "", () => {
    expect run_command(command)
      == CommandResult { stdout: "Pooled 0, paired 0, stranded 0.\n0 trades to file.\n" }
    expect read_file("trades") == trades_header
  })
}

test "an input is never overwritten" with scenarios {
  name = each("results", "limits")
  with_round("", "", () => {
    before = read_file(name)
    expect run_command("results limits --out ./{name}")
      == CommandResult { exit_code: 2, stderr: "pairs: --out would overwrite {name}\n" }
    expect read_file(name) == before
  })
}

test "trades that can't be saved exit with 3, and print no report" with scenarios {
  with_round("", "", () => {
    expect run_command("results limits --out missing/trades") == CommandResult {
      exit_code: 3,
      stderr: "pairs: couldn't save the trades: missing/trades: no such file or folder\n",
    }
  })
}

test "whatever fails, the trades file is the old one or the whole new one" with scenarios {
  with_round("Ann,A,sold,5\nBo,B,bought,5", "A,B,9", () => {
    write_file("trades", "the last round's trades")
    check_all_or_nothing(command)
  })
}

test "the report says how many filings were saved" with scenarios {
  with_round("Ann,A,sold,10\nBo,A,sold,7\nCy,A,bought,7\nDi,A,bought,10", "", () => {
    expect run_command(command).stdout.lines()[1]
      == "2 trades to file, down from 3 in the first workable pairing."
    expect read_file("trades") == "{trades_header}Ann,A,Di,A,10,A\nBo,A,Cy,A,7,A\n"
  })
}

test "two runs that save to one file act as if one ran after the other" with scenarios {
  with_round("Ann,A,sold,5\nBo,B,bought,5", "A,B,9", () => {
    write_file("tighter", limits_header + "A,B,3")
    check_concurrent(command, "results tighter --out trades")
  })
}

const old_limits = "the last round's limits"
const not_saved = "pairs: the trades are saved, but the limits left aren't"

test "each round is cleared within what the last one left" with scenarios {
  limits = "Upper,Junction,unlimited\nLower,Upper,0\nLower,Junction,20.00\nJunction,Lower,1E2"
  with_round("Ann,Upper,sold,60.5\nBo,Lower,bought,60.5", limits, () => {
    stdout = """
      Pooled 60.5, paired 60.5, stranded 0.
      1 trade to file.

      Link                  Limit  Used
      Junction > Lower        100  60.5
      Lower > Junction         20     0
      Lower > Upper             0     0
      Upper > Junction  unlimited  60.5

      Participant  Zone   Side    Pooled  Paired  Stranded
      Ann          Upper  sold      60.5    60.5         0
      Bo           Lower  bought    60.5    60.5         0

      """
    expect run_command(command_with_left) == CommandResult { stdout }
    expect read_file("left") == season_limits("39.5", "20")

    write_results("Cy,Upper,sold,50\nDi,Lower,bought,50")
    second = """
      Pooled 50, paired 39.5, stranded 10.5.
      1 trade to file.

      Stranded sales in Junction, Upper: 10.5
        50 was sold there and 0 was bought, and only 39.5 can leave.
        Junction > Lower is full at 39.5. Raising its limit would deliver more.
        Cy: 10.5 of 50 is stranded.

      Stranded purchases in Lower: 10.5
        0 was sold there and 50 was bought, and only 39.5 can arrive.
        Junction > Lower is full at 39.5. Raising its limit would deliver more.
        Di: 10.5 of 50 is stranded.

      Link                  Limit  Used
      Junction > Lower       39.5  39.5
      Lower > Junction         20     0
      Lower > Upper             0     0
      Upper > Junction  unlimited  39.5

      Participant  Zone   Side    Pooled  Paired  Stranded
      Cy           Upper  sold        50    39.5      10.5
      Di           Lower  bought      50    39.5      10.5

      """
    expect run_command("results left --out trades --limits-left later")
      == CommandResult { exit_code: 1, stdout: second }
    expect read_file("later") == season_limits("0", "20")

    write_results("Ed,Lower,sold,0.000001\nFay,Junction,bought,0.000001")
    third = """
      Pooled 0.000001, paired 0.000001, stranded 0.
      1 trade to file.

      Link                  Limit      Used
      Junction > Lower          0         0
      Lower > Junction         20  0.000001
      Lower > Upper             0         0
      Upper > Junction  unlimited         0

      Participant  Zone      Side      Pooled    Paired  Stranded
      Ed           Lower     sold    0.000001  0.000001         0
      Fay          Junction  bought  0.000001  0.000001         0

      """
    back_to_left = "results later --out trades --limits-left left"
    expect run_command(back_to_left) == CommandResult { stdout: third }
    expect read_file("left") == season_limits("0", "19.999999")

    write_results("Ed,Lower,sold,5\nFay,Junction,bought,6")
    expect run_command(back_to_left) == CommandResult {
      exit_code: 2,
      stderr: "pairs: results: the pool doesn't balance: 5 was sold and 6 was bought\n",
    }

    write_results("")
    last = """
      Pooled 0, paired 0, stranded 0.
      0 trades to file.

      Link                  Limit  Used
      Junction > Lower          0     0
      Lower > Junction  19.999999     0
      Lower > Upper             0     0
      Upper > Junction  unlimited     0

      """
    expect run_command("results left --out trades") == CommandResult { stdout: last }
  })
}

fn write_results(rows: Str) { write_file("results", results_header + rows) }

fn season_limits(down: Str, up: Str) -> Text {
  """
    from,to,limit
    Junction,Lower,{down}
    Lower,Junction,{up}
    Lower,Upper,0
    Upper,Junction,unlimited

    """
}

test "a shared round's limits left have no other columns, and are read back" with scenarios {
  hill = `"Hill, ""Top"""`
  with_round("Ann,{hill},sold,10\nBo,{hill},sold,30\nCy,Lower,bought,40", "", () => {
    write_file(
      "limits",
      "note,limit,to,from\nchoke,12,Lower,{hill}\n,15,Creek,{hill}\n,8,Lower,Creek",
    )
    stdout = """
      Pooled 40, paired 20, stranded 20.
      2 trades to file.
      Shared in steps of 0.5.

      Stranded sales in Creek, Hill, "Top": 20
        40 was sold there and 0 was bought, and only 20 can leave.
        Creek > Lower is full at 8. Raising its limit would deliver more.
        Hill, "Top" > Lower is full at 12. Raising its limit would deliver more.
        Ann: 5 of 10 is stranded.
        Bo: 15 of 30 is stranded.

      Stranded purchases in Lower: 20
        0 was sold there and 40 was bought, and only 20 can arrive.
        Creek > Lower is full at 8. Raising its limit would deliver more.
        Hill, "Top" > Lower is full at 12. Raising its limit would deliver more.
        Cy: 20 of 40 is stranded.

      Link                 Limit  Used
      Creek > Lower            8     8
      Hill, "Top" > Creek     15     8
      Hill, "Top" > Lower     12    12

      Participant  Zone         Side    Pooled  Paired  Stranded  Priority  Filled
      Ann          Hill, "Top"  sold        10       5         5         -   50.0%
      Bo           Hill, "Top"  sold        30      15        15         -   50.0%
      Cy           Lower        bought      40      20        20         -   50.0%

      """
    expect run_command("{command_with_left} --share 0.5") == CommandResult { exit_code: 1, stdout }
    expect read_file("left") == "from,to,limit\nCreek,Lower,0\n{hill},Creek,7\n{hill},Lower,0\n"

    write_results("")
    next = """
      Pooled 0, paired 0, stranded 0.
      0 trades to file.
      Shared in steps of 0.5.

      Link                 Limit  Used
      Creek > Lower            0     0
      Hill, "Top" > Creek      7     0
      Hill, "Top" > Lower      0     0

      """
    expect run_command("results left --out trades --share 0.5") == CommandResult { stdout: next }
  })
}

test "saving the limits left changes nothing in the trades or the report" with scenarios {
  sharing = each("", " --share 1")
  with_round("Ann,A,sold,6\nBo,A,sold,4\nCy,B,bought,10", "A,B,3\nA,C,9\nC,B,2", () => {
    without = run_command("results limits --out plain{sharing}")
    expect read_file("left") is none
    expect run_command("{command_with_left}{sharing}") == without
    expect read_file("trades") == read_file("plain")
    expect read_file("left") == "from,to,limit\nA,B,0\nA,C,7\nC,B,0\n"
  })
}

test "the limits left never overwrite an input or the trades" with scenarios {
  (name, has_old_trades) = (each("results", "limits", "trades"), each(false, true))
  with_round("Ann,A,sold,5\nBo,B,bought,5", "A,B,9", () => {
    if has_old_trades { write_file("trades", "the last round's trades") }
    before = (read_file(name), read_file("trades"))
    expect run_command("{command} --limits-left {each("", "./")}{name}")
      == CommandResult { exit_code: 2, stderr: "pairs: --limits-left would overwrite {name}\n" }
    expect (read_file(name), read_file("trades")) == before
  })
}

test "new trades are kept if the limits left turn out to have the same file" with scenarios {
  with_round("Ann,A,sold,5\nBo,B,bought,5", "A,B,9", () => {
    main_host().edit_disk(disk => { disk.ignores_case = true })
    expect run_command("{command} --limits-left TRADES")
      == CommandResult { exit_code: 3, stderr: "{not_saved}: TRADES would overwrite trades\n" }
    expect read_file("trades") == "{trades_header}Ann,A,Bo,B,5,A > B\n"
  })
}

test "a run that's stopped before its trades are saved changes no file" with scenarios {
  pair = "Ann,A,sold,5\nBo,B,bought,5"
  (results, options, exit_code, message) = each(
    (pair, "--out ./limits", 2, "--out would overwrite limits"),
    (pair, "--out trades --limits-left ./trades", 2, "--limits-left would overwrite trades"),
    // A mistake in the files comes ahead of a file that's in the way.
    (
      "Ann,A,sold,5\nBo,B,bought,2\nBO,B,bought,3",
      "--out trades --limits-left limits",
      2,
      "results: line 4: BO already has a result, on line 3",
    ),
    (
      pair,
      "--out missing/trades --limits-left left",
      3,
      "couldn't save the trades: missing/trades: no such file or folder",
    ),
  )
  with_round(results, "A,B,9", () => {
    names = ["results", "limits", "trades", "left"]
    before = names.map(name => read_file(name))
    expect run_command("results limits {options}")
      == CommandResult { exit_code, stderr: "pairs: {message}\n" }
    expect names.map(name => read_file(name)) == before
  })
}

test "limits left that can't be saved exit with 3, after the trades" with scenarios {
  (path, reason) = each(
    ("missing/left", "no such file or folder"),
    ("limits/left", "it isn't a folder"),
    ("left", "access is denied"),
  )
  with_round("Ann,A,sold,5\nBo,B,bought,5", "A,B,9", () => {
    write_file("left", old_limits)
    main_host().edit_disk(disk => { disk.denied = ["left"] })
    expect run_command("{command} --limits-left {path}")
      == CommandResult { exit_code: 3, stderr: "{not_saved}: {path}: {reason}\n" }
    main_host().edit_disk(disk => { disk.denied = [] })
    expect read_file("trades") == "{trades_header}Ann,A,Bo,B,5,A > B\n"
    expect read_file("left") == old_limits
  })
}

test "a round that gets no trades leaves the old limits left" with scenarios {
  (options, exit_code) =
    each(("--out missing/trades", 3), ("--out limits", 2), ("--out trades --share 2", 2))
  with_round("Ann,A,sold,5\nBo,B,bought,5", "A,B,9", () => {
    write_file("left", old_limits)
    result = run_command("results limits {options} --limits-left left")
    expect result.exit_code == exit_code and result.stdout == ""
    expect read_file("left") == old_limits
  })
}

test "whatever fails, the limits left are the old file or the whole new one" with scenarios {
  with_round("Ann,A,sold,5\nBo,B,bought,5", "A,B,9", () => {
    // The two files aren't saved as a pair, so the trades start as they're going to end.
    write_file("trades", "{trades_header}Ann,A,Bo,B,5,A > B\n")
    write_file("left", old_limits)
    check_all_or_nothing(command_with_left)
  })
}

test "two runs that leave limits in one file act as if one ran after the other" with scenarios {
  with_round("Ann,A,sold,5\nBo,B,bought,5", "A,B,9", () => {
    write_file("tighter", limits_header + "A,B,3")
    check_concurrent(command_with_left, "results tighter --out other --limits-left left")
  })
}
