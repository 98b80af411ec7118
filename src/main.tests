// These tests run the real main on a simulated machine. This file has the main job, and the helpers
// for the files in command/, which have one subject each.
import server/scenarios {
  CommandResult, check_all_or_nothing, check_concurrent, main_host, read_file, run_command,
  write_file,
}
import ./samples { limits_header, priority_header, results_header }

pub const command = "results limits --out trades"
pub const command_with_left = "{command} --limits-left left"
pub const trades_header = "seller,seller_zone,buyer,buyer_zone,volume,route\n"

// Runs a test's commands on a machine whose files `results` and `limits` have these rows.
pub fn with_round(results: Str, limits: Str, scene: fn()) {
  with_files(results_header + results, limits, scene)
}

// The same, where each result ends with a priority.
pub fn with_priorities(results: Str, limits: Str, scene: fn()) {
  with_files(priority_header + results, limits, scene)
}

pub fn with_files(results_file: Str, limits: Str, scene: fn()) {
  limits_file = limits_header + limits
  files: [(Str, [u8])] = [("results", results_file.bytes), ("limits", limits_file.bytes)]
  scenarios.run(main, autostart: false, files: files, scene)
}

test "the trades are saved, and everyone is accounted for" with scenarios {
  results = "\"Wu, Li\",A,sold,6.5\nBo,B,bought,5\nCy,A,bought,1.5\nDi,B,sold,0"
  with_round(results, "A,B,3\nA,C,unlimited\nC,B,2", () => {
    stdout = """
      Pooled 6.5, paired 6.5, stranded 0.
      2 trades to file.

      Link       Limit  Used
      A > B          3     3
      A > C  unlimited     2
      C > B          2     2

      Participant  Zone  Side    Pooled  Paired  Stranded
      Bo           B     bought       5       5         0
      Cy           A     bought     1.5     1.5         0
      Di           B     sold         0       0         0
      Wu, Li       A     sold       6.5     6.5         0

      """
    expect run_command(command) == CommandResult { stdout }
    expect read_file("trades") == trades_header + """
      "Wu, Li",A,Bo,B,5,A > B (3); A > C > B (2)
      "Wu, Li",A,Cy,A,1.5,A

      """
  })
}

test "an empty round has no trades" with scenarios {
  with_round("", "", () => {
    expect run_command(command)
      == CommandResult { stdout: "Pooled 0, paired 0, stranded 0.\n0 trades to file.\n" }
    expect read_file("trades") == trades_header
  })
}

test "an input is never overwritten" with scenarios {
  name = each("results", "limits")
  with_round("", "", () => {
    before = read_file(name)
    expect run_command("results limits --out ./{name}")
      == CommandResult { exit_code: 2, stderr: "pairs: --out would overwrite {name}\n" }
    expect read_file(name) == before
  })
}

test "trades that can't be saved exit with 3, and print no report" with scenarios {
  with_round("", "", () => {
    expect run_command("results limits --out missing/trades") == CommandResult {
      exit_code: 3,
      stderr: "pairs: couldn't save the trades: missing/trades: no such file or folder\n",
    }
  })
}

test "whatever fails, the trades file is the old one or the whole new one" with scenarios {
  with_round("Ann,A,sold,5\nBo,B,bought,5", "A,B,9", () => {
    write_file("trades", "the last round's trades")
    check_all_or_nothing(command)
  })
}

test "the report says how many filings were saved" with scenarios {
  with_round("Ann,A,sold,10\nBo,A,sold,7\nCy,A,bought,7\nDi,A,bought,10", "", () => {
    expect run_command(command).stdout.lines()[1]
      == "2 trades to file, down from 3 in the first workable pairing."
    expect read_file("trades") == "{trades_header}Ann,A,Di,A,10,A\nBo,A,Cy,A,7,A\n"
  })
}

test "two runs that save to one file act as if one ran after the other" with scenarios {
  with_round("Ann,A,sold,5\nBo,B,bought,5", "A,B,9", () => {
    write_file("tighter", limits_header + "A,B,3")
    check_concurrent(command, "results tighter --out trades")
  })
}

test "stranded volume is shared pro rata, to the nearest step" with scenarios {
  results = """
    Ann,Upper,sold,10
    Bo,Upper,sold,30
    Cy,Upper,sold,60
    Di,Lower,bought,100
    Ed,Upper,sold,0
    """
  limits = "Upper,Lower,45"
  with_round(results, limits, () => {
    stdout = """
      Pooled 100, paired 45, stranded 55.
      3 trades to file.
      Shared in steps of 1.

      Stranded sales in Upper: 55
        100 was sold there and 0 was bought, and only 45 can leave.
        Upper > Lower is full at 45. Raising its limit would deliver more.
        Ann: 6 of 10 is stranded.
        Bo: 16 of 30 is stranded.
        Cy: 33 of 60 is stranded.

      Stranded purchases in Lower: 55
        0 was sold there and 100 was bought, and only 45 can arrive.
        Upper > Lower is full at 45. Raising its limit would deliver more.
        Di: 55 of 100 is stranded.

      Link           Limit  Used
      Upper > Lower     45    45

      Participant  Zone   Side    Pooled  Paired  Stranded  Priority  Filled
      Ann          Upper  sold        10       4         6         -   40.0%
      Bo           Upper  sold        30      14        16         -   46.6%
      Cy           Upper  sold        60      27        33         -   45.0%
      Di           Lower  bought     100      45        55         -   45.0%
      Ed           Upper  sold         0       0         0         -       -

      """
    expect run_command("{command} --share 1") == CommandResult { exit_code: 1, stdout }
    expect read_file("trades") == trades_header + """
      Ann,Upper,Di,Lower,4,Upper > Lower
      Bo,Upper,Di,Lower,14,Upper > Lower
      Cy,Upper,Di,Lower,27,Upper > Lower

      """
  })
}

test "those behind one link share it across zones, unless a tighter link holds them"
    with scenarios {
  results = "Ann,Upper,sold,100\nBo,Creek,sold,50\nCy,Hill,sold,50\nDi,Lower,bought,200"
  limits = "Upper,Junction,unlimited\nCreek,Junction,unlimited\nHill,Junction,5\nJunction,Lower,85"
  with_round(results, limits, () => {
    stdout = """
      Pooled 200, paired 85, stranded 115.
      3 trades to file.
      Shared in steps of 0.1.

      Stranded sales in Creek, Hill, Junction, Upper: 115
        200 was sold there and 0 was bought, and only 85 can leave.
        Junction > Lower is full at 85. Raising its limit would deliver more.
        Ann: 46.7 of 100 is stranded.
        Bo: 23.3 of 50 is stranded.
        Cy: 45 of 50 is stranded.

      Stranded purchases in Lower: 115
        0 was sold there and 200 was bought, and only 85 can arrive.
        Junction > Lower is full at 85. Raising its limit would deliver more.
        Di: 115 of 200 is stranded.

      Link                  Limit  Used
      Creek > Junction  unlimited  26.7
      Hill > Junction           5     5
      Junction > Lower         85    85
      Upper > Junction  unlimited  53.3

      Participant  Zone   Side    Pooled  Paired  Stranded  Priority  Filled
      Ann          Upper  sold       100    53.3      46.7         -   53.3%
      Bo           Creek  sold        50    26.7      23.3         -   53.4%
      Cy           Hill   sold        50       5        45         -   10.0%
      Di           Lower  bought     200      85       115         -   42.5%

      """
    expect run_command("{command} --share 0.1") == CommandResult { exit_code: 1, stdout }
    expect read_file("trades") == trades_header + """
      Ann,Upper,Di,Lower,53.3,Upper > Junction > Lower
      Bo,Creek,Di,Lower,26.7,Creek > Junction > Lower
      Cy,Hill,Di,Lower,5,Hill > Junction > Lower

      """
  })
}

test "an earlier priority is served first, and a blank one last" with scenarios {
  results = """
    Sam,Upper,sold,100,
    Hay,Lower,bought,10,
    Nuts,Lower,bought,20,10
    Town,Lower,bought,30,9
    Vines,Lower,bought,40,10
    """
  limits = "Upper,Lower,70"
  with_priorities(results, limits, () => {
    stdout = """
      Pooled 100, paired 70, stranded 30.
      3 trades to file.
      Shared in steps of 0.5.

      Stranded sales in Upper: 30
        100 was sold there and 0 was bought, and only 70 can leave.
        Upper > Lower is full at 70. Raising its limit would deliver more.
        Sam: 30 of 100 is stranded.

      Stranded purchases in Lower: 30
        0 was sold there and 100 was bought, and only 70 can arrive.
        Upper > Lower is full at 70. Raising its limit would deliver more.
        Hay: 10 of 10 is stranded.
        Nuts: 6.5 of 20 is stranded.
        Vines: 13.5 of 40 is stranded.

      Link           Limit  Used
      Upper > Lower     70    70

      Participant  Zone   Side    Pooled  Paired  Stranded  Priority  Filled
      Hay          Lower  bought      10       0        10         -    0.0%
      Nuts         Lower  bought      20    13.5       6.5        10   67.5%
      Sam          Upper  sold       100      70        30         -   70.0%
      Town         Lower  bought      30      30         0         9  100.0%
      Vines        Lower  bought      40    26.5      13.5        10   66.2%

      """
    expect run_command("{command} --share 0.5") == CommandResult { exit_code: 1, stdout }
    expect read_file("trades") == trades_header + """
      Sam,Upper,Nuts,Lower,13.5,Upper > Lower
      Sam,Upper,Town,Lower,30,Upper > Lower
      Sam,Upper,Vines,Lower,26.5,Upper > Lower

      """
  })
}

test "both sides' shares are delivered together" with scenarios {
  results = "Ann,A,sold,10,1\nBo,B,sold,10,2\nCy,C,bought,10,1\nDi,D,bought,10,2"
  limits = "A,C,unlimited\nA,D,6\nB,C,unlimited"
  with_priorities(results, limits, () => {
    stdout = """
      Pooled 20, paired 16, stranded 4.
      3 trades to file.
      Shared in steps of 1.

      Stranded sales in A, B, C: 4
        20 was sold there and 10 was bought, and only 6 can leave.
        A > D is full at 6. Raising its limit would deliver more.
        Bo: 4 of 10 is stranded.

      Stranded purchases in D: 4
        0 was sold there and 10 was bought, and only 6 can arrive.
        A > D is full at 6. Raising its limit would deliver more.
        Di: 4 of 10 is stranded.

      Link       Limit  Used
      A > C  unlimited     4
      A > D          6     6
      B > C  unlimited     6

      Participant  Zone  Side    Pooled  Paired  Stranded  Priority  Filled
      Ann          A     sold        10      10         0         1  100.0%
      Bo           B     sold        10       6         4         2   60.0%
      Cy           C     bought      10      10         0         1  100.0%
      Di           D     bought      10       6         4         2   60.0%

      """
    expect run_command("{command} --share 1") == CommandResult { exit_code: 1, stdout }
    expect read_file("trades") == trades_header + """
      Ann,A,Cy,C,4,A > C
      Ann,A,Di,D,6,A > D
      Bo,B,Cy,C,6,B > C

      """
  })
}

test "the largest results are shared in the smallest steps" with scenarios {
  results = """
    Bo,A,sold,1000000000000
    Ann,A,sold,1000000000000
    Cy,A,sold,2000000000000
    Di,B,bought,4000000000000
    """
  limits = "A,B,1000000000000.000002"
  with_round(results, limits, () => {
    stdout = """
      Pooled 4000000000000, paired 1000000000000.000002, stranded 2999999999999.999998.
      3 trades to file.
      Shared in steps of 0.000001.

      Stranded sales in A: 2999999999999.999998
        4000000000000 was sold there and 0 was bought, and only 1000000000000.000002 can leave.
        A > B is full at 1000000000000.000002. Raising its limit would deliver more.
        Ann: 749999999999.999999 of 1000000000000 is stranded.
        Bo: 750000000000 of 1000000000000 is stranded.
        Cy: 1499999999999.999999 of 2000000000000 is stranded.

      Stranded purchases in B: 2999999999999.999998
        0 was sold there and 4000000000000 was bought, and only 1000000000000.000002 can arrive.
        A > B is full at 1000000000000.000002. Raising its limit would deliver more.
        Di: 2999999999999.999998 of 4000000000000 is stranded.

      Link                  Limit                  Used
      A > B  1000000000000.000002  1000000000000.000002

      Participant  Zone  Side           Pooled                Paired              Stranded  Priority  Filled
      Ann          A     sold    1000000000000   250000000000.000001   749999999999.999999         -   25.0%
      Bo           A     sold    1000000000000          250000000000          750000000000         -   25.0%
      Cy           A     sold    2000000000000   500000000000.000001  1499999999999.999999         -   25.0%
      Di           B     bought  4000000000000  1000000000000.000002  2999999999999.999998         -   25.0%

      """
    expect run_command("{command} --share 0.000001") == CommandResult { exit_code: 1, stdout }
    expect read_file("trades") == trades_header + """
      Ann,A,Di,B,250000000000.000001,A > B
      Bo,A,Di,B,250000000000,A > B
      Cy,A,Di,B,500000000000.000001,A > B

      """
  })
}

test "a round with nothing stranded still says that it was shared" with scenarios {
  with_priorities("Ann,A,sold,5,1E9\nBo,A,bought,5,", "", () => {
    stdout = """
      Pooled 5, paired 5, stranded 0.
      1 trade to file.
      Shared in steps of 2.5.

      Participant  Zone  Side    Pooled  Paired  Stranded    Priority  Filled
      Ann          A     sold         5       5         0  1000000000  100.0%
      Bo           A     bought       5       5         0           -  100.0%

      """
    expect run_command("{command} --share {each("2.5", "2.50", "25e-1")}")
      == CommandResult { stdout }
  })
}

test "a bad step exits with 2, and saves nothing" with scenarios {
  step = each("0", "0.0", "-1", "0.0000001", "1,000", "tenth", "unlimited", "1e13", "")
  with_round("", "", () => {
    expect run_command("{command} --share={step}") == CommandResult {
      exit_code: 2,
      stderr: "pairs: --share must be a volume above 0, with at most 6 decimal places\n",
    }

    expect read_file("trades") is none
  })
}

test "a limit that isn't a whole number of steps exits with 2" with scenarios {
  with_round("Ann,A,sold,5\nBo,B,bought,5", "A,B,2.55", () => {
    expect run_command("{command} --share 0.1") == CommandResult {
      exit_code: 2,
      stderr: "pairs: limits: line 2: the limit 2.55 isn't a whole number of steps of 0.1\n",
    }

    expect read_file("trades") is none
  })
}

test "a bad priority exits with 2, but is ignored without --share" with scenarios {
  with_priorities("Ann,A,sold,5,high\nBo,B,bought,5,1", "A,B,9", () => {
    expect run_command("{command} --share 1") == CommandResult {
      exit_code: 2,
      stderr: "pairs: results: line 2: the priority must be blank, "
        + "or a whole number from 1 to 1000000000\n",
    }

    stdout = """
      Pooled 5, paired 5, stranded 0.
      1 trade to file.

      Link   Limit  Used
      A > B      9     5

      Participant  Zone  Side    Pooled  Paired  Stranded
      Ann          A     sold         5       5         0
      Bo           B     bought       5       5         0

      """
    expect run_command(command) == CommandResult { stdout }
  })
}

const old_limits = "the last round's limits"
const not_saved = "pairs: the trades are saved, but the limits left aren't"

test "each round is cleared within what the last one left" with scenarios {
  limits = "Upper,Junction,unlimited\nLower,Upper,0\nLower,Junction,20.00\nJunction,Lower,1E2"
  with_round("Ann,Upper,sold,60.5\nBo,Lower,bought,60.5", limits, () => {
    stdout = """
      Pooled 60.5, paired 60.5, stranded 0.
      1 trade to file.

      Link                  Limit  Used
      Junction > Lower        100  60.5
      Lower > Junction         20     0
      Lower > Upper             0     0
      Upper > Junction  unlimited  60.5

      Participant  Zone   Side    Pooled  Paired  Stranded
      Ann          Upper  sold      60.5    60.5         0
      Bo           Lower  bought    60.5    60.5         0

      """
    expect run_command(command_with_left) == CommandResult { stdout }
    expect read_file("left") == season_limits("39.5", "20")

    write_results("Cy,Upper,sold,50\nDi,Lower,bought,50")
    second = """
      Pooled 50, paired 39.5, stranded 10.5.
      1 trade to file.

      Stranded sales in Junction, Upper: 10.5
        50 was sold there and 0 was bought, and only 39.5 can leave.
        Junction > Lower is full at 39.5. Raising its limit would deliver more.
        Cy: 10.5 of 50 is stranded.

      Stranded purchases in Lower: 10.5
        0 was sold there and 50 was bought, and only 39.5 can arrive.
        Junction > Lower is full at 39.5. Raising its limit would deliver more.
        Di: 10.5 of 50 is stranded.

      Link                  Limit  Used
      Junction > Lower       39.5  39.5
      Lower > Junction         20     0
      Lower > Upper             0     0
      Upper > Junction  unlimited  39.5

      Participant  Zone   Side    Pooled  Paired  Stranded
      Cy           Upper  sold        50    39.5      10.5
      Di           Lower  bought      50    39.5      10.5

      """
    expect run_command("results left --out trades --limits-left later")
      == CommandResult { exit_code: 1, stdout: second }
    expect read_file("later") == season_limits("0", "20")

    write_results("Ed,Lower,sold,0.000001\nFay,Junction,bought,0.000001")
    third = """
      Pooled 0.000001, paired 0.000001, stranded 0.
      1 trade to file.

      Link                  Limit      Used
      Junction > Lower          0         0
      Lower > Junction         20  0.000001
      Lower > Upper             0         0
      Upper > Junction  unlimited         0

      Participant  Zone      Side      Pooled    Paired  Stranded
      Ed           Lower     sold    0.000001  0.000001         0
      Fay          Junction  bought  0.000001  0.000001         0

      """
    back_to_left = "results later --out trades --limits-left left"
    expect run_command(back_to_left) == CommandResult { stdout: third }
    expect read_file("left") == season_limits("0", "19.999999")

    write_results("Ed,Lower,sold,5\nFay,Junction,bought,6")
    expect run_command(back_to_left) == CommandResult {
      exit_code: 2,
      stderr: "pairs: results: the pool doesn't balance: 5 was sold and 6 was bought\n",
    }

    write_results("")
    last = """
      Pooled 0, paired 0, stranded 0.
      0 trades to file.

      Link                  Limit  Used
      Junction > Lower          0     0
      Lower > Junction  19.999999     0
      Lower > Upper             0     0
      Upper > Junction  unlimited     0

      """
    expect run_command("results left --out trades") == CommandResult { stdout: last }
  })
}

fn write_results(rows: Str) { write_file("results", results_header + rows) }

fn season_limits(down: Str, up: Str) -> Text {
  """
    from,to,limit
    Junction,Lower,{down}
    Lower,Junction,{up}
    Lower,Upper,0
    Upper,Junction,unlimited

    """
}

test "a shared round's limits left have no other columns, and are read back" with scenarios {
  hill = `"Hill, ""Top"""`
  with_round("Ann,{hill},sold,10\nBo,{hill},sold,30\nCy,Lower,bought,40", "", () => {
    write_file(
      "limits",
      "note,limit,to,from\nchoke,12,Lower,{hill}\n,15,Creek,{hill}\n,8,Lower,Creek",
    )
    stdout = """
      Pooled 40, paired 20, stranded 20.
      2 trades to file.
      Shared in steps of 0.5.

      Stranded sales in Creek, Hill, "Top": 20
        40 was sold there and 0 was bought, and only 20 can leave.
        Creek > Lower is full at 8. Raising its limit would deliver more.
        Hill, "Top" > Lower is full at 12. Raising its limit would deliver more.
        Ann: 5 of 10 is stranded.
        Bo: 15 of 30 is stranded.

      Stranded purchases in Lower: 20
        0 was sold there and 40 was bought, and only 20 can arrive.
        Creek > Lower is full at 8. Raising its limit would deliver more.
        Hill, "Top" > Lower is full at 12. Raising its limit would deliver more.
        Cy: 20 of 40 is stranded.

      Link                 Limit  Used
      Creek > Lower            8     8
      Hill, "Top" > Creek     15     8
      Hill, "Top" > Lower     12    12

      Participant  Zone         Side    Pooled  Paired  Stranded  Priority  Filled
      Ann          Hill, "Top"  sold        10       5         5         -   50.0%
      Bo           Hill, "Top"  sold        30      15        15         -   50.0%
      Cy           Lower        bought      40      20        20         -   50.0%

      """
    expect run_command("{command_with_left} --share 0.5") == CommandResult { exit_code: 1, stdout }
    expect read_file("left") == "from,to,limit\nCreek,Lower,0\n{hill},Creek,7\n{hill},Lower,0\n"

    write_results("")
    next = """
      Pooled 0, paired 0, stranded 0.
      0 trades to file.
      Shared in steps of 0.5.

      Link                 Limit  Used
      Creek > Lower            0     0
      Hill, "Top" > Creek      7     0
      Hill, "Top" > Lower      0     0

      """
    expect run_command("results left --out trades --share 0.5") == CommandResult { stdout: next }
  })
}

test "saving the limits left changes nothing in the trades or the report" with scenarios {
  sharing = each("", " --share 1")
  with_round("Ann,A,sold,6\nBo,A,sold,4\nCy,B,bought,10", "A,B,3\nA,C,9\nC,B,2", () => {
    without = run_command("results limits --out plain{sharing}")
    expect read_file("left") is none
    expect run_command("{command_with_left}{sharing}") == without
    expect read_file("trades") == read_file("plain")
    expect read_file("left") == "from,to,limit\nA,B,0\nA,C,7\nC,B,0\n"
  })
}

test "the limits left never overwrite an input or the trades" with scenarios {
  (name, has_old_trades) = (each("results", "limits", "trades"), each(false, true))
  with_round("Ann,A,sold,5\nBo,B,bought,5", "A,B,9", () => {
    if has_old_trades { write_file("trades", "the last round's trades") }
    before = (read_file(name), read_file("trades"))
    expect run_command("{command} --limits-left {each("", "./")}{name}")
      == CommandResult { exit_code: 2, stderr: "pairs: --limits-left would overwrite {name}\n" }
    expect (read_file(name), read_file("trades")) == before
  })
}

test "new trades are kept if the limits left turn out to have the same file" with scenarios {
  with_round("Ann,A,sold,5\nBo,B,bought,5", "A,B,9", () => {
    main_host().edit_disk(disk => { disk.ignores_case = true })
    expect run_command("{command} --limits-left TRADES")
      == CommandResult { exit_code: 3, stderr: "{not_saved}: TRADES would overwrite trades\n" }
    expect read_file("trades") == "{trades_header}Ann,A,Bo,B,5,A > B\n"
  })
}

test "a run that's stopped before its trades are saved changes no file" with scenarios {
  pair = "Ann,A,sold,5\nBo,B,bought,5"
  (results, options, exit_code, message) = each(
    (pair, "--out ./limits", 2, "--out would overwrite limits"),
    (pair, "--out trades --limits-left ./trades", 2, "--limits-left would overwrite trades"),
    // A mistake in the files comes ahead of a file that's in the way.
    (
      "Ann,A,sold,5\nBo,B,bought,2\nBO,B,bought,3",
      "--out trades --limits-left limits",
      2,
      "results: line 4: BO already has a result, on line 3",
    ),
    (
      pair,
      "--out missing/trades --limits-left left",
      3,
      "couldn't save the trades: missing/trades: no such file or folder",
    ),
  )
  with_round(results, "A,B,9", () => {
    names = ["results", "limits", "trades", "left"]
    before = names.map(name => read_file(name))
    expect run_command("results limits {options}")
      == CommandResult { exit_code, stderr: "pairs: {message}\n" }
    expect names.map(name => read_file(name)) == before
  })
}

test "limits left that can't be saved exit with 3, after the trades" with scenarios {
  (path, reason) = each(
    ("missing/left", "no such file or folder"),
    ("limits/left", "it isn't a folder"),
    ("left", "access is denied"),
  )
  with_round("Ann,A,sold,5\nBo,B,bought,5", "A,B,9", () => {
    write_file("left", old_limits)
    main_host().edit_disk(disk => { disk.denied = ["left"] })
    expect run_command("{command} --limits-left {path}")
      == CommandResult { exit_code: 3, stderr: "{not_saved}: {path}: {reason}\n" }
    main_host().edit_disk(disk => { disk.denied = [] })
    expect read_file("trades") == "{trades_header}Ann,A,Bo,B,5,A > B\n"
    expect read_file("left") == old_limits
  })
}

test "a round that gets no trades leaves the old limits left" with scenarios {
  (options, exit_code) =
    each(("--out missing/trades", 3), ("--out limits", 2), ("--out trades --share 2", 2))
  with_round("Ann,A,sold,5\nBo,B,bought,5", "A,B,9", () => {
    write_file("left", old_limits)
    result = run_command("results limits {options} --limits-left left")
    expect result.exit_code == exit_code and result.stdout == ""
    expect read_file("left") == old_limits
  })
}

test "whatever fails, the limits left are the old file or the whole new one" with scenarios {
  with_round("Ann,A,sold,5\nBo,B,bought,5", "A,B,9", () => {
    // The two files aren't saved as a pair, so the trades start as they're going to end.
    write_file("trades", "{trades_header}Ann,A,Bo,B,5,A > B\n")
    write_file("left", old_limits)
    check_all_or_nothing(command_with_left)
  })
}

test "two runs that leave limits in one file act as if one ran after the other" with scenarios {
  with_round("Ann,A,sold,5\nBo,B,bought,5", "A,B,9", () => {
    write_file("tighter", limits_header + "A,B,3")
    check_concurrent(command_with_left, "results tighter --out other --limits-left left")
  })
}

test "equal trades don't pass each other" with scenarios {
  results = "Ann,A,sold,20\nCy,A,bought,10\nDi,A,bought,20\nAbe,B,sold,30\nBo,B,bought,20"
  limits = "A,B,30\nB,A,30"
  with_round(results, limits, () => {
    stdout = """
      Pooled 50, paired 50, stranded 0.
      3 trades to file, down from 4 in the first workable pairing.

      Link   Limit  Used
      A > B     30     0
      B > A     30    10

      Participant  Zone  Side    Pooled  Paired  Stranded
      Abe          B     sold        30      30         0
      Ann          A     sold        20      20         0
      Bo           B     bought      20      20         0
      Cy           A     bought      10      10         0
      Di           A     bought      20      20         0

      """
    expect run_command(command_with_left) == CommandResult { stdout }
    expect read_file("trades") == trades_header + """
      Abe,B,Bo,B,20,B
      Abe,B,Cy,A,10,B > A
      Ann,A,Di,A,20,A

      """
    expect read_file("left") == "from,to,limit\nA,B,30\nB,A,20\n"
  })
}

test "equal trades don't pass each other, even if one goes by several links" with scenarios {
  results = "Ann,A,sold,20\nCy,A,bought,10\nDi,A,bought,20\nAbe,B,sold,30\nBo,B,bought,20"
  with_round(results, "A,B,30\nB,C,30\nC,A,30", () => {
    stdout = """
      from,to,limit
      A,B,30
      B,C,20
      C,A,20
      Pooled 50, paired 50, stranded 0.
      3 trades to file, down from 4 in the first workable pairing.

      Link   Limit  Used
      A > B     30     0
      B > C     30    10
      C > A     30    10

      Participant  Zone  Side    Pooled  Paired  Stranded
      Abe          B     sold        30      30         0
      Ann          A     sold        20      20         0
      Bo           B     bought      20      20         0
      Cy           A     bought      10      10         0
      Di           A     bought      20      20         0

      """
    expect run_command("{command} --limits-left /dev/stdout") == CommandResult { stdout }
  })
}

test "equal shares don't pass each other for part of the way" with scenarios {
  results = """
    Ann,A,sold,30
    Al,A,bought,30
    Ben,B,sold,30
    Bev,B,sold,20
    Bo,B,bought,20
    Cy,C,bought,30
    """
  limits = "A,B,30\nB,A,30\nB,C,30"
  with_round(results, limits, () => {
    stdout = """
      Pooled 80, paired 80, stranded 0.
      3 trades to file, down from 4 in the first workable pairing.
      Shared in steps of 1.

      Link   Limit  Used
      A > B     30     0
      B > A     30     0
      B > C     30    30

      Participant  Zone  Side    Pooled  Paired  Stranded  Priority  Filled
      Al           A     bought      30      30         0         -  100.0%
      Ann          A     sold        30      30         0         -  100.0%
      Ben          B     sold        30      30         0         -  100.0%
      Bev          B     sold        20      20         0         -  100.0%
      Bo           B     bought      20      20         0         -  100.0%
      Cy           C     bought      30      30         0         -  100.0%

      """
    expect run_command("{command_with_left} --share 1") == CommandResult { stdout }
    expect read_file("trades") == trades_header + """
      Ann,A,Al,A,30,A
      Ben,B,Cy,C,30,B > C
      Bev,B,Bo,B,20,B

      """
    expect read_file("left") == "from,to,limit\nA,B,30\nB,A,30\nB,C,0\n"
  })
}

test "a trade takes no limited detour beside an unlimited link" with scenarios {
  results = "Eve,E,sold,5\nFay,F,sold,6\nAnn,A,sold,20\nDi,D,bought,12\nEd,E,bought,19"
  limits = "A,C,8\nA,D,10\nC,D,unlimited\nD,E,unlimited\nF,D,2\nF,E,unlimited"
  with_round(results, limits, () => {
    stdout = """
      Pooled 31, paired 29, stranded 2.
      4 trades to file.

      Stranded sales in A: 2
        20 was sold there and 0 was bought, and only 18 can leave.
        A > C is full at 8. Raising its limit would deliver more.
        A > D is full at 10. Raising its limit would deliver more.
        Ann: 2 of 20 is stranded.

      Stranded purchases in C, D, E, F: 2
        11 was sold there and 31 was bought, and only 18 can arrive.
        A > C is full at 8. Raising its limit would deliver more.
        A > D is full at 10. Raising its limit would deliver more.
        Ed: 2 of 19 is stranded.

      Link       Limit  Used
      A > C          8     8
      A > D         10    10
      C > D  unlimited     8
      D > E  unlimited     6
      F > D          2     0
      F > E  unlimited     6

      Participant  Zone  Side    Pooled  Paired  Stranded
      Ann          A     sold        20      18         2
      Di           D     bought      12      12         0
      Ed           E     bought      19      17         2
      Eve          E     sold         5       5         0
      Fay          F     sold         6       6         0

      """
    expect run_command(command_with_left) == CommandResult { exit_code: 1, stdout }
    expect read_file("left")
      == "from,to,limit\nA,C,0\nA,D,0\nC,D,unlimited\nD,E,unlimited\nF,D,2\nF,E,unlimited\n"
  })
}

test "a trade doesn't send its own water both ways" with scenarios {
  results = "Ann,A,sold,7\nFay,F,sold,16\nGil,G,bought,23"
  limits = "A,B,4\nA,G,10\nB,A,5\nB,C,6\nC,G,9\nE,A,6\nF,B,7\nF,E,7"
  with_round(results, limits, () => {
    stdout = """
      Pooled 23, paired 16, stranded 7.
      2 trades to file.

      Stranded sales in A, B, E, F: 7
        23 was sold there and 0 was bought, and only 16 can leave.
        A > G is full at 10. Raising its limit would deliver more.
        B > C is full at 6. Raising its limit would deliver more.
        Fay: 7 of 16 is stranded.

      Stranded purchases in C, G: 7
        0 was sold there and 23 was bought, and only 16 can arrive.
        A > G is full at 10. Raising its limit would deliver more.
        B > C is full at 6. Raising its limit would deliver more.
        Gil: 7 of 23 is stranded.

      Link   Limit  Used
      A > B      4     0
      A > G     10    10
      B > A      5     1
      B > C      6     6
      C > G      9     6
      E > A      6     2
      F > B      7     7
      F > E      7     2

      Participant  Zone  Side    Pooled  Paired  Stranded
      Ann          A     sold         7       7         0
      Fay          F     sold        16       9         7
      Gil          G     bought      23      16         7

      """
    expect run_command(command_with_left) == CommandResult { exit_code: 1, stdout }
    expect read_file("left")
      == "from,to,limit\nA,B,4\nA,G,0\nB,A,4\nB,C,0\nC,G,3\nE,A,4\nF,B,0\nF,E,5\n"
  })
}

test "a longer way is taken if it has no limit" with scenarios {
  results = "Ann,A,sold,5\nBo,B,bought,5"
  limits = "A,B,10\nA,C,unlimited\nC,B,unlimited"
  with_round(results, limits, () => {
    stdout = """
      Pooled 5, paired 5, stranded 0.
      1 trade to file.

      Link       Limit  Used
      A > B         10     0
      A > C  unlimited     5
      C > B  unlimited     5

      Participant  Zone  Side    Pooled  Paired  Stranded
      Ann          A     sold         5       5         0
      Bo           B     bought       5       5         0

      """
    expect run_command(command_with_left) == CommandResult { stdout }
    expect read_file("trades") == "{trades_header}Ann,A,Bo,B,5,A > C > B\n"
    expect run_command("{command_with_left} --share 2.5").exit_code == 0
    expect read_file("trades") == "{trades_header}Ann,A,Bo,B,5,A > C > B\n"
    expect read_file("left") == "from,to,limit\nA,B,10\nA,C,unlimited\nC,B,unlimited\n"
  })
}

test "the results may have a line break, and saving a filing may spend limits" with scenarios {
  results = """
    participant,zone,side,volume,note
    Ann,A,sold,10,"Lot 4
    River Road"
    Al,A,bought,6,
    Amy,A,bought,4,
    Bo,B,bought,10,
    Ben,B,sold,6,
    Bev,B,sold,4,
    """
  with_files(results, "A,B,10\nB,A,10", () => {
    stdout = """
      Pooled 20, paired 20, stranded 0.
      3 trades to file, down from 4 in the first workable pairing.

      Link   Limit  Used
      A > B     10    10
      B > A     10    10

      Participant  Zone  Side    Pooled  Paired  Stranded
      Al           A     bought       6       6         0
      Amy          A     bought       4       4         0
      Ann          A     sold        10      10         0
      Ben          B     sold         6       6         0
      Bev          B     sold         4       4         0
      Bo           B     bought      10      10         0

      """
    expect run_command(command_with_left) == CommandResult { stdout }
  })
}
