// These tests run the real main on a simulated machine.
import server/scenarios {
  CommandResult, check_all_or_nothing, check_concurrent, read_file, run_command, write_file,
}

const command = "results limits --out trades"
const header = "seller,seller_zone,buyer,buyer_zone,volume,route\n"

// Runs a test's commands on a machine whose files `results` and `limits` have these rows.
fn with_round(results: Str, limits: Str, scene: fn()) {
  results_file = "participant,zone,side,volume\n{results}"
  limits_file = "from,to,limit\n{limits}"
  files: [(Str, [u8])] = [("results", results_file.bytes), ("limits", limits_file.bytes)]
  scenarios.run(main, autostart: false, files: files, scene)
}

test "the trades are saved, and everyone is accounted for" with scenarios {
  results = "\"Wu, Li\",A,sold,6.5\nBo,B,bought,5\nCy,A,bought,1.5\nDi,B,sold,0"
  with_round(results, "A,B,3\nA,C,unlimited\nC,B,2", () => {
    stdout = """
      Pooled 6.5, paired 6.5, stranded 0.
      2 trades to file.

      Link       Limit  Used
      A > B          3     3
      A > C  unlimited     2
      C > B          2     2

      Participant  Zone  Side    Pooled  Paired  Stranded
      Bo           B     bought       5       5         0
      Cy           A     bought     1.5     1.5         0
      Di           B     sold         0       0         0
      Wu, Li       A     sold       6.5     6.5         0

      """
    expect run_command(command) == CommandResult { stdout }
    expect read_file("trades") == header + """
      "Wu, Li",A,Bo,B,5,A > B (3); A > C > B (2)
      "Wu, Li",A,Cy,A,1.5,A

      """
  })
}

test "stranded volume exits with 1, and the rest is still filed" with scenarios {
  with_round("Ann,A,sold,5\nBo,B,bought,5", "A,B,3", () => {
    stdout = """
      Pooled 5, paired 3, stranded 2.
      1 trade to file.

      Stranded sales in A: 2
        5 was sold there and 0 was bought, and only 3 can leave.
        A > B is full at 3. Raising its limit would deliver more.
        Ann: 2 of 5 is stranded.

      Stranded purchases in B: 2
        0 was sold there and 5 was bought, and only 3 can arrive.
        A > B is full at 3. Raising its limit would deliver more.
        Bo: 2 of 5 is stranded.

      Link   Limit  Used
      A > B      3     3

      Participant  Zone  Side    Pooled  Paired  Stranded
      Ann          A     sold         5       3         2
      Bo           B     bought       5       3         2

      """
    expect run_command(command) == CommandResult { exit_code: 1, stdout }
    expect read_file("trades") == "{header}Ann,A,Bo,B,3,A > B\n"
  })
}

test "an empty round has no trades" with scenarios {
  with_round("", "", () => {
    expect run_command(command)
      == CommandResult { stdout: "Pooled 0, paired 0, stranded 0.\n0 trades to file.\n" }
    expect read_file("trades") == header
  })
}

test "bad input exits with 2, names the file and saves nothing" with scenarios {
  with_round("", "A,A,9", () => {
    expect run_command(command) == CommandResult {
      exit_code: 2,
      stderr: "pairs: limits: line 2: a link must join two different zones\n",
    }

    expect run_command("x limits --out trades")
      == CommandResult { exit_code: 2, stderr: "pairs: x: no such file or folder\n" }
    expect read_file("trades") is none
  })
}

test "a mistake in the results names that file, and leaves the old trades" with scenarios {
  with_round("Ann,A,sold,1", "", () => {
    write_file("trades", "the last round's trades")
    expect run_command(command) == CommandResult {
      exit_code: 2,
      stderr: "pairs: results: the pool doesn't balance: 1 was sold and 0 was bought\n",
    }

    expect read_file("trades") == "the last round's trades"
  })
}

test "a mistyped zone exits with 2, and leaves the old trades" with scenarios {
  results = "Ann,Upper Murray,sold,50\nBo,Upper  Murray,sold,30\nCy,Lower,bought,80"
  with_round(results, "Upper Murray,Lower,100", () => {
    write_file("trades", "the last round's trades")
    expect run_command(command) == CommandResult {
      exit_code: 2,
      stderr: "pairs: results: line 3: the limits never mention the zone \"Upper  Murray\", "
        + "where 30 was sold and 0 was bought\n",
    }

    expect read_file("trades") == "the last round's trades"
  })
}

test "a zone that balances by itself needs no link" with scenarios {
  results = "Ann,A,sold,5\nBo,B,bought,5\nCy,Bore,sold,3\nDi,Bore,bought,3\nEd,Idle,sold,0"
  with_round(results, "A,B,10", () => {
    stdout = """
      Pooled 8, paired 8, stranded 0.
      2 trades to file.

      Link   Limit  Used
      A > B     10     5

      Participant  Zone  Side    Pooled  Paired  Stranded
      Ann          A     sold         5       5         0
      Bo           B     bought       5       5         0
      Cy           Bore  sold         3       3         0
      Di           Bore  bought       3       3         0
      Ed           Idle  sold         0       0         0

      """
    expect run_command(command) == CommandResult { stdout }
    expect read_file("trades") == "{header}Ann,A,Bo,B,5,A > B\nCy,Bore,Di,Bore,3,Bore\n"
  })
}

test "a zone that's cut off by a closed link has its volume stranded" with scenarios {
  with_round("Ann,A,sold,5\nBo,B,bought,5", "A,B,0", () => {
    stdout = """
      Pooled 5, paired 0, stranded 5.
      0 trades to file.

      Stranded sales in A: 5
        5 was sold there and 0 was bought, and nothing can leave.
        A > B is closed. Raising its limit would deliver more.
        Ann: 5 of 5 is stranded.

      Stranded purchases in B: 5
        0 was sold there and 5 was bought, and nothing can arrive.
        A > B is closed. Raising its limit would deliver more.
        Bo: 5 of 5 is stranded.

      Link   Limit  Used
      A > B      0     0

      Participant  Zone  Side    Pooled  Paired  Stranded
      Ann          A     sold         5       0         5
      Bo           B     bought       5       0         5

      """
    expect run_command(command) == CommandResult { exit_code: 1, stdout }
    expect read_file("trades") == header
  })
}

test "a zone that can't be read in a route exits with 2, and leaves the old trades" with scenarios {
  (results, limits, place) = each(
    (
      "Ann,A,sold,5\nCy,D,bought,5",
      "A,B > C,9\nB > C,D,9\nA,B,0\nB,C,0",
      `limits: line 2: the to zone "B > C"`,
    ),
    (
      "Ann,East;West,sold,5\nBo,East;West,bought,5",
      "A,B,9",
      `results: line 2: the zone "East;West"`,
    ),
  )
  with_round(results, limits, () => {
    write_file("trades", "the last round's trades")
    expect run_command(command) == CommandResult {
      exit_code: 2,
      stderr: "pairs: {place} can't have > or ; in it, since they separate the parts of a route\n",
    }

    expect read_file("trades") == "the last round's trades"
  })
}

test "a participant may have a route's separators, and a zone may have brackets" with scenarios {
  results = "Ann; Al,A,sold,5\nBo > Co,Zone (7),bought,5"
  with_round(results, "A,Zone (7),0\nA,C,5\nC,Zone (7),5", () => {
    stdout = """
      Pooled 5, paired 5, stranded 0.
      1 trade to file.

      Link          Limit  Used
      A > C             5     5
      A > Zone (7)      0     0
      C > Zone (7)      5     5

      Participant  Zone      Side    Pooled  Paired  Stranded
      Ann; Al      A         sold         5       5         0
      Bo > Co      Zone (7)  bought       5       5         0

      """
    expect run_command(command) == CommandResult { stdout }
    expect read_file("trades") == "{header}Ann; Al,A,Bo > Co,Zone (7),5,A > C > Zone (7)\n"
  })
}

test "a name that a spreadsheet would run is written as it was given" with scenarios {
  with_round("=1+1,@A,sold,5\n-Bo,@A,bought,5", "", () => {
    expect run_command(command).exit_code == 0
    expect read_file("trades") == "{header}=1+1,@A,-Bo,@A,5,@A\n"
  })
}

test "an input is never overwritten" with scenarios {
  name = each("results", "limits")
  with_round("", "", () => {
    before = read_file(name)
    expect run_command("results limits --out ./{name}")
      == CommandResult { exit_code: 2, stderr: "pairs: --out would overwrite {name}\n" }
    expect read_file(name) == before
  })
}

test "trades that can't be saved exit with 3, and print no report" with scenarios {
  with_round("", "", () => {
    expect run_command("results limits --out missing/trades") == CommandResult {
      exit_code: 3,
      stderr: "pairs: couldn't save the trades: missing/trades: no such file or folder\n",
    }
  })
}

test "whatever fails, the trades file is the old one or the whole new one" with scenarios {
  with_round("Ann,A,sold,5\nBo,B,bought,5", "A,B,9", () => {
    write_file("trades", "the last round's trades")
    check_all_or_nothing(command)
  })
}

test "the report says how many filings were saved" with scenarios {
  with_round("Ann,A,sold,10\nBo,A,sold,7\nCy,A,bought,7\nDi,A,bought,10", "", () => {
    expect run_command(command).stdout.lines()[1]
      == "2 trades to file, down from 3 in the first workable pairing."
    expect read_file("trades") == "{header}Ann,A,Di,A,10,A\nBo,A,Cy,A,7,A\n"
  })
}

test "two runs that save to one file act as if one ran after the other" with scenarios {
  with_round("Ann,A,sold,5\nBo,B,bought,5", "A,B,9", () => {
    write_file("tighter", "from,to,limit\nA,B,3")
    check_concurrent(command, "results tighter --out trades")
  })
}
