// How the command reads its files, spells their names and refuses their mistakes.
import server/scenarios { CommandResult, read_file, run_command, write_file }
import ../main { command, command_with_left, trades_header, with_files, with_round }

test "a spreadsheet's files are paired, and printed trades come before the report" with scenarios {
  results = "\u{feff}Volume, Side ,Participant,Zone,Note\r\n"
    + "6.5,Sell,\"Wu, Li\",upper,x\r\n,,,,\r\n5E0,buy, Bo ,LOWER,\r\n1.50,bought,Cy,Upper,\r\n"
  limits = "\r\nfrom,to,limit\r\nUpper,Lower,3\r\nUpper,Creek,Unlimited\r\nCreek,Lower,2\r\n"
  with_files(results, "", () => {
    write_file("limits", limits)
    stdout = """
      seller,seller_zone,buyer,buyer_zone,volume,route
      "Wu, Li",Upper,Bo,Lower,5,Upper > Lower (3); Upper > Creek > Lower (2)
      "Wu, Li",Upper,Cy,Upper,1.5,Upper
      Pooled 6.5, paired 6.5, stranded 0.
      2 trades to file.

      Link               Limit  Used
      Creek > Lower          2     2
      Upper > Creek  unlimited     2
      Upper > Lower          3     3

      Participant  Zone   Side    Pooled  Paired  Stranded
      Bo           Lower  bought       5       5         0
      Cy           Upper  bought     1.5     1.5         0
      Wu, Li       Upper  sold       6.5     6.5         0

      """
    expect run_command("results limits --out /dev/stdout") == CommandResult { stdout }
  })
}

test "bad input exits with 2, names the file and saves nothing" with scenarios {
  with_round("", "A,A,9", () => {
    expect run_command(command) == CommandResult {
      exit_code: 2,
      stderr: "pairs: limits: line 2: a link must join two different zones\n",
    }

    expect run_command("x limits --out trades")
      == CommandResult { exit_code: 2, stderr: "pairs: x: no such file or folder\n" }
    expect read_file("trades") is none
  })
}

test "a mistake in the results names that file, and leaves the old trades" with scenarios {
  with_round("Ann,A,sold,1", "", () => {
    write_file("trades", "the last round's trades")
    expect run_command(command) == CommandResult {
      exit_code: 2,
      stderr: "pairs: results: the pool doesn't balance: 1 was sold and 0 was bought\n",
    }

    expect read_file("trades") == "the last round's trades"
  })
}

test "a mistyped zone exits with 2, and leaves the old trades" with scenarios {
  results = "Ann,Upper Murray,sold,50\nBo,Upper  Murray,sold,30\nCy,Lower,bought,80"
  with_round(results, "Upper Murray,Lower,100", () => {
    write_file("trades", "the last round's trades")
    expect run_command(command) == CommandResult {
      exit_code: 2,
      stderr: "pairs: results: line 3: the limits never mention the zone \"Upper  Murray\", "
        + "where 30 was sold and 0 was bought\n",
    }

    expect read_file("trades") == "the last round's trades"
  })
}

test "a zone that balances by itself needs no link" with scenarios {
  results = "Ann,A,sold,5\nBo,B,bought,5\nCy,Bore,sold,3\nDi,Bore,bought,3\nEd,Idle,sold,0"
  with_round(results, "A,B,10", () => {
    stdout = """
      Pooled 8, paired 8, stranded 0.
      2 trades to file.

      Link   Limit  Used
      A > B     10     5

      Participant  Zone  Side    Pooled  Paired  Stranded
      Ann          A     sold         5       5         0
      Bo           B     bought       5       5         0
      Cy           Bore  sold         3       3         0
      Di           Bore  bought       3       3         0
      Ed           Idle  sold         0       0         0

      """
    expect run_command(command) == CommandResult { stdout }
    expect read_file("trades") == "{trades_header}Ann,A,Bo,B,5,A > B\nCy,Bore,Di,Bore,3,Bore\n"
  })
}

test "a zone that can't be read in a route exits with 2, and leaves the old trades" with scenarios {
  (results, limits, place) = each(
    (
      "Ann,A,sold,5\nCy,D,bought,5",
      "A,B > C,9\nB > C,D,9\nA,B,0\nB,C,0",
      `limits: line 2: the to zone "B > C"`,
    ),
    (
      "Ann,East;West,sold,5\nBo,East;West,bought,5",
      "A,B,9",
      `results: line 2: the zone "East;West"`,
    ),
  )
  with_round(results, limits, () => {
    write_file("trades", "the last round's trades")
    expect run_command(command) == CommandResult {
      exit_code: 2,
      stderr: "pairs: {place} can't have > or ; in it, since they separate the parts of a route\n",
    }

    expect read_file("trades") == "the last round's trades"
  })
}

test "a participant may have a route's separators, and a zone may have brackets" with scenarios {
  results = "Ann; Al,A,sold,5\nBo > Co,Zone (7),bought,5"
  with_round(results, "A,Zone (7),0\nA,C,5\nC,Zone (7),5", () => {
    stdout = """
      Pooled 5, paired 5, stranded 0.
      1 trade to file.

      Link          Limit  Used
      A > C             5     5
      A > Zone (7)      0     0
      C > Zone (7)      5     5

      Participant  Zone      Side    Pooled  Paired  Stranded
      Ann; Al      A         sold         5       5         0
      Bo > Co      Zone (7)  bought       5       5         0

      """
    expect run_command(command) == CommandResult { stdout }
    expect read_file("trades") == "{trades_header}Ann; Al,A,Bo > Co,Zone (7),5,A > C > Zone (7)\n"
  })
}

test "a name that a spreadsheet would run is written as it was given" with scenarios {
  with_round("=1+1,@A,sold,5\n-Bo,@A,bought,5", "", () => {
    expect run_command(command).exit_code == 0
    expect read_file("trades") == "{trades_header}=1+1,@A,-Bo,@A,5,@A\n"
  })
}

test "a zone is written as the limits spell it" with scenarios {
  results = "Aaron,UPPER,sold,0\nAnn,Upper,sold,5\nBo,lower,bought,5"
  limits = "Upper,Lower,9"
  with_round(results, limits, () => {
    stdout = """
      Pooled 5, paired 5, stranded 0.
      1 trade to file.

      Link           Limit  Used
      Upper > Lower      9     5

      Participant  Zone   Side    Pooled  Paired  Stranded
      Aaron        Upper  sold         0       0         0
      Ann          Upper  sold         5       5         0
      Bo           Lower  bought       5       5         0

      """
    expect run_command(command_with_left) == CommandResult { stdout }
    expect read_file("trades") == trades_header + """
      Ann,Upper,Bo,Lower,5,Upper > Lower

      """
    expect read_file("left") == "from,to,limit\nUpper,Lower,4\n"
  })
}

test "ditto marks that would lose a link exit with 2, and save nothing" with scenarios {
  with_round("Ann,A,sold,10\nDi,D,bought,10", "", () => {
    write_file("limits", "from,to,limit,note\nA,B,10,season\nB,C,10,\"\nC,D,10,\"\nD,A,5,winter\n")
    expect run_command(command_with_left) == CommandResult {
      exit_code: 2,
      stderr: "pairs: limits: line 3: a cell has a line break in it, "
        + "which may be from a stray quote or a ditto mark\n",
    }

    expect read_file("trades") is none and read_file("left") is none
  })
}
