// What the command spends of the limits, and what it spares.
import server/scenarios { CommandResult, read_file, run_command }
import ../main { command, command_with_left, trades_header, with_files, with_round }

test "equal trades don't pass each other" with scenarios {
  results = "Ann,A,sold,20\nCy,A,bought,10\nDi,A,bought,20\nAbe,B,sold,30\nBo,B,bought,20"
  limits = "A,B,30\nB,A,30"
  with_round(results, limits, () => {
    stdout = """
      Pooled 50, paired 50, stranded 0.
      3 trades to file, down from 4 in the first workable pairing.

      Link   Limit  Used
      A > B     30     0
      B > A     30    10

      Participant  Zone  Side    Pooled  Paired  Stranded
      Abe          B     sold        30      30         0
      Ann          A     sold        20      20         0
      Bo           B     bought      20      20         0
      Cy           A     bought      10      10         0
      Di           A     bought      20      20         0

      """
    expect run_command(command_with_left) == CommandResult { stdout }
    expect read_file("trades") == trades_header + """
      Abe,B,Bo,B,20,B
      Abe,B,Cy,A,10,B > A
      Ann,A,Di,A,20,A

      """
    expect read_file("left") == "from,to,limit\nA,B,30\nB,A,20\n"
  })
}

test "equal trades don't pass each other, even if one goes by several links" with scenarios {
  results = "Ann,A,sold,20\nCy,A,bought,10\nDi,A,bought,20\nAbe,B,sold,30\nBo,B,bought,20"
  with_round(results, "A,B,30\nB,C,30\nC,A,30", () => {
    stdout = """
      from,to,limit
      A,B,30
      B,C,20
      C,A,20
      Pooled 50, paired 50, stranded 0.
      3 trades to file, down from 4 in the first workable pairing.

      Link   Limit  Used
      A > B     30     0
      B > C     30    10
      C > A     30    10

      Participant  Zone  Side    Pooled  Paired  Stranded
      Abe          B     sold        30      30         0
      Ann          A     sold        20      20         0
      Bo           B     bought      20      20         0
      Cy           A     bought      10      10         0
      Di           A     bought      20      20         0

      """
    expect run_command("{command} --limits-left /dev/stdout") == CommandResult { stdout }
  })
}

test "equal shares don't pass each other for part of the way" with scenarios {
  results = """
    Ann,A,sold,30
    Al,A,bought,30
    Ben,B,sold,30
    Bev,B,sold,20
    Bo,B,bought,20
    Cy,C,bought,30
    """
  limits = "A,B,30\nB,A,30\nB,C,30"
  with_round(results, limits, () => {
    stdout = """
      Pooled 80, paired 80, stranded 0.
      3 trades to file, down from 4 in the first workable pairing.
      Shared in steps of 1.

      Link   Limit  Used
      A > B     30     0
      B > A     30     0
      B > C     30    30

      Participant  Zone  Side    Pooled  Paired  Stranded  Priority  Filled
      Al           A     bought      30      30         0         -  100.0%
      Ann          A     sold        30      30         0         -  100.0%
      Ben          B     sold        30      30         0         -  100.0%
      Bev          B     sold        20      20         0         -  100.0%
      Bo           B     bought      20      20         0         -  100.0%
      Cy           C     bought      30      30         0         -  100.0%

      """
    expect run_command("{command_with_left} --share 1") == CommandResult { stdout }
    expect read_file("trades") == trades_header + """
      Ann,A,Al,A,30,A
      Ben,B,Cy,C,30,B > C
      Bev,B,Bo,B,20,B

      """
    expect read_file("left") == "from,to,limit\nA,B,30\nB,A,30\nB,C,0\n"
  })
}

test "a trade takes no limited detour beside an unlimited link" with scenarios {
  results = "Eve,E,sold,5\nFay,F,sold,6\nAnn,A,sold,20\nDi,D,bought,12\nEd,E,bought,19"
  limits = "A,C,8\nA,D,10\nC,D,unlimited\nD,E,unlimited\nF,D,2\nF,E,unlimited"
  with_round(results, limits, () => {
    stdout = """
      Pooled 31, paired 29, stranded 2.
      4 trades to file.

      Stranded sales in A: 2
        20 was sold there and 0 was bought, and only 18 can leave.
        A > C is full at 8. Raising its limit would deliver more.
        A > D is full at 10. Raising its limit would deliver more.
        Ann: 2 of 20 is stranded.

      Stranded purchases in C, D, E, F: 2
        11 was sold there and 31 was bought, and only 18 can arrive.
        A > C is full at 8. Raising its limit would deliver more.
        A > D is full at 10. Raising its limit would deliver more.
        Ed: 2 of 19 is stranded.

      Link       Limit  Used
      A > C          8     8
      A > D         10    10
      C > D  unlimited     8
      D > E  unlimited     6
      F > D          2     0
      F > E  unlimited     6

      Participant  Zone  Side    Pooled  Paired  Stranded
      Ann          A     sold        20      18         2
      Di           D     bought      12      12         0
      Ed           E     bought      19      17         2
      Eve          E     sold         5       5         0
      Fay          F     sold         6       6         0

      """
    expect run_command(command_with_left) == CommandResult { exit_code: 1, stdout }
    expect read_file("left")
      == "from,to,limit\nA,C,0\nA,D,0\nC,D,unlimited\nD,E,unlimited\nF,D,2\nF,E,unlimited\n"
  })
}

test "a trade doesn't send its own water both ways" with scenarios {
  results = "Ann,A,sold,7\nFay,F,sold,16\nGil,G,bought,23"
  limits = "A,B,4\nA,G,10\nB,A,5\nB,C,6\nC,G,9\nE,A,6\nF,B,7\nF,E,7"
  with_round(results, limits, () => {
    stdout = """
      Pooled 23, paired 16, stranded 7.
      2 trades to file.

      Stranded sales in A, B, E, F: 7
        23 was sold there and 0 was bought, and only 16 can leave.
        A > G is full at 10. Raising its limit would deliver more.
        B > C is full at 6. Raising its limit would deliver more.
        Fay: 7 of 16 is stranded.

      Stranded purchases in C, G: 7
        0 was sold there and 23 was bought, and only 16 can arrive.
        A > G is full at 10. Raising its limit would deliver more.
        B > C is full at 6. Raising its limit would deliver more.
        Gil: 7 of 23 is stranded.

      Link   Limit  Used
      A > B      4     0
      A > G     10    10
      B > A      5     1
      B > C      6     6
      C > G      9     6
      E > A      6     2
      F > B      7     7
      F > E      7     2

      Participant  Zone  Side    Pooled  Paired  Stranded
      Ann          A     sold         7       7         0
      Fay          F     sold        16       9         7
      Gil          G     bought      23      16         7

      """
    expect run_command(command_with_left) == CommandResult { exit_code: 1, stdout }
    expect read_file("left")
      == "from,to,limit\nA,B,4\nA,G,0\nB,A,4\nB,C,0\nC,G,3\nE,A,4\nF,B,0\nF,E,5\n"
  })
}

test "a longer way is taken if it has no limit" with scenarios {
  results = "Ann,A,sold,5\nBo,B,bought,5"
  limits = "A,B,10\nA,C,unlimited\nC,B,unlimited"
  with_round(results, limits, () => {
    stdout = """
      Pooled 5, paired 5, stranded 0.
      1 trade to file.

      Link       Limit  Used
      A > B         10     0
      A > C  unlimited     5
      C > B  unlimited     5

      Participant  Zone  Side    Pooled  Paired  Stranded
      Ann          A     sold         5       5         0
      Bo           B     bought       5       5         0

      """
    expect run_command(command_with_left) == CommandResult { stdout }
    expect read_file("trades") == "{trades_header}Ann,A,Bo,B,5,A > C > B\n"
    expect run_command("{command_with_left} --share 2.5").exit_code == 0
    expect read_file("trades") == "{trades_header}Ann,A,Bo,B,5,A > C > B\n"
    expect read_file("left") == "from,to,limit\nA,B,10\nA,C,unlimited\nC,B,unlimited\n"
  })
}

test "the results may have a line break, and saving a filing may spend limits" with scenarios {
  results = """
    participant,zone,side,volume,note
    Ann,A,sold,10,"Lot 4
    River Road"
    Al,A,bought,6,
    Amy,A,bought,4,
    Bo,B,bought,10,
    Ben,B,sold,6,
    Bev,B,sold,4,
    """
  with_files(results, "A,B,10\nB,A,10", () => {
    stdout = """
      Pooled 20, paired 20, stranded 0.
      3 trades to file, down from 4 in the first workable pairing.

      Link   Limit  Used
      A > B     10    10
      B > A     10    10

      Participant  Zone  Side    Pooled  Paired  Stranded
      Al           A     bought       6       6         0
      Amy          A     bought       4       4         0
      Ann          A     sold        10      10         0
      Ben          B     sold         6       6         0
      Bev          B     sold         4       4         0
      Bo           B     bought      10      10         0

      """
    expect run_command(command_with_left) == CommandResult { stdout }
  })
}
