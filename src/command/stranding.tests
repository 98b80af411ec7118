// What the command does when the links can't deliver everything.
import server/scenarios { CommandResult, read_file, run_command }
import ../main { command, trades_header, with_round }

test "stranded volume exits with 1, and the rest is still filed" with scenarios {
  with_round("Ann,A,sold,5\nBo,B,bought,5", "A,B,3", () => {
    stdout = """
      Pooled 5, paired 3, stranded 2.
      1 trade to file.

      Stranded sales in A: 2
        5 was sold there and 0 was bought, and only 3 can leave.
        A > B is full at 3. Raising its limit would deliver more.
        Ann: 2 of 5 is stranded.

      Stranded purchases in B: 2
        0 was sold there and 5 was bought, and only 3 can arrive.
        A > B is full at 3. Raising its limit would deliver more.
        Bo: 2 of 5 is stranded.

      Link   Limit  Used
      A > B      3     3

      Participant  Zone  Side    Pooled  Paired  Stranded
      Ann          A     sold         5       3         2
      Bo           B     bought       5       3         2

      """
    expect run_command(command) == CommandResult { exit_code: 1, stdout }
    expect read_file("trades") == "{trades_header}Ann,A,Bo,B,3,A > B\n"
  })
}

test "a zone that's cut off by a closed link has its volume stranded" with scenarios {
  with_round("Ann,A,sold,5\nBo,B,bought,5", "A,B,0", () => {
    stdout = """
      Pooled 5, paired 0, stranded 5.
      0 trades to file.

      Stranded sales in A: 5
        5 was sold there and 0 was bought, and nothing can leave.
        A > B is closed. Raising its limit would deliver more.
        Ann: 5 of 5 is stranded.

      Stranded purchases in B: 5
        0 was sold there and 5 was bought, and nothing can arrive.
        A > B is closed. Raising its limit would deliver more.
        Bo: 5 of 5 is stranded.

      Link   Limit  Used
      A > B      0     0

      Participant  Zone  Side    Pooled  Paired  Stranded
      Ann          A     sold         5       0         5
      Bo           B     bought       5       0         5

      """
    expect run_command(command) == CommandResult { exit_code: 1, stdout }
    expect read_file("trades") == trades_header
  })
}

test "a link that only runs the other way delivers nothing" with scenarios {
  with_round("Ann,A,sold,5\nBo,B,bought,5", "B,A,unlimited", () => {
    stdout = """
      Pooled 5, paired 0, stranded 5.
      0 trades to file.

      Stranded sales in A: 5
        5 was sold there and 0 was bought, and nothing can leave.
        No link leads out.
        B > A only runs the other way.
        Ann: 5 of 5 is stranded.

      Stranded purchases in B: 5
        0 was sold there and 5 was bought, and nothing can arrive.
        No link leads in.
        B > A only runs the other way.
        Bo: 5 of 5 is stranded.

      Link       Limit  Used
      B > A  unlimited     0

      Participant  Zone  Side    Pooled  Paired  Stranded
      Ann          A     sold         5       0         5
      Bo           B     bought       5       0         5

      """
    expect run_command(command) == CommandResult { exit_code: 1, stdout }
  })
}

test "of two full links in a row, raising one wouldn't help" with scenarios {
  with_round("Ann,A,sold,9\nBo,C,bought,9", "A,B,4\nB,C,4", () => {
    stdout = """
      Pooled 9, paired 4, stranded 5.
      1 trade to file.

      Stranded sales in A: 5
        9 was sold there and 0 was bought, and only 4 can leave.
        A > B is full at 4. Raising its limit alone wouldn't help.
        Ann: 5 of 9 is stranded.

      Stranded purchases in C: 5
        0 was sold there and 9 was bought, and only 4 can arrive.
        B > C is full at 4. Raising its limit alone wouldn't help.
        Bo: 5 of 9 is stranded.

      Link   Limit  Used
      A > B      4     4
      B > C      4     4

      Participant  Zone  Side    Pooled  Paired  Stranded
      Ann          A     sold         9       4         5
      Bo           C     bought       9       4         5

      """
    expect run_command(command) == CommandResult { exit_code: 1, stdout }
  })
}
