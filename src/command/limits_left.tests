// What --limits-left holds, and how the next round reads it.
import server/scenarios { CommandResult, read_file, run_command, write_file }
import ../main { command_with_left, with_round }
import ../samples { results_header }

fn write_results(rows: Str) { write_file("results", results_header + rows) }

fn season_limits(down: Str, up: Str) -> Text {
  """
    from,to,limit
    Junction,Lower,{down}
    Lower,Junction,{up}
    Lower,Upper,0
    Upper,Junction,unlimited

    """
}

test "each round is cleared within what the last one left" with scenarios {
  limits = "Upper,Junction,unlimited\nLower,Upper,0\nLower,Junction,20.00\nJunction,Lower,1E2"
  with_round("Ann,Upper,sold,60.5\nBo,Lower,bought,60.5", limits, () => {
    stdout = """
      Pooled 60.5, paired 60.5, stranded 0.
      1 trade to file.

      Link                  Limit  Used
      Junction > Lower        100  60.5
      Lower > Junction         20     0
      Lower > Upper             0     0
      Upper > Junction  unlimited  60.5

      Participant  Zone   Side    Pooled  Paired  Stranded
      Ann          Upper  sold      60.5    60.5         0
      Bo           Lower  bought    60.5    60.5         0

      """
    expect run_command(command_with_left) == CommandResult { stdout }
    expect read_file("left") == season_limits("39.5", "20")

    write_results("Cy,Upper,sold,50\nDi,Lower,bought,50")
    second = """
      Pooled 50, paired 39.5, stranded 10.5.
      1 trade to file.

      Stranded sales in Junction, Upper: 10.5
        50 was sold there and 0 was bought, and only 39.5 can leave.
        Junction > Lower is full at 39.5. Raising its limit would deliver more.
        Cy: 10.5 of 50 is stranded.

      Stranded purchases in Lower: 10.5
        0 was sold there and 50 was bought, and only 39.5 can arrive.
        Junction > Lower is full at 39.5. Raising its limit would deliver more.
        Di: 10.5 of 50 is stranded.

      Link                  Limit  Used
      Junction > Lower       39.5  39.5
      Lower > Junction         20     0
      Lower > Upper             0     0
      Upper > Junction  unlimited  39.5

      Participant  Zone   Side    Pooled  Paired  Stranded
      Cy           Upper  sold        50    39.5      10.5
      Di           Lower  bought      50    39.5      10.5

      """
    expect run_command("results left --out trades --limits-left later")
      == CommandResult { exit_code: 1, stdout: second }
    expect read_file("later") == season_limits("0", "20")

    write_results("Ed,Lower,sold,0.000001\nFay,Junction,bought,0.000001")
    third = """
      Pooled 0.000001, paired 0.000001, stranded 0.
      1 trade to file.

      Link                  Limit      Used
      Junction > Lower          0         0
      Lower > Junction         20  0.000001
      Lower > Upper             0         0
      Upper > Junction  unlimited         0

      Participant  Zone      Side      Pooled    Paired  Stranded
      Ed           Lower     sold    0.000001  0.000001         0
      Fay          Junction  bought  0.000001  0.000001         0

      """
    back_to_left = "results later --out trades --limits-left left"
    expect run_command(back_to_left) == CommandResult { stdout: third }
    expect read_file("left") == season_limits("0", "19.999999")

    write_results("Ed,Lower,sold,5\nFay,Junction,bought,6")
    expect run_command(back_to_left) == CommandResult {
      exit_code: 2,
      stderr: "pairs: results: the pool doesn't balance: 5 was sold and 6 was bought\n",
    }

    write_results("")
    last = """
      Pooled 0, paired 0, stranded 0.
      0 trades to file.

      Link                  Limit  Used
      Junction > Lower          0     0
      Lower > Junction  19.999999     0
      Lower > Upper             0     0
      Upper > Junction  unlimited     0

      """
    expect run_command("results left --out trades") == CommandResult { stdout: last }
  })
}

test "a shared round's limits left have no other columns, and are read back" with scenarios {
  hill = `"Hill, ""Top"""`
  with_round("Ann,{hill},sold,10\nBo,{hill},sold,30\nCy,Lower,bought,40", "", () => {
    write_file(
      "limits",
      "note,limit,to,from\nchoke,12,Lower,{hill}\n,15,Creek,{hill}\n,8,Lower,Creek",
    )
    stdout = """
      Pooled 40, paired 20, stranded 20.
      2 trades to file.
      Shared in steps of 0.5.

      Stranded sales in Creek, Hill, "Top": 20
        40 was sold there and 0 was bought, and only 20 can leave.
        Creek > Lower is full at 8. Raising its limit would deliver more.
        Hill, "Top" > Lower is full at 12. Raising its limit would deliver more.
        Ann: 5 of 10 is stranded.
        Bo: 15 of 30 is stranded.

      Stranded purchases in Lower: 20
        0 was sold there and 40 was bought, and only 20 can arrive.
        Creek > Lower is full at 8. Raising its limit would deliver more.
        Hill, "Top" > Lower is full at 12. Raising its limit would deliver more.
        Cy: 20 of 40 is stranded.

      Link                 Limit  Used
      Creek > Lower            8     8
      Hill, "Top" > Creek     15     8
      Hill, "Top" > Lower     12    12

      Participant  Zone         Side    Pooled  Paired  Stranded  Priority  Filled
      Ann          Hill, "Top"  sold        10       5         5         -   50.0%
      Bo           Hill, "Top"  sold        30      15        15         -   50.0%
      Cy           Lower        bought      40      20        20         -   50.0%

      """
    expect run_command("{command_with_left} --share 0.5") == CommandResult { exit_code: 1, stdout }
    expect read_file("left") == "from,to,limit\nCreek,Lower,0\n{hill},Creek,7\n{hill},Lower,0\n"

    write_results("")
    next = """
      Pooled 0, paired 0, stranded 0.
      0 trades to file.
      Shared in steps of 0.5.

      Link                 Limit  Used
      Creek > Lower            0     0
      Hill, "Top" > Creek      7     0
      Hill, "Top" > Lower      0     0

      """
    expect run_command("results left --out trades --share 0.5") == CommandResult { stdout: next }
  })
}

test "saving the limits left changes nothing in the trades or the report" with scenarios {
  sharing = each("", " --share 1")
  with_round("Ann,A,sold,6\nBo,A,sold,4\nCy,B,bought,10", "A,B,3\nA,C,9\nC,B,2", () => {
    without = run_command("results limits --out plain{sharing}")
    expect read_file("left") is none
    expect run_command("{command_with_left}{sharing}") == without
    expect read_file("trades") == read_file("plain")
    expect read_file("left") == "from,to,limit\nA,B,0\nA,C,7\nC,B,0\n"
  })
}
