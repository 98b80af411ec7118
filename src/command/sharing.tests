// The option --share.
import server/scenarios { CommandResult, read_file, run_command }
import ../main { command, trades_header, with_priorities, with_round }

test "stranded volume is shared pro rata, to the nearest step" with scenarios {
  results = """
    Ann,Upper,sold,10
    Bo,Upper,sold,30
    Cy,Upper,sold,60
    Di,Lower,bought,100
    Ed,Upper,sold,0
    """
  limits = "Upper,Lower,45"
  with_round(results, limits, () => {
    stdout = """
      Pooled 100, paired 45, stranded 55.
      3 trades to file.
      Shared in steps of 1.

      Stranded sales in Upper: 55
        100 was sold there and 0 was bought, and only 45 can leave.
        Upper > Lower is full at 45. Raising its limit would deliver more.
        Ann: 6 of 10 is stranded.
        Bo: 16 of 30 is stranded.
        Cy: 33 of 60 is stranded.

      Stranded purchases in Lower: 55
        0 was sold there and 100 was bought, and only 45 can arrive.
        Upper > Lower is full at 45. Raising its limit would deliver more.
        Di: 55 of 100 is stranded.

      Link           Limit  Used
      Upper > Lower     45    45

      Participant  Zone   Side    Pooled  Paired  Stranded  Priority  Filled
      Ann          Upper  sold        10       4         6         -   40.0%
      Bo           Upper  sold        30      14        16         -   46.6%
      Cy           Upper  sold        60      27        33         -   45.0%
      Di           Lower  bought     100      45        55         -   45.0%
      Ed           Upper  sold         0       0         0         -       -

      """
    expect run_command("{command} --share 1") == CommandResult { exit_code: 1, stdout }
    expect read_file("trades") == trades_header + """
      Ann,Upper,Di,Lower,4,Upper > Lower
      Bo,Upper,Di,Lower,14,Upper > Lower
      Cy,Upper,Di,Lower,27,Upper > Lower

      """
  })
}

test "those behind one link share it across zones, unless a tighter link holds them"
    with scenarios {
  results = "Ann,Upper,sold,100\nBo,Creek,sold,50\nCy,Hill,sold,50\nDi,Lower,bought,200"
  limits = "Upper,Junction,unlimited\nCreek,Junction,unlimited\nHill,Junction,5\nJunction,Lower,85"
  with_round(results, limits, () => {
    stdout = """
      Pooled 200, paired 85, stranded 115.
      3 trades to file.
      Shared in steps of 0.1.

      Stranded sales in Creek, Hill, Junction, Upper: 115
        200 was sold there and 0 was bought, and only 85 can leave.
        Junction > Lower is full at 85. Raising its limit would deliver more.
        Ann: 46.7 of 100 is stranded.
        Bo: 23.3 of 50 is stranded.
        Cy: 45 of 50 is stranded.

      Stranded purchases in Lower: 115
        0 was sold there and 200 was bought, and only 85 can arrive.
        Junction > Lower is full at 85. Raising its limit would deliver more.
        Di: 115 of 200 is stranded.

      Link                  Limit  Used
      Creek > Junction  unlimited  26.7
      Hill > Junction           5     5
      Junction > Lower         85    85
      Upper > Junction  unlimited  53.3

      Participant  Zone   Side    Pooled  Paired  Stranded  Priority  Filled
      Ann          Upper  sold       100    53.3      46.7         -   53.3%
      Bo           Creek  sold        50    26.7      23.3         -   53.4%
      Cy           Hill   sold        50       5        45         -   10.0%
      Di           Lower  bought     200      85       115         -   42.5%

      """
    expect run_command("{command} --share 0.1") == CommandResult { exit_code: 1, stdout }
    expect read_file("trades") == trades_header + """
      Ann,Upper,Di,Lower,53.3,Upper > Junction > Lower
      Bo,Creek,Di,Lower,26.7,Creek > Junction > Lower
      Cy,Hill,Di,Lower,5,Hill > Junction > Lower

      """
  })
}

test "an earlier priority is served first, and a blank one last" with scenarios {
  results = """
    Sam,Upper,sold,100,
    Hay,Lower,bought,10,
    Nuts,Lower,bought,20,10
    Town,Lower,bought,30,9
    Vines,Lower,bought,40,10
    """
  limits = "Upper,Lower,70"
  with_priorities(results, limits, () => {
    stdout = """
      Pooled 100, paired 70, stranded 30.
      3 trades to file.
      Shared in steps of 0.5.

      Stranded sales in Upper: 30
        100 was sold there and 0 was bought, and only 70 can leave.
        Upper > Lower is full at 70. Raising its limit would deliver more.
        Sam: 30 of 100 is stranded.

      Stranded purchases in Lower: 30
        0 was sold there and 100 was bought, and only 70 can arrive.
        Upper > Lower is full at 70. Raising its limit would deliver more.
        Hay: 10 of 10 is stranded.
        Nuts: 6.5 of 20 is stranded.
        Vines: 13.5 of 40 is stranded.

      Link           Limit  Used
      Upper > Lower     70    70

      Participant  Zone   Side    Pooled  Paired  Stranded  Priority  Filled
      Hay          Lower  bought      10       0        10         -    0.0%
      Nuts         Lower  bought      20    13.5       6.5        10   67.5%
      Sam          Upper  sold       100      70        30         -   70.0%
      Town         Lower  bought      30      30         0         9  100.0%
      Vines        Lower  bought      40    26.5      13.5        10   66.2%

      """
    expect run_command("{command} --share 0.5") == CommandResult { exit_code: 1, stdout }
    expect read_file("trades") == trades_header + """
      Sam,Upper,Nuts,Lower,13.5,Upper > Lower
      Sam,Upper,Town,Lower,30,Upper > Lower
      Sam,Upper,Vines,Lower,26.5,Upper > Lower

      """
  })
}

test "both sides' shares are delivered together" with scenarios {
  results = "Ann,A,sold,10,1\nBo,B,sold,10,2\nCy,C,bought,10,1\nDi,D,bought,10,2"
  limits = "A,C,unlimited\nA,D,6\nB,C,unlimited"
  with_priorities(results, limits, () => {
    stdout = """
      Pooled 20, paired 16, stranded 4.
      3 trades to file.
      Shared in steps of 1.

      Stranded sales in A, B, C: 4
        20 was sold there and 10 was bought, and only 6 can leave.
        A > D is full at 6. Raising its limit would deliver more.
        Bo: 4 of 10 is stranded.

      Stranded purchases in D: 4
        0 was sold there and 10 was bought, and only 6 can arrive.
        A > D is full at 6. Raising its limit would deliver more.
        Di: 4 of 10 is stranded.

      Link       Limit  Used
      A > C  unlimited     4
      A > D          6     6
      B > C  unlimited     6

      Participant  Zone  Side    Pooled  Paired  Stranded  Priority  Filled
      Ann          A     sold        10      10         0         1  100.0%
      Bo           B     sold        10       6         4         2   60.0%
      Cy           C     bought      10      10         0         1  100.0%
      Di           D     bought      10       6         4         2   60.0%

      """
    expect run_command("{command} --share 1") == CommandResult { exit_code: 1, stdout }
    expect read_file("trades") == trades_header + """
      Ann,A,Cy,C,4,A > C
      Ann,A,Di,D,6,A > D
      Bo,B,Cy,C,6,B > C

      """
  })
}

test "the largest results are shared in the smallest steps" with scenarios {
  results = """
    Bo,A,sold,1000000000000
    Ann,A,sold,1000000000000
    Cy,A,sold,2000000000000
    Di,B,bought,4000000000000
    """
  limits = "A,B,1000000000000.000002"
  with_round(results, limits, () => {
    stdout = """
      Pooled 4000000000000, paired 1000000000000.000002, stranded 2999999999999.999998.
      3 trades to file.
      Shared in steps of 0.000001.

      Stranded sales in A: 2999999999999.999998
        4000000000000 was sold there and 0 was bought, and only 1000000000000.000002 can leave.
        A > B is full at 1000000000000.000002. Raising its limit would deliver more.
        Ann: 749999999999.999999 of 1000000000000 is stranded.
        Bo: 750000000000 of 1000000000000 is stranded.
        Cy: 1499999999999.999999 of 2000000000000 is stranded.

      Stranded purchases in B: 2999999999999.999998
        0 was sold there and 4000000000000 was bought, and only 1000000000000.000002 can arrive.
        A > B is full at 1000000000000.000002. Raising its limit would deliver more.
        Di: 2999999999999.999998 of 4000000000000 is stranded.

      Link                  Limit                  Used
      A > B  1000000000000.000002  1000000000000.000002

      Participant  Zone  Side           Pooled                Paired              Stranded  Priority  Filled
      Ann          A     sold    1000000000000   250000000000.000001   749999999999.999999         -   25.0%
      Bo           A     sold    1000000000000          250000000000          750000000000         -   25.0%
      Cy           A     sold    2000000000000   500000000000.000001  1499999999999.999999         -   25.0%
      Di           B     bought  4000000000000  1000000000000.000002  2999999999999.999998         -   25.0%

      """
    expect run_command("{command} --share 0.000001") == CommandResult { exit_code: 1, stdout }
    expect read_file("trades") == trades_header + """
      Ann,A,Di,B,250000000000.000001,A > B
      Bo,A,Di,B,250000000000,A > B
      Cy,A,Di,B,500000000000.000001,A > B

      """
  })
}

test "a round with nothing stranded still says that it was shared" with scenarios {
  with_priorities("Ann,A,sold,5,1E9\nBo,A,bought,5,", "", () => {
    stdout = """
      Pooled 5, paired 5, stranded 0.
      1 trade to file.
      Shared in steps of 2.5.

      Participant  Zone  Side    Pooled  Paired  Stranded    Priority  Filled
      Ann          A     sold         5       5         0  1000000000  100.0%
      Bo           A     bought       5       5         0           -  100.0%

      """
    expect run_command("{command} --share {each("2.5", "2.50", "25e-1")}")
      == CommandResult { stdout }
  })
}

test "a bad step exits with 2, and saves nothing" with scenarios {
  step = each("0", "0.0", "-1", "0.0000001", "1,000", "tenth", "unlimited", "1e13", "")
  with_round("", "", () => {
    expect run_command("{command} --share={step}") == CommandResult {
      exit_code: 2,
      stderr: "pairs: --share must be a volume above 0, with at most 6 decimal places\n",
    }

    expect read_file("trades") is none
  })
}

test "a limit that isn't a whole number of steps exits with 2" with scenarios {
  with_round("Ann,A,sold,5\nBo,B,bought,5", "A,B,2.55", () => {
    expect run_command("{command} --share 0.1") == CommandResult {
      exit_code: 2,
      stderr: "pairs: limits: line 2: the limit 2.55 isn't a whole number of steps of 0.1\n",
    }

    expect read_file("trades") is none
  })
}

test "a bad priority exits with 2, but is ignored without --share" with scenarios {
  with_priorities("Ann,A,sold,5,high\nBo,B,bought,5,1", "A,B,9", () => {
    expect run_command("{command} --share 1") == CommandResult {
      exit_code: 2,
      stderr: "pairs: results: line 2: the priority must be blank, "
        + "or a whole number from 1 to 1000000000\n",
    }

    stdout = """
      Pooled 5, paired 5, stranded 0.
      1 trade to file.

      Link   Limit  Used
      A > B      9     5

      Participant  Zone  Side    Pooled  Paired  Stranded
      Ann          A     sold         5       5         0
      Bo           B     bought       5       5         0

      """
    expect run_command(command) == CommandResult { stdout }
  })
}
