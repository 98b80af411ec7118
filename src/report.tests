import ./samples { round_of }
import ./settlement

fn explanations(results: Str, limits: Str) -> Text {
  round = round_of(results, limits)
  sections = report(round, settlement.settle(round)).split_text("\n\n").map(text => Text(text))
  sections.filter(text => text.starts_with("Stranded")).join("\n")
}

test "a forbidden direction is explained" {
  expect explanations("Ann,A,sold,5 Bo,B,bought,5", "B,A,unlimited") == """
    Stranded sales in A: 5
      5 was sold there and 0 was bought, and nothing can leave.
      No link leads out.
      B > A only runs the other way.
      Ann: 5 of 5 is stranded.
    Stranded purchases in B: 5
      0 was sold there and 5 was bought, and nothing can arrive.
      No link leads in.
      B > A only runs the other way.
      Bo: 5 of 5 is stranded.
    """
}

test "separate places are explained separately, with the limits that hold them" {
  results = "Ann,A,sold,9 Bo,B,bought,1 Cy,D,bought,11 Di,E,sold,3"
  expect explanations(results, "A,B,unlimited B,C,4 C,D,4 E,D,0") == """
    Stranded sales in A, B: 4
      9 was sold there and 1 was bought, and only 4 can leave.
      B > C is full at 4. Raising its limit alone wouldn't help.
      Ann: 4 of 9 is stranded.
    Stranded sales in E: 3
      3 was sold there and 0 was bought, and nothing can leave.
      E > D is closed. Raising its limit would deliver more.
      Di: 3 of 3 is stranded.
    Stranded purchases in D: 7
      0 was sold there and 11 was bought, and only 4 can arrive.
      C > D is full at 4. Raising its limit alone wouldn't help.
      E > D is closed. Raising its limit would deliver more.
      Cy: 7 of 11 is stranded.
    """
}

test "a percentage is rounded down, even of the largest result" {
  expect percentage(2, 3) == "66.6%" and percentage(0, 3) == "0.0%" and percentage(0, 0) == "-"
  largest = Int.max_value() / 2
  expect percentage(largest - 1, largest) == "99.9%" and percentage(largest, largest) == "100.0%"
}
