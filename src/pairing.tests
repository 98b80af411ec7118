import ./samples { Sketch, describe, most_deliverable, round_of }

fn first_trades(results: Str, limits: Str = "") -> Text {
  round = round_of(results, limits)
  describe(round, first_pairing(round))
}

test "a zone's own buyer is given up to a seller who can reach nobody else" {
  expect first_trades("Ann,A,sold,5 Bo,B,sold,5 Cy,A,bought,5 Di,C,bought,5", "A,C,5 B,A,5")
    == "Ann>Cy:5 Bo>Di:5"
  expect first_trades("Ann,A,sold,5 Bo,B,sold,5 Cy,C,bought,5 Di,D,bought,5", "A,C,5 A,D,5 B,C,5")
    == "Ann>Di:5 Bo>Cy:5"
}

test "a link only goes one way" {
  expect first_trades("Ann,A,sold,5 Bo,B,bought,5", each("B,A,unlimited", "A,B,0", "A,C,9 D,B,9"))
    == ""
}

test "trades from different zones share a link's limit" {
  expect first_trades("Ann,A,sold,5 Bo,B,sold,5 Cy,C,bought,10", "A,B,unlimited B,C,7")
    == "Ann>Cy:2 Bo>Cy:5"
}

test "two routes between one pair make one trade" {
  expect first_trades("Ann,A,sold,5 Bo,B,bought,5", "A,B,3 A,C,2 C,B,2") == "Ann>Bo:5"
}

test "it delivers as much as the model" (sketch: Sketch) {
  round = sketch.round()
  expect first_pairing(round).sum(trade => trade.volume) == most_deliverable(round)
}
