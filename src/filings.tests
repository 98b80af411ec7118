import ./pairing
import ./samples { Sketch, describe, round_of }

// The number of trades in the first pairing, and then the trades that it's reduced to.
fn reduced(results: Str, limits: Str = "") -> (Size, Text) {
  round = round_of(results, limits)
  first = pairing.first_pairing(round)
  (first.size, describe(round, reduce(round, first)))
}

test "equal volumes are paired with each other" {
  expect reduced("Ann,A,sold,10 Bo,A,sold,7 Cy,A,bought,7 Di,A,bought,10")
    == (3, "Ann>Di:10 Bo>Cy:7")
}

test "equal volumes are paired across zones, but only within the limits" {
  results = "Ann,A,sold,10 Bo,B,sold,7 Cy,A,bought,7 Di,B,bought,10"
  expect reduced(results, "A,B,10 B,A,7") == (3, "Ann>Di:10 Bo>Cy:7")
  expect reduced(results, each("A,B,9 B,A,7", "A,B,10 B,A,6")) == (3, "Ann>Cy:7 Ann>Di:3 Bo>Di:7")
}

test "equal volumes aren't paired if that would strand someone" {
  expect reduced("Ann,A,sold,5 Bo,B,sold,3 Cy,C,bought,5 Di,D,bought,3", "A,C,9 A,D,9 B,C,9")
    == (3, "Ann>Cy:2 Ann>Di:3 Bo>Cy:3")
}

test "two volumes that add up to a third are paired with it" {
  results = "Ann,A,sold,10 Bo,A,sold,11 Cy,A,bought,8 Di,A,bought,6 Ed,A,bought,4 Fay,A,bought,3"
  expect reduced(results) == (5, "Ann>Di:6 Ann>Ed:4 Bo>Cy:8 Bo>Fay:3")
}

test "a scarce link goes to a pair who can fill it in one trade" {
  results = "Ann,A,sold,2 Bo,A,sold,2 Cy,A,sold,9 Di,B,bought,3 Ed,B,bought,10"
  expect reduced(results, "A,B,8") == (4, "Cy>Ed:8")
}

test "each pair is filed once, and the volume is kept" (sketch: Sketch) {
  round = sketch.round()
  first = pairing.first_pairing(round)
  trades = reduce(round, first)
  expect Set.of(trades.map(trade => (trade.seller, trade.buyer))).size == trades.size
  expect trades.sum(trade => trade.volume) == first.sum(trade => trade.volume)
}
