import ./samples { Sketch, most_deliverable, round_of }
import ./trade { Leg }

test "a pairing that blocks a seller isn't the most possible" {
  round = round_of("Ann,A,sold,5 Bo,B,sold,5 Cy,C,bought,5 Di,D,bought,5", "A,C,5 A,D,5 B,C,5")
  blocking = [Trade(0, 2, [Leg { volume: 5_000_000, route: [0] }])]
  expect not is_most_possible(round, blocking, audit.tally(round, blocking))
}

test "every round is settled, and delivers as much as the model" (sketch: Sketch) {
  round = sketch.round()
  settled = settle(round)
  expect settled.is_reduced
  expect settled.trades.sum(trade => trade.volume) == most_deliverable(round)
}

test "without any one of its trades, a settlement isn't the most possible" (sketch: Sketch) {
  round = sketch.round()
  trades = settle(round).trades
  for index in 0..trades.size {
    fewer = trades[..index] + trades[index + 1..]
    expect not is_most_possible(round, fewer, audit.tally(round, fewer))
  }
}

fn sale(seller: Size, buyer: Size, units: Size, route: [Size]) -> Trade {
  Trade(seller, buyer, [Leg { volume: units * 1_000_000, route }])
}

// Participants 0 and 1 sell, and 2 and 3 buy. The first pairing has three trades.
fn choked() -> Round {
  round_of("Ann,A,sold,4 Bo,A,sold,6 Cy,B,bought,6 Di,B,bought,4", "A,B,9")
}

test "a search's trades are used only if they keep every rule" {
  round = choked()
  first = pairing.first_pairing(round)
  good: List<Trade> = [sale(0, 3, 3, [0]), sale(1, 2, 6, [0])]
  expect checked(round, good, first.size)?.trades == good

  bad = each<List<Trade>>(
    [sale(0, 3, 3, []), sale(1, 2, 6, [0])],                       // with no route
    [sale(0, 3, 4, [0]), sale(1, 2, 6, [0])],                      // over the limit
    [sale(0, 3, 2, [0]), sale(1, 2, 6, [0])],                      // less than the most
    [sale(0, 3, 3, [0]), sale(1, 2, 1, [0]), sale(1, 2, 5, [0])],  // a pair twice
    [sale(1, 2, 1, [0]), sale(0, 3, 3, [0]), sale(1, 2, 5, [0])],
    [sale(0, 2, 2, [0]), sale(0, 3, 2, [0]), sale(1, 2, 3, [0]), sale(1, 3, 2, [0])],  // one more
  )
  expect checked(round, bad, first.size) is none
}

test "the first pairing passes the check, and can stand in for the search's" (sketch: Sketch) {
  round = sketch.round()
  first = pairing.first_pairing(round)
  expect checked(round, first, first.size)
    == Settlement { ..unreduced(round, first), is_reduced: true }
}
