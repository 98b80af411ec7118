import ./pairing
import ./samples { Sketch, round_of, sale }
import ./volume { unit }

// Participants 0 and 1 sell, and 2 and 3 buy. Link 0 is from A to B, and link 1 from B to C.
fn chain() -> Round {
  round_of("Ann,A,sold,5 Bo,B,sold,5 Cy,C,bought,9 Di,A,bought,1", "A,B,unlimited B,C,7")
}

test "workable trades are added up" {
  expect tally(chain(), [sale(0, 2, 2, [0, 1]), sale(1, 2, 5, [1]), sale(0, 3, 1, [])])
    == Tally { stranded: [2 * unit, 0, 2 * unit, 0], loads: [2 * unit, 7 * unit] }
}

test "a trade that can't be delivered is refused" {
  forbidden = each(
    sale(1, 3, 1, [0]),  // against the link's direction
    sale(0, 2, 1, [1]),  // missing a link
    sale(0, 2, 1, []),
    sale(0, 2, 1, [0, 9]),
    sale(0, 1, 1, [0]),     // between two sellers
    sale(3, 2, 1, [0, 1]),  // between two buyers
    sale(0, 9, 1, []),
    sale(0, 3, 0, []),
    Trade { ..sale(0, 2, 1, [0, 1]), volume: 2 * unit },
  )
  expect tally(chain(), [forbidden]) fails :forbidden_trade
}

test "trades that are too much together are refused" {
  expect tally(chain(), [sale(0, 2, 5, [0, 1]), sale(0, 3, 1, [])]) fails :over_result
  expect tally(chain(), [sale(0, 3, 1, []), sale(0, 3, 1, [])]) fails :over_result
  expect tally(chain(), [sale(0, 2, 3, [0, 1]), sale(1, 2, 5, [1])]) fails :over_limit
}

test "the first pairing is workable" (sketch: Sketch) {
  round = sketch.round()
  _ = tally(round, pairing.first_pairing(round))
}
