// What's filed with the register.
import ./volume { Volume }

// Part of a trade's volume, and the links that it crosses in order. Within a zone there are none.
pub data Leg { volume: Volume, route: List<Size> }

// One filing. It has several legs if its water is spread over several routes.
pub data Trade { seller: Size, buyer: Size, volume: Volume, legs: List<Leg> }

pub fn Trade.new(seller: Size, buyer: Size, take legs: List<Leg>) -> Trade {
  Trade { seller, buyer, volume: legs.sum(leg => leg.volume), legs }
}

// Returns one trade for each pair and one leg for each route, in order of seller and then buyer.
pub fn combine(trades: [Trade]) -> List<Trade> {
  in_order = trades.sorted_by(trade => (trade.seller, trade.buyer))
  var combined = List<Trade>()
  for same_pair in in_order.chunks_by(trade => (trade.seller, trade.buyer)) {
    var by_route = Map<List<Size>, Int>()
    for trade in same_pair {
      for leg in trade.legs { by_route.get_or_insert(leg.route, 0) += leg.volume }
    }

    legs = by_route.map((route, volume) => Leg { volume, route })
    combined.push(Trade(same_pair[0].seller, same_pair[0].buyer, legs))
  }

  combined
}

test "a pair's trades become one" {
  trades = [
    Trade(2, 1, [Leg { volume: 1, route: [0] }]),
    Trade(0, 1, [Leg { volume: 2, route: [] }]),
    Trade(2, 1, [Leg { volume: 4, route: [1, 2] }, Leg { volume: 8, route: [0] }]),
  ]
  legs: List<Leg> = [Leg { volume: 9, route: [0] }, Leg { volume: 4, route: [1, 2] }]
  expect combine(trades) == [trades[1], Trade { seller: 2, buyer: 1, volume: 13, legs }]
}
