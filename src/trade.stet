// What's filed with the register.
part proofs/trade

import ./round { Link, Round }
import ./rules {
  all_allowed, delivered, has_no_loop, has_no_loops, is_allowed, is_filed_once, is_route, legs_load,
  load, paired, route_load,
}
import ./volume { Volume }

// Part of a trade's volume, and the links that it crosses in order. Within a zone there are none.
pub data Leg { volume: Volume, route: List<Size> }

// One filing. It has several legs if its water is spread over several routes.
pub data Trade { seller: Size, buyer: Size, volume: Volume, legs: List<Leg> }

pub fn Trade.new(seller: Size, buyer: Size, take legs: List<Leg>) -> Trade {
  Trade { seller, buyer, volume: legs.sum(leg => leg.volume), legs }
}

// Returns one trade for each pair and one leg for each route, in order of seller and then buyer.
pub fn combine(trades: [Trade]) -> List<Trade> {
  proved require delivered(trades) <= Int.max_value() and every trade in trades { adds_up(trade) }
  claim is_filed_once(result)

  // Nobody's volume changes, and nor does any link's.
  claim delivered(result) == delivered(trades)
  claim every who: Int { paired(result, who) == paired(trades, who) }
  claim every link: Int { load(result, link) == load(trades, link) }
  claim every round: Round {
    if all_allowed(round, trades) { all_allowed(round, result) }
  }

  claim every round: Round {
    if has_no_loops(round, trades) { has_no_loops(round, result) }
  }

  claim result.size <= trades.size

  claim never panics
  claim terminates

  in_order = trades.sorted_by(trade => (trade.seller, trade.buyer))
  var combined = List<Trade>()
  for at, trade in in_order {
    invariant every j in 0..combined.size {
      every i in 0..j { is_before(combined[i], combined[j]) }
    }

    invariant combined.size <= at and every done in combined { adds_up(done) }
    invariant at == 0
      or (combined.size > 0 and is_same_pair(combined[combined.size - 1], in_order[at - 1]))
    invariant delivered(combined) == delivered(in_order[..at])
    invariant every who: Int { paired(combined, who) == paired(in_order[..at], who) }
    invariant every link: Int { load(combined, link) == load(in_order[..at], link) }
    invariant every round: Round {
      if all_allowed(round, trades) { all_allowed(round, combined) }
    }

    invariant every round: Round {
      if has_no_loops(round, trades) { has_no_loops(round, combined) }
    }

    if combined.is_empty() or not is_same_pair(combined[combined.size - 1], trade) {
      combined.push(Trade(trade.seller, trade.buyer, []))
    }

    prove combined[combined.size - 1].volume + trade.volume <= delivered(trades)
    combined[combined.size - 1].absorb(trade)
  }

  combined
}

fn is_same_pair(one: Trade, other: Trade) -> Bool {
  one.seller == other.seller and one.buyer == other.buyer
}

spec fn adds_up(trade: Trade) -> Bool { trade.volume == trade.legs.sum(leg => leg.volume) }

spec fn is_before(one: Trade, other: Trade) -> Bool {
  one.seller < other.seller or (one.seller == other.seller and one.buyer < other.buyer)
}

fn Trade.absorb(edit self, other: Trade) {
  proved require is_same_pair(self, other) and adds_up(self) and adds_up(other)
  proved require @volume + other.volume <= Int.max_value()
  claim adds_up(self)
  claim never panics
  claim is_same_pair(self, other) and @volume == old @volume + other.volume
  claim every link: Int {
    legs_load(@legs, link) == legs_load(old @legs, link) + legs_load(other.legs, link)
  }

  claim every round: Round {
    if is_allowed(round, other)
        and (is_allowed(round, old self) or (old @volume == 0 and (old @legs).is_empty())) {
      is_allowed(round, self)
    }
  }

  claim every one in @legs {
    (any was in old @legs { was.route == one.route })
      or (any was in other.legs { was.route == one.route })
  }

  @volume += other.volume
  for at, leg in other.legs {
    invariant @legs.sum(one => one.volume)
      == (old @legs).sum(one => one.volume) + other.legs[..at].sum(one => one.volume)

    invariant every one in @legs {
      (any was in old @legs { was.route == one.route })
        or (any was in other.legs { was.route == one.route })
    }

    if @legs.find_where(one => one.route == leg.route) is some(same) {
      prove every link: Int {
        route_load(leg.route, @legs[same].volume + leg.volume, link)
          == route_load(leg.route, @legs[same].volume, link)
            + route_load(leg.route, leg.volume, link)
      }

      @legs[same].volume += leg.volume
    } else {
      @legs.push(leg)
    }
  }
}

test "a pair's trades become one" {
  trades = [
    Trade(2, 1, [Leg { volume: 1, route: [0] }]),
    Trade(0, 1, [Leg { volume: 2, route: [] }]),
    Trade(2, 1, [Leg { volume: 4, route: [1, 2] }, Leg { volume: 8, route: [0] }]),
  ]
  legs: List<Leg> = [Leg { volume: 9, route: [0] }, Leg { volume: 4, route: [1, 2] }]
  expect combine(trades) == [trades[1], Trade { seller: 2, buyer: 1, volume: 13, legs }]
}
