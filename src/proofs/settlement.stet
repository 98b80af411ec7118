// Why nothing is stranded in a zone that has no links and balances. Its sellers and its buyers can
// only trade with each other, so both sides have as much left, and any that's left could be paired.
part of settlement

// What these trades pair for the participants on one side in one zone.
spec fn paired_in(round: Round, trades: [Trade], side: Side, zone: Int) -> Int {
  range_list(0, round.participants.size)
    .sum(who => if is_in(round, who, side, zone) { paired(trades, who) } else { 0 })
}

spec fn is_in(round: Round, who: Int, side: Side, zone: Int) -> Bool {
  round.participants.get(who) is some(one) and one.side == side and one.zone == zone
}

proof fn route_stays_inside(round: Round, route: [Size], from: Int, to: Int) {
  require is_route(round.links, route, from, to)
  claim from == to or (is_linked(round, from) and is_linked(round, to))

  if route.last() is some(last) {
    route_stays_inside(round, route[..route.size - 1], from, round.links[last].from)
  }
}

proof fn trade_counts_in_its_zone(round: Round, trade: Trade, side: Side, zone: Int) {
  require is_allowed(round, trade)

  spec party = if side == :seller { trade.seller } else { trade.buyer }
  claim paired_in(round, [trade], side, zone)
    == if round.participants[party].zone == zone { trade.volume } else { 0 }
}

proof fn both_sides_trade_as_much(round: Round, trades: [Trade], zone: Int) {
  require all_allowed(round, trades), not is_linked(round, zone)
  claim paired_in(round, trades, :seller, zone) == paired_in(round, trades, :buyer, zone)

  if trades.last() is some(last) {
    earlier = trades[..trades.size - 1]
    both_sides_trade_as_much(round, earlier, zone)
    (from, to) = (round.participants[last.seller].zone, round.participants[last.buyer].zone)
    route_stays_inside(round, last.legs[0].route, from, to)
    trade_counts_in_its_zone(round, last, :seller, zone)
    trade_counts_in_its_zone(round, last, :buyer, zone)
    prove paired_in(round, trades, :seller, zone)
      == paired_in(round, earlier, :seller, zone) + paired_in(round, [last], :seller, zone)
    prove paired_in(round, trades, :buyer, zone)
      == paired_in(round, earlier, :buyer, zone) + paired_in(round, [last], :buyer, zone)
  }
}

spec fn has_some_left(round: Round, trades: [Trade], side: Side, zone: Int) -> Bool {
  any who, one in round.participants {
    one.side == side and one.zone == zone and paired(trades, who) < one.volume
  }
}

proof fn shortfall_is_someones(round: Round, trades: [Trade], side: Side, zone: Int) {
  require is_workable(round, trades)
  claim has_some_left(round, trades, side, zone)
    == (paired_in(round, trades, side, zone) != zone_total(round, side, zone))
}

proof fn neighbors_could_trade(round: Round, trades: [Trade], seller: Size, buyer: Size) {
  require is_best(round, trades), trades.size < Size.max_items()
  require seller < round.participants.size, buyer < round.participants.size

  spec (one, other) = (round.participants[seller], round.participants[buyer])

  require one.side == :seller, other.side == :buyer, one.zone == other.zone

  claim paired(trades, seller) == one.volume or paired(trades, buyer) == other.volume

  extra = Trade { seller, buyer, volume: 1, legs: [Leg { volume: 1, route: [] }] }
  prove delivered(trades + [extra]) > delivered(trades)

  // If both had some left, one more trade between them would beat the best.
  prove if paired(trades, seller) < one.volume and paired(trades, buyer) < other.volume {
    is_workable(round, trades + [extra])
  }
}

proof fn zone_clears(round: Round, trades: [Trade], zone: Int) {
  require is_best(round, trades), trades.size < Size.max_items(), not is_linked(round, zone)
  require zone_total(round, :seller, zone) == zone_total(round, :buyer, zone)
  claim every side: Side { not has_some_left(round, trades, side, zone) }

  both_sides_trade_as_much(round, trades, zone)
  shortfall_is_someones(round, trades, :seller, zone)
  shortfall_is_someones(round, trades, :buyer, zone)
  prove every seller, one in round.participants {
    every buyer, other in round.participants {
      if one.side == :seller and other.side == :buyer and one.zone == other.zone {
        paired(trades, seller) == one.volume or paired(trades, buyer) == other.volume
      }
    }
  } by {
    neighbors_could_trade(round, trades, seller, buyer)
  }
}

proof fn unlinked_zones_clear(round: Round, trades: [Trade]) {
  require is_best(round, trades), trades.size < Size.max_items(), unlinked_zones_balance(round)
  claim strands_only_in_linked_zones(round, trades)

  prove every who, one in round.participants {
    if not is_linked(round, one.zone) { paired(trades, who) == one.volume }
  } by {
    zone_clears(round, trades, one.zone)
  }
}
