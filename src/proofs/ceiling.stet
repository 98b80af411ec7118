// Why no workable pairing delivers more than the ceiling: first for a route, then for one trade's
// legs, and then for all the trades.
part of ceiling

// The sum of `amount` over the links that cross the line outward.
pub spec fn over_exits(links: [Link], inside: [Bool], amount: fn(Int) -> Int) -> Int {
  range_list(0, links.size).sum(link => if leaves(inside, links[link]) { amount(link) } else { 0 })
}

// The sum of what's paired by the sellers outside the line and the buyers inside it.
pub spec fn paired_without_exit(everyone: [Participant], inside: [Bool], trades: [Trade]) -> Int {
  range_list(0, everyone.size)
    .sum(who => if needs_no_exit(inside, everyone[who]) { paired(trades, who) } else { 0 })
}

proof fn route_crosses(
  links: [Link],
  inside: [Bool],
  route: [Size],
  volume: Int,
  from: Size,
  to: Size,
) {
  require is_route(links, route, from, to), volume >= 0
  claim over_exits(links, inside, link => route_load(route, volume, link))
    >= if is_inside(inside, from) and not is_inside(inside, to) { volume } else { 0 }

  if route.last() is some(last) {
    earlier = route[..route.size - 1]
    route_crosses(links, inside, earlier, volume, from, links[last].from)
    sum_differs_at(
      range_list(0, links.size),
      last,
      link => if leaves(inside, links[link]) { route_load(route, volume, link) } else { 0 },
      link => if leaves(inside, links[link]) { route_load(earlier, volume, link) } else { 0 },
    )
  }
}

pub proof fn legs_cross(links: [Link], inside: [Bool], legs: [Leg], from: Size, to: Size) {
  require every leg in legs { is_route(links, leg.route, from, to) }
  claim over_exits(links, inside, link => legs_load(legs, link))
    >= if is_inside(inside, from) and not is_inside(inside, to) {
      legs.sum(leg => leg.volume)
    } else {
      0
    }

  if legs.last() is some(last) {
    earlier = legs[..legs.size - 1]
    legs_cross(links, inside, earlier, from, to)
    route_crosses(links, inside, last.route, last.volume, from, to)
  }
}

proof fn trade_is_counted(round: Round, inside: [Bool], trade: Trade) {
  require is_allowed(round, trade)
  claim trade.volume
    <= paired_without_exit(round.participants, inside, [trade])
      + over_exits(round.links, inside, link => legs_load(trade.legs, link))

  seller = round.participants[trade.seller]
  buyer = round.participants[trade.buyer]
  legs_cross(round.links, inside, trade.legs, seller.zone, buyer.zone)
  one_is_counted(round.participants, inside, trade, trade.seller)
  one_is_counted(round.participants, inside, trade, trade.buyer)
}

proof fn one_is_counted(everyone: [Participant], inside: [Bool], trade: Trade, party: Size) {
  require party < everyone.size, party == trade.seller or party == trade.buyer
  claim paired_without_exit(everyone, inside, [trade])
    >= if needs_no_exit(inside, everyone[party]) { trade.volume } else { 0 }

  sum_differs_at(
    range_list(0, everyone.size),
    party,
    who => if needs_no_exit(inside, everyone[who]) { paired([trade], who) } else { 0 },
    who => if who != party and needs_no_exit(inside, everyone[who]) {
      paired([trade], who)
    } else {
      0
    },
  )
}

proof fn trades_are_counted(round: Round, inside: [Bool], trades: [Trade]) {
  require every trade in trades { is_allowed(round, trade) }
  claim delivered(trades)
    <= paired_without_exit(round.participants, inside, trades)
      + over_exits(round.links, inside, link => load(trades, link))

  if trades.last() is some(last) {
    earlier = trades[..trades.size - 1]
    trades_are_counted(round, inside, earlier)
    trade_is_counted(round, inside, last)
    prove paired_without_exit(round.participants, inside, trades)
      == paired_without_exit(round.participants, inside, earlier)
        + paired_without_exit(round.participants, inside, [last])
    prove over_exits(round.links, inside, link => load(trades, link))
      == over_exits(round.links, inside, link => load(earlier, link))
        + over_exits(round.links, inside, link => legs_load(last.legs, link))
  }
}

pub proof fn nothing_beats_the_line(round: Round, inside: [Bool], trades: [Trade]) {
  require is_workable(round, trades)
  require not round.links.any(link => leaves(inside, link) and link.limit is none)
  claim delivered(trades)
    <= round.participants.sum(one => if needs_no_exit(inside, one) { one.volume } else { 0 })
      + round.links.sum(link => if leaves(inside, link) and link.limit is some(limit) {
        limit
      } else {
        0
      })

  trades_are_counted(round, inside, trades)
}

pub proof fn only_exits_add(round: Round, inside: [Bool], trades: [Trade]) {
  require is_workable(round, trades)
  require not round.links.any(link => leaves(inside, link) and link.limit is none)
  claim delivered(trades)
    <= paired_without_exit(round.participants, inside, trades) + exits(round.links, inside)

  trades_are_counted(round, inside, trades)
}
