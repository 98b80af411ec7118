// Why no link carries more than is delivered: a route with no loop only crosses it once.
part of trade

proof fn route_loads_once(
  links: [Link],
  route: [Size],
  from: Int,
  to: Int,
  volume: Int,
  link: Int,
) {
  require is_route(links, route, from, to), has_no_loop(links, route), volume >= 0
  claim route_load(route, volume, link) <= volume

  if route.last() is some(last) {
    earlier = route[..route.size - 1]
    route_loads_once(links, earlier, from, links[last].from, volume, link)
  }
}

pub proof fn legs_load_once(links: [Link], legs: [Leg], from: Int, to: Int, link: Int) {
  require every leg in legs {
    is_route(links, leg.route, from, to) and has_no_loop(links, leg.route)
  }

  claim legs_load(legs, link) <= legs.sum(leg => leg.volume)

  prove every leg in legs { route_load(leg.route, leg.volume, link) <= leg.volume } by {
    route_loads_once(links, leg.route, from, to, leg.volume, link)
  }
}

pub proof fn trades_load_once(round: Round, trades: [Trade], link: Int) {
  require all_allowed(round, trades), has_no_loops(round, trades)
  claim load(trades, link) <= delivered(trades)

  prove every trade in trades { legs_load(trade.legs, link) <= trade.volume } by {
    (from, to) = (round.participants[trade.seller].zone, round.participants[trade.buyer].zone)
    legs_load_once(round.links, trade.legs, from, to, link)
  }
}
