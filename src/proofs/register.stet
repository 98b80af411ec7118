// Why a route reads back: no zone or share has a separator in it, so each cut falls between them.
part of register

proof fn zones_read_back(round: Round, from: Size, to: Size, route: [Size]) {
  require has_plain_zones(round), is_route(round.links, route, from, to)

  spec text = " " + zones_text(round, from, route) + " "
  claim lists_links(text, round, from, route)
  claim text.parts('>').last() == spaced(round, to)
  claim not zones_text(round, from, route).has(';')

  if route.last() is some(last) {
    earlier = route[..route.size - 1]
    zones_read_back(round, from, round.links[last].from, earlier)
    before = " " + zones_text(round, from, earlier) + " "
    prove zones_text(round, from, route)
      == zones_text(round, from, earlier) + " > " + zone_name(round, to)
    parts_join(before, '>', spaced(round, to))
  }
}

proof fn share_reads_back(round: Round, from: Size, to: Size, leg: Leg) {
  require has_plain_zones(round), is_route(round.links, leg.route, from, to)

  spec part = " " + leg_text(round, from, leg, true)
  claim ends_with_share(part, round, from, leg)
  claim not part.has(';')

  zones_read_back(round, from, to, leg.route)
  zones = " " + zones_text(round, from, leg.route) + " "
  share = volume.show(leg.volume) + ")"
  prove part == zones + ['('] + share
}

proof fn shares_read_back(round: Round, from: Size, to: Size, legs: [Leg]) {
  require has_plain_zones(round), legs.size > 0
  require every leg in legs { is_route(round.links, leg.route, from, to) }

  spec cell = legs_text(round, from, legs, true)
  spec parts = (" " + cell).parts(';')
  claim parts.size == legs.size
    and every at, leg in legs { ends_with_share(parts[at], round, from, leg) }
  claim legs.size == 1 or cell.has(';')

  (earlier, last) = (legs[..legs.size - 1], legs[legs.size - 1])
  part = " " + leg_text(round, from, last, true)
  share_reads_back(round, from, to, last)
  parts_one(part, ';')
  if earlier.size > 0 {
    shares_read_back(round, from, to, earlier)
    before = legs_text(round, from, earlier, true)
    prove " " + cell == " " + before + [';'] + part
    parts_join(" " + before, ';', part)
  }
}

proof fn route_reads_back(cells: [List<u8>], round: Round, trade: Trade) {
  require has_plain_zones(round), is_allowed(round, trade), is_filing(cells, round, trade)
  claim reads_as(cells[5], round, trade)

  (from, to) = (round.participants[trade.seller].zone, round.participants[trade.buyer].zone)
  if trade.legs.size > 1 {
    shares_read_back(round, from, to, trade.legs)
  } else {
    zones_read_back(round, from, to, trade.legs[0].route)
  }
}

proof fn routes_read_back(text: Str, round: Round, trades: [Trade]) {
  require is_workable(round, trades), is_register(text, round, trades)
  claim if has_plain_zones(round) { has_readable_routes(text, round, trades) }

  if has_plain_zones(round) {
    rows = csv.table_of(text, ',')
    prove every at, trade in trades { reads_as(rows[at + 1][5], round, trade) } by {
      route_reads_back(rows[at + 1], round, trade)
    }
  }
}
