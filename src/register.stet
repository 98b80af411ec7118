// Writes the trades as a CSV file for the register, with a row for each filing.
part proofs/register

import csv
import system
import ./csv_table
import ./round { Round }
import ./rules { has_plain_zones, is_allowed, is_plain, is_route, is_sound, is_workable }
import ./trade { Leg, Trade }
import ./volume

const header: List<Text> = ["seller", "seller_zone", "buyer", "buyer_zone", "volume", "route"]

pub fn to_csv(round: Round, trades: [Trade]) -> Text {
  proved require is_sound(round) and is_workable(round, trades)
  claim is_register(result, round, trades)
  claim if has_plain_zones(round) { has_readable_routes(result, round, trades) }
  claim trades.size < result.size
  claim never panics
  claim terminates

  text = csv_table.write(header, trades.map(trade => filing(round, trade)))
  proof routes_read_back(text, round, trades)
  text
}

// Whether a CSV reader finds the header in this text, then a row for each trade, and nothing else.
pub spec fn is_register(text: Str, round: Round, trades: [Trade]) -> Bool {
  rows = csv.table_of(text, ',')
  csv.is_table(text, ',', system.no_limit)
    and rows.size == trades.size + 1
    and rows[0] == header
    and every at, trade in trades { is_filing(rows[at + 1], round, trade) }
}

spec fn is_filing(cells: [List<u8>], round: Round, trade: Trade) -> Bool {
  seller = round.participants.get(trade.seller) else return false
  buyer = round.participants.get(trade.buyer) else return false
  cells.size == 6
    and cells[0] == seller.name
    and cells[1] == zone_name(round, seller.zone)
    and cells[2] == buyer.name
    and cells[3] == zone_name(round, buyer.zone)
    and cells[4] == volume.show(trade.volume)
    and cells[5] == legs_text(round, seller.zone, trade.legs, trade.legs.size > 1)
}

spec fn legs_text(round: Round, from: Size, legs: [Leg], has_shares: Bool) -> [u8] {
  legs.map(leg => leg_text(round, from, leg, has_shares)).join("; ")
}

spec fn leg_text(round: Round, from: Size, leg: Leg, has_share: Bool) -> [u8] {
  zones_text(round, from, leg.route)
    + if has_share { " (" + volume.show(leg.volume) + ")" } else { "" }
}

spec fn zones_text(round: Round, from: Size, route: [Size]) -> [u8] {
  zone_name(round, from)
    + route.flat_map(link => " > " + zone_name(round, round.links.get(link)?.to else 0))
}

spec fn zone_name(round: Round, zone: Size) -> [u8] { round.zones.get(zone) else "" }

// Whether each route in this text, read as README.md says to, gives just its trade's legs.
pub spec fn has_readable_routes(text: Str, round: Round, trades: [Trade]) -> Bool {
  rows = csv.table_of(text, ',')
  every at, trade in trades {
    rows.get(at + 1) is some(cells) and cells.get(5) is some(cell) and reads_as(cell, round, trade)
  }
}

// A route is cut at each `;`. If it has one, each part's last brackets hold its share.
spec fn reads_as(cell: [u8], round: Round, trade: Trade) -> Bool {
  seller = round.participants.get(trade.seller) else return false
  parts = (" " + cell).parts(';')
  parts.size == trade.legs.size and every at, leg in trade.legs {
    if cell.has(';') {
      ends_with_share(parts[at], round, seller.zone, leg)
    } else {
      leg.volume == trade.volume and lists_links(parts[at] + " ", round, seller.zone, leg.route)
    }
  }
}

spec fn ends_with_share(part: [u8], round: Round, from: Size, leg: Leg) -> Bool {
  open = part.find_last('(') else return false
  part[open..] == "(" + volume.show(leg.volume) + ")"
    and lists_links(part[..open], round, from, leg.route)
}

// Cut at each `>`, it has a zone between spaces in each piece, and each cut is the next link.
spec fn lists_links(text: [u8], round: Round, from: Size, route: [Size]) -> Bool {
  stops = text.parts('>')
  stops.size == route.size + 1 and stops[0] == spaced(round, from) and every at, index in route {
    round.links.get(index) is some(link)
      and stops[at] == spaced(round, link.from)
      and stops[at + 1] == spaced(round, link.to)
  }
}

spec fn spaced(round: Round, zone: Size) -> [u8] { " " + zone_name(round, zone) + " " }

fn filing(round: Round, trade: Trade) -> List<Text> {
  proved require is_sound(round) and is_allowed(round, trade)
  claim is_filing(result, round, trade)
  claim never panics

  seller = round.participants[trade.seller]
  buyer = round.participants[trade.buyer]
  [
    seller.name,
    round.zones[seller.zone],
    buyer.name,
    round.zones[buyer.zone],
    volume.show(trade.volume),
    trade.legs.map(leg => route(round, seller.zone, leg, trade.legs.size > 1)).join("; "),
  ]
}

// Gives "A > B", or "A > B (3)" for one of several legs.
fn route(round: Round, from: Size, leg: Leg, has_share: Bool) -> Text {
  proved require is_sound(round)
    and from < round.zones.size
    and every link in leg.route { link < round.links.size }
  claim result == leg_text(round, from, leg, has_share)
  claim never panics

  var text = round.zones[from]
  for link in leg.route { text.add(" > {round.zones[round.links[link].to]}") }
  if has_share { text.add(" ({volume.show(leg.volume)})") }
  text
}
