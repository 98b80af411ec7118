// Checks a set of trades against the round. It shares no logic with the code that finds them.
import ./round { Link, Round }
import ./rules { is_allowed, is_route, is_workable, legs_load, load, paired, route_load }
import ./trade { Leg, Trade }

pub data Tally {
  stranded: List<Int>,  // by participant
  loads: List<Int>,     // by link
}

pub type Breach = forbidden_trade | over_result | over_limit

pub fn tally(round: Round, trades: [Trade]) -> Tally {
  claim succeeds == is_workable(round, trades)
  claim if succeeds {
    result.stranded.size == round.participants.size and every who, one in round.participants {
      result.stranded[who] >= 0 and paired(trades, who) + result.stranded[who] == one.volume
    }
  }

  claim if succeeds {
    result.loads.size == round.links.size
      and every link, volume in result.loads { volume == load(trades, link) }
  }

  var stranded = round.participants.map(one => Int(one.volume))
  var loads = List.filled(round.links.size, 0)
  for at, trade in trades {
    invariant every done in trades[..at] { is_allowed(round, done) }
    invariant every who, left in stranded {
      paired(trades[..at], who) + left == round.participants[who].volume
    }

    invariant every link, volume in loads { volume == load(trades[..at], link) }

    if not allows(round, trade) { fail Breach.forbidden_trade }
    stranded[trade.seller] -= trade.volume
    stranded[trade.buyer] -= trade.volume
    add_loads(edit loads, trade.legs)
  }

  if stranded.any(left => left < 0) { fail Breach.over_result }
  for index, link in round.links {
    if link.limit is some(limit) and loads[index] > limit { fail Breach.over_limit }
  }

  Tally { stranded, loads }
}

fn allows(round: Round, trade: Trade) -> Bool {
  claim result == is_allowed(round, trade)

  seller = round.participants.get(trade.seller) else return false
  buyer = round.participants.get(trade.buyer) else return false
  seller.side == :seller
    and buyer.side == :buyer
    and trade.volume > 0
    and trade.volume == trade.legs.sum(leg => leg.volume)
    and trade.legs.all(leg => leads(round.links, leg.route, seller.zone, buyer.zone))
}

fn leads(links: [Link], route: [Size], from: Size, to: Size) -> Bool {
  claim result == is_route(links, route, from, to)

  var zone = to
  for index in reverse route {
    link = links.get(index) else return false
    if link.to != zone { return false }
    zone = link.from
  }

  zone == from
}

fn add_loads(edit loads: [Int], legs: [Leg]) {
  claim every link, volume in loads { volume == (old loads)[link] + legs_load(legs, link) }

  for leg in legs { add_load(edit loads, leg) }
}

fn add_load(edit loads: [Int], leg: Leg) {
  claim every link, volume in loads {
    volume == (old loads)[link] + route_load(leg.route, leg.volume, link)
  }

  for crossed in leg.route { loads[crossed] += leg.volume }
}
