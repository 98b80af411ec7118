// Checks a set of trades against the round. It shares no logic with the code that finds them.
import ./round { Link, Round }
import ./rules { is_allowed, is_route, is_workable, legs_load, load, paired, route_load }
import ./trade { Leg, Trade }

pub data Tally {
  stranded: List<Int>,  // by participant
  loads: List<Int>,     // by link
}

pub type Breach = forbidden_trade | over_result | over_limit

pub fn tally(round: Round, trades: [Trade]) -> Tally {
  claim succeeds == is_workable(round, trades)
  claim if succeeds {
    result.stranded.size == round.participants.size and every who, one in round.participants {
      result.stranded[who] >= 0 and paired(trades, who) + result.stranded[who] == one.volume
    }
  }

  claim if succeeds {
    result.loads.size == round.links.size
      and every link, volume in result.loads { volume == load(trades, link) }
  }

  var stranded = round.participants.map(one => Int(one.volume))
  var loads = List.filled(round.links.size, 0)
  for at, trade in trades {
    invariant every done in trades[..at] { is_allowed(round, done) }
    invariant every who, left in stranded {
      paired(trades[..at], who) + left == round.participants[who].volume
    }

    invariant every link, volume in loads { volume == load(trades[..at], link) }

    if not allows(round, trade) { fail Breach.forbidden_trade }
    stranded[trade.seller] -= trade.volume
    stranded[trade.buyer] -= trade.volume
    prove every leg in trade.legs {
      every link in leg.route { link < loads.size }
    }

    proof loads_are_parts(trades, at)
    prove every link, volume in loads { volume + legs_load(trade.legs, link) <= load(trades, link) }
    add_loads(edit loads, trade.legs)
  }

  if stranded.any(left => left < 0) { fail Breach.over_result }
  for index, link in round.links {
    if link.limit is some(limit) and loads[index] > limit { fail Breach.over_limit }
  }

  Tally { stranded, loads }
}

fn allows(round: Round, trade: Trade) -> Bool {
  claim result == is_allowed(round, trade)

  seller = round.participants.get(trade.seller) else return false
  buyer = round.participants.get(trade.buyer) else return false
  seller.side == :seller
    and buyer.side == :buyer
    and trade.volume > 0
    and trade.volume == trade.legs.sum(leg => leg.volume)
    and trade.legs.all(leg => leads(round.links, leg.route, seller.zone, buyer.zone))
}

fn leads(links: [Link], route: [Size], from: Size, to: Size) -> Bool {
  claim result == is_route(links, route, from, to)

  var zone = to
  for index in reverse route {
    link = links.get(index) else return false
    if link.to != zone { return false }
    zone = link.from
  }

  zone == from
}

fn add_loads(edit loads: [Int], legs: [Leg]) {
  proved require every leg in legs {
    every link in leg.route { link < loads.size }
  }

  claim every link, volume in loads { volume == (old loads)[link] + legs_load(legs, link) }

  for at, leg in legs {
    invariant every link, volume in loads {
      volume == (old loads)[link] + legs_load(legs[..at], link)
    }

    prove every link, volume in loads {
      volume + route_load(leg.route, leg.volume, link) <= (old loads)[link] + legs_load(legs, link)
    }

    add_load(edit loads, leg)
  }
}

fn add_load(edit loads: [Int], leg: Leg) {
  proved require every link in leg.route { link < loads.size }
  claim every link, volume in loads {
    volume == (old loads)[link] + route_load(leg.route, leg.volume, link)
  }

  for at, crossed in leg.route {
    invariant every link, volume in loads {
      volume == (old loads)[link] + route_load(leg.route[..at], leg.volume, link)
    }

    prove loads[crossed] + leg.volume
      <= (old loads)[crossed] + route_load(leg.route, leg.volume, crossed)
    loads[crossed] += leg.volume
  }
}

proof fn loads_are_parts(trades: [Trade], at: Int) {
  require 0 <= at < trades.size
  claim every link: Int {
    load(trades[..at], link) + legs_load(trades[at].legs, link) <= load(trades, link)
  }
}
