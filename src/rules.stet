// The rules in NOTES.md, in the terms that claims use. None of this runs.
import ./round { Link, Round, Side }
import ./trade { Leg, Trade }
import ./volume { Step }

// Whether every zone that a round refers to exists, and its pool balances and fits in an Int.
pub spec fn is_sound(round: Round) -> Bool {
  is_in_range(round) and pooled(round, :seller) == pooled(round, :buyer)
}

// The same, though it needn't balance.
pub spec fn is_in_range(round: Round) -> Bool {
  (every one in round.participants { one.zone < round.zones.size })
    and (every link in round.links { link.from < round.zones.size and link.to < round.zones.size })
    and 2 * pooled(round, :seller) <= Int.max_value()
    and 2 * pooled(round, :buyer) <= Int.max_value()
}

// What all the participants on one side sold or bought.
pub spec fn pooled(round: Round, side: Side) -> Int {
  round.participants.sum(one => if one.side == side { one.volume } else { 0 })
}

// The same, in one zone.
pub spec fn zone_total(round: Round, side: Side, zone: Int) -> Int {
  round.participants.sum(one => if one.side == side and one.zone == zone { one.volume } else { 0 })
}

// The sum of `amount` over the participants on one side.
pub spec fn over_side(round: Round, side: Side, amount: fn(Int) -> Int) -> Int {
  range_list(0, round.participants.size)
    .sum(who => if round.participants[who].side == side { amount(who) } else { 0 })
}

// Whether some link names this zone, at either end and whatever its limit.
pub spec fn is_linked(round: Round, zone: Int) -> Bool {
  any link in round.links { link.from == zone or link.to == zone }
}

pub spec fn unlinked_zones_balance(round: Round) -> Bool {
  every one in round.participants {
    is_linked(round, one.zone)
      or zone_total(round, :seller, one.zone) == zone_total(round, :buyer, one.zone)
  }
}

// Whether no zone's name has one of a route's separators in it.
pub spec fn has_plain_zones(round: Round) -> Bool {
  every zone in round.zones { is_plain(zone) }
}

pub spec fn is_plain(name: [u8]) -> Bool { not name.has('>') and not name.has(';') }

// Whether a volume is a whole number of steps. With no step, any volume is.
pub spec fn is_whole(amount: Int, step: Step?) -> Bool {
  if step is some(size) { amount % size == 0 } else { true }
}

pub spec fn has_whole_volumes(round: Round) -> Bool {
  (every one in round.participants { is_whole(one.volume, round.step) })
    and every link in round.links { is_whole(link.limit else 0, round.step) }
}

// Whether every trade, and each part of its route, is a whole number of steps.
pub spec fn has_whole_trades(round: Round, trades: [Trade]) -> Bool {
  every trade in trades {
    is_whole(trade.volume, round.step)
      and every leg in trade.legs { is_whole(leg.volume, round.step) }
  }
}

// The volume of a participant's trades.
pub spec fn paired(trades: [Trade], who: Int) -> Int {
  trades.sum(trade => if trade.seller == who or trade.buyer == who { trade.volume } else { 0 })
}

// The volume that crosses a link.
pub spec fn load(trades: [Trade], link: Int) -> Int {
  trades.sum(trade => legs_load(trade.legs, link))
}

pub spec fn legs_load(legs: [Leg], link: Int) -> Int {
  legs.sum(leg => route_load(leg.route, leg.volume, link))
}

pub spec fn route_load(route: [Size], volume: Int, link: Int) -> Int {
  route.sum(crossed => if crossed == link { volume } else { 0 })
}

// Whether a route leads from one zone to another, and takes each link in its own direction.
pub spec fn is_route(links: [Link], route: [Size], from: Int, to: Int) -> Bool {
  claim if result {
    every link in route { link < links.size }
  }

  last = route.last() else return from == to
  last < links.size
    and links[last].to == to
    and is_route(links, route[..route.size - 1], from, links[last].from)
}

// Whether a route never comes back to a zone.
pub spec fn has_no_loop(links: [Link], route: [Size]) -> Bool {
  every j in 0..route.size {
    every i in 0..=j { start_of(links, route[i]) != end_of(links, route[j]) }
  }
}

pub spec fn start_of(links: [Link], link: Int) -> Int { links.get(link)?.from else -1 }

pub spec fn end_of(links: [Link], link: Int) -> Int { links.get(link)?.to else -1 }

pub spec fn has_no_loops(round: Round, trades: [Trade]) -> Bool {
  every trade in trades {
    every leg in trade.legs { has_no_loop(round.links, leg.route) }
  }
}

// Whether a trade is a positive volume from a seller to a buyer, all of which has a way to get
// there.
pub spec fn is_allowed(round: Round, trade: Trade) -> Bool {
  if trade.seller >= round.participants.size or trade.buyer >= round.participants.size {
    return false
  }

  seller = round.participants[trade.seller]
  buyer = round.participants[trade.buyer]
  seller.side == :seller
    and buyer.side == :buyer
    and trade.volume > 0
    and trade.volume == trade.legs.sum(leg => leg.volume)
    and every leg in trade.legs { is_route(round.links, leg.route, seller.zone, buyer.zone) }
}

pub spec fn all_allowed(round: Round, trades: [Trade]) -> Bool {
  every trade in trades { is_allowed(round, trade) }
}

// Whether the register could accept all of these trades together.
pub spec fn is_workable(round: Round, trades: [Trade]) -> Bool {
  all_allowed(round, trades)
    and (every who, one in round.participants { paired(trades, who) <= one.volume })
    and (every index, link in round.links {
      if link.limit is some(limit) { load(trades, index) <= limit }
    })
}

// Whether everyone in a zone that no link names is paired in full.
pub spec fn strands_only_in_linked_zones(round: Round, trades: [Trade]) -> Bool {
  every who, one in round.participants {
    is_linked(round, one.zone) or paired(trades, who) == one.volume
  }
}

pub spec fn delivered(trades: [Trade]) -> Int { trades.sum(trade => trade.volume) }

// Whether no two trades have both the same seller and the same buyer.
pub spec fn is_filed_once(trades: [Trade]) -> Bool {
  every j in 0..trades.size {
    every i in 0..j {
      trades[i].seller != trades[j].seller or trades[i].buyer != trades[j].buyer
    }
  }
}

// Whether these trades are workable, each pair is filed once, and no rearrangement of pairs could
// deliver more. No route has a loop, and the totals fit in an Int, even on a link with no limit.
pub spec fn is_best(round: Round, trades: [Trade]) -> Bool {
  is_workable(round, trades)
    and is_filed_once(trades)
    and has_no_loops(round, trades)
    and (every rival: List<Trade> {
      if is_workable(round, rival) { delivered(rival) <= delivered(trades) }
    })
    and delivered(trades) <= pooled(round, :seller)
    and every link in 0..round.links.size { load(trades, link) <= Int.max_value() }
}

// Whether no two trades of the same volume, each with one route, cross between two zones in
// opposite directions.
pub spec fn has_no_crossings(round: Round, trades: [Trade]) -> Bool {
  every one in trades {
    every other in trades {
      if one.volume == other.volume and one.legs.size == 1 and other.legs.size == 1 {
        never_cross(round.links, one.legs[0].route, other.legs[0].route)
      }
    }
  }
}

// Whether no stretch of one route, of one link or several, has the ends of a stretch of the other
// the other way round.
pub spec fn never_cross(links: [Link], route: [Size], other: [Size]) -> Bool {
  every j in 0..route.size {
    every i in 0..=j {
      every l in 0..other.size {
        every k in 0..=l {
          start_of(links, route[i]) != end_of(links, other[l])
            or end_of(links, route[j]) != start_of(links, other[k])
        }
      }
    }
  }
}

// Whether no trade could be routed to use less of a limited link without using more of another.
pub spec fn has_no_detours(round: Round, trades: [Trade]) -> Bool {
  every trade in trades {
    every rival: List<Leg> {
      if is_allowed(round, Trade { ..trade, legs: rival })
          and uses_no_more(round.links, rival, trade.legs) {
        uses_no_more(round.links, trade.legs, rival)
      }
    }
  }
}

// Whether some legs use no more of any limited link than others do.
pub spec fn uses_no_more(links: [Link], legs: [Leg], others: [Leg]) -> Bool {
  every index, link in links {
    link.limit is none or legs_load(legs, index) <= legs_load(others, index)
  }
}

// Whether no step could be moved from one participant to another on the same side who has the
// better claim to it. A round with no step isn't shared.
pub spec fn is_fair(round: Round, trades: [Trade]) -> Bool {
  step = round.step else return true
  every taker in 0..round.participants.size {
    every giver in 0..round.participants.size {
      every rival: List<Trade> {
        if moves_step(round, trades, rival, step, giver, taker) {
          not has_better_claim(
            round,
            step,
            taker,
            paired(trades, taker),
            giver,
            paired(rival, giver),
          )
        }
      }
    }
  }
}

// Whether a rival pairing is workable, and on one side only differs by one step changing hands. The
// other side may be paired in any way.
pub spec fn moves_step(
  round: Round,
  trades: [Trade],
  rival: [Trade],
  step: Int,
  giver: Int,
  taker: Int,
) -> Bool {
  side = round.participants.get(taker)?.side else return false
  giver != taker
    and round.participants.get(giver)?.side == side
    and is_workable(round, rival)
    and every who, one in round.participants {
      change = if who == taker { step } else if who == giver { -step } else { 0 }
      one.side != side or paired(rival, who) == paired(trades, who) + change
    }
}

// Whether the next step goes to one participant ahead of another, given what each has been handed.
pub spec fn has_better_claim(
  round: Round,
  step: Int,
  who: Int,
  handed: Int,
  other: Int,
  other_handed: Int,
) -> Bool {
  one = round.participants.get(who) else return false
  rival = round.participants.get(other) else return false
  if one.priority != rival.priority {
    number = one.priority else return false
    return if rival.priority is some(later) { number < later } else { true }
  }

  // These are (handed + step / 2) / pooled for each, times twice both of their pooled results.
  own = (2 * handed + step) * rival.volume
  others = (2 * other_handed + step) * one.volume
  if own != others { return own < others }
  if one.volume != rival.volume { one.volume > rival.volume } else { who < other }
}
