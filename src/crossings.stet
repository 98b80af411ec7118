// Finds trades of one volume that pass each other, and swaps their buyers. Each then ends as the
// other did, so neither needs the stretch of river where they passed.
part proofs/crossings

import ./flow { has_no_repeat }
import ./round { Link, Round }
import ./rules {
  all_allowed, delivered, end_of, has_no_crossings, has_no_loop, has_no_loops, is_allowed,
  is_in_range, is_route, legs_load, load, never_cross, paired, route_load, start_of,
}
import ./river
import ./trade { Leg, Trade }

// The links `start..end` of a route.
data Stretch { start: Size, end: Size }

// A stretch of one route, and a stretch of another that leads back between the same two zones.
data Crossing { there: Stretch, back: Stretch }

// For each zone, the start of a route's first stretch from there, and the end of its last to there.
// If there's no such stretch, that's the route's end or its start.
data Stops { starts: List<Size>, ends: List<Size> }

fn Stops.new(round: Round, route: [Size]) -> Stops {
  proved require is_in_range(round) and are_links(round.links, route)
  claim result.starts.size == round.zones.size and result.are_of(round.links, route, route.size)
  claim never panics

  var starts = List<Size>.filled(round.zones.size, route.size)
  var ends = List<Size>.filled(round.zones.size, 0)
  for at, index in route {
    invariant starts.size == round.zones.size
      and Stops { starts, ends }.are_of(round.links, route, at)

    link = round.links[index]
    starts[link.from] = min(starts[link.from], at)
    ends[link.to] = at + 1
  }

  Stops { starts, ends }
}

// Where another route goes back between two of these stops. It finds the widest crossing, so that
// no route has a loop once it's cut out.
fn Stops.crossing(self, links: [Link], route: ProofOnly<List<Size>>, other: [Size]) -> Crossing? {
  proved require are_links(links, other) and @are_of(links, route, route.size)
  proved require every link in links { link.from < @starts.size and link.to < @starts.size }
  claim if result is some(found) {
    is_widest(links, route, other, found, other.size)
  } else {
    never_cross(links, route, other)
  }

  claim never panics

  var found: Crossing? = none, furthest: Size = 0, furthest_at: Size = 0
  for at, index in other {
    invariant furthest == 0
      or (furthest_at < at and furthest == @ends[links[other[furthest_at]].from])
    invariant every k in 0..at { @ends[links[other[k]].from] <= furthest }
    invariant if found is some(last) {
      is_widest(links, route, other, last, at) and last.there.end <= furthest
    } else {
      every l in 0..at {
        every k in 0..=l { @ends[links[other[k]].from] <= @starts[links[other[l]].to] }
      }
    }

    link = links[index]
    if @ends[link.from] > furthest { (furthest, furthest_at) = (@ends[link.from], at) }
    if @starts[link.to] < furthest {
      found = Crossing {
        there: Stretch { start: @starts[link.to], end: furthest },
        back: Stretch { start: furthest_at, end: at + 1 },
      }
    }
  }

  found
}

// Trades of one volume that each have one route, by that route.
type Lanes { trades: Map<List<Size>, List<Size>> = Map() }
  claim every _, lane in @trades { not lane.is_empty() and has_no_repeat(lane) }

// Adds a trade, unless it crosses another. Then it takes that one out, and returns it.
fn Lanes.enter(edit self, round: Round, at: Size, route: List<Size>) -> (Size, Crossing)? {
  proved require is_in_range(round) and @are_clear(round.links) and not @has(route, at)
  proved require are_links(round.links, route) and has_no_loop(round.links, route)
  claim @are_clear(round.links)
  claim if result is some((gone, crossing)) {
    any other: List<Size> {
      (old self).adds(self, other, gone)
        and is_widest(round.links, route, other, crossing, other.size)
    }
  } else {
    @adds(old self, route, at)
  }

  claim never panics
  claim terminates

  if @first_crossing(round, route) is some((other, crossing)) { return (@leave(other), crossing) }

  @trades.get_or_insert(route, []).push(at)
  none
}

fn Lanes.first_crossing(self, round: Round, route: List<Size>) -> (List<Size>, Crossing)? {
  proved require is_in_range(round) and @are_clear(round.links) and are_links(round.links, route)
  claim if result is some((other, crossing)) {
    @trades.has(other) and is_widest(round.links, route, other, crossing, other.size)
  } else {
    every other, _ in @trades { never_cross(round.links, route, other) }
  }

  claim never panics
  claim terminates

  if @trades.is_empty() or @trades.has(route) { return none }
  stops = Stops(round, route)

  // The latest lanes tend to be the longest, and one long crossing saves many short ones.
  for place in reverse 0..@trades.size {
    invariant every later in place..@trades.size {
      never_cross(round.links, route, @trades.key_at(later))
    }

    other = @trades.key_at(place)
    if stops.crossing(round.links, proof_only(route), other) is some(crossing) {
      return (other, crossing)
    }
  }

  none
}

// Takes out a trade that has this route.
fn Lanes.leave(edit self, route: List<Size>) -> Size {
  proved require @trades.has(route)
  claim (old self).adds(self, route, result)
  claim every other, _ in @trades { (old @trades).has(other) }
  claim never panics

  at = @trades[route].pop() else panic("a lane is never empty")
  if @trades[route].is_empty() { @trades.swap_remove(route) }
  at
}

// Swaps buyers until no trades cross, and returns whether any did. That may leave a seller and a
// buyer with several trades.
pub fn uncross(round: Round, edit trades: List<Trade>) -> Bool {
  proved require is_in_range(round) and all_allowed(round, trades) and has_no_loops(round, trades)
  claim is_shortened(round, trades, old trades) and has_no_crossings(round, trades)
  claim if result {
    length(round, trades) < length(round, old trades)
  } else {
    trades == old trades
  }

  claim never panics
  claim terminates

  var by_volume = Map<Int, Lanes>(), has_swapped = false

  // Taking the shortest routes first keeps the lanes short, and so quick to search.
  var pending = List<Size>.filled_by(trades.size, at => at)
  pending.sort_by_int(at => -trades[at].legs[0].route.size)
  while pending.pop() is some(at) {
    invariant is_shortened(round, trades, old trades)
    invariant if has_swapped {
      length(round, trades) < length(round, old trades)
    } else {
      trades == old trades
    }

    invariant every _, lanes in by_volume { lanes.are_clear(round.links) }
    invariant has_no_repeat(pending) and every one in pending { one < trades.size }
    invariant are_in_lanes(by_volume, trades, pending)
    decreases (length(round, trades), pending.size)

    [leg] = trades[at].legs else continue
    if leg.route.is_empty() { continue }
    edit lanes = by_volume.get_or_insert(trades[at].volume, Lanes {})
    (other, crossing) = lanes.enter(round, at, leg.route) else continue
    swap_buyers(round, edit trades, at, other, crossing)
    pending.push(at)
    pending.push(other)
    has_swapped = true
  }

  proof lanes_have_no_crossings(round, by_volume, trades)
  has_swapped
}

fn swap_buyers(round: Round, edit trades: List<Trade>, one: Size, other: Size, crossing: Crossing) {
  proved require all_allowed(round, trades) and has_no_loops(round, trades)
  proved require one < trades.size and other < trades.size and one != other
  proved require can_swap(round.links, trades[one], trades[other], crossing)
  claim is_shortened(round, trades, old trades)
    and length(round, trades) < length(round, old trades)
  claim every at, trade in trades { at == one or at == other or trade == (old trades)[at] }
  claim never panics

  Crossing { there, back } = crossing
  first = splice(trades[one], there.start, trades[other], back.end)
  second = splice(trades[other], back.start, trades[one], there.end)
  proof swap_is_sound(round, trades[one], trades[other], crossing, first, second)
  trades[one] = first
  trades[other] = second
  proof less_load_is_shorter(
    round,
    trades,
    old trades,
    (old trades)[one].legs[0].route[there.start],
  )
}

// A trade that takes the first links of one trade's route, and then joins another's to its buyer.
fn splice(first: Trade, leaves_at: Size, second: Trade, joins_at: Size) -> Trade {
  proved require first.legs.size == 1 and leaves_at <= first.legs[0].route.size
  proved require second.legs.size == 1 and joins_at <= second.legs[0].route.size
  claim is_splice(result, first, leaves_at, second, joins_at)
  claim never panics

  route = first.legs[0].route[..leaves_at] + second.legs[0].route[joins_at..]
  Trade { ..first, buyer: second.buyer, legs: [Leg { volume: first.volume, route }] }
}
