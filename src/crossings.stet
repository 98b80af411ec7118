// Finds trades of one volume that pass each other, and swaps their buyers. Each then ends as the
// other did, so neither needs the stretch of river where they passed.
part proofs/crossings

import ./flow { has_no_repeat }
import ./round { Link, Round }
import ./rules {
  all_allowed, delivered, end_of, has_no_crossings, has_no_loop, has_no_loops, is_allowed,
  is_in_range, is_route, legs_load, load, never_cross, paired, route_load, start_of,
}
import ./river
import ./trade { Leg, Trade }

// The links `start..end` of a route.
data Stretch { start: Size, end: Size }

// A stretch of one route, and a stretch of another that leads back between the same two zones.
data Crossing { there: Stretch, back: Stretch }

// For each zone, the start of a route's first stretch from there, and the end of its last to there.
// If there's no such stretch, that's the route's end or its start.
data Stops { starts: List<Size>, ends: List<Size> }

fn Stops.new(round: Round, route: [Size]) -> Stops {
  proved require is_in_range(round) and are_links(round.links, route)
  claim result.starts.size == round.zones.size and result.are_of(round.links, route, route.size)
  claim never panics

  var starts = List<Size>.filled(round.zones.size, route.size)
  var ends = List<Size>.filled(round.zones.size, 0)
  for at, index in route {
    link = round.links[index]
    starts[link.from] = min(starts[link.from], at)
    ends[link.to] = at + 1
  }

  Stops { starts, ends }
}

// Where another route goes back between two of these stops. It finds the widest crossing, so that
// no route has a loop once it's cut out.
fn Stops.crossing(self, links: [Link], route: ProofOnly<List<Size>>, other: [Size]) -> Crossing? {
  proved require are_links(links, other) and @are_of(links, route, route.size)
  proved require every link in links { link.from < @starts.size and link.to < @starts.size }
  claim if result is some(found) {
    is_widest(links, route, other, found, other.size)
  } else {
    never_cross(links, route, other)
  }

  claim never panics

  var found: Crossing? = none, furthest: Size = 0, furthest_at: Size = 0
  for at, index in other {
    invariant furthest == 0
      or (furthest_at < at and furthest == @ends[links[other[furthest_at]].from])
    invariant every k in 0..at { @ends[links[other[k]].from] <= furthest }
    invariant if found is some(last) {
      is_widest(links, route, other, last, at) and last.there.end <= furthest
    } else {
      every l in 0..at {
        every k in 0..=l { @ends[links[other[k]].from] <= @starts[links[other[l]].to] }
      }
    }

    link = links[index]
    if @ends[link.from] > furthest { (furthest, furthest_at) = (@ends[link.from], at) }
    if @starts[link.to] < furthest {
      found = Crossing {
        there: Stretch { start: @starts[link.to], end: furthest },
        back: Stretch { start: furthest_at, end: at + 1 },
      }
    }
  }

  found
}

// The link by which a lane leaves some zone. `lane` is its position among the lanes.
data Exit { lane: Size, link: Size }

// Trades of one volume that each have one route, by that route. A lane stays once it's empty, so
// that the others keep their positions.
type Lanes { trades: Map<List<Size>, List<Size>> = Map(), exits: Map<Size, List<Exit>> = Map() }
  claim every _, lane in @trades { has_no_repeat(lane) }

// Adds a trade, unless it crosses another. Then it takes that one out, and returns it.
fn Lanes.enter(edit self, round: Round, at: Size, route: List<Size>) -> (Size, Crossing)? {
  proved require is_in_range(round) and @are_clear(round.links) and not @has(route, at)
  proved require are_links(round.links, route) and has_no_loop(round.links, route)
  proved require is_chain(round.links, route)
  claim @are_clear(round.links)
  claim if result is some((gone, crossing)) {
    any other: List<Size> {
      (old self).adds(self, other, gone)
        and is_widest(round.links, route, other, crossing, other.size)
    }
  } else {
    @adds(old self, route, at)
  }

  claim never panics
  claim terminates

  if @first_crossing(round, route) is some((other, crossing)) {
    return (@trades[other].pop() else panic("an empty lane crosses nothing"), crossing)
  }

  if not @trades.has(route) { @open(round.links, route) }
  @trades[route].push(at)
  none
}

fn Lanes.open(edit self, links: [Link], route: List<Size>) {
  proved require are_links(links, route)
    and is_chain(links, route)
    and @are_indexed(links)
    and not @trades.has(route)
  claim @are_indexed(links) and @trades.get(route)?.size == 0
  claim every other: List<Size> {
    other == route or @trades.get(other) == (old @trades).get(other)
  }

  claim never panics

  lane = @trades.size
  for at, link in route {
    invariant every zone: Size {
      every exit: Exit {
        lists(@exits, zone, exit)
          == (lists(old @exits, zone, exit)
            or (exit.lane == lane
              and route[..at].has(exit.link)
              and start_of(links, exit.link) == zone))
      }
    }

    @exits.get_or_insert(links[link].from, []).push(Exit { lane, link })
  }

  @trades[route] = []
}

// A lane can only go back between two of a route's zones if it leaves one of them by another link.
fn Lanes.first_crossing(self, round: Round, route: List<Size>) -> (List<Size>, Crossing)? {
  proved require is_in_range(round) and @are_clear(round.links)
  proved require are_links(round.links, route) and has_no_loop(round.links, route)
  claim if result is some((other, crossing)) {
    @is_used(other) and is_widest(round.links, route, other, crossing, other.size)
  } else {
    every other: List<Size> {
      not @is_used(other) or never_cross(round.links, route, other)
    }
  }

  claim never panics
  claim terminates

  if @trades.is_empty() or (@trades.get(route) is some(own) and not own.is_empty()) { return none }
  stops = Stops(round, route)
  for at, link in route {
    invariant every j in 0..at { @is_passed(round.links, route, j) }

    exits = @exits.get(round.links[link].to) else continue

    // The latest lanes tend to be the longest, and one long crossing saves many short ones.
    for place, exit in reverse exits {
      invariant every done in exits[place..] { @is_harmless(round.links, route, at, done) }

      if route.get(at + 1) == exit.link or @trades.value_at(exit.lane).is_empty() { continue }
      other = @trades.key_at(exit.lane)
      if stops.crossing(round.links, proof_only(route), other) is some(crossing) {
        return (other, crossing)
      }
    }
  }

  prove every lane in 0..@trades.size {
    @trades.value_at(lane).is_empty() or never_cross(round.links, route, @trades.key_at(lane))
  } by {
    passed_lane_never_crosses(self, round.links, route, lane)
  }

  none
}

// Swaps buyers until no trades cross, and returns whether any did. That may leave a seller and a
// buyer with several trades.
pub fn uncross(round: Round, edit trades: List<Trade>) -> Bool {
  proved require is_in_range(round) and all_allowed(round, trades) and has_no_loops(round, trades)
  claim is_shortened(round, trades, old trades) and has_no_crossings(round, trades)
  claim if result {
    length(round, trades) < length(round, old trades)
  } else {
    trades == old trades
  }

  claim never panics
  claim terminates

  groups = by_volume(trades)
  var has_swapped = false
  for place in 0..groups.size {
    invariant is_shortened(round, trades, old trades) and has_same_volumes(trades, old trades)
    invariant every done in 0..place { is_uncrossed(round.links, trades, groups.key_at(done)) }

    if uncross_volume(round, edit trades, groups.key_at(place), groups.value_at(place)) {
      has_swapped = true
    }
  }

  prove every trade in trades { is_uncrossed(round.links, trades, trade.volume) }
  has_swapped
}

// The positions of the trades that have each volume.
fn by_volume(trades: [Trade]) -> Map<Int, List<Size>> {
  claim every trade in trades { result.has(trade.volume) }
  claim every volume, group in result { is_group(group, trades, volume) }
  claim never panics

  var groups = Map<Int, List<Size>>()
  for at, trade in trades {
    invariant every done in trades[..at] { groups.has(done.volume) }
    invariant every volume, group in groups { is_group(group, trades[..at], volume) }

    groups.get_or_insert(trade.volume, []).push(at)
  }

  groups
}

fn uncross_volume(
  round: Round,
  edit trades: List<Trade>,
  volume: Int,
  take pending: List<Size>,
) -> Bool {
  proved require is_in_range(round) and all_allowed(round, trades) and has_no_loops(round, trades)
  proved require is_group(pending, trades, volume)
  claim is_shortened(round, trades, old trades) and only_changes(trades, old trades, volume)
  claim is_uncrossed(round.links, trades, volume)
  claim if result {
    length(round, trades) < length(round, old trades)
  } else {
    trades == old trades
  }

  claim never panics
  claim terminates

  if pending.size == 1 { return false }

  // Taking the shortest routes first keeps the lanes short, and so quick to search.
  pending.sort_by_int(at => -trades[at].legs[0].route.size)
  var lanes = Lanes {}, has_swapped = false
  while pending.pop() is some(at) {
    invariant is_shortened(round, trades, old trades) and only_changes(trades, old trades, volume)
    invariant has_no_repeat(pending)
      and every one in pending { one < trades.size and trades[one].volume == volume }
    invariant lanes.are_clear(round.links) and lanes.hold(trades, volume, pending)
    decreases (length(round, trades), pending.size)

    [leg] = trades[at].legs else continue
    if leg.route.is_empty() { continue }
    proof allowed_is_chain(round, trades[at])
    (other, crossing) = lanes.enter(round, at, leg.route) else continue
    swap_buyers(round, edit trades, at, other, crossing)
    pending.push(at)
    pending.push(other)
    has_swapped = true
  }

  proof lanes_are_uncrossed(round.links, lanes, trades, volume)
  has_swapped
}

fn swap_buyers(round: Round, edit trades: List<Trade>, one: Size, other: Size, crossing: Crossing) {
  proved require all_allowed(round, trades) and has_no_loops(round, trades)
  proved require one < trades.size and other < trades.size and one != other
  proved require can_swap(round.links, trades[one], trades[other], crossing)
  claim is_shortened(round, trades, old trades)
    and length(round, trades) < length(round, old trades)
  claim has_same_volumes(trades, old trades)
  claim every at, trade in trades { at == one or at == other or trade == (old trades)[at] }
  claim never panics

  Crossing { there, back } = crossing
  first = splice(trades[one], there.start, trades[other], back.end)
  second = splice(trades[other], back.start, trades[one], there.end)
  proof swap_is_sound(round, trades[one], trades[other], crossing, first, second)
  trades[one] = first
  trades[other] = second
  proof less_load_is_shorter(
    round,
    trades,
    old trades,
    (old trades)[one].legs[0].route[there.start],
  )
}

// A trade that takes the first links of one trade's route, and then joins another's to its buyer.
fn splice(first: Trade, leaves_at: Size, second: Trade, joins_at: Size) -> Trade {
  proved require first.legs.size == 1 and leaves_at <= first.legs[0].route.size
  proved require second.legs.size == 1 and joins_at <= second.legs[0].route.size
  claim is_splice(result, first, leaves_at, second, joins_at)
  claim never panics

  route = first.legs[0].route[..leaves_at] + second.legs[0].route[joins_at..]
  Trade { ..first, buyer: second.buyer, legs: [Leg { volume: first.volume, route }] }
}
