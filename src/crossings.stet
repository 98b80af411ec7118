// Finds trades of one volume that pass each other, and swaps their buyers. Each then ends as the
// other did, so neither needs the stretch of river where they passed.
import ./round { Link, Round }
import ./trade { Leg, Trade }

// The links `start..end` of a route.
data Stretch { start: Size, end: Size }

// A stretch of one route, and a stretch of another that leads back between the same two zones.
data Crossing { there: Stretch, back: Stretch }

// For each zone, the start of a route's first stretch from there, and the end of its last to there.
// If there's no such stretch, that's the route's end or its start.
data Stops { starts: List<Size>, ends: List<Size> }

fn Stops.new(round: Round, route: [Size]) -> Stops {
  var starts = List<Size>.filled(round.zones.size, route.size)
  var ends = List<Size>.filled(round.zones.size, 0)
  for at, index in route {
    link = round.links[index]
    starts[link.from] = min(starts[link.from], at)
    ends[link.to] = at + 1
  }

  Stops { starts, ends }
}

// Where another route goes back between two of these stops. It finds the widest crossing, so that
// no route has a loop once it's cut out.
fn Stops.crossing(self, links: [Link], other: [Size]) -> Crossing? {
  var found: Crossing? = none, furthest: Size = 0, furthest_at: Size = 0
  for at, index in other {
    link = links[index]
    if @ends[link.from] > furthest { (furthest, furthest_at) = (@ends[link.from], at) }
    if @starts[link.to] < furthest {
      found = Crossing {
        there: Stretch { start: @starts[link.to], end: furthest },
        back: Stretch { start: furthest_at, end: at + 1 },
      }
    }
  }

  found
}

// Trades of one volume that each have one route, by that route. No two of the routes cross.
type Lanes { trades: Map<List<Size>, List<Size>> = Map() }

// Adds a trade, unless it crosses another. Then it takes that one out, and returns it.
fn Lanes.enter(edit self, round: Round, at: Size, route: [Size]) -> (Size, Crossing)? {
  if @first_crossing(round, route) is some((other, crossing)) { return (@leave(other), crossing) }

  @trades.get_or_insert(route, []).push(at)
  none
}

fn Lanes.first_crossing(self, round: Round, route: [Size]) -> (List<Size>, Crossing)? {
  if @trades.is_empty() or @trades.has(route) { return none }
  stops = Stops(round, route)

  // The latest lanes tend to be the longest, and one long crossing saves many short ones.
  for place in reverse 0..@trades.size {
    other = @trades.key_at(place)
    if stops.crossing(round.links, other) is some(crossing) { return (other, crossing) }
  }

  none
}

// Takes out a trade that has this route.
fn Lanes.leave(edit self, route: [Size]) -> Size {
  at = @trades[route].pop() else panic("a lane is never empty")
  if @trades[route].is_empty() { @trades.swap_remove(route) }
  at
}

// Swaps buyers until no trades cross, and returns whether any did. That may leave a seller and a
// buyer with several trades.
pub fn uncross(round: Round, edit trades: [Trade]) -> Bool {
  var by_volume = Map<Int, Lanes>(), has_swapped = false

  // Taking the shortest routes first keeps the lanes short, and so quick to search.
  var pending = List<Size>.filled_by(trades.size, at => at)
  pending.sort_by_int(at => -trades[at].legs[0].route.size)
  while pending.pop() is some(at) {
    [leg] = trades[at].legs else continue
    if leg.route.is_empty() { continue }
    edit lanes = by_volume.get_or_insert(trades[at].volume, Lanes {})
    (other, crossing) = lanes.enter(round, at, leg.route) else continue
    swap_buyers(edit trades, at, other, crossing)
    pending.push(at)
    pending.push(other)
    has_swapped = true
  }

  has_swapped
}

fn swap_buyers(edit trades: [Trade], one: Size, other: Size, crossing: Crossing) {
  Crossing { there, back } = crossing
  (trades[one], trades[other]) = (
    splice(trades[one], there.start, trades[other], back.end),
    splice(trades[other], back.start, trades[one], there.end),
  )
}

// A trade that takes the first links of one trade's route, and then joins another's to its buyer.
fn splice(first: Trade, leaves_at: Size, second: Trade, joins_at: Size) -> Trade {
  route = first.legs[0].route[..leaves_at] + second.legs[0].route[joins_at..]
  Trade { ..first, buyer: second.buyer, legs: [Leg { volume: first.volume, route }] }
}
