// Why swapping buyers keeps the rules, and ends with no trades that cross.
part of crossings

spec fn are_links(links: [Link], route: [Size]) -> Bool {
  every link in route { link < links.size }
}

// Whether these are the stops of a route's first `count` links.
spec fn Stops.are_of(self, links: [Link], route: [Size], count: Int) -> Bool {
  0 <= count <= route.size
    and @starts.size == @ends.size
    and (every zone, start in @starts {
      start == route.size or (start < count and start_of(links, route[start]) == zone)
    })
    and (every zone, end in @ends {
      end == 0 or (end <= count and end_of(links, route[end - 1]) == zone)
    })
    and every at in 0..count {
      @starts.get(start_of(links, route[at])) is some(start)
        and @ends.get(end_of(links, route[at])) is some(end)
        and start <= at < end
    }
}

// Whether two routes cross like this, and what comes before it on either has no zone in common with
// what comes after it on the other. That's only known of the first `count` links of `other`.
spec fn is_widest(
  links: [Link],
  route: [Size],
  other: [Size],
  crossing: Crossing,
  count: Int,
) -> Bool {
  Crossing { there, back } = crossing
  there.start < there.end <= route.size
    and back.start < back.end <= count <= other.size
    and start_of(links, route[there.start]) == end_of(links, other[back.end - 1])
    and end_of(links, route[there.end - 1]) == start_of(links, other[back.start])
    and (every i in 0..there.start {
      every l in back.end..count { start_of(links, route[i]) != end_of(links, other[l]) }
    })
    and every k in 0..back.start {
      every j in there.end..route.size { start_of(links, other[k]) != end_of(links, route[j]) }
    }
}

spec fn Lanes.has(self, route: List<Size>, at: Size) -> Bool {
  @trades.get(route) is some(lane) and lane.has(at)
}

// Whether these lanes are `before`, with one more trade.
spec fn Lanes.adds(self, before: Lanes, route: List<Size>, at: Size) -> Bool {
  not before.has(route, at) and @has(route, at) and every other: List<Size> {
    every one: Size {
      (other == route and one == at) or @has(other, one) == before.has(other, one)
    }
  }
}

spec fn Lanes.is_used(self, route: List<Size>) -> Bool {
  @trades.get(route) is some(lane) and lane.size > 0
}

spec fn Lanes.are_clear(self, links: [Link]) -> Bool {
  @are_indexed(links) and every route: List<Size> {
    every other: List<Size> {
      if @is_used(route) and @is_used(other) { never_cross(links, route, other) }
    }
  }
}

spec fn lists(exits: Map<Size, List<Exit>>, zone: Size, exit: Exit) -> Bool {
  exits.get(zone) is some(listed) and listed.has(exit)
}

// Whether every exit is a lane's, and every link of a lane is an exit from its zone.
spec fn Lanes.are_indexed(self, links: [Link]) -> Bool {
  (every zone: Size {
    every exit: Exit { not lists(@exits, zone, exit) or exit.lane < @trades.size }
  })
    and every lane in 0..@trades.size {
      is_chain(links, @trades.key_at(lane)) and every link in @trades.key_at(lane) {
        link < links.size and lists(@exits, links[link].from, Exit { lane, link })
      }
    }
}

// Whether an exit after a route's link is just its next link, or is of a lane that's no trouble.
spec fn Lanes.is_harmless(self, links: [Link], route: [Size], at: Int, exit: Exit) -> Bool {
  route.get(at + 1) == exit.link
    or exit.lane >= @trades.size
    or @trades.value_at(exit.lane).size == 0
    or never_cross(links, route, @trades.key_at(exit.lane))
}

spec fn Lanes.is_passed(self, links: [Link], route: [Size], at: Int) -> Bool {
  0 <= at < route.size and route[at] < links.size and every exit: Exit {
    not lists(@exits, links[route[at]].to, exit) or @is_harmless(links, route, at, exit)
  }
}

// Whether `other` goes on as `route` does, wherever it leaves a zone that `route` comes to.
spec fn follows(links: [Link], route: [Size], other: [Size]) -> Bool {
  every j in 0..route.size {
    every k in 0..other.size {
      if end_of(links, route[j]) == start_of(links, other[k]) {
        j + 1 < route.size and route[j + 1] == other[k]
      }
    }
  }
}

spec fn is_chain(links: [Link], route: [Size]) -> Bool {
  every at in 1..route.size { end_of(links, route[at - 1]) == start_of(links, route[at]) }
}

proof fn follower_stays_on(links: [Link], route: [Size], other: [Size], j: Int, k: Int, l: Int) {
  require follows(links, route, other),
    is_chain(links, other),
    0 <= j < route.size,
    0 <= k <= l < other.size
  require end_of(links, route[j]) == start_of(links, other[k])
  decreases l - k
  claim j + 1 + l - k < route.size and route[j + 1 + l - k] == other[l]

  if k < l { follower_stays_on(links, route, other, j + 1, k + 1, l) }
}

proof fn passed_lane_never_crosses(lanes: Lanes, links: [Link], route: [Size], lane: Size) {
  require lanes.are_indexed(links), lane < lanes.trades.size, has_no_loop(links, route)
  require every at in 0..route.size { lanes.is_passed(links, route, at) }

  spec other = lanes.trades.key_at(lane)
  claim lanes.trades.value_at(lane).size == 0 or never_cross(links, route, other)

  if lanes.trades.value_at(lane).size > 0 and not never_cross(links, route, other) {
    prove every j in 0..route.size {
      every l in 0..other.size {
        every k in 0..=l {
          if end_of(links, route[j]) == start_of(links, other[k]) {
            j + 1 + l - k < route.size and route[j + 1 + l - k] == other[l]
          }
        }
      }
    } by {
      follower_stays_on(links, route, other, j, k, l)
    }
  }
}

// Whether these are the positions of the trades of one volume, once each.
spec fn is_group(group: [Size], trades: [Trade], volume: Int) -> Bool {
  has_no_repeat(group)
    and (every at in group { at < trades.size and trades[at].volume == volume })
    and every at, trade in trades { trade.volume != volume or group.has(at) }
}

spec fn has_same_volumes(trades: [Trade], before: [Trade]) -> Bool {
  trades.size == before.size and every at, trade in trades { trade.volume == before[at].volume }
}

spec fn only_changes(trades: [Trade], before: [Trade], volume: Int) -> Bool {
  has_same_volumes(trades, before)
    and every at, trade in trades { trade.volume == volume or trade == before[at] }
}

spec fn is_uncrossed(links: [Link], trades: [Trade], volume: Int) -> Bool {
  every one in trades {
    every other in trades {
      if one.volume == volume
          and other.volume == volume
          and one.legs.size == 1
          and other.legs.size == 1 {
        never_cross(links, one.legs[0].route, other.legs[0].route)
      }
    }
  }
}

// Whether the lanes have just the trades of this volume with one route across links, apart from
// those that are pending.
spec fn Lanes.hold(self, trades: [Trade], volume: Int, pending: [Size]) -> Bool {
  (every route: List<Size> {
    every at: Size {
      if @has(route, at) {
        at < trades.size
          and not pending.has(at)
          and trades[at].volume == volume
          and trades[at].legs.size == 1
          and trades[at].legs[0].route == route
      }
    }
  })
    and every at, trade in trades {
      trade.volume != volume
        or pending.has(at)
        or trade.legs.size != 1
        or trade.legs[0].route.size == 0
        or @has(trade.legs[0].route, at)
    }
}

proof fn lanes_are_uncrossed(links: [Link], lanes: Lanes, trades: List<Trade>, volume: Int) {
  require lanes.hold(trades, volume, []), lanes.are_clear(links)
  claim is_uncrossed(links, trades, volume)
}

proof fn allowed_is_chain(round: Round, trade: Trade) {
  require is_allowed(round, trade), trade.legs.size == 1
  claim is_chain(round.links, trade.legs[0].route)

  (from, to) = (round.participants[trade.seller].zone, round.participants[trade.buyer].zone)
  river.route_makes_links(round.links, trade.legs[0].route, from, to)
}

// How far all the water goes, in links.
pub spec fn length(round: Round, trades: [Trade]) -> Int {
  claim result >= 0

  range_list(0, round.links.size).sum(link => load(trades, link))
}

// Whether these trades are allowed, pair everyone as `before` did, and use no more of any link.
pub spec fn is_shortened(round: Round, trades: [Trade], before: [Trade]) -> Bool {
  all_allowed(round, trades)
    and has_no_loops(round, trades)
    and trades.size == before.size
    and delivered(trades) == delivered(before)
    and (every who: Int { paired(trades, who) == paired(before, who) })
    and every link: Int { load(trades, link) <= load(before, link) }
}

spec fn can_swap(links: [Link], one: Trade, other: Trade, crossing: Crossing) -> Bool {
  one.volume == other.volume
    and one.legs.size == 1
    and other.legs.size == 1
    and is_widest(links, one.legs[0].route, other.legs[0].route, crossing, other.legs[0].route.size)
}

spec fn is_splice(
  trade: Trade,
  first: Trade,
  leaves_at: Int,
  second: Trade,
  joins_at: Int,
) -> Bool {
  first.legs.size == 1
    and second.legs.size == 1
    and 0 <= leaves_at <= first.legs[0].route.size
    and 0 <= joins_at <= second.legs[0].route.size
    and trade.seller == first.seller
    and trade.buyer == second.buyer
    and trade.volume == first.volume
    and trade.legs.size == 1
    and trade.legs[0].volume == first.volume
    and trade.legs[0].route == first.legs[0].route[..leaves_at] + second.legs[0].route[joins_at..]
}

proof fn splice_is_route(
  links: [Link],
  first: [Size],
  from: Int,
  first_to: Int,
  leaves_at: Int,
  second: [Size],
  second_from: Int,
  to: Int,
  joins_at: Int,
) {
  require is_route(links, first, from, first_to), is_route(links, second, second_from, to)
  require has_no_loop(links, first), has_no_loop(links, second)
  require 0 <= leaves_at < first.size, 0 < joins_at <= second.size
  require start_of(links, first[leaves_at]) == end_of(links, second[joins_at - 1])
  require every i in 0..leaves_at {
    every l in joins_at..second.size { start_of(links, first[i]) != end_of(links, second[l]) }
  }

  spec route = first[..leaves_at] + second[joins_at..]
  claim is_route(links, route, from, to) and has_no_loop(links, route)

  river.route_makes_links(links, first, from, first_to)
  river.route_makes_links(links, second, second_from, to)
  river.links_make_route(links, route, from, to)
}

proof fn stretch_adds_up(route: [Size], stretch: Stretch, amount: fn(Size) -> Int) {
  require stretch.start <= stretch.end <= route.size
  claim route.sum(amount)
    == route[..stretch.start].sum(amount)
      + route[stretch.start..stretch.end].sum(amount)
      + route[stretch.end..].sum(amount)
}

proof fn swap_is_sound(
  round: Round,
  one: Trade,
  other: Trade,
  crossing: Crossing,
  first: Trade,
  second: Trade,
) {
  require is_allowed(round, one),
    is_allowed(round, other),
    can_swap(round.links, one, other, crossing)
  require has_no_loop(round.links, one.legs[0].route), has_no_loop(round.links, other.legs[0].route)
  require is_splice(first, one, crossing.there.start, other, crossing.back.end)
  require is_splice(second, other, crossing.back.start, one, crossing.there.end)
  claim is_allowed(round, first) and has_no_loop(round.links, first.legs[0].route)
  claim is_allowed(round, second) and has_no_loop(round.links, second.legs[0].route)

  spec spared = one.legs[0].route[crossing.there.start]
  claim spared < round.links.size
    and legs_load(first.legs, spared) + legs_load(second.legs, spared)
      < legs_load(one.legs, spared) + legs_load(other.legs, spared)
  claim every link: Int {
    legs_load(first.legs, link) + legs_load(second.legs, link)
      <= legs_load(one.legs, link) + legs_load(other.legs, link)
  }

  Crossing { there, back } = crossing
  (route, other_route) = (one.legs[0].route, other.legs[0].route)
  (from, to) = (round.participants[one.seller].zone, round.participants[one.buyer].zone)
  (other_from, other_to) =
    (round.participants[other.seller].zone, round.participants[other.buyer].zone)
  splice_is_route(
    round.links, route, from, to, there.start, other_route, other_from, other_to, back.end,
  )
  splice_is_route(
    round.links, other_route, other_from, other_to, back.start, route, from, to, there.end,
  )
  prove route_load(route[there.start..there.end], one.volume, spared) > 0
  prove every link: Int {
    route_load(first.legs[0].route, one.volume, link)
        + route_load(second.legs[0].route, one.volume, link)
        + route_load(route[there.start..there.end], one.volume, link)
      <= route_load(route, one.volume, link) + route_load(other_route, one.volume, link)
  } by {
    stretch_adds_up(route, there, crossed => if crossed == link { one.volume } else { 0 })
    stretch_adds_up(other_route, back, crossed => if crossed == link { one.volume } else { 0 })
  }
}

proof fn less_load_is_shorter(round: Round, trades: [Trade], before: [Trade], spared: Int) {
  require every link: Int { load(trades, link) <= load(before, link) }
  require 0 <= spared < round.links.size, load(trades, spared) < load(before, spared)
  claim length(round, trades) < length(round, before)

  links = range_list(0, round.links.size)
  sum_differs_at(
    links,
    spared,
    link => load(trades, link) + if link == spared { 1 } else { 0 },
    link => load(trades, link),
  )
}
