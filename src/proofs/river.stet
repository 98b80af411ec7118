// The terms of river's claims, and why no pairing delivers more than a new river carries.
part of river

// What's still to be booked, in all.
pub spec fn River.total(self) -> Int { flow.total(@network.edges) }

// What's left under a link's limit.
pub spec fn River.spare(self, link: Int) -> Int { @network.edges.get(link)?.capacity else 0 }

spec fn River.gate_at(self, side: Side, zone: Int) -> Int {
  @link_count + zone + if side == :seller { 0 } else { @zone_count }
}

// What one side of a zone sold or bought, less what's been booked.
pub spec fn River.unbooked(self, side: Side, zone: Int) -> Int { @spare(@gate_at(side, zone)) }

// The part of that which can be delivered.
pub spec fn River.flowing(self, side: Side, zone: Int) -> Int {
  @network.edges.get(@gate_at(side, zone))?.flow else 0
}

// Whether a route follows the round's links from one of its zones to another.
pub spec fn River.leads(self, route: [Size], from: Int, to: Int) -> Bool {
  0 <= from < @round.zones.size
    and 0 <= to < @round.zones.size
    and is_route(@round.links, route, from, to)
}

pub spec fn River.can_take(self, legs: [Leg], from: Int, to: Int) -> Bool {
  0 <= from < @round.zones.size and 0 <= to < @round.zones.size and every leg in legs {
    is_route(@round.links, leg.route, from, to) and has_no_loop(@round.links, leg.route)
  }
}

pub spec fn River.is_course(self, course: Course) -> Bool {
  @leads(course.route, course.from, course.to)
    and flow.has_no_repeat(course.route)
    and has_no_loop(@round.links, course.route)
}

// Whether some water takes the whole of a course.
pub spec fn River.is_taking(self, course: Course) -> Bool {
  @is_course(course)
    and @flowing(:seller, course.from) > 0
    and @flowing(:buyer, course.to) > 0
    and flow.has_water(@network.edges, course.route)
}

pub spec fn volume_of(legs: [Leg]) -> Int { legs.sum(leg => leg.volume) }

// Whether this is `before`, less some legs that have been booked between two zones.
pub spec fn River.has_booked(self, before: River, from: Int, to: Int, legs: [Leg]) -> Bool {
  @round == before.round
    and @total() == before.total() - volume_of(legs)
    and (every link in 0..@round.links.size {
      @spare(link) == before.spare(link) - legs_load(legs, link)
    })
    and every zone in 0..@round.zones.size {
      sent = if zone == from { volume_of(legs) } else { 0 }
      received = if zone == to { volume_of(legs) } else { 0 }
      @unbooked(:seller, zone) == before.unbooked(:seller, zone) - sent
        and @unbooked(:buyer, zone) == before.unbooked(:buyer, zone) - received
    }
}

// Whether some trades and what's left in the river add up to `most`, and to each link's limit.
pub spec fn River.accounts_for(self, trades: [Trade], most: Int) -> Bool {
  all_allowed(@round, trades)
    and has_no_loops(@round, trades)
    and delivered(trades) + @total() == most
    and every index, link in @round.links {
      load(trades, index) + @spare(index) == (link.limit else Int.max_value())
    }
}

// Whether the capacities would fit in an Int with these legs added.
pub spec fn River.can_add(self, from: Int, to: Int, legs: [Leg]) -> Bool {
  @unbooked(:seller, from) + volume_of(legs) <= Int.max_value()
    and @unbooked(:buyer, to) + volume_of(legs) <= Int.max_value()
    and every link in 0..@round.links.size {
      @spare(link) + legs_load(legs, link) <= Int.max_value()
    }
}

// Whether this is `before`, less a volume that one side of a zone has given up.
pub spec fn River.has_stranded(self, before: River, side: Side, zone: Int, volume: Int) -> Bool {
  @round == before.round
    and @total() == before.total()
    and (every link in 0..@round.links.size { @spare(link) == before.spare(link) })
    and every other in 0..@round.zones.size {
      @unbooked(side, other)
          == before.unbooked(side, other) - (if other == zone { volume } else { 0 })
        and @unbooked(side.opposite(), other) == before.unbooked(side.opposite(), other)
    }
}

pub proof fn River.is_within_bounds(self) {
  claim every link in 0..@round.links.size { @spare(link) >= 0 }
  claim every side: Side {
    every zone in 0..@round.zones.size { 0 <= @flowing(side, zone) <= @unbooked(side, zone) }
  }
}

pub proof fn River.is_empty_once_dry(self) {
  require every zone in 0..@round.zones.size { @flowing(:seller, zone) == 0 }
  claim @total() == 0

  prove every index, edge in @network.edges {
    if edge.from == flow.source { edge.flow == @flowing(:seller, index - @link_count) }
  }
}

spec fn River.edges_of(self, course: Course) -> [Size] {
  require course.from < @zone_count, course.to < @zone_count

  [Size(@gate_at(:seller, course.from))] + course.route + [Size(@gate_at(:buyer, course.to))]
}

spec fn has_ends(round: Round, edges: [Edge]) -> Bool {
  (links, zones) = (round.links.size, round.zones.size)
  every index, edge in edges {
    if index < links {
      edge.from == round.links[index].from + 2 and edge.to == round.links[index].to + 2
    } else if index < links + zones {
      edge.from == flow.source and edge.to == index - links + 2
    } else {
      edge.from == index - links - zones + 2 and edge.to == flow.sink
    }
  }
}

// Water that's sold in a zone has to cross any line between there and the sink. Water that's bought
// there has to cross any line between the source and there.
proof fn water_goes_on(river: River, side: Side, zone: Int, inside: [Bool]) {
  require 0 <= zone < river.zone_count,
    river.flowing(side, zone) != 0,
    inside.size <= Size.max_items()
  require if side == :seller {
    flow.separates(inside, zone + 2, flow.sink)
  } else {
    flow.separates(inside, flow.source, zone + 2)
  }

  claim any edge in river.network.edges {
    flow.separates(inside, edge.from, edge.to) and edge.flow > 0
  }

  edges = river.network.edges

  // No edge leaves the sink, so what one zone receives is part of the total.
  prove every edge in edges {
    flow.net_exit([false, true], edge.from, edge.to, edge.flow) <= 0
  }
}

pub proof fn links_make_route(links: [Link], route: [Size], from: Int, to: Int) {
  require every link in route { link < links.size }
  require if route.is_empty() {
    from == to
  } else {
    links[route[0]].from == from and links[route[route.size - 1]].to == to
  }

  require every at in 1..route.size { links[route[at - 1]].to == links[route[at]].from }
  claim is_route(links, route, from, to)

  if route.last() is some(last) {
    links_make_route(links, route[..route.size - 1], from, links[last].from)
  }
}

pub proof fn route_makes_links(links: [Link], route: [Size], from: Int, to: Int) {
  require is_route(links, route, from, to)
  claim every link in route { link < links.size }
  claim if route.is_empty() {
    from == to
  } else {
    links[route[0]].from == from and links[route[route.size - 1]].to == to
  }

  claim every at in 1..route.size { links[route[at - 1]].to == links[route[at]].from }

  if route.last() is some(last) {
    route_makes_links(links, route[..route.size - 1], from, links[last].from)
  }
}

proof fn route_is_chain(river: River, course: Course) {
  require river.leads(course.route, course.from, course.to)
  claim flow.is_chain(river.network.edges, river.edges_of(course), flow.source, flow.sink)

  route_makes_links(river.round.links, course.route, course.from, course.to)
}

proof fn course_is_path(river: River, course: Course) {
  require river.is_course(course)
  claim flow.is_path(river.network.edges, river.edges_of(course), flow.source, flow.sink)
  claim river.is_taking(course) == flow.has_water(river.network.edges, river.edges_of(course))

  route_is_chain(river, course)
}

// A path from a zone to the sink takes some links, and then the edge of a zone's buyers.
proof fn path_from_is_course(river: River, zone: Size, path: [Size]) {
  require zone < river.zone_count, river.flowing(:seller, zone) != 0, path.size <= Size.max_items()
  require flow.is_path(river.network.edges, path, zone + 2, flow.sink),
    flow.has_water(river.network.edges, path),
    flow.never_returns(river.network.edges, path)
  claim path.size > 0
    and path[path.size - 1] >= river.gate_at(:buyer, 0)
    and river.is_taking(Course {
      from: zone,
      to: Size(path[path.size - 1] - river.gate_at(:buyer, 0)),
      route: path[..path.size - 1],
    })

  to = path[path.size - 1] - river.gate_at(:buyer, 0)
  links_make_route(river.round.links, path[..path.size - 1], zone, to)
}

// A path from the source to a zone takes the edge of a zone's sellers, and then some links.
proof fn path_to_is_course(river: River, zone: Size, path: [Size]) {
  require zone < river.zone_count, river.flowing(:buyer, zone) != 0, path.size <= Size.max_items()
  require flow.is_path(river.network.edges, path, flow.source, zone + 2),
    flow.has_water(river.network.edges, path),
    flow.never_returns(river.network.edges, path)
  claim path.size > 0 and path[0] >= river.gate_at(:seller, 0) and river.is_taking(Course {
    from: Size(path[0] - river.gate_at(:seller, 0)),
    to: zone,
    route: path[1..],
  })

  from = path[0] - river.gate_at(:seller, 0)
  links_make_route(river.round.links, path[1..], from, zone)
}

proof fn loads_of_path(river: River, course: Course, volume: Int) {
  require river.leads(course.route, course.from, course.to)
  claim every index in 0..river.network.edges.size {
    route_load(river.edges_of(course), volume, index)
      == if index < river.link_count {
        route_load(course.route, volume, index)
      } else if index == river.gate_at(:seller, course.from)
          or index == river.gate_at(:buyer, course.to) {
            volume
          } else {
            0
          }
  }
}

proof fn withdrawal_books(river: River, before: River, course: Course, leg: Leg) {
  require river.round == before.round,
    before.leads(course.route, course.from, course.to),
    leg.route == course.route
  require flow.is_withdrawn(
    river.network.edges,
    before.network.edges,
    before.edges_of(course),
    leg.volume,
  )
  require river.total() == before.total() - leg.volume
  claim river.has_booked(before, course.from, course.to, [leg])
  claim every zone in 0..river.zone_count {
    river.flowing(:seller, zone)
      == before.flowing(:seller, zone) - if zone == course.from { leg.volume } else { 0 }
  }

  loads_of_path(before, course, leg.volume)
}

proof fn legs_are_parts(legs: [Leg], at: Int) {
  require 0 <= at < legs.size
  claim volume_of(legs[..at]) + legs[at].volume <= volume_of(legs)
  claim every link: Int {
    legs_load(legs[..at], link) + legs_load([legs[at]], link) <= legs_load(legs, link)
  }
}

// Whether these are the round's edges, or the first of them, before any water flows.
spec fn is_new(round: Round, edges: [Edge]) -> Bool {
  (links, zones) = (round.links.size, round.zones.size)
  has_ends(round, edges) and every index, edge in edges {
    flow.is_unused(edge, zones + 2)
      and edge.capacity
        == if index < links {
          round.links[index].limit else Int.max_value()
        } else if index < links + zones {
          zone_total(round, :seller, index - links)
        } else {
          zone_total(round, :buyer, index - links - zones)
        }
  }
}

// A line around nodes, as a line around zones.
spec fn zones_inside(round: Round, inside: [Bool]) -> [Bool] {
  range_list(0, round.zones.size).map(zone => flow.is_inside(inside, zone + 2))
}

// What's on one side in the zones below `count` that are inside the line, or outside it.
spec fn volume_where(round: Round, side: Side, inside: [Bool], count: Int) -> Int {
  round.participants.sum(
    one => if one.side == side
        and one.zone < count
        and flow.is_inside(inside, one.zone + 2) == (side == :buyer) {
      one.volume
    } else {
      0
    }
  )
}

proof fn gates_add_up(
  round: Round,
  edges: [Edge],
  inside: [Bool],
  side: Side,
  first: Int,
  count: Int,
) {
  require is_new(round, edges), edges.size == round.links.size + 2 * round.zones.size
  require flow.separates(inside, flow.source, flow.sink), 0 <= count <= round.zones.size
  require first == round.links.size + if side == :seller { 0 } else { round.zones.size }
  decreases count
  claim flow.exit_capacity(edges[..first + count], inside)
    == flow.exit_capacity(edges[..first], inside) + volume_where(round, side, inside, count)

  if count > 0 { gates_add_up(round, edges, inside, side, first, count - 1) }
}

proof fn cut_adds_up(round: Round, edges: [Edge], inside: [Bool]) {
  require is_new(round, edges), edges.size == round.links.size + 2 * round.zones.size
  require flow.separates(inside, flow.source, flow.sink)
  claim flow.exit_capacity(edges, inside)
    == flow.exit_capacity(edges[..round.links.size], inside)
      + volume_where(round, :seller, inside, round.zones.size)
      + volume_where(round, :buyer, inside, round.zones.size)

  gates_add_up(round, edges, inside, :seller, round.links.size, round.zones.size)
  gates_add_up(round, edges, inside, :buyer, round.links.size + round.zones.size, round.zones.size)
}

proof fn total_is_sold(round: Round, unused: [Edge], edges: [Edge]) {
  require is_new(round, unused), unused.size == round.links.size + 2 * round.zones.size
  require flow.has_same_bounds(edges, unused), flow.is_within_bounds(edges)
  claim 0 <= flow.total(edges) <= pooled(round, :seller)

  cut_adds_up(round, unused, [true])
  prove flow.total(edges) <= flow.exit_capacity(unused, [true])
}

proof fn nothing_beats_the_cut(round: Round, edges: [Edge], inside: [Bool]) {
  require is_sound(round),
    is_new(round, edges),
    edges.size == round.links.size + 2 * round.zones.size
  require flow.separates(inside, flow.source, flow.sink),
    flow.exit_capacity(edges, inside) < Int.max_value()
  claim every rival: List<Trade> {
    if is_workable(round, rival) { delivered(rival) <= flow.exit_capacity(edges, inside) }
  }

  zones = zones_inside(round, inside)
  cut_adds_up(round, edges, inside)

  prove flow.exit_capacity(edges[..round.links.size], inside)
    == round.links.sum(link => if ceiling.leaves(zones, link) and link.limit is some(limit) {
      limit
    } else {
      0
    })

  prove every rival: List<Trade> {
    if is_workable(round, rival) { delivered(rival) <= flow.exit_capacity(edges, inside) }
  } by {
    ceiling.nothing_beats_the_line(round, zones, rival)
  }
}

// A line around zones, as a line around them and the source.
spec fn nodes_inside(round: Round, zones: [Bool]) -> [Bool] {
  range_list(0, round.zones.size + 2)
    .map(node => node == flow.source or flow.is_inside(zones, node - 2))
}

proof fn cut_is_line(round: Round, edges: [Edge], nodes: [Bool], zones: [Bool]) {
  require is_in_range(round),
    is_new(round, edges),
    edges.size == round.links.size + 2 * round.zones.size
  require flow.separates(nodes, flow.source, flow.sink), zones.size <= Size.max_items()
  require every zone in 0..round.zones.size {
    flow.is_inside(nodes, zone + 2) == flow.is_inside(zones, zone)
  }

  claim flow.exit_capacity(edges, nodes) == bound(round, zones)

  cut_adds_up(round, edges, nodes)
}

// Whether the river holds just one trade, and each unlimited link has room for all of it.
pub spec fn River.is_alone(self, from: Size, to: Size, volume: Int) -> Bool {
  from < @round.zones.size
    and to < @round.zones.size
    and @total() == volume > 0
    and (every zone in 0..@round.zones.size {
      @unbooked(:seller, zone) == (if zone == from { volume } else { 0 })
        and @unbooked(:buyer, zone) == (if zone == to { volume } else { 0 })
    })
    and every index, link in @round.links { link.limit is not none or @spare(index) >= volume }
}

// Whether each limited link has just the room that these legs use.
pub spec fn River.has_room_of(self, legs: [Leg]) -> Bool {
  every index, link in @round.links {
    link.limit is none or @spare(index) == legs_load(legs, index)
  }
}

// Whether this is `before`, with less room on some of these links if `has_fallen`.
pub spec fn River.is_narrowed(self, before: River, links: [Size], has_fallen: Bool) -> Bool {
  @round == before.round
    and @total() == before.total()
    and (every side: Side {
      every zone in 0..@round.zones.size { @unbooked(side, zone) == before.unbooked(side, zone) }
    })
    and (every link in 0..@round.links.size {
      @spare(link) == before.spare(link)
        or (has_fallen and @spare(link) < before.spare(link) and links.has(link))
    })
    and (not has_fallen or any link in 0..@round.links.size { @spare(link) < before.spare(link) })
}

// Whether the water needs all of a link's room, since it leaves a line that has none to spare.
pub spec fn River.is_tight(self, link: Int) -> Bool {
  ends = @round.links.get(link) else return false
  @spare(link) == 0 or any inside: List<Bool> { leaves(inside, ends) and @fills(inside) }
}

// Whether the water would fill the links out of a line, and any one side of a zone that needn't
// cross it.
pub spec fn River.fills(self, inside: List<Bool>) -> Bool {
  exits = over_exits(@round.links, inside, link => @spare(link))
  every zone in 0..@round.zones.size {
    exits
        + (if is_inside(inside, zone) { @unbooked(:buyer, zone) } else { @unbooked(:seller, zone) })
      <= @total()
  }
}

proof fn tight_cut_is_filled(river: River, nodes: List<Bool>, zones: List<Bool>) {
  require flow.separates(nodes, flow.source, flow.sink), nodes.size >= 2, zones == nodes[2..]
  require flow.exit_capacity(river.network.edges, nodes) <= river.total()
  claim river.fills(zones)

  (edges, count) = (river.network.edges, river.link_count)
  prove flow.exit_capacity(edges[..count], nodes)
    == over_exits(river.round.links, zones, link => river.spare(link))
  prove every zone in 0..river.zone_count {
    (if is_inside(zones, zone) {
      river.unbooked(:buyer, zone)
    } else {
      river.unbooked(:seller, zone)
    }) <= flow.exit_capacity(edges[count..], nodes)
  }
}

proof fn tight_edge_is_tight_link(river: River, link: Size) {
  require link < river.link_count, flow.is_tight(river.network.edges, link)
  claim river.is_tight(link)

  edge = river.network.edges[link]
  prove every nodes: List<Bool> {
    if flow.separates(nodes, edge.from, edge.to)
        and flow.separates(nodes, flow.source, flow.sink)
        and flow.exit_capacity(river.network.edges, nodes) <= river.total() {
      river.is_tight(link)
    }
  } by {
    tight_cut_is_filled(river, nodes, nodes[2..])
  }
}
