// The terms of river's claims, and why no pairing delivers more than a new river carries.
part of river

// What's still to be booked, in all.
pub spec fn River.total(self) -> Int { flow.total(@network.edges) }

// What's left under a link's limit.
pub spec fn River.spare(self, link: Int) -> Int { @network.edges.get(link)?.capacity else 0 }

spec fn River.gate_at(self, side: Side, zone: Int) -> Int {
  @link_count + zone + if side == :seller { 0 } else { @zone_count }
}

// What one side of a zone sold or bought, less what's been booked.
pub spec fn River.unbooked(self, side: Side, zone: Int) -> Int { @spare(@gate_at(side, zone)) }

// The part of that which can be delivered.
pub spec fn River.flowing(self, side: Side, zone: Int) -> Int {
  @network.edges.get(@gate_at(side, zone))?.flow else 0
}

// Whether this is a flow along the round's links, from its sellers to its buyers.
pub spec fn River.is_sound(self) -> Bool {
  is_sound(@round)
    and @link_count == @round.links.size
    and @zone_count == @round.zones.size
    and @network.node_count() == @zone_count + 2
    and @network.edges.size == @link_count + 2 * @zone_count
    and has_ends(@round, @network.edges)
    and flow.is_flow(@network.edges)
}

spec fn River.edges_of(self, course: Course) -> [Size] {
  require course.from < @zone_count,
    course.to < @zone_count,
    @link_count + 2 * @zone_count <= @network.edges.size <= Size.max_items()

  [Size(@gate_at(:seller, course.from))] + course.route + [Size(@gate_at(:buyer, course.to))]
}

// Whether some water takes the whole of a course, which follows the round's links.
pub spec fn River.is_taking(self, course: Course) -> Bool {
  course.from < @zone_count
    and course.to < @zone_count
    and @link_count + 2 * @zone_count <= @network.edges.size <= Size.max_items()
    and is_route(@round.links, course.route, course.from, course.to)
    and (every link in course.route { link < @link_count })
    and flow.is_path(@network.edges, @edges_of(course), flow.source, flow.sink)
    and every index in @edges_of(course) { @network.edges[index].flow > 0 }
}

// Whether this is `before`, less a volume that's been booked along a course.
pub spec fn River.has_booked(self, before: River, course: Course, volume: Int) -> Bool {
  @round == before.round
    and @total() == before.total() - volume
    and (every link in 0..@round.links.size {
      @spare(link) == before.spare(link) - route_load(course.route, volume, link)
    })
    and every zone in 0..@round.zones.size {
      sent = if zone == course.from { volume } else { 0 }
      received = if zone == course.to { volume } else { 0 }
      @flowing(:seller, zone) == before.flowing(:seller, zone) - sent
        and @unbooked(:seller, zone) == before.unbooked(:seller, zone) - sent
        and @unbooked(:buyer, zone) == before.unbooked(:buyer, zone) - received
    }
}

pub proof fn River.course_has_water(self, course: Course) {
  require @is_sound(), @is_taking(course)
  claim @unbooked(:seller, course.from) >= @flowing(:seller, course.from) > 0
  claim @unbooked(:buyer, course.to) > 0

  path = @edges_of(course)
  prove path[0] == @gate_at(:seller, course.from)
    and path[path.size - 1] == @gate_at(:buyer, course.to)
}

pub proof fn River.is_empty_once_dry(self) {
  require @is_sound(), every zone in 0..@round.zones.size { @flowing(:seller, zone) == 0 }
  claim @total() == 0

  prove every index, edge in @network.edges {
    if edge.from == flow.source { edge.flow == @flowing(:seller, index - @link_count) }
  }

  prove every edge in @network.edges { flow.crossing([true], edge.from, edge.to, edge.flow) == 0 }
}

// Water that's sold in a zone has to leave any line between that zone and the sink.
proof fn water_goes_on(river: River, zone: Int, inside: [Bool]) {
  require river.is_sound(), 0 <= zone < river.zone_count, river.flowing(:seller, zone) != 0
  require flow.separates(inside, zone + 2, flow.sink), inside.size <= Size.max_items()
  claim any edge in river.network.edges {
    flow.separates(inside, edge.from, edge.to) and edge.flow > 0
  }

  edges = river.network.edges
  gate = river.gate_at(:seller, zone)
  prove every edge in edges { flow.crossing([true], edge.from, edge.to, edge.flow) >= 0 }
  prove river.total() >= edges[gate].flow > 0
  prove flow.outflow(edges, inside) == flow.crossing(inside, flow.source, flow.sink, river.total())
  if every edge in edges { flow.crossing(inside, edge.from, edge.to, edge.flow) <= 0 } {
    prove flow.outflow(edges, inside)
      <= flow.crossing(inside, edges[gate].from, edges[gate].to, edges[gate].flow)
  }
}

proof fn links_make_route(links: [Link], route: [Size], from: Int, to: Int) {
  require every link in route { link < links.size }
  require if route.is_empty() {
    from == to
  } else {
    links[route[0]].from == from and links[route[route.size - 1]].to == to
  }

  require every at in 1..route.size { links[route[at - 1]].to == links[route[at]].from }
  claim is_route(links, route, from, to)

  if route.last() is some(last) {
    links_make_route(links, route[..route.size - 1], from, links[last].from)
  }
}

// A path from a zone to the sink takes some links, and then the edge of a zone's buyers.
proof fn path_is_course(river: River, zone: Size, path: [Size]) {
  require river.is_sound(), zone < river.zone_count, river.flowing(:seller, zone) != 0
  require river.network.edges.size <= Size.max_items(), path.size <= Size.max_items()
  require flow.is_path(river.network.edges, path, zone + 2, flow.sink)
  require every index in path { river.network.edges[index].flow > 0 }
  claim path.size > 0
    and path[path.size - 1] >= river.gate_at(:buyer, 0)
    and river.is_taking(Course {
      from: zone,
      to: Size(path[path.size - 1] - river.gate_at(:buyer, 0)),
      route: path[..path.size - 1],
    })

  edges = river.network.edges
  prove every index in path { edges[index].from != flow.source }
  prove every at in 0..path.size - 1 {
    edges[path[at]].to != flow.sink and path[at] < river.link_count
  }

  to = path[path.size - 1] - river.gate_at(:buyer, 0)
  prove 0 <= to < river.zone_count
  links_make_route(river.round.links, path[..path.size - 1], zone, to)
  course = Course { from: zone, to: Size(to), route: path[..path.size - 1] }
  prove river.edges_of(course) == [Size(river.gate_at(:seller, zone))] + path
}

proof fn withdrawal_books(river: River, before: River, course: Course, volume: Int) {
  require before.is_sound(), before.is_taking(course)
  require river.round == before.round,
    river.link_count == before.link_count,
    river.zone_count == before.zone_count
  require flow.is_withdrawn(
    river.network.edges,
    before.network.edges,
    before.edges_of(course),
    volume,
  )
  require river.total() == before.total() - volume
  claim river.has_booked(before, course, volume)

  prove every index in 0..before.network.edges.size {
    route_load(before.edges_of(course), volume, index)
      == route_load(course.route, volume, index)
        + (if index == before.gate_at(:seller, course.from) { volume } else { 0 })
        + (if index == before.gate_at(:buyer, course.to) { volume } else { 0 })
  }

  prove every index in before.link_count..before.network.edges.size {
    route_load(course.route, volume, index) == 0
  }
}

spec fn has_ends(round: Round, edges: [Edge]) -> Bool {
  (links, zones) = (round.links.size, round.zones.size)
  every index, edge in edges {
    if index < links {
      edge.from == round.links[index].from + 2 and edge.to == round.links[index].to + 2
    } else if index < links + zones {
      edge.from == flow.source and edge.to == index - links + 2
    } else {
      edge.from == index - links - zones + 2 and edge.to == flow.sink
    }
  }
}

// Whether these are the round's edges, or the first of them, before any water flows.
spec fn is_new(round: Round, edges: [Edge]) -> Bool {
  (links, zones) = (round.links.size, round.zones.size)
  has_ends(round, edges) and every index, edge in edges {
    flow.is_unused(edge, zones + 2)
      and edge.capacity
        == if index < links {
          round.links[index].limit else Int.max_value()
        } else if index < links + zones {
          zone_total(round, :seller, index - links)
        } else {
          zone_total(round, :buyer, index - links - zones)
        }
  }
}

// A line around nodes, as a line around zones.
spec fn zones_inside(round: Round, inside: [Bool]) -> [Bool] {
  range_list(0, round.zones.size).map(zone => flow.is_inside(inside, zone + 2))
}

// What's on one side in the zones below `count` that are inside the line, or outside it.
spec fn volume_where(round: Round, side: Side, inside: [Bool], count: Int) -> Int {
  round.participants.sum(
    one => if one.side == side
        and one.zone < count
        and flow.is_inside(inside, one.zone + 2) == (side == :buyer) {
      one.volume
    } else {
      0
    }
  )
}

proof fn gates_add_up(
  round: Round,
  edges: [Edge],
  inside: [Bool],
  side: Side,
  first: Int,
  count: Int,
) {
  require is_new(round, edges), edges.size == round.links.size + 2 * round.zones.size
  require flow.separates(inside, flow.source, flow.sink), 0 <= count <= round.zones.size
  require first == round.links.size + if side == :seller { 0 } else { round.zones.size }
  decreases count
  claim flow.exit_capacity(edges[..first + count], inside)
    == flow.exit_capacity(edges[..first], inside) + volume_where(round, side, inside, count)

  if count > 0 {
    gates_add_up(round, edges, inside, side, first, count - 1)
    prove volume_where(round, side, inside, count)
      == volume_where(round, side, inside, count - 1)
        + if flow.is_inside(inside, count + 1) == (side == :buyer) {
          zone_total(round, side, count - 1)
        } else {
          0
        }
  }
}

proof fn cut_adds_up(round: Round, edges: [Edge], inside: [Bool]) {
  require is_new(round, edges), edges.size == round.links.size + 2 * round.zones.size
  require flow.separates(inside, flow.source, flow.sink)
  claim flow.exit_capacity(edges, inside)
    == flow.exit_capacity(edges[..round.links.size], inside)
      + volume_where(round, :seller, inside, round.zones.size)
      + volume_where(round, :buyer, inside, round.zones.size)

  gates_add_up(round, edges, inside, :seller, round.links.size, round.zones.size)
  gates_add_up(round, edges, inside, :buyer, round.links.size + round.zones.size, round.zones.size)
}

proof fn total_is_sold(round: Round, unused: [Edge], edges: [Edge]) {
  require is_new(round, unused), unused.size == round.links.size + 2 * round.zones.size
  require flow.has_same_bounds(edges, unused), flow.is_within_bounds(edges)
  claim 0 <= flow.total(edges) <= pooled(round, :seller)

  cut_adds_up(round, unused, [true])
  prove flow.exit_capacity(unused[..round.links.size], [true]) == 0
  prove flow.total(edges) <= flow.exit_capacity(unused, [true])
  prove volume_where(round, :buyer, [true], round.zones.size) == 0
  prove volume_where(round, :seller, [true], round.zones.size) <= pooled(round, :seller)
}

proof fn nothing_beats_the_cut(round: Round, edges: [Edge], inside: [Bool]) {
  require is_sound(round),
    is_new(round, edges),
    edges.size == round.links.size + 2 * round.zones.size
  require flow.separates(inside, flow.source, flow.sink),
    flow.exit_capacity(edges, inside) < Int.max_value()
  claim every rival: List<Trade> {
    if is_workable(round, rival) { delivered(rival) <= flow.exit_capacity(edges, inside) }
  }

  zones = zones_inside(round, inside)
  cut_adds_up(round, edges, inside)
  prove every index, link in round.links {
    ceiling.leaves(zones, link) == flow.separates(inside, edges[index].from, edges[index].to)
  }

  prove every edge in edges {
    if flow.separates(inside, edge.from, edge.to) { edge.capacity < Int.max_value() }
  }

  prove not round.links.any(link => ceiling.leaves(zones, link) and link.limit is none)
  prove flow.exit_capacity(edges[..round.links.size], inside)
    == round.links.sum(link => if ceiling.leaves(zones, link) and link.limit is some(limit) {
      limit
    } else {
      0
    })

  prove volume_where(round, :seller, inside, round.zones.size)
      + volume_where(round, :buyer, inside, round.zones.size)
    == round.participants.sum(one => if ceiling.needs_no_exit(zones, one) { one.volume } else { 0 })
  prove every rival: List<Trade> {
    if is_workable(round, rival) { delivered(rival) <= flow.exit_capacity(edges, inside) }
  } by {
    ceiling.nothing_beats_the_line(round, zones, rival)
  }
}
