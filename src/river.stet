// Water that can be booked into trades, as a flow between zones. Participants in one zone have the
// same links, so the flow only needs each zone's totals. A river has one of two jobs:
// - `new` fills it with a whole round. It then holds the volume that's still to be paired, which is
//   always the most that can be delivered, so no booking can strand anything needlessly.
// - `hold_only` replaces all that with one trade, so that other routes can be tried for it.
part proofs/river

import ./ceiling { bound, is_inside, leaves, lets_through, over_exits }
import ./flow { Edge, Network }
import ./round { Link, Participant, Round, Side }
import ./rules {
  all_allowed, load, delivered, has_no_loop, has_no_loops, is_in_range, is_route, is_sound,
  is_workable, legs_load, pooled, route_load, zone_total,
}
import ./trade { Leg, Trade, legs_load_once }

// The network's edges are the round's links, then an edge from the source to each zone for what it
// sold, and then an edge from each zone to the sink for what it bought.
pub type River {
  network: Network,
  link_count: Size,
  zone_count: Size,
  pub readonly round: ProofOnly<Round>,
}
  // It's always a flow along the round's links, from its sellers to its buyers.
  claim is_sound(@round) and @link_count == @round.links.size and @zone_count == @round.zones.size
  claim @network.node_count() == @zone_count + 2
    and @network.edges.size == @link_count + 2 * @zone_count
  claim has_ends(@round, @network.edges) and flow.is_flow(@network.edges)

// A way for water to go from one zone's sellers to another's buyers.
pub data Course { from: Size, to: Size, route: List<Size> }

fn node(zone: Size) -> Size { zone + 2 }

pub fn River.new(round: Round) -> River {
  proved require is_sound(round)
  claim result.round == round and 0 <= result.total() <= pooled(round, :seller)
  claim every index, link in round.links {
    result.spare(index) == (link.limit else Int.max_value())
  }

  claim every side: Side {
    every zone in 0..round.zones.size {
      result.unbooked(side, zone) == zone_total(round, side, zone)
    }
  }

  // No pairing could deliver more than it carries.
  claim every rival: List<Trade> {
    if is_workable(round, rival) { delivered(rival) <= result.total() }
  }

  // It carries as much as the lines let through.
  claim every amount: Int {
    if lets_through(round, amount) { result.total() >= amount }
  }

  claim never panics
  claim terminates

  edges = new_edges(round)
  zone_count = round.zones.size
  spec unused = edges
  network = Network(node(zone_count), edges)
  proof total_is_sold(round, unused, network.edges)
  prove every inside: List<Bool> {
    if flow.separates(inside, flow.source, flow.sink)
        and flow.exit_capacity(unused, inside) < Int.max_value() {
      every rival: List<Trade> {
        if is_workable(round, rival) { delivered(rival) <= flow.exit_capacity(unused, inside) }
      }
    }
  } by {
    nothing_beats_the_cut(round, unused, inside)
  }

  prove every inside: List<Bool> {
    if flow.separates(inside, flow.source, flow.sink) {
      flow.exit_capacity(unused, inside) == bound(round, zones_inside(round, inside))
    }
  } by {
    cut_is_line(round, unused, inside, zones_inside(round, inside))
  }

  River { network, link_count: round.links.size, zone_count, round: proof_only(round) }
}

fn new_edges(round: Round) -> List<Edge> {
  proved require is_in_range(round)
  claim result.size == round.links.size + 2 * round.zones.size and is_new(round, result)
  claim never panics

  var edges = round.links.map(link => Edge {
    from: node(link.from),
    to: node(link.to),
    capacity: link.limit else Int.max_value(),
  })

  for zone, sold in round.zone_totals(:seller) {
    invariant edges.size == round.links.size + zone and is_new(round, edges)

    edges.push(Edge { from: flow.source, to: node(zone), capacity: sold })
  }

  for zone, bought in round.zone_totals(:buyer) {
    invariant edges.size == round.links.size + round.zones.size + zone and is_new(round, edges)

    edges.push(Edge { from: node(zone), to: flow.sink, capacity: bought })
  }

  edges
}

// Flags the zones inside the line that has the lowest ceiling. The round needn't balance.
pub fn tightest_line(round: Round) -> List<Bool> {
  proved require is_in_range(round)
  claim every inside: List<Bool> { bound(round, result) <= bound(round, inside) }
  claim never panics
  claim terminates

  edges = new_edges(round)
  proof cut_adds_up(round, edges, [true])
  cut = flow.tightest_cut(node(round.zones.size), edges)
  proof cut_is_line(round, edges, cut, cut[2..])
  prove every inside: List<Bool> { flow.exit_capacity(edges, cut) <= bound(round, inside) } by {
    cut_is_line(round, edges, nodes_inside(round, inside), inside)
  }

  cut[node(0)..]
}

// The edge that holds the total for one side of a zone.
fn River.gate(self, side: Side, zone: Size) -> Size {
  @link_count + zone + if side == :seller { 0 } else { @zone_count }
}

fn River.path(self, course: Course) -> List<Size> {
  proved require @leads(course.route, course.from, course.to)
  claim result == @edges_of(course)
  claim never panics

  [@gate(:seller, course.from)] + course.route + [@gate(:buyer, course.to)]
}

// Returns a course that water now takes from a zone's sellers, or to its buyers.
pub fn River.course(self, side: Side, zone: Size) -> Course? {
  proved require zone < @round.zones.size
  claim (result is none) == (@flowing(side, zone) == 0)
  claim if result is some(course) {
    @is_taking(course) and zone == if side == :seller { course.from } else { course.to }
  }

  claim never panics
  claim terminates

  edges = @network.edges
  if edges[@gate(side, zone)].flow == 0 { return none }
  (start, end) = if side == :seller { (node(zone), flow.sink) } else { (flow.source, node(zone)) }
  prove every inside: List<Bool> {
    if flow.separates(inside, start, end) {
      any edge in edges { flow.separates(inside, edge.from, edge.to) and edge.flow > 0 }
    }
  } by {
    water_goes_on(self, side, zone, inside)
  }

  path = @network.path(start, end, index => edges[index].flow > 0)
    else panic("all water goes from a seller to a buyer")
  proof if side == :seller {
    path_from_is_course(self, zone, path)
  } else {
    path_to_is_course(self, zone, path)
  }

  match side {
    :seller => Course {
      from: zone,
      to: path[path.size - 1] - @gate(:buyer, 0),
      route: path[..path.size - 1],
    }
    :buyer => Course { from: path[0] - @gate(:seller, 0), to: zone, route: path[1..] }
  }
}

// Flags the zones where some way of delivering the most would strand volume on this side.
pub fn River.cut_off_zones(self, side: Side) -> List<Bool> {
  claim result.size == @round.zones.size
  claim never panics
  claim terminates

  List.filled_by(@zone_count, zone => match side {
    :seller => @network.has_room(flow.source, node(zone))
    :buyer => @network.has_room(node(zone), flow.sink)
  })
}

// What's left under the tightest limit on a course.
pub fn River.room(self, course: Course) -> Int {
  proved require @is_course(course)
  claim never panics

  course.route.map(link => @network.edges[link].capacity).min() else Int.max_value()
}

// Strands some volume on one side of a zone, which must have no course.
pub fn River.strand(edit self, side: Side, zone: Size, volume: Int) {
  proved require zone < @round.zones.size and @flowing(side, zone) == 0
  proved require 0 <= volume <= @unbooked(side, zone)
  claim @has_stranded(old self, side, zone, volume)
  claim never panics

  @network.narrow(@gate(side, zone), volume)
}

// Moves as much water as it can onto a course, up to `wanted`. Returns the edge that fell furthest
// short, if any did.
fn River.steer(edit self, course: Course, wanted: Int) -> Size? {
  proved require @is_course(course) and wanted >= 0
  claim @has_booked(old self, course.from, course.to, []) and @is_course(course)
  claim if wanted > 0 and (old self).is_taking(course) { @is_taking(course) }
  claim never panics
  claim terminates

  @network.steer(@path(course), wanted)
}

// Books up to `wanted` of the water that now takes a course, which may be nothing.
pub fn River.book(edit self, course: Course, wanted: Int) -> Leg? {
  proved require @is_course(course) and wanted >= 0
  claim if result is some(leg) {
    0 < leg.volume <= wanted
      and leg.route == course.route
      and @has_booked(old self, course.from, course.to, [leg])
      and every zone in 0..@round.zones.size {
        @flowing(:seller, zone)
          == (old self).flowing(:seller, zone) - if zone == course.from { leg.volume } else { 0 }
      }
  } else {
    identical(self, old self) and (wanted == 0 or not @is_taking(course))
  }

  claim never panics
  claim terminates

  proof course_is_path(self, course)
  path = @path(course)
  volume = @network.carried(path, wanted)
  if volume == 0 { return none }
  spec before = self
  @network.withdraw(path, volume)
  leg = Leg { volume, route: course.route }
  proof withdrawal_books(self, before, course, leg)
  leg
}

// Most exact bookings are only tries, so they give up after this many routes.
const max_routes = 4

// Books exactly `volume` between two zones, moving other water aside to make room. Returns none,
// and books nothing, if it finds no way that leaves all the rest deliverable.
pub fn River.book_exactly(edit self, from: Size, to: Size, volume: Int) -> List<Leg>? {
  proved require from < @round.zones.size and to < @round.zones.size and volume >= 0
  claim if result is some(legs) {
    @has_booked(old self, from, to, legs)
      and @can_take(legs, from, to)
      and volume_of(legs) == volume
  } else {
    @has_booked(old self, from, to, [])
  }

  claim never panics
  claim terminates

  legs = @book_over_routes(from, to, volume, max_routes)
  if legs.sum(leg => leg.volume) == volume { return legs }
  @cancel(from, to, legs)
  none
}

// Books as much of `wanted` as it finds a way for, starting on a course that has water.
pub fn River.book_along(edit self, course: Course, wanted: Int) -> List<Leg> {
  proved require @is_taking(course) and wanted > 0
  claim @has_booked(old self, course.from, course.to, result)
  claim @can_take(result, course.from, course.to) and 0 < volume_of(result) <= wanted
  claim never panics
  claim terminates

  _ = @steer(course, wanted)
  leg = @book(course, wanted) else panic("the course has water")

  // The pair is being filed anyway, so whatever can take another route goes for free.
  more = @book_over_routes(course.from, course.to, wanted - leg.volume, @link_count + 1)
  [leg] + more
}

fn River.book_over_routes(
  edit self,
  from: Size,
  to: Size,
  volume: Int,
  route_count: Int,
) -> List<Leg> {
  proved require from < @round.zones.size and to < @round.zones.size and volume >= 0
  claim @has_booked(old self, from, to, result)
    and @can_take(result, from, to)
    and volume_of(result) <= volume
  claim never panics
  claim terminates

  var legs = List<Leg>(), left = volume, avoided = List<Size>()
  for _ in 0..route_count {
    invariant @has_booked(old self, from, to, legs) and @can_take(legs, from, to)
    invariant left >= 0 and volume_of(legs) + left == volume

    route = @route(from, to, left, avoided) else @route(from, to, 1, avoided) else break
    course = Course { from, to, route }
    tightest = @steer(course, left)
    prove @has_booked(old self, from, to, legs)
    if @book(course, left) is some(leg) {
      left -= leg.volume
      legs.push(leg)
    }

    edge = tightest else break
    if edge >= @link_count { break }  // A zone's total is what's short, so no route will do.
    avoided.push(edge)
  }

  legs
}

// A shortest route whose links each have `room` left under their limits.
fn River.route(self, from: Size, to: Size, room: Int, avoided: [Size]) -> List<Size>? {
  proved require from < @round.zones.size and to < @round.zones.size
  claim if result is some(route) { @is_course(Course { from, to, route }) }
  claim never panics
  claim terminates

  route = try @network.path(node(from), node(to), index => {
    index < @link_count and @network.edges[index].capacity >= room and not avoided.has(index)
  })

  proof links_make_route(@round.links, route, from, to)
  route
}

// Undoes a booking.
pub fn River.cancel(edit self, from: Size, to: Size, legs: [Leg]) {
  proved require @can_take(legs, from, to) and @can_add(from, to, legs)
  claim (old self).has_booked(self, from, to, legs)
  claim never panics
  claim terminates

  @add_legs(from, to, legs)
}

// Puts in the water of these legs, and the room that it takes, so that they could be booked.
fn River.add_legs(edit self, from: Size, to: Size, legs: [Leg]) {
  proved require @can_take(legs, from, to) and @can_add(from, to, legs)
  claim (old self).has_booked(self, from, to, legs)
  claim never panics
  claim terminates

  for at, leg in legs {
    invariant (old self).has_booked(self, from, to, legs[..at])

    proof legs_are_parts(legs, at)
    @add_leg(Course { from, to, route: leg.route }, leg)
  }
}

fn River.add_leg(edit self, course: Course, leg: Leg) {
  proved require @leads(leg.route, course.from, course.to) and course.route == leg.route
  proved require @can_add(course.from, course.to, [leg])
  claim (old self).has_booked(self, course.from, course.to, [leg])
  claim never panics

  proof route_is_chain(self, course)
  proof loads_of_path(self, course, leg.volume)
  @network.deposit(@path(course), leg.volume)
}

// Forgets the round's volumes, and holds just these legs of one trade. A limited link has only the
// room that they use, and an unlimited one has room for all their water.
pub fn River.hold_only(edit self, links: [Link], from: Size, to: Size, legs: [Leg]) {
  proved require links == @round.links and @can_take(legs, from, to)
  proved require 0 < 2 * volume_of(legs) <= Int.max_value()
  claim @round == old @round and @is_alone(from, to, volume_of(legs)) and @has_room_of(legs)
  claim never panics
  claim terminates

  volume = legs.sum(leg => leg.volume)
  prove every link in 0..links.size { legs_load(legs, link) <= volume } by {
    legs_load_once(links, legs, from, to, link)
  }

  @drain(links, volume)
  @add_legs(from, to, legs)
}

// Takes out all the water, and leaves no room but this much on each link that has no limit.
fn River.drain(edit self, links: [Link], room: Int) {
  proved require links == @round.links and room >= 0
  claim @round == old @round and @total() == 0
  claim every index, link in links {
    @spare(index) == if link.limit is none { room } else { 0 }
  }

  claim every side: Side {
    every zone in 0..@round.zones.size { @unbooked(side, zone) == 0 }
  }

  claim never panics
  claim terminates

  @network.drain(index => if index < links.size and links[index].limit is none { room } else { 0 })
}

// Leaves each of these links only the room that the water needs. Returns whether any lost some.
pub fn River.tighten(edit self, links: [Size]) -> Bool {
  proved require @total() >= 0 and every link in links { link < @round.links.size }
  claim @is_narrowed(old self, links, result) and every link in links { @is_tight(link) }
  claim never panics
  claim terminates

  has_fallen = @network.tighten(links)
  prove every link in links { @is_tight(link) } by { tight_edge_is_tight_link(self, link) }
  has_fallen
}
