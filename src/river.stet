// The volume that's still to be paired, as a flow between zones. Participants in one zone have the
// same links, so the flow only needs each zone's totals. It's always the most that can be
// delivered, so trades that are booked out of it can't strand anything needlessly.
part proofs/river

import ./ceiling
import ./flow { Edge, Network }
import ./round { Link, Participant, Round, Side }
import ./rules { delivered, is_route, is_sound, is_workable, pooled, route_load, zone_total }
import ./trade { Leg, Trade }

// The network's edges are the round's links, then an edge from the source to each zone for what it
// sold, and then an edge from each zone to the sink for what it bought.
pub type River {
  network: Network,
  link_count: Size,
  zone_count: Size,
  pub readonly round: ProofOnly<Round>,
}

// A way for water to go from one zone's sellers to another's buyers.
pub data Course { from: Size, to: Size, route: List<Size> }

fn node(zone: Size) -> Size { zone + 2 }

pub fn River.new(round: Round) -> River {
  proved require is_sound(round)
  claim result.round == round
    and result.is_sound()
    and 0 <= result.total() <= pooled(round, :seller)
  claim every index, link in round.links {
    result.spare(index) == (link.limit else Int.max_value())
  }

  claim every side: Side {
    every zone in 0..round.zones.size {
      result.unbooked(side, zone) == zone_total(round, side, zone)
    }
  }

  // No pairing could deliver more than it carries.
  claim every rival: List<Trade> {
    if is_workable(round, rival) { delivered(rival) <= result.total() }
  }

  claim never panics
  claim terminates

  var edges = round.links.map(link => Edge {
    from: node(link.from),
    to: node(link.to),
    capacity: link.limit else Int.max_value(),
  })

  for zone, sold in round.zone_totals(:seller) {
    invariant edges.size == round.links.size + zone and is_new(round, edges)

    edges.push(Edge { from: flow.source, to: node(zone), capacity: sold })
  }

  for zone, bought in round.zone_totals(:buyer) {
    invariant edges.size == round.links.size + round.zones.size + zone and is_new(round, edges)

    edges.push(Edge { from: node(zone), to: flow.sink, capacity: bought })
  }

  zone_count = round.zones.size
  spec unused = edges
  network = Network(node(zone_count), edges)
  proof total_is_sold(round, unused, network.edges)
  prove every inside: List<Bool> {
    if flow.separates(inside, flow.source, flow.sink)
        and flow.exit_capacity(unused, inside) < Int.max_value() {
      every rival: List<Trade> {
        if is_workable(round, rival) { delivered(rival) <= flow.exit_capacity(unused, inside) }
      }
    }
  } by {
    nothing_beats_the_cut(round, unused, inside)
  }

  River { network, link_count: round.links.size, zone_count, round: proof_only(round) }
}

// The edge that holds the total for one side of a zone.
fn River.gate(self, side: Side, zone: Size) -> Size {
  @link_count + zone + if side == :seller { 0 } else { @zone_count }
}

fn River.path(self, course: Course) -> List<Size> {
  [@gate(:seller, course.from)] + course.route + [@gate(:buyer, course.to)]
}

// Returns a course that water now takes from a zone's sellers, or to its buyers.
pub fn River.course(self, side: Side, zone: Size) -> Course? {
  claim (result is none) == (@flowing(side, zone) == 0)
  claim if side == :seller and zone < @zone_count and @is_sound() and result is some(course) {
    course.from == zone and @is_taking(course)
  }

  edges = @network.edges
  if edges[@gate(side, zone)].flow == 0 { return none }
  prove every inside: List<Bool> {
    if side == :seller
        and zone < @zone_count
        and @is_sound()
        and flow.separates(inside, zone + 2, flow.sink) {
      any edge in edges { flow.separates(inside, edge.from, edge.to) and edge.flow > 0 }
    }
  } by {
    water_goes_on(self, zone, inside)
  }

  (start, end) = if side == :seller { (node(zone), flow.sink) } else { (flow.source, node(zone)) }
  path = @network.path(start, end, index => edges[index].flow > 0)
    else panic("all water goes from a seller to a buyer")
  proof if side == :seller and zone < @zone_count and @is_sound() {
    path_is_course(self, zone, path)
  }

  match side {
    :seller => Course {
      from: zone,
      to: path[path.size - 1] - @gate(:buyer, 0),
      route: path[..path.size - 1],
    }
    :buyer => Course { from: path[0] - @gate(:seller, 0), to: zone, route: path[1..] }
  }
}

// What's left under the tightest limit on a course.
pub fn River.room(self, course: Course) -> Int {
  course.route.map(link => @network.edges[link].capacity).min() else Int.max_value()
}

// Strands some volume on one side of a zone, which must have no course.
pub fn River.strand(edit self, side: Side, zone: Size, volume: Int) {
  @network.narrow(@gate(side, zone), volume)
}

// Moves as much water as it can onto a course, up to `wanted`.
pub fn River.steer(edit self, course: Course, wanted: Int) {
  _ = @network.steer(@path(course), wanted)
}

// Books up to `wanted` of the water that now takes a course, which may be nothing.
pub fn River.book(edit self, course: Course, wanted: Int) -> Leg? {
  claim if (old self).is_sound() and (old self).is_taking(course) and wanted > 0 {
    result is some(leg)
      and 0 < leg.volume <= wanted
      and leg.route == course.route
      and @is_sound()
      and @has_booked(old self, course, leg.volume)
  }

  path = @path(course)
  prove if @is_sound() and @is_taking(course) { path == @edges_of(course) }
  volume = @network.carried(path, wanted)
  if volume == 0 { return none }
  prove @network.carried(path, volume) == volume
  spec before = self
  @network.withdraw(path, volume)
  proof if before.is_sound() and before.is_taking(course) and wanted > 0 {
    withdrawal_books(self, before, course, volume)
  }

  Leg { volume, route: course.route }
}

// Most exact bookings are only tries, so they give up after this many routes.
const max_routes = 4

// Books exactly `volume` between two zones, moving other water aside to make room. Returns none,
// and books nothing, if it finds no way that leaves all the rest deliverable.
pub fn River.book_exactly(edit self, from: Size, to: Size, volume: Int) -> List<Leg>? {
  legs = @book_over_routes(from, to, volume, max_routes)
  if legs.sum(leg => leg.volume) == volume { return legs }
  @cancel(from, to, legs)
  none
}

// Books as much of `volume` as it finds a way for, over any number of routes.
pub fn River.book_up_to(edit self, from: Size, to: Size, volume: Int) -> List<Leg> {
  @book_over_routes(from, to, volume, @link_count + 1)
}

fn River.book_over_routes(
  edit self,
  from: Size,
  to: Size,
  volume: Int,
  route_count: Int,
) -> List<Leg> {
  var legs = List<Leg>(), left = volume, avoided = List<Size>()
  for _ in 0..route_count {
    route = @route(from, to, left, avoided) else @route(from, to, 1, avoided) else break
    course = Course { from, to, route }
    tightest = @network.steer(@path(course), left)
    if @book(course, left) is some(leg) {
      left -= leg.volume
      legs.push(leg)
    }

    edge = tightest else break
    if edge >= @link_count { break }  // A zone's total is what's short, so no route will do.
    avoided.push(edge)
  }

  legs
}

// A shortest route whose links each have `room` left under their limits.
fn River.route(self, from: Size, to: Size, room: Int, avoided: [Size]) -> List<Size>? {
  @network.path(node(from), node(to), index => {
    index < @link_count and @network.edges[index].capacity >= room and not avoided.has(index)
  })
}

// Undoes a booking.
pub fn River.cancel(edit self, from: Size, to: Size, legs: [Leg]) {
  for leg in legs {
    @network.restore(@path(Course { from, to, route: leg.route }), leg.volume)
  }
}
