// The volume that's still to be paired, as a flow between zones. Participants in one zone have the
// same links, so the flow only needs each zone's totals. It's always the most that can be
// delivered, so trades that are booked out of it can't strand anything needlessly.
import ./flow { Edge, Network }
import ./round { Round, Side }
import ./trade { Leg }

// The network's edges are the round's links, then an edge from the source to each zone for what it
// sold, and then an edge from each zone to the sink for what it bought.
pub type River { network: Network, link_count: Size, zone_count: Size }

// A way for water to go from one zone's sellers to another's buyers.
pub data Course { from: Size, to: Size, route: List<Size> }

fn node(zone: Size) -> Size { zone + 2 }

pub fn River.new(round: Round) -> River {
  var edges = round.links.map(link => Edge {
    from: node(link.from),
    to: node(link.to),
    capacity: link.limit else Int.max_value(),
  })

  for zone, sold in round.zone_totals(:seller) {
    edges.push(Edge { from: flow.source, to: node(zone), capacity: sold })
  }

  for zone, bought in round.zone_totals(:buyer) {
    edges.push(Edge { from: node(zone), to: flow.sink, capacity: bought })
  }

  zone_count = round.zones.size
  River { network: Network(node(zone_count), edges), link_count: round.links.size, zone_count }
}

// The edge that holds the total for one side of a zone.
fn River.gate(self, side: Side, zone: Size) -> Size {
  @link_count + zone + if side == :seller { 0 } else { @zone_count }
}

fn River.path(self, course: Course) -> List<Size> {
  [@gate(:seller, course.from)] + course.route + [@gate(:buyer, course.to)]
}

// Returns a course that water now takes from a zone's sellers, or none if they can deliver no more.
pub fn River.course_from(self, zone: Size) -> Course? {
  edges = @network.edges
  if edges[@gate(:seller, zone)].flow == 0 { return none }
  var route = @network.path(node(zone), flow.sink, index => edges[index].flow > 0)
    else panic("water that enters a zone reaches a buyer")
  gate = route.pop() else panic("a zone isn't the sink")
  Course { from: zone, to: gate - @gate(:buyer, 0), route }
}

// Books up to `wanted` of the water that now takes a course, which may be nothing.
pub fn River.book(edit self, course: Course, wanted: Int) -> Leg? {
  path = @path(course)
  volume = @network.carried(path, wanted)
  if volume == 0 { return none }
  @network.withdraw(path, volume)
  Leg { volume, route: course.route }
}
