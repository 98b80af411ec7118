// The terms of river's claims, and why no pairing delivers more than a new river carries.
part of river

// What's still to be booked, in all.
pub spec fn River.total(self) -> Int { flow.total(@network.edges) }

// What's left under a link's limit.
pub spec fn River.spare(self, link: Int) -> Int { @network.edges.get(link)?.capacity else 0 }

spec fn River.gate_at(self, side: Side, zone: Int) -> Int {
  @link_count + zone + if side == :seller { 0 } else { @zone_count }
}

// What one side of a zone sold or bought, less what's been booked.
pub spec fn River.unbooked(self, side: Side, zone: Int) -> Int { @spare(@gate_at(side, zone)) }

// Whether this is a flow along the round's links, from its sellers to its buyers.
pub spec fn River.is_of(self, round: Round) -> Bool {
  @link_count == round.links.size
    and @zone_count == round.zones.size
    and @network.node_count() == @zone_count + 2
    and @network.edges.size == @link_count + 2 * @zone_count
    and has_ends(round, @network.edges)
    and flow.is_flow(@network.edges)
}

spec fn has_ends(round: Round, edges: [Edge]) -> Bool {
  (links, zones) = (round.links.size, round.zones.size)
  every index, edge in edges {
    if index < links {
      edge.from == round.links[index].from + 2 and edge.to == round.links[index].to + 2
    } else if index < links + zones {
      edge.from == flow.source and edge.to == index - links + 2
    } else {
      edge.from == index - links - zones + 2 and edge.to == flow.sink
    }
  }
}

// Whether these are the round's edges, or the first of them, before any water flows.
spec fn is_new(round: Round, edges: [Edge]) -> Bool {
  (links, zones) = (round.links.size, round.zones.size)
  has_ends(round, edges) and every index, edge in edges {
    flow.is_unused(edge, zones + 2)
      and edge.capacity
        == if index < links {
          round.links[index].limit else Int.max_value()
        } else if index < links + zones {
          zone_total(round, :seller, index - links)
        } else {
          zone_total(round, :buyer, index - links - zones)
        }
  }
}

// A line around nodes, as a line around zones.
spec fn zones_inside(round: Round, inside: [Bool]) -> [Bool] {
  range_list(0, round.zones.size).map(zone => flow.is_inside(inside, zone + 2))
}

// What's on one side in the zones below `count` that are inside the line, or outside it.
spec fn volume_where(round: Round, side: Side, inside: [Bool], count: Int) -> Int {
  round.participants.sum(
    one => if one.side == side
        and one.zone < count
        and flow.is_inside(inside, one.zone + 2) == (side == :buyer) {
      one.volume
    } else {
      0
    }
  )
}

proof fn gates_add_up(
  round: Round,
  edges: [Edge],
  inside: [Bool],
  side: Side,
  first: Int,
  count: Int,
) {
  require is_new(round, edges), edges.size == round.links.size + 2 * round.zones.size
  require flow.separates(inside, flow.source, flow.sink), 0 <= count <= round.zones.size
  require first == round.links.size + if side == :seller { 0 } else { round.zones.size }
  decreases count
  claim flow.exit_capacity(edges[..first + count], inside)
    == flow.exit_capacity(edges[..first], inside) + volume_where(round, side, inside, count)

  if count > 0 {
    gates_add_up(round, edges, inside, side, first, count - 1)
    prove volume_where(round, side, inside, count)
      == volume_where(round, side, inside, count - 1)
        + if flow.is_inside(inside, count + 1) == (side == :buyer) {
          zone_total(round, side, count - 1)
        } else {
          0
        }
  }
}

proof fn cut_adds_up(round: Round, edges: [Edge], inside: [Bool]) {
  require is_new(round, edges), edges.size == round.links.size + 2 * round.zones.size
  require flow.separates(inside, flow.source, flow.sink)
  claim flow.exit_capacity(edges, inside)
    == flow.exit_capacity(edges[..round.links.size], inside)
      + volume_where(round, :seller, inside, round.zones.size)
      + volume_where(round, :buyer, inside, round.zones.size)

  gates_add_up(round, edges, inside, :seller, round.links.size, round.zones.size)
  gates_add_up(round, edges, inside, :buyer, round.links.size + round.zones.size, round.zones.size)
}

proof fn total_is_sold(round: Round, unused: [Edge], edges: [Edge]) {
  require is_new(round, unused), unused.size == round.links.size + 2 * round.zones.size
  require flow.has_same_capacities(edges, unused), flow.is_within_capacity(edges)
  claim 0 <= flow.total(edges) <= pooled(round, :seller)

  cut_adds_up(round, unused, [true])
  prove flow.exit_capacity(unused[..round.links.size], [true]) == 0
  prove flow.total(edges) <= flow.exit_capacity(unused, [true])
  prove volume_where(round, :buyer, [true], round.zones.size) == 0
  prove volume_where(round, :seller, [true], round.zones.size) <= pooled(round, :seller)
}

proof fn nothing_beats_the_cut(round: Round, edges: [Edge], inside: [Bool]) {
  require is_sound(round),
    is_new(round, edges),
    edges.size == round.links.size + 2 * round.zones.size
  require flow.separates(inside, flow.source, flow.sink),
    flow.exit_capacity(edges, inside) < Int.max_value()
  claim every rival: List<Trade> {
    if is_workable(round, rival) { delivered(rival) <= flow.exit_capacity(edges, inside) }
  }

  zones = zones_inside(round, inside)
  cut_adds_up(round, edges, inside)
  prove every index, link in round.links {
    ceiling.leaves(zones, link) == flow.separates(inside, edges[index].from, edges[index].to)
  }

  prove every edge in edges {
    if flow.separates(inside, edge.from, edge.to) { edge.capacity < Int.max_value() }
  }

  prove not round.links.any(link => ceiling.leaves(zones, link) and link.limit is none)
  prove flow.exit_capacity(edges[..round.links.size], inside)
    == round.links.sum(link => if ceiling.leaves(zones, link) and link.limit is some(limit) {
      limit
    } else {
      0
    })

  prove volume_where(round, :seller, inside, round.zones.size)
      + volume_where(round, :buyer, inside, round.zones.size)
    == round.participants.sum(one => if ceiling.needs_no_exit(zones, one) { one.volume } else { 0 })
  prove every rival: List<Trade> {
    if is_workable(round, rival) { delivered(rival) <= flow.exit_capacity(edges, inside) }
  } by {
    ceiling.nothing_beats_the_line(round, zones, rival)
  }
}
