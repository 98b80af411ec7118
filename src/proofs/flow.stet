// The terms of flow's claims. Most are about a line that's drawn around some of the nodes, which
// `inside` flags. What goes from one node to another crosses each line between them once, in net.
part of flow

pub spec fn Network.node_count(self) -> Int { @hops_from.size }

pub spec fn is_inside(inside: [Bool], node: Int) -> Bool {
  0 <= node < inside.size and inside[node]
}

pub spec fn separates(inside: [Bool], from: Int, to: Int) -> Bool {
  is_inside(inside, from) and not is_inside(inside, to)
}

// What leaves the line when `amount` goes from one node to another. It's negative if it enters.
pub spec fn net_exit(inside: [Bool], from: Int, to: Int, amount: Int) -> Int {
  (if is_inside(inside, from) { amount } else { 0 })
    - (if is_inside(inside, to) { amount } else { 0 })
}

pub spec fn outflow(edges: [Edge], inside: [Bool]) -> Int {
  edges.sum(edge => net_exit(inside, edge.from, edge.to, edge.flow))
}

// What leaves the source.
pub spec fn total(edges: [Edge]) -> Int { outflow(edges, [true]) }

pub spec fn is_within_bounds(edges: [Edge]) -> Bool {
  every edge in edges { 0 <= edge.reserved <= edge.flow <= edge.capacity }
}

// Whether all that leaves the source reaches the sink, and no edge is overfull.
pub spec fn is_flow(edges: [Edge]) -> Bool {
  is_within_bounds(edges)
    and (every edge in edges { edge.reserved == 0 })
    and every inside: List<Bool> {
      outflow(edges, inside) == net_exit(inside, source, sink, total(edges))
    }
}

pub spec fn exit_capacity(edges: [Edge], inside: [Bool]) -> Int {
  edges.sum(edge => if separates(inside, edge.from, edge.to) { edge.capacity } else { 0 })
}

// Whether every edge out is full, and no edge in has flow that could be undone.
spec fn is_full(edges: [Edge], inside: [Bool]) -> Bool {
  every edge in edges {
    (not separates(inside, edge.from, edge.to) or edge.flow == edge.capacity)
      and (not separates(inside, edge.to, edge.from) or edge.flow == edge.reserved)
  }
}

pub spec fn is_unused(edge: Edge, node_count: Int) -> Bool {
  edge.from < node_count
    and edge.to < node_count
    and edge.capacity >= 0
    and edge.flow == 0
    and edge.reserved == 0
}

pub spec fn has_same_ends(edges: [Edge], others: [Edge]) -> Bool {
  edges.size == others.size and every index, edge in edges {
    edge.from == others[index].from and edge.to == others[index].to
  }
}

pub spec fn has_same_capacities(edges: [Edge], others: [Edge]) -> Bool {
  has_same_ends(edges, others)
    and every index, edge in edges { edge.capacity == others[index].capacity }
}

pub spec fn has_same_bounds(edges: [Edge], others: [Edge]) -> Bool {
  has_same_capacities(edges, others)
    and every index, edge in edges { edge.reserved == others[index].reserved }
}

proof fn full_line_is_tight(edges: [Edge], others: [Edge], inside: [Bool]) {
  require has_same_bounds(edges, others),
    is_full(edges, inside),
    every edge in others { edge.reserved == 0 }
  claim exit_capacity(others, inside) == outflow(edges, inside)
}

// Whether these edges lead from one node to another.
pub spec fn is_chain(edges: [Edge], path: [Size], from: Int, to: Int) -> Bool {
  (every index in path { index < edges.size })
    and (if path.is_empty() {
      from == to
    } else {
      edges[path[0]].from == from and edges[path[path.size - 1]].to == to
    })
    and (every at in 1..path.size { edges[path[at - 1]].to == edges[path[at]].from })
}

pub spec fn has_no_repeat(path: [Size]) -> Bool {
  every j in 0..path.size {
    every i in 0..j { path[i] != path[j] }
  }
}

// Whether a path never comes back to a node.
pub spec fn never_returns(edges: [Edge], path: [Size]) -> Bool {
  every j in 0..path.size {
    every i in 0..=j { edges.get(path[i])?.from != edges.get(path[j])?.to }
  }
}

pub spec fn is_path(edges: [Edge], path: [Size], from: Int, to: Int) -> Bool {
  is_chain(edges, path, from, to) and has_no_repeat(path)
}

// What leaves the line when `amount` goes from the source along the first `count` edges of a path.
spec fn moved_along(edges: [Edge], path: [Size], count: Int, inside: [Bool], amount: Int) -> Int {
  index = path.get(count - 1) else return 0
  net_exit(inside, source, edges.get(index)?.to else source, amount)
}

pub spec fn has_water(edges: [Edge], path: [Size]) -> Bool {
  every index in path { index < edges.size and edges[index].flow > 0 }
}

// Whether each edge has lost `amount` of its flow and capacity for each time that the path takes
// it.
pub spec fn is_withdrawn(edges: [Edge], before: [Edge], path: [Size], amount: Int) -> Bool {
  has_same_ends(edges, before) and every index, edge in edges {
    edge.reserved == before[index].reserved
      and edge.flow == before[index].flow - route_load(path, amount, index)
      and edge.capacity == before[index].capacity - route_load(path, amount, index)
  }
}

// Whether flow has only been moved around cycles, and is only reserved on the path.
spec fn is_rerouted(edges: [Edge], before: [Edge], path: [Size]) -> Bool {
  has_same_capacities(edges, before)
    and is_within_bounds(edges)
    and (every index, edge in edges {
      edge.reserved == 0 or any one in path { one == index }
    })
    and every inside: List<Bool> { outflow(edges, inside) == outflow(before, inside) }
}

spec fn keeps_water(edges: [Edge], path: [Size]) -> Bool {
  every index in path { index < edges.size and edges[index].reserved > 0 }
}

spec fn start(edges: [Edge], hop: Hop) -> Int {
  edge = edges.get(hop.edge) else return -1
  if hop.is_forward { edge.from } else { edge.to }
}

spec fn end(edges: [Edge], hop: Hop) -> Int {
  edge = edges.get(hop.edge) else return -1
  if hop.is_forward { edge.to } else { edge.from }
}

// Whether each node lists all the hops that start there, and no others.
spec fn is_wired(edges: [Edge], hops_from: [List<Hop>]) -> Bool {
  (every node, hops in hops_from {
    every hop in hops { start(edges, hop) == node }
  })
    and every index, edge in edges {
      edge.from < hops_from.size
        and edge.to < hops_from.size
        and (any hop in hops_from[edge.from] { hop.edge == index and hop.is_forward })
        and (any hop in hops_from[edge.to] { hop.edge == index and not hop.is_forward })
    }
}

spec fn is_walk(edges: [Edge], hops: [Hop], from: Int, to: Int) -> Bool {
  (every hop in hops { hop.edge < edges.size })
    and (if hops.is_empty() {
      from == to
    } else {
      start(edges, hops[0]) == from and end(edges, hops[hops.size - 1]) == to
    })
    and (every at in 1..hops.size { end(edges, hops[at - 1]) == start(edges, hops[at]) })
}

spec fn takes_no_edge_twice(hops: [Hop]) -> Bool {
  every j in 0..hops.size {
    every i in 0..j { hops[i].edge != hops[j].edge }
  }
}

spec fn has_room(edges: [Edge], hops: [Hop], amount: Int) -> Bool {
  takes_no_edge_twice(hops) and every hop in hops {
    edges.get(hop.edge) is some(edge)
      and amount
        <= if hop.is_forward { edge.capacity - edge.flow } else { edge.flow - edge.reserved }
  }
}

// What leaves the line when `amount` goes along each hop.
spec fn moved(edges: [Edge], hops: [Hop], inside: [Bool], amount: Int) -> Int {
  hops.sum(hop => net_exit(inside, start(edges, hop), end(edges, hop), amount))
}

proof fn walk_crosses(edges: [Edge], hops: [Hop], from: Int, to: Int, inside: [Bool], amount: Int) {
  require is_walk(edges, hops, from, to)
  claim moved(edges, hops, inside, amount) == net_exit(inside, from, to, amount)

  if hops.last() is some(last) {
    walk_crosses(edges, hops[..hops.size - 1], from, start(edges, last), inside, amount)
  }
}

// Whether no hop that may be taken leaves the line.
spec fn is_closed(edges: [Edge], inside: [Bool], may_take: fn(Hop) -> Bool) -> Bool {
  every index, edge in edges {
    (not separates(inside, edge.from, edge.to)
        or not may_take(Hop { edge: index, is_forward: true }))
      and (not separates(inside, edge.to, edge.from)
        or not may_take(Hop { edge: index, is_forward: false }))
  }
}

spec fn is_seen(arrivals: [Hop?], from: Int, node: Int) -> Bool {
  0 <= node < arrivals.size and (node == from or arrivals[node] is not none)
}

// Whether the queue has just the nodes that have been seen. `places` says where each one is.
spec fn is_queued(arrivals: [Hop?], from: Int, queue: [Size], places: [Int]) -> Bool {
  places.size == arrivals.size
    and (every at, node in queue { is_seen(arrivals, from, node) and places[node] == at })
    and (every node, place in places {
      if is_seen(arrivals, from, node) { 0 <= place < queue.size and queue[place] == node }
    })
}

// Whether each node was reached by a hop from one that was queued earlier.
spec fn is_tree(
  edges: [Edge],
  arrivals: [Hop?],
  from: Int,
  places: [Int],
  may_take: fn(Hop) -> Bool,
) -> Bool {
  places.size == arrivals.size and every node, arrival in arrivals {
    if arrival is some(hop) {
      end(edges, hop) == node
        and may_take(hop)
        and is_seen(arrivals, from, start(edges, hop))
        and places[start(edges, hop)] < places[node]
    }
  }
}

spec fn is_explored(
  edges: [Edge],
  hops: [Hop],
  arrivals: [Hop?],
  from: Int,
  may_take: fn(Hop) -> Bool,
) -> Bool {
  every hop in hops {
    if may_take(hop) { is_seen(arrivals, from, end(edges, hop)) }
  }
}

// Whether the nodes that were reached since `before` are inside every full line around `from`.
spec fn is_least_line(edges: [Edge], reached: [Bool], before: [Bool], from: Int) -> Bool {
  every inside: List<Bool> {
    if is_inside(inside, from) and is_full(edges, inside) {
      every node, flag in reached {
        not flag or is_inside(before, node) or is_inside(inside, node)
      }
    }
  }
}

// Whether each of these hops is full, or stays among the nodes that have been reached.
spec fn has_no_way_out(network: Network, hops: [Hop], reached: [Bool]) -> Bool {
  every hop in hops {
    is_inside(reached, end(network.edges, hop))
      or (network.edges.get(hop.edge) is some(edge)
        and edge.flow == if hop.is_forward { edge.capacity } else { edge.reserved })
  }
}

// Whether the total is the same, and only these edges have lost capacity, if any has.
pub spec fn is_narrowed(edges: [Edge], before: [Edge], indexes: [Size], has_fallen: Bool) -> Bool {
  has_same_ends(edges, before)
    and total(edges) == total(before)
    and (every index, edge in edges {
      edge.capacity == before[index].capacity
        or (has_fallen and edge.capacity < before[index].capacity and indexes.has(index))
    })
    and (not has_fallen or any index, edge in edges { edge.capacity < before[index].capacity })
}

// Whether the total needs all of an edge's capacity, since it leaves a line that has none to spare.
pub spec fn is_tight(edges: [Edge], index: Int) -> Bool {
  edge = edges.get(index) else return false
  edge.capacity == 0 or any inside: List<Bool> {
    separates(inside, edge.from, edge.to)
      and separates(inside, source, sink)
      and exit_capacity(edges, inside) <= total(edges)
  }
}

proof fn full_line_holds_edge(edges: [Edge], inside: [Bool], index: Int) {
  require is_flow(edges), is_full(edges, inside), inside.size <= Size.max_items()
  require 0 <= index < edges.size, separates(inside, edges[index].from, edges[index].to)
  require total(edges) >= 0
  claim is_tight(edges, index)

  full_line_is_tight(edges, edges, inside)
}

proof fn stays_tight(edges: [Edge], before: [Edge], index: Int) {
  require is_tight(before, index), has_same_ends(edges, before), total(edges) == total(before)
  require every at, edge in edges { 0 <= edge.capacity <= before[at].capacity }
  claim is_tight(edges, index)

  prove every inside: List<Bool> {
    exit_capacity(edges, inside) <= exit_capacity(before, inside)
  }
}
