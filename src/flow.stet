// A flow from a source to a sink, along one-way edges that each have a capacity.
part proofs/flow

import ./rules { route_load }

pub const source = 0
pub const sink = 1

// `reserved` is the part of the flow that mustn't be undone. It's 0 except during `steer`.
pub data Edge { from: Size, to: Size, capacity: Int, flow: Int = 0, reserved: Int = 0 }

// One move of a search. It goes along an edge, or back up it to undo some of its flow.
data Hop { edge: Size, is_forward: Bool }

pub type Network {
  pub readonly edges: List<Edge>,
  hops_from: List<List<Hop>>,  // by node
}
  claim is_wired(@edges, @hops_from)

// Returns a network that carries as much as it can.
pub fn Network.new(node_count: Size, take edges: List<Edge>) -> Network {
  proved require node_count > sink and every edge in edges { is_unused(edge, node_count) }
  claim result.node_count() == node_count and has_same_bounds(result.edges, old edges)
  claim is_flow(result.edges)

  // Some line between the source and the sink has no room for more.
  claim total(result.edges) == Int.max_value() or any inside: List<Bool> {
    separates(inside, source, sink)
      and exit_capacity(old edges, inside) == total(result.edges)
      and is_full(result.edges, inside)
  }

  claim never panics
  claim terminates

  var hops_from = List.filled(node_count, List<Hop>())
  for index, edge in edges {
    invariant hops_from.size == node_count and is_wired(edges[..index], hops_from)

    hops_from[edge.from].push(Hop { edge: index, is_forward: true })
    hops_from[edge.to].push(Hop { edge: index, is_forward: false })
  }

  var network = Network { edges, hops_from }
  prove every inside: List<Bool> { outflow(network.edges, inside) == 0 }
  sent = network.push(source, sink, Int.max_value())
  prove total(network.edges) == sent
  prove every inside: List<Bool> {
    if is_full(network.edges, inside) {
      exit_capacity(old edges, inside) == outflow(network.edges, inside)
    }
  } by {
    full_line_is_tight(network.edges, old edges, inside)
  }

  network
}

// Sends up to `wanted` more between two nodes, and returns how much it sent. Where earlier flow is
// in the way, a backward hop undoes it and the rest of the path finds it another outlet.
fn Network.push(edit self, from: Size, to: Size, wanted: Int) -> Int {
  proved require from < @node_count() and to < @node_count() and is_within_bounds(@edges)
  claim @node_count() == (old self).node_count() and has_same_bounds(@edges, old @edges)
  claim 0 <= result <= max(wanted, 0)
  claim every index, edge in @edges { edge.from != to or edge.flow <= (old @edges)[index].flow }
  claim is_within_bounds(@edges)
  claim every inside: List<Bool> {
    outflow(@edges, inside) == outflow(old @edges, inside) + net_exit(inside, from, to, result)
  }

  claim if result < wanted {
    any inside: List<Bool> { separates(inside, from, to) and is_full(@edges, inside) }
  }

  var sent = 0
  while sent < wanted {
    invariant @node_count() == (old self).node_count() and has_same_bounds(@edges, old @edges)
    invariant 0 <= sent <= max(wanted, 0)
    invariant every index, edge in @edges {
      edge.from != to or edge.flow <= (old @edges)[index].flow
    }

    invariant is_within_bounds(@edges)
    invariant every inside: List<Bool> {
      outflow(@edges, inside) == outflow(old @edges, inside) + net_exit(inside, from, to, sent)
    }

    decreases wanted - sent

    hops = @search(from, to, hop => @room(hop) > 0) else break
    var amount = wanted - sent
    for hop in hops { amount = min(amount, @room(hop)) }
    prove 0 < amount <= wanted - sent and every hop in hops { amount <= @room(hop) }
    prove every inside: List<Bool> {
      moved(@edges, hops, inside, amount) == net_exit(inside, from, to, amount)
    } by {
      walk_crosses(@edges, hops, from, to, inside, amount)
    }

    @advance(hops, amount)
    sent += amount
  }

  sent
}

// Sends `amount` along each hop.
fn Network.advance(edit self, hops: [Hop], amount: Int) {
  proved require amount >= 0 and has_room(@edges, hops, amount) and is_within_bounds(@edges)
  claim @node_count() == (old self).node_count() and has_same_bounds(@edges, old @edges)
  claim is_within_bounds(@edges)
  claim every inside: List<Bool> {
    outflow(@edges, inside) == outflow(old @edges, inside) + moved(old @edges, hops, inside, amount)
  }

  claim every index, edge in @edges {
    edge.flow <= (old @edges)[index].flow
      or any hop in hops { hop.edge == index and hop.is_forward }
  }

  for at, hop in hops {
    invariant every later in at..hops.size {
      @edges[hops[later].edge] == (old @edges)[hops[later].edge]
    }

    invariant every inside: List<Bool> {
      outflow(@edges, inside)
        == outflow(old @edges, inside) + moved(old @edges, hops[..at], inside, amount)
    }

    @edges[hop.edge].flow += if hop.is_forward { amount } else { -amount }
  }
}

fn Network.room(self, hop: Hop) -> Int {
  edge = @edges[hop.edge]
  if hop.is_forward { edge.capacity - edge.flow } else { edge.flow - edge.reserved }
}

// Returns the edges of a shortest path that only takes the edges whose numbers pass `may_use`.
pub fn Network.path(self, from: Size, to: Size, may_use: fn(Size) -> Bool) -> List<Size>? {
  proved require from < @node_count() and to < @node_count()
  claim if result is some(path) {
    is_path(@edges, path, from, to) and every index in path { may_use(index) }
  }

  claim if result is some(path) { never_returns(@edges, path) }

  claim if result is none {
    any inside: List<Bool> {
      separates(inside, from, to) and every index, edge in @edges {
        if separates(inside, edge.from, edge.to) { not may_use(index) }
      }
    }
  }

  hops = try @search(from, to, hop => hop.is_forward and may_use(hop.edge))
  hops.map(hop => hop.edge)
}

// Whether more could be sent between two nodes, if need be by undoing some flow.
pub fn Network.has_room(self, from: Size, to: Size) -> Bool {
  proved require from < @node_count() and to < @node_count()

  @search(from, to, hop => @room(hop) > 0) is not none
}

// Flags the source's side of the line that has the least capacity between it and the sink.
pub fn tightest_cut(node_count: Size, edges: [Edge]) -> List<Bool> {
  proved require node_count > sink and every edge in edges { is_unused(edge, node_count) }
  proved require exit_capacity(edges, [true]) < Int.max_value()
  claim result.size == node_count and separates(result, source, sink)
  claim every inside: List<Bool> {
    if separates(inside, source, sink) {
      exit_capacity(edges, result) <= exit_capacity(edges, inside)
    }
  }

  claim never panics
  claim terminates

  network = Network(node_count, edges)
  prove every inside: List<Bool> {
    outflow(network.edges, inside) <= exit_capacity(edges, inside)
  }

  var reached = List.filled(node_count, false)
  network.reach(source, edit reached)
  proof full_line_is_tight(network.edges, edges, reached)
  reached
}

// Flags a node, and those that more could be sent to from it. It doesn't search beyond the nodes
// that are flagged already.
fn Network.reach(self, from: Size, edit reached: List<Bool>) {
  proved require from < @node_count() == reached.size and is_within_bounds(@edges)
  proved require is_full(@edges, reached)
  claim reached.size == @node_count() and reached[from] and is_full(@edges, reached)
  claim is_least_line(@edges, reached, old reached, from)
  claim never panics
  claim terminates

  if reached[from] { return }
  reached[from] = true
  var pending: List<Size> = [from]
  while pending.pop() is some(current) {
    invariant reached.size == @node_count() and reached[from]
    invariant is_least_line(@edges, reached, old reached, from)
    invariant every node in pending { is_inside(reached, node) }
    invariant every node, hops in @hops_from {
      not reached[node] or pending.has(node) or has_no_way_out(self, hops, reached)
    }

    decreases reached.count(flag => not flag) + pending.size

    spec work_left = reached.count(flag => not flag) + pending.size
    for at, hop in @hops_from[current] {
      invariant reached.size == @node_count() and reached[from] and reached[current]
      invariant is_least_line(@edges, reached, old reached, from)
      invariant every node in pending { is_inside(reached, node) }
      invariant every node, hops in @hops_from {
        not reached[node]
          or node == current
          or pending.has(node)
          or has_no_way_out(self, hops, reached)
      }

      invariant has_no_way_out(self, @hops_from[current][..at], reached)
      invariant reached.count(flag => not flag) + pending.size == work_left

      (_, node) = @ends(hop)
      if not reached[node] and @room(hop) > 0 {
        reached[node] = true
        pending.push(node)
      }
    }
  }
}

// A breadth-first search.
fn Network.search(self, from: Size, to: Size, may_take: fn(Hop) -> Bool) -> List<Hop>? {
  proved require from < @node_count() and to < @node_count()
  claim if result is some(hops) {
    is_walk(@edges, hops, from, to)
      and takes_no_edge_twice(hops)
      and every hop in hops { may_take(hop) and start(@edges, hop) != to }
  }

  claim if result is some(hops) {
    every j in 0..hops.size {
      every i in 0..=j { start(@edges, hops[i]) != end(@edges, hops[j]) }
    }
  }

  // If there's no way, then some line between the two nodes has no hop out.
  claim if result is none {
    any inside: List<Bool> {
      separates(inside, from, to) and is_closed(@edges, inside, may_take)
    }
  }

  if from == to { return [] }
  var arrivals = List<Hop?>.filled(@hops_from.size, none), queue: List<Size> = [from], next = 0
  spec var places = arrivals.map(_ => 0)
  while next < queue.size and arrivals[to] is none {
    invariant 0 <= next <= queue.size and arrivals.size == @hops_from.size
    invariant is_queued(arrivals, from, queue, places)
    invariant is_tree(@edges, arrivals, from, places, may_take)
    invariant every done in 0..next {
      is_explored(@edges, @hops_from[queue[done]], arrivals, from, may_take)
    }

    invariant queue.size + arrivals.count(hop => hop is none) == arrivals.size + 1
    decreases arrivals.size + 1 - next

    current = queue[next]
    for at, hop in @hops_from[current] {
      invariant next < queue.size and arrivals.size == @hops_from.size
      invariant is_queued(arrivals, from, queue, places)
      invariant is_tree(@edges, arrivals, from, places, may_take)
      invariant every done in 0..next {
        is_explored(@edges, @hops_from[queue[done]], arrivals, from, may_take)
      }

      invariant queue[next] == current
        and is_explored(@edges, @hops_from[current][..at], arrivals, from, may_take)
      invariant queue.size + arrivals.count(hop => hop is none) == arrivals.size + 1

      (_, node) = @ends(hop)
      if node != from and arrivals[node] is none and may_take(hop) {
        spec places = places.with_item_at(node, queue.size)
        arrivals[node] = hop
        queue.push(node)
      }
    }

    next += 1
  }

  if arrivals[to] is none {
    spec inside = range_list(0, arrivals.size).map(node => is_seen(arrivals, from, node))
    prove every node in 0..arrivals.size {
      if is_seen(arrivals, from, node) {
        is_explored(@edges, @hops_from[node], arrivals, from, may_take)
      }
    }

    prove separates(inside, from, to) and is_closed(@edges, inside, may_take)
    return none
  }

  var hops = List<Hop>(), node = to
  while node != from {
    invariant node < arrivals.size and is_seen(arrivals, from, node)
    invariant is_walk(@edges, hops.reversed(), node, to) and takes_no_edge_twice(hops)
    invariant every hop in hops {
      hop.edge < @edges.size
        and may_take(hop)
        and places[@edges[hop.edge].from] >= places[node]
        and places[@edges[hop.edge].to] >= places[node]
        and places[start(@edges, hop)] < places[to]
    }

    invariant places[node] <= places[to]
    invariant every i in 0..hops.size {
      every j in 0..=i { start(@edges, hops[i]) != end(@edges, hops[j]) }
    }

    decreases places[node]

    hop = try arrivals[node]
    hops.push(hop)
    node = @ends(hop).0
  }

  hops.reversed()
}

fn Network.ends(self, hop: Hop) -> (Size, Size) {
  edge = @edges[hop.edge]
  if hop.is_forward { (edge.from, edge.to) } else { (edge.to, edge.from) }
}

// Moves flow onto a path until each of its edges carries `wanted`. Flow only moves around cycles,
// so the total stays the same. If that can't be done, this returns the edge that fell furthest
// short, and the path still carries as much as it did, up to `wanted`.
pub fn Network.steer(edit self, path: [Size], wanted: Int) -> Size? {
  proved require is_flow(@edges) and wanted >= 0 and every index in path { index < @edges.size }
  claim @node_count() == (old self).node_count() and has_same_capacities(@edges, old @edges)
  claim is_flow(@edges) and total(@edges) == total(old @edges)
  claim if wanted > 0 and has_water(old @edges, path) { has_water(@edges, path) }
  claim never panics
  claim terminates

  spec had_water = wanted > 0 and has_water(@edges, path)
  for at, index in path {
    invariant @hops_from == old @hops_from and is_rerouted(@edges, old @edges, path)
    invariant every other, edge in @edges { edge.flow == (old @edges)[other].flow }
    invariant if had_water { keeps_water(@edges, path[..at]) }

    @edges[index].reserved = min(@edges[index].flow, wanted)
  }

  var amount = wanted, tightest: Size? = none
  for index in path {
    invariant @node_count() == (old self).node_count() and is_rerouted(@edges, old @edges, path)
    invariant amount >= 0 and if had_water { amount > 0 and keeps_water(@edges, path) }

    Edge { from, to, capacity, flow, .. } = @edges[index]
    @edges[index].reserved = flow
    prove is_rerouted(@edges, old @edges, path)
    moved = @push(to, from, min(amount, capacity) - flow)
    prove @edges[index].flow == flow
    @edges[index].flow += moved
    if flow + moved < amount { (amount, tightest) = (flow + moved, index) }
    @edges[index].reserved = amount
  }

  spec steered = @edges
  for at, index in path {
    invariant @node_count() == (old self).node_count() and is_rerouted(@edges, old @edges, path)
    invariant every other, edge in @edges { edge.flow == steered[other].flow }
    invariant every done in path[..at] { @edges[done].reserved == 0 }

    @edges[index].reserved = 0
  }

  tightest
}

// The most that can be withdrawn from a path, up to `wanted`.
pub fn Network.carried(self, path: [Size], wanted: Int) -> Int {
  proved require every index in path { index < @edges.size }
  claim result <= wanted and every index in path { result <= @edges[index].flow }
  claim result == wanted or any index in path { result == @edges[index].flow }
  claim never panics

  var amount = wanted
  for index in path { amount = min(amount, @edges[index].flow) }
  amount
}

// Takes some flow off a path from the source to the sink, along with the capacity that it used. The
// flow that's left is still the most that the network can carry.
pub fn Network.withdraw(edit self, path: [Size], amount: Int) {
  proved require is_flow(@edges) and is_path(@edges, path, source, sink)
  proved require every index in path { 0 <= amount <= @edges[index].flow }
  claim @node_count() == (old self).node_count() and is_withdrawn(@edges, old @edges, path, amount)
  claim is_flow(@edges) and total(@edges) == total(old @edges) - amount
  claim never panics

  for at, index in path {
    invariant @hops_from == old @hops_from and is_within_bounds(@edges)
    invariant is_withdrawn(@edges, old @edges, path[..at], amount)
    invariant every later in at..path.size { @edges[path[later]] == (old @edges)[path[later]] }
    invariant every inside: List<Bool> {
      outflow(@edges, inside)
        == outflow(old @edges, inside) - moved_along(old @edges, path, at, inside, amount)
    }

    @edges[index].capacity -= amount
    @edges[index].flow -= amount
  }
}

// Adds some flow to a path from the source to the sink, along with the capacity that it needs.
pub fn Network.deposit(edit self, path: [Size], amount: Int) {
  proved require is_flow(@edges) and is_chain(@edges, path, source, sink) and amount >= 0
  proved require every index, edge in @edges {
    edge.capacity + route_load(path, amount, index) <= Int.max_value()
  }

  claim @node_count() == (old self).node_count() and is_withdrawn(old @edges, @edges, path, amount)
  claim is_flow(@edges) and total(@edges) == total(old @edges) + amount
  claim never panics

  for at, index in path {
    invariant @hops_from == old @hops_from and is_within_bounds(@edges)
    invariant is_withdrawn(old @edges, @edges, path[..at], amount)
    invariant every inside: List<Bool> {
      outflow(@edges, inside)
        == outflow(old @edges, inside) + moved_along(old @edges, path, at, inside, amount)
    }

    prove route_load(path[..at], amount, index) + amount <= route_load(path, amount, index)
    @edges[index].capacity += amount
    @edges[index].flow += amount
  }
}

// Takes away some of the capacity that an edge isn't using.
pub fn Network.narrow(edit self, index: Size, amount: Int) {
  proved require is_flow(@edges) and index < @edges.size
  proved require 0 <= amount <= @edges[index].capacity - @edges[index].flow
  claim is_flow(@edges) and total(@edges) == total(old @edges)
  claim never panics

  @edges[index].capacity -= amount
}

// Takes away all the flow, and gives each edge a new capacity.
pub fn Network.drain(edit self, capacity: fn(Size) -> Int) {
  proved require is_flow(@edges) and every index in 0..@edges.size { capacity(index) >= 0 }
  claim @node_count() == (old self).node_count() and has_same_ends(@edges, old @edges)
  claim is_flow(@edges) and total(@edges) == 0
  claim every index, edge in @edges { edge.capacity == capacity(index) }

  for index, edit edge in @edges { (edge.capacity, edge.flow) = (capacity(index), 0) }
  prove every inside: List<Bool> { outflow(@edges, inside) == 0 }
}

// Lowers the capacity of each of these edges in turn, as far as it can go with the same total.
// Returns whether any fell. It's quickest if they're in the order that the flow takes them.
pub fn Network.tighten(edit self, indexes: [Size]) -> Bool {
  proved require is_flow(@edges)
    and total(@edges) >= 0
    and every index in indexes { index < @edges.size }
  claim @node_count() == (old self).node_count() and is_flow(@edges)
  claim is_narrowed(@edges, old @edges, indexes, result)
  claim every index in indexes { is_tight(@edges, index) }
  claim never panics
  claim terminates

  var reached = List.filled(@hops_from.size, false), has_fallen = false
  for at, index in indexes {
    // Capacities only fall, so an edge that's been made tight stays tight.
    invariant @node_count() == (old self).node_count() == reached.size and is_flow(@edges)
    invariant is_narrowed(@edges, old @edges, indexes, has_fallen) and is_full(@edges, reached)
    invariant every done in indexes[..at] { is_tight(@edges, done) }

    // No flow can get out of what's been reached, so most edges need no search of their own.
    @reach(@edges[index].from, edit reached)
    if not reached[@edges[index].to] {
      proof full_line_holds_edge(@edges, reached, index)
      continue
    }

    spec before = @edges
    if @relieve(index) { has_fallen = true }
    prove every done in indexes[..at] { is_tight(@edges, done) } by {
      stays_tight(@edges, before, done)
    }

    reached = List.filled(@hops_from.size, false)
  }

  has_fallen
}

// Sends as much as it can of an edge's flow round it, and leaves it only the capacity for the rest.
// Returns whether that's less than it had.
fn Network.relieve(edit self, index: Size) -> Bool {
  proved require is_flow(@edges) and total(@edges) >= 0 and index < @edges.size
  claim @node_count() == (old self).node_count() and is_flow(@edges)
  claim is_narrowed(@edges, old @edges, [index], result) and is_tight(@edges, index)
  claim never panics
  claim terminates

  Edge { from, to, capacity, flow, .. } = @edges[index]
  (@edges[index].capacity, @edges[index].flow) = (0, 0)
  rest = flow - @push(from, to, flow)
  spec pushed = @edges
  (@edges[index].capacity, @edges[index].flow) = (rest, rest)
  prove every inside: List<Bool> { outflow(@edges, inside) == outflow(old @edges, inside) }
  prove every inside: List<Bool> {
    if separates(inside, from, to) and is_full(pushed, inside) { is_tight(@edges, index) }
  } by {
    full_line_holds_edge(@edges, inside, index)
  }

  rest < capacity
}
