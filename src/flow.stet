// A flow from a source to a sink, along one-way edges that each have a capacity.

pub const source = 0
pub const sink = 1

// `reserved` is the part of the flow that mustn't be undone. It's 0 except during `steer`.
pub data Edge { from: Size, to: Size, capacity: Int, flow: Int = 0, reserved: Int = 0 }

// One step of a search. It goes along an edge, or back up it to undo some of its flow.
data Step { edge: Size, is_forward: Bool }

pub type Network {
  pub readonly edges: List<Edge>,
  steps_from: List<List<Step>>,  // by node
}

// Returns a network that carries as much as it can.
pub fn Network.new(node_count: Size, take edges: List<Edge>) -> Network {
  var steps_from = List.filled(node_count, List<Step>())
  for index, edge in edges {
    steps_from[edge.from].push(Step { edge: index, is_forward: true })
    steps_from[edge.to].push(Step { edge: index, is_forward: false })
  }

  var network = Network { edges, steps_from }
  _ = network.push(source, sink, Int.max_value())
  network
}

// Sends up to `wanted` more between two nodes, and returns how much it sent. Where earlier flow is
// in the way, a backward step undoes it and the rest of the path finds it another outlet.
fn Network.push(edit self, from: Size, to: Size, wanted: Int) -> Int {
  var sent = 0
  while sent < wanted {
    steps = @search(from, to, step => @room(step) > 0) else break
    var amount = wanted - sent
    for step in steps { amount = min(amount, @room(step)) }
    for step in steps {
      @edges[step.edge].flow += if step.is_forward { amount } else { -amount }
    }

    sent += amount
  }

  sent
}

fn Network.room(self, step: Step) -> Int {
  edge = @edges[step.edge]
  if step.is_forward { edge.capacity - edge.flow } else { edge.flow - edge.reserved }
}

// Returns the edges of a shortest path that only takes the edges whose numbers pass `may_use`.
pub fn Network.path(self, from: Size, to: Size, may_use: fn(Size) -> Bool) -> List<Size>? {
  steps = try @search(from, to, step => step.is_forward and may_use(step.edge))
  steps.map(step => step.edge)
}

// A breadth-first search.
fn Network.search(self, from: Size, to: Size, may_take: fn(Step) -> Bool) -> List<Step>? {
  if from == to { return [] }
  var arrivals = List<Step?>.filled(@steps_from.size, none), queue: List<Size> = [from], next = 0
  while next < queue.size and arrivals[to] is none {
    for step in @steps_from[queue[next]] {
      (_, node) = @ends(step)
      if node != from and arrivals[node] is none and may_take(step) {
        arrivals[node] = step
        queue.push(node)
      }
    }

    next += 1
  }

  var steps = List<Step>(), node = to
  while node != from {
    step = try arrivals[node]
    steps.push(step)
    node = @ends(step).0
  }

  steps.reversed()
}

fn Network.ends(self, step: Step) -> (Size, Size) {
  edge = @edges[step.edge]
  if step.is_forward { (edge.from, edge.to) } else { (edge.to, edge.from) }
}

// Moves flow onto a path until each of its edges carries `wanted`. Flow only moves around cycles,
// so the total stays the same. If that can't be done, this returns the edge that fell furthest
// short, and the path still carries as much as it did, up to `wanted`.
pub fn Network.steer(edit self, path: [Size], wanted: Int) -> Size? {
  for index in path { @edges[index].reserved = min(@edges[index].flow, wanted) }

  var amount = wanted, tightest: Size? = none
  for index in path {
    Edge { from, to, capacity, flow, .. } = @edges[index]
    @edges[index].reserved = flow
    moved = @push(to, from, min(amount, capacity) - flow)
    @edges[index].flow += moved
    if flow + moved < amount { (amount, tightest) = (flow + moved, index) }
    @edges[index].reserved = amount
  }

  for index in path { @edges[index].reserved = 0 }
  tightest
}

// The most that can be withdrawn from a path, up to `wanted`.
pub fn Network.carried(self, path: [Size], wanted: Int) -> Int {
  var amount = wanted
  for index in path { amount = min(amount, @edges[index].flow) }
  amount
}

// Takes some flow off a path from the source to the sink, along with the capacity that it used. The
// flow that's left is still the most that the network can carry.
pub fn Network.withdraw(edit self, path: [Size], amount: Int) {
  require @carried(path, amount) == amount

  for index in path {
    @edges[index].capacity -= amount
    @edges[index].flow -= amount
  }
}

// Undoes a withdrawal.
pub fn Network.restore(edit self, path: [Size], amount: Int) {
  for index in path {
    @edges[index].capacity += amount
    @edges[index].flow += amount
  }
}

// Takes away some of the capacity that an edge isn't using.
pub fn Network.narrow(edit self, index: Size, amount: Int) {
  require @edges[index].flow + amount <= @edges[index].capacity

  @edges[index].capacity -= amount
}
