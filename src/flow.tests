fn Network.total(self) -> Int {
  @edges.sum(edge => if edge.from == source { edge.flow } else { 0 })
}

// Nodes 2 and 3 each supply 5, and nodes 4 and 5 each take 5. Only node 2 reaches both.
fn contested() -> Network {
  ends: [(Size, Size)] = [(0, 2), (0, 3), (2, 4), (2, 5), (3, 4), (4, 1), (5, 1)]
  Network(6, ends.map(((from, to)) => Edge { from, to, capacity: 5 }))
}

test "an earlier match is undone when it blocks another" {
  expect contested().edges.map(edge => edge.flow) == [5, 5, 0, 5, 5, 5, 5]
}

test "a withdrawal takes capacity with it" {
  var network = contested()
  path = network.path(source, sink, index => network.edges[index].flow > 0) else panic("no path")
  network.withdraw(path, 3)
  expect network.total() == 7
  expect path.map(index => network.edges[index].capacity) == [2, 2, 2]
}

test "a path only goes forward" { expect contested().path(4, 2, _ => true) is none }

test "a path that would block another can't be steered onto" {
  var network = contested()
  expect network.steer([0, 2, 5], 1) == 2
  expect network.edges == contested().edges
}
