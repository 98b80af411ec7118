// A slow model of the fewest trades that can deliver the most. It tries every set of pairs, every
// whole volume for each, and every way to share that between routes. It only suits tiny rounds.
import ./round { Round }
import ./samples { most_deliverable }

data Pair { seller: Size, buyer: Size, routes: List<List<Size>> }

// What each participant has left, and each link.
data Room { left: List<Int>, spare: List<Int> }

pub fn fewest_trades(round: Round) -> Int {
  var pairs = List<Pair>()
  for seller, one in round.participants {
    for buyer, other in round.participants {
      if one.side != :seller or other.side != :buyer { continue }
      routes = routes_between(round, [one.zone], other.zone)
      if not routes.is_empty() { pairs.push(Pair { seller, buyer, routes }) }
    }
  }

  var room = Room {
    left: round.participants.map(one => Int(one.volume)),
    spare: round.links.map(link => Int(link.limit else 1_000_000)),
  }

  most = most_deliverable(round)
  var count = 0
  while not can_deliver(edit room, pairs, count, most) { count += 1 }
  count
}

// Every route that goes on from the last of `visited`, and visits no zone twice.
fn routes_between(round: Round, visited: [Size], to: Size) -> List<List<Size>> {
  here = visited[visited.size - 1]
  if here == to { return [[]] }
  var routes = List<List<Size>>()
  for index, link in round.links {
    if link.from != here or visited.has(link.to) { continue }
    for rest in routes_between(round, visited + [link.to], to) { routes.push([Size(index)] + rest) }
  }

  routes
}

// Whether `count` of these pairs can deliver `wanted`.
fn can_deliver(edit room: Room, pairs: [Pair], count: Int, wanted: Int) -> Bool {
  if wanted <= 0 { return true }

  // Even if nothing else competed, the largest trades wouldn't be enough.
  sizes = pairs.map(pair => min(room.left[pair.seller], room.left[pair.buyer]))
  if sizes.sorted().last_items(count).sum() < wanted { return false }

  (sizes[0] > 0 and can_file_first(edit room, pairs, 0, count, wanted))
    or can_deliver(edit room, pairs[1..], count, wanted)
}

// The same, if the first pair is filed, and sends at least a unit on its routes from `first` on.
fn can_file_first(edit room: Room, pairs: [Pair], first: Size, count: Int, wanted: Int) -> Bool {
  pair = pairs[0]
  if room.left[pair.seller] == 0 or room.left[pair.buyer] == 0 { return false }
  for at in first..pair.routes.size {
    if pair.routes[at].any(link => room.spare[link] == 0) { continue }
    room.send(pair, at, 1)
    is_found = can_file_first(edit room, pairs, at, count, wanted - 1)
      or can_deliver(edit room, pairs[1..], count - 1, wanted - 1)
    room.send(pair, at, -1)
    if is_found { return true }
  }

  false
}

fn Room.send(edit self, pair: Pair, route: Size, volume: Int) {
  @left[pair.seller] -= volume
  @left[pair.buyer] -= volume
  for link in pair.routes[route] { @spare[link] -= volume }
}
