// Whether trades spend the limits for nothing, by slow models of the rules.
import random
import ./audit
import ./round { Link, Participant, Round, Side }
import ./samples { Sketch, Small, describe, most_deliverable, round_of, sale }
import ./settlement
import ./trade { Leg, Trade }
import ./volume { Volume }

// Up to 40 participants in standard lots, on a river whose links may be tight, loose or unlimited.
fn round_of_lots(edit rng: random.Rng) -> Round {
  var sketch = Sketch { sellers: [], buyers: [], links: [] }
  for _ in 0..=rng.below(20) {
    sketch.sellers.push((rng.below(5), 1 + rng.below(4)))
    sketch.buyers.push((rng.below(5), 1 + rng.below(4)))
  }

  for _ in 0..4 + rng.below(12) {
    limit: Small? = if rng.below(4) == 0 { none } else { Small(rng.below(13)) }
    sketch.links.push((rng.below(5), rng.below(5), limit))
  }

  sketch.round()
}

fn stops(round: Round, trade: Trade, leg: Leg) -> List<Size> {
  leg.route.map(link => round.links[link].from) + [round.participants[trade.buyer].zone]
}

// Each two zones that a trade's water goes between, in that order, if it has one route.
fn passages(round: Round, trade: Trade) -> List<(Size, Size)> {
  [leg] = trade.legs else return []
  zones = stops(round, trade, leg)
  var found = List<(Size, Size)>()
  for at, from in zones {
    for to in zones[at + 1..] { found.push((from, to)) }
  }

  found
}

// A slow model of whether two equal trades go between the same two zones in opposite directions.
fn has_crossing(round: Round, trades: [Trade]) -> Bool {
  var seen = Set<(Int, Size, Size)>()
  for trade in trades {
    for (from, to) in passages(round, trade) {
      if seen.has((trade.volume, to, from)) { return true }
      seen.add((trade.volume, from, to))
    }
  }

  false
}

// What some trades use of each link, where it has a limit.
fn use_of_limits(round: Round, trades: [Trade]) -> List<Int> {
  var used = List.filled(round.links.size, 0)
  for leg in trades.flat_map(trade => trade.legs) {
    for link in leg.route {
      if round.links[link].limit is not none { used[link] += leg.volume }
    }
  }

  used
}

// A slow model of whether a trade could be delivered with a unit less of one of its limited links,
// and no more of the others.
fn has_detour(round: Round, trade: Trade) -> Bool {
  parties = [trade.seller, trade.buyer]
  participants = parties.map(who => Participant { ..round.participants[who], volume: trade.volume })
  used = use_of_limits(round, [trade])
  for spared, amount in used {
    if amount == 0 { continue }
    var alone = Round { ..round, participants }
    for index, edit link in alone.links {
      link.limit = link.limit.map(_ => Volume(used[index] - if index == spared { 1 } else { 0 }))
    }

    if most_deliverable(alone) == trade.volume { return true }
  }

  false
}

test "no round has equal trades that pass each other, or a trade with a detour" {
  var rng = random.new(each(0..150)), round = round_of_lots(edit rng)
  if each(false, true) { round.step = 1 }
  trades = settlement.settle(round).trades
  expect not has_crossing(round, trades)
  expect not trades.any(trade => has_detour(round, trade))
}

fn spared(round: Round, trades: [Trade]) -> Text { describe(round, spare_limits(round, trades)) }

const two_pairs = "Ann,A,sold,5 Bo,B,bought,5 Cy,B,sold,5 Di,A,bought,5"

test "trades are uncrossed on unlimited links too, and if one goes a longer way" {
  direct = round_of(two_pairs, "A,B,unlimited B,A,unlimited")
  expect spared(direct, [sale(0, 1, 5, [0]), sale(2, 3, 5, [1])]) == "Ann>Di:5 Cy>Bo:5"
  ring = round_of(two_pairs, "A,B,5 B,C,5 C,A,5")
  expect spared(ring, [sale(0, 1, 5, [0]), sale(2, 3, 5, [1, 2])]) == "Ann>Di:5 Cy>Bo:5"
}

test "trades that a swap brings together are filed as one, and uncrossed again" {
  results = "Ann,A,sold,5 Bo,B,bought,3 Cy,B,sold,3 Di,C,bought,5 Ed,C,sold,5 Fay,A,bought,5"
  round = round_of(results, "A,B,9 A,C,9 B,A,9 C,A,9")
  trades = [sale(0, 1, 3, [0]), sale(0, 3, 2, [1]), sale(2, 3, 3, [2, 1]), sale(4, 5, 5, [3])]
  expect spared(round, trades) == "Ann>Fay:5 Cy>Bo:3 Ed>Di:5"
}

// The links of a route that wanders from a zone, and stops before it would come back to one.
fn wander(round: Round, from: Size, edit rng: random.Rng) -> List<Size> {
  var zones: List<Size> = [from], route = List<Size>()
  while rng.below(6) > 0 {
    ways = List<Size>.filled_by(round.links.size, link => link).filter(link => {
      round.links[link].from == zones.last() and not zones.has(round.links[link].to)
    })

    link = rng.choice(ways) else break
    route.push(link)
    zones.push(round.links[link].to)
  }

  route
}

// A round, and a pairing for it that's far more wasteful than any that the program would find. Each
// of eight zones has one seller and one buyer, so a swap often gives a pair two trades.
fn tangle(edit rng: random.Rng) -> (Round, List<Trade>) {
  var round = Round { zones: List.filled(8, ""), participants: [], links: [] }
  unlimited_in_ten = rng.below(6)
  for zone in 0..8 {
    for side in Side.all {
      round.participants.push(Participant { name: "", zone, side, volume: 999 })
    }

    for to in 0..8 {
      if to == zone or rng.below(3) > 0 { continue }
      limit: Volume? = if rng.below(10) < unlimited_in_ten { none } else { 999 }
      round.links.push(Link { from: zone, to, limit })
    }
  }

  var trades = List<Trade>()
  for _ in 0..rng.below(40) {
    from = rng.below(8)
    route = wander(round, from, edit rng)
    to = route.last().map(link => round.links[link].to) else from
    trades.push(Trade(2 * from, 2 * to + 1, [Leg { volume: 1 + rng.below(2), route }]))
  }

  (round, trade.combine(trades))
}

test "any pairing loses all its waste, and nothing else" (seed: Int) {
  var rng = random.new(seed)
  (round, tangled) = tangle(edit rng)
  trades = spare_limits(round, tangled)
  expect not has_crossing(round, trades)
  expect not trades.any(trade => has_detour(round, trade))

  expect audit.tally(round, trades).stranded == audit.tally(round, tangled).stranded
  expect trades.size <= tangled.size and trade.combine(trades) == trades
  before = use_of_limits(round, tangled)
  for link, used in use_of_limits(round, trades) { expect used <= before[link] }
  for trade in trades {
    for leg in trade.legs {
      expect leg.volume > 0 and Set.of(stops(round, trade, leg)).size == leg.route.size + 1
    }
  }
}

test "a pairing with no waste is left as it is" (seed: Int) {
  var rng = random.new(seed)
  (round, tangled) = tangle(edit rng)
  trades = tangled.filter(trade => not has_detour(round, trade))
  expect has_crossing(round, trades) or spare_limits(round, trades) == trades
}
