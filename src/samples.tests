// Rounds, trades and slow models for the other tests to use.
import ./input
import ./round { Link, Participant, Priority, Round, Side }
import ./trade { Leg, Trade }
import ./volume

pub const results_header = "participant,zone,side,volume\n"
pub const priority_header = "participant,zone,side,volume,priority\n"
pub const limits_header = "from,to,limit\n"

// The rows of the two files, without their headers, and with spaces between them.
pub fn round_of(results: Str, limits: Str = "") -> Round {
  input.parse(
    results_header + results.replace(" ", "\n"),
    limits_header + limits.replace(" ", "\n"),
  ) catch e {
    panic("{e.message}")
  }
}

// A trade of some whole units, by one route.
pub fn sale(seller: Size, buyer: Size, units: Size, route: [Size]) -> Trade {
  Trade(seller, buyer, [Leg { volume: units * volume.unit, route }])
}

// Describes trades, as in "Ann>Bo:5 Ann>Cy:2".
pub fn describe(round: Round, trades: [Trade]) -> Text {
  trades
    .map(trade => {
      (seller, buyer) = (round.participants[trade.seller], round.participants[trade.buyer])
      "{seller.name}>{buyer.name}:{volume.show(trade.volume)}"
    })
    .join(" ")
}

// There are few zones and volumes, so that ties and full links are common.
const zone_count = 5
pub type Zone = Int where 0 <= it < zone_count
pub type Small = Int where 0 <= it <= 12

pub data Sketch {
  sellers: List<(Zone, Small)>,
  buyers: List<(Zone, Small)>,
  links: List<(Zone, Zone, Small?)>,
}

// Returns a round that can be settled. One more participant balances the pool.
pub fn Sketch.round(self) -> Round {
  var results = @sellers.map(((zone, volume)) => Participant {
    name: "",
    zone,
    side: :seller,
    volume,
  }) + @buyers.map(((zone, volume)) => Participant { name: "", zone, side: :buyer, volume })

  excess = @sellers.sum(one => one.1) - @buyers.sum(one => one.1)
  results.push(Participant {
    name: "",
    zone: 0,
    side: if excess > 0 { :buyer } else { :seller },
    volume: excess.abs(),
  })

  for index, edit one in results { one.name = "P{index}" }

  var links = List<Link>()
  for (from, to, limit) in @links {
    if from != to and not links.any(link => link.from == from and link.to == to) {
      links.push(Link { from, to, limit: limit.map(small => small) })
    }
  }

  Round { zones: List.filled_by(zone_count, zone => "Z{zone}"), participants: results, links }
}

// The same, with a closed link for each zone that has no other, so that the program accepts it.
pub fn Sketch.accepted_round(self) -> Round {
  var round = @round()
  for zone in 0..zone_count {
    if not round.links.any(link => link.from == zone or link.to == zone) {
      round.links.push(Link { from: zone, to: (zone + 1) % zone_count, limit: 0 })
    }
  }

  round
}

// There are few priorities, so that they're often shared.
pub type Early = Int where 1 <= it <= 3

// The same, with these priorities dealt out in turn.
pub fn Sketch.ranked_round(self, priorities: [Early?]) -> Round {
  var round = @round()
  if priorities.is_empty() { return round }
  for who, edit one in round.participants {
    one.priority = priorities[who % priorities.size].map(early => Priority(early))
  }

  round
}

// A slow model of everyone's shares, in a round whose step is 1. It follows the published rule, a
// step at a time.
pub fn model_shares(round: Round) -> List<Int> {
  var shares = List.filled(round.participants.size, 0)
  for side in Side.all {
    var handed = copy round
    for edit one in handed.participants {
      if one.side == side { one.volume = 0 }
    }

    while next_taker(round, side, handed) is some(who) {
      handed.participants[who].volume += 1
      shares[who] += 1
    }
  }

  shares
}

fn next_taker(round: Round, side: Side, handed: Round) -> Int? {
  var short = List<(Int, F64, Int, Int)>()
  for who, one in round.participants {
    so_far = handed.participants[who].volume
    if one.side == side and so_far < one.volume {
      // These are small enough to compare exactly.
      fraction = (F64(so_far) + 0.5) / F64(one.volume)
      short.push((one.priority else Int.max_value(), fraction, -one.volume, who))
    }
  }

  // The river treats everyone in a zone alike, so each zone is only tried once.
  var tried = Set<Int>()
  for (_, _, _, who) in short.sorted_by(key => key) {
    zone = round.participants[who].zone
    if tried.has(zone) { continue }
    tried.add(zone)
    var more = merged_by_zone(handed)
    more.participants.push(Participant { name: "", zone, side, volume: 1 })
    if most_deliverable(more) == more.total(side) { return who }
  }

  none
}

fn merged_by_zone(round: Round) -> Round {
  var participants = List<Participant>()
  for side in Side.all {
    for zone, volume in round.zone_totals(side) {
      participants.push(Participant { name: "", zone, side, volume })
    }
  }

  Round { zones: round.zones, participants, links: round.links }
}

// A slow model of the most that can be delivered. It moves one unit at a time between participants,
// by a depth-first search of a matrix of spare capacities.
pub fn most_deliverable(round: Round) -> Int {
  first_zone = 2 + round.participants.size
  size = first_zone + round.zones.size
  var spare = List.filled(size, List.filled(size, 0))
  for index, one in round.participants {
    (own, zone) = (2 + index, first_zone + one.zone)
    steps = if one.side == :seller { [(0, own), (own, zone)] } else { [(zone, own), (own, 1)] }
    for (from, to) in steps { spare[from][to] = one.volume }
  }

  for link in round.links {
    spare[first_zone + link.from][first_zone + link.to] = link.limit else 1_000_000
  }

  var total = 0
  loop {
    var seen = List.filled(size, false)
    if not move_one(edit spare, edit seen, 0) { return total }
    total += 1
  }
}

fn move_one(edit spare: List<List<Int>>, edit seen: List<Bool>, from: Int) -> Bool {
  if from == 1 { return true }
  seen[from] = true
  for to in 0..seen.size {
    if not seen[to] and spare[from][to] > 0 and move_one(edit spare, edit seen, to) {
      spare[from][to] -= 1
      spare[to][from] += 1
      return true
    }
  }

  false
}
