import ./fewest { fewest_trades }
import ./pairing
import ./round { Side }
import ./samples { Sketch, Small, Zone, describe, round_of }

// The number of trades in the first pairing, and then the trades that it's reduced to.
fn reduced(results: Str, limits: Str = "") -> (Size, Text) {
  round = round_of(results, limits)
  first = pairing.first_pairing(round)
  (first.size, describe(round, reduce(round, first)))
}

test "equal volumes are paired with each other" {
  expect reduced("Ann,A,sold,10 Bo,A,sold,7 Cy,A,bought,7 Di,A,bought,10")
    == (3, "Ann>Di:10 Bo>Cy:7")
}

test "equal volumes are paired across zones, but only within the limits" {
  results = "Ann,A,sold,10 Bo,B,sold,7 Cy,A,bought,7 Di,B,bought,10"
  expect reduced(results, "A,B,10 B,A,7") == (3, "Ann>Di:10 Bo>Cy:7")
  expect reduced(results, each("A,B,9 B,A,7", "A,B,10 B,A,6")) == (3, "Ann>Cy:7 Ann>Di:3 Bo>Di:7")
}

test "equal volumes aren't paired if that would strand someone" {
  expect reduced("Ann,A,sold,5 Bo,B,sold,3 Cy,C,bought,5 Di,D,bought,3", "A,C,9 A,D,9 B,C,9")
    == (3, "Ann>Cy:2 Ann>Di:3 Bo>Cy:3")
}

test "two volumes that add up to a third are paired with it" {
  results = "Ann,A,sold,10 Bo,A,sold,11 Cy,A,bought,8 Di,A,bought,6 Ed,A,bought,4 Fay,A,bought,3"
  expect reduced(results) == (5, "Ann>Di:6 Ann>Ed:4 Bo>Cy:8 Bo>Fay:3")
}

test "a scarce link goes to a pair who can fill it in one trade" {
  results = "Ann,A,sold,2 Bo,A,sold,2 Cy,A,sold,9 Di,B,bought,3 Ed,B,bought,10"
  expect reduced(results, "A,B,8") == (4, "Cy>Ed:8")
}

test "each pair is filed once, and the volume is kept" (sketch: Sketch) {
  round = sketch.round()
  first = pairing.first_pairing(round)
  trades = reduce(round, first)
  expect Set.of(trades.map(trade => (trade.seller, trade.buyer))).size == trades.size
  expect trades.sum(trade => trade.volume) == first.sum(trade => trade.volume)
}

test "a saving that needs three volumes to add up is found" {
  results = "Ann,A,sold,23 Bo,A,sold,25 Cy,A,bought,1 Di,A,bought,16 Ed,A,bought,12 Fay,A,bought,6"
  expect reduced("{results} Gus,A,bought,3 Hal,A,bought,10").1.count(">") == 6
}

test "a small exact match is passed over if it would waste a scarce link" {
  results = "Ann,A,sold,2 Bo,A,sold,11 Cy,B,bought,2 Di,B,bought,11"
  expect reduced(results, "A,B,8") == (2, "Bo>Di:8")
}

test "a crowd of small exact matches doesn't take a scarce link from one large pair" {
  crowd = List.filled_by(100, at => "S{at},A,sold,1 B{at},B,bought,1").join(" ")
  results = "{crowd} Xia,A,sold,101 Yan,A,sold,1 Zoe,B,bought,102"
  expect reduced(results, "A,B,100") == (100, "Xia>Zoe:100")
}

// With no limits, a group whose sales equal its purchases needs one trade fewer than it has
// members. So the fewest trades come from the most groups, and this tries every way to make them.
fn most_groups(signed_volumes: [Int]) -> Int {
  var most = List.filled(1 << signed_volumes.size, 0)
  for subset in 1..most.size {
    var sum = 0
    for at, volume in signed_volumes {
      if ((subset >> at) & 1) == 0 { continue }
      sum += volume
      most[subset] = max(most[subset], most[subset ^ (1 << at)])
    }

    if sum == 0 { most[subset] += 1 }
  }

  most[most.size - 1]
}

test "small rounds in one zone get the fewest trades possible" {
  var rng = random.new(7)
  for _ in 0..200 {
    var volumes = List.filled_by(7, at => (1 + rng.below(20)) * if at < 4 { 1 } else { -1 })
    if volumes.sum() != 0 { volumes.push(-volumes.sum()) }
    rows = List.filled_by(volumes.size, at => {
      "P{at},A,{if volumes[at] > 0 { "sold" } else { "bought" }},{volumes[at].abs()}"
    })

    expect reduced(rows.join(" ")).1.count(">") == volumes.size - most_groups(volumes)
  }
}

test "one pair fills all of a braided river's channels" {
  channels = List.filled_by(8, at => "A,C{at},1 C{at},B,1").join(" ")
  results = "Ann,A,sold,9 Bo,A,sold,10 Cy,A,sold,9 Di,B,bought,14 Ed,B,bought,14"
  expect reduced(results, channels).1.count(">") == 1
}

// The model counts in whole units, and a sketch's are millionths.
fn fewest(
  sellers: List<(Zone, Small)>,
  buyers: List<(Zone, Small)>,
  links: List<(Zone, Zone, Small?)>,
) -> Int {
  fewest_trades(Sketch { sellers, buyers, links }.round())
}

test "the model of the fewest trades heeds limits, directions and detours" {
  sellers: List<(Zone, Small)> = [(0, 10), (1, 7)]
  buyers: List<(Zone, Small)> = [(0, 7), (1, 10)]
  expect fewest(sellers, buyers, [(0, 1, 10), (1, 0, 7)]) == 2
  expect fewest(sellers, buyers, [(0, 1, 9), (1, 0, 7)]) == 3
  expect fewest(sellers, buyers, [(0, 1, 10)]) == 3
  expect fewest(sellers, buyers, [(0, 1, 9), (1, 0, 7), (0, 2, 1), (2, 1, none)]) == 2
  expect fewest(sellers, buyers, []) == 2
  expect fewest([(0, 5)], [(1, 5)], []) == 0
}

// Up to seven participants in two to four zones, whose limits are mostly tight.
fn small_river(edit rng: random.Rng) -> Round {
  zone_count = 2 + rng.below(3)
  var sketch = Sketch { sellers: [], buyers: [], links: [] }
  for _ in 0..3 {
    sketch.sellers.push((rng.below(zone_count), 1 + rng.below(8)))
    sketch.buyers.push((rng.below(zone_count), 1 + rng.below(8)))
  }

  for from in 0..zone_count {
    for to in 0..zone_count {
      match rng.below(8) {
        0 => sketch.links.push((from, to, none))
        1..=5 => sketch.links.push((from, to, Small(rng.below(7))))
        else => {}
      }
    }
  }

  sketch.round()
}

test "small rounds across zones nearly always get the fewest trades possible" {
  set_time_limit(120s)
  var rng = random.new(11), misses = List<(Int, Int)>()
  for index in 0..1000 {
    round = small_river(edit rng)
    extra = reduce(round, pairing.first_pairing(round)).size - fewest_trades(round)
    if extra != 0 { misses.push((index, extra)) }
  }

  // The search's effort is bounded, and in one round it files four trades where three would do.
  expect misses == [(772, 1)]
}

// A round that's built around a known pairing, which has `trade_count` trades.
type Planted {
  results: List<Text> = [],
  limits: List<Text> = [],
  excess: Int = 0,
  trade_count: Int = 0,
}

fn Planted.add(edit self, zone: Str, side: Side, volume: Int) {
  @results.push("P{@results.size},{zone},{side.verb},{volume}")
  @excess += if side == :seller { volume } else { -volume }
}

// The valley's limit is filled by a few large trades. A crowd of small lots is left stranded by
// them, and some neighbors trade with each other.
fn Planted.add_valley(edit self, valley: Int, edit rng: random.Rng) {
  (upper, lower) = ("Upper{valley}", "Lower{valley}")
  for _ in 0..=rng.below(200) {
    @add(upper, :seller, 1 + rng.below(40))
    @add(lower, :buyer, 1 + rng.below(40))
  }

  for _ in 0..rng.below(10) {
    (zone, volume) = (if rng.below(2) == 0 { upper } else { lower }, 1 + rng.below(300))
    for side in Side.all { @add(zone, side, volume) }
    @trade_count += 1
  }

  var limit = 0
  for _ in 0..=rng.below(8) {
    volume = 50 + rng.below(250)
    @add(upper, :seller, volume + rng.below(30))
    @add(lower, :buyer, volume + rng.below(30))
    limit += volume
    @trade_count += 1
  }

  @limits.push("{upper},Gorge{valley},unlimited Gorge{valley},{lower},{limit}")
}

test "a crowded round with full links needs no more trades than a known pairing" {
  set_time_limit(120s)
  var rng = random.new(each(0..30)), planted = Planted {}
  for valley in 0..=rng.below(4) { planted.add_valley(valley, edit rng) }
  planted.add("Walled", if planted.excess > 0 { :buyer } else { :seller }, planted.excess.abs())
  planted.limits.push("Walled,Upper0,0")

  trade_count = reduced(planted.results.join(" "), planted.limits.join(" ")).1.count(">")
  expect trade_count <= planted.trade_count
}
