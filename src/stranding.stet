// Works out where volume is stranded, and what holds it there.
import graph
import ./audit { Tally }
import ./round { Round, Side }

// A group of zones that sold more than its buyers and its links can take, or that bought more than
// its sellers and its links can supply. The difference is exactly what's stranded there.
pub data Bottleneck {
  side: Side,
  zones: List<Size>,
  sold: Int = 0,
  bought: Int = 0,
  stranded: List<Size> = [],        // participants
  full_links: List<FullLink> = [],  // every link that leads out for sellers, or in for buyers
  opposing_links: List<Size> = [],  // the links that cross the group's edge the other way
}

// `is_decisive` says whether raising just this link's limit would deliver more.
pub data FullLink { link: Size, is_decisive: Bool }

// The tally has to be of trades that deliver as much as possible.
pub fn bottlenecks(round: Round, tally: Tally, side: Side) -> List<Bottleneck> {
  var found =
    groups(round, cut_off_zones(round, tally, side)).map(zones => Bottleneck { side, zones })
  var group_of = List<Size?>.filled(round.zones.size, none)
  for group, bottleneck in found {
    for zone in bottleneck.zones { group_of[zone] = group }
  }

  for who, one in round.participants {
    group = group_of[one.zone] else continue
    edit bottleneck = found[group]
    if one.side == :seller {
      bottleneck.sold += one.volume
    } else {
      bottleneck.bought += one.volume
    }

    if tally.stranded[who] > 0 { bottleneck.stranded.push(who) }
  }

  is_waiting = cut_off_zones(round, tally, side.opposite())
  for index, link in round.links {
    (near, far) = link.ends(side)
    if group_of[near] == group_of[far] { continue }
    if group_of[near] is some(group) {
      found[group].full_links.push(FullLink { link: index, is_decisive: is_waiting[far] })
    }

    if group_of[far] is some(group) { found[group].opposing_links.push(index) }
  }

  found
}

// Splits the flagged zones into groups that no open link joins.
fn groups(round: Round, is_flagged: [Bool]) -> List<List<Size>> {
  var joins = List<(Int, Int)>()
  for link in round.links {
    if is_flagged[link.from] and is_flagged[link.to] and link.limit != 0 {
      joins.push((link.from, link.to))
    }
  }

  components = zone_graph(round, joins).connected_components().to_lists()
  components.filter(zones => is_flagged[zones[0]]).map(zones => zones.map(zone => Size(zone)))
}

// For sellers, flags the zones that stranded water could still be moved to, along a link with room
// or by undoing a trade that comes the other way. For buyers, flags the zones that it could come
// from.
pub fn cut_off_zones(round: Round, tally: Tally, side: Side) -> List<Bool> {
  var moves = List<(Int, Int)>()
  for index, link in round.links {
    (near, far) = link.ends(side)
    if link.limit != tally.loads[index] { moves.push((near, far)) }
    if tally.loads[index] > 0 { moves.push((far, near)) }
  }

  var starts = List<Int>()
  for who, one in round.participants {
    if one.side == side and tally.stranded[who] > 0 { starts.push(one.zone) }
  }

  // allow(slow-guard): the search that follows costs more than checking its starts.
  zone_graph(round, moves).reached(starts)
}

fn zone_graph(round: Round, edges: [(Int, Int)]) -> graph.Graph {
  graph.Graph.from_edges(round.zones.size, edges)
    else panic("a link joins two of the round's zones")
}
