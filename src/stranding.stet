// Works out where volume is stranded, and what holds it there.
import graph
import ./audit { Tally }
import ./round { Round, Side }

// For sellers, flags the zones that stranded water could still be moved to, along a link with room
// or by undoing a trade that comes the other way. For buyers, flags the zones that it could come
// from.
pub fn cut_off_zones(round: Round, tally: Tally, side: Side) -> List<Bool> {
  var moves = List<(Int, Int)>()
  for index, link in round.links {
    (near, far) = link.ends(side)
    if link.limit != tally.loads[index] { moves.push((near, far)) }
    if tally.loads[index] > 0 { moves.push((far, near)) }
  }

  var starts = List<Int>()
  for who, one in round.participants {
    if one.side == side and tally.stranded[who] > 0 { starts.push(one.zone) }
  }

  // allow(slow-guard): the search that follows costs more than checking its starts.
  zone_graph(round, moves).reached(starts)
}

fn zone_graph(round: Round, edges: [(Int, Int)]) -> graph.Graph {
  graph.Graph.from_edges(round.zones.size, edges)
    else panic("a link joins two of the round's zones")
}
