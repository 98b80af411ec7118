// Reroutes each trade that could do with less of a limited link, and no more of any other.
import ./river { River }
import ./round { Round }
import ./trade { Leg, Trade }

// Many trades have one route, and the same one. `known` has what becomes of one unit on each such
// route that's been seen, which is none if it has no detour.
pub type Router { river: River, known: Map<List<Size>, List<Leg>?> = Map() }

pub fn Router.new(round: Round) -> Router { Router { river: River(round) } }

// Takes every detour out of a trade.
pub fn Router.reroute(edit self, round: Round, edit trade: Trade) {
  (from, to) = (round.participants[trade.seller].zone, round.participants[trade.buyer].zone)
  if trade.legs is [only] {
    if @for_one_unit(round, from, to, only.route) is some(legs) {
      trade.legs = legs.map(leg => Leg { ..leg, volume: leg.volume * trade.volume })
    }
  } else if leaner_legs(edit @river, round, from, to, trade.legs) is some(legs) {
    trade.legs = legs
  }
}

fn Router.for_one_unit(edit self, round: Round, from: Size, to: Size, route: [Size]) -> List<Leg>? {
  if @known.get(route) is some(answer) { return answer }
  answer = leaner_legs(edit @river, round, from, to, [Leg { volume: 1, route }])
  @known[route] = answer
  answer
}

// Returns none if these legs have no detour. It empties the river and puts just them in it, so that
// the limited links have only the room that the legs use.
fn leaner_legs(edit river: River, round: Round, from: Size, to: Size, legs: [Leg]) -> List<Leg>? {
  limited = limited_links(round, legs)
  if limited.is_empty() { return none }
  volume = legs.sum(leg => leg.volume)
  river.drain(link => if round.links[link].limit is none { volume } else { 0 })
  river.cancel(from, to, legs)
  if not river.tighten(limited) { return none }

  var leaner = List<Leg>()
  while river.course(:seller, from) is some(course) {
    leaner.push(river.book(course, volume) else panic("the course has water"))
  }

  leaner
}

// The links with a limit that these legs cross, once each and in the order that they come.
fn limited_links(round: Round, legs: [Leg]) -> List<Size> {
  var links = Set<Size>()
  for leg in legs {
    for link in leg.route {
      if round.links[link].limit is not none { links.add(link) }
    }
  }

  links.keys()
}
