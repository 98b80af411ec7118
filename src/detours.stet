// Reroutes each trade that could do with less of a limited link, and no more of any other.
part proofs/detours

import ./ceiling { is_inside, leaves, over_exits }
import ./river { Course, River, volume_of }
import ./round { Link, Round }
import ./rules {
  has_no_detours, has_no_loop, all_allowed, is_allowed, is_route, is_sound, legs_load, uses_no_more,
}
import ./steps
import ./trade { Leg, Trade }

// `scratch` holds one trade at a time, and nothing in it matters from one to the next.
//
// Many trades have one route, and the same one. `known` has what becomes of one unit on each such
// course that's been seen, which is none if it has no detour.
pub type Router { pub readonly scratch: River, known: Map<Course, List<Leg>?> = Map() }
  claim every course, answer in @known { is_answer_for(@scratch.round.links, course, answer) }

pub fn Router.new(round: Round) -> Router {
  proved require is_sound(round)
  claim result.scratch.round == round
  claim never panics
  claim terminates

  Router { scratch: River(round) }
}

// Returns the legs that a trade should have, or none if its own have no detour.
pub fn Router.reroute(edit self, round: Round, trade: Trade) -> List<Leg>? {
  proved require round == @scratch.round
    and is_allowed(round, trade)
    and 2 * trade.volume <= Int.max_value()
  proved require every leg in trade.legs { has_no_loop(round.links, leg.route) }
  claim @scratch.round == round
  claim is_answer(
    round.links,
    round.participants[trade.seller].zone,
    round.participants[trade.buyer].zone,
    trade.legs,
    result,
  )
  claim never panics
  claim terminates

  (from, to) = (round.participants[trade.seller].zone, round.participants[trade.buyer].zone)
  [only] = trade.legs else return leaner_legs(edit @scratch, round, from, to, trade.legs)
  answer = @for_one_unit(round, Course { from, to, route: only.route })
  spec unit: List<Leg> = [Leg { volume: 1, route: only.route }]
  legs = answer else {
    proof stays_lean(round.links, round.links, from, to, trade.legs, unit, trade.volume)
    return none
  }

  prove every leg in legs { leg.volume <= 1 }
  scaled = legs.map(leg => Leg { ..leg, volume: leg.volume * trade.volume })
  proof stays_leaner(round.links, from, to, trade.legs, scaled, unit, legs, trade.volume)
  scaled
}

fn Router.for_one_unit(edit self, round: Round, course: Course) -> List<Leg>? {
  proved require round == @scratch.round and @scratch.leads(course.route, course.from, course.to)
  proved require has_no_loop(round.links, course.route)
  claim @scratch.round == round and is_answer_for(round.links, course, result)
  claim never panics
  claim terminates

  if @known.get(course) is some(answer) { return answer }
  legs = [Leg { volume: 1, route: course.route }]
  answer = leaner_legs(edit @scratch, round, course.from, course.to, legs)
  @known[course] = answer
  answer
}

// Returns none if these legs have no detour. Whatever the river held is lost.
fn leaner_legs(edit river: River, round: Round, from: Size, to: Size, legs: [Leg]) -> List<Leg>? {
  proved require round == river.round and river.can_take(legs, from, to)
  proved require 0 < 2 * volume_of(legs) <= Int.max_value()
  claim river.round == round and is_answer(round.links, from, to, legs, result)
  claim never panics
  claim terminates

  limited = limited_links(round.links, legs)
  if limited.is_empty() { return none }
  volume = legs.sum(leg => leg.volume)
  river.hold_only(round.links, from, to, legs)
  has_fallen = river.tighten(limited)
  prove river.is_alone(from, to, volume) and is_all_tight(river)
  if not has_fallen {
    proof fits_lean(river, from, to, legs)
    return none
  }

  spec tight = river
  leaner = book_legs(edit river, from, to, volume)
  proof fits_lean(tight, from, to, leaner)
  prove uses_no_more(round.links, leaner, legs) and not uses_no_more(round.links, legs, leaner)
  leaner
}

fn book_legs(edit river: River, from: Size, to: Size, volume: Int) -> List<Leg> {
  proved require river.is_alone(from, to, volume)
  claim river.round == (old river).round and river.can_take(result, from, to)
  claim volume_of(result) == volume and fits(old river, result)
  claim never panics
  claim terminates

  var legs = List<Leg>()
  while river.course(:seller, from) is some(course) {
    invariant river.has_booked(old river, from, to, legs) and river.can_take(legs, from, to)
    decreases river.flowing(:seller, from)

    proof river.is_within_bounds()
    prove course.to == to
    legs.push(river.book(course, volume) else panic("the course has water"))
  }

  proof river.is_within_bounds()
  proof river.is_empty_once_dry()
  legs
}

// The links with a limit that these legs cross, once each and in the order that they come.
fn limited_links(links: [Link], legs: [Leg]) -> List<Size> {
  proved require every leg in legs {
    every link in leg.route { link < links.size }
  }

  claim every index in result { index < links.size and links[index].limit is not none }
  claim every index, link in links {
    link.limit is none or result.has(index) or legs_load(legs, index) == 0
  }

  claim never panics
  claim terminates

  var found = Set<Size>()
  for leg in legs {
    for link in leg.route {
      if links[link].limit is not none { found.add(link) }
    }
  }

  prove every leg in legs {
    every link in leg.route { links[link].limit is none or found.has(link) }
  }

  found.keys()
}
