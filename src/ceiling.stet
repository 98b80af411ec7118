// A bound on what any pairing could deliver. Draw a line around any set of zones. All the water
// that's delivered is sold outside the line, is bought inside it, or crosses it on the way out. So
// a pairing that delivers the sum of those three can't be bettered.
part proofs/ceiling

import ./round { Link, Participant, Round }
import ./rules { delivered, is_allowed, is_route, is_workable, legs_load, load, paired, route_load }
import ./trade { Leg, Trade }

// `inside` has a flag for each zone. Returns none if a link with no limit crosses the line.
pub fn ceiling(round: Round, inside: [Bool]) -> Int? {
  claim if result is some(most) {
    every rival: List<Trade> {
      if is_workable(round, rival) { delivered(rival) <= most }
    }
  }

  if round.links.any(link => leaves(inside, link) and link.limit is none) { return none }
  exempt = round.participants.sum(one => if needs_no_exit(inside, one) { one.volume } else { 0 })
  exit_room = round.links.sum(link => if leaves(inside, link) and link.limit is some(limit) {
    limit
  } else {
    0
  })

  prove every rival: List<Trade> {
    if is_workable(round, rival) { delivered(rival) <= exempt + exit_room }
  } by {
    nothing_beats_the_line(round, inside, rival)
  }

  exempt + exit_room
}

// A line's ceiling, for claims. A link with no limit counts as more than any round has.
pub spec fn bound(round: Round, inside: [Bool]) -> Int {
  round.participants.sum(one => if needs_no_exit(inside, one) { one.volume } else { 0 })
    + exits(round.links, inside)
}

pub spec fn exits(links: [Link], inside: [Bool]) -> Int {
  links.sum(link => if leaves(inside, link) { link.limit else Int.max_value() } else { 0 })
}

// Whether no line's ceiling is below this amount. The first pairing then delivers that much.
pub spec fn lets_through(round: Round, amount: Int) -> Bool {
  every inside: List<Bool> { bound(round, inside) >= amount }
}

pub fn is_inside(inside: [Bool], zone: Size) -> Bool { zone < inside.size and inside[zone] }

pub fn leaves(inside: [Bool], link: Link) -> Bool {
  is_inside(inside, link.from) and not is_inside(inside, link.to)
}

// Whether this is a seller outside the line, or a buyer inside it.
pub fn needs_no_exit(inside: [Bool], one: Participant) -> Bool {
  is_inside(inside, one.zone) == (one.side == :buyer)
}
