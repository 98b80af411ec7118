// Why a rerouted trade has no detour. Each limited link that it uses leaves some line between its
// seller and its buyer, which it crosses just once, and only by limited links. Any other routes
// have to cross that line too, so less of one of those links takes more of another.
part of detours

pub spec fn is_lean(links: [Link], from: Size, to: Size, legs: [Leg]) -> Bool {
  every index, link in links {
    link.limit is none or legs_load(legs, index) == 0 or any inside: List<Bool> {
      leaves(inside, link) and is_bottleneck(links, from, to, legs, inside)
    }
  }
}

spec fn is_bottleneck(
  links: [Link],
  from: Size,
  to: Size,
  legs: [Leg],
  inside: List<Bool>,
) -> Bool {
  is_inside(inside, from)
    and not is_inside(inside, to)
    and (every link in links { link.limit is not none or not leaves(inside, link) })
    and over_exits(links, inside, link => legs_load(legs, link)) <= volume_of(legs)
}

// Whether there's no answer and the legs are lean, or else the answer is lean and uses less.
pub spec fn is_answer(
  links: [Link],
  from: Size,
  to: Size,
  legs: [Leg],
  answer: List<Leg>?,
) -> Bool {
  leaner = answer else return is_lean(links, from, to, legs)
  is_lean(links, from, to, leaner)
    and volume_of(leaner) == volume_of(legs)
    and (every leg in leaner {
      is_route(links, leg.route, from, to) and has_no_loop(links, leg.route)
    })
    and uses_no_more(links, leaner, legs)
    and not uses_no_more(links, legs, leaner)
}

spec fn is_answer_for(links: [Link], course: Course, answer: List<Leg>?) -> Bool {
  is_answer(links, course.from, course.to, [Leg { volume: 1, route: course.route }], answer)
}

spec fn is_all_tight(river: River) -> Bool {
  every index, link in river.round.links { link.limit is none or river.is_tight(index) }
}

spec fn fits(river: River, legs: [Leg]) -> Bool {
  every link in 0..river.round.links.size { legs_load(legs, link) <= river.spare(link) }
}

proof fn filled_line_is_bottleneck(
  river: River,
  from: Size,
  to: Size,
  legs: [Leg],
  inside: List<Bool>,
  index: Size,
) {
  require river.is_alone(from, to, volume_of(legs)), fits(river, legs), river.fills(inside)
  require index < river.round.links.size,
    leaves(inside, river.round.links[index]),
    river.spare(index) > 0
  require river.round.links[index].limit is not none
  claim is_bottleneck(river.round.links, from, to, legs, inside)

  links = river.round.links
  exits = over_exits(links, inside, link => river.spare(link))
  others = over_exits(links, inside, link => if link == index { 0 } else { river.spare(link) })
  prove exits == others + river.spare(index)
  prove others >= 0
  prove is_inside(inside, from) and not is_inside(inside, to)
  prove exits <= volume_of(legs)
  prove every at, link in links {
    at == index or not leaves(inside, link) or river.spare(at) <= others
  }

  prove over_exits(links, inside, link => legs_load(legs, link)) <= exits
}

proof fn fits_lean(river: River, from: Size, to: Size, legs: [Leg]) {
  require river.is_alone(from, to, volume_of(legs)), is_all_tight(river), fits(river, legs)
  claim is_lean(river.round.links, from, to, legs)

  prove every index, link in river.round.links {
    every inside: List<Bool> {
      if link.limit is not none
          and river.spare(index) > 0
          and leaves(inside, link)
          and river.fills(inside) {
        is_bottleneck(river.round.links, from, to, legs, inside)
      }
    }
  } by {
    filled_line_is_bottleneck(river, from, to, legs, inside, index)
  }
}

// Whether these links join the same zones, and the same ones have a limit.
pub spec fn are_alike(links: [Link], others: [Link]) -> Bool {
  links.size == others.size and every index, link in links {
    link.from == others[index].from
      and link.to == others[index].to
      and (link.limit is none) == (others[index].limit is none)
  }
}

// Multiplying every volume changes none of this.
pub proof fn stays_lean(
  links: [Link],
  others: [Link],
  from: Size,
  to: Size,
  legs: [Leg],
  small: [Leg],
  factor: Int,
) {
  require 0 < factor <= Int.max_value(),
    are_alike(links, others),
    steps.are_scaled_legs(legs, small, factor),
    is_lean(others, from, to, small)
  claim is_lean(links, from, to, legs)

  steps.legs_scale(legs, small, factor, 0)
  prove every link: Int { legs_load(legs, link) == legs_load(small, link) * factor } by {
    steps.legs_scale(legs, small, factor, link)
  }

  prove every inside: List<Bool> {
    if is_bottleneck(others, from, to, small, inside) {
      is_bottleneck(links, from, to, legs, inside)
    }
  } by {
    sum_scaled(
      range_list(0, links.size),
      factor,
      link => if leaves(inside, others[link]) { legs_load(small, link) } else { 0 },
      link => if leaves(inside, links[link]) { legs_load(legs, link) } else { 0 },
    )
  }
}

proof fn stays_leaner(
  links: [Link],
  from: Size,
  to: Size,
  legs: [Leg],
  leaner: List<Leg>,
  small: [Leg],
  small_leaner: List<Leg>,
  factor: Int,
) {
  require 0 < factor <= Int.max_value(), is_answer(links, from, to, small, small_leaner)
  require steps.are_scaled_legs(legs, small, factor),
    steps.are_scaled_legs(leaner, small_leaner, factor)
  claim is_answer(links, from, to, legs, leaner)

  stays_lean(links, links, from, to, leaner, small_leaner, factor)
  steps.legs_scale(legs, small, factor, 0)
  steps.legs_scale(leaner, small_leaner, factor, 0)
  prove every link: Int {
    (legs_load(legs, link) <= legs_load(leaner, link))
        == (legs_load(small, link) <= legs_load(small_leaner, link))
      and (legs_load(legs, link) >= legs_load(leaner, link))
        == (legs_load(small, link) >= legs_load(small_leaner, link))
  } by {
    steps.legs_scale(legs, small, factor, link)
    steps.legs_scale(leaner, small_leaner, factor, link)
  }
}

proof fn lean_is_unbeaten(links: [Link], from: Size, to: Size, legs: [Leg], rival: [Leg]) {
  require is_lean(links, from, to, legs),
    volume_of(rival) == volume_of(legs),
    uses_no_more(links, rival, legs)
  require every leg in rival { is_route(links, leg.route, from, to) }
  claim uses_no_more(links, legs, rival)

  prove every index, link in links {
    every inside: List<Bool> {
      if leaves(inside, link) and is_bottleneck(links, from, to, legs, inside) {
        legs_load(legs, index) <= legs_load(rival, index)
      }
    }
  } by {
    ceiling.legs_cross(links, inside, rival, from, to)
    prove over_exits(links, inside, at => legs_load(legs, at) - legs_load(rival, at)) <= 0
  }
}

pub spec fn is_lean_trade(round: Round, trade: Trade) -> Bool {
  seller = round.participants.get(trade.seller) else return false
  buyer = round.participants.get(trade.buyer) else return false
  is_lean(round.links, seller.zone, buyer.zone, trade.legs)
}

pub proof fn lean_has_no_detours(round: Round, trades: [Trade]) {
  require all_allowed(round, trades), every trade in trades { is_lean_trade(round, trade) }
  claim has_no_detours(round, trades)

  prove every trade in trades {
    every rival: List<Leg> {
      if is_allowed(round, Trade { ..trade, legs: rival })
          and uses_no_more(round.links, rival, trade.legs) {
        uses_no_more(round.links, trade.legs, rival)
      }
    }
  } by {
    (from, to) = (round.participants[trade.seller].zone, round.participants[trade.buyer].zone)
    lean_is_unbeaten(round.links, from, to, trade.legs, rival)
  }
}
