// Why counting in steps changes nothing: every total is the same, once it's multiplied by the step.
part of steps

pub spec fn is_in_steps(counted: Round, round: Round, step: Step) -> Bool {
  counted.zones == round.zones
    and counted.participants.size == round.participants.size
    and counted.links.size == round.links.size
    and (every who, one in round.participants {
      same = counted.participants[who]
      same.zone == one.zone
        and same.side == one.side
        and same.priority == one.priority
        and same.volume * step == one.volume
    })
    and every index, link in round.links {
      same = counted.links[index]
      same.from == link.from
        and same.to == link.to
        and if link.limit is some(limit) {
          same.limit is some(steps) and steps * step == limit
        } else {
          same.limit is none
        }
    }
}

pub spec fn are_scaled(trades: [Trade], counted: [Trade], step: Step) -> Bool {
  trades.size == counted.size and every at, trade in trades { is_scaled(trade, counted[at], step) }
}

spec fn is_scaled(trade: Trade, counted: Trade, step: Step) -> Bool {
  trade.seller == counted.seller
    and trade.buyer == counted.buyer
    and trade.volume == counted.volume * step
    and are_scaled_legs(trade.legs, counted.legs, step)
}

pub spec fn are_scaled_legs(legs: [Leg], counted: [Leg], step: Step) -> Bool {
  legs.size == counted.size and every at, leg in legs {
    leg.route == counted[at].route and leg.volume == counted[at].volume * step
  }
}

pub proof fn sums_scale<T: Exact>(items: [T], counted: [T], step: Step, amount: fn(T) -> Int) {
  require items.size == counted.size,
    every at, item in items { amount(item) == amount(counted[at]) * step }
  claim items.sum(amount) == counted.sum(amount) * step

  if not items.is_empty() {
    sums_scale(items[..items.size - 1], counted[..items.size - 1], step, amount)
  }
}

pub proof fn pools_scale(counted: Round, round: Round, step: Step) {
  require is_in_steps(counted, round, step)
  claim pooled(round, :seller) == pooled(counted, :seller) * step
  claim pooled(round, :buyer) == pooled(counted, :buyer) * step

  sums_scale(round.participants, counted.participants, step, one => if one.side == :seller {
    one.volume
  } else {
    0
  })

  sums_scale(round.participants, counted.participants, step, one => if one.side == :buyer {
    one.volume
  } else {
    0
  })
}

// A line that limits anyone crosses no link that's unlimited.
pub proof fn exits_scale(counted: Round, round: Round, step: Step, inside: [Bool]) {
  require is_in_steps(counted, round, step), is_sound(round), inside.size <= Size.max_items()
  require exits(counted.links, inside) <= pooled(counted, :seller)
  claim not round.links.any(link => leaves(inside, link) and link.limit is none)
  claim exits(round.links, inside) == exits(counted.links, inside) * step

  pools_scale(counted, round, step)

  sums_scale(round.links, counted.links, step, link => if leaves(inside, link) {
    link.limit else 0
  } else {
    0
  })
}

proof fn route_scales(route: [Size], volume: Int, step: Step, link: Int) {
  claim route_load(route, volume * step, link) == route_load(route, volume, link) * step
}

pub proof fn legs_scale(legs: [Leg], counted: [Leg], step: Step, link: Int) {
  require are_scaled_legs(legs, counted, step)
  claim legs.sum(leg => leg.volume) == counted.sum(leg => leg.volume) * step
  claim legs_load(legs, link) == legs_load(counted, link) * step

  if counted.last() is some(last) {
    legs_scale(legs[..legs.size - 1], counted[..counted.size - 1], step, link)
    route_scales(last.route, last.volume, step, link)
  }
}

// `at` is any participant, or any link.
pub proof fn totals_scale(trades: [Trade], counted: [Trade], step: Step, at: Int) {
  require are_scaled(trades, counted, step)
  claim delivered(trades) == delivered(counted) * step
  claim paired(trades, at) == paired(counted, at) * step
  claim load(trades, at) == load(counted, at) * step

  if counted.last() is some(last) {
    totals_scale(trades[..trades.size - 1], counted[..counted.size - 1], step, at)
    legs_scale(trades[trades.size - 1].legs, last.legs, step, at)
  }
}

proof fn route_carries_over(
  counted: Round,
  round: Round,
  step: Step,
  route: [Size],
  from: Int,
  to: Int,
) {
  require is_in_steps(counted, round, step), is_route(counted.links, route, from, to)
  claim is_route(round.links, route, from, to)

  if route.last() is some(last) {
    route_carries_over(
      counted,
      round,
      step,
      route[..route.size - 1],
      from,
      counted.links[last].from,
    )
  }
}

proof fn trade_carries_over(
  counted: Round,
  round: Round,
  step: Step,
  trade: Trade,
  in_steps: Trade,
) {
  require is_in_steps(counted, round, step),
    is_scaled(trade, in_steps, step),
    is_allowed(counted, in_steps)
  claim is_allowed(round, trade)

  legs_scale(trade.legs, in_steps.legs, step, 0)
  (from, to) = (round.participants[trade.seller].zone, round.participants[trade.buyer].zone)
  prove every at, leg in trade.legs { is_route(round.links, leg.route, from, to) } by {
    route_carries_over(counted, round, step, in_steps.legs[at].route, from, to)
  }
}

pub proof fn trades_fit(counted: Round, round: Round, step: Step, trades: [Trade]) {
  require is_in_steps(counted, round, step), is_workable(counted, trades)
  claim every trade in trades {
    trade.volume * step <= Int.max_value()
      and every leg in trade.legs { leg.volume <= trade.volume }
  }
}

pub proof fn trades_carry_over(
  counted: Round,
  round: Round,
  step: Step,
  trades: [Trade],
  in_steps: [Trade],
) {
  require is_in_steps(counted, round, step), round.step == step, are_scaled(trades, in_steps, step)
  require is_workable(counted, in_steps), is_filed_once(in_steps), has_no_loops(counted, in_steps)
  require delivered(in_steps) * step <= Int.max_value()
  claim is_workable(round, trades) and is_filed_once(trades) and has_no_loops(round, trades)
  claim has_whole_trades(round, trades)
  claim every link in 0..round.links.size { load(trades, link) <= Int.max_value() }

  prove every at, trade in trades { is_allowed(round, trade) } by {
    trade_carries_over(counted, round, step, trade, in_steps[at])
  }

  prove every link: Int {
    start_of(round.links, link) == start_of(counted.links, link)
      and end_of(round.links, link) == end_of(counted.links, link)
  }

  prove has_no_loops(round, trades)
  prove every who, one in round.participants { paired(trades, who) <= one.volume } by {
    totals_scale(trades, in_steps, step, who)
  }

  prove every index, link in round.links {
    load(trades, index) <= (link.limit else Int.max_value())
  } by {
    totals_scale(trades, in_steps, step, index)
    trade.trades_load_once(round, trades, index)
  }
}
