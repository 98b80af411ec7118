// Why sparing the limits ends, loses nothing, and still holds once steps are turned into volumes.
part of thrift

pub spec fn is_thrifty(round: Round, trades: [Trade]) -> Bool {
  has_no_crossings(round, trades) and every trade in trades { is_lean_trade(round, trade) }
}

// Whether these trades are allowed and pair everyone as `before` did, with no more trades, and no
// more use of any limit.
pub spec fn is_no_worse(round: Round, trades: [Trade], before: [Trade]) -> Bool {
  all_allowed(round, trades)
    and has_no_loops(round, trades)
    and trades.size <= before.size
    and delivered(trades) == delivered(before)
    and (every who: Int { paired(trades, who) == paired(before, who) })
    and every index, link in round.links {
      link.limit is none or load(trades, index) <= load(before, index)
    }
}

spec fn limits_used(round: Round, trades: [Trade]) -> Int {
  claim result >= 0

  range_list(0, round.links.size)
    .sum(link => if round.links[link].limit is none { 0 } else { load(trades, link) })
}

proof fn leaner_is_better(round: Round, trades: [Trade], before: [Trade], at: Int) {
  require 0 <= at < before.size == trades.size, trades == before.with_item_at(at, trades[at])
  require all_allowed(round, before), has_no_loops(round, before)

  spec (trade, was) = (trades[at], before[at])

  require trade == Trade { ..was, legs: trade.legs }
  require detours.is_answer(
    round.links,
    round.participants[was.seller].zone,
    round.participants[was.buyer].zone,
    was.legs,
    trade.legs,
  )

  claim is_no_worse(round, trades, before) and is_lean_trade(round, trade)
  claim limits_used(round, trades) < limits_used(round, before)

  prove every link: Int {
    load(trades, link) - legs_load(trade.legs, link)
      == load(before, link) - legs_load(was.legs, link)
  }
}

proof fn no_worse_is_best(round: Round, trades: [Trade], before: [Trade]) {
  require is_sound(round),
    is_best(round, before),
    is_no_worse(round, trades, before),
    is_filed_once(trades)
  claim is_best(round, trades)

  prove every link in 0..round.links.size { load(trades, link) <= delivered(trades) } by {
    trades_load_once(round, trades, link)
  }
}

pub proof fn stays_thrifty(
  round: Round,
  shared: Round,
  trades: [Trade],
  in_steps: [Trade],
  step: Step,
) {
  require detours.are_alike(round.links, shared.links),
    round.participants.size == shared.participants.size
  require every who, one in round.participants { one.zone == shared.participants[who].zone }
  require steps.are_scaled(trades, in_steps, step), is_thrifty(shared, in_steps)
  claim is_thrifty(round, trades)

  prove every at, trade in trades { is_lean_trade(round, trade) } by {
    (from, to) = (round.participants[trade.seller].zone, round.participants[trade.buyer].zone)
    detours.stays_lean(round.links, shared.links, from, to, trade.legs, in_steps[at].legs, step)
  }

  prove every i, one in trades {
    every j, other in trades {
      if one.volume == other.volume and one.legs.size == 1 and other.legs.size == 1 {
        never_cross(round.links, one.legs[0].route, other.legs[0].route)
      }
    }
  } by {
    prove in_steps[i].volume == in_steps[j].volume
  }
}
