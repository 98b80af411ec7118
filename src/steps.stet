// A round that's shared is paired in counts of steps, so no trade can split one.
part proofs/steps

import ./ceiling { bound, exits, leaves, needs_no_exit }
import ./round { Link, Participant, Round, Side }
import ./rules {
  all_allowed, delivered, end_of, start_of, has_no_loops, has_whole_trades, has_whole_volumes,
  is_allowed, is_best, is_filed_once, is_route, is_sound, is_workable, legs_load, load, paired,
  pooled, route_load,
}
import ./trade { Leg, Trade }
import ./volume { Step, Volume }

pub fn to_steps(round: Round, step: Step) -> Round {
  proved require is_sound(round) and round.step == step and has_whole_volumes(round)
  claim is_sound(result) and is_in_steps(result, round, step)
  claim never panics

  counted = Round {
    zones: round.zones,
    participants: round.participants.map(one => Participant { ..one, volume: one.volume / step }),
    links: round.links.map(link => Link {
      ..link,
      limit: link.limit.map(limit => Volume(limit / step)),
    }),
  }

  proof pools_scale(counted, round, step)
  counted
}

pub fn to_volumes(trades: [Trade], step: Step) -> List<Trade> {
  proved require every trade in trades {
    trade.volume * step <= Int.max_value()
      and every leg in trade.legs { leg.volume <= trade.volume }
  }

  claim are_scaled(result, trades, step)
  claim never panics

  trades.map(trade => Trade {
    ..trade,
    volume: trade.volume * step,
    legs: trade.legs.map(leg => Leg { ..leg, volume: leg.volume * step }),
  })
}
