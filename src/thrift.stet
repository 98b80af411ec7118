// Takes out of a pairing what spends the limits for nothing, so that later rounds can have it.
part proofs/thrift

import ./crossings
import ./detours { Router, is_lean_trade }
import ./round { Round }
import ./rules {
  all_allowed, delivered, end_of, has_no_crossings, has_no_detours, has_no_loops, is_allowed,
  is_best, is_filed_once, is_sound, is_workable, legs_load, load, never_cross, paired, pooled,
  start_of, uses_no_more,
}
import ./steps
import ./trade { Trade, combine, trades_load_once }
import ./volume { Step }

// Everyone stays paired for the same volume, with no more trades, and no more use of any limit.
pub fn spare_limits(round: Round, take trades: List<Trade>) -> List<Trade> {
  proved require is_sound(round) and is_best(round, trades)
  claim is_best(round, result) and is_no_worse(round, result, old trades)
  claim is_thrifty(round, result)
  claim never panics
  claim terminates

  // A new route may cross another trade, and a swap may leave a detour or give a pair two trades.
  var router = Router(round)
  loop {
    // Each pass that isn't the last uses less of the limits, or else the same over shorter routes.
    invariant router.scratch.round == round
      and is_filed_once(trades)
      and is_no_worse(round, trades, old trades)
    decreases (limits_used(round, trades), crossings.length(round, trades))

    reroute_all(edit router, round, edit trades)
    spec rerouted = trades
    if not crossings.uncross(round, edit trades) { break }
    spec swapped = trades
    trades = combine(trades)
    prove limits_used(round, trades) <= limits_used(round, rerouted)
    prove crossings.length(round, trades) == crossings.length(round, swapped)
  }

  proof no_worse_is_best(round, trades, old trades)
  trades
}

fn reroute_all(edit router: Router, round: Round, edit trades: List<Trade>) {
  proved require router.scratch.round == round
    and all_allowed(round, trades)
    and has_no_loops(round, trades)
  proved require is_filed_once(trades) and 2 * delivered(trades) <= Int.max_value()
  claim router.scratch.round == round
    and is_filed_once(trades)
    and is_no_worse(round, trades, old trades)
  claim every trade in trades { is_lean_trade(round, trade) }
  claim trades == old trades or limits_used(round, trades) < limits_used(round, old trades)
  claim never panics
  claim terminates

  for at in 0..trades.size {
    // The trades that are done are lean, and any change so far has spared some limit.
    invariant router.scratch.round == round and trades.size == (old trades).size
    invariant is_filed_once(trades) and is_no_worse(round, trades, old trades)
    invariant every done in 0..at { is_lean_trade(round, trades[done]) }
    invariant trades == old trades or limits_used(round, trades) < limits_used(round, old trades)

    prove trades[at].volume <= delivered(trades)
    legs = router.reroute(round, trades[at]) else continue
    spec before = trades
    trades[at].legs = legs
    proof leaner_is_better(round, trades, before, at)
  }
}
