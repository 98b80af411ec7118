// Takes out of a pairing what spends the limits for nothing, so that later rounds can have it.
import ./crossings
import ./detours { Router }
import ./round { Round }
import ./trade { Trade, combine }

// Everyone stays paired for the same volume, with no more trades, and no more use of any limit.
pub fn spare_limits(round: Round, take trades: List<Trade>) -> List<Trade> {
  // A new route may cross another trade, and a swap may leave a detour or give a pair two trades.
  var router = Router(round)
  loop {
    for edit trade in trades { router.reroute(round, edit trade) }
    if not crossings.uncross(round, edit trades) { return trades }
    trades = combine(trades)
  }
}
