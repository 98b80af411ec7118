// Takes out of a pairing what spends the limits for nothing, so that later rounds can have it.
import ./crossings
import ./round { Round }
import ./trade { Trade }

// Everyone stays paired for the same volume, with no more trades, and no more use of any limit.
pub fn spare_limits(round: Round, take trades: List<Trade>) -> List<Trade> {
  // A swap may give a pair two trades, and those may cross another once they're combined.
  while crossings.uncross(round, edit trades) { trades = trade.combine(trades) }

  trades
}
