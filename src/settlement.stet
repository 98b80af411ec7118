// Pairs a round. The search isn't trusted: its trades only leave here once they've been checked.
import ./audit { Tally }
import ./ceiling
import ./filings
import ./pairing
import ./round { Round }
import ./rules { delivered, is_filed_once, is_sound, is_workable, paired }
import ./stranding
import ./trade { Trade }

// `first_count` is how many trades the first workable pairing had.
pub data Settlement { trades: List<Trade>, tally: Tally, first_count: Size }

pub fn settle(round: Round) -> Settlement {
  proved require is_sound(round)

  // No trade uses a forbidden direction, and combined trades never exceed a link's limit.
  claim is_workable(round, result.trades)

  // Each participant's paired and stranded volumes add up exactly to their pooled result.
  claim result.tally.stranded.size == round.participants.size
    and every who, one in round.participants {
      result.tally.stranded[who] >= 0
        and paired(result.trades, who) + result.tally.stranded[who] == one.volume
    }

  // No rearrangement of pairs could deliver more.
  claim every rival: List<Trade> {
    if is_workable(round, rival) { delivered(rival) <= delivered(result.trades) }
  }

  // A seller and a buyer are filed only once.
  claim is_filed_once(result.trades)

  // Reducing the filings never adds one.
  claim result.first_count == pairing.first_pairing(round).size
  claim result.trades.size <= result.first_count

  first = pairing.first_pairing(round)
  trades = filings.reduce(round, first)
  tally = audit.tally(round, trades) catch breach { panic("the trades break a rule: {breach}") }
  if not is_most_possible(round, trades, tally) { panic("the trades strand more than they must") }
  Settlement { trades, tally, first_count: first.size }
}

fn is_most_possible(round: Round, trades: [Trade], tally: Tally) -> Bool {
  inside = stranding.cut_off_zones(round, tally, :seller)
  ceiling.ceiling(round, inside) is some(most) and most == trades.sum(trade => trade.volume)
}
