// Pairs a round. The first pairing is proved right. The search for fewer filings isn't trusted, so
// its trades are only used once they've been checked.
import ./audit { Tally }
import ./ceiling
import ./filings
import ./pairing
import ./round { Round }
import ./rules { delivered, is_filed_once, is_sound, is_workable, load, paired }
import ./stranding
import ./trade { Trade }

// `first_count` is how many trades the first workable pairing had. `is_reduced` is false only if a
// bug spoiled the search for fewer filings, and the trades are then that first pairing.
pub data Settlement { trades: List<Trade>, tally: Tally, first_count: Size, is_reduced: Bool }

pub fn settle(round: Round) -> Settlement {
  proved require is_sound(round)
  claim is_settled(round, result)

  // Reducing the filings never adds one, and never costs any volume.
  spec first = pairing.first_pairing(round)
  claim result.first_count == first.size and result.trades.size <= first.size
  claim delivered(result.trades) == delivered(first)

  start = pairing.first_pairing(round)
  checked(round, filings.reduce(round, start), start.size) else unreduced(round, start)
}

pub spec fn is_settled(round: Round, settled: Settlement) -> Bool {
  Settlement { trades, tally, .. } = settled

  // No trade uses a forbidden direction, and combined trades never exceed a link's limit.
  is_workable(round, trades)
    // A seller and a buyer are filed only once.
    and is_filed_once(trades)
    // Each participant's paired and stranded volumes add up exactly to their pooled result.
    and tally.stranded.size == round.participants.size
    and (every who, one in round.participants {
      tally.stranded[who] >= 0 and paired(trades, who) + tally.stranded[who] == one.volume
    })
    and tally.loads.size == round.links.size
    and (every link, volume in tally.loads { volume == load(trades, link) })
    // No rearrangement of pairs could deliver more.
    and every rival: List<Trade> {
      if is_workable(round, rival) { delivered(rival) <= delivered(trades) }
    }
}

// Returns none if the trades fail the check.
fn checked(round: Round, take trades: List<Trade>, first_count: Size) -> Settlement? {
  claim if result is some(settled) {
    is_settled(round, settled) and settled.trades.size <= settled.first_count == first_count
  }

  if trades.size > first_count or not audit.is_in_order(trades) { return none }
  tally = audit.tally(round, trades) catch _ { return none }
  if not is_most_possible(round, trades, tally) { return none }
  Settlement { trades, tally, first_count, is_reduced: true }
}

fn unreduced(round: Round, take first: List<Trade>) -> Settlement {
  proved require is_sound(round) and is_workable(round, first)
  proved require every link in 0..round.links.size { load(first, link) <= Int.max_value() }
  claim result.trades == old first and result.first_count == result.trades.size
  claim result.tally == audit.tally(round, old first)
  claim never panics
  claim terminates

  tally = audit.tally(round, first) catch breach {
    panic("the first pairing breaks a rule: {breach}")
  }

  Settlement { first_count: first.size, trades: first, tally, is_reduced: false }
}

fn is_most_possible(round: Round, trades: [Trade], tally: Tally) -> Bool {
  inside = stranding.cut_off_zones(round, tally, :seller)
  ceiling.ceiling(round, inside) is some(most) and most == trades.sum(trade => trade.volume)
}
