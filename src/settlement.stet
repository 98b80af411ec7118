// Pairs a round, and adds up its trades.
part proofs/fairness, proofs/settlement

import sorted
import ./audit { Tally }
import ./ceiling
import ./detours
import ./filings
import ./pairing
import ./ranking { Claimant }
import ./round { Round, Side }
import ./rules {
  all_allowed, delivered, has_better_claim, has_no_crossings, has_no_detours, has_no_loops,
  has_whole_trades, has_whole_volumes, is_allowed, is_best, is_fair, is_filed_once, is_linked,
  is_route, is_sound, is_workable, load, moves_step, over_side, paired, pooled,
  strands_only_in_linked_zones, unlinked_zones_balance, zone_total,
}
import ./sharing
import ./steps
import ./stranding
import ./thrift
import ./trade { Leg, Trade }
import ./volume { Step }

// `first_count` is how many trades the first workable pairing had.
pub data Settlement { trades: List<Trade>, tally: Tally, first_count: Size }

pub fn settle(round: Round) -> Settlement {
  proved require is_sound(round) and has_whole_volumes(round)
  claim is_settled(round, result)
  claim is_fair(round, result.trades) and has_whole_trades(round, result.trades)
  claim has_no_crossings(round, result.trades) and has_no_detours(round, result.trades)
  claim has_no_loops(round, result.trades)

  // The proof adds a trade, so it needs a list that isn't full. The register's text shows that.
  claim if unlinked_zones_balance(round) and result.trades.size < Size.max_items() {
    strands_only_in_linked_zones(round, result.trades)
  }

  // Reducing the filings never adds one, and neither that nor sharing costs any volume.
  spec first_trades = pairing.first_pairing(to_pair(round))
  claim result.first_count == first_trades.size and result.trades.size <= first_trades.size
  claim if pairing.first_pairing(round) returns unshared {
    delivered(result.trades) == delivered(unshared)
  }

  // Every round is settled, short of having 2^48 participants.
  claim never panics except [sorted.SortedMap.count_one_more]
  claim terminates

  // If the round is shared, these three are in counts of steps. `trades` is always in volumes.
  wanted = to_pair(round)
  first = pairing.first_pairing(wanted)
  unscaled = thrift.spare_limits(wanted, filings.reduce(wanted, first))
  trades = if round.step is some(step) {
    spec counted = steps.to_steps(round, step)
    proof steps.trades_fit(counted, round, step, unscaled)
    in_volumes = steps.to_volumes(unscaled, step)
    proof shares_settle(round, step, counted, wanted, in_volumes, unscaled)
    proof thrift.stays_thrifty(round, wanted, in_volumes, unscaled, step)
    in_volumes
  } else {
    unscaled
  }

  proof detours.lean_has_no_detours(round, trades)

  prove if unlinked_zones_balance(round) and trades.size < Size.max_items() {
    strands_only_in_linked_zones(round, trades)
  } by {
    unlinked_zones_clear(round, trades)
  }

  Settlement { tally: audited(round, trades), trades, first_count: first.size }
}

// If a round is shared, it's everyone's shares that are paired, and they can be paired in full.
fn to_pair(round: Round) -> Round {
  proved require is_sound(round) and has_whole_volumes(round)

  if round.step is some(step) { sharing.share_out(steps.to_steps(round, step)) } else { round }
}

pub spec fn is_settled(round: Round, settled: Settlement) -> Bool {
  Settlement { trades, tally, .. } = settled

  // No trade uses a forbidden direction, and combined trades never exceed a link's limit.
  is_workable(round, trades)
    // A seller and a buyer are filed only once.
    and is_filed_once(trades)
    // Each participant's paired and stranded volumes add up exactly to their pooled result.
    and tally.stranded.size == round.participants.size
    and (every who, one in round.participants {
      tally.stranded[who] >= 0 and paired(trades, who) + tally.stranded[who] == one.volume
    })
    and tally.loads.size == round.links.size
    and (every link, volume in tally.loads { volume == load(trades, link) })
    // No rearrangement of pairs could deliver more.
    and every rival: List<Trade> {
      if is_workable(round, rival) { delivered(rival) <= delivered(trades) }
    }
}

fn audited(round: Round, trades: [Trade]) -> Tally {
  proved require is_best(round, trades)
  claim result == audit.tally(round, trades)
  claim never panics
  claim terminates

  audit.tally(round, trades) catch breach { panic("the trades break a rule: {breach}") }
}

// Whether the zones where sales are stranded can let out no more than these trades deliver.
pub fn is_most_possible(round: Round, trades: [Trade], tally: Tally) -> Bool {
  inside = stranding.cut_off_zones(round, tally, :seller)
  ceiling.ceiling(round, inside) is some(most) and most == trades.sum(trade => trade.volume)
}
