// Why each side's rows add up to the report's totals: a trade has one participant on each side.
part of report

proof fn trade_counts_once(round: Round, trade: Trade, side: Side) {
  require is_allowed(round, trade)
  claim over_side(round, side, who => paired([trade], who)) == trade.volume

  sum_differs_at(
    range_list(0, round.participants.size),
    if side == :seller { trade.seller } else { trade.buyer },
    who => if round.participants[who].side == side { paired([trade], who) } else { 0 },
    _ => 0,
  )
}

proof fn trades_count_once(round: Round, trades: [Trade], side: Side) {
  require all_allowed(round, trades)
  claim over_side(round, side, who => paired(trades, who)) == delivered(trades)

  if trades.last() is some(last) {
    earlier = trades[..trades.size - 1]
    trades_count_once(round, earlier, side)
    trade_counts_once(round, last, side)
    prove over_side(round, side, who => paired(trades, who))
      == over_side(round, side, who => paired(earlier, who))
        + over_side(round, side, who => paired([last], who))
  }
}

proof fn sides_add_up(round: Round, settled: Settlement, side: Side) {
  require is_settled(round, settled)
  claim over_side(round, side, who => paired(settled.trades, who)) == delivered(settled.trades)
  claim over_side(round, side, who => settled.tally.stranded.get(who) else 0)
    == pooled(round, side) - delivered(settled.trades)

  trades_count_once(round, settled.trades, side)
}
