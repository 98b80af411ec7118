// Why each side's rows add up to the report's totals: a trade has one participant on each side.
part of report

proof fn sides_add_up(round: Round, settled: Settlement, side: Side) {
  require is_settled(round, settled)
  claim over_side(round, side, who => paired(settled.trades, who)) == delivered(settled.trades)
  claim over_side(round, side, who => settled.tally.stranded.get(who) else 0)
    == pooled(round, side) - delivered(settled.trades)

  settlement.trades_count_once(round, settled.trades, side)
}
