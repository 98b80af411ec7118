import ./samples { Early, Sketch, model_shares, most_deliverable, round_of, sale }

test "a pairing that blocks a seller isn't the most possible" {
  round = round_of("Ann,A,sold,5 Bo,B,sold,5 Cy,C,bought,5 Di,D,bought,5", "A,C,5 A,D,5 B,C,5")
  blocking = [sale(0, 2, 5, [0])]
  expect not is_most_possible(round, blocking, audit.tally(round, blocking))
}

test "every round is settled, and delivers as much as the model" (sketch: Sketch) {
  round = sketch.round()
  settled = settle(round)
  expect is_most_possible(round, settled.trades, settled.tally)
  expect settled.trades.sum(trade => trade.volume) == most_deliverable(round)
}

test "without any one of its trades, a settlement isn't the most possible" (sketch: Sketch) {
  round = sketch.round()
  trades = settle(round).trades
  for index in 0..trades.size {
    fewer = trades[..index] + trades[index + 1..]
    expect not is_most_possible(round, fewer, audit.tally(round, fewer))
  }
}

type SmallStep = Int where 1 <= it <= 2_500_000

test "a shared round's trades give everyone their share, in whole steps" (
  sketch: Sketch,
  priorities: List<Early?>,
  step: SmallStep,
) {
  set_time_limit(120s)
  counted = sketch.ranked_round(priorities)
  var round = Round { ..counted, step }
  for edit one in round.participants { one.volume *= step }
  for edit link in round.links { link.limit = link.limit.map(limit => limit * step) }

  settled = settle(round)
  expect is_most_possible(round, settled.trades, settled.tally)
  expect settled.trades.size <= settled.first_count
  expect settled.trades.all(
    trade => trade.legs.all(leg => leg.volume > 0 and leg.volume % step == 0)
  )
  for who, share in model_shares(counted) {
    own = settled.trades.filter(trade => trade.seller == who or trade.buyer == who)
    expect own.sum(trade => trade.volume) == share * step
  }
}
