import ./audit
import ./samples { Sketch, Small, most_deliverable }

type Move = pair(Small, Small) | pair_and_undo(Small, Small) | follow_river(Small)

test "after any moves, a draft can be finished with nothing lost" (
  sketch: Sketch,
  moves: List<Move>,
) {
  round = sketch.round()
  count = round.participants.size
  var draft = Draft(round)
  for move in moves {
    match move {
      :pair(a, b) | :pair_and_undo(a, b) => {
        (one, other) = (a % count, b % count)
        if draft.side(one) == draft.side(other) { continue }
        if draft.offer(one).volume == 0 or draft.offer(other).volume == 0 { continue }
        if draft.pair(one, other) and move is :pair_and_undo(_, _) { draft.undo() }
      }
      :follow_river(a) => if draft.offer(a % count).volume > 0 { draft.follow_river(a % count) }
    }
  }

  while draft.offers.largest() is some(offer) { draft.follow_river(offer.who) }
  _ = audit.tally(round, draft.trades)
  expect draft.trades.sum(trade => trade.volume) == most_deliverable(round)
}
