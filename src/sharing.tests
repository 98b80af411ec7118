import random
import ./samples { Early, Sketch, Small, model_shares, most_deliverable, round_of }

fn shares(round: Round) -> List<Int> { share_out(round).participants.map(one => Int(one.volume)) }

test "those behind one link get the same fraction, unless a tighter link holds them" {
  round = round_of(
    "Ann,A,sold,100 Bo,B,sold,50 Cy,C,sold,50 Di,D,bought,200",
    "A,J,unlimited B,J,unlimited C,J,5 J,D,80",
  )
  expect shares(round) == [50_000_000, 25_000_000, 5_000_000, 80_000_000]
}

test "a seller with a buyer next door still shares with those upstream" {
  round = round_of("Ann,A,sold,30 Bo,B,sold,10 Cy,B,bought,20 Di,C,bought,20", "A,B,99 B,C,0")
  expect shares(round) == [15_000_000, 5_000_000, 20_000_000, 0]
}

fn check_shares(round: Round) {
  expect shares(round) == model_shares(round)

  // Both sides' shares can be delivered together, and nothing is lost.
  shared = share_out(round)
  expect most_deliverable(shared) == most_deliverable(round)
  for side in Side.all { expect shared.total(side) == most_deliverable(round) }
}

test "the shares are those of a step at a time" (sketch: Sketch, priorities: List<Early?>) {
  set_time_limit(120s)
  check_shares(sketch.ranked_round(priorities))
}

test "they still are when many links are full, one behind another" {
  var rng = random.new(each(0..200)), sketch = Sketch { sellers: [], buyers: [], links: [] }
  for _ in 0..6 {
    sketch.sellers.push((rng.below(3) + rng.below(2), rng.below(13)))
    sketch.buyers.push((4 - rng.below(3), rng.below(13)))
  }

  for _ in 0..12 {
    sketch.links.push((rng.below(5), rng.below(5), Small(rng.below(7))))
  }

  priorities = List<Early?>.filled_by(rng.below(8), _ => Early.of(rng.below(3)))
  check_shares(sketch.ranked_round(priorities))
}
