import ./samples { Sketch, Small, Zone, most_deliverable, round_of }
import ./volume { unit }

fn River.deliverable(self) -> Int {
  @network.edges.sum(edge => if edge.to == flow.sink { edge.flow } else { 0 })
}

test "other water is moved aside for a booking" {
  round = round_of("Ann,A,sold,5 Bo,B,sold,5 Cy,A,bought,5 Di,B,bought,5", "A,B,5 B,A,3")
  var river = River(round)
  expect river.book_exactly(0, 1, 4 * unit) is none  // Only 3 could come back to replace it.
  legs = river.book_exactly(0, 1, 3 * unit) else panic("there's room")
  expect legs == [Leg { volume: 3 * unit, route: [0] }]
  expect river.deliverable() == 7 * unit
}

test "a booking takes one route if it can, and several if it must" {
  round = round_of("Ann,A,sold,5 Bo,B,bought,5", "A,B,3 A,C,4 C,B,4")
  var river = River(round)
  legs = river.book_exactly(0, 1, 4 * unit) else panic("there's room")
  expect legs == [Leg { volume: 4 * unit, route: [1, 2] }]
  river.cancel(0, 1, legs)
  expect river.book_exactly(0, 1, 5 * unit)?.size == 2
}

test "a river that holds one trade has nothing else, and no more room on a limited link" {
  round = round_of("Ann,A,sold,9 Bo,B,bought,9", "A,B,8 A,C,unlimited C,B,8")
  var river = River(round)
  river.hold_only(round.links, 0, 1, [Leg { volume: 3, route: [0] }])
  expect river.deliverable() == 3
  expect river.network.edges[..3].map(edge => edge.capacity) == [3, 3, 0]
}

test "no bookings cost any volume" (sketch: Sketch, requests: List<(Zone, Zone, Small, Bool)>) {
  round = sketch.round()
  most = most_deliverable(round)
  var river = River(round), booked = 0
  for (from, to, volume, is_canceled) in requests {
    if river.book_exactly(from, to, volume) is some(legs) {
      expect legs.sum(leg => leg.volume) == volume
      if is_canceled { river.cancel(from, to, legs) } else { booked += volume }
    }

    expect booked + river.deliverable() == most
    expect river.network.edges.all(edge => 0 <= edge.flow <= edge.capacity and edge.reserved == 0)
  }
}

test "a zone is cut off just when stranded volume could serve a newcomer there" (
  sketch: Sketch,
  side: Side,
) {
  round = sketch.round()
  for zone, is_cut_off in River(round).cut_off_zones(side) {
    var joined = copy round
    joined.participants.push(Participant { name: "", zone, side: side.opposite(), volume: 1 })
    expect is_cut_off == (most_deliverable(joined) > most_deliverable(round))
  }
}

test "the tightest line's ceiling is the most that can be delivered" (sketch: Sketch) {
  var round = sketch.round()
  _ = round.participants.pop()  // It no longer balances.
  expect ceiling.ceiling(round, tightest_line(round)) == most_deliverable(round)
}
