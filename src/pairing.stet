// Finds a workable pairing that delivers as much as possible, with no regard for its filings.
import ./river { River }
import ./round { Round, Side }
import ./rules { is_filed_once, is_sound }
import ./trade { Trade }

pub fn first_pairing(round: Round) -> List<Trade> {
  proved require is_sound(round)
  claim is_filed_once(result)

  var river = River(round), left = round.participants.map(one => Int(one.volume))
  var sellers = queues(round, :seller), buyers = queues(round, :buyer), trades = List<Trade>()
  for zone in 0..round.zones.size {
    // Each pass uses up a seller, a buyer or the flow on an edge.
    while river.course(:seller, zone) is some(course) {
      seller = sellers[course.from].last() else panic("a zone only sends what it sold")
      buyer = buyers[course.to].last() else panic("a zone only receives what it bought")
      leg = river.book(course, min(left[seller], left[buyer])) else panic("the course has water")
      left[seller] -= leg.volume
      left[buyer] -= leg.volume
      if left[seller] == 0 { _ = sellers[course.from].pop() }
      if left[buyer] == 0 { _ = buyers[course.to].pop() }
      trades.push(Trade(seller, buyer, [leg]))
    }
  }

  trade.combine(trades)
}

// Each zone's participants on one side, with the first to be served at the end.
fn queues(round: Round, side: Side) -> List<List<Size>> {
  var by_zone = List.filled(round.zones.size, List<Size>())
  for index, one in reverse round.participants {
    if one.side == side and one.volume > 0 { by_zone[one.zone].push(index) }
  }

  by_zone
}
