// Finds a workable pairing that delivers as much as possible, with no regard for its filings.
part proofs/pairing

import ./ceiling { lets_through }
import ./river { Course, River }
import ./round { Round, Side }
import ./rules {
  all_allowed, delivered, has_no_loop, has_no_loops, is_allowed, is_best, is_sound, is_workable,
  load, paired, pooled, route_load, zone_total,
}
import ./trade { Leg, Trade }

// A participant in a queue, and the volume that it has left.
data Turn { who: Size, left: Int }

pub fn first_pairing(round: Round) -> List<Trade> {
  proved require is_sound(round)
  claim is_best(round, result)
  claim every amount: Int {
    if lets_through(round, amount) { delivered(result) >= amount }
  }

  claim never panics
  claim terminates

  trade.combine(book_trades(round))
}

fn book_trades(round: Round) -> List<Trade> {
  proved require is_sound(round)
  claim is_workable(round, result) and delivered(result) <= pooled(round, :seller)
  claim has_no_loops(round, result)
  claim every rival: List<Trade> {
    if is_workable(round, rival) { delivered(rival) <= delivered(result) }
  }

  claim every amount: Int {
    if lets_through(round, amount) { delivered(result) >= amount }
  }

  claim every link in 0..round.links.size { load(result, link) <= Int.max_value() }
  claim never panics
  claim terminates

  var river = River(round), trades = List<Trade>()
  var sellers = queues(round, :seller), buyers = queues(round, :buyer)
  spec most = river.total()
  for zone in 0..round.zones.size {
    invariant is_booked(round, river, trades, most) and is_dry_below(river, zone)
    invariant are_queued(round, :seller, sellers, trades) and can_serve(river, :seller, sellers)
    invariant are_queued(round, :buyer, buyers, trades) and can_serve(river, :buyer, buyers)

    // Each pass uses up a seller, a buyer or the flow on an edge.
    while river.course(:seller, zone) is some(course) {
      invariant is_booked(round, river, trades, most) and is_dry_below(river, zone)
      invariant are_queued(round, :seller, sellers, trades) and can_serve(river, :seller, sellers)
      invariant are_queued(round, :buyer, buyers, trades) and can_serve(river, :buyer, buyers)
      decreases river.flowing(:seller, zone)

      spec (river_before, sellers_before, buyers_before) = (river, sellers, buyers)
      sale = book_next(edit river, edit sellers, edit buyers, course)
      proof {
        sale_is_booked(round, river, river_before, course, trades, sale, most)
        sale_is_served(round, :seller, sellers, sellers_before, course.from, trades, sale)
        sale_is_served(round, :buyer, buyers, buyers_before, course.to, trades, sale)
      }

      trades.push(sale)
    }
  }

  proof all_is_booked(round, river, trades, most, sellers, buyers)
  trades
}

// Trades as much as it can between whoever is next at each end of a course.
fn book_next(
  edit river: River,
  edit sellers: List<List<Turn>>,
  edit buyers: List<List<Turn>>,
  course: Course,
) -> Trade {
  proved require river.is_taking(course)
  proved require can_serve(river, :seller, sellers) and can_serve(river, :buyer, buyers)
  claim is_allowed(river.round, result)
    and result.legs.size == 1
    and result.legs[0].route == course.route
  claim river.has_booked(old river, course.from, course.to, result.legs)
  claim every zone in 0..river.round.zones.size {
    river.flowing(:seller, zone)
      == (old river).flowing(:seller, zone) - if zone == course.from { result.volume } else { 0 }
  }

  claim is_served(sellers, old sellers, course.from, result.seller, result.volume)
  claim is_served(buyers, old buyers, course.to, result.buyer, result.volume)
  claim never panics
  claim terminates

  seller = sellers[course.from].last() else panic("a zone only sends what it sold")
  buyer = buyers[course.to].last() else panic("a zone only receives what it bought")
  leg = river.book(course, min(seller.left, buyer.left)) else panic("the course has water")
  serve(edit sellers, course.from, leg.volume)
  serve(edit buyers, course.to, leg.volume)
  Trade { seller: seller.who, buyer: buyer.who, volume: leg.volume, legs: [leg] }
}

// Each zone's participants on one side, with the first to be served at the end.
fn queues(round: Round, side: Side) -> List<List<Turn>> {
  proved require is_sound(round)
  claim are_queued(round, side, result, [])
  claim every zone, queue in result { waiting(queue) == zone_total(round, side, zone) }

  var by_zone = List.filled(round.zones.size, List<Turn>())
  for who, one in reverse round.participants {
    invariant by_zone.size == round.zones.size and are_in_place(round, side, by_zone)
    invariant every other, each in round.participants {
      if each.side == side {
        owed(by_zone[each.zone], other) == if other >= who { each.volume } else { 0 }
      }
    }

    invariant every zone, queue in by_zone {
      waiting(queue)
        == round.participants[who..].sum(each => if each.side == side and each.zone == zone {
          each.volume
        } else {
          0
        })
    }

    if one.side == side and one.volume > 0 {
      by_zone[one.zone].push(Turn { who, left: one.volume })
    }
  }

  by_zone
}

// Takes a volume from whoever is next in a zone, who leaves the queue once nothing is left.
fn serve(edit by_zone: List<List<Turn>>, zone: Size, volume: Int) {
  proved require zone < by_zone.size
    and by_zone[zone].last() is some(turn)
    and 0 < volume <= turn.left
  claim (old by_zone)[zone].last() is some(turn)
    and is_served(by_zone, old by_zone, zone, turn.who, volume)
  claim never panics

  edit queue = by_zone[zone]
  queue[queue.size - 1].left -= volume
  if queue[queue.size - 1].left == 0 { _ = queue.pop() }
}
