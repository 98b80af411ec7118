// What stays true as the first pairing is booked: the trades, the river and the queues always
// account for the whole round between them.
part of pairing

spec fn is_booked(round: Round, river: River, trades: [Trade], most: Int) -> Bool {
  river.round == round and river.accounts_for(trades, most)
}

spec fn is_dry_below(river: River, count: Int) -> Bool {
  every zone in 0..count { river.flowing(:seller, zone) == 0 }
}

spec fn waiting(queue: [Turn]) -> Int { queue.sum(turn => turn.left) }

spec fn owed(queue: [Turn], who: Int) -> Int {
  queue.sum(turn => if turn.who == who { turn.left } else { 0 })
}

spec fn are_in_place(round: Round, side: Side, by_zone: [List<Turn>]) -> Bool {
  every zone, queue in by_zone {
    every turn in queue {
      turn.left > 0
        and round.participants.get(turn.who) is some(one)
        and one.side == side
        and one.zone == zone
    }
  }
}

// Whether the queues have just what the trades leave of each participant on one side.
spec fn are_queued(round: Round, side: Side, by_zone: [List<Turn>], trades: [Trade]) -> Bool {
  by_zone.size == round.zones.size
    and are_in_place(round, side, by_zone)
    and every who, one in round.participants {
      if one.side == side {
        one.zone < by_zone.size and paired(trades, who) + owed(by_zone[one.zone], who) == one.volume
      }
    }
}

// Whether each zone's queue is waiting for just what the river has yet to book there.
spec fn can_serve(river: River, side: Side, by_zone: [List<Turn>]) -> Bool {
  by_zone.size == river.round.zones.size
    and are_in_place(river.round, side, by_zone)
    and every zone, queue in by_zone { waiting(queue) == river.unbooked(side, zone) }
}

// Whether these queues are `before`, less a volume of one participant's.
spec fn is_served(
  by_zone: [List<Turn>],
  before: [List<Turn>],
  zone: Size,
  who: Size,
  volume: Int,
) -> Bool {
  zone < before.size
    and before[zone].last()?.who == who
    and by_zone.size == before.size
    and (every other, queue in by_zone { other == zone or queue == before[other] })
    and waiting(by_zone[zone]) == waiting(before[zone]) - volume
    and (every each: Int {
      owed(by_zone[zone], each) == owed(before[zone], each) - if each == who { volume } else { 0 }
    })
    and every turn in by_zone[zone] {
      before[zone].has(turn) or (turn.who == who and turn.left > 0)
    }
}

proof fn sale_is_booked(
  round: Round,
  river: River,
  before: River,
  course: Course,
  trades: [Trade],
  sale: Trade,
  most: Int,
) {
  require is_booked(round, before, trades, most),
    river.has_booked(before, course.from, course.to, sale.legs)
  require is_allowed(round, sale), sale.legs.size == 1, sale.legs[0].route == course.route
  require has_no_loop(round.links, course.route)
  claim is_booked(round, river, trades + [sale], most)
}

proof fn sale_is_served(
  round: Round,
  side: Side,
  by_zone: [List<Turn>],
  before: [List<Turn>],
  zone: Size,
  trades: [Trade],
  sale: Trade,
) {
  require are_queued(round, side, before, trades), is_allowed(round, sale)
  require is_served(
    by_zone,
    before,
    zone,
    if side == :seller { sale.seller } else { sale.buyer },
    sale.volume,
  )
  claim are_queued(round, side, by_zone, trades + [sale])
}

proof fn all_is_booked(
  round: Round,
  river: River,
  trades: [Trade],
  most: Int,
  sellers: [List<Turn>],
  buyers: [List<Turn>],
) {
  require is_booked(round, river, trades, most), is_dry_below(river, round.zones.size)
  require are_queued(round, :seller, sellers, trades), are_queued(round, :buyer, buyers, trades)
  claim is_workable(round, trades) and delivered(trades) == most
  claim every link in 0..round.links.size { load(trades, link) <= Int.max_value() }

  river.is_empty_once_dry()
}
