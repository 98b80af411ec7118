// What each participant has left to pair, with an index of those who are still waiting.
import sorted
import ./round { Participant, Side }
import ./waiting { Offer, Waiting }

pub data Standing { side: Side, offer: Offer }

pub type Offers {
  pub readonly standings: List<Standing> = [],  // by participant
  waiting: [Waiting; 2],                        // by side
}
  claim every who, one in @standings {
    one.offer.who == who and one.offer.volume >= 0 and 0 <= one.offer.zone < Size.max_items()
  }

  // The index has just the offers that have some volume.
  claim every one in @standings {
    one.offer.volume == 0 or @waiting[Int(one.side)].has(one.offer)
  }
  claim every side: Side {
    every offer: Offer {
      if @waiting[Int(side)].has(offer) { is_waiting(@standings, side, offer) }
    }
  }

pub spec fn is_waiting(standings: [Standing], side: Side, offer: Offer) -> Bool {
  offer.volume > 0
    and standings.get(offer.who) is some(one)
    and one.side == side
    and one.offer == offer
}

pub spec fn left_in_all(standings: [Standing]) -> Int { standings.sum(one => one.offer.volume) }

pub spec fn left_in(standings: [Standing], side: Side, zone: Int) -> Int {
  standings.sum(one => if one.side == side and one.offer.zone == zone {
    one.offer.volume
  } else {
    0
  })
}

pub fn Offers.new(everyone: [Participant]) -> Offers {
  proved require every one in everyone { one.zone < Size.max_items() }
  claim result.standings.size == everyone.size and every who, one in everyone {
    result.standings[who]
      == Standing { side: one.side, offer: Offer { volume: one.volume, zone: one.zone, who } }
  }

  claim never panics except [sorted.SortedMap.count_one_more]
  claim terminates

  var offers = Offers { waiting: [Waiting(), Waiting()] }
  for who, one in everyone {
    offers.standings.push(Standing {
      side: one.side,
      offer: Offer { volume: 0, zone: one.zone, who },
    })

    offers.adjust(who, one.volume)
  }

  offers
}

pub fn Offers.adjust(edit self, who: Int, change: Int) {
  proved require 0 <= who < @standings.size
    and 0 <= @standings[who].offer.volume + change <= Int.max_value()
  claim is_adjusted(@standings, old @standings, who, change)
  claim never panics except [sorted.SortedMap.count_one_more]
  claim terminates

  edit one = @standings[who]
  edit waiting = @waiting[Int(one.side)]
  waiting.remove(one.offer)
  one.offer.volume += change
  if one.offer.volume > 0 { waiting.add(one.offer) }
}

// Whether these standings are `before`, with one participant's volume changed.
pub spec fn is_adjusted(standings: [Standing], before: [Standing], who: Int, change: Int) -> Bool {
  0 <= who < before.size
    and standings.size == before.size
    and standings == before.with_item_at(who, standings[who])
    and standings[who].side == before[who].side
    and standings[who].offer.zone == before[who].offer.zone
    and standings[who].offer.volume == before[who].offer.volume + change
}

pub fn Offers.on(self, side: Side) -> read Waiting {
  claim every offer: Offer { result.has(offer) == is_waiting(@standings, side, offer) }

  @waiting[Int(side)]
}

// Whoever has the most left, on either side.
pub fn Offers.largest(self) -> Offer? {
  claim if result is some(offer) {
    offer.volume > 0 and @standings.get(offer.who)?.offer == offer
  } else {
    every one in @standings { one.offer.volume == 0 }
  }

  claim never panics
  claim terminates

  (@on(:seller).largest(1) + @on(:buyer).largest(1)).max()
}
