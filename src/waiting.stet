// The participants on one side who still have volume to pair, indexed by that volume.
import sorted { SortedMap }

pub data Offer { volume: Int, zone: Int, who: Int }

Offer is Ordered

// These are sets. They're maps to nothing, since only a SortedMap has claims.
pub type Waiting {
  by_volume: SortedMap<Offer, ()> = SortedMap(),
  by_zone: SortedMap<(Int, Offer), ()> = SortedMap(),
}
  claim @by_volume.is_valid() and @by_zone.is_valid()
  claim every entry in @by_volume.entries() {
    is_real(entry.key) and @by_zone.has((entry.key.zone, entry.key))
  }
  claim every entry in @by_zone.entries() {
    entry.key.0 == entry.key.1.zone and @by_volume.has(entry.key.1)
  }

pub spec fn is_real(offer: Offer) -> Bool {
  offer.volume > 0 and 0 <= offer.zone < Size.max_items() and offer.who >= 0
}

pub spec fn Waiting.has(self, offer: Offer) -> Bool { @by_volume.has(offer) }

pub fn Waiting.new() -> Waiting {
  claim every offer: Offer { not result.has(offer) }

  Waiting {}
}

pub fn Waiting.add(edit self, offer: Offer) {
  proved require is_real(offer)
  claim every other: Offer { @has(other) == (other == offer or (old self).has(other)) }
  claim never panics except [sorted.SortedMap.count_one_more]  // That's at 2^48 offers.
  claim terminates

  _ = @by_volume.put(offer, ())
  _ = @by_zone.put((offer.zone, offer), ())
}

pub fn Waiting.remove(edit self, offer: Offer) {
  claim every other: Offer { @has(other) == (other != offer and (old self).has(other)) }
  claim never panics
  claim terminates

  _ = @by_volume.remove(offer)
  _ = @by_zone.remove((offer.zone, offer))
}

// Sorts before every real offer of this volume and zone.
fn bound(volume: Int, zone: Int) -> Offer { Offer { volume, zone, who: -1 } }

// Up to `count` offers, largest first.
pub fn Waiting.largest(self, count: Size) -> List<Offer> {
  claim every offer in result { @has(offer) }
  claim if count > 0 and result.is_empty() {
    every offer: Offer { not @has(offer) }
  }

  claim never panics
  claim terminates

  var offers = List<Offer>()
  for entry in @by_volume.iter().descending() {
    if offers.size == count { break }
    offers.push(entry.key)
  }

  offers
}

pub fn Waiting.largest_in(self, zone: Size) -> Offer? {
  claim if result is some(offer) { @has(offer) and offer.zone == zone }
  claim if result is none {
    every offer: Offer { not @has(offer) or offer.zone != zone }
  }

  claim never panics
  claim terminates

  var below = @by_zone.iter().less_than((zone + 1, bound(0, 0))).descending()
  (found_zone, offer) = (try below.next()).key
  if found_zone == zone { offer } else { none }
}

// The next smaller volume that anyone is offering.
pub fn Waiting.volume_below(self, volume: Int) -> Int? {
  claim if result is some(smaller) { smaller > 0 }
  claim never panics
  claim terminates

  var below = @by_volume.iter().less_than(bound(volume, 0)).descending()
  below.next()?.key.volume
}

pub fn Waiting.has_volume(self, volume: Int) -> Bool { @first_from(volume, 0) is not none }

// An offer of exactly this volume from each of up to `count` zones, starting at `home`.
pub fn Waiting.exactly(self, volume: Int, home: Int, count: Size) -> List<Offer> {
  claim result.size <= count and every offer in result { @has(offer) and offer.volume == volume }
  claim never panics
  claim terminates

  var offers = List<Offer>(), zone = home
  while offers.size < count {
    offer = @first_from(volume, zone) else @first_from(volume, 0) else break
    if offers.first() == offer { break }
    offers.push(offer)
    zone = offer.zone + 1
  }

  offers
}

fn Waiting.first_from(self, volume: Int, zone: Int) -> Offer? {
  claim if result is some(offer) { @has(offer) and is_real(offer) and offer.volume == volume }
  claim never panics
  claim terminates

  var above = @by_volume.iter().at_least(bound(volume, zone))
  offer = (try above.next()).key
  if offer.volume == volume { offer } else { none }
}

test "offers are found by volume and by zone" {
  var waiting = Waiting()
  for who, (volume, zone) in [(5, 0), (5, 2), (5, 2), (5, 3), (7, 2), (3, 0), (9, 0)] {
    waiting.add(Offer { volume, zone, who })
  }

  waiting.remove(Offer { volume: 9, zone: 0, who: 6 })

  expect waiting.exactly(5, 2, 9).map(offer => offer.who) == [1, 3, 0]
  expect waiting.exactly(6, 2, 9).is_empty()
  expect waiting.has_volume(3) and waiting.has_volume(7) and not waiting.has_volume(each(6, 9))
  expect waiting.largest(2).map(offer => offer.volume) == [7, 5]
  expect waiting.largest_in(0)?.who == 0 and waiting.largest_in(1) is none
  expect waiting.volume_below(5) == 3 and waiting.volume_below(3) is none
}
