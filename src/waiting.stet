// The participants on one side who still have volume to pair, indexed by that volume.
import sorted { SortedSet }

pub data Offer { volume: Int, zone: Int, who: Int }

Offer is Ordered

pub type Waiting {
  by_volume: SortedSet<Offer> = SortedSet(),
  by_zone: SortedSet<(Int, Offer)> = SortedSet(),
}

pub fn Waiting.new() -> Waiting { Waiting {} }

pub fn Waiting.add(edit self, offer: Offer) {
  _ = @by_volume.add(offer)
  _ = @by_zone.add((offer.zone, offer))
}

pub fn Waiting.remove(edit self, offer: Offer) {
  _ = @by_volume.remove(offer)
  _ = @by_zone.remove((offer.zone, offer))
}

// Sorts before every real offer of this volume and zone.
fn bound(volume: Int, zone: Int) -> Offer { Offer { volume, zone, who: -1 } }

// Up to `count` offers, largest first.
pub fn Waiting.largest(self, count: Size) -> List<Offer> {
  var offers = List<Offer>()
  for offer in @by_volume.iter().descending() {
    if offers.size == count { break }
    offers.push(offer)
  }

  offers
}

pub fn Waiting.largest_in(self, zone: Int) -> Offer? {
  var below = @by_zone.iter().less_than((zone + 1, bound(0, 0))).descending()
  (found_zone, offer) = try below.next()
  if found_zone == zone { offer } else { none }
}

// The next smaller volume that anyone is offering.
pub fn Waiting.volume_below(self, volume: Int) -> Int? {
  var below = @by_volume.iter().less_than(bound(volume, 0)).descending()
  below.next()?.volume
}

pub fn Waiting.has_volume(self, volume: Int) -> Bool { @first_from(volume, 0) is not none }

// An offer of exactly this volume from each of up to `count` zones, starting at `home`.
pub fn Waiting.exactly(self, volume: Int, home: Int, count: Size) -> List<Offer> {
  var offers = List<Offer>(), zone = home
  while offers.size < count {
    offer = @first_from(volume, zone) else @first_from(volume, 0) else break
    if offers.first() == offer { break }
    offers.push(offer)
    zone = offer.zone + 1
  }

  offers
}

fn Waiting.first_from(self, volume: Int, zone: Int) -> Offer? {
  var above = @by_volume.iter().at_least(bound(volume, zone))
  offer = try above.next()
  if offer.volume == volume { offer } else { none }
}

test "offers are found by volume and by zone" {
  var waiting = Waiting()
  for who, (volume, zone) in [(5, 0), (5, 2), (5, 2), (5, 3), (7, 2), (3, 0), (9, 0)] {
    waiting.add(Offer { volume, zone, who })
  }

  waiting.remove(Offer { volume: 9, zone: 0, who: 6 })

  expect waiting.exactly(5, 2, 9).map(offer => offer.who) == [1, 3, 0]
  expect waiting.exactly(6, 2, 9).is_empty()
  expect waiting.has_volume(3) and waiting.has_volume(7) and not waiting.has_volume(each(6, 9))
  expect waiting.largest(2).map(offer => offer.volume) == [7, 5]
  expect waiting.largest_in(0)?.who == 0 and waiting.largest_in(1) is none
  expect waiting.volume_below(5) == 3 and waiting.volume_below(3) is none
}
