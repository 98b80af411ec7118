// A pairing that's being built a trade at a time. Whichever trades are added, it can still be
// finished so that it delivers as much as possible.
part proofs/draft

import sorted
import ./offers { Offers, Standing, is_adjusted, is_waiting, left_in, left_in_all }
import ./river { Course, River, volume_of }
import ./round { Round, Side }
import ./rules {
  all_allowed, delivered, is_allowed, is_best, is_sound, is_workable, legs_load, load, paired,
  pooled, zone_total,
}
import ./trade { Leg, Trade }
import ./waiting { Offer, Waiting }

pub type Draft {
  pub readonly trades: List<Trade> = [],
  pub readonly offers: Offers,
  river: River,
  pub readonly round: ProofOnly<Round>,
  most: ProofOnly<Int>,
}
  claim is_unbeaten(@round, @most)
  claim adds_up(@round, @most, @trades, @river, @offers.standings)

pub fn Draft.new(round: Round) -> Draft {
  proved require is_sound(round)
  claim result.round == round
  claim never panics except [sorted.SortedMap.count_one_more]
  claim terminates

  (river, offers) = (River(round), Offers(round.participants))
  proof new_adds_up(round, river, offers.standings)
  spec most = river.total()
  Draft { offers, river, round: proof_only(round), most: proof_only(most) }
}

pub fn Draft.offer(self, who: Int) -> Offer {
  proved require @has(who)

  @offers.standings[who].offer
}

fn Draft.side(self, who: Int) -> Side {
  proved require @has(who)

  @offers.standings[who].side
}

// Those whom a participant could trade with, if the river allows.
pub fn Draft.partners(self, who: Int) -> read Waiting {
  proved require @has(who)
  claim every offer: Offer {
    result.has(offer) == is_waiting(@offers.standings, @side(who).opposite(), offer)
  }

  @offers.on(@side(who).opposite())
}

// The participants who compete for full links, so that any of them might be left stranded.
pub fn Draft.cut_off(self) -> Set<Int> {
  claim never panics
  claim terminates

  (selling, buying) = (@river.cut_off_zones(:seller), @river.cut_off_zones(:buyer))
  var found = Set<Int>()
  for who, one in @offers.standings {
    zones = if one.side == :seller { selling } else { buying }
    if zones[one.offer.zone] { found.add(who) }
  }

  found
}

fn Draft.seller_first(self, one: Int, other: Int) -> (Offer, Offer) {
  proved require @has(one) and @has(other)

  if @side(one) == :seller { (@offer(one), @offer(other)) } else { (@offer(other), @offer(one)) }
}

fn record(
  edit trades: List<Trade>,
  edit offers: Offers,
  seller: Offer,
  buyer: Offer,
  take legs: List<Leg>,
) {
  proved require is_waiting(offers.standings, :seller, seller)
    and is_waiting(offers.standings, :buyer, buyer)
  proved require volume_of(legs) <= min(seller.volume, buyer.volume)
  claim trades.last() is some(trade)
    and trades == old trades + [trade]
    and trade.seller == seller.who
    and trade.buyer == buyer.who
    and trade.legs == old legs
    and trade.volume == volume_of(old legs)
    and is_deducted(offers.standings, (old offers).standings, trade)
  claim never panics except [sorted.SortedMap.count_one_more]
  claim terminates

  trade = Trade(seller.who, buyer.who, legs)
  offers.adjust(seller.who, -trade.volume)
  offers.adjust(buyer.who, -trade.volume)
  trades.push(trade)
}

// Adds a trade that finishes the smaller of two offers, and returns whether the river allowed it.
pub fn Draft.pair(edit self, one: Int, other: Int) -> Bool {
  proved require @could_pair(one, other)
  claim if result { @follows(old self) and @left() < (old self).left() } else { @is_like(old self) }
  claim never panics except [sorted.SortedMap.count_one_more]
  claim terminates

  spec before = self
  (seller, buyer) = @seller_first(one, other)
  legs = @river.book_exactly(seller.zone, buyer.zone, min(seller.volume, buyer.volume)) else {
    proof rerouting_adds_up(before, @river, seller.zone, buyer.zone)
    return false
  }

  record(edit @trades, edit @offers, seller, buyer, legs)
  proof trade_adds_up(before, @river, @offers.standings, seller, buyer, @trades[@trades.size - 1])
  true
}

// Takes back the latest trade.
pub fn Draft.undo(edit self) {
  proved require not @trades.is_empty()
  claim (old self).follows(self)
  claim never panics except [sorted.SortedMap.count_one_more]
  claim terminates

  spec before = self
  proof last_can_be_undone(self)
  trade = @trades.pop() else panic("there's a trade to undo")
  @river.cancel(
    @offers.standings[trade.seller].offer.zone,
    @offers.standings[trade.buyer].offer.zone,
    trade.legs,
  )
  @offers.adjust(trade.seller, trade.volume)
  @offers.adjust(trade.buyer, trade.volume)
  prove is_deducted(before.offers.standings, @offers.standings, trade)
  proof undoing_adds_up(before, @river, @offers.standings, @trades, trade)
}

// Always makes progress. It trades as much as will fit along a course that the water now takes, or
// if there's none, strands what the participant has left.
pub fn Draft.follow_river(edit self, who: Int) {
  proved require @has(who) and @offer(who).volume > 0
  claim @round == old @round and @left() < (old self).left()
  claim never panics except [sorted.SortedMap.count_one_more]
  claim terminates

  course = @river.course(@side(who), @offer(who).zone) else {
    @strand(who)
    return
  }

  (seller, buyer) = @seller_first(who, @partner_on(course, who).who)
  @trade_on(course, seller, buyer)
}

fn Draft.strand(edit self, who: Int) {
  proved require @has(who) and @river.flowing(@side(who), @offer(who).zone) == 0
  claim @round == old @round and @left() == (old self).left() - (old self).offer(who).volume
  claim never panics except [sorted.SortedMap.count_one_more]
  claim terminates

  (side, offer) = (@side(who), @offer(who))
  @river.strand(side, offer.zone, offer.volume)
  @offers.adjust(who, -offer.volume)
}

fn Draft.trade_on(edit self, course: Course, seller: Offer, buyer: Offer) {
  proved require @river.is_taking(course) and seller.zone == course.from and buyer.zone == course.to
  proved require is_waiting(@offers.standings, :seller, seller)
    and is_waiting(@offers.standings, :buyer, buyer)
  claim @round == old @round and @left() < (old self).left()
  claim never panics except [sorted.SortedMap.count_one_more]
  claim terminates

  spec before = self
  legs = @river.book_along(course, min(seller.volume, buyer.volume))
  record(edit @trades, edit @offers, seller, buyer, legs)
  proof trade_adds_up(before, @river, @offers.standings, seller, buyer, @trades[@trades.size - 1])
}

// The most that `follow_river` could trade along its first course, going by the limits alone.
pub fn Draft.room_on_course(self, who: Int) -> Int {
  proved require @has(who)
  claim never panics
  claim terminates

  course = @river.course(@side(who), @offer(who).zone) else return 0
  min(@river.room(course), @partner_on(course, who).volume)
}

fn Draft.partner_on(self, course: Course, who: Int) -> Offer {
  proved require @has(who) and @river.is_taking(course)
  claim is_waiting(@offers.standings, @side(who).opposite(), result)
  claim result.zone == if @side(who) == :seller { course.to } else { course.from }
  claim never panics
  claim terminates

  zone = if @side(who) == :seller { course.to } else { course.from }
  prove left_in(@offers.standings, @side(who).opposite(), zone) > 0
  prove any one in @offers.standings {
    one.offer.zone == zone and is_waiting(@offers.standings, @side(who).opposite(), one.offer)
  }

  @partners(who).largest_in(zone) else panic("water only flows between those who are waiting")
}

// The trades of a draft in which nobody is still waiting, with one for each pair.
pub fn Draft.finish(self) -> List<Trade> {
  proved require every one in @offers.standings { one.offer.volume == 0 }
  claim is_best(@round, result)
  claim never panics
  claim terminates

  proof all_is_delivered(self)
  trade.combine(@trades)
}
