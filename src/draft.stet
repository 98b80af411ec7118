// A pairing that's being built a trade at a time. Whichever trades are added, it can still be
// finished so that it delivers as much as possible.
import ./river { Course, River }
import ./round { Round, Side }
import ./rules { is_sound }
import ./trade { Leg, Trade }
import ./waiting { Offer, Waiting }

pub type Draft {
  pub readonly trades: List<Trade> = [],
  river: River,
  offers: List<Offer>,  // what each participant has left
  sides: List<Side>,
  waiting: [Waiting; 2],  // by side
}

pub fn Draft.new(round: Round) -> Draft {
  proved require is_sound(round)

  var draft = Draft { river: River(round), offers: [], sides: [], waiting: [Waiting(), Waiting()] }
  for who, one in round.participants {
    draft.offers.push(Offer { volume: 0, zone: one.zone, who })
    draft.sides.push(one.side)
    draft.adjust(who, one.volume)
  }

  draft
}

pub fn Draft.offer(self, who: Int) -> Offer { @offers[who] }

// Those whom a participant could trade with, if the river allows.
pub fn Draft.partners(self, who: Int) -> read Waiting { @waiting[Int(@sides[who].opposite())] }

// Whoever has the most left, on either side.
pub fn Draft.largest(self) -> Offer? { @waiting.flat_map(side => side.largest(1)).max() }

fn Draft.adjust(edit self, who: Int, change: Int) {
  edit waiting = @waiting[Int(@sides[who])]
  waiting.remove(@offers[who])
  @offers[who].volume += change
  if @offers[who].volume > 0 { waiting.add(@offers[who]) }
}

fn Draft.seller_first(self, one: Int, other: Int) -> (Offer, Offer) {
  if @sides[one] == :seller {
    (@offers[one], @offers[other])
  } else {
    (@offers[other], @offers[one])
  }
}

fn Draft.record(edit self, seller: Offer, buyer: Offer, take legs: List<Leg>) {
  trade = Trade(seller.who, buyer.who, legs)
  @adjust(seller.who, -trade.volume)
  @adjust(buyer.who, -trade.volume)
  @trades.push(trade)
}

// Adds a trade that finishes the smaller of two offers, and returns whether the river allowed it.
pub fn Draft.pair(edit self, one: Int, other: Int) -> Bool {
  (seller, buyer) = @seller_first(one, other)
  legs =
    @river.book_exactly(seller.zone, buyer.zone, min(seller.volume, buyer.volume)) else return false
  @record(seller, buyer, legs)
  true
}

// Takes back the latest trade.
pub fn Draft.undo(edit self) {
  trade = @trades.pop() else panic("there's a trade to undo")
  @river.cancel(@offers[trade.seller].zone, @offers[trade.buyer].zone, trade.legs)
  @adjust(trade.seller, trade.volume)
  @adjust(trade.buyer, trade.volume)
}

// Always makes progress. It trades as much as will fit along a course that the water now takes, or
// if there's none, strands what the participant has left.
pub fn Draft.follow_river(edit self, who: Int) {
  (side, offer) = (@sides[who], @offers[who])
  course = @river.course(side, offer.zone) else {
    @river.strand(side, offer.zone, offer.volume)
    @adjust(who, -offer.volume)
    return
  }

  partner = @partner_on(course, who)
  wanted = min(offer.volume, partner.volume)
  @river.steer(course, wanted)
  leg = @river.book(course, wanted) else panic("the course has water")
  (seller, buyer) = @seller_first(who, partner.who)

  // The pair is being filed anyway, so whatever can take another route goes for free.
  more = @river.book_up_to(course.from, course.to, wanted - leg.volume)
  @record(seller, buyer, [leg] + more)
}

// The most that `follow_river` could trade along its first course, going by the limits alone.
pub fn Draft.room_on_course(self, who: Int) -> Int {
  course = @river.course(@sides[who], @offers[who].zone) else return 0
  min(@river.room(course), @partner_on(course, who).volume)
}

fn Draft.partner_on(self, course: Course, who: Int) -> Offer {
  @partners(who).largest_in(if @sides[who] == :seller { course.to } else { course.from })
    else panic("water only flows between those who are waiting")
}
