// Why a draft can always be finished with nothing lost: its trades, its river and its offers
// account for the whole round between them, after every move.
part of draft

pub spec fn Draft.has(self, who: Int) -> Bool { 0 <= who < @offers.standings.size }

pub spec fn Draft.left(self) -> Int { left_in_all(@offers.standings) }

// Whether these are a seller and a buyer who both have some volume left.
pub spec fn Draft.could_pair(self, one: Int, other: Int) -> Bool {
  @offers.standings.get(one) is some(first)
    and @offers.standings.get(other) is some(second)
    and first.side != second.side
    and first.offer.volume > 0
    and second.offer.volume > 0
}

// Whether two drafts only differ in where the unbooked water flows.
pub spec fn Draft.is_like(self, other: Draft) -> Bool {
  @round == other.round and @trades == other.trades and @offers.standings == other.offers.standings
}

// Whether this is `before`, with one more trade.
pub spec fn Draft.follows(self, before: Draft) -> Bool {
  @round == before.round
    and @trades.last() is some(trade)
    and @trades == before.trades + [trade]
    and is_deducted(@offers.standings, before.offers.standings, trade)
}

spec fn is_deducted(standings: [Standing], before: [Standing], trade: Trade) -> Bool {
  standings.size == before.size
    and left_in_all(standings) == left_in_all(before) - 2 * trade.volume
    and (every who, one in standings {
      one.side == before[who].side
        and one.offer.zone == before[who].offer.zone
        and one.offer.who == before[who].offer.who
        and one.offer.volume
          == before[who].offer.volume
            - if who == trade.seller or who == trade.buyer { trade.volume } else { 0 }
    })
    and before.get(trade.seller) is some(seller)
    and before.get(trade.buyer) is some(buyer)
    and every zone: Int {
      left_in(standings, :seller, zone)
          == left_in(before, :seller, zone)
            - (if zone == seller.offer.zone { trade.volume } else { 0 })
        and left_in(standings, :buyer, zone)
          == left_in(before, :buyer, zone)
            - (if zone == buyer.offer.zone { trade.volume } else { 0 })
    }
}

spec fn is_unbeaten(round: Round, most: Int) -> Bool {
  most <= pooled(round, :seller) and every rival: List<Trade> {
    if is_workable(round, rival) { delivered(rival) <= most }
  }
}

spec fn adds_up(
  round: Round,
  most: Int,
  trades: [Trade],
  river: River,
  standings: [Standing],
) -> Bool {
  river.round == round
    and river.accounts_for(trades, most)
    and standings.size == round.participants.size
    and (every who, one in round.participants {
      standings[who].side == one.side
        and standings[who].offer.zone == one.zone
        and paired(trades, who) + standings[who].offer.volume <= one.volume
    })
    and (every zone in 0..round.zones.size {
      river.unbooked(:seller, zone) == left_in(standings, :seller, zone)
        and river.unbooked(:buyer, zone) == left_in(standings, :buyer, zone)
    })
    and left_in_all(standings) + 2 * delivered(trades) <= Int.max_value()
}

proof fn new_adds_up(round: Round, river: River, standings: [Standing]) {
  require river.round == round, standings.size == round.participants.size
  require every who, one in round.participants {
    standings[who].side == one.side
      and standings[who].offer.zone == one.zone
      and standings[who].offer.volume == one.volume
  }

  claim left_in_all(standings) == pooled(round, :seller) + pooled(round, :buyer)
  claim every zone: Int {
    left_in(standings, :seller, zone) == zone_total(round, :seller, zone)
  }

  claim every zone: Int {
    left_in(standings, :buyer, zone) == zone_total(round, :buyer, zone)
  }
}

proof fn rerouting_adds_up(before: Draft, river: River, from: Int, to: Int) {
  require river.has_booked(before.river, from, to, [])
  claim adds_up(before.round, before.most, before.trades, river, before.offers.standings)
}

proof fn trade_adds_up(
  before: Draft,
  river: River,
  standings: [Standing],
  seller: Offer,
  buyer: Offer,
  trade: Trade,
) {
  require is_waiting(before.offers.standings, :seller, seller),
    is_waiting(before.offers.standings, :buyer, buyer)
  require trade.seller == seller.who,
    trade.buyer == buyer.who,
    trade.volume == volume_of(trade.legs) > 0
  require river.has_booked(before.river, seller.zone, buyer.zone, trade.legs),
    river.can_take(trade.legs, seller.zone, buyer.zone)
  require is_deducted(standings, before.offers.standings, trade)
  claim adds_up(before.round, before.most, before.trades + [trade], river, standings)

  prove is_allowed(before.round, trade)
  prove river.accounts_for(before.trades + [trade], before.most)
}

proof fn last_can_be_undone(draft: Draft) {
  require draft.trades.size > 0

  spec trade = draft.trades[draft.trades.size - 1]
  spec standings = draft.offers.standings
  claim is_allowed(draft.round, trade)
  claim draft.river.can_take(
    trade.legs,
    standings[trade.seller].offer.zone,
    standings[trade.buyer].offer.zone,
  )
  claim draft.river.can_add(
    standings[trade.seller].offer.zone,
    standings[trade.buyer].offer.zone,
    trade.legs,
  )
  claim every one in standings { one.offer.volume + trade.volume <= Int.max_value() }

  prove is_allowed(draft.round, trade) and trade.volume <= delivered(draft.trades)
  prove every link: Int { legs_load(trade.legs, link) <= load(draft.trades, link) }
  prove every zone: Int { left_in(standings, :seller, zone) <= left_in_all(standings) }
  prove every zone: Int { left_in(standings, :buyer, zone) <= left_in_all(standings) }
}

proof fn undoing_adds_up(
  before: Draft,
  river: River,
  standings: [Standing],
  trades: [Trade],
  trade: Trade,
) {
  require before.trades == trades + [trade], is_deducted(before.offers.standings, standings, trade)
  require before.river.has_booked(
    river,
    standings[trade.seller].offer.zone,
    standings[trade.buyer].offer.zone,
    trade.legs,
  )
  claim adds_up(before.round, before.most, trades, river, standings)

  prove is_allowed(before.round, trade)
  prove river.accounts_for(trades, before.most)
}

proof fn all_is_delivered(draft: Draft) {
  require every one in draft.offers.standings { one.offer.volume == 0 }
  claim is_workable(draft.round, draft.trades) and delivered(draft.trades) == draft.most
  claim every link in 0..draft.round.links.size { load(draft.trades, link) <= Int.max_value() }

  draft.river.is_empty_once_dry()
}
