// Reduces the number of filings. A trade usually finishes one participant, so the savings come from
// trades that finish two at once, and from filling a scarce link with a few large trades. Finding
// the very fewest is as hard as subset sum, so this looks for the likeliest savings with a bounded
// effort.
import random
import sorted
import ./draft { Draft }
import ./round { Round }
import ./rules { is_best, is_sound }
import ./trade { Trade }
import ./waiting { Offer }

// How many partners a participant tries in one search, and how many volumes it looks through for
// two that add up to its own. These only bound the time. No volume depends on them.
const max_partners = 16
const max_volumes = 200

// The search is repeated from different openings. The seed is fixed, so that a round always gets
// the same trades.
const seed = 1
const max_attempts = 300
const max_opening_trades = 4
const work_budget = 2_000_000

// Returns trades that deliver as much as `first`, which has to be the most possible, and that are
// no more in number.
pub fn reduce(round: Round, first: [Trade]) -> List<Trade> {
  proved require is_sound(round) and is_best(round, first)
  claim is_best(round, result) and result.size <= first.size
  claim never panics except [sorted.SortedMap.count_one_more]
  claim terminates

  var best = copy first, rng = random.new(seed)
  start = Draft(round)
  for attempt in 0..attempt_count(round) {
    var draft = copy start
    if attempt > 0 { open_at_random(edit draft, edit rng) }
    improve(edit best, draft, round, Set())
  }

  // Someone who can be left stranded needs no trade at all, so an exact match saves nothing for
  // them, and may use up a link that a larger trade would have filled.
  cut_off = start.cut_off()
  if not cut_off.is_empty() { improve(edit best, start, round, cut_off) }

  best
}

// Finishes a draft, and keeps its trades if they're fewer than the best so far.
fn improve(edit best: List<Trade>, take draft: Draft, round: Round, by_size: Set<Int>) {
  proved require draft.round == round and is_best(round, best)
  claim is_best(round, best) and best.size <= (old best).size
  claim never panics except [sorted.SortedMap.count_one_more]
  claim terminates

  trades = pair_largest_first(draft, round, by_size, best.size) else return
  if trades.size < best.size { best = trades }
}

// A small round gets many attempts, and a large one gets one. Each participant makes a few searches
// of the river in an attempt.
fn attempt_count(round: Round) -> Int {
  search_work = round.zones.size + round.links.size + 20
  (work_budget / search_work / (round.participants.size + 1)).clamp(1, max_attempts)
}

// Makes a few trades that the usual order might never try.
fn open_at_random(edit draft: Draft, edit rng: random.Rng) {
  claim draft.round == (old draft).round
  claim never panics except [sorted.SortedMap.count_one_more]
  claim terminates

  for _ in 0..=rng.below(max_opening_trades) {
    waiting = draft.offers.standings.filter(one => one.offer.volume > 0)
    one = rng.choice(waiting) else return
    partner = rng.choice(waiting.filter(other => other.side != one.side)) else return
    if not draft.pair(one.offer.who, partner.offer.who) { draft.follow_river(one.offer.who) }
  }
}

// Finishes a draft. It gives up if it's clearly going to need more than `to_beat` trades. The
// participants in `by_size` look for the largest trade, and the rest look for an exact match first.
fn pair_largest_first(
  take draft: Draft,
  round: Round,
  by_size: Set<Int>,
  to_beat: Size,
) -> List<Trade>? {
  proved require draft.round == round
  claim if result is some(trades) { is_best(round, trades) }
  claim never panics except [sorted.SortedMap.count_one_more]
  claim terminates

  order = List.filled_by(round.participants.size, who => draft.offer(who)).sorted().reversed()
  prove every offer in order { 0 <= offer.who < round.participants.size }
  for offer in order {
    if not by_size.has(offer.who) { _ = finish_in_one(edit draft, offer.who) }
  }

  while draft.offers.largest() is some(offer) {
    decreases draft.left()

    if draft.trades.size > 2 * to_beat { return none }
    has_traded = if by_size.has(offer.who) {
      absorb_largest(edit draft, offer)
    } else {
      finish_in_one(edit draft, offer.who)
        or finish_in_two(edit draft, offer.who)
        or absorb_neighbor(edit draft, offer)
        or absorb_largest(edit draft, offer)
    }

    if not has_traded { draft.follow_river(offer.who) }
  }

  draft.finish()
}

// Whether a try has either left less to pair, or else changed nothing that matters.
spec fn has_tried(draft: Draft, before: Draft, has_worked: Bool) -> Bool {
  if has_worked {
    draft.round == before.round and draft.left() < before.left()
  } else {
    draft.is_like(before)
  }
}

// Pairs a participant with someone who has exactly the same volume left.
fn finish_in_one(edit draft: Draft, who: Int) -> Bool {
  proved require draft.has(who)
  claim has_tried(draft, old draft, result)
  claim never panics except [sorted.SortedMap.count_one_more]
  claim terminates

  offer = draft.offer(who)
  for partner in draft.partners(who).exactly(offer.volume, offer.zone, max_partners) {
    if draft.pair(who, partner.who) { return true }
  }

  false
}

// Pairs a participant with two others whose volumes add up to exactly what it has left.
fn finish_in_two(edit draft: Draft, who: Int) -> Bool {
  proved require draft.has(who) and draft.offer(who).volume > 0
  claim has_tried(draft, old draft, result)
  claim never panics except [sorted.SortedMap.count_one_more]
  claim terminates

  offer = draft.offer(who)
  var larger = offer.volume, tries = 0
  for _ in 0..max_volumes {
    invariant draft.is_like(old draft) and 0 <= tries <= max_partners

    larger = draft.partners(who).volume_below(larger) else break
    smaller = offer.volume - larger
    if larger < smaller or tries == max_partners { break }
    if not draft.partners(who).has_volume(smaller) { continue }
    spec earlier_tries = tries
    for at, partner in draft.partners(who).exactly(larger, offer.zone, max_partners - tries) {
      invariant draft.is_like(old draft) and tries == earlier_tries + at

      tries += 1
      if not draft.pair(who, partner.who) { continue }
      if finish_in_one(edit draft, who) { return true }
      draft.undo()
    }
  }

  false
}

// Finishes someone on the other side in the offer's own zone, which uses no link.
fn absorb_neighbor(edit draft: Draft, offer: Offer) -> Bool {
  proved require draft.has(offer.who) and draft.offer(offer.who) == offer and offer.volume > 0
  claim has_tried(draft, old draft, result)
  claim never panics except [sorted.SortedMap.count_one_more]
  claim terminates

  neighbor = draft.partners(offer.who).largest_in(offer.zone) else return false
  draft.pair(offer.who, neighbor.who)
}

// Finishes the largest on the other side that the river allows, in any zone.
fn absorb_largest(edit draft: Draft, offer: Offer) -> Bool {
  proved require draft.has(offer.who) and draft.offer(offer.who) == offer and offer.volume > 0
  claim has_tried(draft, old draft, result)
  claim never panics except [sorted.SortedMap.count_one_more]
  claim terminates

  // Filling a scarce link with one large trade beats filling it with several small ones.
  least = draft.room_on_course(offer.who)
  for partner in draft.partners(offer.who).largest(max_partners) {
    invariant draft.is_like(old draft)

    if partner.volume < least { break }
    if draft.pair(offer.who, partner.who) { return true }
  }

  false
}
