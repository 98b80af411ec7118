// Why the shares are fair and lose nothing. What's been handed out can always be delivered, what
// could still be handed out is always enough, and anyone who's been refused is behind a full line.
part of sharing

// The most that can be delivered for those behind a line.
pub spec fn room(round: Round, side: Side, inside: [Bool]) -> Int {
  round.participants.sum(one => if one.side != side and needs_no_exit(inside, one) {
    one.volume
  } else {
    0
  }) + exits(round.links, inside)
}

// Whether two rounds have the same river, and the same zone and side for each participant.
pub spec fn is_like(round: Round, other: Round) -> Bool {
  round.zones == other.zones
    and round.links == other.links
    and round.participants.size == other.participants.size
    and every who, one in round.participants {
      one.zone == other.participants[who].zone and one.side == other.participants[who].side
    }
}

pub spec fn is_within(shared: Round, round: Round) -> Bool {
  is_like(shared, round)
    and every who, one in shared.participants { one.volume <= round.participants[who].volume }
}

// Whether everyone on this side who's short is behind a line that's full of better claims.
pub spec fn is_rationed(round: Round, side: Side, shared: Round) -> Bool {
  shared.participants.size == round.participants.size and every who, one in round.participants {
    if one.side == side and shared.participants[who].volume < one.volume {
      any inside: List<Bool> { shuts_out(round, shared, inside, who) }
    }
  }
}

pub spec fn shuts_out(round: Round, shared: Round, inside: [Bool], who: Size) -> Bool {
  one = round.participants.get(who) else return false
  shared.participants.size == round.participants.size
    and is_behind(inside, one.side, one)
    and shared.participants.sum(each => if is_behind(inside, one.side, each) {
      each.volume
    } else {
      0
    }) == room(round, one.side, inside)
    and every other, each in round.participants {
      share = shared.participants[other].volume
      if is_behind(inside, one.side, each) and share > 0 {
        precedes(
          Claimant(each, other),
          share - 1,
          Claimant(one, who),
          shared.participants[who].volume,
        )
      }
    }
}

// Whether each participant has their own run, and the other side counts at its full results.
spec fn are_runs(round: Round, side: Side, runs: [Run]) -> Bool {
  is_in_range(round)
    and runs.size == round.participants.size
    and every who, one in round.participants {
      runs[who].claimant == Claimant(one, who) and (one.side == side or runs[who].low == one.volume)
    }
}

// The sum of `amount` over the runs of the participants who pass a test.
spec fn over(
  round: Round,
  runs: [Run],
  counts: fn(Participant) -> Bool,
  amount: fn(Run) -> Int,
) -> Int {
  range_list(0, round.participants.size)
    .sum(who => if counts(round.participants[who]) and runs.get(who) is some(run) {
      amount(run)
    } else {
      0
    })
}

spec fn total(round: Round, side: Side, runs: [Run]) -> Int {
  over(round, runs, one => one.side == side, run => run.high)
}

// What those behind a line could still get, and what they've been handed.
spec fn asked(round: Round, side: Side, runs: [Run], inside: [Bool]) -> Int {
  over(round, runs, one => is_behind(inside, side, one), run => run.high)
}

spec fn handed(round: Round, side: Side, runs: [Run], inside: [Bool]) -> Int {
  over(round, runs, one => is_behind(inside, side, one), run => run.low)
}

// A line's ceiling, if everyone's result were the top of their run.
spec fn top_bound(round: Round, runs: [Run], inside: [Bool]) -> Int {
  over(round, runs, one => needs_no_exit(inside, one), run => run.high) + exits(round.links, inside)
}

spec fn is_deliverable(round: Round, side: Side, runs: [Run]) -> Bool {
  every inside: List<Bool> {
    handed(round, side, runs, inside) <= room(round, side, inside)
  }
}

spec fn keep_room(round: Round, runs: [Run], most: Int) -> Bool {
  every inside: List<Bool> { top_bound(round, runs, inside) >= most }
}

// Whether each of one claimant's steps in a range comes before each of another's.
spec fn all_precede(
  one: Claimant,
  low: Int,
  high: Int,
  other: Claimant,
  other_low: Int,
  other_high: Int,
) -> Bool {
  every a in low..high {
    every b in other_low..other_high { precedes(one, a, other, b) }
  }
}

// Whether every step that's been handed out comes before every step that still might be.
spec fn is_in_order(round: Round, side: Side, runs: [Run]) -> Bool {
  every who, run in runs {
    if round.participants.get(who)?.side == side {
      every other in runs {
        all_precede(run.claimant, 0, run.low, other.claimant, other.low, other.high)
      }
    }
  }
}

spec fn are_held_back(round: Round, side: Side, runs: [Run]) -> Bool {
  every who, run in runs {
    if run.high < run.claimant.pooled {
      any inside: List<Bool> { holds_back(round, side, runs, inside, who) }
    }
  }
}

// Whether a participant is behind a line that's full for good, of steps that come before their
// next.
spec fn holds_back(round: Round, side: Side, runs: [Run], inside: [Bool], who: Int) -> Bool {
  own = runs.get(who) else return false
  runs.size == round.participants.size
    and is_behind(inside, side, round.participants[who])
    and asked(round, side, runs, inside) == room(round, side, inside)
    and every other, run in runs {
      if is_behind(inside, side, round.participants[other]) {
        run.low == run.high
          and every step in 0..run.low { precedes(run.claimant, step, own.claimant, own.high) }
      }
    }
}

// Whether these are the same runs, less some steps that come after all that are left.
spec fn is_cut_of(cut: [Run], runs: [Run]) -> Bool {
  cut.size == runs.size
    and (every who, run in cut {
      run.claimant == runs[who].claimant and run.low == runs[who].low and run.high <= runs[who].high
    })
    and every run in cut {
      every who, other in cut {
        all_precede(run.claimant, run.low, run.high, other.claimant, other.high, runs[who].high)
      }
    }
}

// Whether a cut of the runs can be delivered, and just fills a line that they overfill.
spec fn fills(round: Round, side: Side, trial: [Run], runs: [Run], full: [Bool]) -> Bool {
  are_runs(round, side, runs)
    and is_cut_of(trial, runs)
    and asked(round, side, trial, full) == room(round, side, full) < asked(round, side, runs, full)
    and every inside: List<Bool> {
      asked(round, side, trial, inside) <= room(round, side, inside)
    }
}

spec fn is_handed_out(
  round: Round,
  side: Side,
  runs: [Run],
  before: [Run],
  trial: [Run],
  full: [Bool],
) -> Bool {
  runs.size == before.size == trial.size == round.participants.size and every who, run in runs {
    run.claimant == before[who].claimant
      and run.low == trial[who].high
      and run.high
        == if is_behind(full, side, round.participants[who]) { run.low } else { before[who].high }
  }
}

proof fn bound_splits(round: Round, side: Side, runs: [Run], inside: [Bool]) {
  require are_runs(round, side, runs), inside.size <= Size.max_items()
  claim top_bound(round, runs, inside)
    == room(round, side, inside) + total(round, side, runs) - asked(round, side, runs, inside)
}

// Around no zones or all of them, the ceiling is one side's total.
spec fn open_line(round: Round, side: Side) -> [Bool] {
  range_list(0, round.zones.size).map(_ => side == :buyer)
}

proof fn open_line_is_total(round: Round, side: Side, runs: [Run]) {
  require are_runs(round, side, runs)
  claim top_bound(round, runs, open_line(round, side))
    == total(round, side, runs)
    <= pooled(round, side)
}

proof fn bounds_match(round: Round, runs: [Run], capped: Round, inside: [Bool]) {
  require is_like(capped, round),
    runs.size == round.participants.size,
    inside.size <= Size.max_items()
  require every who, one in capped.participants { one.volume == runs[who].high }
  claim bound(capped, inside) == top_bound(round, runs, inside)
}

proof fn tops_are_results(round: Round, side: Side, runs: [Run], capped: Round) {
  require are_runs(round, side, runs), is_like(capped, round)
  require every who, one in capped.participants { one.volume == runs[who].high }
  claim is_in_range(capped)
  claim any inside: List<Bool> { bound(capped, inside) <= pooled(round, side) }
  claim every inside: List<Bool> {
    bound(capped, inside)
        == room(round, side, inside) + total(round, side, runs) - asked(round, side, runs, inside)
      and asked(round, side, runs, inside) <= total(round, side, runs)
  }

  prove pooled(capped, :seller) <= pooled(round, :seller)
    and pooled(capped, :buyer) <= pooled(round, :buyer)

  open_line_is_total(round, side, runs)
  bounds_match(round, runs, capped, open_line(round, side))
  prove every inside: List<Bool> {
    bound(capped, inside)
      == room(round, side, inside) + total(round, side, runs) - asked(round, side, runs, inside)
  } by {
    bounds_match(round, runs, capped, inside)
    bound_splits(round, side, runs, inside)
  }
}

proof fn start_is_sound(round: Round, side: Side, runs: [Run], tightest: [Bool]) {
  require are_runs(round, side, runs),
    tightest.size <= Size.max_items(),
    lets_through(round, bound(round, tightest))
  require every who, one in round.participants {
    runs[who].high == one.volume and (one.side != side or runs[who].low == 0)
  }

  claim is_deliverable(round, side, runs) and keep_room(round, runs, bound(round, tightest))
  claim room(round, side, tightest) <= Int.max_value()

  tops_are_results(round, side, runs, round)
}

proof fn end_is_tight(round: Round, side: Side, runs: [Run], tightest: [Bool]) {
  require are_runs(round, side, runs),
    tightest.size <= Size.max_items(),
    keep_room(round, runs, bound(round, tightest))
  require asked(round, side, runs, tightest) <= room(round, side, tightest)
  claim total(round, side, runs) == bound(round, tightest)

  open_line_is_total(round, side, runs)
}

spec fn is_run_behind(round: Round, side: Side, inside: [Bool], run: Run) -> Bool {
  round.participants.get(run.claimant.who) is some(one) and is_behind(inside, side, one)
}

proof fn behind_adds_up(round: Round, side: Side, runs: [Run], inside: [Bool], behind: [Run]) {
  require are_runs(round, side, runs), inside.size <= Size.max_items()
  require behind == runs.filter(run => is_run_behind(round, side, inside, run))
  claim ranking.are_distinct(behind)
  claim ranking.steps_in(behind)
    == asked(round, side, runs, inside) - handed(round, side, runs, inside)
    <= Int.max_value()

  ranking.places_are_distinct(runs)
  prove asked(round, side, runs, inside) <= pooled(round, side)
}

proof fn cut_adds_up(
  round: Round,
  side: Side,
  cut: [Run],
  runs: [Run],
  inside: [Bool],
  behind: [Run],
  rank: ranking.Rank,
) {
  require are_runs(round, side, runs), inside.size <= Size.max_items()
  require behind == runs.filter(run => is_run_behind(round, side, inside, run))
  require cut.size == runs.size,
    every who, run in cut { run.high == ranking.reach(runs[who], rank) }
  claim asked(round, side, cut, inside)
    == handed(round, side, runs, inside) + ranking.steps_before(behind, rank)
  claim total(round, side, cut) - asked(round, side, cut, inside)
    <= total(round, side, runs) - asked(round, side, runs, inside)
}

proof fn cut_is_fair(cut: [Run], runs: [Run], rank: ranking.Rank) {
  require cut.size == runs.size,
    every who, run in cut {
      run.claimant == runs[who].claimant
        and run.low == runs[who].low
        and run.high == ranking.reach(runs[who], rank)
    }

  claim is_cut_of(cut, runs)

  prove every i, run in cut {
    every j, other in cut {
      every a in run.low..run.high {
        every b in other.high..runs[j].high { precedes(run.claimant, a, other.claimant, b) }
      }
    }
  } by {
    ranking.reach_keeps_order(runs[i], a, runs[j], b, rank)
  }
}

proof fn handing_out_narrows(
  round: Round,
  side: Side,
  runs: [Run],
  before: [Run],
  trial: [Run],
  full: [Bool],
  other: [Bool],
) {
  require full.size <= Size.max_items(), other.size <= Size.max_items()
  require fills(round, side, trial, before, full),
    is_handed_out(round, side, runs, before, trial, full)
  claim are_runs(round, side, runs) and 0 <= total(round, side, runs) < total(round, side, before)
  claim asked(round, side, runs, full) == room(round, side, full)
  claim asked(round, side, runs, other) <= asked(round, side, before, other)

  prove asked(round, side, runs, full) == asked(round, side, trial, full)
  prove total(round, side, runs) - asked(round, side, runs, full)
    == total(round, side, before) - asked(round, side, before, full)
}

proof fn handing_out_is_deliverable(
  round: Round,
  side: Side,
  runs: [Run],
  before: [Run],
  trial: [Run],
  full: [Bool],
) {
  require full.size <= Size.max_items()
  require fills(round, side, trial, before, full),
    is_handed_out(round, side, runs, before, trial, full)
  claim is_deliverable(round, side, runs)
}

// The zones inside both of two lines, or else those inside either.
spec fn merged(round: Round, one: [Bool], other: [Bool], needs_both: Bool) -> [Bool] {
  require one.size <= Size.max_items(), other.size <= Size.max_items()

  range_list(0, round.zones.size).map(zone => {
    (a, b) = (one.get(zone) else false, other.get(zone) else false)
    if needs_both { a and b } else { a or b }
  })
}

// The two lines that are merged from any two have no more room on their links between them.
proof fn merging_adds_no_exit(round: Round, one: [Bool], other: [Bool]) {
  require is_in_range(round), one.size <= Size.max_items(), other.size <= Size.max_items()
  claim exits(round.links, merged(round, one, other, true))
      + exits(round.links, merged(round, one, other, false))
    <= exits(round.links, one) + exits(round.links, other)
}

proof fn handing_out_keeps_room(
  round: Round,
  side: Side,
  runs: [Run],
  before: [Run],
  trial: [Run],
  full: [Bool],
  most: Int,
) {
  require full.size <= Size.max_items(), keep_room(round, before, most)
  require fills(round, side, trial, before, full),
    is_handed_out(round, side, runs, before, trial, full)
  claim keep_room(round, runs, most)

  bound_splits(round, side, trial, full)
  prove every inside: List<Bool> { top_bound(round, runs, inside) >= most } by {
    (narrow, wide) =
      (merged(round, inside, full, side == :seller), merged(round, inside, full, side != :seller))
    merging_adds_no_exit(round, inside, full)
    bound_splits(round, side, trial, narrow)
    prove top_bound(round, runs, inside) + top_bound(round, trial, full)
      >= top_bound(round, before, wide) + top_bound(round, trial, narrow)
  }
}

proof fn handing_out_is_fair(
  round: Round,
  side: Side,
  runs: [Run],
  before: [Run],
  trial: [Run],
  full: [Bool],
) {
  require full.size <= Size.max_items(),
    is_in_order(round, side, before),
    are_held_back(round, side, before)
  require fills(round, side, trial, before, full),
    is_handed_out(round, side, runs, before, trial, full)
  claim is_in_order(round, side, runs)
  claim are_held_back(round, side, runs)

  prove asked(round, side, runs, full) == asked(round, side, trial, full)
  prove every who, run in runs {
    if run.high < before[who].high { holds_back(round, side, runs, full, who) }
  }

  prove every who in 0..runs.size {
    every inside: List<Bool> {
      if holds_back(round, side, before, inside, who) { holds_back(round, side, runs, inside, who) }
    }
  }
}

// Each side was rationed against the other's full results, but their shares still fit together.
proof fn sides_agree(round: Round, sellers: [Run], buyers: [Run], tightest: [Bool], shared: Round) {
  require are_runs(round, :seller, sellers),
    are_runs(round, :buyer, buyers),
    is_like(shared, round),
    tightest.size <= Size.max_items()
  require every who, one in shared.participants {
    one.volume == if one.side == :seller { sellers[who].high } else { buyers[who].high }
  }

  spec most = bound(round, tightest)

  require keep_room(round, sellers, most), total(round, :seller, sellers) == most
  require keep_room(round, buyers, most), total(round, :buyer, buyers) == most

  claim is_sound(shared) and is_within(shared, round) and pooled(shared, :seller) == most
  claim lets_through(shared, most)

  prove pooled(shared, :seller) == total(round, :seller, sellers)
    and pooled(shared, :buyer) == total(round, :buyer, buyers)
  prove pooled(shared, :seller) <= pooled(round, :seller)
  prove every inside: List<Bool> { bound(shared, inside) >= most } by {
    (both, either) = (merged(round, inside, tightest, true), merged(round, inside, tightest, false))
    merging_adds_no_exit(round, inside, tightest)
    prove bound(shared, inside) + bound(round, tightest)
      >= top_bound(round, sellers, both) + top_bound(round, buyers, either)
  }
}

proof fn shares_are_rationed(round: Round, side: Side, runs: [Run], shared: Round) {
  require are_runs(round, side, runs), are_held_back(round, side, runs), is_like(shared, round)
  require every who, one in shared.participants { one.side != side or one.volume == runs[who].high }
  claim is_rationed(round, side, shared)

  prove every who in 0..runs.size {
    every inside: List<Bool> {
      if holds_back(round, side, runs, inside, who) { shuts_out(round, shared, inside, who) }
    }
  }
}
