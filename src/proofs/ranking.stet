// The order of the steps, and why counting by arithmetic follows it.
part of ranking

// Whether one claimant's step after `handed` comes before another's after `other_handed`.
pub spec fn precedes(one: Claimant, handed: Int, other: Claimant, other_handed: Int) -> Bool {
  opaque

  (own, others) = ((2 * handed + 1) * other.pooled, (2 * other_handed + 1) * one.pooled)
  if one.priority != other.priority { return one.priority < other.priority }
  if own != others { return own < others }
  if one.pooled != other.pooled { one.pooled > other.pooled } else { one.who < other.who }
}

spec fn comes_before(one: Claimant, handed: Int, rank: Rank) -> Bool {
  precedes(one, handed, rank.claimant, rank.handed)
}

spec fn Rank.is_before(self, other: Rank) -> Bool { comes_before(@claimant, @handed, other) }

// How many of a claimant's steps come before a rank, if they have the same priority.
spec fn count_before(one: Claimant, rank: Rank) -> Int {
  opaque

  other = rank.claimant
  most = (2 * rank.handed + 1) * one.pooled - if one.wins_tie(other) { 0 } else { 1 }
  (most + other.pooled) / (2 * other.pooled)
}

// Where a run's steps stop coming before a rank.
pub spec fn reach(run: Run, rank: Rank) -> Int {
  opaque

  claim run.low <= result <= run.high

  if run.claimant.priority > rank.claimant.priority { return run.low }
  if run.claimant.priority < rank.claimant.priority { return run.high }
  max(run.low, min(run.high, count_before(run.claimant, rank)))
}

pub spec fn steps_in(runs: [Run]) -> Int { runs.sum(run => run.high - run.low) }

pub spec fn steps_before(runs: [Run], rank: Rank) -> Int {
  runs.sum(run => reach(run, rank) - run.low)
}

spec fn Run.has(self, rank: Rank) -> Bool {
  @claimant == rank.claimant and @low <= rank.handed < @high
}

spec fn is_among(runs: [Run], rank: Rank) -> Bool {
  any run in runs { run.has(rank) }
}

spec fn runs_of(runs: [Run], who: Int) -> Int {
  runs.sum(run => if run.claimant.who == who { 1 } else { 0 })
}

// Whether nobody has two runs.
pub spec fn are_distinct(runs: [Run]) -> Bool {
  (every run in runs { run.claimant.who < Size.max_items() })
    and every who: Int { runs_of(runs, who) <= 1 }
}

spec fn is_part(parts: [Run], runs: [Run]) -> Bool {
  (every run in parts { run.low < run.high })
    and (every rank: Rank {
      if is_among(parts, rank) { is_among(runs, rank) }
    })
    and (every who: Int { runs_of(parts, who) <= runs_of(runs, who) })
    and (every part in parts {
      any run in runs { run.claimant == part.claimant }
    })
}

proof fn reach_is_right(run: Run, handed: Int, rank: Rank) {
  require run.low <= handed < run.high
  claim (handed < reach(run, rank)) == comes_before(run.claimant, handed, rank)
}

// If the first comes before the second, and the third doesn't, the first comes before the third.
// Counting steps at a rank only works because of this.
proof fn order_holds(one: Claimant, a: Int, two: Claimant, b: Int, three: Claimant, c: Int) {
  require 0 <= a < one.pooled, 0 <= b < two.pooled, 0 <= c < three.pooled
  require precedes(one, a, two, b), not precedes(three, c, two, b)
  claim precedes(one, a, three, c)
}

proof fn reach_grows(run: Run, earlier: Rank, later: Rank) {
  require not later.is_before(earlier)
  claim reach(run, earlier) <= reach(run, later)

  handed = reach(run, later)
  if handed < reach(run, earlier) { reach_is_right(run, handed, earlier) }
}

// Whether a run's steps before `cut` and its steps from there on are on the right sides of `other`.
spec fn is_split(run: Run, cut: Rank, other: Rank) -> Bool {
  middle = Volume(reach(run, cut))
  (head, tail) = (Run { ..run, high: middle }, Run { ..run, low: middle })
  if other.is_before(cut) {
    not tail.has(other) and reach(head, other) == reach(run, other)
  } else {
    not head.has(other) and reach(tail, other) == reach(run, other)
  }
}

proof fn run_splits(run: Run, cut: Rank, other: Rank) {
  claim is_split(run, cut, other)

  if other.is_before(cut) { reach_grows(run, other, cut) } else { reach_grows(run, cut, other) }
}

proof fn next_adds_one(runs: [Run], rank: Rank) {
  require rank.claimant.who < Size.max_items(), runs_of(runs, rank.claimant.who) <= 1
  claim if runs_of(runs, rank.claimant.who) == 0 {
    steps_before(runs, rank.next()) == steps_before(runs, rank)
  }

  claim if is_among(runs, rank) {
    steps_before(runs, rank.next()) == steps_before(runs, rank) + 1
  }

  if runs.last() is some(last) { next_adds_one(runs[..runs.size - 1], rank) }
}

pub proof fn places_are_distinct(runs: [Run]) {
  require runs.size <= Size.max_items(), every at, run in runs { run.claimant.who == at }
  claim every who: Int {
    runs_of(runs, who) == if 0 <= who < runs.size { 1 } else { 0 }
  }

  if not runs.is_empty() { places_are_distinct(runs[..runs.size - 1]) }
}

// A step that's handed out before a rank comes before any that isn't.
pub proof fn reach_keeps_order(one: Run, a: Int, other: Run, b: Int, rank: Rank) {
  require one.low <= a < reach(one, rank), reach(other, rank) <= b < other.high
  claim precedes(one.claimant, a, other.claimant, b)

  reach_is_right(one, a, rank)
  reach_is_right(other, b, rank)
  order_holds(one.claimant, a, rank.claimant, rank.handed, other.claimant, b)
}
