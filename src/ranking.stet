// The order in which steps of water are handed out. There may be far too many to list, so a
// participant's are counted by arithmetic.
part proofs/ranking

import random
import ./round { Participant, last_priority }
import ./volume { Volume }

// What decides a participant's claim to a step. `pooled` is in steps.
pub data Claimant { priority: Int, pooled: Volume, who: Size }

pub fn Claimant.new(one: Participant, who: Size) -> Claimant {
  Claimant { priority: one.priority else last_priority + 1, pooled: one.volume, who }
}

// Whether it comes first when two claimants' priorities and fractions are equal.
fn Claimant.wins_tie(self, other: Claimant) -> Bool {
  @pooled > other.pooled or (@pooled == other.pooled and @who < other.who)
}

// The place in the order of the step that a claimant gets after being handed some others.
pub data Rank { claimant: Claimant, handed: Volume } where handed < claimant.pooled

// The place that's just after this one.
fn Rank.next(self) -> Rank {
  proved require @claimant.who < Size.max_items()

  Rank { ..self, claimant: Claimant { ..@claimant, who: @claimant.who + 1 } }
}

// The steps that take one claimant's share from `low` up to `high`.
pub data Run { claimant: Claimant, low: Volume, high: Volume } where low <= high <= claimant.pooled

// The share once all of the run's steps that come before a rank are handed out.
pub fn Run.share_at(self, rank: Rank) -> Volume {
  claim result == reach(self, rank)
  claim never panics

  (own, other) = (@claimant, rank.claimant)
  if own.priority > other.priority or @low == @high { return @low }
  if own.priority < other.priority { return @high }

  // Step k comes first if (2k + 1) * other.pooled <= most.
  most = (2 * i128(rank.handed) + 1) * own.pooled - if own.wins_tie(other) { 0 } else { 1 }
  count = (most + other.pooled) / (2 * i128(other.pooled))
  Int(count.clamp(@low, @high))
}

// The parts of these runs that come before a rank.
fn before(runs: [Run], rank: Rank) -> List<Run> {
  claim is_part(result, runs) and steps_in(result) == steps_before(runs, rank)
  claim every other: Rank {
    if is_among(result, other) { steps_before(runs, other) == steps_before(result, other) }
  }

  claim never panics

  var parts = List<Run>()
  for at, run in runs {
    invariant is_part(parts, runs[..at]) and steps_in(parts) == steps_before(runs[..at], rank)
    invariant every other: Rank {
      if is_among(parts, other) { other.is_before(rank) }
    }

    invariant every other: Rank {
      if other.is_before(rank) {
        steps_before(runs[..at], other) == steps_before(parts, other)
      }
    }

    part = Run { ..run, high: run.share_at(rank) }
    prove every other: Rank { is_split(run, rank, other) } by { run_splits(run, rank, other) }
    if part.low < part.high { parts.push(part) }
  }

  parts
}

// The parts that don't.
fn from(runs: [Run], rank: Rank) -> List<Run> {
  claim is_part(result, runs) and steps_in(result) == steps_in(runs) - steps_before(runs, rank)
  claim every other: Rank {
    if is_among(result, other) {
      steps_before(runs, other) == steps_before(runs, rank) + steps_before(result, other)
    }
  }

  claim never panics

  var parts = List<Run>()
  for at, run in runs {
    invariant is_part(parts, runs[..at])
    invariant steps_in(parts) == steps_in(runs[..at]) - steps_before(runs[..at], rank)
    invariant every other: Rank {
      if is_among(parts, other) { not other.is_before(rank) }
    }

    invariant every other: Rank {
      if not other.is_before(rank) {
        steps_before(runs[..at], other)
          == steps_before(runs[..at], rank) + steps_before(parts, other)
      }
    }

    part = Run { ..run, low: run.share_at(rank) }
    prove every other: Rank { is_split(run, rank, other) } by { run_splits(run, rank, other) }
    if part.low < part.high { parts.push(part) }
  }

  parts
}

pub fn step_count(runs: [Run]) -> Int {
  proved require steps_in(runs) <= Int.max_value()
  claim result == steps_in(runs)
  claim never panics

  runs.sum(run => run.high - run.low)
}

// The first step that's refused, if just `count` of these runs' steps are handed out. It's a
// quickselect, so its random choices change how long it takes, and never its answer.
pub fn first_refused(runs: [Run], count: Int) -> Rank {
  proved require are_distinct(runs) and 0 <= count < steps_in(runs) <= Int.max_value()
  claim steps_before(runs, result) == count
  claim never panics
  claim terminates

  var undecided = runs.filter(run => run.low < run.high), left = count, rng = random.new(1)
  loop {
    invariant are_distinct(undecided) and every run in undecided { run.low < run.high }
    invariant 0 <= left < steps_in(undecided) <= Int.max_value()
    invariant every rank: Rank {
      if is_among(undecided, rank) {
        steps_before(runs, rank) == count - left + steps_before(undecided, rank)
      }
    }

    decreases steps_in(undecided)

    run = undecided[rng.below(undecided.size)]
    pivot = Rank { claimant: run.claimant, handed: run.low + (run.high - run.low) / 2 }
    prove is_among(undecided, pivot)
    proof next_adds_one(undecided, pivot)
    earlier = before(undecided, pivot)
    if step_count(earlier) > left {
      undecided = earlier
      continue
    }

    later = from(undecided, pivot.next())
    handed = step_count(undecided) - step_count(later)
    if handed > left { return pivot }
    (undecided, left) = (later, left - handed)
  }
}
