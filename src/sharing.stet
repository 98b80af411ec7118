// Works out each participant's share. The volumes here are counts of steps.
//
// Handing out steps in order of rank goes on until some line around zones is full. Those behind it
// then have their shares, and everyone else carries on. So this goes from one full line to the
// next.
part proofs/sharing

import ./ceiling { bound, exits, leaves, lets_through, needs_no_exit }
import ./ranking { Claimant, Run, precedes, step_count }
import ./river
import ./round { Participant, Round, Side }
import ./rules { is_in_range, is_sound, pooled }

// `room` is the most that can be delivered for those behind it, if the other side is unrationed.
data Line { inside: List<Bool>, room: Int }

fn Line.new(round: Round, side: Side, inside: [Bool]) -> Line {
  proved require room(round, side, inside) <= Int.max_value()
  claim result.inside == inside and result.room == room(round, side, inside)
  claim never panics

  partners = round.participants.sum(one => if one.side != side and needs_no_exit(inside, one) {
    one.volume
  } else {
    0
  })

  exit_room =
    round.links.sum(link => if leaves(inside, link) { link.limit else Int.max_value() } else { 0 })
  Line { inside, room: partners + exit_room }
}

// Whether a participant is on this side, and has to share what a line lets through.
pub fn is_behind(inside: [Bool], side: Side, one: Participant) -> Bool {
  one.side == side and not needs_no_exit(inside, one)
}

// The round in which everyone's result is their share.
pub fn share_out(round: Round) -> Round {
  proved require is_sound(round)
  claim is_share_out(result, round)
  claim never panics
  claim terminates

  tightest = river.tightest_line(round)
  (sellers, buyers) = (ration(round, :seller, tightest), ration(round, :buyer, tightest))
  shared = at_most(round, List.filled_by(round.participants.size, who => {
    if round.participants[who].side == :seller { sellers[who] } else { buyers[who] }
  }))

  proof sides_agree(round, sellers, buyers, tightest, shared)

  // Each side keeps the full lines that it was rationed by.
  proof shares_are_rationed(round, :seller, sellers, shared)
  proof shares_are_rationed(round, :buyer, buyers, shared)
  shared
}

// The round in which everyone's result is the top of their run.
fn at_most(round: Round, runs: [Run]) -> Round {
  proved require runs.size == round.participants.size
  claim is_like(result, round)
    and every who, one in result.participants { one.volume == runs[who].high }
  claim never panics

  var capped = copy round
  for who, edit one in capped.participants { one.volume = runs[who].high }
  capped
}

pub spec fn is_share_out(shared: Round, round: Round) -> Bool {
  // The shares balance, and none is more than its result.
  is_sound(shared)
    and is_within(shared, round)
    // They can all be delivered together, and they fill some line, so no more could be.
    and lets_through(shared, pooled(shared, :seller))
    and (any inside: List<Bool> { bound(round, inside) == pooled(shared, :seller) })
    and every side: Side { is_rationed(round, side, shared) }
}

// Each participant's run goes from what they've been handed up to the most that they could still
// get. This narrows one side's runs until their tops are the shares.
fn ration(round: Round, side: Side, tightest: [Bool]) -> List<Run> {
  proved require is_in_range(round) and lets_through(round, bound(round, tightest))
  claim are_runs(round, side, result) and are_held_back(round, side, result)
  claim keep_room(round, result, bound(round, tightest))
    and total(round, side, result) == bound(round, tightest)
  claim never panics
  claim terminates

  var runs = List.filled_by(round.participants.size, who => {
    one = round.participants[who]
    Run {
      claimant: Claimant(one, who),
      low: if one.side == side { 0 } else { one.volume },
      high: one.volume,
    }
  })

  proof start_is_sound(round, side, runs, tightest)

  // These lines are all going to fill. Starting from the latest saves finding them again.
  var pending: List<Line> = [Line(round, side, tightest)]
  spec first = pending[0]
  while pending.pop() is some(line) {
    // What's been handed out can be delivered, nothing has been lost, and it has all been fair.
    invariant are_runs(round, side, runs) and is_deliverable(round, side, runs)
    invariant keep_room(round, runs, bound(round, tightest))
    invariant is_in_order(round, side, runs) and are_held_back(round, side, runs)
    invariant every one in pending { one.room == room(round, side, one.inside) }
    invariant pending.has(first) or asked(round, side, runs, tightest) <= first.room
    decreases (total(round, side, runs), pending.size)

    if excess(round, side, runs, line) <= 0 { continue }
    (trial, full) = fill_next_line(round, side, runs, line, edit pending)
    spec before = runs
    runs = hand_out(round, side, runs, trial, full)
    proof {
      handing_out_narrows(round, side, runs, before, trial, full.inside, tightest)
      handing_out_is_deliverable(round, side, runs, before, trial, full.inside)
      handing_out_keeps_room(round, side, runs, before, trial, full.inside, bound(round, tightest))
      handing_out_is_fair(round, side, runs, before, trial, full.inside)
    }
  }

  proof end_is_tight(round, side, runs, tightest)
  runs
}

// Gives everyone the top of their trial run. Those behind the full line can get no more.
fn hand_out(round: Round, side: Side, runs: [Run], trial: [Run], full: Line) -> List<Run> {
  proved require are_runs(round, side, runs) and is_cut_of(trial, runs)
  claim is_handed_out(round, side, result, runs, trial, full.inside)
  claim never panics

  List.filled_by(runs.size, who => {
    low = trial[who].high
    is_final = is_behind(full.inside, side, round.participants[who])
    Run { ..runs[who], low, high: if is_final { low } else { runs[who].high } }
  })
}

// Cuts the runs back to where the next line fills, and returns that line too. It starts from one
// that they overfill, and each cut either fits or shows a line that fills sooner.
fn fill_next_line(
  round: Round,
  side: Side,
  runs: [Run],
  overfull: Line,
  edit pending: List<Line>,
) -> (List<Run>, Line) {
  proved require are_runs(round, side, runs) and is_deliverable(round, side, runs)
  proved require overfull.room
    == room(round, side, overfull.inside)
    < asked(round, side, runs, overfull.inside)
  claim fills(round, side, result.0, runs, result.1.inside)
  claim every one in pending {
    (old pending).has(one) or one.room == room(round, side, one.inside)
  }

  claim (every one in old pending { pending.has(one) })
    and (result.1 == overfull or pending.has(overfull))
  claim never panics
  claim terminates

  var trial = copy runs, line = copy overfull
  loop {
    invariant are_runs(round, side, trial) and is_cut_of(trial, runs)
    invariant line.room == room(round, side, line.inside) < asked(round, side, trial, line.inside)
    decreases total(round, side, trial)

    prove handed(round, side, trial, line.inside) == handed(round, side, runs, line.inside)
    prove asked(round, side, trial, line.inside) <= asked(round, side, runs, line.inside)
    trial = cut_back(round, side, trial, line)
    sooner = most_overfull_line(round, side, trial)
    if excess(round, side, trial, sooner) <= 0 { return (trial, line) }
    pending.push(replace(edit line, sooner))
  }
}

// Ends every run at the first step that a line has no room for.
fn cut_back(round: Round, side: Side, runs: [Run], line: Line) -> List<Run> {
  proved require are_runs(round, side, runs)
  proved require handed(round, side, runs, line.inside)
    <= line.room
    < asked(round, side, runs, line.inside)
  claim is_cut_of(result, runs) and asked(round, side, result, line.inside) == line.room
  claim total(round, side, result) < total(round, side, runs)
  claim never panics
  claim terminates

  behind = runs.filter(run => is_behind(line.inside, side, round.participants[run.claimant.who]))
  proof behind_adds_up(round, side, runs, line.inside, behind)
  rank = ranking.first_refused(behind, step_count(behind) - excess(round, side, runs, line))
  cut = runs.map(run => Run { ..run, high: run.share_at(rank) })
  proof cut_is_fair(cut, runs, rank)
  proof cut_adds_up(round, side, cut, runs, line.inside, behind, rank)
  cut
}

fn most_overfull_line(round: Round, side: Side, runs: [Run]) -> Line {
  proved require are_runs(round, side, runs)
  claim result.room == room(round, side, result.inside)
  claim every inside: List<Bool> {
    asked(round, side, runs, inside) - room(round, side, inside)
      <= asked(round, side, runs, result.inside) - result.room
  }

  claim never panics
  claim terminates

  capped = at_most(round, runs)
  proof tops_are_results(round, side, runs, capped)
  Line(round, side, river.tightest_line(capped))
}

// How far the tops of these runs overfill a line.
fn excess(round: Round, side: Side, runs: [Run], line: Line) -> Int {
  proved require are_runs(round, side, runs) and line.room >= 0
  claim result == asked(round, side, runs, line.inside) - line.room
  claim never panics

  prove asked(round, side, runs, line.inside) <= pooled(round, side)
  runs.sum(run => if is_behind(line.inside, side, round.participants[run.claimant.who]) {
    run.high
  } else {
    0
  }) - line.room
}
