// Works out each participant's share. The volumes here are counts of steps.
//
// Handing out steps in order of rank goes on until some line around zones is full. Those behind it
// then have their shares, and everyone else carries on. So this goes from one full line to the
// next.
import ./ceiling { leaves, needs_no_exit }
import ./ranking { Claimant, Run, step_count }
import ./river
import ./round { Participant, Round, Side }

// `room` is the most that can be delivered for those behind it, if the other side is unrationed.
data Line { inside: List<Bool>, room: Int }

// The round in which everyone's result is their share.
pub fn share_out(round: Round) -> Round {
  (sellers, buyers) = (ration(round, :seller), ration(round, :buyer))
  at_most(round, List.filled_by(round.participants.size, who => {
    if round.participants[who].side == :seller { sellers[who] } else { buyers[who] }
  }))
}

// The round in which everyone's result is the top of their run.
fn at_most(round: Round, runs: [Run]) -> Round {
  var capped = copy round
  for who, edit one in capped.participants { one.volume = runs[who].high }
  capped
}

// Each participant's run goes from what they've been handed up to the most that they could still
// get. This narrows one side's runs until their tops are the shares.
fn ration(round: Round, side: Side) -> List<Run> {
  var runs = List.filled_by(round.participants.size, who => {
    one = round.participants[who]
    Run {
      claimant: Claimant(one, who),
      low: if one.side == side { 0 } else { one.volume },
      high: one.volume,
    }
  })

  // These lines are all going to fill. Starting from the latest saves finding them again.
  var pending: List<Line> = [tightest_line(round, side, runs)]
  while pending.pop() is some(line) {
    if excess(round, side, runs, line) <= 0 { continue }
    (trial, full) = fill_next_line(round, side, runs, line, edit pending)
    for who, edit run in runs {
      run.low = trial[who].high
      if is_behind(full.inside, side, round.participants[who]) { run.high = run.low }
    }
  }

  runs
}

// Cuts the runs back to where the next line fills, and returns that line too. It starts from one
// that they overfill, and each cut either fits or shows a line that fills sooner.
fn fill_next_line(
  round: Round,
  side: Side,
  runs: [Run],
  overfull: Line,
  edit pending: List<Line>,
) -> (List<Run>, Line) {
  var trial = copy runs, line = copy overfull
  loop {
    trial = cut_back(round, side, trial, line)
    sooner = tightest_line(round, side, trial)
    if excess(round, side, trial, sooner) <= 0 { return (trial, line) }
    pending.push(replace(edit line, sooner))
  }
}

// Ends every run at the first step that a line has no room for.
fn cut_back(round: Round, side: Side, runs: [Run], line: Line) -> List<Run> {
  behind = runs.filter(run => is_behind(line.inside, side, round.participants[run.claimant.who]))
  rank = ranking.first_refused(behind, step_count(behind) - excess(round, side, runs, line))
  runs.map(run => Run { ..run, high: run.share_at(rank) })
}

// The line that the tops of these runs overfill by the most.
fn tightest_line(round: Round, side: Side, runs: [Run]) -> Line {
  inside = river.tightest_line(at_most(round, runs))
  partners = round.participants.sum(one => if one.side != side and needs_no_exit(inside, one) {
    one.volume
  } else {
    0
  })

  crossing =
    round.links.sum(link => if leaves(inside, link) { link.limit else Int.max_value() } else { 0 })
  Line { inside, room: partners + crossing }
}

fn excess(round: Round, side: Side, runs: [Run], line: Line) -> Int {
  runs.sum(run => if is_behind(line.inside, side, round.participants[run.claimant.who]) {
    run.high
  } else {
    0
  }) - line.room
}

// Whether a participant is on this side, and has to share what a line lets through.
fn is_behind(inside: [Bool], side: Side, one: Participant) -> Bool {
  one.side == side and not needs_no_exit(inside, one)
}
