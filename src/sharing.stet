// Works out each participant's share. The volumes here are counts of steps.
//
// Handing out steps in order of rank goes on until some line around zones is full. Those behind it
// then have their shares, and everyone else carries on. So this goes from one full line to the
// next.
import ./ceiling { Line, needs_no_exit }
import ./ranking { Claimant, Run }
import ./river
import ./round { Participant, Round, Side }

// The round in which everyone's result is their share.
pub fn share_out(round: Round) -> Round {
  line = river.tightest_line(round)
  (sellers, buyers) = (ration(round, :seller, line), ration(round, :buyer, line))
  at_most(round, List.filled_by(round.participants.size, who => {
    if round.participants[who].side == :seller { sellers[who] } else { buyers[who] }
  }))
}

// The round in which everyone's result is the top of their run.
fn at_most(round: Round, runs: [Run]) -> Round {
  var capped = copy round
  for who, edit one in capped.participants { one.volume = runs[who].high }
  capped
}

// Each participant's run goes from what they've been handed up to the most that they could still
// get. This narrows one side's runs until their tops are the shares.
fn ration(round: Round, side: Side, tightest: Line) -> List<Run> {
  var runs = List.filled_by(round.participants.size, who => {
    one = round.participants[who]
    Run {
      claimant: Claimant(one, who),
      low: if one.side == side { 0 } else { one.volume },
      high: one.volume,
    }
  })

  while at_most(round, runs).total(side) > tightest.most {
    (trial, full) = fill_next_line(round, side, runs, tightest)
    for who, edit run in runs {
      run.low = trial[who].high
      if is_behind(full.inside, side, round.participants[who]) { run.high = run.low }
    }
  }

  runs
}

// Cuts the runs back to where the next line fills, and returns that line too. It starts from a line
// that they overfill, and each cut either fits or shows a line that fills sooner.
fn fill_next_line(round: Round, side: Side, runs: [Run], overfull: Line) -> (List<Run>, Line) {
  var trial = copy runs, line = copy overfull
  loop {
    trial = cut_back(round, side, trial, line)
    capped = at_most(round, trial)
    next = river.tightest_line(capped)
    if next.most == capped.total(side) { return (trial, line) }
    line = next
  }
}

// Ends every run at the first step that a line has no room for.
fn cut_back(round: Round, side: Side, runs: [Run], line: Line) -> List<Run> {
  behind = runs.filter(run => is_behind(line.inside, side, round.participants[run.claimant.who]))
  excess = at_most(round, runs).total(side) - line.most
  rank = ranking.first_refused(behind, ranking.step_count(behind) - excess)
  runs.map(run => Run { ..run, high: run.share_at(rank) })
}

// Whether a participant is on this side, and has to share what a line lets through.
fn is_behind(inside: [Bool], side: Side, one: Participant) -> Bool {
  one.side == side and not needs_no_exit(inside, one)
}
