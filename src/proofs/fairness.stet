// Why a best pairing of the shares is a best pairing of the round, and fair. It gives everyone
// their whole share, and no rival pairing can get more past the full lines that set those shares.
part of settlement

proof fn trade_counts_once(round: Round, trade: Trade, side: Side) {
  require is_allowed(round, trade)
  claim over_side(round, side, who => paired([trade], who)) == trade.volume

  sum_differs_at(
    range_list(0, round.participants.size),
    if side == :seller { trade.seller } else { trade.buyer },
    who => if round.participants[who].side == side { paired([trade], who) } else { 0 },
    _ => 0,
  )
}

pub proof fn trades_count_once(round: Round, trades: [Trade], side: Side) {
  require all_allowed(round, trades)
  claim over_side(round, side, who => paired(trades, who)) == delivered(trades)

  if trades.last() is some(last) {
    earlier = trades[..trades.size - 1]
    trades_count_once(round, earlier, side)
    trade_counts_once(round, last, side)
    prove over_side(round, side, who => paired(trades, who))
      == over_side(round, side, who => paired(earlier, who))
        + over_side(round, side, who => paired([last], who))
  }
}

spec fn pairs_in_full(shared: Round, trades: [Trade], step: Int) -> Bool {
  every who, one in shared.participants { paired(trades, who) == one.volume * step }
}

proof fn side_is_paired(shared: Round, trades: [Trade], side: Side) {
  require is_workable(shared, trades), delivered(trades) >= pooled(shared, side)
  claim every who, one in shared.participants {
    one.side != side or paired(trades, who) == one.volume
  }

  trades_count_once(shared, trades, side)
}

proof fn full_line_is_unbeaten(round: Round, step: Step, counted: Round, inside: [Bool]) {
  require is_sound(round), steps.is_in_steps(counted, round, step), inside.size <= Size.max_items()
  require ceiling.bound(counted, inside) <= pooled(counted, :seller)
  claim every rival: List<Trade> {
    if is_workable(round, rival) { delivered(rival) <= ceiling.bound(counted, inside) * step }
  }

  steps.exits_scale(counted, round, step, inside)
  steps.sums_scale(
    round.participants,
    counted.participants,
    step,
    one => if ceiling.needs_no_exit(inside, one) { one.volume } else { 0 },
  )
  prove every rival: List<Trade> {
    if is_workable(round, rival) { delivered(rival) <= ceiling.bound(round, inside) }
  } by {
    ceiling.only_exits_add(round, inside, rival)
  }
}

// What these trades pair for those on one side who are behind a line.
spec fn paired_behind(round: Round, side: Side, inside: [Bool], trades: [Trade]) -> Int {
  range_list(0, round.participants.size)
    .sum(who => if sharing.is_behind(inside, side, round.participants[who]) {
      paired(trades, who)
    } else {
      0
    })
}

proof fn room_limits_rivals(round: Round, side: Side, inside: [Bool], rival: [Trade]) {
  require is_workable(round, rival), inside.size <= Size.max_items()
  require not round.links.any(link => ceiling.leaves(inside, link) and link.limit is none)
  claim paired_behind(round, side, inside, rival) <= sharing.room(round, side, inside)

  ceiling.only_exits_add(round, inside, rival)
  trades_count_once(round, rival, side)
}

// Whether these trades give everyone in the round their share, which is in steps.
spec fn gives_shares(
  round: Round,
  step: Step,
  counted: Round,
  shared: Round,
  trades: [Trade],
) -> Bool {
  is_sound(round)
    and is_sound(counted)
    and steps.is_in_steps(counted, round, step)
    and sharing.is_within(shared, counted)
    and pairs_in_full(shared, trades, step)
}

proof fn paired_scales(
  round: Round,
  shared: Round,
  trades: [Trade],
  step: Step,
  side: Side,
  inside: [Bool],
  count: Int,
) {
  require 0 <= count <= round.participants.size == shared.participants.size,
    inside.size <= Size.max_items(),
    pairs_in_full(shared, trades, step)
  require every who, one in round.participants {
    one.zone == shared.participants[who].zone and one.side == shared.participants[who].side
  }

  decreases count
  claim range_list(0, count)
      .sum(who => if sharing.is_behind(inside, side, round.participants[who]) {
        paired(trades, who)
      } else {
        0
      })
    == shared.participants[..count].sum(one => if sharing.is_behind(inside, side, one) {
      one.volume
    } else {
      0
    }) * step

  if count > 0 {
    paired_scales(round, shared, trades, step, side, inside, count - 1)
  }
}

proof fn room_scales(round: Round, step: Step, counted: Round, side: Side, inside: [Bool]) {
  require steps.is_in_steps(counted, round, step), inside.size <= Size.max_items()
  require ceiling.exits(round.links, inside) == ceiling.exits(counted.links, inside) * step
  claim sharing.room(round, side, inside) == sharing.room(counted, side, inside) * step

  steps.sums_scale(
    round.participants,
    counted.participants,
    step,
    one => if one.side != side and ceiling.needs_no_exit(inside, one) { one.volume } else { 0 },
  )
}

proof fn line_is_full(
  round: Round,
  step: Step,
  counted: Round,
  shared: Round,
  trades: [Trade],
  inside: [Bool],
  who: Size,
) {
  require gives_shares(round, step, counted, shared, trades), inside.size <= Size.max_items()
  require who < round.participants.size, sharing.shuts_out(counted, shared, inside, who)

  spec side = round.participants[who].side
  claim not round.links.any(link => ceiling.leaves(inside, link) and link.limit is none)
  claim paired_behind(round, side, inside, trades) == sharing.room(round, side, inside)

  steps.exits_scale(counted, round, step, inside)
  room_scales(round, step, counted, side, inside)
  paired_scales(round, shared, trades, step, side, inside, round.participants.size)
}

proof fn ranking_follows_rule(
  round: Round,
  step: Step,
  counted: Round,
  who: Size,
  handed: Int,
  other: Size,
  other_handed: Int,
) {
  require steps.is_in_steps(counted, round, step),
    who < round.participants.size,
    other < round.participants.size

  spec (one, rival) = (counted.participants[who], counted.participants[other])
  claim has_better_claim(round, step, who, handed * step, other, other_handed * step)
    == ranking.precedes(Claimant(one, who), handed, Claimant(rival, other), other_handed)
}

// A step can only reach someone behind a full line if it's taken from behind the same line.
proof fn step_stays(
  round: Round,
  step: Step,
  counted: Round,
  shared: Round,
  trades: [Trade],
  rival: [Trade],
  giver: Size,
  taker: Size,
  inside: [Bool],
) {
  require gives_shares(round, step, counted, shared, trades), inside.size <= Size.max_items()
  require moves_step(round, trades, rival, step, giver, taker),
    sharing.shuts_out(counted, shared, inside, taker)
  claim not has_better_claim(round, step, taker, paired(trades, taker), giver, paired(rival, giver))

  side = round.participants[taker].side
  line_is_full(round, step, counted, shared, trades, inside, taker)
  room_limits_rivals(round, side, inside, rival)
  if not sharing.is_behind(inside, side, round.participants[giver]) {
    sum_differs_at(
      range_list(0, round.participants.size),
      taker,
      who => if sharing.is_behind(inside, side, round.participants[who]) {
        paired(rival, who)
      } else {
        0
      },
      who => if sharing.is_behind(inside, side, round.participants[who]) {
        paired(trades, who)
      } else {
        0
      },
    )
  }

  prove sharing.is_behind(inside, side, round.participants[giver])
  (next, last) = (shared.participants[taker].volume, shared.participants[giver].volume - 1)
  ranking_follows_rule(round, step, counted, taker, next, giver, last)
}

proof fn no_step_moves(
  round: Round,
  step: Step,
  counted: Round,
  shared: Round,
  trades: [Trade],
  rival: [Trade],
  giver: Size,
  taker: Size,
) {
  require gives_shares(round, step, counted, shared, trades),
    every side: Side { sharing.is_rationed(counted, side, shared) }
  require moves_step(round, trades, rival, step, giver, taker)
  claim not has_better_claim(round, step, taker, paired(trades, taker), giver, paired(rival, giver))

  prove every inside: List<Bool> {
    if sharing.shuts_out(counted, shared, inside, taker) {
      not has_better_claim(round, step, taker, paired(trades, taker), giver, paired(rival, giver))
    }
  } by {
    step_stays(round, step, counted, shared, trades, rival, giver, taker, inside)
  }
}

proof fn shares_are_fair(round: Round, step: Step, counted: Round, shared: Round, trades: [Trade]) {
  require round.step == step, gives_shares(round, step, counted, shared, trades)
  require every side: Side { sharing.is_rationed(counted, side, shared) }
  claim is_fair(round, trades)

  prove every taker in 0..round.participants.size {
    every giver in 0..round.participants.size {
      every rival: List<Trade> {
        if moves_step(round, trades, rival, step, giver, taker) {
          not has_better_claim(
            round,
            step,
            taker,
            paired(trades, taker),
            giver,
            paired(rival, giver),
          )
        }
      }
    }
  } by {
    no_step_moves(round, step, counted, shared, trades, rival, giver, taker)
  }
}

proof fn shares_settle(
  round: Round,
  step: Step,
  counted: Round,
  shared: Round,
  trades: [Trade],
  in_steps: [Trade],
) {
  require is_sound(round),
    round.step == step,
    is_sound(counted),
    steps.is_in_steps(counted, round, step)
  require sharing.is_share_out(shared, counted), steps.are_scaled(trades, in_steps, step)
  require is_best(shared, in_steps), delivered(in_steps) >= pooled(shared, :seller)
  claim is_best(round, trades) and has_whole_trades(round, trades) and is_fair(round, trades)

  side_is_paired(shared, in_steps, :seller)
  side_is_paired(shared, in_steps, :buyer)
  steps.pools_scale(counted, round, step)
  prove delivered(in_steps) <= pooled(counted, :seller)
  steps.trades_carry_over(counted, round, step, trades, in_steps)
  prove every who, one in shared.participants { paired(trades, who) == one.volume * step } by {
    steps.totals_scale(trades, in_steps, step, who)
  }

  shares_are_fair(round, step, counted, shared, trades)
  steps.totals_scale(trades, in_steps, step, 0)
  prove delivered(trades) == pooled(shared, :seller) * step
    and pooled(shared, :seller) <= pooled(counted, :seller)
  prove every inside: List<Bool> {
    if ceiling.bound(counted, inside) == pooled(shared, :seller) {
      every rival: List<Trade> {
        if is_workable(round, rival) { delivered(rival) <= delivered(trades) }
      }
    }
  } by {
    full_line_is_unbeaten(round, step, counted, inside)
  }
}
