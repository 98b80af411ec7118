// Why the next round accepts the limits that this one leaves.
part of input

// Whether each link joins two zones that can be told apart, and no other link joins the same two.
pub spec fn has_writable_links(round: Round) -> Bool {
  has_no_repeats(round)
    and has_plain_zones(round)
    and (every zone in round.zones { is_name(zone) })
    and every link in round.links { link.from != link.to }
}

spec fn has_listed_links(round: Round, text: Str) -> Bool {
  any rows: List<Row> { are_rows_of(rows, text) and has_limits(round, rows) }
}

proof fn heading_is_its_key(heading: Str) {
  require heading == "from" or heading == "to" or heading == "limit"
  claim is_key(heading)

  prove unicode.trim(heading) == heading
  prove unicode.nfd(heading) == heading
  prove unicode.fold_full(heading) == heading
  prove unicode.nfc(heading) == heading
}

proof fn left_is_tidy(text: Str, round: Round, trades: [Trade]) {
  require has_writable_links(round), is_limits_left(text, round, trades)
  claim is_tidy_limits(text)

  heading_is_its_key("from")
  heading_is_its_key("to")
  heading_is_its_key("limit")
  header: List<Text> = ["from", "to", "limit"]
  prove is_header(header, limits_layout.columns)
  prove is_trimmed("from") and is_trimmed("to") and is_trimmed("limit") and is_trimmed("unlimited")
  prove every zone in round.zones { not has_line_break(zone) }
}

proof fn left_is_good(rows: [Row], text: Str, round: Round, trades: [Trade], step: Step?) {
  require has_writable_links(round), is_limits_left(text, round, trades)
  require step is none
    or (step == round.step and has_whole_volumes(round) and has_whole_trades(round, trades))
  require are_rows_of(rows, text)
  claim are_good_limits(rows, step)

  prove every index in 0..round.links.size { is_whole(load(trades, index), step) } by {
    if step is some(size) { load_is_whole(round, trades, index, size) }
  }

  prove every index, link in round.links {
    rows[index].cells.size == 3
      and round.zones.get(link.from) == rows[index].cells[0]
      and round.zones.get(link.to) == rows[index].cells[1]
  }
}

proof fn load_is_whole(round: Round, trades: [Trade], link: Int, step: Step) {
  require round.step == step, has_whole_trades(round, trades)
  claim load(trades, link) % step == 0

  prove every trade in trades { legs_load(trade.legs, link) % step == 0 } by {
    prove every leg in trade.legs { route_load(leg.route, leg.volume, link) % step == 0 } by {
      sum_is_whole(leg.route, crossed => if crossed == link { leg.volume } else { 0 }, step)
    }

    sum_is_whole(trade.legs, leg => route_load(leg.route, leg.volume, link), step)
  }

  sum_is_whole(trades, trade => legs_load(trade.legs, link), step)
}

proof fn sum_is_whole<T: Exact>(items: [T], amount: fn(T) -> Int, step: Step) {
  require every item in items { amount(item) % step == 0 }
  claim items.sum(amount) % step == 0

  if items.size > 0 { sum_is_whole(items[..items.size - 1], amount, step) }
}

// Whatever the next round's results are, it finds no mistake in the limits that this one left, and
// has the same links, less what these trades use. It may be shared in the same steps.
pub proof fn left_is_accepted(text: Str, round: Round, trades: [Trade], results: Str, step: Step?) {
  require has_writable_links(round), is_limits_left(text, round, trades)
  require step is none
    or (step == round.step and has_whole_volumes(round) and has_whole_trades(round, trades))
  claim not (parse(results, text, step) fails Invalid { source: :limits, .. })
  claim if parse(results, text, step) returns next { has_links_left(next, round, trades) }

  left_is_tidy(text, round, trades)
  prove every rows: List<Row> {
    if are_rows_of(rows, text) { are_good_limits(rows, step) }
  } by {
    if are_rows_of(rows, text) { left_is_good(rows, text, round, trades, step) }
  }

  prove is_good_file(text, step)
  if parse(results, text, step) returns next { links_carry_over(next, text, round, trades) }
}

proof fn links_carry_over(next: Round, text: Str, round: Round, trades: [Trade]) {
  require is_limits_left(text, round, trades), has_listed_links(next, text)
  claim has_links_left(next, round, trades)

  prove volume.parse("unlimited") is none
}

spec fn has_links_left(next: Round, round: Round, trades: [Trade]) -> Bool {
  next.links.size == round.links.size and every index, link in round.links {
    any later in next.links { carries_over(round, link, load(trades, index), next, later) }
  }
}

spec fn carries_over(round: Round, link: Link, used: Int, next: Round, later: Link) -> Bool {
  from = round.zones.get(link.from) else return false
  to = round.zones.get(link.to) else return false
  is_zone(next, later.from, from)
    and is_zone(next, later.to, to)
    and if link.limit is some(limit) {
      later.limit is some(left) and left + used == limit
    } else {
      later.limit is none
    }
}
