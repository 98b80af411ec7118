// The report for the person who runs the round.
part proofs/report

import unicode
import ./audit { Tally }
import ./round { Link, Participant, Round, Side }
import ./rules { delivered, is_sound, load, over_side, paired, pooled }
import ./settlement { Settlement, is_settled }
import ./stranding { Bottleneck, FullLink }
import ./volume { show }

pub fn report(round: Round, settled: Settlement) -> Text {
  proved require is_sound(round) and is_settled(round, settled)
  claim result.starts_with(summary(round, settled))
  claim result.ends_with(
    table_text(link_rows(round, settled), 1) + table_text(participant_rows(round, settled), 3)
  )

  // The explanations aren't proved, so check that the zones which they blame are really the cause.
  if not settlement.is_most_possible(round, settled.trades, settled.tally) {
    panic("the full links don't explain what's stranded")
  }

  var text = summary(round, settled)
  for side in Side.all {
    for bottleneck in stranding.bottlenecks(round, settled.tally, side) {
      text.add("\n{explain(round, settled.tally, bottleneck)}")
    }
  }

  text + table_text(link_rows(round, settled), 1) + table_text(participant_rows(round, settled), 3)
}

fn summary(round: Round, settled: Settlement) -> Text {
  proved require is_sound(round) and is_settled(round, settled)
  spec figures = totals(round, settled)
  claim result.starts_with(
    "Pooled {show(figures.pooled)}, paired {show(figures.paired)}, stranded {show(figures.stranded)}.\n"
      + settled.trades.size.with_noun("trade", "trades")
      + " to file"
  )

  all = totals(round, settled)
  saving = if settled.trades.size < settled.first_count {
    ", down from {settled.first_count.with_commas()} in the first workable pairing"
  } else {
    ""
  }

  sharing = if round.step is some(step) { "Shared in steps of {show(step)}.\n" } else { "" }
  "Pooled {show(all.pooled)}, paired {show(all.paired)}, stranded {show(all.stranded)}.\n"
    + "{settled.trades.size.with_noun("trade", "trades")} to file{saving}.\n"
    + sharing
}

pub data Totals { pooled: Int, paired: Int, stranded: Int }

pub fn totals(round: Round, settled: Settlement) -> Totals {
  proved require is_sound(round) and is_settled(round, settled)
  claim result.paired == delivered(settled.trades)
  claim result.stranded == result.pooled - result.paired >= 0

  // The totals are what the sellers' rows add up to, and also the buyers'.
  claim every side: Side {
    result.pooled == pooled(round, side)
      and result.paired == over_side(round, side, who => paired(settled.trades, who))
      and result.stranded == over_side(round, side, who => settled.tally.stranded.get(who) else 0)
  }

  proof sides_add_up(round, settled, :seller)
  proof sides_add_up(round, settled, :buyer)
  sold = round.total(:seller)
  traded = settled.trades.sum(trade => trade.volume)
  Totals { pooled: sold, paired: traded, stranded: sold - traded }
}

data Wording { results: Str, move: Str, direction: Str }

table wording(side: Side) -> Wording {
  :seller => Wording { results: "sales", move: "leave", direction: "out" }
  :buyer  => Wording { results: "purchases", move: "arrive", direction: "in" }
}

fn explain(round: Round, tally: Tally, bottleneck: Bottleneck) -> Text {
  words = wording(bottleneck.side)
  zones = bottleneck.zones.map(zone => round.zones[zone]).join(", ")
  stranded = bottleneck.stranded.sum(who => tally.stranded[who])
  passing = bottleneck.full_links.sum(full => tally.loads[full.link])
  allowance = if passing == 0 { "nothing" } else { "only {show(passing)}" }
  var lines: List<Text> = [
    "Stranded {words.results} in {zones}: {show(stranded)}",
    "{show(bottleneck.sold)} was sold there and {show(bottleneck.bought)} was bought, and {allowance} can {words.move}.",
  ]
  for full in bottleneck.full_links { lines.push(explain_link(round, tally, full)) }
  if bottleneck.full_links.is_empty() {
    lines.push("No link leads {words.direction}.")
    for index in bottleneck.opposing_links {
      lines.push("{round.link_name(round.links[index])} only runs the other way.")
    }
  }

  for who in bottleneck.stranded {
    one = round.participants[who]
    lines.push("{one.name}: {show(tally.stranded[who])} of {show(one.volume)} is stranded.")
  }

  lines.join("\n  ") + "\n"
}

fn explain_link(round: Round, tally: Tally, full: FullLink) -> Text {
  load = tally.loads[full.link]
  state = if load == 0 { "is closed" } else { "is full at {show(load)}" }
  advice = if full.is_decisive { "would deliver more" } else { "alone wouldn't help" }
  "{round.link_name(round.links[full.link])} {state}. Raising its limit {advice}."
}

// The columns after the first `word_columns` have numbers. A table with only a header is left out.
fn table_text(rows: [List<Text>], word_columns: Size) -> Text {
  if rows.size == 1 { return "" }
  alignments = List.filled_by(rows[0].size, column => if column < word_columns {
    unicode.Align.left
  } else {
    :right
  })

  "\n{unicode.format_table(rows, alignments)}"
}

fn link_rows(round: Round, settled: Settlement) -> List<List<Text>> {
  proved require is_sound(round) and is_settled(round, settled)

  // Each link has a row, with its limit and what the trades send across it.
  claim result.size == round.links.size + 1 and result[0] == ["Link", "Limit", "Used"]
  claim every index, link in round.links {
    is_link_row(result[index + 1], round, link, load(settled.trades, index))
  }

  var rows: List<List<Text>> = [["Link", "Limit", "Used"]]
  for index, link in round.links {
    limit = if link.limit is some(most) { show(most) } else { "unlimited" }
    rows.push([round.link_name(link), limit, show(settled.tally.loads[index])])
  }

  rows
}

spec fn is_link_row(cells: [Text], round: Round, link: Link, used: Int) -> Bool {
  [name, limit, used_cell] = cells else return false
  from = round.zones.get(link.from) else return false
  to = round.zones.get(link.to) else return false
  name == from + " > " + to
    and (if link.limit is some(most) { reads_as(limit, most) } else { limit == "unlimited" })
    and reads_as(used_cell, used)
}

const headings: List<Text> = ["Participant", "Zone", "Side", "Pooled", "Paired", "Stranded"]
const sharing_headings: List<Text> = ["Priority", "Filled"]

fn participant_rows(round: Round, settled: Settlement) -> List<List<Text>> {
  proved require is_sound(round) and is_settled(round, settled)

  // Each participant has a row. What it calls paired is the volume of their trades, and with what
  // it calls stranded, that adds up exactly to their pooled result.
  claim result.size == round.participants.size + 1
    and result[0] == if round.step is none { headings } else { headings + sharing_headings }
  claim every who, one in round.participants {
    is_participant_row(result[who + 1], round, one, paired(settled.trades, who))
  }

  var rows: List<List<Text>> = [
    if round.step is none { headings } else { headings + sharing_headings },
  ]
  for who, one in round.participants {
    rows.push(participant_row(round, one, settled.tally.stranded[who]))
  }

  rows
}

fn participant_row(round: Round, one: Participant, stranded: Int) -> List<Text> {
  proved require 0 <= stranded <= one.volume
  claim is_participant_row(result, round, one, one.volume - stranded)

  traded = one.volume - stranded
  var cells: List<Text> = [
    one.name,
    round.zones[one.zone],
    Text(one.side.verb),
    show(one.volume),
    show(traded),
    show(stranded),
  ]
  if round.step is not none {
    cells.push(if one.priority is some(number) { "{number}" } else { "-" })
    cells.push(percentage(traded, one.volume))
  }

  cells
}

// It's rounded down, so that only someone who's paired in full sees 100.0%.
fn percentage(part: Int, whole: Int) -> Text {
  proved require 0 <= part <= whole
  claim is_percentage(result, part, whole)

  tenths = part.mul_div(1000, whole, :floor) else return "-"
  "{tenths / 10}.{tenths % 10}%"
}

spec fn is_participant_row(cells: [Text], round: Round, one: Participant, traded: Int) -> Bool {
  [name, zone, side, pooled_cell, paired_cell, stranded_cell, ..] = cells else return false
  cells.size == (if round.step is none { 6 } else { 8 })
    and name == one.name
    and round.zones.get(one.zone) == zone
    and side == (if one.side == :seller { "sold" } else { "bought" })
    and reads_as(pooled_cell, one.volume)
    and reads_as(paired_cell, traded)
    and reads_as(stranded_cell, one.volume - traded)
    and (round.step is none
      or (is_priority(cells[6], one) and is_percentage(cells[7], traded, one.volume)))
}

spec fn is_priority(cell: Str, one: Participant) -> Bool {
  if one.priority is some(number) { cell == "{number}" } else { cell == "-" }
}

spec fn is_percentage(cell: Str, part: Int, whole: Int) -> Bool {
  if whole == 0 { return cell == "-" }
  any tenths in 0..=1000 {
    tenths * whole <= 1000 * part < (tenths + 1) * whole and cell == "{tenths / 10}.{tenths % 10}%"
  }
}

// Whether a cell is this exact volume, which is never negative.
spec fn reads_as(cell: Str, amount: Int) -> Bool {
  volume.parse(cell) is some(read) and read == amount
}
