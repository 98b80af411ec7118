// Reads the results file and the limits file, and refuses anything that would take a guess.
part proofs/input, proofs/limits_file

import unicode
import ./input/cells { Name, is_name, key_of }
import ./input/meaning {
  has_limits, has_no_repeats, has_results, is_limit, is_participant, is_priority, is_same_name,
  is_side, is_zone,
}
import ./input/rows {
  Column, Layout, Mistake, Row, are_rows_of, fits, has_line_break, is_header, is_key, is_tidy,
  is_trimmed, read_rows,
}
import ./limits_left { is_limits_left }
import ./round { Link, Participant, Priority, Round, Side, last_priority }
import ./rules {
  has_plain_zones, has_whole_trades, has_whole_volumes, is_plain, is_sound, is_whole, legs_load,
  load, route_load, unlinked_zones_balance,
}
import ./trade { Trade }
import ./volume { Step, Volume }

pub type Source = results | limits

pub data Invalid { source: Source, message: Text }

data ResultRow {
  line: Int,
  participant: Name,
  zone: Name,
  side: Side,
  volume: Volume,
  priority: Priority?,
}

type LimitRow { from: Name, to: Name, limit: Volume? }
  claim @from.key != @to.key

// Priorities are only read if they're going to be used.
fn results_layout(step: Step?) -> Layout {
  Layout {
    columns: [
      Column { heading: "participant" },
      Column { heading: "zone" },
      Column { heading: "side" },
      Column { heading: "volume" },
      Column { heading: "priority", need: if step is none { :ignored } else { :optional } },
    ],
    allows_line_breaks: true,
  }
}

// Two stray quotes are valid CSV, and make one cell of all the rows between them. That would lose a
// link, so no cell may have a line break.
const limits_layout = Layout {
  columns: [Column { heading: "from" }, Column { heading: "to" }, Column { heading: "limit" }],
  allows_line_breaks: false,
}

// The round has everything in order of its name, so the order of the rows changes nothing.
pub fn parse(results_text: Str, limits_text: Str, step: Step? = none) -> Round {
  claim if succeeds {
    is_sound(result) and unlinked_zones_balance(result) and has_plain_zones(result)
  }

  claim if succeeds { result.step == step and has_whole_volumes(result) }

  // The round has just what the rows say. Splitting an untidy file into rows is only tested.
  claim if succeeds {
    has_results(result, read_rows(results_text, results_layout(step)))
  }

  claim if succeeds { has_limits(result, read_rows(limits_text, limits_layout)) }

  // No participant, zone or link is there twice, however it was spelled.
  claim if succeeds { has_no_repeats(result) }

  // Its links could be written as a limits file again, and such a file is accepted.
  claim if succeeds { has_writable_links(result) }
  claim if is_good_file(limits_text, step) { never fails Invalid { source: :limits, .. } }
  claim if succeeds and is_tidy_limits(limits_text) { has_listed_links(result, limits_text) }

  results = parse_results(read_rows(results_text, results_layout(step)), step) catch e {
    fail Invalid { source: :results, message: e.message }
  }

  limits = parse_limits(read_rows(limits_text, limits_layout), step) catch e {
    fail Invalid { source: :limits, message: e.message }
  }

  round = assemble(results, limits, step)
  proof results_carry_over(round, results, read_rows(results_text, results_layout(step)))
  check_unlinked_zones(round, results)
  round
}

// A zone that no link names, and that doesn't balance by itself, is probably mistyped. `results`
// has the row of each of the round's participants.
fn check_unlinked_zones(round: Round, results: [ResultRow]) {
  proved require is_sound(round) and results.size == round.participants.size
  claim succeeds == unlinked_zones_balance(round)
  claim never fails Invalid { source: :limits, .. }

  linked = round.linked_zones()
  (sold, bought) = (round.zone_totals(:seller), round.zone_totals(:buyer))
  var suspects = List<Size>()
  for who, one in round.participants {
    if not linked[one.zone] and sold[one.zone] != bought[one.zone] { suspects.push(who) }
  }

  first = suspects.min_by(who => results[who].line) else return
  (row, zone) = (results[first], round.participants[first].zone)
  problem = "the limits never mention the zone \"{row.zone.text}\""
  fail Invalid {
    source: :results,
    message: "line {row.line}: {problem}, where {describe_totals(sold[zone], bought[zone])}",
  }
}

fn describe_totals(sold: Int, bought: Int) -> Text {
  "{volume.show(sold)} was sold and {volume.show(bought)} was bought"
}

fn assemble(results: [ResultRow], limits: [LimitRow], step: Step?) -> Round {
  claim if is_balanced(results) { is_sound(result) }
  claim keeps_results(result, results) and keeps_limits(result, limits) and result.step == step
  claim if has_distinct_names(results) and has_distinct_ends(limits) { has_no_repeats(result) }
  claim if are_plain_results(results) and are_plain_limits(limits) { has_plain_zones(result) }
  claim every zone in result.zones { is_name(zone) }
  claim every link in result.links { link.from != link.to }

  zones = zone_names(results, limits)
  participants = results.map(row => Participant {
    name: row.participant.text,
    zone: position(zones, row.zone),
    side: row.side,
    volume: row.volume,
    priority: row.priority,
  })

  links = limits.map(row => Link {
    from: position(zones, row.from),
    to: position(zones, row.to),
    limit: row.limit,
  })

  round = Round { zones: zones.map(zone => zone.text), participants, links, step }

  prove every i, row in results { key_of(round.participants[i].name) == row.participant.key }
  round
}

// Each zone that either file names, once and in order. It keeps the first spelling, so the limits
// go first. Their rows are in order of their zones, so the file's order makes no difference.
fn zone_names(results: [ResultRow], limits: [LimitRow]) -> List<Name> {
  claim is_in_order(result)
  claim every row in results { has_name(result, row.zone) }
  claim every row in limits { has_name(result, row.from) and has_name(result, row.to) }
  claim if are_plain_results(results) and are_plain_limits(limits) {
    every name in result { is_plain(name.text) }
  }

  var zones = limits.flat_map(row => [row.from, row.to]) + results.map(row => row.zone)
  prove every row in limits { zones.has(row.from) and zones.has(row.to) }
  zones.sort_by(zone => zone.key[..])
  spec sorted = zones
  zones.dedup_by(zone => zone.key[..])
  prove every name in sorted { has_name(zones, name) }
  zones
}

fn position(sorted_names: [Name], name: Name) -> Size {
  claim if is_in_order(sorted_names) and has_name(sorted_names, name) {
    result < sorted_names.size and sorted_names[result].key == name.key
  }

  sorted_names.partition_point(other => other.key < name.key)
}

fn parse_results(rows: [Row], step: Step?) -> List<ResultRow> {
  proved require every row in rows { row.cells.size == 5 }
  claim if succeeds { are_result_rows(result, rows) }
  claim if succeeds {
    every one in result { is_whole(one.volume, step) }
  }

  claim if succeeds {
    has_distinct_names(result) and is_balanced(result) and are_plain_results(result)
  }

  var results = List<ResultRow>(), lines = Map<Text, Int>()
  for at, row in rows {
    invariant results.size == at and every i in 0..at { is_result_row(results[i], rows[i].cells) }
    invariant every one in results {
      lines.has(one.participant.key) and is_whole(one.volume, step)
    }

    invariant has_distinct_names(results) and are_plain_results(results)

    [name_cell, zone_cell, side_cell, volume_cell, priority_cell] =
      row.cells else panic("a row has a cell for each column")
    participant = cells.read_name(row, name_cell, "participant")
    if lines.get(participant.key) is some(earlier) {
      fail row.mistake("{participant.text} already has a result, on line {earlier}")
    }

    lines[participant.key] = row.line
    results.push(ResultRow {
      line: row.line,
      participant,
      zone: cells.read_zone(row, zone_cell, "zone"),
      side: cells.read_side(row, side_cell),
      volume: cells.read_volume(row, volume_cell, step),
      priority: cells.read_priority(row, priority_cell),
    })
  }

  check_balance(results)
  results.sort_by(result => result.participant.key[..])
  results
}

// Once the whole round's volumes add up without overflow, so does any part of them.
fn check_balance(results: [ResultRow]) {
  claim succeeds == is_balanced(results)

  var total = 0, sold = 0
  for at, result in results {
    invariant sold == side_total(results[..at], :seller)
    invariant total == sold + side_total(results[..at], :buyer)

    total = total.checked_add(result.volume)
      else fail Mistake { message: "the volumes add up to more than about 9 trillion" }
    if result.side == :seller { sold += result.volume }
  }

  bought = total - sold
  if sold != bought {
    fail Mistake { message: "the pool doesn't balance: {describe_totals(sold, bought)}" }
  }
}

fn parse_limits(rows: [Row], step: Step?) -> List<LimitRow> {
  proved require every row in rows { row.cells.size == 3 }
  claim if are_good_limits(rows, step) { succeeds }
  claim if succeeds {
    are_limit_rows(result, rows) and has_distinct_ends(result) and are_plain_limits(result)
  }

  claim if succeeds {
    every one in result { is_whole(one.limit else 0, step) }
  }

  var limits = List<LimitRow>(), lines = Map<(Text, Text), Int>()
  for at, row in rows {
    invariant limits.size == at and every i in 0..at { is_limit_row(limits[i], rows[i].cells) }
    invariant every one in limits {
      lines.has((one.from.key, one.to.key)) and is_whole(one.limit else 0, step)
    }

    invariant has_distinct_ends(limits) and are_plain_limits(limits)
    invariant every ends, _ in lines {
      any one in limits { ends == (one.from.key, one.to.key) }
    }

    [from_cell, to_cell, limit_cell] = row.cells else panic("a row has a cell for each column")
    from = cells.read_zone(row, from_cell, "from zone")
    to = cells.read_zone(row, to_cell, "to zone")
    if from.key == to.key { fail row.mistake("a link must join two different zones") }
    if lines.get((from.key, to.key)) is some(earlier) {
      fail row.mistake("{from.text} > {to.text} already has a limit, on line {earlier}")
    }

    lines[(from.key, to.key)] = row.line
    limits.push(LimitRow { from, to, limit: cells.read_limit(row, limit_cell, step) })
  }

  limits.sort_by(row => (row.from.key[..], row.to.key[..]))
  limits
}
