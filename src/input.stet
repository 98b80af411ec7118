// Assembles a round from the results file and the limits file, and refuses anything that would take
// a guess. The modules in input/ read and check each file by itself.
part proofs/input, proofs/next_round

import unicode
import ./input/cells { Name, is_name, key_of }
import ./input/limits_file {
  LimitRow, are_good_limits, are_plain_limits, has_distinct_ends, is_good_file, is_tidy_limits,
  limits_layout, parse_limits,
}
import ./input/meaning { has_limits, has_no_repeats, has_results, is_participant, is_zone }
import ./input/results_file {
  ResultRow, are_plain_results, are_result_rows, describe_totals, has_distinct_names, is_balanced,
  is_result_row, parse_results, results_layout,
}
import ./input/rows {
  Row, are_rows_of, fits, has_line_break, is_header, is_key, is_trimmed, read_rows,
}
import ./limits_left { is_limits_left }
import ./round { Link, Participant, Priority, Round, Side }
import ./rules {
  has_plain_zones, has_whole_trades, has_whole_volumes, is_plain, is_sound, is_whole, legs_load,
  load, route_load, unlinked_zones_balance,
}
import ./trade { Trade }
import ./volume { Step, Volume }

pub type Source = results | limits

pub data Invalid { source: Source, message: Text }

// The round has everything in order of its name, so the order of the rows changes nothing.
pub fn parse(results_text: Str, limits_text: Str, step: Step? = none) -> Round {
  claim if succeeds {
    is_sound(result) and unlinked_zones_balance(result) and has_plain_zones(result)
  }

  claim if succeeds { result.step == step and has_whole_volumes(result) }

  // The round has just what the rows say. Splitting an untidy file into rows is only tested.
  claim if succeeds {
    has_results(result, read_rows(results_text, results_layout(step)))
  }

  claim if succeeds { has_limits(result, read_rows(limits_text, limits_layout)) }

  // No participant, zone or link is there twice, however it was spelled.
  claim if succeeds { has_no_repeats(result) }

  // Its links could be written as a limits file again, and such a file is accepted.
  claim if succeeds { has_writable_links(result) }
  claim if is_good_file(limits_text, step) { never fails Invalid { source: :limits, .. } }
  claim if succeeds and is_tidy_limits(limits_text) { has_listed_links(result, limits_text) }

  results = parse_results(read_rows(results_text, results_layout(step)), step) catch e {
    fail Invalid { source: :results, message: e.message }
  }

  limits = parse_limits(read_rows(limits_text, limits_layout), step) catch e {
    fail Invalid { source: :limits, message: e.message }
  }

  round = assemble(results, limits, step)
  proof results_carry_over(round, results, read_rows(results_text, results_layout(step)))
  check_unlinked_zones(round, results)
  round
}

// A zone that no link names, and that doesn't balance by itself, is probably mistyped. `results`
// has the row of each of the round's participants.
fn check_unlinked_zones(round: Round, results: [ResultRow]) {
  proved require is_sound(round) and results.size == round.participants.size
  claim succeeds == unlinked_zones_balance(round)
  claim never fails Invalid { source: :limits, .. }

  linked = round.linked_zones()
  (sold, bought) = (round.zone_totals(:seller), round.zone_totals(:buyer))
  var suspects = List<Size>()
  for who, one in round.participants {
    if not linked[one.zone] and sold[one.zone] != bought[one.zone] { suspects.push(who) }
  }

  first = suspects.min_by(who => results[who].line) else return
  (row, zone) = (results[first], round.participants[first].zone)
  problem = "the limits never mention the zone \"{row.zone.text}\""
  fail Invalid {
    source: :results,
    message: "line {row.line}: {problem}, where {describe_totals(sold[zone], bought[zone])}",
  }
}

fn assemble(results: [ResultRow], limits: [LimitRow], step: Step?) -> Round {
  claim if is_balanced(results) { is_sound(result) }
  claim keeps_results(result, results) and keeps_limits(result, limits) and result.step == step
  claim if has_distinct_names(results) and has_distinct_ends(limits) { has_no_repeats(result) }
  claim if are_plain_results(results) and are_plain_limits(limits) { has_plain_zones(result) }
  claim every zone in result.zones { is_name(zone) }
  claim every link in result.links { link.from != link.to }

  zones = zone_names(results, limits)
  participants = results.map(row => Participant {
    name: row.participant.text,
    zone: position(zones, row.zone),
    side: row.side,
    volume: row.volume,
    priority: row.priority,
  })

  links = limits.map(row => Link {
    from: position(zones, row.from),
    to: position(zones, row.to),
    limit: row.limit,
  })

  round = Round { zones: zones.map(zone => zone.text), participants, links, step }

  prove every i, row in results { key_of(round.participants[i].name) == row.participant.key }
  round
}

// Each zone that either file names, once and in order. It keeps the first spelling, so the limits
// go first. Their rows are in order of their zones, so the file's order makes no difference.
fn zone_names(results: [ResultRow], limits: [LimitRow]) -> List<Name> {
  claim is_in_order(result)
  claim every row in results { has_name(result, row.zone) }
  claim every row in limits { has_name(result, row.from) and has_name(result, row.to) }
  claim if are_plain_results(results) and are_plain_limits(limits) {
    every name in result { is_plain(name.text) }
  }

  var zones = limits.flat_map(row => [row.from, row.to]) + results.map(row => row.zone)
  prove every row in limits { zones.has(row.from) and zones.has(row.to) }
  zones.sort_by(zone => zone.key[..])
  spec sorted = zones
  zones.dedup_by(zone => zone.key[..])
  prove every name in sorted { has_name(zones, name) }
  zones
}

fn position(sorted_names: [Name], name: Name) -> Size {
  claim if is_in_order(sorted_names) and has_name(sorted_names, name) {
    result < sorted_names.size and sorted_names[result].key == name.key
  }

  sorted_names.partition_point(other => other.key < name.key)
}
