// What's known of the rows part of the way to a round.
part of input

spec fn is_result_row(result: ResultRow, cells: [Text]) -> Bool {
  [name, zone, side, amount, priority] = cells else return false
  result.participant.text == name
    and result.zone.text == zone
    and is_side(result.side, side)
    and volume.parse(amount) == result.volume
    and is_priority(result.priority, priority)
}

spec fn are_result_rows(results: [ResultRow], rows: [Row]) -> Bool {
  results.size == rows.size
    and (every row in rows {
      any one in results { is_result_row(one, row.cells) }
    })
    and (every one in results {
      any row in rows { is_result_row(one, row.cells) }
    })
}

spec fn has_distinct_names(results: [ResultRow]) -> Bool {
  every j in 0..results.size {
    every i in 0..j { results[i].participant.key != results[j].participant.key }
  }
}

spec fn side_total(results: [ResultRow], side: Side) -> Int {
  results.sum(one => if one.side == side { one.volume } else { 0 })
}

spec fn is_balanced(results: [ResultRow]) -> Bool {
  (sold, bought) = (side_total(results, :seller), side_total(results, :buyer))
  sold == bought and sold + bought <= Int.max_value()
}

spec fn is_limit_row(limit: LimitRow, cells: [Text]) -> Bool {
  [from, to, most] = cells else return false
  limit.from.text == from and limit.to.text == to and is_limit(limit.limit, most)
}

spec fn are_limit_rows(limits: [LimitRow], rows: [Row]) -> Bool {
  limits.size == rows.size
    and (every row in rows {
      any one in limits { is_limit_row(one, row.cells) }
    })
    and (every one in limits {
      any row in rows { is_limit_row(one, row.cells) }
    })
}

spec fn has_distinct_ends(limits: [LimitRow]) -> Bool {
  every j in 0..limits.size {
    every i in 0..j {
      limits[i].from.key != limits[j].from.key or limits[i].to.key != limits[j].to.key
    }
  }
}

spec fn are_plain_results(results: [ResultRow]) -> Bool {
  every one in results { is_plain(one.zone.text) }
}

spec fn are_plain_limits(limits: [LimitRow]) -> Bool {
  every one in limits { is_plain(one.from.text) and is_plain(one.to.text) }
}

spec fn is_in_order(names: [Name]) -> Bool {
  every j in 0..names.size {
    every i in 0..j { names[i].key < names[j].key }
  }
}

spec fn has_name(names: [Name], name: Name) -> Bool {
  any other in names { other.key == name.key }
}

spec fn keeps_results(round: Round, results: [ResultRow]) -> Bool {
  round.participants.size == results.size and every i, one in round.participants {
    one.name == results[i].participant.text
      and is_zone(round, one.zone, results[i].zone.text)
      and one.side == results[i].side
      and one.volume == results[i].volume
      and one.priority == results[i].priority
  }
}

spec fn keeps_limits(round: Round, limits: [LimitRow]) -> Bool {
  round.links.size == limits.size and every i, link in round.links {
    is_zone(round, link.from, limits[i].from.text)
      and is_zone(round, link.to, limits[i].to.text)
      and link.limit == limits[i].limit
  }
}

proof fn results_carry_over(round: Round, results: [ResultRow], rows: [Row]) {
  require keeps_results(round, results), are_result_rows(results, rows)
  require every row in rows { fits(row.cells, results_layout(round.step).columns) }
  claim has_results(round, rows)

  prove every at, one in round.participants {
    every row in rows {
      if is_result_row(results[at], row.cells) { is_participant(round, one, row.cells) }
    }
  }
}
