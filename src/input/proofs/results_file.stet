// What's known of the results once they're checked.
part of results_file

pub spec fn is_result_row(result: ResultRow, cells: [Text]) -> Bool {
  [name, zone, side, amount, priority] = cells else return false
  result.participant.text == name
    and result.zone.text == zone
    and is_side(result.side, side)
    and volume.parse(amount) == result.volume
    and is_priority(result.priority, priority)
}

pub spec fn are_result_rows(results: [ResultRow], rows: [Row]) -> Bool {
  results.size == rows.size
    and (every row in rows {
      any one in results { is_result_row(one, row.cells) }
    })
    and (every one in results {
      any row in rows { is_result_row(one, row.cells) }
    })
}

pub spec fn has_distinct_names(results: [ResultRow]) -> Bool {
  every j in 0..results.size {
    every i in 0..j { results[i].participant.key != results[j].participant.key }
  }
}

spec fn side_total(results: [ResultRow], side: Side) -> Int {
  results.sum(one => if one.side == side { one.volume } else { 0 })
}

pub spec fn is_balanced(results: [ResultRow]) -> Bool {
  (sold, bought) = (side_total(results, :seller), side_total(results, :buyer))
  sold == bought and sold + bought <= Int.max_value()
}

pub spec fn are_plain_results(results: [ResultRow]) -> Bool {
  every one in results { is_plain(one.zone.text) }
}
