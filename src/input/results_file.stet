// Checks the rows of the results file: each participant once, and a pool that balances.
part proofs/results_file

import ../round { Priority, Side }
import ../rules { is_plain, is_whole }
import ../volume { Step, Volume }
import ./cells { Name }
import ./meaning { is_priority, is_side }
import ./rows { Column, Layout, Mistake, Row }

// Priorities are only read if they're going to be used.
pub fn results_layout(step: Step?) -> Layout {
  Layout {
    columns: [
      Column { heading: "participant" },
      Column { heading: "zone" },
      Column { heading: "side" },
      Column { heading: "volume" },
      Column { heading: "priority", need: if step is none { :ignored } else { :optional } },
    ],
    allows_line_breaks: true,
  }
}

pub data ResultRow {
  line: Int,
  participant: Name,
  zone: Name,
  side: Side,
  volume: Volume,
  priority: Priority?,
}

// Returns them in order of name.
pub fn parse_results(rows: [Row], step: Step?) -> List<ResultRow> {
  proved require every row in rows { row.cells.size == 5 }
  claim if succeeds { are_result_rows(result, rows) }
  claim if succeeds {
    every one in result { is_whole(one.volume, step) }
  }

  claim if succeeds {
    has_distinct_names(result) and is_balanced(result) and are_plain_results(result)
  }

  var results = List<ResultRow>(), lines = Map<Text, Int>()
  for at, row in rows {
    invariant results.size == at and every i in 0..at { is_result_row(results[i], rows[i].cells) }
    invariant every one in results {
      lines.has(one.participant.key) and is_whole(one.volume, step)
    }

    invariant has_distinct_names(results) and are_plain_results(results)

    [name_cell, zone_cell, side_cell, volume_cell, priority_cell] =
      row.cells else panic("a row has a cell for each column")
    participant = cells.read_name(row, name_cell, "participant")
    if lines.get(participant.key) is some(earlier) {
      fail row.mistake("{participant.text} already has a result, on line {earlier}")
    }

    lines[participant.key] = row.line
    results.push(ResultRow {
      line: row.line,
      participant,
      zone: cells.read_zone(row, zone_cell, "zone"),
      side: cells.read_side(row, side_cell),
      volume: cells.read_volume(row, volume_cell, step),
      priority: cells.read_priority(row, priority_cell),
    })
  }

  check_balance(results)
  results.sort_by(result => result.participant.key[..])
  results
}

// Once the whole round's volumes add up without overflow, so does any part of them.
fn check_balance(results: [ResultRow]) {
  claim succeeds == is_balanced(results)

  var total = 0, sold = 0
  for at, result in results {
    invariant sold == side_total(results[..at], :seller)
    invariant total == sold + side_total(results[..at], :buyer)

    total = total.checked_add(result.volume)
      else fail Mistake { message: "the volumes add up to more than about 9 trillion" }
    if result.side == :seller { sold += result.volume }
  }

  bought = total - sold
  if sold != bought {
    fail Mistake { message: "the pool doesn't balance: {describe_totals(sold, bought)}" }
  }
}

pub fn describe_totals(sold: Int, bought: Int) -> Text {
  "{volume.show(sold)} was sold and {volume.show(bought)} was bought"
}
