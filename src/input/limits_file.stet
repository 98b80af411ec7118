// Checks the rows of the limits file: each link once, and between two different zones.
part proofs/limits_file

import ../rules { is_plain, is_whole }
import ../volume { Step, Volume }
import ./cells { Name, is_name }
import ./meaning { is_limit, is_same_name }
import ./rows { Column, Layout, Row, are_rows_of, is_tidy }

// Two stray quotes are valid CSV, and make one cell of all the rows between them. That would lose a
// link, so no cell may have a line break.
pub const limits_layout = Layout {
  columns: [Column { heading: "from" }, Column { heading: "to" }, Column { heading: "limit" }],
  allows_line_breaks: false,
}

pub type LimitRow { pub readonly from: Name, pub readonly to: Name, pub readonly limit: Volume? }
  claim @from.key != @to.key

// Returns them in order of their zones.
pub fn parse_limits(rows: [Row], step: Step?) -> List<LimitRow> {
  proved require every row in rows { row.cells.size == 3 }
  claim if are_good_limits(rows, step) { succeeds }
  claim if succeeds {
    are_limit_rows(result, rows) and has_distinct_ends(result) and are_plain_limits(result)
  }

  claim if succeeds {
    every one in result { is_whole(one.limit else 0, step) }
  }

  var limits = List<LimitRow>(), lines = Map<(Text, Text), Int>()
  for at, row in rows {
    invariant limits.size == at and every i in 0..at { is_limit_row(limits[i], rows[i].cells) }
    invariant every one in limits {
      lines.has((one.from.key, one.to.key)) and is_whole(one.limit else 0, step)
    }

    invariant has_distinct_ends(limits) and are_plain_limits(limits)
    invariant every ends, _ in lines {
      any one in limits { ends == (one.from.key, one.to.key) }
    }

    [from_cell, to_cell, limit_cell] = row.cells else panic("a row has a cell for each column")
    from = cells.read_zone(row, from_cell, "from zone")
    to = cells.read_zone(row, to_cell, "to zone")
    if from.key == to.key { fail row.mistake("a link must join two different zones") }
    if lines.get((from.key, to.key)) is some(earlier) {
      fail row.mistake("{from.text} > {to.text} already has a limit, on line {earlier}")
    }

    lines[(from.key, to.key)] = row.line
    limits.push(LimitRow { from, to, limit: cells.read_limit(row, limit_cell, step) })
  }

  limits.sort_by(row => (row.from.key[..], row.to.key[..]))
  limits
}
