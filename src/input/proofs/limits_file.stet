// What's known of the limits once they're checked, and what it takes for them to be accepted.
part of limits_file

spec fn is_limit_row(limit: LimitRow, cells: [Text]) -> Bool {
  [from, to, most] = cells else return false
  limit.from.text == from and limit.to.text == to and is_limit(limit.limit, most)
}

pub spec fn are_limit_rows(limits: [LimitRow], rows: [Row]) -> Bool {
  limits.size == rows.size
    and (every row in rows {
      any one in limits { is_limit_row(one, row.cells) }
    })
    and (every one in limits {
      any row in rows { is_limit_row(one, row.cells) }
    })
}

pub spec fn has_distinct_ends(limits: [LimitRow]) -> Bool {
  every j in 0..limits.size {
    every i in 0..j {
      limits[i].from.key != limits[j].from.key or limits[i].to.key != limits[j].to.key
    }
  }
}

pub spec fn are_plain_limits(limits: [LimitRow]) -> Bool {
  every one in limits { is_plain(one.from.text) and is_plain(one.to.text) }
}

pub spec fn is_good_file(text: Str, step: Step?) -> Bool {
  is_tidy_limits(text) and every rows: List<Row> {
    if are_rows_of(rows, text) { are_good_limits(rows, step) }
  }
}

// Whether this is CSV with just the header that's needed, and no spaces or blanks to skip.
// The columns are spelled out again, so that a slip in the code's layout can't change this too.
pub spec fn is_tidy_limits(text: Str) -> Bool {
  is_tidy(text, [Column { heading: "from" }, Column { heading: "to" }, Column { heading: "limit" }])
}

pub spec fn are_good_limits(rows: [Row], step: Step?) -> Bool {
  (every row in rows { is_good_limit(row.cells, step) }) and every j in 0..rows.size {
    every i in 0..j { not has_same_ends(rows[i].cells, rows[j].cells) }
  }
}

spec fn is_good_limit(cells: [Text], step: Step?) -> Bool {
  [from, to, limit] = cells else return false
  is_name(from)
    and is_plain(from)
    and is_name(to)
    and is_plain(to)
    and not is_same_name(from, to)
    and (limit == "unlimited" or (volume.parse(limit) is some(amount) and is_whole(amount, step)))
}

spec fn has_same_ends(one: [Text], other: [Text]) -> Bool {
  [from, to, _] = one else return false
  [other_from, other_to, _] = other else return false
  is_same_name(from, other_from) and is_same_name(to, other_to)
}
