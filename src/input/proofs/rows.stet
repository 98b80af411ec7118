// The terms of the claims on reading rows. Most say when a file is tidy, and so is sure to be read.
part of rows

pub spec fn is_trimmed(text: Str) -> Bool { unicode.trim(text) == text }

// Whether there's a cell for each column, and it's blank if the column is ignored.
pub spec fn fits(cells: [Text], columns: [Column]) -> Bool {
  cells.size == columns.size
    and every at, column in columns { column.need != :ignored or cells[at] == "" }
}

// Whether this is CSV with just these columns, and no spaces or blanks to skip.
pub spec fn is_tidy(text: Str, columns: [Column]) -> Bool {
  rows = csv.table_of(text, ',')
  csv.is_table(text, ',', system.no_limit)
    and not text.starts_with("\u{feff}")
    and rows.size > 0
    and (any header: List<Text> { rows[0] == header and is_header(header, columns) })
    and every cells in rows { cells.size == columns.size and is_tidy_row(cells) }
}

pub spec fn is_header(cells: [Text], columns: [Column]) -> Bool {
  are_keys(cells)
    and cells.size == columns.size
    and every at, column in columns { column.need != :ignored and cells[at] == column.heading }
}

// Whether these headings all differ, and each is spelled just as it's looked up.
pub spec fn are_keys(headings: [Text]) -> Bool {
  every j, heading in headings {
    is_key(heading) and every i in 0..j { headings[i] != heading }
  }
}

pub spec fn is_key(heading: Str) -> Bool {
  if unicode.name_key(heading) returns key { key == heading }
}

pub spec fn is_tidy_row(cells: [List<u8>]) -> Bool {
  cells.size > 0 and cells[0].size > 0 and every cell in cells {
    any text: Text {
      cell == text and is_trimmed(text) and not has_line_break(text)
    }
  }
}

// Whether these are all the rows below a text's header.
pub spec fn are_rows_of(rows: [Row], text: Str) -> Bool {
  cells = csv.table_of(text, ',')
  rows.size == cells.size - 1 and follows_header(rows, cells)
}

spec fn follows_header(rows: [Row], cells: [List<List<u8>>]) -> Bool {
  rows.size < cells.size and every at, row in rows { row.cells == cells[at + 1] }
}

// Whether a reader is as `csv.reader` made it, and all that it has left is CSV.
spec fn is_ready(reader: csv.Reader) -> Bool {
  not reader.has_failed()
    and not reader.is_exact()
    and reader.separator_byte() == ','
    and reader.names.size == 0
    and reader.max_cells == system.no_limit
    and csv.is_table(reader.remaining(), ',', system.no_limit)
}
