// Splits a CSV file into rows, and picks out of each the columns that are wanted.
part proofs/rows

import csv
import system
import unicode

// What's wanted from one kind of file.
pub data Layout { columns: List<Column>, allows_line_breaks: Bool }

pub data Column { heading: Text, need: Need = :required }

// A column's cells are all blank if it's optional and missing, or if it's ignored.
pub type Need = required | optional | ignored

// One row's cells, without the spaces around them.
pub type Row { pub readonly line: Int, pub readonly cells: List<Text> }
  claim every cell in @cells { is_trimmed(cell) }

// A mistake in a file, before we know which file to blame.
pub data Mistake { message: Text }

pub fn Row.mistake(self, message: Str) -> Mistake { Mistake { message: "line {@line}: {message}" } }

// Returns the rows below the header, each with a cell for each of the layout's columns, in order.
// It skips the rows that are blank in all of those, as a spreadsheet's often are.
pub fn read_rows(text: Str, layout: Layout) -> List<Row> {
  spec columns = layout.columns
  claim if succeeds {
    every row in result { fits(row.cells, columns) }
  }

  // A file that needs no tidying is read just as it is.
  spec cells = csv.table_of(text, ',')
  claim if is_tidy(text, columns) { succeeds and are_rows_of(result, text) }

  var reader = csv.reader(text, ','), rows = List<Row>()
  header = next_row(edit reader, layout.allows_line_breaks) else Row { line: 1, cells: [] }
  positions = header.find_columns(layout.columns)
  while next_row(edit reader, layout.allows_line_breaks) is some(row) {
    invariant if is_tidy(text, columns) {
      rows.size < cells.size
        and is_ready(reader)
        and csv.table_of(reader.remaining(), ',') == cells[rows.size + 1..]
        and follows_header(rows, cells)
    }

    // This may be the only sign of a comma in a name or a number.
    if row.cells.size != header.cells.size {
      fail row.mistake("a row has a different number of cells than the header")
    }

    wanted = row.pick(positions)
    if not wanted.is_blank() { rows.push(wanted) }
  }

  rows
}

// The next row that isn't blank, with all of its cells.
fn next_row(edit reader: csv.Reader, allows_line_breaks: Bool) -> Row? {
  spec ahead = csv.table_of((old reader).remaining(), ',')
  claim if is_ready(old reader) and ahead.size == 0 { succeeds and result is none }
  claim if is_ready(old reader) and ahead.size > 0 and is_tidy_row(ahead[0]) {
    succeeds
      and result is some(row)
      and row.cells == ahead[0]
      and is_ready(reader)
      and csv.table_of(reader.remaining(), ',') == ahead[1..]
  }

  {
    while reader.next() {
      invariant if is_ready(old reader) and (ahead.size == 0 or is_tidy_row(ahead[0])) {
        is_ready(reader) and reader.remaining() == (old reader).remaining()
      }

      row = Row { line: reader.line, cells: reader.row.map(cell => Text(unicode.trim(cell))) }
      if not allows_line_breaks and reader.row.any(cell => has_line_break(cell)) {
        fail row.mistake(line_break_problem)
      }

      if not row.is_blank() { return row }
    }
  } catch csv.ParseError(e) {
    fail Mistake { message: "line {e.line}: {e.kind.message()}" }
  }

  none
}

const line_break_problem =
  "a cell has a line break in it, which may be from a stray quote or a ditto mark"

pub fn has_line_break(cell: Str) -> Bool { cell.has('\n') or cell.has('\r') }

fn Row.is_blank(self) -> Bool { @cells.all(cell => cell.is_empty()) }

fn Row.pick(self, positions: [Size?]) -> Row {
  cells = positions.map(found => if found is some(at) { @cells[at] } else { Text("") })
  Row { line: @line, cells }
}

// Where each column is in this header, or none if its cells are to be blank.
fn Row.find_columns(self, columns: [Column]) -> List<Size?> {
  claim if succeeds {
    result.size == columns.size
      and every at, column in columns { column.need != :ignored or result[at] is none }
  }

  claim if is_header(@cells, columns) {
    succeeds and every at, position in result { position == at }
  }

  var positions = List<Size?>()
  for column in columns {
    position = if column.need == :ignored { none } else { @find_column(column.heading) }
    if position is none and column.need == :required {
      needed = columns.filter(one => one.need == :required).map(one => one.heading).join(",")
      fail Mistake { message: "there's no {column.heading} column (the header needs {needed})" }
    }

    positions.push(position)
  }

  positions
}

// Only a column that's read has to have a heading of its own.
fn Row.find_column(self, heading: Str) -> Size? {
  claim every at, cell in @cells {
    if are_keys(@cells) and cell == heading { succeeds and result == at }
  }

  keys = @cells.map(cell => unicode.name_key(cell))
  if keys.count(key => key == heading) > 1 {
    fail @mistake("there's more than one {heading} column")
  }

  keys.find_where(key => key == heading)
}
