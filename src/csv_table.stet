// Writes a table as CSV that reads back exactly.
import csv
import system

pub fn write(header: List<Text>, rows: [List<Text>]) -> Text {
  proved require header.size > 0 and every row in rows { row.size == header.size }
  claim reads_back(result, header, rows) and rows.size < result.size
  claim never panics
  claim terminates

  // Names have to be read exactly as they were given, even if a spreadsheet would run them.
  var writer = csv.Writer.for_programs(',', line_ending: :lf)
  spec var written: List<List<Text>> = [header]
  spec empty = writer.pending_text()
  writer.write_row(header)
  proof csv.written_table_grows(writer.pending_text(), empty, written, 0, writer)
  for at, row in rows {
    // The text so far has the header, and each row that's done.
    invariant written.size == at + 1 and written[0] == header
    invariant every done in 0..at { written[done + 1] == rows[done] }
    invariant csv.is_written_table(writer.pending_text(), written, ',', false)

    spec before = writer.pending_text()
    writer.write_row(row)
    spec written = written + [row]
    proof csv.written_table_grows(writer.pending_text(), before, written, at + 1, writer)
  }

  text = writer.take_text()
  proof csv.written_table_reads_back(text, written, ',', false)
  text
}

// Whether a CSV reader finds this header in a text, then these rows, and nothing else.
pub spec fn reads_back(text: Str, header: List<Text>, rows: [List<Text>]) -> Bool {
  found = csv.table_of(text, ',')
  csv.is_table(text, ',', system.no_limit)
    and not text.starts_with("\u{feff}")
    and found.size == rows.size + 1
    and found[0] == header
    and every at, row in rows { found[at + 1] == row }
}

test "a cell is quoted only where it has to be, and a formula is left as it is" {
  rows: List<List<Text>> = [["Wu, Li", "=1+1"], ["a \"b\"", "2"]]
  expect write(["name", "note"], rows) == "name,note\n\"Wu, Li\",=1+1\n\"a \"\"b\"\"\",2\n"
}
