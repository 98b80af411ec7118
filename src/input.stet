// Reads the results file and the limits file, and refuses anything that would take a guess.
import csv
import unicode
import ./round { Link, Participant, Round, Side }
import ./volume { Volume }

pub type Source = results | limits

pub data Invalid { source: Source, message: Text }

// A mistake in a file, before we know which file to blame.
data Mistake { message: Text }

// `key` is the same for two spellings that differ only in case or in the spaces around them.
data Name { key: Text, text: Text }
data ResultRow { participant: Name, zone: Name, side: Side, volume: Volume }
data LimitRow { from: Name, to: Name, limit: Volume? }

// One row's cells, in the order that their columns were asked for.
data Row { line: Int, cells: List<Text> }

// The round has everything in order of its name, so the order of the rows changes nothing.
pub fn parse(results_text: Str, limits_text: Str) -> Round {
  results = parse_results(results_text) catch e {
    fail Invalid { source: :results, message: e.message }
  }

  limits = parse_limits(limits_text) catch e {
    fail Invalid { source: :limits, message: e.message }
  }

  var zones = results.map(row => row.zone) + limits.flat_map(row => [row.from, row.to])
  zones.sort_by(zone => zone.key[..])
  zones.dedup_by(zone => zone.key[..])

  participants = results.map(row => Participant {
    name: row.participant.text,
    zone: position(zones, row.zone),
    side: row.side,
    volume: row.volume,
  })

  links = limits.map(row => Link {
    from: position(zones, row.from),
    to: position(zones, row.to),
    limit: row.limit,
  })

  Round { zones: zones.map(zone => zone.text), participants, links }
}

fn position(sorted_names: [Name], name: Name) -> Size {
  sorted_names.partition_point(other => other.key < name.key)
}

fn parse_results(text: Str) -> List<ResultRow> {
  var results = List<ResultRow>(), lines = Map<Text, Int>()
  for row in read_rows(text, ["participant", "zone", "side", "volume"]) {
    participant = row.name(0, "participant")
    if lines.get(participant.key) is some(earlier) {
      fail row.mistake("{participant.text} already has a result, on line {earlier}")
    }

    lines[participant.key] = row.line
    zone = row.name(1, "zone")
    side = parse_side(row.cells[2]) else fail row.mistake("the side must be sold or bought")
    amount = volume.parse(row.cells[3]) else fail row.mistake("the volume must be {volume_form}")
    results.push(ResultRow { participant, zone, side, volume: amount })
  }

  check_balance(results)
  results.sort_by(result => result.participant.key[..])
  results
}

const volume_form = "a number from 0 to about 9 trillion, with at most 6 decimal places"

fn parse_side(text: Str) -> Side? {
  match text.lower_ascii() {
    "sold" | "sell" => :seller
    "bought" | "buy" => :buyer
    else => none
  }
}

// Once the whole round's volumes add up without overflow, so does any part of them.
fn check_balance(results: [ResultRow]) {
  var total = 0, sold = 0
  for result in results {
    total = total.checked_add(result.volume)
      else fail Mistake { message: "the volumes add up to more than about 9 trillion" }
    if result.side == :seller { sold += result.volume }
  }

  bought = total - sold
  if sold != bought {
    totals = "{volume.show(sold)} was sold and {volume.show(bought)} was bought"
    fail Mistake { message: "the pool doesn't balance: {totals}" }
  }
}

fn parse_limits(text: Str) -> List<LimitRow> {
  var limits = List<LimitRow>(), lines = Map<(Text, Text), Int>()
  for row in read_rows(text, ["from", "to", "limit"]) {
    from = row.name(0, "from zone")
    to = row.name(1, "to zone")
    if from.key == to.key { fail row.mistake("a link must join two different zones") }
    if lines.get((from.key, to.key)) is some(earlier) {
      fail row.mistake("{from.text} > {to.text} already has a limit, on line {earlier}")
    }

    lines[(from.key, to.key)] = row.line
    limits.push(LimitRow { from, to, limit: row.limit(2) })
  }

  limits.sort_by(row => (row.from.key[..], row.to.key[..]))
  limits
}

// Skips the rows that are blank in all of these columns, as a spreadsheet's often are.
fn read_rows(text: Str, columns: [Str]) -> List<Row> {
  var rows = List<Row>()
  {
    var reader = csv.named_reader(text, ',')
    reader.rename_columns(name => unicode.name_key(name))
    positions = columns.map(column => {
      reader.names.find_where(name => name == column) else fail Mistake {
        message: "there's no {column} column (the header needs {columns.join(",")})",
      }
    })

    while reader.next() {
      cells = positions.map(at => Text(unicode.trim(reader.row[at])))
      if cells.any(cell => not cell.is_empty()) { rows.push(Row { line: reader.line, cells }) }
    }
  } catch csv.ParseError(e) {
    fail Mistake { message: "line {e.line}: {e.kind.message()}" }
  }

  rows
}

fn Row.mistake(self, message: Str) -> Mistake { Mistake { message: "line {@line}: {message}" } }

fn Row.name(self, at: Size, label: Str) -> Name {
  text = @cells[at]
  if text.is_empty() { fail @mistake("the {label} is blank") }
  if text.char_list().any(c => c.is_unsafe_to_print()) {
    fail @mistake("the {label} has a control character in it")
  }

  Name { key: unicode.name_key(text), text }
}

// A blank is refused, so that a forgotten limit can't open a link.
fn Row.limit(self, at: Size) -> Volume? {
  if @cells[at].equals_no_case_ascii("unlimited") { return none }
  limit =
    volume.parse(@cells[at]) else fail @mistake("the limit must be unlimited, or {volume_form}")
  limit
}
