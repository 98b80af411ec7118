// Reads one cell as a name, a side or a number. Each reader takes the cell's row, to give its line
// if there's a mistake.
import unicode
import ../round { Priority, Side, last_priority }
import ../volume { Step, Volume }
import ./rows { Row, is_trimmed }

// `key` is the same for two spellings that differ only in case or in the spaces around them.
pub type Name { pub readonly key: Text, pub readonly text: Text }
  claim key_of(@text) == @key and is_name(@text)

// To a proof, this is none if the call runs out of memory.
pub fn key_of(name: Str) -> Text? { unicode.name_key(name) }

pub spec fn is_name(text: Str) -> Bool {
  text.size > 0 and is_trimmed(text) and not has_control_char(text)
}

pub fn read_name(row: Row, cell: Str, label: Str) -> Name {
  proved require is_trimmed(cell)

  if cell.is_empty() { fail row.mistake("the {label} is blank") }
  if has_control_char(cell) {
    fail row.mistake("the {label} has a control character in it")
  }

  Name { key: unicode.name_key(cell), text: cell }
}

fn has_control_char(text: Str) -> Bool { text.char_list().any(c => c.is_unsafe_to_print()) }

pub const separator_problem = "can't have > or ; in it, since they separate the parts of a route"

pub fn read_zone(row: Row, cell: Str, label: Str) -> Name {
  proved require is_trimmed(cell)

  name = read_name(row, cell, label)
  if name.text.has('>') or name.text.has(';') {
    fail row.mistake("the {label} \"{name.text}\" {separator_problem}")
  }

  name
}

pub fn read_side(row: Row, cell: Str) -> Side {
  match cell.lower_ascii() {
    "sold" | "sell" => :seller
    "bought" | "buy" => :buyer
    else => fail row.mistake("the side must be sold or bought")
  }
}

pub const volume_form = "a number from 0 to about 9 trillion, with at most 6 decimal places"

pub fn read_volume(row: Row, cell: Str, step: Step?) -> Volume {
  amount = volume.parse(cell) else fail row.mistake("the volume must be {volume_form}")
  check_steps(row, "volume", amount, step)
  amount
}

// A blank is refused, so that a forgotten limit can't open a link.
pub fn read_limit(row: Row, cell: Str, step: Step?) -> Volume? {
  if cell.equals_no_case_ascii("unlimited") { return none }
  limit = volume.parse(cell) else fail row.mistake("the limit must be unlimited, or {volume_form}")
  check_steps(row, "limit", limit, step)
  limit
}

fn check_steps(row: Row, label: Str, amount: Volume, step: Step?) {
  size = step else return
  if amount % size != 0 {
    fail row.mistake(
      "the {label} {volume.show(amount)} isn't a whole number of steps of {volume.show(size)}"
    )
  }
}

pub fn read_priority(row: Row, cell: Str) -> Priority? {
  if cell.is_empty() { return none }
  priority = parse_priority(cell)
    else fail row.mistake("the priority must be blank, or a whole number from 1 to {last_priority}")
  priority
}

// A priority may be written in any way that a volume may.
fn parse_priority(text: Str) -> Priority? {
  millionths = try volume.parse(text)
  if millionths % volume.unit == 0 { Priority.of(millionths / volume.unit) } else { none }
}
