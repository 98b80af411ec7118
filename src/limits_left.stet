// Writes what a round leaves of each limit, as a limits file for the next round.
import csv
import system
import ./csv_table
import ./round { Link, Round }
import ./rules { is_sound, load }
import ./settlement { Settlement, is_settled }
import ./trade { Trade }
import ./volume

const header: List<Text> = ["from", "to", "limit"]

pub fn to_csv(round: Round, settled: Settlement) -> Text {
  proved require is_sound(round) and is_settled(round, settled)
  claim is_limits_left(result, round, settled.trades)
  claim never panics
  claim terminates

  rows = List.filled_by(round.links.size, index => {
    link_row(round, round.links[index], settled.tally.loads[index])
  })

  csv_table.write(header, rows)
}

// Whether a CSV reader finds the header in this text, then a row for each link, and nothing else.
pub spec fn is_limits_left(text: Str, round: Round, trades: [Trade]) -> Bool {
  rows = csv.table_of(text, ',')
  csv.is_table(text, ',', system.no_limit)
    and not text.starts_with("\u{feff}")
    and rows.size == round.links.size + 1
    and rows[0] == ["from", "to", "limit"]
    and every index, link in round.links {
      is_link_row(rows[index + 1], round, link, load(trades, index))
    }
}

// What's left, as the next round reads it, and what's used add up exactly to the link's limit.
spec fn is_link_row(cells: [List<u8>], round: Round, link: Link, used: Int) -> Bool {
  [from, to, left] = cells else return false
  round.zones.get(link.from) is some(start)
    and from == start
    and round.zones.get(link.to) is some(end)
    and to == end
    and if link.limit is some(limit) {
      any text: Text {
        left == text
          and volume.is_bare_number(text)
          and volume.parse(text) is some(amount)
          and amount + used == limit
      }
    } else {
      left == "unlimited"
    }
}

fn link_row(round: Round, link: Link, used: Int) -> List<Text> {
  proved require link.from < round.zones.size and link.to < round.zones.size
  proved require 0 <= used and if link.limit is some(limit) { used <= limit }
  claim is_link_row(result, round, link, used)
  claim never panics

  left = if link.limit is some(limit) { volume.show(limit - used) } else { "unlimited" }
  [round.zones[link.from], round.zones[link.to], left]
}
