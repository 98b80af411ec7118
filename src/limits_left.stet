// Writes what a round leaves of each limit, as a limits file for the next round.
import csv
import system
import ./round { Link, Round }
import ./rules { is_sound, load }
import ./settlement { Settlement, is_settled }
import ./trade { Trade }
import ./volume

const header: List<Text> = ["from", "to", "limit"]

pub fn to_csv(round: Round, settled: Settlement) -> Text {
  proved require is_sound(round) and is_settled(round, settled)
  claim is_limits_left(result, round, settled.trades)
  claim never panics
  claim terminates

  // The next round has to read each zone's name exactly as it is.
  var writer = csv.Writer.for_programs(',', line_ending: :lf)
  spec var written: List<List<Text>> = [header]
  spec empty = writer.pending_text()
  writer.write_row(header)
  proof csv.written_table_grows(writer.pending_text(), empty, written, 0, writer)
  for index, link in round.links {
    // The text so far has the header, and a row for each link that's done.
    invariant written.size == index + 1 and written[0] == header
    invariant every i in 0..index {
      is_link_row(written[i + 1], round, round.links[i], load(settled.trades, i))
    }

    invariant csv.is_written_table(writer.pending_text(), written, ',', false)

    cells = link_row(round, link, settled.tally.loads[index])
    spec before = writer.pending_text()
    writer.write_row(cells)
    spec written = written + [cells]
    proof csv.written_table_grows(writer.pending_text(), before, written, index + 1, writer)
  }

  text = writer.take_text()
  proof reads_back(text, written, round, settled.trades)
  text
}

// Whether a CSV reader finds the header in this text, then a row for each link, and nothing else.
pub spec fn is_limits_left(text: Str, round: Round, trades: [Trade]) -> Bool {
  rows = csv.table_of(text, ',')
  csv.is_table(text, ',', system.no_limit)
    and not text.starts_with("\u{feff}")
    and rows.size == round.links.size + 1
    and rows[0] == ["from", "to", "limit"]
    and every index, link in round.links {
      is_link_row(rows[index + 1], round, link, load(trades, index))
    }
}

// What's left, as the next round reads it, and what's used add up exactly to the link's limit.
spec fn is_link_row(cells: [List<u8>], round: Round, link: Link, used: Int) -> Bool {
  [from, to, left] = cells else return false
  round.zones.get(link.from) is some(start)
    and from == start
    and round.zones.get(link.to) is some(end)
    and to == end
    and if link.limit is some(limit) {
      any text: Text {
        left == text
          and volume.is_bare_number(text)
          and volume.parse(text) is some(amount)
          and amount + used == limit
      }
    } else {
      left == "unlimited"
    }
}

proof fn reads_back(text: Str, written: [List<Text>], round: Round, trades: [Trade]) {
  require csv.is_written_table(text, written, ',', false),
    written.size == round.links.size + 1,
    written[0] == header
  require every index, link in round.links {
    is_link_row(written[index + 1], round, link, load(trades, index))
  }

  claim is_limits_left(text, round, trades)

  csv.written_table_reads_back(text, written, ',', false)
}

fn link_row(round: Round, link: Link, used: Int) -> List<Text> {
  proved require link.from < round.zones.size and link.to < round.zones.size
  proved require 0 <= used and if link.limit is some(limit) { used <= limit }
  claim is_link_row(result, round, link, used)
  claim never panics

  left = if link.limit is some(limit) { volume.show(limit - used) } else { "unlimited" }
  [round.zones[link.from], round.zones[link.to], left]
}
