// Writes what a round leaves of each limit, as a limits file for the next round.
import csv
import ./round { Link, Round }
import ./rules { is_sound }
import ./settlement { Settlement, is_settled }
import ./volume

const header: List<Text> = ["from", "to", "limit"]

pub fn to_csv(round: Round, settled: Settlement) -> Text {
  proved require is_sound(round) and is_settled(round, settled)

  // The next round has to read each zone's name exactly as it is.
  var writer = csv.Writer.for_programs(',', line_ending: :lf)
  writer.write_row(header)
  for index, link in round.links {
    writer.write_row(link_row(round, link, settled.tally.loads[index]))
  }

  writer.take_text()
}

fn link_row(round: Round, link: Link, used: Int) -> List<Text> {
  left = if link.limit is some(limit) { volume.show(limit - used) } else { "unlimited" }
  [round.zones[link.from], round.zones[link.to], left]
}
