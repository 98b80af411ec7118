// The report for the person who runs the round.
import unicode
import ./round { Round }
import ./settlement { Settlement }
import ./volume { show }

pub fn report(round: Round, settled: Settlement) -> Text {
  var sections: List<Text> = [summary(round, settled)]
  if not round.links.is_empty() { sections.push(link_table(round, settled.tally.loads)) }
  if not round.participants.is_empty() {
    sections.push(participant_table(round, settled.tally.stranded))
  }

  sections.join("\n")
}

fn summary(round: Round, settled: Settlement) -> Text {
  pooled = round.total(:seller)
  paired = settled.trades.sum(trade => trade.volume)
  "Pooled {show(pooled)}, paired {show(paired)}, stranded {show(pooled - paired)}.\n"
    + "{settled.trades.size.with_noun("trade", "trades")} to file.\n"
}

fn link_table(round: Round, loads: [Int]) -> Text {
  var rows: List<List<Text>> = [["Link", "Limit", "Used"]]
  for index, link in round.links {
    limit = if link.limit is some(most) { show(most) } else { "unlimited" }
    rows.push([round.link_name(link), limit, show(loads[index])])
  }

  unicode.format_table(rows, [:left, :right, :right])
}

fn participant_table(round: Round, stranded: [Int]) -> Text {
  var rows: List<List<Text>> = [["Participant", "Zone", "Side", "Pooled", "Paired", "Stranded"]]
  for who, one in round.participants {
    volumes = [one.volume, one.volume - stranded[who], stranded[who]].map(volume => show(volume))
    rows.push([one.name, round.zones[one.zone], Text(one.side.verb)] + volumes)
  }

  unicode.format_table(rows, [:left, :left, :left, :right, :right, :right])
}
