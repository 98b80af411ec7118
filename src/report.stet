// The report for the person who runs the round.
import unicode
import ./audit { Tally }
import ./round { Round, Side }
import ./settlement { Settlement }
import ./stranding { Bottleneck, FullLink }
import ./volume { show }

const unreduced_warning =
  "The search for fewer filings failed, which is a fault in this program. These trades keep\n"
    + "every rule and deliver the most possible, but there may be more of them than are needed.\n"

pub fn report(round: Round, settled: Settlement) -> Text {
  var sections: List<Text> = [summary(round, settled)]
  if not settled.is_reduced { sections.push(unreduced_warning) }
  for side in Side.all {
    for bottleneck in stranding.bottlenecks(round, settled.tally, side) {
      sections.push(explain(round, settled.tally, bottleneck))
    }
  }

  if not round.links.is_empty() { sections.push(link_table(round, settled.tally.loads)) }
  if not round.participants.is_empty() {
    sections.push(participant_table(round, settled.tally.stranded))
  }

  sections.join("\n")
}

fn summary(round: Round, settled: Settlement) -> Text {
  pooled = round.total(:seller)
  paired = settled.trades.sum(trade => trade.volume)
  saving = if settled.trades.size < settled.first_count {
    ", down from {settled.first_count.with_commas()} in the first workable pairing"
  } else {
    ""
  }

  "Pooled {show(pooled)}, paired {show(paired)}, stranded {show(pooled - paired)}.\n"
    + "{settled.trades.size.with_noun("trade", "trades")} to file{saving}.\n"
}

data Wording { results: Str, move: Str, direction: Str }

table wording(side: Side) -> Wording {
  :seller => Wording { results: "sales", move: "leave", direction: "out" }
  :buyer  => Wording { results: "purchases", move: "arrive", direction: "in" }
}

fn explain(round: Round, tally: Tally, bottleneck: Bottleneck) -> Text {
  words = wording(bottleneck.side)
  zones = bottleneck.zones.map(zone => round.zones[zone]).join(", ")
  stranded = bottleneck.stranded.sum(who => tally.stranded[who])
  passing = bottleneck.full_links.sum(full => tally.loads[full.link])
  allowance = if passing == 0 { "nothing" } else { "only {show(passing)}" }
  var lines: List<Text> = [
    "Stranded {words.results} in {zones}: {show(stranded)}",
    "{show(bottleneck.sold)} was sold there and {show(bottleneck.bought)} was bought, and {allowance} can {words.move}.",
  ]
  for full in bottleneck.full_links { lines.push(explain_link(round, tally, full)) }
  if bottleneck.full_links.is_empty() {
    lines.push("No link leads {words.direction}.")
    for index in bottleneck.opposing_links {
      lines.push("{round.link_name(round.links[index])} only runs the other way.")
    }
  }

  for who in bottleneck.stranded {
    one = round.participants[who]
    lines.push("{one.name}: {show(tally.stranded[who])} of {show(one.volume)} is stranded.")
  }

  lines.join("\n  ") + "\n"
}

fn explain_link(round: Round, tally: Tally, full: FullLink) -> Text {
  load = tally.loads[full.link]
  state = if load == 0 { "is closed" } else { "is full at {show(load)}" }
  advice = if full.is_decisive { "would deliver more" } else { "alone wouldn't help" }
  "{round.link_name(round.links[full.link])} {state}. Raising its limit {advice}."
}

fn link_table(round: Round, loads: [Int]) -> Text {
  var rows: List<List<Text>> = [["Link", "Limit", "Used"]]
  for index, link in round.links {
    limit = if link.limit is some(most) { show(most) } else { "unlimited" }
    rows.push([round.link_name(link), limit, show(loads[index])])
  }

  unicode.format_table(rows, [:left, :right, :right])
}

fn participant_table(round: Round, stranded: [Int]) -> Text {
  var rows: List<List<Text>> = [["Participant", "Zone", "Side", "Pooled", "Paired", "Stranded"]]
  for who, one in round.participants {
    volumes = [one.volume, one.volume - stranded[who], stranded[who]].map(volume => show(volume))
    rows.push([one.name, round.zones[one.zone], Text(one.side.verb)] + volumes)
  }

  unicode.format_table(rows, [:left, :left, :left, :right, :right, :right])
}
