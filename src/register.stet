// Writes the trades as a CSV file for the register, with a row for each filing.
import csv
import ./round { Round }
import ./rules { is_workable }
import ./trade { Leg, Trade }
import ./volume

pub fn to_csv(round: Round, trades: [Trade]) -> Text {
  proved require is_workable(round, trades)

  // Names have to reach the register exactly as they were given.
  var writer = csv.Writer.for_programs(',', line_ending: :lf)
  writer.write_row(["seller", "seller_zone", "buyer", "buyer_zone", "volume", "route"])
  for trade in trades {
    seller = round.participants[trade.seller]
    buyer = round.participants[trade.buyer]
    writer.write_row([
      seller.name,
      round.zones[seller.zone],
      buyer.name,
      round.zones[buyer.zone],
      volume.show(trade.volume),
      routes(round, seller.zone, trade.legs),
    ])
  }

  writer.take_text()
}

// Gives "A > B" for one leg, or "A > B (3); A > C > B (2)" for several.
fn routes(round: Round, from: Size, legs: [Leg]) -> Text {
  legs
    .map(leg => {
      var text = round.zones[from]
      for link in leg.route { text.add(" > {round.zones[round.links[link].to]}") }
      if legs.size > 1 { text.add(" ({volume.show(leg.volume)})") }
      text
    })
    .join("; ")
}
