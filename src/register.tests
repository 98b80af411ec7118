import ./samples { Sketch, round_of }
import ./settlement

// Reads a route as README.md says to, and returns each part's zones and volume.
fn read_route(cell: Str, whole: Int) -> List<(List<Text>, Int)> {
  if not cell.has(';') { return [(read_zones(cell), whole)] }
  cell.split_text("; ").map(part => {
    (zones, some(share)) = part.cut_last('(') else panic("{part} has no share")
    amount = volume.parse(share.trim_suffix(")")) else panic("{share} isn't a volume")
    (read_zones(zones.trim_suffix(" ")), Int(amount))
  })
}

fn read_zones(text: Str) -> List<Text> { text.split_text(" > ").map(zone => Text(zone)) }

test "a share comes after a zone's own brackets" {
  round = round_of("Ann,A,sold,5 Bo,(7),bought,5", "A,(7),3 A,C,2 C,(7),2")
  expect filing(round, settlement.settle(round).trades[0])[5] == "A > (7) (3); A > C > (7) (2)"
}

const awkward_zones: List<Text> = ["Zone", "Zone (0.000001)", "(2) (3)", "a, \"b\" (", ")"]

test "a route reads back as the links that its water crosses" (sketch: Sketch) {
  round = Round { ..sketch.round(), zones: awkward_zones }
  for trade in settlement.settle(round).trades {
    parts = read_route(filing(round, trade)[5], trade.volume)
    expect parts.size == trade.legs.size
    for at, (zones, amount) in parts {
      leg = trade.legs[at]
      expect amount == leg.volume and amount > 0
      expect zones.size == leg.route.size + 1
      for step, link in leg.route {
        expect zones[step] == round.zones[round.links[link].from]
        expect zones[step + 1] == round.zones[round.links[link].to]
      }
    }
  }
}
