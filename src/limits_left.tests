import ./audit
import ./input
import ./samples { Sketch, results_header, round_of, sale }

fn left_by(round: Round) -> Text { to_csv(round, settlement.settle(round)) }

test "each link has a row, in order, whether it's used, full, closed or unlimited" {
  round =
    round_of("Ann,A,sold,5.5 Bo,C,bought,5.5", "C,B,20.00 B,C,1E2 C,A,0 A,B,5.5 A,D,UNLIMITED")
  expect left_by(round) == "from,to,limit\nA,B,0\nA,D,unlimited\nB,C,94.5\nC,A,0\nC,B,20\n"
}

test "with no links, there's only the header" {
  expect left_by(round_of(each("", "Ann,A,sold,5 Bo,A,bought,5"))) == "from,to,limit\n"
}

test "a zone is spelled as the report spells it" {
  round = round_of("Ann,Upper,sold,5 Bo,lower,bought,5", "UPPER,Gorge,9 gorge,LOWER,9")
  expect round.links.map(link => round.link_name(link)) == ["gorge > LOWER", "UPPER > gorge"]
  expect left_by(round) == "from,to,limit\ngorge,LOWER,4\nUPPER,gorge,4\n"
}

test "trades the other way give nothing back" {
  round = round_of("Ann,A,sold,5 Bo,B,bought,5 Cy,B,sold,3 Di,A,bought,3", "A,B,9 B,A,9")
  trades = [sale(0, 1, 5, [0]), sale(2, 3, 3, [1])]
  settled = Settlement { trades, tally: audit.tally(round, trades), first_count: 2 }
  expect to_csv(round, settled) == "from,to,limit\nA,B,4\nB,A,6\n"
}

test "the largest limit loses the smallest trade, exactly" {
  most = "9223372036854.775807"
  round = round_of("Ann,A,sold,0.000001 Bo,B,bought,0.000001", "A,B,{most} B,A,{most}")
  expect left_by(round) == "from,to,limit\nA,B,9223372036854.775806\nB,A,{most}\n"
}

// These are in order of their keys, as a round's zones are.
const awkward_zones: List<Text> = ["\"a\", b", "=1+1", "from", "Unlimited", "\u{feff}É\u{37e}"]

test "the next round reads the same links, less what the trades send" (
  sketch: Sketch,
  is_shared: Bool,
) {
  var round = Round { ..sketch.accepted_round(), zones: awkward_zones }
  round.links.sort_by(link => (link.from, link.to))
  if is_shared { round.step = 1 }
  settled = settlement.settle(round)
  next = input.parse(results_header, to_csv(round, settled))
  expect next.zones == round.zones

  var links = copy next.links
  for trade in settled.trades {
    for leg in trade.legs {
      for index in leg.route {
        if edit links[index].limit is some(left) { left += leg.volume }
      }
    }
  }

  expect links == round.links
}

test "a zone with any name that's accepted is read back" (name: Text, other: Text) {
  var writer = csv.Writer.for_programs(',')
  writer.write_row(header)
  writer.write_row([name, other, "7"])
  round = input.parse(results_header, writer.take_text()) catch _ { return }
  expect input.parse(results_header, left_by(round)) == round
}
