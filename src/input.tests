import random
import ./samples { Sketch }

const results_header = "participant,zone,side,volume\n"
const limits_header = "from,to,limit\n"

fn refusal(results: Str, limits: Str = "") -> Text {
  _ = parse(results_header + results, limits_header + limits) catch e {
    return "{e.source}: {e.message}"
  }

  "accepted"
}

test "a spreadsheet's files are read, and put in order of name" {
  results = "\u{feff}Volume, Side ,Participant,Zone,Note\r\n"
    + "2.5,Sold,\"Wu, Li\",Upper,x\r\n,,,,\r\n2.50,buy, Ann ,lower,\r\n"
  limits = "from,to,limit\nUPPER,Gorge,1\ngorge,Lower,Unlimited\n"
  expect parse(results, limits) == Round {
    zones: ["gorge", "lower", "Upper"],
    participants: [
      Participant { name: "Ann", zone: 1, side: :buyer, volume: 2_500_000 },
      Participant { name: "Wu, Li", zone: 2, side: :seller, volume: 2_500_000 },
    ],
    links: [Link { from: 0, to: 1, limit: none }, Link { from: 2, to: 0, limit: 1_000_000 }],
  }
}

test "a blank row is ignored, however it's written and wherever it is" {
  blank = each(" ", "\t", ",", ",,,", ",,,,,,")
  tidy = parse(results_header + "Ann,A,sold,0", limits_header)
  expect parse("{results_header}Ann,A,sold,0\n{blank}\n", limits_header) == tidy
  expect parse("{blank}\n{results_header}Ann,A,sold,0", limits_header) == tidy
}

test "other columns are ignored, even if they share a heading" {
  limits = "from,{each("note", "Note")},to,note,limit\nA,x,B,y,9"
  expect parse(results_header, limits) == parse(results_header, limits_header + "A,B,9")
}

test "an empty round and a result of nothing are fine" {
  expect refusal(each("", "Ann,A,sold,0")) == "accepted"
}

test "mistakes in the results are refused" {
  expect refusal("Ann,A,sold,1\nANN,B,bought,1")
    == "results: line 3: ANN already has a result, on line 2"
  expect refusal(",A,sold,1") == "results: line 2: the participant is blank"
  expect refusal("Ann, ,sold,1") == "results: line 2: the zone is blank"
  expect refusal("\"A\nn\",A,sold,1")
    == "results: line 2: the participant has a control character in it"
  expect refusal("Ann,A,lent,1") == "results: line 2: the side must be sold or bought"
  expect refusal("Ann,A,sold,{each("", "-1", "0.0000001")}")
    == "results: line 2: the volume must be {volume_form}"
  expect refusal("Ann,A,sold,3\nBo,A,bought,2.9")
    == "results: the pool doesn't balance: 3 was sold and 2.9 was bought"
  expect refusal("Ann,A,sold,5e12\nBo,A,bought,5e12")
    == "results: the volumes add up to more than about 9 trillion"
  expect refusal("\"Ann,A,sold,1") == "results: line 2: a quote isn't closed"
}

test "mistakes in the limits are refused" {
  expect refusal("", "A,a,1") == "limits: line 2: a link must join two different zones"
  expect refusal("", "A,B,1\nB,A,1\na,b,2")
    == "limits: line 4: a > b already has a limit, on line 2"
  expect refusal("", "A,B,{each("", "-1", "none")}")
    == "limits: line 2: the limit must be unlimited, or {volume_form}"
  expect parse(results_header, each("", "A,B,1\n")) fails Invalid {
    source: :limits,
    message: "there's no from column (the header needs from,to,limit)",
  }
}

test "a row or a header that could be read in two ways is refused" {
  expect refusal("", each("A,B,1,000", "A,B"))
    == "limits: line 2: a row has a different number of cells than the header"
  expect parse(results_header, "\nfrom,to,limit,{each("limit", " LIMIT")}\nA,B,1,2") fails Invalid {
    source: :limits,
    message: "line 2: there's more than one limit column",
  }
}

test "a round may add up to as much as an Int holds, and no more" {
  most = "4611686018427.387903"
  expect refusal("Ann,A,sold,{most}\nBo,A,bought,{most}") == "accepted"
  expect refusal("Ann,A,sold,4611686018427.387904\nBo,A,bought,4611686018427.387904")
    == "results: the volumes add up to more than about 9 trillion"
}

const other_headings: List<Text> = ["note", "Note", "price", "", " "]

// Writes a table with its rows and columns in any order. It has other columns, whose headings may
// repeat, and blank rows of any width, even above the header.
fn untidy_file(header: List<Text>, rows: List<List<Text>>, edit rng: random.Rng) -> Text {
  others = List.filled_by(rng.below(5), _ => other_headings[rng.below(other_headings.size)])
  var cells = rows.map(row => row + others.map(_ => Text("x")))
  var order = List.filled_by(header.size + others.size, at => at)
  rng.shuffle(edit cells)
  rng.shuffle(edit order)
  cells.insert(0, header + others)

  var lines = cells.map(line => order.map(at => "\" {line[at]} \"").join(","))
  for _ in 0..rng.below(5) {
    blank = List.filled_by(1 + rng.below(10), _ => " ".repeat(rng.below(3))).join(",")
    lines.insert(rng.below(lines.size + 1), blank)
  }

  lines.map(line => line + "\r\n").join("")
}

// A round's rows, as tidy files would have them.
fn rows_of(round: Round) -> (List<List<Text>>, List<List<Text>>) {
  results = round.participants.map(one => {
    cells: List<Text> = [one.name, round.zones[one.zone], one.side.verb, volume.show(one.volume)]
    cells
  })

  limits = round.links.map(link => {
    limit = link.limit.map(most => volume.show(most)) else "unlimited"
    cells: List<Text> = [round.zones[link.from], round.zones[link.to], limit]
    cells
  })

  (results.sorted(), limits.sorted())
}

test "every row of an untidy file is read" (sketch: Sketch, seed: Int) {
  var rng = random.new(seed)
  (results, limits) = rows_of(sketch.round())
  results_text = untidy_file(["Participant", "ZONE", "side", "volume"], results, edit rng)
  limits_text = untidy_file(["from", "To", "limit"], limits, edit rng)
  expect rows_of(parse(results_text, limits_text)) == (results, limits)
}
