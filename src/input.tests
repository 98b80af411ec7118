import random
import ./input/cells { separator_problem, volume_form }
import ./samples { Sketch, Small, limits_header, priority_header, results_header }

const tenth = 100_000

// Why a round with these rows is refused. If there's a step, each result ends with a priority.
fn refusal(results: Str, limits: Str = "", step: Step? = none) -> Text {
  header = if step is none { results_header } else { priority_header }
  _ = parse(header + results, limits_header + limits, step) catch e {
    return "{e.source}: {e.message}"
  }

  "accepted"
}

test "a spreadsheet's files are read, and put in order of name" {
  results = "\u{feff}Volume, Side ,Participant,Zone,Note\r\n"
    + "2.5,Sold,\"Wu, Li\",Upper,x\r\n,,,,\r\n2.50,buy, Ann ,lower,\r\n"
  limits = "from,to,limit\nUPPER,Gorge,1\ngorge,Lower,Unlimited\n"
  expect parse(results, limits) == Round {
    zones: ["gorge", "Lower", "UPPER"],
    participants: [
      Participant { name: "Ann", zone: 1, side: :buyer, volume: 2_500_000 },
      Participant { name: "Wu, Li", zone: 2, side: :seller, volume: 2_500_000 },
    ],
    links: [Link { from: 0, to: 1, limit: none }, Link { from: 2, to: 0, limit: 1_000_000 }],
  }
}

test "a blank row is ignored, however it's written and wherever it is" {
  blank = each(" ", "\t", ",", ",,,", ",,,,,,")
  tidy = parse(results_header + "Ann,A,sold,0", limits_header)
  expect parse("{results_header}Ann,A,sold,0\n{blank}\n", limits_header) == tidy
  expect parse("{blank}\n{results_header}Ann,A,sold,0", limits_header) == tidy
}

test "other columns are ignored, even if they share a heading" {
  limits = "from,{each("note", "Note")},to,note,limit\nA,x,B,y,9"
  expect parse(results_header, limits) == parse(results_header, limits_header + "A,B,9")
}

test "an empty round and a result of nothing are fine" {
  expect refusal(each("", "Ann,A,sold,0")) == "accepted"
}

test "mistakes in the results are refused" {
  expect refusal("Ann,A,sold,1\nANN,B,bought,1")
    == "results: line 3: ANN already has a result, on line 2"
  expect refusal(",A,sold,1") == "results: line 2: the participant is blank"
  expect refusal("Ann, ,sold,1") == "results: line 2: the zone is blank"
  expect refusal("\"A\nn\",A,sold,1")
    == "results: line 2: the participant has a control character in it"
  expect refusal("Ann,A,lent,1") == "results: line 2: the side must be sold or bought"
  expect refusal("Ann,A,sold,{each("", "-1", "0.0000001")}")
    == "results: line 2: the volume must be {volume_form}"
  expect refusal("Ann,A,sold,3\nBo,A,bought,2.9")
    == "results: the pool doesn't balance: 3 was sold and 2.9 was bought"
  expect refusal("Ann,A,sold,5e12\nBo,A,bought,5e12")
    == "results: the volumes add up to more than about 9 trillion"
  expect refusal("\"Ann,A,sold,1") == "results: line 2: a quote isn't closed"
}

test "mistakes in the limits are refused" {
  expect refusal("", "A,a,1") == "limits: line 2: a link must join two different zones"
  expect refusal("", "A,B,1\nB,A,1\na,b,2")
    == "limits: line 4: a > b already has a limit, on line 2"
  expect refusal("", "A,B,{each("", "-1", "none")}")
    == "limits: line 2: the limit must be unlimited, or {volume_form}"
  expect parse(results_header, each("", "A,B,1\n")) fails Invalid {
    source: :limits,
    message: "there's no from column (the header needs from,to,limit)",
  }
}

test "a zone's name can't have a route's separators, in either file" {
  zone = each("B > C", "East;West", ">", ";", ">B", "B;")
  problem = "zone \"{zone}\" {separator_problem}"
  expect refusal("Ann,A,sold,0\nBo,{zone},sold,0") == "results: line 3: the {problem}"
  expect refusal("", "A,B,9\n{zone},A,0") == "limits: line 3: the from {problem}"
  expect refusal("", "A,B,9\nA,{zone},0") == "limits: line 3: the to {problem}"
}

test "a zone's name is refused even if another spelling of it would be written" {
  // The Greek question mark has the same key as a semicolon.
  expect refusal("Ann,A\u{37e}B,sold,1\nBo,A;B,bought,1")
    == "results: line 3: the zone \"A;B\" {separator_problem}"
}

fn never_mentioned(line: Int, zone: Str, sold: Str, bought: Str) -> Text {
  "results: line {line}: the limits never mention the zone \"{zone}\", "
    + "where {sold} was sold and {bought} was bought"
}

test "a zone that no link names is refused unless it balances" {
  expect refusal("Ann,Upper,sold,5\nBo,Lower,bought,5") == never_mentioned(2, "Upper", "5", "0")
  expect refusal("Ann,A,sold,1\nBo,C,bought,2.5\nCy,C,sold,1.5", "A,B,9")
    == never_mentioned(3, "C", "1.5", "2.5")
  expect refusal("Ann,A,sold,5\nBo,B\u{200b},bought,5", "A,B,9")
    == never_mentioned(3, "B\u{200b}", "0", "5")
  expect refusal("Cy,Bore,sold,3\nDi,BORE,bought,3\nEd,Idle,sold,0", each("", "A,B,9"))
    == "accepted"
}

test "a link names the zones at both its ends, even if it's closed" {
  expect refusal("Ann,A,sold,5\nBo,B,bought,5", each("A,B,0", " b , a ,0", "C,A,9\nB,D,9"))
    == "accepted"
}

test "the zone that's refused is the first in the file, as its first row spells it" {
  rows = ["Zed,west,sold,0", "Ann,East,bought,5", "Bo,WEST,sold,5"]
  expect refusal(rows.join(each("\n", "\r\n"))) == never_mentioned(2, "west", "5", "0")
  expect refusal("\n,,,\n{rows.join("\n")}", "West,Sea,0") == never_mentioned(5, "East", "0", "5")
}

test "any other mistake is reported ahead of a zone that no link names" {
  expect refusal("Ann,Uper,sold,5\nBo,Lower,bought,6", "Upper,Lower,10")
    == "results: the pool doesn't balance: 5 was sold and 6 was bought"
  mistyped = "Ann,Uper,sold,5\nBo,Lower,bought,5"
  expect refusal("{mistyped}\nCy,Lower,lent,0", "Upper,Lower,10")
    == "results: line 4: the side must be sold or bought"
  expect refusal(mistyped, "Upper,Lower;,10")
    == "limits: line 2: the to zone \"Lower;\" {separator_problem}"
  expect refusal(mistyped, "Upper,Lower,")
    == "limits: line 2: the limit must be unlimited, or {volume_form}"
}

test "a row or a header that could be read in two ways is refused" {
  expect refusal("", each("A,B,1,000", "A,B"))
    == "limits: line 2: a row has a different number of cells than the header"
  expect parse(results_header, "\nfrom,to,limit,{each("limit", " LIMIT")}\nA,B,1,2") fails Invalid {
    source: :limits,
    message: "line 2: there's more than one limit column",
  }
}

test "a round may add up to as much as an Int holds, and no more" {
  most = "4611686018427.387903"
  expect refusal("Ann,A,sold,{most}\nBo,A,bought,{most}") == "accepted"
  expect refusal("Ann,A,sold,4611686018427.387904\nBo,A,bought,4611686018427.387904")
    == "results: the volumes add up to more than about 9 trillion"
}

const other_headings: List<Text> = ["note", "Note", "price", "", " "]

// Writes a table with its rows and columns in any order. It has other columns, whose headings may
// repeat, and blank rows of any width, even above the header.
fn untidy_file(header: List<Text>, rows: List<List<Text>>, edit rng: random.Rng) -> Text {
  others = List.filled_by(rng.below(5), _ => other_headings[rng.below(other_headings.size)])
  var cells = rows.map(row => row + others.map(_ => Text("x")))
  var order = List.filled_by(header.size + others.size, at => at)
  rng.shuffle(edit cells)
  rng.shuffle(edit order)
  cells.insert(0, header + others)

  var lines = cells.map(line => order.map(at => "\" {line[at]} \"").join(","))
  for _ in 0..rng.below(5) {
    blank = List.filled_by(1 + rng.below(10), _ => " ".repeat(rng.below(3))).join(",")
    lines.insert(rng.below(lines.size + 1), blank)
  }

  lines.map(line => line + "\r\n").join("")
}

// A round's rows, as tidy files would have them.
fn rows_of(round: Round) -> (List<List<Text>>, List<List<Text>>) {
  results = round.participants.map(one => {
    cells: List<Text> = [one.name, round.zones[one.zone], one.side.verb, volume.show(one.volume)]
    cells
  })

  limits = round.links.map(link => {
    limit = link.limit.map(most => volume.show(most)) else "unlimited"
    cells: List<Text> = [round.zones[link.from], round.zones[link.to], limit]
    cells
  })

  (results.sorted(), limits.sorted())
}

test "every row of an untidy file is read" (sketch: Sketch, seed: Int) {
  var rng = random.new(seed)
  (results, limits) = rows_of(sketch.accepted_round())
  results_text = untidy_file(["Participant", "ZONE", "side", "volume"], results, edit rng)
  limits_text = untidy_file(["from", "To", "limit"], limits, edit rng)
  expect rows_of(parse(results_text, limits_text)) == (results, limits)
}

// A slow model of the refusal of a zone that the limits never name.
fn expected_refusal(results: [List<Text>], limits: [List<Text>]) -> Text {
  for at, row in results {
    zone = row[1]
    if limits.any(link => link[0] == zone or link[1] == zone) { continue }
    totals = ["sold", "bought"].map(
      side => results
        .filter(other => other[1] == zone and other[2] == side)
        .sum(other => volume.parse(other[3]) else panic("a sketch's volumes are numbers"))
    )
    if totals[0] != totals[1] {
      return never_mentioned(at + 2, zone, volume.show(totals[0]), volume.show(totals[1]))
    }
  }

  "accepted"
}

test "zones are refused just as the model says" (sketch: Sketch, seed: Int) {
  var rng = random.new(seed)
  (sorted_results, limits) = rows_of(sketch.round())
  var results = copy sorted_results
  rng.shuffle(edit results)
  expect refusal(
    results.map(row => row.join(",")).join("\n"),
    limits.map(row => row.join(",")).join("\n"),
  ) == expected_refusal(results, limits)
}

fn priorities(results: Str, step: Step?) -> List<Priority?> {
  parse(results, limits_header, step).participants.map(one => one.priority)
}

test "a priority is written like any other number, and may be blank or shared" {
  results = " Priority ,participant,zone,side,volume\n"
    + "1000000000,Ed,A,sold,0\n 1 ,Ann,A,sold,0\n2.0,Bo,A,sold,0\n ,Cy,A,sold,0\n0.2E+1,Di,A,sold,0"
  expect priorities(results, tenth) == [1, 2, none, 2, 1_000_000_000]
  expect priorities(results_header + "Ann,A,sold,0", tenth) == [none]
}

test "any other priority is refused" {
  priority = each("0", "-1", "1.5", "1.0000001", "1000000001", "1e30", "high", "-", "\"1,000\"")
  expect refusal("Ann,A,sold,0,1\nBo,A,sold,0,{priority}", step: tenth)
    == "results: line 3: the priority must be blank, or a whole number from 1 to 1000000000"
  expect refusal(",,,,1", step: tenth) == "results: line 2: the participant is blank"
}

test "the priority column is only read with a step" {
  results = "participant,zone,side,volume,priority,PRIORITY\nAnn,A,sold,0,high,1\n,,,,1,1"
  expect priorities(results, none) == [none]
  expect parse(results, limits_header, tenth) fails Invalid {
    source: :results,
    message: "line 1: there's more than one priority column",
  }
}

test "each result and limit has to be a whole number of steps" {
  expect refusal("Ann,A,sold,0.3,\nBo,B,bought,0.30,", "A,B,2.5\nB,A,unlimited\nA,C,0", tenth)
    == "accepted"
  expect refusal("Ann,A,sold,0.3,\nBo,A,bought,0.299999,\nCy,A,bought,0.000001,", step: tenth)
    == "results: line 3: the volume 0.299999 isn't a whole number of steps of 0.1"
  expect refusal("Ann,Uper,sold,1,\nBo,B,bought,1,", "A,B,1\nB,A,2.55", tenth)
    == "limits: line 3: the limit 2.55 isn't a whole number of steps of 0.1"
}

// Notes as they're typed by hand, with nothing done to make them CSV.
table Note | text: Str {
  blank    | ""
  word     | "winter"
  ditto    | "\""
  quoted   | "\"dry, mostly\""
  opened   | "\"see below"
  inches   | "pipe of 6\""
  two_rows | "\"Lot 4\nRiver Road\""
}

test "limits that are accepted have a link for each line" (notes: [Note; 4], place: Small) {
  var lines = List<Text>()
  for at, note in notes {
    var cells: List<Text> = if at == 0 { ["from", "to", "limit"] } else { ["A", "Z{at}", "9"] }
    cells.insert(place % 4, note.text)
    lines.push(cells.join(","))
  }

  ending = each("\n", "\r\n", "\r")
  round = parse(results_header, lines.join(ending)) catch _ { return }
  expect round.links.size == lines.join("\n").lines().size - 1
}

test "a line break in any cell of the limits is refused, at the line where its row begins" {
  // The third row is blank but for the break.
  var rows: List<List<Text>> = [
    ["from", "to", "limit", "note"],
    ["A", "B", "9", "x"],
    ["", "", "", ""],
    ["B", "A", "9", ""],
  ]
  (row, column, line_break) = (each(0..4), each(0..4), each("\n", "\r\n", "\r"))
  cell = copy rows[row][column]
  rows[row][column] = "\"{each(cell + line_break, line_break + cell, cell + line_break + cell)}\""
  _ = parse(results_header, "\n" + rows.map(cells => cells.join(",")).join("\n")) catch e {
    expect e.source == :limits and e.message.starts_with("line {row + 2}: a cell has a line break")
    return
  }

  expect false
}

fn respelled(zone: Str, edit rng: random.Rng) -> Text {
  "{zone}{["creek", "Creek", "CREEK", "crEEk"][rng.below(4)]}"
}

fn file_of(header: Str, rows: [List<Text>]) -> Text {
  header + rows.map(row => row.join(",")).join("\n")
}

test "zones are spelled as some limit spells them, whatever the results or the order of rows" (
  sketch: Sketch,
  seed: Int,
) {
  var rng = random.new(seed)
  var (results, limits) = rows_of(sketch.accepted_round())
  for edit row in results { row[1] = respelled(row[1], edit rng) }
  for edit row in limits {
    for at in 0..2 { row[at] = respelled(row[at], edit rng) }
  }

  zones = parse(file_of(results_header, results), file_of(limits_header, limits)).zones
  expect zones.all(zone => limits.any(row => row[0] == zone or row[1] == zone))
  rng.shuffle(edit limits)
  expect parse(results_header, file_of(limits_header, limits)).zones == zones
}
