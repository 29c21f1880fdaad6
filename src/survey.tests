const header = "chainage_m,potential_mv,marker\n"

fn refusal(text: Str) -> Text {
  _ = parse(text) catch e { return e.message }
  "accepted"
}

test "a row has a reading, a marker, both or neither" {
  survey = parse("{header}0,-600,KP 0\n1.5,-610,\n2.25,,Valve\n3,,\n,,\n")
  expect survey.readings
    == [Reading { at: 0, potential: -600 }, Reading { at: 1500, potential: -610 }]
  expect survey.markers == Map.of_pairs([("KP 0", 0), ("Valve", 2250)])
}

test "a spreadsheet's export is read, whatever its order" {
  survey = parse("\u{feff}Marker, Chainage_m,note,Potential_mV\r\n A , 2 ,wet, -5\r\n,-1,,7\r\n")
  expect survey.readings
    == [Reading { at: -1000, potential: 7 }, Reading { at: 2000, potential: -5 }]
  expect survey.markers == Map.of_pairs([("A", 2000)])
}

test "a space of any kind around a cell or a column's name doesn't count" {
  s = each(" ", "\t", "\u{a0}", "\u{202f}", "\u{3000}")
  expected = parse("{header}0,-600,KP 1\n2,-610,\n")
  expect parse("{header}0,-600,{s}KP 1{s}\n2,-610,{s}\n") == expected
  expect parse("{s}chainage_m,potential_mv,marker{s}\n0{s},{s}-600,KP 1\n2,-610,\n") == expected
}

test "a survey isn't refused for its notes" {
  expected = parse("{header}0,-600,A\n")
  expect parse(
    each(
      "chainage_m,potential_mv,marker,note\n0,-600,A,\n,,,battery changed\n",
      "chainage_m,units,potential_mv,units,marker\n0,m,-600,mV,A\n",
    )
  ) == expected
}

test "what can't be trusted is refused" {
  expect refusal("") == "there's no chainage_m column"
  expect refusal("chainage_m,potential_mv\n0,1\n") == "there's no marker column"
  expect refusal("{header}0,,A\n") == "there are no readings"
  expect refusal("{header}0,-0.85,\n") == "line 2: the potential must be whole millivolts"
  expect refusal("{header}0,1,\n{each("", "1+20", "0.0001")},1,\n")
    == "line 3: the chainage must be in meters, with at most 3 decimals"
  expect refusal("{header}0,1,A\n1,1,A\n") == "line 3: marker A is repeated"
  expect refusal("{header}1.5,1,\n0,1,\n1.50,2,\n") == "there are two readings at 1.5 m"
  expect refusal("{header}0,1,\"A\n") == "line 2: a quote isn't closed"
}

test "a row or a header that could be read two ways is refused" {
  // The first has a decimal comma.
  expect refusal("{header}{each("1,5,-600,", "1,-600")}\n")
    == "line 2: a row has a different number of cells than the header"
  expect refusal("chainage_m,potential_mv,marker,Potential_mV\n0,-600,A,-700\n")
    == "line 1: two columns have the same name"
}

type Potential = Int where -1_000_000_000 <= it <= 1_000_000_000
type Chainage = Int where -1_000_000_000_000 <= it <= 1_000_000_000_000
type Name = Int where 0 <= it < 6
type Entry { at: Chainage, potential: Potential?, marker: Name? }

const names: List<Text> = ["KP 1", "kp 1", "KP  1", "Valve, \"new\"", "two\nlines", "Straße"]

fn Entry.row(self) -> Text {
  meters = "{if @at < 0 { "-" } else { "" }}{@at.abs() / 1000}.{(@at.abs() % 1000).zero_pad(3)}"
  potential = @potential.map(millivolts => "{millivolts}") else ""
  marker = @marker.map(name => names[name].replace("\"", "\"\"")) else ""
  "\" {marker} \",-1,{meters},{potential}\r\n"
}

test "rows are read back exactly, or else something is repeated or missing" (entries: List<Entry>) {
  text = "Marker,depth,chainage_m,potential_mv\r\n" + entries.map(entry => entry.row()).join("")
  readings = entries.filter_map(entry => Reading { at: entry.at, potential: try entry.potential })
  markers = entries.filter_map(entry => (names[try entry.marker], Int(entry.at)))

  if Map.of_pairs(markers).size < markers.size {
    expect refusal(text).ends_with(" is repeated")
  } else if readings.is_empty() {
    expect refusal(text) == "there are no readings"
  } else if Set.of(readings.map(reading => reading.at)).size < readings.size {
    expect refusal(text).starts_with("there are two readings at ")
  } else {
    expect parse(text) == Survey {
      readings: readings.sorted_by(reading => reading.at),
      markers: Map.of_pairs(markers),
    }
  }
}

type Word = Int where 0 <= it < 6
type Place = Int where 0 <= it <= 3
type OtherColumn { place: Place, cells: [Word; 6] }

const words: List<Text> = ["", "note", " Note", "-5", "\"a,b\"", "A"]

test "other columns change nothing, whatever they're called or hold" (others: List<OtherColumn>) {
  last_row = each("3,-620,", "?,-620,", "3,,A")
  plain = "{header}0,-600,A\n,,\n1,,B\n2,,\n{last_row}"
  var rows = plain.lines().map(line => line.split(',').map(cell => "{cell}"))
  for other in others {
    for i, word in other.cells { rows[i].insert(other.place, words[word]) }
  }

  widened = rows.map(row => row.join(",")).join("\n")
  expect refusal(widened) == refusal(plain)
  if refusal(plain) == "accepted" { expect parse(widened) == parse(plain) }
}

test "numbers are checked at both ends of their range" {
  sign = each("", "-")
  expect refusal("{header}{sign}1000000000,{sign}1000000000,\n") == "accepted"
  expect refusal("{header}{sign}1000000000.001,0,\n")
    == "line 2: the chainage is beyond 1,000,000,000 m"
  expect refusal("{header}0,{sign}1000000001,\n")
    == "line 2: the potential is beyond 1,000,000,000 mV"
}

test "a damaged file is read or refused, without a panic" (position: u16, new_byte: u8?) {
  var input = copy "{header}0,-600,\"KP 0\"\n1.5,-610,\n2.25,,Valve\n".bytes
  index = Int(position) % input.size
  if new_byte is some(byte) { input[index] = byte } else { input.truncate(index) }
  _ = refusal(input.utf8_lossy())
}

// A file typed by hand, with three note columns. Any cell of a row may be a ditto mark.
type Dittos = List<[Bool; 6]> where 1 <= it.size <= 4

fn typed_by_hand(dittos: [[Bool; 6]], first_column: Int, line_end: Str) -> Text {
  var rows: List<List<Text>> = [["chainage_m", "potential_mv", "marker", "soil", "sky", "note"]]
  for i, is_ditto in dittos {
    cells: List<Text> = ["{i}", "-620", "", "", "dry", ""]
    rows.push(List.filled_by(6, column => if is_ditto[column] { "\"" } else { cells[column] }))
  }

  rows.map(row => (row[first_column..] + row[..first_column]).join(",") + line_end).join("")
}

fn expect_no_row_lost(dittos: [[Bool; 6]], first_column: Int, line_end: Str) {
  survey = parse(typed_by_hand(dittos, first_column, line_end)) catch _ {
    expect dittos.any(row => row.has(true))
    return
  }

  expect survey.readings.map(reading => reading.at) == List.filled_by(dittos.size, i => 1000 * i)
}

test "a file with ditto marks keeps every reading, or is refused" (dittos: Dittos) {
  expect_no_row_lost(dittos, each(0..6), each("\n", "\r\n", "\n\n"))
}

test "so does each way to put ditto marks in the notes of three rows" {
  first_column = each(0..6)
  for marks in 0..1 << 9 {
    is_ditto = List.filled_by(9, bit => ((marks >> bit) & 1) == 1)
    dittos = is_ditto.chunks(3).map(notes => [false, false, false, notes[0], notes[1], notes[2]])
    expect_no_row_lost(dittos, first_column, "\n")
  }
}

test "only the commas between other ditto marks count toward a cell's" {
  start = "chainage_m,potential_mv,marker,soil,sky,note\n4,-750,,"
  expect refusal("{start}\",\",\"\n6,-620,,,\",\n") == "line 2: a quoted cell runs over other rows"

  other = each("rock, dry, steep", "rock,\ndry,", ", dry", "rock,")
  expect refusal("{start}\"{other}\",\",clay, wet,\nby the ditch,\",\n") == "accepted"
}

type Commas = Int where 0 <= it <= 6

test "a cell is refused just if it has a line break and a row's commas" (
  notes: Place,
  before: Commas,
  after: Commas,
) {
  line_break = each("", "\n", "\r\n", "\r")
  cell = "\"a{",".repeat(before)}{line_break}{",".repeat(after)}b\""
  (columns, blanks) = ("chainage_m,potential_mv,marker{",note".repeat(notes)}", ",".repeat(notes))
  (text, line) = each(
    ("{columns},{cell}\n0,-600,A{blanks},\n", 1),
    ("{columns},note\n0,-600,{cell}{blanks},\n", 2),
    ("{columns},note\n0,-600,A{blanks},\"x\ny\"\n\n1,-600,{blanks},{cell}\n", 5),
    ("{columns},note\n0,-600,A{blanks},\n,,{blanks},{cell}", 3),
  )

  if line_break != "" and before + after >= 3 + notes {
    expect refusal(text) == "line {line}: a quoted cell runs over other rows"
  } else {
    expect refusal(text) == "accepted"
  }
}
