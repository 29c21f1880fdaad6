// One walk along the line, and how it's read from CSV.
import csv
import unicode
import ./units { Meters, Millimeters, Millivolts, in_meters }

// These are far beyond any real pipeline or voltmeter. They keep later arithmetic from overflowing.
const max_meters = 1_000_000_000
const max_millivolts = 1_000_000_000

pub data Reading { at: Millimeters, potential: Millivolts }

// The chainage of each marker post, by its name.
pub type Markers = Map<Text, Millimeters>

pub data Survey { readings: List<Reading>, markers: Markers }
  where every i in 1..readings.size { readings[i - 1].at < readings[i].at }

pub data InvalidSurvey { message: Text }

fn invalid_line(line: Int, problem: Str) -> InvalidSurvey {
  InvalidSurvey { message: "line {line}: {problem}" }
}

fn parse_chainage(cell: Str, line: Int) -> Millimeters {
  meters = Meters.read(cell)
    else fail invalid_line(line, "the chainage must be in meters, with at most 3 decimals")
  if not -max_meters * 1000 <= meters.units <= max_meters * 1000 {
    fail invalid_line(line, "the chainage is beyond {max_meters.with_commas()} m")
  }

  meters.units
}

fn parse_potential(cell: Str, line: Int) -> Millivolts {
  potential = cell.to_int() else fail invalid_line(line, "the potential must be whole millivolts")
  if not -max_millivolts <= potential <= max_millivolts {
    fail invalid_line(line, "the potential is beyond {max_millivolts.with_commas()} mV")
  }

  potential
}

fn find_column(header: [Text], name: Str, line: Int) -> Int {
  names = header.map(cell => unicode.trim(cell).lower_ascii())
  if names.count(other => other == name) > 1 {
    fail csv.ParseError { line, kind: :duplicate_column }
  }

  names.find(name) else fail InvalidSurvey { message: "there's no {name} column" }
}

fn has_line_break(cell: Str) -> Bool { cell.has('\n') or cell.has('\r') }

// Two ditto marks on one line make such a cell out of the commas between them.
fn is_between_dittos(cell: Str) -> Bool {
  not has_line_break(cell) and cell.trim().starts_with(",") and cell.trim().ends_with(",")
}

// CSV takes two ditto marks for the quotes around one cell, which then holds the rows between them.
// It has a whole row's commas, less any that other ditto marks in its row have taken.
fn refuse_swallowed_rows(row: [Text], columns: Int, line: Int) {
  commas = row.filter(has_line_break).map(cell => cell.count(",")).max() else return
  taken = row.filter(is_between_dittos).sum(cell => cell.count(","))
  if commas + taken >= columns - 1 {
    fail invalid_line(line, "a quoted cell runs over other rows")
  }
}

// This finds its own columns, since `csv.named_reader` refuses a repeated name even in the others.
fn read_rows(text: Str, edit readings: List<Reading>, edit markers: Markers) {
  var rows = csv.reader(text, ',')
  header: List<Text> = if rows.next() { rows.row } else { [] }
  refuse_swallowed_rows(header, header.size, rows.line)
  chainage_column = find_column(header, "chainage_m", rows.line)
  potential_column = find_column(header, "potential_mv", rows.line)
  marker_column = find_column(header, "marker", rows.line)

  while rows.next() {
    refuse_swallowed_rows(rows.row, header.size, rows.line)
    if rows.row.size != header.size {
      fail csv.ParseError { line: rows.line, kind: :wrong_cell_count }
    }

    chainage = unicode.trim(rows.row[chainage_column])
    potential = unicode.trim(rows.row[potential_column])
    marker = unicode.trim(rows.row[marker_column])

    // A spreadsheet saves a blank row as commas.
    if chainage.is_empty() and potential.is_empty() and marker.is_empty() { continue }

    at = parse_chainage(chainage, rows.line)
    if not potential.is_empty() {
      readings.push(Reading { at, potential: parse_potential(potential, rows.line) })
    }

    if marker.is_empty() { continue }
    if markers.has(marker) { fail invalid_line(rows.line, "marker {marker} is repeated") }

    markers[marker] = at
  }
}

// Rows may come in any order, since a line can be walked from either end.
pub fn parse(text: Str) -> Survey {
  var readings = List<Reading>(), markers = Map<Text, Millimeters>()
  read_rows(text, edit readings, edit markers) catch e {
    fail match e {
      InvalidSurvey(invalid) => invalid
      csv.ParseError(broken) => invalid_line(broken.line, "{broken.kind.message()}")
    }
  }

  if readings.is_empty() { fail InvalidSurvey { message: "there are no readings" } }

  // Two readings at one spot could disagree on whether it's shaded.
  readings.sort_by_int(reading => reading.at)
  for i in 1..readings.size {
    if readings[i - 1].at == readings[i].at {
      fail InvalidSurvey { message: "there are two readings at {in_meters(readings[i].at)} m" }
    }
  }

  Survey { readings, markers }
}
