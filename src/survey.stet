// One walk along the line, and how it's read from CSV.
import csv
import ./units { Meters, Millimeters, Millivolts, in_meters }

// These are far beyond any real pipeline or voltmeter. They keep later arithmetic from overflowing.
const max_meters = 1_000_000_000
const max_millivolts = 1_000_000_000

pub data Reading { at: Millimeters, potential: Millivolts }

// The chainage of each marker post, by its name.
pub type Markers = Map<Text, Millimeters>

pub data Survey { readings: List<Reading>, markers: Markers }
  where every i in 1..readings.size { readings[i - 1].at < readings[i].at }

pub data InvalidSurvey { message: Text }

data Row { chainage_m: Text, potential_mv: Text, marker: Text }
Row is csv.Csv

fn invalid_line(line: Int, problem: Str) -> InvalidSurvey {
  InvalidSurvey { message: "line {line}: {problem}" }
}

fn parse_chainage(cell: Str, line: Int) -> Millimeters {
  meters = Meters.read(cell)
    else fail invalid_line(line, "the chainage must be in meters, with at most 3 decimals")
  if not -max_meters * 1000 <= meters.units <= max_meters * 1000 {
    fail invalid_line(line, "the chainage is beyond {max_meters.with_commas()} m")
  }

  meters.units
}

fn parse_potential(cell: Str, line: Int) -> Millivolts {
  potential = cell.to_int() else fail invalid_line(line, "the potential must be whole millivolts")
  if not -max_millivolts <= potential <= max_millivolts {
    fail invalid_line(line, "the potential is beyond {max_millivolts.with_commas()} mV")
  }

  potential
}

fn read_rows(text: Str, edit readings: List<Reading>, edit markers: Markers) {
  var rows = csv.named_reader(text, ',')
  rows.rename_columns(name => name.trim().lower_ascii())
  for column in csv.column_names<Row>() {
    if not rows.names.has(column) { fail InvalidSurvey { message: "there's no {column} column" } }
  }

  while rows.next() {
    // A spreadsheet saves a blank row as commas.
    if rows.row.all(cell => cell.is_blank()) { continue }

    row = rows.decode<Row>(csv.RecordOptions { trim_cells: true })
    at = parse_chainage(row.chainage_m, rows.line)
    if not row.potential_mv.is_empty() {
      readings.push(Reading { at, potential: parse_potential(row.potential_mv, rows.line) })
    }

    if row.marker.is_empty() { continue }
    if markers.has(row.marker) {
      fail invalid_line(rows.line, "marker {row.marker} is repeated")
    }

    markers[row.marker] = at
  }
}

// Rows may come in any order, since a line can be walked from either end.
pub fn parse(text: Str) -> Survey {
  var readings = List<Reading>(), markers = Map<Text, Millimeters>()
  read_rows(text, edit readings, edit markers) catch e {
    fail match e {
      InvalidSurvey(invalid) => invalid
      csv.ParseError(broken) => invalid_line(broken.line, "{broken.kind.message()}")
      csv.RecordError(broken) => InvalidSurvey { message: "{broken}" }
    }
  }

  if readings.is_empty() { fail InvalidSurvey { message: "there are no readings" } }

  // Two readings at one spot could disagree on whether it's shaded.
  readings.sort_by_int(reading => reading.at)
  for i in 1..readings.size {
    if readings[i - 1].at == readings[i].at {
      fail InvalidSurvey { message: "there are two readings at {in_meters(readings[i].at)} m" }
    }
  }

  Survey { readings, markers }
}
