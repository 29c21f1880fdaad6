// Writes the list as CSV.
import ./listing { Listing, Row }
import ./units { Millimeters, Stretch, in_meters }

const header =
  "status,rank,from_m,to_m,length_m,worst_m,shift_mv,native_mv,off_mv,on_mv,marker,offset_m\n"

const needs_quotes = ascii_set(",\"\n\r")

// The csv library isn't used, since it also quotes a cell that starts with a byte-order mark.
fn cell(text: Str) -> Text {
  if text.find_in(needs_quotes) is none { return text }
  "\"{text.replace("\"", "\"\"")}\""
}

// The cells from_m, to_m and length_m.
fn stretch_cells(stretch: Stretch) -> Text {
  "{in_meters(stretch.from)},{in_meters(stretch.to)},{in_meters(stretch.length())}"
}

fn stretch_row(row: Row) -> Text {
  stretch = stretch_cells(row.stretch)
  location = "{cell(row.location.marker)},{in_meters(row.location.offset)}"
  match row.status {
    :short(rank, worst) => {
      potentials = "{worst.native},{worst.off},{worst.on.map(on => "{on}") else ""}"
      "short,{rank},{stretch},{in_meters(worst.at)},{worst.shift},{potentials},{location}\n"
    }
    :unknown => "unknown,,{stretch},,,,,,{location}\n"
  }
}

fn total_row(status: Str, length: Millimeters) -> Text {
  "total {status},,,,{in_meters(length)},,,,,,,\n"
}

pub fn write(listing: Listing) -> Text {
  var csv: Text = header
  if listing.caution is some(words) { csv.add("{cell(words)},,,,,,,,,,,\n") }
  for row in listing.rows { csv.add(stretch_row(row)) }
  csv.add(total_row("short", listing.total_short))
  csv.add(total_row("unknown", listing.total_unknown))
  csv.add("whole line,,{stretch_cells(listing.whole_line)},,,,,,,\n")
  csv
}
