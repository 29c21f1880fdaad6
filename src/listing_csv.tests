import csv
import ./landmarks
import ./listing { Status }

test "a cell is quoted only for a comma, a double quote, a line feed or a carriage return" {
  expect ["a,b", "12\" \"x\"", "a\nb", "a\rb"].map(text => cell(text))
    == ["\"a,b\"", "\"12\"\" \"\"x\"\"\"", "\"a\nb\"", "\"a\rb\""]

  plain = each("KP 0.3", "a;b\tc", "'x'", "=1+1", "-5", "\u{feff}A", "é\u{2028}")
  expect cell(plain) == plain
}

type Meters = Decimal(3)

// Reads a number of millimeters from meters that have no trailing zeros.
fn read_meters(text: Str) -> Int? {
  if text.has('.') and (text.ends_with("0") or text.ends_with(".")) { return none }
  Meters.read(text)?.units
}

// No two chainages are so far apart that a length would overflow.
type Ends { from: i32, to: i32 }

fn Ends.stretch(self) -> Stretch { Stretch { from: @from, to: @to } }

fn expect_stretch(cells: [Text], ends: Ends) {
  expect cells[2..5].map(text => read_meters(text))
    == [Int(ends.from), Int(ends.to), Int(ends.to) - ends.from].map(length => some(length))
}

fn expect_status(cells: [Text], status: Status) {
  match status {
    :short(rank, worst) => {
      expect cells[..2] == ["short", "{rank}"] and read_meters(cells[5]) == worst.at
      expect cells[6..10].map(text => text.to_int())
        == [some(worst.shift), some(worst.native), some(worst.off), worst.on]
      expect cells[9].is_empty() == (worst.on is none)
    }
    :unknown => expect cells[..2] == ["unknown", ""] and cells[5..10].join("") == ""
  }
}

test "a CSV reader gets back what was listed, in rows of 12 cells" (
  status: Status,
  ends: Ends,
  marker: Text,
  offset: Int,
  caution: Text?,
  totals: (Int, Int),
  line: Ends,
) {
  row = Row { status, stretch: ends.stretch(), location: landmarks.Location { marker, offset } }
  written = write(Listing {
    caution,
    rows: [row],
    total_short: totals.0,
    total_unknown: totals.1,
    whole_line: line.stretch(),
  })

  var rows = csv.rows(written, ',')
  expect written.ends_with(",\n") and rows.all(cells => cells.size == 12)
  if caution is some(words) { expect rows.remove(1) == [words] + List<Text>.filled(11, "") }

  [_, listed, short, unknown, whole] = rows else panic("there are {rows.size} rows")
  expect_status(listed, status)
  expect_stretch(listed, ends)
  expect listed[10] == marker and read_meters(listed[11]) == offset
  expect (short[0], read_meters(short[4])) == ("total short", totals.0)
  expect (unknown[0], read_meters(unknown[4])) == ("total unknown", totals.1)
  expect whole[0] == "whole line"
  expect_stretch(whole, line)
  expect [short, unknown, whole].map(cells => cells.count(text => text != "")) == [2, 2, 4]
}
