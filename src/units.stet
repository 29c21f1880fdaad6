// Distances and potentials are whole numbers, so that every comparison is exact.

pub type Millimeters = Int
pub type Millivolts = Int

// The pipe between two chainages, which includes its ends.
pub data Stretch { from: Millimeters, to: Millimeters }

pub fn Stretch.length(self) -> Millimeters { @to - @from }

// A distance as people read and write it.
pub type Meters = Decimal(3)

pub fn in_meters(distance: Millimeters) -> Text {
  Meters.units(distance).text().without_trailing_zeros()
}

expect in_meters(1_200_000) == "1200"
expect in_meters(-1_250) == "-1.25"
expect in_meters(0) == "0"
