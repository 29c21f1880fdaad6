// An off reading with this shift, or with no native potential. The tests of other modules use it.
pub fn pair_at(at: Int, shift: Int?, off_section: Int = 0, native_section: Int = 0) -> Pair {
  Pair {
    off: Point { at, potential: -800, section: off_section },
    native: shift.map(by => Point { at, potential: -800 + by, section: native_section }),
  }
}
