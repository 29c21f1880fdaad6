fn pair(at: Int, shift: Int?, off_section: Int = 0, native_section: Int = 0) -> Pair {
  Pair {
    off: Point { at, potential: -800, section: off_section },
    native: shift.map(by => Point { at, potential: -800 + by, section: native_section }),
  }
}

fn shaded(pairs: [Pair], halfway: Bool = false) -> List<(Int, Int, Int)> {
  shortfalls(pairs, halfway).map(found => (found.stretch.from, found.stretch.to, found.least_shift))
}

fn hatched(pairs: [Pair], from: Int, to: Int) -> List<(Int, Int)> {
  unknown_stretches(pairs, Stretch { from, to }).map(stretch => (stretch.from, stretch.to))
}

test "99 mV is short and 100 mV isn't" {
  expect shaded([pair(0, 100), pair(1, 99), pair(2, 100)]) == [(1, 1, 99)]
}

test "a large shift in the wrong direction is short" {
  expect shaded([pair(0, -150)]) == [(0, 0, -150)]
}

test "a stretch takes in all its neighbors, and keeps their worst shift" {
  expect shaded([pair(0, 90), pair(1, 40), pair(2, 80), pair(3, 120), pair(4, 70), pair(5, 75)])
    == [(0, 2, 40), (4, 5, 70)]
}

test "the worst reading is the stretch's first with the least shift" {
  expect shortfalls([pair(0, 90), pair(1, 40), pair(2, 80), pair(3, 40)]).map(found => found.worst)
    == [Reading { at: 1, potential: -800 }]
}

test "a gap in either survey ends a stretch" {
  expect shaded([pair(0, 10), pair(1, 20, off_section: 1)]) == [(0, 0, 10), (1, 1, 20)]
  expect shaded([pair(0, 10), pair(1, 20, native_section: 1)]) == [(0, 0, 10), (1, 1, 20)]
}

test "a stretch can reach halfway to the readings beyond it, if there are any" {
  expect shaded([pair(0, 150), pair(4, 50), pair(10, 150)], halfway: true) == [(2, 7, 50)]
  expect shaded([pair(0, 50), pair(4, 150), pair(10, 60), pair(20, 70)], halfway: true)
    == [(0, 2, 50), (7, 20, 60)]
  expect shaded([pair(3, 50)], halfway: true) == [(3, 3, 50)]
}

test "a halfway point is rounded toward its stretch, on either side of zero" {
  at = each(-100, -1, 0, 101)
  expect shaded([pair(at - 3, 150), pair(at, 50), pair(at + 5, 150)], halfway: true)
    == [(at - 1, at + 2, 50)]

  // So a protected reading is never shaded, however near it is.
  expect shaded([pair(at - 1, 50), pair(at, 150), pair(at + 1, 60)], halfway: true)
    == [(at - 1, at - 1, 50), (at + 1, at + 1, 60)]
}

test "a stretch doesn't reach into a gap in either survey" {
  (off, native) = each((1, 0), (0, 1))
  pairs = [pair(0, 150), pair(4, 10), pair(40, 20, off, native), pair(44, 150, off, native)]
  expect shaded(pairs, halfway: true) == [(2, 4, 10), (40, 42, 20)]
  expect shaded([pair(0, 150), pair(40, 20, off, native)], halfway: true) == [(40, 40, 20)]
}

test "a stretch doesn't reach toward a reading with no native potential" {
  expect shaded([pair(0, none), pair(4, 50), pair(10, 150)], halfway: true) == [(4, 7, 50)]
  expect shaded([pair(0, 150), pair(4, 50), pair(10, none)], halfway: true) == [(2, 4, 50)]
}

test "the lowest shift ranks first, then the longer stretch, then the lower chainage" {
  shifts = [50, 100, 50, 100, 60, 50, 100, -10, 100, 99, 99, 99]
  pairs = List.filled_by(shifts.size, at => pair(at, shifts[at]))
  expect by_rank(shortfalls(pairs)).map(found => found.stretch.from) == [7, 4, 0, 2, 9]
}

test "readings with no native potential are set apart" {
  pairs = [pair(0, 10), pair(1, none), pair(2, none), pair(3, 20)]
  expect shaded(pairs) == [(0, 0, 10), (3, 3, 20)]
  expect hatched(pairs, 0, 3) == [(0, 3)]
}

test "the shift is unknown across a gap in either survey, and at uncovered ends" {
  pairs = [
    pair(0, none),
    pair(1, 200),
    pair(2, 200),
    pair(3, 200, 1),
    pair(4, 200, 1, 1),
    pair(5, 200, 1, 1),
    pair(6, none, 1),
    pair(7, none, 2),
  ]
  expect hatched(pairs, 0, 7) == [(0, 1), (2, 3), (3, 4), (5, 7)]
  expect hatched([pair(9, none)], 9, 9) == [(9, 9)]
}

test "the shift is unknown from the outermost known readings to the ends of the line" {
  expect hatched([pair(5, 200), pair(6, 200)], 0, 9) == [(0, 5), (6, 9)]
  expect hatched([pair(4, none), pair(5, 200), pair(6, none)], 0, 9) == [(0, 5), (5, 9)]
  expect hatched([pair(5, none)], 0, 9) == [(0, 9)]
}

expect shaded([]) == []
