fn pair(at: Int, shift: Int?, off_section: Int = 0, native_section: Int = 0) -> Pair {
  Pair {
    off: Point { at, potential: -800, section: off_section },
    native: shift.map(by => Point { at, potential: -800 + by, section: native_section }),
  }
}

fn shaded(pairs: [Pair]) -> List<(Int, Int, Int)> {
  shortfalls(pairs).map(found => (found.stretch.from, found.stretch.to, found.least_shift))
}

fn hatched(pairs: [Pair], from: Int, to: Int) -> List<(Int, Int)> {
  unknown_stretches(pairs, Stretch { from, to }).map(stretch => (stretch.from, stretch.to))
}

test "99 mV is short and 100 mV isn't" {
  expect shaded([pair(0, 100), pair(1, 99), pair(2, 100)]) == [(1, 1, 99)]
}

test "a large shift in the wrong direction is short" {
  expect shaded([pair(0, -150)]) == [(0, 0, -150)]
}

test "a stretch takes in all its neighbors, and keeps their worst shift" {
  expect shaded([pair(0, 90), pair(1, 40), pair(2, 80), pair(3, 120), pair(4, 70), pair(5, 75)])
    == [(0, 2, 40), (4, 5, 70)]
}

test "the worst reading is the stretch's first with the least shift" {
  expect shortfalls([pair(0, 90), pair(1, 40), pair(2, 80), pair(3, 40)]).map(found => found.worst)
    == [Reading { at: 1, potential: -800 }]
}

test "a gap in either survey ends a stretch" {
  expect shaded([pair(0, 10), pair(1, 20, off_section: 1)]) == [(0, 0, 10), (1, 1, 20)]
  expect shaded([pair(0, 10), pair(1, 20, native_section: 1)]) == [(0, 0, 10), (1, 1, 20)]
}

test "the lowest shift ranks first, then the longer stretch, then the lower chainage" {
  shifts = [50, 100, 50, 100, 60, 50, 100, -10, 100, 99, 99, 99]
  pairs = List.filled_by(shifts.size, at => pair(at, shifts[at]))
  expect by_rank(shortfalls(pairs)).map(found => found.stretch.from) == [7, 4, 0, 2, 9]
}

test "readings with no native potential are set apart" {
  pairs = [pair(0, 10), pair(1, none), pair(2, none), pair(3, 20)]
  expect shaded(pairs) == [(0, 0, 10), (3, 3, 20)]
  expect hatched(pairs, 0, 3) == [(0, 3)]
}

test "the shift is unknown across a gap in either survey, and at uncovered ends" {
  pairs = [
    pair(0, none),
    pair(1, 200),
    pair(2, 200),
    pair(3, 200, 1),
    pair(4, 200, 1, 1),
    pair(5, 200, 1, 1),
    pair(6, none, 1),
    pair(7, none, 2),
  ]
  expect hatched(pairs, 0, 7) == [(0, 1), (2, 3), (3, 4), (5, 7)]
  expect hatched([pair(9, none)], 9, 9) == [(9, 9)]
}

test "the shift is unknown from the outermost known readings to the ends of the line" {
  expect hatched([pair(5, 200), pair(6, 200)], 0, 9) == [(0, 5), (6, 9)]
  expect hatched([pair(4, none), pair(5, 200), pair(6, none)], 0, 9) == [(0, 5), (5, 9)]
  expect hatched([pair(5, none)], 0, 9) == [(0, 9)]
}

expect shaded([]) == []
