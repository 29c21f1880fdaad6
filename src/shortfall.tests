import ./pair { pair_at }

fn shaded(pairs: [Pair], halfway: Bool = false) -> List<(Int, Int, Int)> {
  shortfalls(pairs, halfway).map(found => (found.stretch.from, found.stretch.to, found.least_shift))
}

test "99 mV is short and 100 mV isn't" {
  expect shaded([pair_at(0, 100), pair_at(1, 99), pair_at(2, 100)]) == [(1, 1, 99)]
}

test "a large shift in the wrong direction is short" {
  expect shaded([pair_at(0, -150)]) == [(0, 0, -150)]
}

test "a stretch takes in all its neighbors, and keeps their worst shift" {
  expect shaded([
    pair_at(0, 90),
    pair_at(1, 40),
    pair_at(2, 80),
    pair_at(3, 120),
    pair_at(4, 70),
    pair_at(5, 75),
  ]) == [(0, 2, 40), (4, 5, 70)]
}

test "the worst reading is the stretch's first with the least shift" {
  expect shortfalls([pair_at(0, 90), pair_at(1, 40), pair_at(2, 80), pair_at(3, 40)])
      .map(found => found.worst)
    == [Reading { at: 1, potential: -800 }]
}

test "a gap in either survey ends a stretch" {
  expect shaded([pair_at(0, 10), pair_at(1, 20, off_section: 1)]) == [(0, 0, 10), (1, 1, 20)]
  expect shaded([pair_at(0, 10), pair_at(1, 20, native_section: 1)]) == [(0, 0, 10), (1, 1, 20)]
}

test "a stretch can reach halfway to the readings beyond it, if there are any" {
  expect shaded([pair_at(0, 150), pair_at(4, 50), pair_at(10, 150)], halfway: true) == [(2, 7, 50)]
  expect shaded([pair_at(0, 50), pair_at(4, 150), pair_at(10, 60), pair_at(20, 70)], halfway: true)
    == [(0, 2, 50), (7, 20, 60)]
  expect shaded([pair_at(3, 50)], halfway: true) == [(3, 3, 50)]
}

test "a halfway point is rounded toward its stretch, on either side of zero" {
  at = each(-100, -1, 0, 101)
  expect shaded([pair_at(at - 3, 150), pair_at(at, 50), pair_at(at + 5, 150)], halfway: true)
    == [(at - 1, at + 2, 50)]

  // So a protected reading is never shaded, however near it is.
  expect shaded([pair_at(at - 1, 50), pair_at(at, 150), pair_at(at + 1, 60)], halfway: true)
    == [(at - 1, at - 1, 50), (at + 1, at + 1, 60)]
}

test "a stretch doesn't reach into a gap in either survey" {
  (off, native) = each((1, 0), (0, 1))
  pairs = [
    pair_at(0, 150),
    pair_at(4, 10),
    pair_at(40, 20, off, native),
    pair_at(44, 150, off, native),
  ]
  expect shaded(pairs, halfway: true) == [(2, 4, 10), (40, 42, 20)]
  expect shaded([pair_at(0, 150), pair_at(40, 20, off, native)], halfway: true) == [(40, 40, 20)]
}

test "a stretch doesn't reach toward a reading with no native potential" {
  expect shaded([pair_at(0, none), pair_at(4, 50), pair_at(10, 150)], halfway: true) == [(4, 7, 50)]
  expect shaded([pair_at(0, 150), pair_at(4, 50), pair_at(10, none)], halfway: true) == [(2, 4, 50)]
}

test "readings with no native potential end a stretch" {
  pairs = [pair_at(0, 10), pair_at(1, none), pair_at(2, none), pair_at(3, 20)]
  expect shaded(pairs) == [(0, 0, 10), (3, 3, 20)]
}

expect shaded([]) == []
