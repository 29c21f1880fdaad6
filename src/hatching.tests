import ./pair { pair_at }

fn hatched(pairs: [Pair], from: Int, to: Int) -> List<(Int, Int)> {
  unknown_stretches(pairs, Stretch { from, to }).map(stretch => (stretch.from, stretch.to))
}

test "readings with no native potential are hatched, as far as their neighbors" {
  expect hatched([pair_at(0, 10), pair_at(1, none), pair_at(2, none), pair_at(3, 20)], 0, 3)
    == [(0, 3)]
}

test "the shift is unknown across a gap in either survey, and at uncovered ends" {
  pairs = [
    pair_at(0, none),
    pair_at(1, 200),
    pair_at(2, 200),
    pair_at(3, 200, 1),
    pair_at(4, 200, 1, 1),
    pair_at(5, 200, 1, 1),
    pair_at(6, none, 1),
    pair_at(7, none, 2),
  ]
  expect hatched(pairs, 0, 7) == [(0, 1), (2, 3), (3, 4), (5, 7)]
  expect hatched([pair_at(9, none)], 9, 9) == [(9, 9)]
}

test "the shift is unknown from the outermost known readings to the ends of the line" {
  expect hatched([pair_at(5, 200), pair_at(6, 200)], 0, 9) == [(0, 5), (6, 9)]
  expect hatched([pair_at(4, none), pair_at(5, 200), pair_at(6, none)], 0, 9) == [(0, 5), (5, 9)]
  expect hatched([pair_at(5, none)], 0, 9) == [(0, 9)]
}
