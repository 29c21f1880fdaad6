import ./pair { pair_at }

test "the lowest shift ranks first, then the longer stretch, then the lower chainage" {
  shifts = [50, 100, 50, 100, 60, 50, 100, -10, 100, 99, 99, 99]
  pairs = List.filled_by(shifts.size, at => pair_at(at, shifts[at]))
  expect by_rank(shortfall.shortfalls(pairs)).map(found => found.stretch.from) == [7, 4, 0, 2, 9]
}
