import ./samples { survey_of }

test "a step of exactly the limit isn't a gap" {
  expect Trace(survey_of([(0, 0), (10, 0), (21, 0), (22, 0)]), 10).points
      .map(point => point.section)
    == [0, 0, 1, 1]
}

test "a potential is interpolated between readings, but not in a gap or beyond the ends" {
  native = Trace(survey_of([(0, -600), (10, -700), (30, -500)]), 10)
  expect [-1, 0, 3, 10, 11, 29, 30, 31].map(at => native.point_at(at)?.potential)
    == [none, -600, -630, -700, none, none, -500, none]
}

test "interpolation rounds down, whichever way the trace slopes" {
  expect Trace(survey_of([(0, -600), (10, -601)]), 10).point_at(1)?.potential == -601
  expect Trace(survey_of([(0, -601), (10, -600)]), 10).point_at(9)?.potential == -601
}

test "stretching doesn't open a gap, and squeezing doesn't close one" {
  alignment = Alignment(
    Map.of_pairs([("A", 0), ("B", 10), ("C", 30)]),
    Map.of_pairs([("A", 0), ("B", 20), ("C", 24)]),
  )
  native = Trace(survey_of([(0, -600), (10, -700), (30, -500)]), 10).aligned(alignment)
  expect native.point_at(10)?.potential == -650
  expect native.point_at(22) is none
}
