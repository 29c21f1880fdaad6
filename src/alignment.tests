fn markers(pairs: [(Text, Int)]) -> Markers { Map.of_pairs(pairs) }

test "each span between shared markers has its own stretch" {
  alignment = Alignment(
    markers([("C", 300), ("A", 0), ("B", 100)]),
    markers([("A", 10), ("B", 210), ("C", 310)]),
  )
  expect [0, 50, 100, 200, 300].map(at => alignment.place(at)) == [10, 110, 210, 260, 310]
}

test "distances are kept beyond the outermost markers" {
  alignment = Alignment(markers([("A", 0), ("B", 100)]), markers([("A", 10), ("B", 210)]))
  expect alignment.place(-30) == -20
  expect alignment.place(130) == 240
}

test "one shared marker slides the survey, and a lone one does nothing" {
  alignment = Alignment(markers([("A", 0), ("old", 50)]), markers([("new", 20), ("A", 7)]))
  expect [-5, 0, 50].map(at => alignment.place(at)) == [2, 7, 57]
}

test "two names for one spot are fine" {
  alignment = Alignment(markers([("A", 5), ("B", 5)]), markers([("A", 9), ("B", 9)]))
  expect alignment.place(5) == 9
}

test "the longest line doesn't overflow" {
  far = 1_000_000_000_000
  alignment = Alignment(markers([("A", -far), ("B", far)]), markers([("A", 0), ("B", far)]))
  expect alignment.place(far - 2) == far - 1
}

test "markers that no stretch can satisfy are refused" {
  fixed = markers([("A", 0), ("B", 100)])
  expect Alignment(markers([("C", 0)]), fixed) fails :no_shared_marker
  expect Alignment(markers([("A", 100), ("B", 0)]), fixed) fails :out_of_order("B", "A")
  expect Alignment(markers([("A", 5), ("B", 5)]), fixed) fails :at_one_spot("A", "B")
}
