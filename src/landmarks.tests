fn off_post(name: Str, at: Int) -> Post { Post { name, at, found_in: [:off] } }

fn locate(posts: [Post], spot: Int) -> (Text, Int) {
  location = Landmarks(posts).locate(spot)
  (location.marker, location.offset)
}

test "a spot is measured from the nearest marker, or from the lower of two" {
  posts = [off_post("Z", 0), off_post("A", 10)]
  expect [-7, 0, 5, 6, 10, 25].map(spot => locate(posts, spot))
    == [("Z", -7), ("Z", 0), ("Z", 5), ("A", -4), ("A", 0), ("A", 15)]
}

test "only the off survey's markers count" {
  estimated = Post { name: "Flag", at: 9, found_in: [:native, :on] }
  expect locate([off_post("A", 0), estimated], 9) == ("A", 9)
}

// In UTF-16, the last two would be in the other order.
test "of markers at one spot, the first name by code points is used" {
  (first, second) = each(("Valve", "bend"), ("10", "9"), ("z", "é"), ("\u{ff5e}", "\u{1f6a9}"))
  spot = each(-1, 0, 1)
  expect locate([off_post(second, 0), off_post(first, 0)], spot) == (first, spot)
  expect locate([off_post(first, 0), off_post(second, 0)], spot) == (first, spot)
}
