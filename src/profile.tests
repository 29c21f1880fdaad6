import ./samples { survey_of }

fn shaded(profile: Profile) -> List<(Int, Int)> {
  profile.shortfalls.map(found => (found.stretch.from, found.stretch.to))
}

test "the shift is taken after alignment" {
  // The native dip at 5 belongs at 10, where the off reading would otherwise pass.
  native = survey_of([(0, -600), (5, -700), (10, -600)], [("A", 0), ("B", 10)])
  current = survey_of([(0, -750), (10, -750), (20, -750)], [("A", 0), ("B", 20)])
  expect shaded(Profile(Surveys { native, on: current, off: current }, 10)) == [(10, 10)]
}

test "the on survey is aligned to the off one, and lends it markers" {
  native = survey_of([(0, -600), (30, -600)], [("A", 0), ("B", 30)])
  on = survey_of([(0, -900), (10, -900), (20, -900)], [("A", 0), ("B", 10), ("C", 20)])
  off = survey_of([(0, -800)], [("A", 0), ("C", 40)])
  profile = Profile(Surveys { native, on, off }, 100)
  expect profile.on.points.map(point => point.at) == [0, 20, 40]
  expect profile.native.points.map(point => point.at) == [0, 20]
  expect profile.posts == [
    Post { name: "A", at: 0, found_in: [:native, :on, :off] },
    Post { name: "B", at: 20, found_in: [:native, :on] },
    Post { name: "C", at: 40, found_in: [:on, :off] },
  ]
  expect profile.posts.map(post => post.is_shared()) == [true, true, false]
}

// Each crew passed its posts in order, but by this year's two wheels C comes before B.
test "surveys are refused if a lent marker lands on the wrong side of another" {
  native = survey_of([(0, -600)], [("A", 0), ("B", 1), ("C", 2)])
  on = survey_of([(0, -900)], [("A", 0), ("C", 2)])
  off = survey_of([(0, -700)], [("A", 0), ("B", 3)])
  expect Profile(Surveys { native, on, off }, 3) fails Misaligned {
    survey: :native,
    reason: :out_of_order("B", "C"),
    estimated: ["C"],
  }
}

test "a marker in one survey is listed, and moves nothing" (kind: Kind, at: i8) {
  plain = Surveys {
    native: survey_of([(0, -600), (5, -700), (10, -600)], [("A", 0), ("B", 10)]),
    on: survey_of([(1, -900), (9, -900), (22, -900)], [("A", 1), ("B", 22)]),
    off: survey_of([(0, -750), (10, -750), (20, -750)], [("A", 0), ("B", 20)]),
  }

  var marked = copy plain
  match kind {
    :native => marked.native.markers["lone"] = at
    :on => marked.on.markers["lone"] = at
    :off => marked.off.markers["lone"] = at
  }

  var profile = Profile(marked, 20)
  expect profile.posts.filter(post => not post.is_shared()).map(post => (post.name, post.found_in))
    == [("lone", [kind])]
  lone = profile.posts.first_where(post => post.name == "lone")?.at else panic("it's listed")
  profile.posts.retain(post => post.is_shared())

  // A post beyond the readings only makes the line longer.
  var expected = Profile(plain, 20)
  expected.extent = Stretch { from: min(lone, 0), to: max(lone, 20) }
  if lone < -20 { expected.unknown.push(Stretch { from: lone, to: 0 }) }
  if lone > 40 { expected.unknown.push(Stretch { from: 20, to: lone }) }
  expect profile == expected
}

test "an end is unknown if any survey's reading or post is more than a step beyond the off ones" {
  (at, unknown) = each((-10, List<(Int, Int)>()), (-11, [(-11, 0)]), (10, []), (11, [(0, 11)]))
  plain = survey_of([(0, -600)], [("A", 0)])
  with_post = survey_of([(0, -600)], [("A", 0), ("B", at)])
  with_reading = survey_of([(min(at, 0), -600), (max(at, 0), -600)], [("A", 0)])
  surveys = each(
    Surveys { native: with_reading, on: plain, off: plain },
    Surveys { native: plain, on: with_reading, off: plain },
    Surveys { native: with_post, on: plain, off: plain },
    Surveys { native: plain, on: with_post, off: plain },
    Surveys { native: plain, on: plain, off: with_post },
  )

  expect Profile(surveys, 10).unknown.map(stretch => (stretch.from, stretch.to)) == unknown
}

// What the surveys found at one step along the line.
type Level = Int where 0 <= it <= 3
type Step { native: Level?, off: Level? }

// The native survey is walked with a wheel that reads half the distance, from another zero. The
// model works in steps along the ground, and in sixths of a millivolt.
test "shading matches a plain model" (steps: List<Step>) {
  line = [Step { native: 0, off: 0 }] + steps
  var native = List<(Int, Int)>(), off = List<(Int, Int)>()
  for i, step in line {
    if step.native is some(level) { native.push((i, -600 - level)) }
    if step.off is some(level) { off.push((i, -700 - level)) }
  }

  // A gap is more than 3 steps in the native survey, and more than 1 in the off survey.
  var expected = List<(Int, Int)>()
  for (i, potential) in off {
    (a, from) = native.last_where(((at, _)) => at <= i) else continue
    (b, to) = native.first_where(((at, _)) => at >= i) else continue
    if b - a > 3 { continue }

    sixths = if a == b { 6 * from } else { 6 * (from * (b - i) + to * (i - a)) / (b - a) }
    if sixths - 6 * potential >= 600 { continue }

    if expected.last() is some((start, end)) and end == 20 * (i - 1) {
      expected[expected.size - 1] = (start, 20 * i)
    } else {
      expected.push((20 * i, 20 * i))
    }
  }

  current = survey_of(off.map(((i, mv)) => (20 * i, mv)), [("A", 0), ("B", 20 * line.size)])
  before =
    survey_of(native.map(((i, mv)) => (7 + 10 * i, mv)), [("A", 7), ("B", 7 + 10 * line.size)])
  expect shaded(Profile(Surveys { native: before, on: current, off: current }, 30)) == expected
}
