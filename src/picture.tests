import ./chart { Chart, Paint, label_corners, pixel_column }
import ./doubt { Doubts }
import ./profile { Surveys }
import ./samples { csv_survey, even_survey, profile_of_one }
import ./survey
import ./svg_reader { only, read_svg }
import ./true_picture { expect_true_picture, expect_whole_labels }

// A millimeter and a millivolt are each a pixel.
const unit_plot = Plot {
  x: Axis { low: 0, high: 1000, start: 0, end: 1000 },
  y: Axis { low: -1000, high: 0, start: -1000, end: 0 },
}

type Narrow = Width where it <= 3000  // A wide picture has thousands of labels to read.

// What one survey found at one place along the line, and how far its wheel went to get there.
type Stride = Int where 1 <= it <= 4
type Visit { stride: Stride, level: i8?, has_marker: Bool }
type Place { native: Visit, on: Visit, off: Visit }
type Places = List<Place> where it.size <= 30

// Every survey starts with a reading at one marker, and passes the others in the same order.
fn visited_survey(start: Int, unit: Int, potential: Int, visits: [Visit]) -> survey.Survey {
  var rows = "{in_meters(start)},{potential},start\n", at = start
  for i, visit in visits {
    at += visit.stride * unit
    reading = visit.level.map(level => "{potential + level}") else ""
    rows.add("{in_meters(at)},{reading},{if visit.has_marker { "<{i}> & 'x'" } else { "" }}\n")
  }

  csv_survey(rows)
}

fn short_stretch(from: Int, to: Int, least_shift: Int) -> Shortfall {
  worst = survey.Reading { at: from, potential: -600 }
  Shortfall { stretch: Stretch { from, to }, least_shift, worst }
}

fn titles(svg: Str) -> List<Text> {
  svg.split_text("<title>").list()[1..].map(rest => "{rest.cut('<').0}")
}

// The whole picture

test "a single reading makes a picture" {
  one = csv_survey("0,-600,A")
  svg = draw(profile_of_one(one, 10), 1100)
  expect svg.starts_with("<svg ") and svg.ends_with("</svg>\n")
  expect not svg.contains("NaN") and not svg.contains("inf")
}

test "everything is drawn where the labeled scales say" (
  places: Places,
  start: i32,
  width: Narrow,
) {
  unit = each(1, 997, 8_000_000_000)
  surveys = Surveys {
    native: visited_survey(-Int(start), unit, -600, places.map(place => place.native)),
    on: visited_survey(0, unit, -900, places.map(place => place.on)),
    off: visited_survey(start, unit, -700, places.map(place => place.off)),
  }

  _ = Profile(surveys, 3 * unit) catch e {
    // Only a marker that the on survey alone lends can end up on the wrong side of another.
    :out_of_order(a, b) = e.reason else panic("they share their first marker")
    expect e.survey is :native
    expect [a, b].count(name => surveys.on.markers.has(name)) == 1
    expect [a, b].count(name => surveys.off.markers.has(name)) == 1
    return
  }

  expect_true_picture(Profile(surveys, 3 * unit, halfway: each(false, true)), width)
}

test "the widest picture is exact, even of a millimeter that's far from zero" {
  one = csv_survey("524288.011,-600,A")
  expect_true_picture(profile_of_one(one, 10), 1_000_000)
}

// Sliding one survey after another puts chainage as far out as it can ever be.
test "the largest numbers that a survey may have don't overflow" {
  (far, other) = each(("1000000000", "-1000000000"), ("-1000000000", "1000000000"))
  surveys = Surveys {
    native: csv_survey("{other},{far},B\n{far},{other},{each("", "C")}"),
    on: csv_survey("{other},{far},A\n{far},{other},B"),
    off: csv_survey("{far},{each(far, other)},A\n{other},{far},"),
  }

  expect_true_picture(Profile(surveys, each(1, Int.max_value())), 1100)
}

test "interpolating between the largest numbers doesn't overflow" {
  native = csv_survey("-1000000000,1000000000,A\n1000000000,-1000000000,B")
  off = csv_survey("-1000000000,-1000000000,A\n999999999.999,1000000000,\n1000000000,,B")
  surveys = Surveys { native, on: off, off }
  expect Profile(surveys, Int.max_value()).shortfalls.map(found => found.least_shift)
    == [-2_000_000_000]
  expect_true_picture(Profile(surveys, Int.max_value(), halfway: each(false, true)), 1100)
}

// Margins

type Start = Int where -1_000_000_000_000 <= it <= 0
type Length = Int where 0 <= it <= 1_000_000_000_000

fn chainage_scale(from: Int, to: Int, width: Width) -> Axis {
  line = csv_survey("{in_meters(from)},-600,A\n{in_meters(to)},,B")
  Plot(profile_of_one(line), width).x
}

test "a very wide picture opens on the start of the line" {
  line = csv_survey("0,-600,A\n1000000,-600,B")
  chart = Chart(draw(profile_of_one(line), 200_000))
  expect 0 < chart.x(0) - chart.frame.left <= 20
  expect 0 < chart.frame.right - chart.x(1_000_000_000) <= 20
}

test "a line of 1 km or more ends within 20 pixels of the plot's edges" (
  from: Start,
  length: Length,
  drawn: Width,
) {
  (to, width) = (from + each(1_000_000, max(length, 1_000_000)), each(drawn, 1_000_000))
  scale = chainage_scale(from, to, width)
  expect 0 < scale.pixel(from) - F64(scale.start) <= 20
  expect 0 < F64(scale.end) - scale.pixel(to) <= 20
}

type UpToDefault = Width where it <= 1400

test "up to the default width, each margin is a hundredth of the line and a millimeter" (
  from: Start,
  length: Length,
  width: UpToDefault,
) {
  (to, margin) = (from + length, length / 100 + 1)
  expect chainage_scale(from, to, width)
    == Axis { low: from - margin, high: to + margin, start: 84, end: width - 44 }
}

// Traces

test "a trace is broken at its gaps, and a lone reading still shows" {
  trace = Trace(csv_survey("0,-600,\n0.01,-610,\n0.05,-620,\n0.1,-630,\n0.11,-640,"), 10)
  expect unit_plot.trace(trace, off_pen)
    .text()
    .contains("M0,-600 10,-610M50,-620m-1,0h2M100,-630 110,-640")
  expect unit_plot.trace(trace, criterion_pen).text().contains("M0,-700 10,-710M")
}

test "thinning keeps each column's ends and extremes" {
  plot = Plot { ..unit_plot, x: Axis { low: 0, high: 1000, start: 0, end: 10 } }
  points = List.filled_by(101, at => Point {
    at,
    potential: match at {
      20 => 9
      70 => -9
      else => 0
    },
    section: 0,
  })

  expect plot.thin(points).map(point => point.at) == [0, 20, 70, 99, 100]
}

test "a line with many readings to a pixel keeps its spikes" {
  visits = List.filled_by(600, i => Visit {
    stride: 1,
    level: i8(if i % 97 == 0 { 120 } else if i % 89 == 0 { -120 } else { i * 7 % 11 }),
    has_marker: false,
  })

  // The far marker squeezes the readings into a tenth of the picture.
  var native = visited_survey(0, 1000, -600, visits)
  native.markers["far"] = 6_000_000
  current = visited_survey(0, 1001, -700, visits)
  expect_true_picture(Profile(Surveys { native, on: current, off: current }, 10_000), 1100)
}

// Shading, hatching and tabs

test "a band covers just its stretch, from the top of the plot to the bottom" {
  found = short_stretch(20, 45, 0)
  expect unit_plot.tab_and_tooltip(found).text().contains("d='M20,126H45V514H20Z'")
  expect unit_plot.shading([found])
    .text()
    .contains("d='M20,126H46V514H20Z' fill='#d01c1f' opacity='0.4'")
}

test "short and unknown stretches are drawn and summed up" {
  native = csv_survey("0,-600,A\n3,-600,")
  off = csv_survey("0,-690,A\n1,-650,\n2,-700,\n3,-699,\n4,-900,")
  svg = draw(Profile(Surveys { native, on: off, off }, 10_000), 1100)
  expect titles(svg).filter(title => title.starts_with("Sh")) == [
    "Shift unknown from 3 to 4 m",
    "Short at 3 m, least shift 99 mV",
    "Short from 0 to 1 m, least shift 50 mV",
  ]
  expect svg.contains(
    "2 stretches are short of a 100 mV shift. The worst, from 0 to 1 m, falls to 50 mV. "
      + "The shift is unknown in 1 stretch."
  )
}

test "a protected line has no shading" {
  off = csv_survey("0,-700,A")
  svg = draw(Profile(Surveys { native: csv_survey("0,-600,A"), on: off, off }, 10), 1100)
  expect svg.contains(">No known shift is under 100 mV.<") and not svg.contains("shortfall")
}

test "a gap of 50 m can be found on a line of 100 km" {
  native = csv_survey("0,-600,A\n25,-600,\n50,-600,\n100000,,B")
  off = csv_survey("0,-800,A\n50,-800,")
  chart = Chart(draw(Profile(Surveys { native, on: off, off }, 40_000), 1400))
  band = chart.bands("unknown")[0]
  expect band.title == "Shift unknown from 0 to 50 m"

  // The band itself is too narrow for its hatching, and looks like a grid line.
  expect band.area.right - band.area.left < 1
  expect band.tab?.area.left == band.area.left
}

test "of two stretches with one least shift, the further one's tab is on top, whatever its rank" {
  shortfalls = [short_stretch(0, 5, 50), short_stretch(6, 6, 50), short_stretch(7, 7, 60)]
  expect titles(Html.join(unit_plot.tabs_and_tooltips(shortfalls)).text()) == [
    "Short at 0.007 m, least shift 60 mV",
    "Short from 0 to 0.005 m, least shift 50 mV",
    "Short at 0.006 m, least shift 50 mV",
  ]
}

test "crowded near misses are as faint as one long one" {
  // The line is 40 km long, with a reading every 2 m.
  off = even_survey(2000, List.filled_by(20_001, i => match 2 * i {
    5000..=15_000 => if i % 2 == 0 { -701 } else { -699 }
    20_000..=25_000 => -600
    30_000..=35_000 => -699
    else => -750
  }))

  native = even_survey(2000, List.filled(20_001, -600))
  surveys = Surveys { native, on: even_survey(2000, List.filled(20_001, -900)), off }
  chart = Chart(draw(Profile(surveys, 10_000, halfway: each(false, true)), 1400))
  shading = chart.shading()
  faint = Paint { color: css(palette.shade(99).rgb()), opacity: 0.24 }
  for (from, to) in [(5_100_000, 14_900_000), (30_100_000, 34_900_000)] {
    for x in pixel_column(chart.x(from))..pixel_column(chart.x(to)) { expect shading[x] == faint }
  }

  expect shading[pixel_column(chart.x(22_000_000))] == Paint { color: "#d01c1f", opacity: 0.4 }
  expect chart.bands("shortfall").size == 2502
}

// A stretch, and the pipe since the one before. On a line of 1 km, a unit is a sixth of a pixel.
type Units = Int where 0 <= it <= 9
type Shift = Int where -5 <= it <= 99
type Neighbor { space: Units, length: Units, shift: Shift }
type Crowd = List<Neighbor> where it.size <= 10

fn shading_of(shortfalls: [Shortfall], width: Width) -> List<Paint?> {
  profile = profile_of_one(csv_survey("0,-600,A\n1000,-600,B"), 1_000_000)
  Chart(draw(Profile { ..profile, shortfalls }, width)).shading()
}

test "a pixel is shaded just as its worst stretch alone would shade it" (
  crowd: Crowd,
  width: Narrow,
) {
  var shortfalls = List<Shortfall>(), at = 0
  for next in crowd {
    from = at + 1 + 130 * next.space
    at = from + 130 * next.length
    shortfalls.push(short_stretch(from, at, next.shift))
  }

  alone = shortfalls.sorted_by(found => found.least_shift).map(found => shading_of([found], width))
  expect alone.all(columns => columns.any(paint => paint is not none))
  for x, paint in shading_of(shortfalls, width) {
    expect paint == alone.filter_map(columns => columns[x]).first()
  }
}

// Ranks

// Returns the ranks that are written for hairlines at these pixels, given from the worst onward.
fn ranks_written(pixels: [Int]) -> List<(Text, F64)> {
  shaded = List.filled_by(pixels.size, i => short_stretch(pixels[i], pixels[i], i - pixels.size))
  layer = only(read_svg("<svg>{unit_plot.ranks(shaded).text()}</svg>").children)
  layer.children.map(text => (text.text, text.number("x")))
}

test "a rank is left out only if it would touch one that was written" {
  expect ranks_written([500, 510, 490]) == [("1", 500.5), ("2", 510.5), ("3", 490.5)]
  expect ranks_written([500, 509, 491]) == [("1", 500.5)]

  // The 2 is left out, so it isn't in the way of the 3.
  expect ranks_written([500, 506, 512]) == [("1", 500.5), ("3", 512.5)]
}

test "a long rank at the start of the line keeps clear of the scale's labels" {
  expect ranks_written(List.filled(999, 500) + [94]) == [("1", 500.5), ("1000", 98.0)]
}

test "crowded stretches have as many ranks as fit" {
  visits = List.filled_by(300, i => Visit {
    stride: 1 + i % 3,
    level: i8(if i % 2 == 0 { 1 + i * 37 % 41 } else { -50 }),
    has_marker: false,
  })

  native = visited_survey(0, 1000, -600, visits.map(visit => Visit { ..visit, level: 0 }))
  current = visited_survey(0, 1000, -700, visits)
  expect_true_picture(
    Profile(Surveys { native, on: current, off: current }, 10_000),
    each(1100, 3000),
  )
}

// The heading

test "of two stretches with one least shift, the summary calls the longer the worst" {
  native = csv_survey("0,-600,A\n3,-600,")
  off = csv_survey("0,-650,A\n1,-700,\n2,-650,\n3,-699,")
  expect draw(Profile(Surveys { native, on: off, off }, 10_000), 1100)
    .contains("The worst, from 2 to 3 m, falls to 50 mV.")
}

test "the longest caution fits at every width, and changes only the heading" {
  width: Width = each(1100, 1400, 1_000_000)
  (native, current) = (csv_survey("0,600,A\n50,600,B"), csv_survey("0,-650,A\n5,700,\n500,-9999,B"))
  profile = Profile(Surveys { native, on: current, off: current }, 100_000)
  expect_true_picture(profile, width)

  doubted = draw(profile, width)
  no_doubts = Doubts { signs: [], on_against_off: none, spans: [], impossible: none }
  trusted = draw(Profile { ..profile, doubts: no_doubts }, width)
  expect Chart(doubted).caution()
    == "Check the surveys: minus signs, on against off, marker distances, impossible readings."
  expect Chart(trusted).heading().map(line => line.get("y")) == ["34", "56"]
  expect doubted.lines()[..3] + doubted.lines()[6..] == trusted.lines()[..3] + trusted.lines()[5..]
}

// Markers

test "every marker has a tick, and its name can't break the file" {
  native = csv_survey("0,-600,<A&B>\n5,-600,old\u{1}\u{ffff}")
  off = csv_survey("2,-700,<A&B>")
  svg = draw(Profile(Surveys { native, on: off, off }, 10), 1100)
  expect titles(svg) == [
    "Shift unknown from 2 to 7 m",
    "marker &lt;A&amp;B&gt; at 2 m",
    "marker old\u{fffd}\u{fffd} at 7 m is only in the native survey",
  ]
}

test "a tick is at its marker's chainage" {
  post = Post { name: "A", at: 321, found_in: [:native, :off] }
  expect unit_plot.marker(post, true).text().contains("translate(321 566)")
}

test "labels that would collide are left out" {
  posts = [0, 17, 18, 19, 40].map(at => Post { name: "A", at, found_in: [:off] })
  expect unit_plot.labeled(posts) == [true, false, true, false, true]
}

test "a label in capitals fits on the page" {
  one = csv_survey("0,-600,1234 WOODMOOR ROAD")
  chart = Chart(draw(profile_of_one(one, 10), 1100))

  // In Helvetica and Arial, that name is 12 ems long.
  expect label_corners(only(chart.marker_labels()), 12.0 / 18).all(spot => chart.page().has(spot))
}

expect shorten("é".repeat(18)) == "é".repeat(18)
expect shorten("é".repeat(19)) == "é".repeat(17) + "…"

type NameSize = Int where 1 <= it <= 40

test "labels of any length are on the page" (first: NameSize, last: NameSize, width: Narrow) {
  line = csv_survey("0,-600,{"W".repeat(first)}\n5,-600,{"桩".repeat(last)}")
  chart = Chart(draw(profile_of_one(line), width))
  expect chart.marker_labels().size == 2
  expect_whole_labels(chart)
}
