import ./profile { Surveys }
import ./survey

// A millimeter and a millivolt are each a pixel.
const unit_plot = Plot {
  x: Axis { low: 0, high: 1000, start: 0, end: 1000 },
  y: Axis { low: -1000, high: 0, start: -1000, end: 0 },
}

fn walk(rows: Str) -> survey.Survey {
  survey.parse("chainage_m,potential_mv,marker\n{rows}") catch e { panic("{e.message}") }
}

fn titles(svg: Str) -> List<Text> {
  svg.split_text("<title>").list()[1..].map(rest => "{rest.cut('<').0}")
}

test "a trace is broken at its gaps, and a lone reading still shows" {
  trace = Trace(walk("0,-600,\n0.01,-610,\n0.05,-620,\n0.1,-630,\n0.11,-640,"), 10)
  expect unit_plot.trace(trace, off_pen)
    .text()
    .contains("M0,-600 10,-610M50,-620m-1,0h2M100,-630 110,-640")
  expect unit_plot.trace(trace, criterion_pen).text().contains("M0,-700 10,-710M")
}

test "thinning keeps each column's ends and extremes" {
  plot = Plot { ..unit_plot, x: Axis { low: 0, high: 1000, start: 0, end: 10 } }
  points = List.filled_by(101, at => Point {
    at,
    potential: match at {
      20 => 9
      70 => -9
      else => 0
    },
    section: 0,
  })

  expect plot.thin(points).map(point => point.at) == [0, 20, 70, 99, 100]
}

test "a single reading makes a picture" {
  one = walk("0,-600,A")
  svg = draw(Profile(Surveys { native: one, on: one, off: one }, 10), 1100)
  expect svg.starts_with("<svg ") and svg.ends_with("</svg>\n")
  expect not svg.contains("NaN") and not svg.contains("inf")
}

test "a band covers just its stretch, from the top of the plot to the bottom" {
  found = Shortfall { stretch: Stretch { from: 20, to: 45 }, least_shift: 0 }
  expect unit_plot.shortfall(found)
    .text()
    .contains("d='M20,112H45V500H20Z' fill='#d01c1f' stroke='#d01c1f' opacity='0.4'")
}

test "short and unknown stretches are drawn and summed up" {
  native = walk("0,-600,A\n3,-600,")
  off = walk("0,-690,A\n1,-650,\n2,-700,\n3,-699,\n4,-900,")
  svg = draw(Profile(Surveys { native, on: off, off }, 10_000), 1100)
  expect titles(svg).filter(title => title.starts_with("Sh")) == [
    "Shift unknown from 3 to 4 m",
    "Short at 3 m, least shift 99 mV",
    "Short from 0 to 1 m, least shift 50 mV",
  ]
  expect svg.contains(
    "2 stretches are short of a 100 mV shift. The worst, from 0 to 1 m, falls to 50 mV. "
      + "The shift is unknown in 1 stretch."
  )
}

test "a protected line has no shading" {
  off = walk("0,-700,A")
  svg = draw(Profile(Surveys { native: walk("0,-600,A"), on: off, off }, 10), 1100)
  expect svg.contains(">No known shift is under 100 mV.<") and not svg.contains("shortfall")
}

test "every marker has a tick, and its name can't break the file" {
  native = walk("0,-600,<A&B>\n5,-600,old\u{1}\u{ffff}")
  off = walk("2,-700,<A&B>")
  svg = draw(Profile(Surveys { native, on: off, off }, 10), 1100)
  expect titles(svg) == [
    "marker &lt;A&amp;B&gt; at 2 m",
    "marker old\u{fffd}\u{fffd} at 7 m is only in the native survey",
  ]
}

test "a tick is at its marker's chainage" {
  post = Post { name: "A", at: 321, found_in: [:native, :off] }
  expect unit_plot.marker(post, true).text().contains("translate(321 552)")
}

test "labels that would collide are left out" {
  posts = [0, 17, 18, 19, 40].map(at => Post { name: "A", at, found_in: [:off] })
  expect unit_plot.labeled(posts) == [true, false, true, false, true]
}

expect shorten("é".repeat(18)) == "é".repeat(18)
expect shorten("é".repeat(19)) == "é".repeat(17) + "…"
