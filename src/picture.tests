import ./profile { Surveys }
import ./survey

// A millimeter and a millivolt are each a pixel.
const unit_plot = Plot {
  x: Axis { low: 0, high: 1000, start: 0, end: 1000 },
  y: Axis { low: -1000, high: 0, start: -1000, end: 0 },
}

fn walk(rows: Str) -> survey.Survey {
  survey.parse("chainage_m,potential_mv,marker\n{rows}") catch e { panic("{e.message}") }
}

test "a trace is broken at its gaps, and a lone reading still shows" {
  trace = Trace(walk("0,-600,\n0.01,-610,\n0.05,-620,\n0.1,-630,\n0.11,-640,"), 10)
  expect unit_plot.trace(trace, off_pen)
    .text()
    .contains("M0,-600 10,-610M50,-620m-1,0h2M100,-630 110,-640")
  expect unit_plot.trace(trace, criterion_pen).text().contains("M0,-700 10,-710M")
}

test "thinning keeps each column's ends and extremes" {
  plot = Plot { ..unit_plot, x: Axis { low: 0, high: 1000, start: 0, end: 10 } }
  points = List.filled_by(101, at => Point {
    at,
    potential: match at {
      20 => 9
      70 => -9
      else => 0
    },
    section: 0,
  })

  expect plot.thin(points).map(point => point.at) == [0, 20, 70, 99, 100]
}

test "a single reading makes a picture" {
  one = walk("0,-600,A")
  svg = draw(Profile(Surveys { native: one, on: one, off: one }, 10), 900)
  expect svg.starts_with("<svg ") and svg.ends_with("</svg>\n")
  expect not svg.contains("NaN") and not svg.contains("inf")
}
