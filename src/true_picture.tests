// Draws a profile, reads the picture back with chart.tests, and checks every part of it.
import ./chart { Band, Chart, Tab, are_close, label_corners, pixel_column, text_area }
import ./doubt { Doubts }
import ./palette { css }
import ./picture { Width, draw }
import ./profile { Post, Profile }
import ./report
import ./shortfall { Shortfall }
import ./svg_reader { only }
import ./trace { Trace }
import ./units { Stretch, in_meters }

pub fn expect_true_picture(profile: Profile, width: Width) {
  chart = Chart(draw(profile, width))
  expect_scales(chart)
  expect_layers(chart)
  expect_summary(chart, profile)
  expect_heading(chart, profile.doubts)
  expect_trace(chart, "On", profile.on)
  expect_trace(chart, "Instant off", profile.off)
  expect_trace(chart, "Native, aligned", profile.native)
  expect_trace(chart, "100 mV from native", profile.native, lift: 100)
  expect_bands(chart, profile)
  expect_shading(chart, profile.shortfalls)
  expect_ranks(chart, profile)
  expect_ticks(chart, profile.posts)
  expect_whole_labels(chart)
}

fn expect_scales(chart: Chart) {
  grid = only(chart.svg.with_value("id", "grid")).children
  expect grid.size == chart.meters.labels.size + chart.millivolts.labels.size
  for (scale, axis) in [(chart.meters, "x"), (chart.millivolts, "y")] {
    expect scale.labels.all(label => are_close(label.pixel, scale.pixel(label.value)))
    lines = grid.filter(line => line.get("{axis}1") == line.get("{axis}2"))
    expect lines.map(line => line.number("{axis}1")) == scale.labels.map(label => label.pixel)
  }

  // Chainage grows to the right, and more negative is higher up.
  expect chart.spot(0, -1000).x < chart.spot(1000, 0).x
    and chart.spot(0, -1000).y < chart.spot(1000, 0).y
  expect 0 < chart.frame.left and chart.frame.right < chart.svg.number("width")
  expect 0 < chart.frame.top and chart.frame.bottom < chart.svg.number("height")
  expect chart.svg.get("viewBox") == "0 0 {chart.svg.get("width")} {chart.svg.get("height")}"
}

// The background comes first, and no band is painted over a trace.
fn expect_layers(chart: Chart) {
  parts = chart.svg.children
  layers = parts.filter_map(part => {
    if part.get("fill") == "#ffffff" { return 0 }
    if part.get("id") == "grid" { return 1 }
    if part.get("class") is "shortfall" | "unknown" or part.get("id") == "shading" { return 2 }
    if part.get("id") is "on" | "off" | "native" | "criterion" { return 3 }
    none
  })

  expect layers.is_sorted() and layers.count(layer => layer == 3) == 4
}

fn expect_summary(chart: Chart, profile: Profile) {
  summary = chart.svg.all("text")[1].text
  expect summary.contains("unknown in {profile.unknown.size} stretch") == (profile.unknown.size > 0)
  least = profile.shortfalls.map(found => found.least_shift).min() else {
    expect summary.starts_with("No known shift is under 100 mV.")
    return
  }

  expect summary.starts_with("{profile.shortfalls.size} stretch")
  worst = profile.shortfalls.first_where(found => rank_of(found, profile) == 1)
    else panic("no stretch is ranked 1")
  expect summary.contains(
    "The worst, {report.describe_stretch(worst.stretch)}, falls to {least} mV."
  )
}

// No line of the heading covers another or the legend, and a caution stands out from the summary.
fn expect_heading(chart: Chart, doubts: Doubts) {
  lines = chart.heading()
  expect chart.caution() == report.caution(doubts) and lines.size <= 3
  var free_from = 0.0
  for area in lines.map(text_area) {
    expect free_from <= area.top and area.bottom <= chart.legend_top()
    free_from = area.bottom
  }

  [_, summary, caution] = lines else return
  expect 0 <= text_area(caution).left and text_area(caution).right <= chart.page().right
  expect caution.number("font-size") > summary.number("font-size")
  expect caution.get("font-weight") == "bold"
}

fn expect_trace(chart: Chart, key: Str, trace: Trace, lift: Int = 0) {
  pieces = chart.trace(key)
  expect pieces.size == trace.points[trace.points.size - 1].section + 1
  for section, corners in pieces {
    spots = trace.points
      .filter(point => point.section == section)
      .map(point => chart.spot(point.at, point.potential - lift))
    expect corners[0].is_at(spots[0]) and corners[corners.size - 1].is_at(spots[spots.size - 1])
    expect corners.map(corner => corner.x).is_sorted()
    expect corners.all(corner => spots.any(spot => corner.is_at(spot)))

    // Thinning may drop a reading, but only if the line reaches above and below it within a pixel.
    for spot in spots {
      near = corners.filter(corner => (corner.x - spot.x).abs() <= 1.02)
      expect chart.frame.has(spot)
      expect near.any(corner => corner.y <= spot.y + 0.02)
      expect near.any(corner => corner.y >= spot.y - 0.02)
    }
  }
}

fn expect_bands(chart: Chart, profile: Profile) {
  shaded = chart.bands("shortfall")
  expect shaded.size == profile.shortfalls.size
  for i, found in profile.shortfalls.sorted_by(found => -found.least_shift) {
    (band, shade) = (shaded[i], palette.shade(found.least_shift))
    expect_band(chart, band, found.stretch)
    expect band.title
      == "Short {report.describe_stretch(found.stretch)}, least shift {found.least_shift} mV"
    expect band.tab?.path.get("fill") == css(shade.rgb())
  }

  hatched = chart.bands("unknown")
  expect hatched.size == profile.unknown.size
  for i, stretch in profile.unknown {
    expect_band(chart, hatched[i], stretch)
    expect hatched[i].title == "Shift unknown {report.describe_stretch(stretch)}"
    expect hatched[i].path.get("fill") == chart.key("Shift unknown").get("fill")
  }

  // A gap is often right beside a short stretch, so neither kind of tab may hide the other.
  for short in shaded.filter_map(band => band.tab) {
    for unknown in hatched.filter_map(band => band.tab) {
      expect painted_rows(unknown).1 < painted_rows(short).0
    }
  }

  expect "url(#{only(only(chart.svg.all("defs")).all("pattern")).get("id")})"
    == chart.key("Shift unknown").get("fill")
}

fn expect_band(chart: Chart, band: Band, stretch: Stretch) {
  expect are_close(band.area.left, chart.x(stretch.from))
  expect are_close(band.area.right, chart.x(stretch.to))
  expect band.area.top == chart.frame.top and band.area.bottom == chart.frame.bottom

  // Without an outline, a band of one reading couldn't be seen or pointed at.
  expect band.path.get("stroke").starts_with("#")

  // However narrow the band is, a solid tab between the legend and the plot shows where it is.
  tab = band.tab else panic("nothing marks {band.title}")
  expect tab.area.left == band.area.left and tab.area.right == band.area.right
  expect tab.path.get("fill").starts_with("#") and tab.path.get("stroke") == tab.path.get("fill")
  expect tab.path.get("opacity") == "" and tab.path.number("stroke-width") >= 3
  expect 90 <= painted_rows(tab).0 and painted_rows(tab).1 < chart.frame.top
}

fn painted_rows(tab: Tab) -> (F64, F64) {
  outline = tab.path.number("stroke-width") / 2
  (tab.area.top - outline, tab.area.bottom + outline)
}

// A column of pixels has the shade of the worst stretch that reaches into it, or else none. One
// that ends too near the column's edge to tell by the scale may count or not.
fn expect_shading(chart: Chart, shortfalls: [Shortfall]) {
  shading = chart.shading()
  var sure = Map<Int, List<Int>>(), possible = Map<Int, List<Int>>()
  for found in shortfalls {
    (from, to) = (chart.x(found.stretch.from), chart.x(found.stretch.to))
    expect shading[pixel_column(from - 0.02)..=pixel_column(to + 0.02)].any(
      paint => paint is not none
    )
    for x in pixel_column(from - 0.02)..=pixel_column(to + 0.02) {
      possible.get_or_insert(x, []).push(found.least_shift)
      if from + 0.02 < F64(x + 1) and F64(x) < to - 0.02 {
        sure.get_or_insert(x, []).push(found.least_shift)
      }
    }
  }

  for x, _ in sure { expect shading[x] is not none }
  for x, column in shading {
    paint = column else continue
    expect (possible.get(x) else []).any(shift => {
      shade = palette.shade(shift)
      paint.color == css(shade.rgb())
        and are_close(paint.opacity, shade.a)
        and (sure.get(x) else []).all(other => shift <= other)
    })
  }
}

// One more than the number of stretches that come before it.
fn rank_of(found: Shortfall, profile: Profile) -> Int {
  1 + profile.shortfalls.count(other => {
    longer_by = (other.stretch.to - other.stretch.from) - (found.stretch.to - found.stretch.from)
    if other.least_shift != found.least_shift { return other.least_shift < found.least_shift }
    if longer_by != 0 { return longer_by > 0 }
    other.stretch.from < found.stretch.from
  })
}

// The ranks are between the tabs and the plot and clear of the scale's labels, and none touch.
fn expect_ranks_cover_nothing(chart: Chart) {
  tabs = (chart.bands("shortfall") + chart.bands("unknown")).filter_map(band => band.tab)
  areas = chart.ranks().map(rank => rank.area).sorted_by(area => area.left)
  for i, area in areas {
    expect tabs.all(tab => painted_rows(tab).1 <= area.top) and area.bottom < chart.frame.top - 1
    expect chart.frame.left <= area.left and area.right <= chart.page().right
    expect i == 0 or area.left - areas[i - 1].right >= 3
  }
}

// Each stretch has its rank under its tab, unless a worse one's is in the way.
fn expect_ranks(chart: Chart, profile: Profile) {
  expect_ranks_cover_nothing(chart)
  ranks = chart.ranks()
  expect ranks.all(rank => 1 <= rank.number <= profile.shortfalls.size)
  for found in profile.shortfalls {
    number = rank_of(found, profile)
    middle = (chart.x(found.stretch.from) + chart.x(found.stretch.to)) / 2

    // A number is placed to the nearest pixel.
    match ranks.filter(rank => rank.number == number) {
      [rank] => expect ((rank.area.left + rank.area.right) / 2 - middle).abs() <= 0.52
      [] => {
        reach = 3.5 * F64("{number}".size) + 3
        expect ranks.any(rank => {
          rank.number < number and rank.area.left - reach < middle < rank.area.right + reach
        })
      }
      else => panic("{number} is written twice")
    }
  }
}

fn expect_ticks(chart: Chart, posts: [Post]) {
  ticks = chart.ticks()
  expect ticks.size == posts.size and ticks[0].label is not none
  for i, post in posts {
    expect are_close(ticks[i].x, chart.x(post.at))
    expect chart.frame.left <= ticks[i].x <= chart.frame.right
    expect ticks[i].title.starts_with("marker {post.name} at {in_meters(post.at)} m")
    expect ticks[i].is_hollow != post.is_shared()
    expect ticks[i].label is none or ticks[i].label == (ticks[i].x, post.name)
  }
}

// The widest letters, such as W or a Chinese character, take one em.
pub fn expect_whole_labels(chart: Chart) {
  for label in chart.marker_labels() {
    expect label_corners(label, 1).all(spot => chart.page().has(spot))
  }
}
