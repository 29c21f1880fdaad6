// Draws a profile as SVG.
import markup
import shading { Rgb }
import ./axis { Axis }
import ./palette { css }
import ./profile { Post, Profile }
import ./ranking { by_rank }
import ./report
import ./shortfall { Shortfall, required_shift }
import ./trace { Point, Trace }
import ./units { Millimeters, Millivolts, Stretch, in_meters }

// In pixels. The heading and the legend need the least of these.
pub type Width = Int where 1100 <= it <= 1_000_000

const left = 84
const right_margin = 44
const top = 126
const unknown_tabs = top - 29  // The ranks and each kind of tab have a row, so none hides another.
const shortfall_tabs = top - 21
const rank_baseline = top - 5
const rank_font_size = 11
const digit_width = 7   // The font is the viewer's, so this is enough for a wide one.
const rank_spacing = 3  // Two numbers that were any closer would be read as one.
const bottom = 514
const marker_rail = 566
const label_top = marker_rail + 12
const label_font_size = 11
const label_angle = -70  // This is steep enough for the longest label to fit in the left margin.
const marker_label_spacing = 18.0
const max_label_chars = 18

// Beyond each end of its values, a scale has a margin of their range divided by one of these.
const potential_margin_divisor = 16
const least_chainage_margin_divisor = 100

// In a wide picture, the chainage margin is held to about this many pixels. Each margin also gets a
// millimeter, so this leaves room under the rule's 20 pixels for a line of 1 km or more.
const chainage_margin_target = 16

// More negative potentials are higher up, as is usual for these surveys.
data Plot { x: Axis, y: Axis }

// How a trace is drawn. `lift` draws it that much more negative than it is.
data Pen {
  id: Text,
  label: Text,
  color: Rgb,
  width: F64,
  dashes: Text = "none",
  lift: Millivolts = 0,
}

const on_pen = Pen { id: "on", label: "On", color: palette.on, width: 1.3 }
const off_pen = Pen { id: "off", label: "Instant off", color: palette.off, width: 1.7 }
const native_pen = Pen { id: "native", label: "Native, aligned", color: palette.native, width: 1.3 }

const criterion_pen = Pen {
  id: "criterion",
  label: "{required_shift} mV from native",
  color: palette.criterion,
  width: 1,
  dashes: "5 4",
  lift: required_shift,
}

fn px(value: F64) -> Text { value.to_fixed(2).without_trailing_zeros() }

// The values get a margin of at least 1, so that even a single one has an axis.
fn axis_around(values: [Int], margin_divisor: Int, start: Int, end: Int) -> Axis {
  (some(low), some(high)) = (values.min(), values.max()) else panic("a survey has readings")
  margin = (high - low) / margin_divisor + 1
  Axis { low: low - margin, high: high + margin, start, end }
}

fn Plot.new(profile: Profile, width: Width) -> Plot {
  var potentials = List<Millivolts>()
  for points in [profile.native.points[..], profile.on.points[..], profile.off.points[..]] {
    potentials.append(points.map(point => point.potential))
  }

  potentials.append(profile.native.points.map(point => point.potential - criterion_pen.lift))
  right = width - right_margin
  chainage_margin_divisor =
    max(least_chainage_margin_divisor, (right - left) / chainage_margin_target)
  Plot {
    x: axis_around([profile.extent.from, profile.extent.to], chainage_margin_divisor, left, right),
    y: axis_around(potentials, potential_margin_divisor, top, bottom),
  }
}

fn Plot.grid(self) -> Html {
  var lines = List<Html>(), labels = List<Html>()
  for potential in @y.ticks(32) {
    y = px(@y.pixel(potential))
    lines.push("<line x1='{left}' y1='{y}' x2='{@x.end}' y2='{y}'/>\n")
    labels.push("<text x='{left - 8}' y='{y}' dy='4' text-anchor='end'>{potential}</text>\n")
  }

  for at in @x.ticks(90) {
    x = px(@x.pixel(at))
    lines.push("<line x1='{x}' y1='{top}' x2='{x}' y2='{bottom}'/>\n")
    labels.push("<text x='{x}' y='{bottom + 17}' text-anchor='middle'>{in_meters(at)}</text>\n")
  }

  """
    <g id='grid' stroke='#e4e6ea'>
    {lines}</g>
    <rect x='{left}' y='{top}' width='{@x.end - left}' height='{bottom - top}' fill='none' stroke='#9aa0aa'/>
    <g id='scales' fill='#4b525e'>
    {labels}<text x='{(left + @x.end) / 2}' y='{bottom + 36}' text-anchor='middle'>Chainage (m)</text>
    <text transform='translate(22 {(top + bottom) / 2}) rotate(-90)' text-anchor='middle'>Potential (mV), more negative upward</text>
    </g>
    """
}

// Keeps the first, lowest, highest and last points of each column of pixels. That draws the same
// line, spikes included, in a file whose size doesn't grow with the survey.
fn Plot.thin(self, points: [Point]) -> List<Point> {
  var kept = List<Point>()
  for column in points.chunks_by(point => @x.pixel(point.at).floor()) {
    lowest = column.find_min_by(point => point.potential) else panic("a chunk isn't empty")
    highest = column.find_max_by(point => point.potential) else panic("a chunk isn't empty")
    var indexes = [0, lowest, highest, column.size - 1].sorted()
    indexes.dedup()
    for i in indexes { kept.push(column[i]) }
  }

  kept
}

fn Plot.trace(self, trace: Trace, pen: Pen) -> Html {
  var path = ""
  for section in trace.points.chunks_by(point => point.section) {
    corners = @thin(section).map(point => {
      "{px(@x.pixel(point.at))},{px(@y.pixel(point.potential - pen.lift))}"
    })

    path.add("M{corners.join(" ")}")

    // A reading between two gaps would otherwise draw nothing.
    if section.size == 1 { path.add("m-1,0h2") }
  }

  "<g id='{pen.id}'>{pen.stroke(path)}</g>\n"
}

fn Pen.stroke(self, path: Str) -> Html {
  """
    <path d='{path}' fill='none' stroke='{css(@color)}' stroke-width='{px(@width)}' stroke-dasharray='{@dashes}' stroke-linejoin='round' stroke-linecap='round'/>
    """
}

fn shaded_path(path: Str, least_shift: Millivolts) -> Html {
  shade = palette.shade(least_shift)
  "<path d='{path}' fill='{css(shade.rgb())}' opacity='{px(shade.a)}'/>"
}

fn Plot.column(self, at: Millimeters) -> Int {
  @x.pixel(at).floor().to_int() else panic("the line is on the page")
}

// Paints each column of pixels once, in the shade of the worst stretch that reaches into it. Shades
// are see-through, so one for each stretch would add up where they're crowded.
fn Plot.shading(self, shortfalls: [Shortfall]) -> Html {
  var least_shifts: List<Millivolts?> = List.filled(@x.end, none)
  for found in reverse by_rank(shortfalls) {
    for x in @column(found.stretch.from)..=@column(found.stretch.to) {
      least_shifts[x] = found.least_shift
    }
  }

  var paths = List<Html>(), x = 0
  for run in least_shifts.chunks_by(shift => shift) {
    if run[0] is some(shift) {
      paths.push("{shaded_path("M{x},{top}H{x + run.size}V{bottom}H{x}Z", shift)}\n")
    }

    x += run.size
  }

  "<g id='shading' pointer-events='none'>\n{paths}</g>\n"
}

// Returns the corners of a box that's exactly as wide as the stretch, as the data of a path.
fn Plot.box(self, stretch: Stretch, from_y: Int, to_y: Int) -> Text {
  "M{px(@x.pixel(stretch.from))},{from_y}H{px(@x.pixel(stretch.to))}V{to_y}H{px(@x.pixel(stretch.from))}Z"
}

// The outline makes even a stretch of no length as wide as a hairline.
fn hatched_path(path: Str) -> Html {
  "<path d='{path}' fill='url(#hatch)' stroke='#b9bec7' stroke-width='0.6'/>"
}

// A solid tab above the plot lets a narrow stretch be found on a long line.
fn Plot.tab(self, stretch: Stretch, y: Int, color: Rgb) -> Html {
  "<path d='{@box(stretch, y, y + 3)}' fill='{css(color)}' stroke='{css(color)}' stroke-width='3'/>"
}

// This shades nothing. The tooltip belongs to the tab and to an unseen box over the stretch, whose
// outline lets even a stretch of no length be pointed at.
fn Plot.tab_and_tooltip(self, found: Shortfall) -> Html {
  unseen: Html = "<path d='{@box(found.stretch, top, bottom)}' stroke='#000000' opacity='0'/>"
  tab = @tab(found.stretch, shortfall_tabs, palette.shade(found.least_shift).rgb())
  """
    <g class='shortfall'><title>Short {report.describe_stretch(found.stretch)}, least shift {found.least_shift} mV</title>{unseen}{tab}</g>

    """
}

// The lowest shifts come last, so that they're on top in a crowd. This isn't quite the order of
// `by_rank`: of stretches with one least shift, the furthest along is on top, and not the longest.
fn Plot.tabs_and_tooltips(self, shortfalls: [Shortfall]) -> List<Html> {
  shortfalls.sorted_by(found => -found.least_shift).map(found => @tab_and_tooltip(found))
}

// Unlike a short stretch, an unknown one paints itself, and has its tab and tooltip here too.
fn Plot.hatching(self, stretch: Stretch) -> Html {
  tab = @tab(stretch, unknown_tabs, palette.unknown)
  """
    <g class='unknown'><title>Shift unknown {report.describe_stretch(stretch)}</title>{hatched_path(@box(stretch, top, bottom))}{tab}</g>

    """
}

// Writes each stretch's rank under its tab, unless that would touch a rank that's already written.
fn Plot.ranks(self, shortfalls: [Shortfall]) -> Html {
  var numbers = List<Html>(), is_taken = List.filled(@x.end + right_margin, false)
  for i, found in by_rank(shortfalls) {
    rank = "{i + 1}"
    width = digit_width * rank.size
    middle = (@x.pixel(found.stretch.from) + @x.pixel(found.stretch.to)) / 2
    centered = (middle - F64(width) / 2).round().to_int() else panic("a tab is on the page")
    start = max(centered, left)  // The scale's labels are further left.
    if is_taken[start - rank_spacing..start + width + rank_spacing].has(true) { continue }

    for x in start..start + width { is_taken[x] = true }
    numbers.push(
      "<text x='{px(F64(start) + F64(width) / 2)}' y='{rank_baseline}' text-anchor='middle' font-size='{rank_font_size}'>{rank}</text>\n"
    )
  }

  "<g id='ranks'>\n{numbers}</g>\n"
}

// Says which posts get a label. Where labels would collide, the tick's tooltip still has the name.
fn Plot.labeled(self, posts: [Post]) -> List<Bool> {
  var labeled = List<Bool>(), free_from = 0.0
  for post in posts {
    x = @x.pixel(post.at)
    labeled.push(x >= free_from)
    if x >= free_from { free_from = x + marker_label_spacing }
  }

  labeled
}

fn shorten(name: Str) -> Text {
  if name.char_count() <= max_label_chars { return name }
  name.char_list()[..max_label_chars - 1].map(char => "{char}").join("") + "…"
}

// The font is the viewer's, so each letter gets as much room as the widest ones need.
fn height_for(posts: [Post]) -> Int {
  longest = posts.map(post => shorten(post.name).char_count()).max() else 0
  label_top + label_font_size * (longest + 1)
}

fn Plot.marker(self, post: Post, is_labeled: Bool) -> Html {
  x = px(@x.pixel(post.at))
  label: Html = if is_labeled {
    "<text transform='translate({x} {label_top}) rotate({label_angle})' dy='4' text-anchor='end' font-size='{label_font_size}'>{shorten(post.name)}</text>"
  } else {
    ""
  }

  """
    <g class='marker'><title>{report.describe_post(post)}</title><g transform='translate({x} {marker_rail})'>{marker_tick(post.is_shared())}</g>{label}</g>

    """
}

fn marker_tick(is_shared: Bool) -> Html {
  if is_shared {
    "<path d='M0,-8v14' stroke='#1d222b' stroke-width='2'/>"
  } else {
    "<path d='M0,-8v14' stroke='#9aa0aa'/><circle r='3.5' fill='#ffffff' stroke='#6b727e'/>"
  }
}

fn Plot.markers(self, posts: [Post]) -> Html {
  labeled = @labeled(posts)
  ticks = List.filled_by(posts.size, i => @marker(posts[i], labeled[i]))
  """
    <text x='{left - 8}' y='{marker_rail + 4}' text-anchor='end' fill='#4b525e'>Markers</text>
    <path d='M{left},{marker_rail}H{@x.end}' stroke='#9aa0aa'/>
    {ticks}
    """
}

// The title and the summary move up to make room for a caution, so that nothing below them moves.
fn heading(profile: Profile) -> Html {
  caution = report.caution(profile.doubts)
  (title_y, summary_y) = if caution is none { (34, 56) } else { (24, 44) }
  lines: Html = """
    <text x='{left}' y='{title_y}' font-size='20' font-weight='bold'>Polarization shift profile</text>
    <text x='{left}' y='{summary_y}' font-size='13' fill='#4b525e'>{report.summary(profile)}</text>
    """
  words = caution else return lines
  """
    {lines}
    <text x='{left}' y='64' font-size='15' font-weight='bold' fill='{css(palette.caution)}'>{words}</text>
    """
}

fn legend() -> Html {
  var keys =
    [on_pen, off_pen, criterion_pen, native_pen].map(pen => (pen.stroke("M0,0h24"), pen.label))
  scale = [(0, 99), (8, 50), (16, 0)].map(((x, shift)) => shaded_path("M{x},-6h8v12h-8Z", shift))
  keys.push((Html.join(scale), "Short (redder is worse)"))
  keys.push((hatched_path("M0,-6h24v12h-24Z"), "Shift unknown"))
  keys.push(("<g transform='translate(20)'>{marker_tick(false)}</g>", "Marker not shared"))

  var entries = List<Html>(), x = left
  for (symbol, label) in keys {
    entries.push("<g transform='translate({x} 80)'>{symbol}<text x='30' y='4'>{label}</text></g>\n")
    x += 50 + 6 * label.size
  }

  "<g id='legend'>\n{entries}</g>"
}

pub fn draw(profile: Profile, width: Width) -> Text {
  plot = Plot(profile, width)
  height = height_for(profile.posts)
  stretches = profile.unknown.map(stretch => plot.hatching(stretch))
    + [plot.shading(profile.shortfalls)]
    + plot.tabs_and_tooltips(profile.shortfalls)
  traces = [
    plot.trace(profile.native, criterion_pen),
    plot.trace(profile.native, native_pen),
    plot.trace(profile.on, on_pen),
    plot.trace(profile.off, off_pen),
  ]
  svg: Html = """
    <svg xmlns='http://www.w3.org/2000/svg' width='{width}' height='{height}' viewBox='0 0 {width} {height}' font-family='Helvetica, Arial, sans-serif' font-size='12' fill='#1d222b'>
    <defs><pattern id='hatch' width='6' height='6' patternUnits='userSpaceOnUse' patternTransform='rotate(45)'><path d='M3,0v6' stroke='#b9bec7'/></pattern></defs>
    <rect width='{width}' height='{height}' fill='#ffffff'/>
    {heading(profile)}
    {legend()}
    {plot.grid()}
    {stretches}{plot.ranks(profile.shortfalls)}{traces}{plot.markers(profile.posts)}</svg>

    """
  svg.xml()
}
