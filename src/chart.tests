// Reads a picture as an engineer does: by its labeled scales and its legend. It shares nothing
// with the code that draws.
import ./svg_reader { Element, number, only, read_svg }

type Meters = Decimal(3)

// Pixels are rounded to a hundredth, so each can be 0.005 out. A scale that's extended past its
// last label can be out by three times that.
pub fn are_close(a: F64, b: F64) -> Bool { (a - b).abs() <= 0.02 }

// Values are whole millimeters or millivolts, since a float in meters is too coarse far from zero.
pub data Label { value: Int, pixel: F64 }
pub data Scale { labels: List<Label> } where labels.size >= 2

pub fn Scale.pixel(self, value: Int) -> F64 {
  (first, last) = (@labels[0], @labels[@labels.size - 1])
  first.pixel
    + F64(value - first.value) / F64(last.value - first.value) * (last.pixel - first.pixel)
}

pub data Spot { x: F64, y: F64 }
pub data Area { left: F64, right: F64, top: F64, bottom: F64 }
pub data Tab { area: Area, path: Element }
pub data Band { title: Text, area: Area, path: Element, tab: Tab? }
pub data Tick { title: Text, x: F64, is_hollow: Bool, label: (F64, Text)? }
pub data Chart { svg: Element, frame: Area, meters: Scale, millivolts: Scale }

pub fn Chart.new(source: Str) -> Chart {
  svg = read_svg(source) catch e { panic("the picture isn't well formed near {e.near}") }
  texts = only(svg.with_value("id", "scales")).children
  for title in ["Chainage (m)", "Potential (mV), more negative upward"] {
    if not texts.any(text => text.text == title) { panic("no scale is titled {title}") }
  }

  if svg.children.any(part => part.attributes.has("transform")) {
    panic("a part of the picture is moved off its scales")
  }

  frame = only(svg.all("rect").filter(rect => rect.get("fill") == "none"))
  (left, top) = (frame.number("x"), frame.number("y"))
  Chart {
    svg,
    frame: Area {
      left,
      right: left + frame.number("width"),
      top,
      bottom: top + frame.number("height"),
    },
    meters: scale(
      texts.filter(text => text.get("text-anchor") == "middle"),
      "x",
      text => Meters.read(text)?.units,
    ),
    millivolts: scale(
      texts.filter(text => text.get("text-anchor") == "end"),
      "y",
      text => text.to_int(),
    ),
  }
}

fn scale(texts: [Element], coordinate: Str, read_value: fn(Str) -> Int?) -> Scale {
  Scale {
    labels: texts.filter_map(text => Label {
      value: try read_value(text.text),
      pixel: text.number(coordinate),
    }),
  }
}

pub fn Chart.x(self, millimeters: Int) -> F64 { @meters.pixel(millimeters) }

pub fn Chart.spot(self, millimeters: Int, millivolts: Int) -> Spot {
  Spot { x: @x(millimeters), y: @millivolts.pixel(millivolts) }
}

pub fn Spot.is_at(self, other: Spot) -> Bool { are_close(@x, other.x) and are_close(@y, other.y) }

pub fn Area.has(self, spot: Spot) -> Bool {
  @left <= spot.x <= @right and @top <= spot.y <= @bottom
}

// Returns the path that the legend shows beside these words.
pub fn Chart.key(self, words: Str) -> Element {
  keys = only(@svg.with_value("id", "legend")).children
  only(only(keys.filter(key => only(key.all("text")).text == words)).all("path"))
}

// Returns the corners of each unbroken piece of the trace that looks like this key of the legend.
pub fn Chart.trace(self, words: Str) -> List<List<Spot>> {
  key = @key(words)
  paths = @svg.all("g").flat_map(group => group.all("path")).filter(path => {
    ["stroke", "stroke-width", "stroke-dasharray"].all(style => path.get(style) == key.get(style))
  })

  only(paths).get("d").split('M').list()[1..].map(piece => {
    // A lone corner draws nothing without this dash.
    corners = piece.trim_suffix("m-1,0h2").split(' ').list()
    if (corners.size == 1) != piece.ends_with("m-1,0h2") { panic("{piece} can't be seen") }
    corners.map(corner => {
      (x, y) = corner.cut(',')
      Spot { x: number(x), y: number(y else "") }
    })
  })
}

fn area(path: Element) -> Area {
  d = path.get("d")
  parts = d.replace("H", ",").replace("V", ",").split(',').map(part => "{part.trim_chars(ends)}")
  [left, top, right, bottom, _] = parts else panic("{d} isn't a rectangle")
  if d != "M{left},{top}H{right}V{bottom}H{left}Z" { panic("{d} isn't a rectangle") }
  Area { left: number(left), right: number(right), top: number(top), bottom: number(bottom) }
}

const ends = ascii_set("MZ")

// Returns the bands of a class, in the order that they're painted.
pub fn Chart.bands(self, class: Str) -> List<Band> {
  @svg.with_value("class", class).map(group => {
    paths = group.all("path")
    Band {
      title: only(group.all("title")).text,
      area: area(paths[0]),
      path: paths[0],
      tab: paths.get(1).map(path => Tab { area: area(path), path }),
    }
  })
}

// All the paint that a column of pixels gets. The color is the one that's painted last.
pub data Paint { color: Text, opacity: F64 }

// Returns how each column of the page is shaded, by laying every see-through band over the others
// as a viewer does. An outline adds half a pixel on each side.
pub fn Chart.shading(self) -> List<Paint?> {
  var columns: List<Paint?> = List.filled(pixel_column(@page().right), none)
  for path in @svg.all("g").flat_map(group => group.all("path")) {
    if path.get("opacity") is "" | "0" { continue }

    (band, outline) = (area(path), if path.get("stroke") == "" { 0.0 } else { 0.5 })
    if band.top != @frame.top or band.bottom != @frame.bottom { panic("a band is cut short") }

    (left, right) = (band.left - outline, band.right + outline)
    for x in pixel_column(left)..pixel_column(right.ceil()) {
      added = path.number("opacity") * (min(right, F64(x + 1)) - max(left, F64(x)))
      under = columns[x]?.opacity else 0.0
      columns[x] = Paint { color: path.get("fill"), opacity: added + under * (1 - added) }
    }
  }

  columns
}

pub fn pixel_column(x: F64) -> Int { x.floor().to_int() else panic("{x} isn't on the page") }

fn moved_right_by(element: Element) -> F64 {
  number(element.get("transform").trim_prefix("translate(").cut(' ').0)
}

// Returns the corners of a marker's label, whose letters are this many ems wide on average.
pub fn label_corners(label: Element, ems: F64) -> List<Spot> {
  (moved, some(turned)) = label.get("transform").cut_text(") rotate(") else panic("it's level")
  (x, some(y)) = moved.trim_prefix("translate(").cut(' ') else panic("{moved} has no y")
  if label.get("text-anchor") != "end" { panic("the label doesn't end at its tick") }

  (angle, size) = (number(turned.trim_suffix(")")).to_radians(), label.number("font-size"))
  (length, baseline) = (F64(label.text.char_count()) * ems * size, label.number("dy"))
  var corners = List<Spot>()
  for along in [-length, 0.0] {
    for down in [baseline - size, baseline + size / 4] {
      corners.push(Spot {
        x: number(x) + along * angle.cos() - down * angle.sin(),
        y: number(y) + along * angle.sin() + down * angle.cos(),
      })
    }
  }

  corners
}

pub fn Chart.page(self) -> Area {
  Area { left: 0, right: @svg.number("width"), top: 0, bottom: @svg.number("height") }
}

// Returns the lines of text above the legend, from the top down.
pub fn Chart.heading(self) -> List<Element> {
  @svg.all("text").filter(text => text.number("y") < @frame.top).sorted_by(text => text.number("y"))
}

// Returns the line under the title and the summary, if there is one.
pub fn Chart.caution(self) -> Text? { @heading().get(2)?.text }

// No lowercase letter but m and w is over 0.75 em, even in a wide font such as DejaVu Sans Bold.
fn widest_ems(char: Char) -> F64 {
  if char is 'a'..='l' | 'n'..='v' | 'x'..='z' | ' ' { 0.75 } else { 1.1 }
}

// Returns the most room that a level line of text takes.
pub fn text_area(text: Element) -> Area {
  (x, y, size) = (text.number("x"), text.number("y"), text.number("font-size"))
  Area {
    left: x,
    right: x + text.text.char_list().map(widest_ems).sum() * size,
    top: y - size,
    bottom: y + size / 4,
  }
}

// No key's symbol or words reach more than 8 pixels above its middle.
pub fn Chart.legend_top(self) -> F64 {
  first_key = only(@svg.with_value("id", "legend")).children[0]
  number(first_key.get("transform").trim_suffix(")").cut(' ').1 else "") - 8
}

pub data Rank { number: Int, area: Area }

// Returns the numbers by the tabs, each with its room in a wide font such as DejaVu Sans.
pub fn Chart.ranks(self) -> List<Rank> {
  only(@svg.with_value("id", "ranks")).children.map(text => {
    if text.get("text-anchor") != "middle" { panic("{text.text} isn't centered") }

    (x, half) = (text.number("x"), F64(text.text.size) * 0.636 * text.number("font-size") / 2)
    Rank {
      number: text.text.to_int() else panic("{text.text} isn't a rank"),
      area: Area { ..text_area(text), left: x - half, right: x + half },
    }
  })
}

pub fn Chart.marker_labels(self) -> List<Element> {
  @svg.with_value("class", "marker").flat_map(group => group.all("text"))
}

pub fn Chart.ticks(self) -> List<Tick> {
  @svg.with_value("class", "marker").map(group => {
    tick = only(group.all("g"))
    if not only(tick.all("path")).get("d").starts_with("M0,") { panic("a tick is off center") }
    Tick {
      title: only(group.all("title")).text,
      x: moved_right_by(tick),
      is_hollow: not tick.all("circle").is_empty(),
      label: group.all("text").first().map(text => (moved_right_by(text), text.text)),
    }
  })
}
