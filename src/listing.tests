import ./chart { Chart }
import ./picture
import ./profile { Surveys }
import ./samples { survey_of }
import ./survey { Reading, Survey }
import ./trace { Trace }

// What one survey found at one place. There are few levels and names, so that many of them tie.
type Stride = Int where 1 <= it <= 4
type Level = Int where -2 <= it <= 2
type Name = Int where 0 <= it <= 5
type Visit { stride: Stride, level: Level?, own_markers: [Name?; 2] }
type Place { native: Visit, on: Visit, off: Visit }
type Places = List<Place> where it.size <= 20

const max_step = 3

// Every survey begins and ends at a shared marker, and has those in between to itself.
fn crew_survey(crew: Str, start: Int, potential: Int, visits: [Visit]) -> Survey {
  var readings = List<(Int, Int)>(), markers: List<(Text, Int)> = [("start", start)], at = start
  for i, visit in visits {
    at += visit.stride
    if visit.level is some(level) { readings.push((at, potential + level)) }
    for name in visit.own_markers.filter_map(name => name) {
      markers.push(("{name} {crew} {i}", at))
    }
  }

  survey_of(readings + [(at + 1, potential)], markers + [("end", at + 1)])
}

fn surveys_along(places: [Place]) -> Surveys {
  Surveys {
    native: crew_survey("native", 70, -600, places.map(place => place.native)),
    on: crew_survey("on", 0, -900, places.map(place => place.on)),
    off: crew_survey("off", -9, -699, places.map(place => place.off)),
  }
}

// The model follows the list's rules in README.md and NOTES.md. It looks through every reading
// and marker, and calls none of the code that makes the list.
fn model_potential(trace: Trace, at: Int) -> Int? {
  if trace.points.first_where(point => point.at == at) is some(point) { return point.potential }

  before = try trace.points.last_where(point => point.at < at)
  after = try trace.points.first_where(point => point.at > at)
  if before.section != after.section { return none }

  weighted = before.potential * (after.at - at) + after.potential * (at - before.at)
  weighted.floor_div(after.at - before.at)
}

fn model_worst(stretch: Stretch, profile: Profile, off: Survey) -> Worst {
  inside = off.readings.filter(reading => stretch.from <= reading.at <= stretch.to).map(reading => {
    native = model_potential(profile.native, reading.at) else panic("a shaded reading has a shift")
    on = model_potential(profile.on, reading.at)
    Worst { at: reading.at, shift: native - reading.potential, native, off: reading.potential, on }
  })

  inside.first_where(reading => inside.all(other => reading.shift <= other.shift))
    else panic("a stretch has a reading")
}

fn model_location(spot: Int, off: Survey) -> Location {
  choices = off.markers.map((name, at) => ((spot - at).abs(), at, name.char_list(), name))
  (_, at, _, marker) = choices.min() else panic("there's a marker")
  Location { marker, offset: spot - at }
}

fn model_rows(profile: Profile, off: Survey) -> List<Row> {
  shaded =
    profile.shortfalls.map(found => (found.stretch, model_worst(found.stretch, profile, off)))
  var rows = shaded.map(((stretch, worst)) => {
    ahead = shaded.count(((other, other_worst)) => {
      longer_by = (other.to - other.from) - (stretch.to - stretch.from)
      if other_worst.shift != worst.shift { return other_worst.shift < worst.shift }
      if longer_by != 0 { longer_by > 0 } else { other.from < stretch.from }
    })

    Row { status: :short(ahead + 1, worst), stretch, location: model_location(worst.at, off) }
  })

  for stretch in profile.unknown {
    rows.push(Row { status: :unknown, stretch, location: model_location(stretch.from, off) })
  }

  rows.sorted_by(row => row.stretch.to).sorted_by(row => row.stretch.from)
}

test "the rows match a plain model" (places: Places) {
  surveys = surveys_along(places)
  profile = Profile(surveys, max_step, halfway: each(false, true))
  expect Listing(profile).rows == model_rows(profile, surveys.off)
}

test "the list has the picture's stretches, and its totals are their sums" (places: Places) {
  profile = Profile(surveys_along(places), max_step, halfway: each(false, true))
  (listing, chart) = (Listing(profile), Chart(picture.draw(profile, 1100)))
  var titles = List<Text>(), short = 0, unknown = 0
  for row in listing.rows {
    place = report.describe_stretch(row.stretch)
    match row.status {
      :short(_, worst) => {
        titles.push("Short {place}, least shift {worst.shift} mV")
        short += row.stretch.to - row.stretch.from
      }
      :unknown => {
        titles.push("Shift unknown {place}")
        unknown += row.stretch.to - row.stretch.from
      }
    }
  }

  bands = chart.bands("shortfall") + chart.bands("unknown")
  expect titles.sorted() == bands.map(band => band.title).sorted()
  expect (listing.total_short, listing.total_unknown) == (short, unknown)
  expect short + unknown <= listing.whole_line.to - listing.whole_line.from
  expect listing.caution == chart.caution()
}

// Goes a millimeter at a time, as long as that's no further than halfway and isn't hatched.
fn model_halfway(end: Int, neighbor: Reading?, hatched: [Stretch]) -> Int {
  next = neighbor?.at else return end
  var at = end
  loop {
    ahead = at + (next - end).sign()
    if (ahead - end).abs() > (next - ahead).abs() { return at }
    if hatched.any(unknown => unknown.from <= min(at, ahead) and max(at, ahead) <= unknown.to) {
      return at
    }

    at = ahead
  }
}

test "halfway ends match a plain model, and nothing else in the profile changes" (places: Places) {
  (surveys, gap) = (surveys_along(places), each(max_step, 9))
  var expected = Profile(surveys, gap)
  for edit found in expected.shortfalls {
    (from, to) = (found.stretch.from, found.stretch.to)
    before = surveys.off.readings.last_where(reading => reading.at < from)
    after = surveys.off.readings.first_where(reading => reading.at > to)
    found.stretch.from = model_halfway(from, before, expected.unknown)
    found.stretch.to = model_halfway(to, after, expected.unknown)
  }

  expect Profile(surveys, gap, halfway: true) == expected
}

fn places_to_dig(profile: Profile) -> List<(Worst, Location)> {
  Listing(profile).rows.filter_map(row => {
    :short(_, worst) = row.status else return none
    (worst, row.location)
  })
}

test "halfway ends change no place to dig, and no warning" (places: Places) {
  (surveys, gap) = (surveys_along(places), each(max_step, 9))
  (plain, halfway) = (Profile(surveys, gap), Profile(surveys, gap, halfway: true))
  expect places_to_dig(halfway) == places_to_dig(plain)
  expect report.warnings(halfway, Set()) == report.warnings(plain, Set())
}
