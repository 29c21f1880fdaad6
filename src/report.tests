import ./samples { even_survey, survey_of }
import ./survey { Survey }

// Where each survey has one marker, if it has it. There are few spots, so that many coincide.
type Spot = Int where 0 <= it <= 3
type Sighting { native: Spot?, on: Spot?, off: Spot? }

fn sighted_by(sightings: [Sighting], spot: fn(Sighting) -> Spot?) -> Survey {
  var markers = List<(Text, Int)>()
  for i, sighting in sightings {
    if spot(sighting) is some(at) { markers.push(("M{i}", 1000 * at)) }
  }

  survey_of([(0, -600)], markers)
}

// Returns every reason that could truly be given for refusing to align the `kind` survey. Where the
// off survey lacks a marker, its place comes from the profile of this year's surveys alone.
fn true_reasons(kind: Kind, surveys: Surveys) -> List<Text> {
  var moving = copy surveys.on.markers, fixed = copy surveys.off.markers, other = "the off survey"
  if kind is :native {
    this_year = Profile(Surveys { ..surveys, native: surveys.off }, 1) catch _ {
      panic("the on survey is aligned first")
    }

    moving = surveys.native.markers
    fixed = Map.of(this_year.posts, post => (post.name, post.at))
    other = "this year's"
  }

  start = "can't align the {kind.name} survey with {other}:"
  shared = moving.keys().filter(name => fixed.has(name))
  if shared.is_empty() { return ["{start} they share no marker"] }

  var reasons = List<Text>()
  for a in shared {
    for b in shared {
      both = "{start} markers {a} and {b}"
      estimates = [a, b]
        .filter(name => not surveys.off.markers.has(name))
        .map(name => "; the place of {name} is estimated from the on survey")
        .join("")
      if moving[a] < moving[b] and fixed[a] > fixed[b] {
        reasons.push("{both} aren't in the same order in both{estimates}")
      }

      if moving[a] == moving[b] and fixed[a] != fixed[b] {
        reasons.push(
          "{both} are at one spot in the {kind.name} survey and apart in {other}{estimates}"
        )
      }
    }
  }

  reasons
}

test "a refusal gives a true reason, and says which places are estimates" (
  sightings: [Sighting; 3],
) {
  surveys = Surveys {
    native: sighted_by(sightings, sighting => sighting.native),
    on: sighted_by(sightings, sighting => sighting.on),
    off: sighted_by(sightings, sighting => sighting.off),
  }

  _ = Profile(surveys, 1) catch e {
    expect true_reasons(e.survey, surveys).has(describe_misaligned(e))
    return
  }
}

table Level | millivolts: Int {
  short     | -620
  protected | -750
  limit     | -3000
  beyond    | -3001
  logger    | -9999
}

type Levels = List<Level> where it.size > 0

test "just the off readings below -3000 mV are counted, in one last warning" (
  native: Levels,
  on: Levels,
  off: Levels,
) {
  surveys = Surveys {
    native: even_survey(1000, native.map(level => level.millivolts)),
    on: even_survey(1000, on.map(level => level.millivolts)),
    off: even_survey(1000, off.map(level => level.millivolts)),
  }

  lines = warnings(Profile(surveys, 1000), maybe_cut: Set())
  first = off.find_where(level => level is :beyond | :logger)
  expect lines.count(line => line.contains("are they real?")) == Int(first is not none)

  meters = first else return
  count = off.count(level => level is :beyond | :logger)
  expect lines.last()
    == "the off survey has {count} of {off.size} readings below -3000 mV, "
      + "the first at {meters} m: are they real?"
}
