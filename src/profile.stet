// Puts the three surveys on one chainage, and works out everything that the picture shows.
part proofs/profile

import ./alignment { Alignment, Unalignable }
import ./rules
import ./shortfall { Pair, Shortfall, Stretch }
import ./survey { Markers, Survey }
import ./trace { Trace }
import ./units { Millimeters }
import ./walk { Walk, walked }

pub data Surveys { native: Survey, on: Survey, off: Survey }
pub type Kind = native | on | off

// A marker post, at its chainage after alignment.
pub data Post { name: Text, at: Millimeters, found_in: List<Kind> }

pub data Profile {
  native: Trace,
  on: Trace,
  off: Trace,
  posts: List<Post>,  // in order of chainage
  shortfalls: List<Shortfall>,
  unknown: List<Stretch>,
}

pub data Misaligned { survey: Kind, reason: Unalignable }

// Whether the native survey and this year's both have the post.
pub fn Post.is_shared(self) -> Bool { @found_in.has(:native) and @found_in.size > 1 }

fn Surveys.with_marker(self, name: Str) -> List<Kind> {
  Kind.all.filter(kind => match kind {
    :native => @native.markers.has(name)
    :on => @on.markers.has(name)
    :off => @off.markers.has(name)
  })
}

fn align(kind: Kind, moving: Markers, fixed: Markers) -> Alignment {
  Alignment(moving, fixed) catch reason { fail Misaligned { survey: kind, reason } }
}

// Returns the markers of both surveys, on the fixed one's chainage.
fn merge(moving: Markers, alignment: Alignment, take fixed: Markers) -> Markers {
  claim every name, at in old fixed { result.get(name) == at }

  for name, at in moving {
    if not fixed.has(name) { fixed[name] = alignment.place(at) }
  }

  fixed
}

// Readings that are more than `max_step` apart have a gap between them.
pub fn Profile.new(surveys: Surveys, max_step: Millimeters) -> Profile {
  // A native reading that was taken at a post ends up where the off survey has that post.
  claim if succeeds {
    every name, from in surveys.native.markers {
      every i, reading in surveys.native.readings {
        if reading.at == from and surveys.off.markers.get(name) is some(to) {
          result.native.points[i].at == to
        }
      }
    }
  }

  // An off reading is shaded exactly when it's less than 100 mV below the aligned native trace.
  claim if succeeds {
    every reading in surveys.off.readings {
      if result.native.point_at(reading.at) returns point {
        (point is some(native) and native.potential - reading.potential < 100)
          == any found in result.shortfalls { found.stretch.from <= reading.at <= found.stretch.to }
      }
    }
  }

  claim if succeeds {
    every reading in surveys.off.readings {
      if result.native.point_at(reading.at) is none {
        any stretch in result.unknown { stretch.from <= reading.at <= stretch.to }
      }
    }
  }

  claim if succeeds {
    rules.is_right_shading(
      result.shortfalls,
      walked(surveys.native, result.native, max_step),
      walked(surveys.off, result.off, max_step),
    )
  }

  claim if succeeds {
    rules.is_right_hatching(
      result.unknown,
      walked(surveys.native, result.native, max_step),
      walked(surveys.off, result.off, max_step),
    )
  }

  on_alignment = align(:on, surveys.on.markers, surveys.off.markers)
  current_markers = merge(surveys.on.markers, on_alignment, surveys.off.markers)
  native_alignment = align(:native, surveys.native.markers, current_markers)
  posts = merge(surveys.native.markers, native_alignment, current_markers)
    .map((name, at) => Post { name, at, found_in: surveys.with_marker(name) })
    .sorted_by(post => post.at)

  native = Trace(surveys.native, max_step).aligned(native_alignment)
  on = Trace(surveys.on, max_step).aligned(on_alignment)
  off = Trace(surveys.off, max_step)
  pairs = shortfall.pair_up(off, native)
  shortfalls = shortfall.shortfalls(pairs)
  prove shortfall.is_rising(pairs)
  spec native_walk = walked(surveys.native, native, max_step)
  spec off_walk = walked(surveys.off, off, max_step)
  proof pairs_follow_walks(pairs, surveys, native, off, max_step)
  proof hatching_follows_walks(pairs, native_walk, off_walk)
  proof shading_follows_walks(pairs, native_walk, off_walk)
  prove every pair in pairs {
    (pair.native is some(point) and point.potential - pair.off.potential < 100)
      == any found in shortfalls { found.stretch.from <= pair.off.at <= found.stretch.to }
  }

  prove every i, reading in surveys.off.readings {
    pairs[i].off.at == reading.at
      and pairs[i].off.potential == reading.potential
      and pairs[i].native == native.point_at(reading.at)
  }

  Profile { native, on, off, posts, shortfalls, unknown: shortfall.unknown_stretches(pairs) }
}
