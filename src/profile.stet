// Puts the three surveys on one chainage, and works out everything that the picture shows.
part proofs/profile

import ./alignment { Alignment, Unalignable, are_shared_markers, only_shared_markers_place }
import ./doubt { Doubts }
import ./hatching
import ./pair { Pair, are_in_one_section, is_rising, pair_up }
import ./rules
import ./shortfall { Shortfall }
import ./survey { Markers, Survey }
import ./trace { Trace }
import ./units { Millimeters, Stretch }
import ./walk { Walk, walked }

pub data Surveys { native: Survey, on: Survey, off: Survey }
pub type Kind = native | on | off

// A marker post, at its chainage after alignment.
pub data Post { name: Text, at: Millimeters, found_in: List<Kind> }

pub data Profile {
  native: Trace,
  on: Trace,
  off: Trace,
  posts: List<Post>,  // in order of chainage
  extent: Stretch,    // from the first reading or post of any survey to the last
  shortfalls: List<Shortfall>,
  unknown: List<Stretch>,
  doubts: Doubts,
}

pub data Misaligned {
  survey: Kind,
  reason: Unalignable,
  estimated: List<Text>,  // the reason's markers that the off survey lacks
}

// Whether the native survey and this year's both have the post.
pub fn Post.is_shared(self) -> Bool { @found_in.has(:native) and @found_in.size > 1 }

fn Surveys.with_marker(self, name: Str) -> List<Kind> {
  claim result == rules.surveys_with(name, self)

  Kind.all.filter(kind => match kind {
    :native => @native.markers.has(name)
    :on => @on.markers.has(name)
    :off => @off.markers.has(name)
  })
}

fn Surveys.posts(self, markers: Markers) -> List<Post> {
  claim every name, _ in markers {
    any post in result { post.name == name }
  }

  claim every post in result {
    markers.get(post.name) == post.at and post.found_in == rules.surveys_with(post.name, self)
  }

  claim rules.are_distinct_and_in_order(result)

  markers
    .map((name, at) => Post { name, at, found_in: @with_marker(name) })
    .sorted_by(post => post.at)
}

fn Surveys.align(self, kind: Kind, moving: Markers, fixed: Markers) -> Alignment {
  Alignment(moving, fixed) catch reason {
    estimated = reason.markers().filter(name => not @off.markers.has(name))
    fail Misaligned { survey: kind, reason, estimated }
  }
}

// Returns the markers of both surveys, on the fixed one's chainage.
fn merge(moving: Markers, alignment: Alignment, take fixed: Markers) -> Markers {
  proved require are_shared_markers(alignment.ties, moving, fixed)
  claim every name, at in old fixed { result.get(name) == at }
  claim rules.are_merged(result, moving, old fixed)

  for name, at in moving {
    invariant every known, to in fixed { rules.is_merged_at(known, to, moving, old fixed) }

    if not fixed.has(name) { fixed[name] = alignment.place(at) }
    proof only_shared_markers_place(alignment, moving, old fixed, at)
  }

  fixed
}

fn extent_of(native: Trace, on: Trace, off: Trace, posts: [Post]) -> Stretch {
  claim rules.is_extent(result, native, on, off, posts)

  chainages = posts.map(post => post.at)
    + native.points.map(point => point.at)
    + on.points.map(point => point.at)
    + off.points.map(point => point.at)
  (some(from), some(to)) = (chainages.min(), chainages.max()) else panic("a survey has readings")
  Stretch { from, to }
}

// Readings that are more than `max_step` apart have a gap between them. With `halfway`, each short
// stretch reaches halfway to the off readings beyond it.
pub fn Profile.new(surveys: Surveys, max_step: Millimeters, halfway: Bool = false) -> Profile {
  // src/rules.stet spells out the terms of these claims.
  claim if fails { rules.is_unalignable(surveys) }
  claim if succeeds { rules.is_aligned(result, surveys) }
  claim if succeeds { rules.lists_every_marker(result.posts, surveys) }

  claim if succeeds {
    every post in result.posts {
      post.is_shared()
        == (surveys.native.markers.has(post.name)
          and (surveys.on.markers.has(post.name) or surveys.off.markers.has(post.name)))
    }
  }

  // Each trace keeps its survey's potentials, and is broken at that survey's gaps.
  claim if succeeds {
    walked(surveys.native, result.native, max_step).is_traced()
      and walked(surveys.on, result.on, max_step).is_traced()
      and walked(surveys.off, result.off, max_step).is_traced()
  }

  // Shared markers land exactly, and chainage never runs backward past any marker.
  claim if succeeds {
    rules.passes_no_post(result.native, surveys.native, result.posts)
      and rules.passes_no_post(result.on, surveys.on, result.posts)
      and rules.passes_no_post(result.off, surveys.off, result.posts)
  }

  // An off reading is shaded exactly when its shift is under 100 mV. Shaded stretches are maximal,
  // never overlap and never cross a gap, by the distances as walked.
  claim if succeeds {
    rules.is_right_shading(
      result.shortfalls,
      walked(surveys.native, result.native, max_step),
      walked(surveys.off, result.off, max_step),
      halfway,
    )
  }

  claim if succeeds {
    rules.is_extent(result.extent, result.native, result.on, result.off, result.posts)
  }

  // All the pipe whose shift is unknown is hatched, and no other.
  claim if succeeds {
    rules.is_right_hatching(
      result.unknown,
      result.extent,
      walked(surveys.native, result.native, max_step),
      walked(surveys.off, result.off, max_step),
    )
  }

  // No meter is counted both as short and as unknown.
  claim if succeeds { rules.shade_no_hatching(result.shortfalls, result.unknown) }

  // Each kind of doubt is found exactly when its rule is met.
  claim if succeeds { rules.are_missing_signs(result.doubts.signs, surveys) }
  claim if succeeds {
    rules.is_on_against_off(
      result.doubts.on_against_off,
      walked(surveys.on, result.on, max_step),
      surveys.off,
    )
  }

  claim if succeeds { rules.are_all_distorted_spans(result.doubts.spans, surveys) }
  claim if succeeds {
    rules.are_impossible_readings(result.doubts.impossible, surveys.off)
  }

  // `halfway` has no say in the traces, which lets `halfway_keeps_each_stretch` compare two runs.
  claim if succeeds { are_traces_of(result, surveys, max_step) }
  claim if succeeds {
    pairs = pair_up(result.off, result.native)
    pair_up(result.off, result.native) returns _
      and is_rising(pairs)
      and shortfall.shortfalls(pairs, halfway) returns _
      and result.shortfalls == shortfall.shortfalls(pairs, halfway)
  }

  on_alignment = surveys.align(:on, surveys.on.markers, surveys.off.markers)
  current_markers = merge(surveys.on.markers, on_alignment, surveys.off.markers)
  spec current = current_markers
  native_alignment = surveys.align(:native, surveys.native.markers, current_markers)
  posts = surveys.posts(merge(surveys.native.markers, native_alignment, current_markers))
  prove rules.lists_every_marker(posts, surveys)  // This is quick here, and slow at the end.

  native = Trace(surveys.native, max_step).aligned(native_alignment)
  on = Trace(surveys.on, max_step).aligned(on_alignment)
  off = Trace(surveys.off, max_step)
  prove rules.is_moved(native, surveys.native, current) by {
    moves_by_shared_markers(native, surveys.native, native_alignment, current)
  }

  proof moving_passes_no_post(native, surveys.native, posts, native_alignment, current)
  proof moving_passes_no_post(on, surveys.on, posts, on_alignment, surveys.off.markers)
  prove rules.passes_no_post(off, surveys.off, posts)
  pairs = pair_up(off, native)
  shortfalls = shortfall.shortfalls(pairs, halfway)
  prove is_rising(pairs)
  spec native_walk = walked(surveys.native, native, max_step)
  spec off_walk = walked(surveys.off, off, max_step)
  proof pairs_follow_walks(pairs, surveys, native, off, max_step)
  proof shading_follows_walks(pairs, native_walk, off_walk, halfway)
  extent = extent_of(native, on, off, posts)
  line = hatching.line_to_judge(extent, off, max_step)
  proof hatching_follows_walks(pairs, line, extent, native_walk, off_walk)
  unknown = hatching.unknown_stretches(pairs, line)
  doubts = Doubts {
    signs: doubt.missing_signs(:native, surveys.native)
      + doubt.missing_signs(:on, surveys.on)
      + doubt.missing_signs(:off, surveys.off),
    on_against_off: doubt.on_against_off(on, surveys.off),
    spans: doubt.distorted_spans(:native, native_alignment)
      + doubt.distorted_spans(:on, on_alignment),
    impossible: doubt.impossible_readings(surveys.off),
  }

  proof doubt.finds_missing_signs(surveys)
  proof doubt.finds_on_against_off(surveys.on, on, surveys.off, max_step)
  proof doubt.finds_all_distorted_spans(surveys, current, native_alignment, on_alignment)
  Profile { native, on, off, posts, extent, shortfalls, unknown, doubts }
}

// There are just as many short stretches with `halfway`, and each keeps its worst reading.
pub proof fn halfway_keeps_each_stretch(surveys: Surveys, max_step: Millimeters) {
  claim if Profile(surveys, max_step, false) returns plain
      and Profile(surveys, max_step, true) returns extended {
    rules.are_extended(extended.shortfalls, plain.shortfalls)
      and extended.native == plain.native
      and extended.on == plain.on
      and extended.off == plain.off
  }

  if Profile(surveys, max_step, false) returns plain
      and pair_up(plain.off, plain.native) returns pairs {
    shortfall.halfway_only_extends(pairs)
  }
}
