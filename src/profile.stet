// Puts the three surveys on one chainage, and works out everything that the picture shows.
part proofs/profile

import ./alignment { Alignment, Unalignable, are_shared_markers, only_shared_markers_place }
import ./doubt { Doubts }
import ./hatching
import ./pair { Pair, are_in_one_section, is_rising, pair_up }
import ./rules
import ./shortfall { Shortfall }
import ./survey { Markers, Survey }
import ./trace { Trace }
import ./units { Millimeters, Stretch }
import ./walk { Walk, walked }

pub data Surveys { native: Survey, on: Survey, off: Survey }
pub type Kind = native | on | off

// A marker post, at its chainage after alignment.
pub data Post { name: Text, at: Millimeters, found_in: List<Kind> }

pub data Profile {
  native: Trace,
  on: Trace,
  off: Trace,
  posts: List<Post>,  // in order of chainage
  extent: Stretch,    // from the first reading or post of any survey to the last
  shortfalls: List<Shortfall>,
  unknown: List<Stretch>,
  doubts: Doubts,
}

// How the native and on surveys move onto the off survey's chainage, and where that puts the posts.
pub data Alignments {
  native: Alignment,
  on: Alignment,
  posts: List<Post>,
  current: ProofOnly<Markers>,  // this year's markers, which the native survey is aligned to
}

pub data Misaligned {
  survey: Kind,
  reason: Unalignable,
  estimated: List<Text>,  // the reason's markers that the off survey lacks
}

// Whether the native survey and this year's both have the post.
pub fn Post.is_shared(self) -> Bool { @found_in.has(:native) and @found_in.size > 1 }

fn Surveys.with_marker(self, name: Str) -> List<Kind> {
  claim result == rules.surveys_with(name, self)

  Kind.all.filter(kind => match kind {
    :native => @native.markers.has(name)
    :on => @on.markers.has(name)
    :off => @off.markers.has(name)
  })
}

fn Surveys.posts(self, markers: Markers) -> List<Post> {
  claim every name, _ in markers {
    any post in result { post.name == name }
  }

  claim every post in result {
    markers.get(post.name) == post.at and post.found_in == rules.surveys_with(post.name, self)
  }

  claim rules.are_distinct_and_in_order(result)

  markers
    .map((name, at) => Post { name, at, found_in: @with_marker(name) })
    .sorted_by(post => post.at)
}

fn Surveys.align(self, kind: Kind, moving: Markers, fixed: Markers) -> Alignment {
  Alignment(moving, fixed) catch reason {
    estimated = reason.markers().filter(name => not @off.markers.has(name))
    fail Misaligned { survey: kind, reason, estimated }
  }
}

// Returns the markers of both surveys, on the fixed one's chainage.
fn merge(moving: Markers, alignment: Alignment, take fixed: Markers) -> Markers {
  proved require are_shared_markers(alignment.ties, moving, fixed)
  claim every name, at in old fixed { result.get(name) == at }
  claim rules.are_merged(result, moving, old fixed)

  for name, at in moving {
    invariant every known, to in fixed { rules.is_merged_at(known, to, moving, old fixed) }

    if not fixed.has(name) { fixed[name] = alignment.place(at) }
    proof only_shared_markers_place(alignment, moving, old fixed, at)
  }

  fixed
}

// The on survey is aligned first, so that the native one can use the markers of both others.
fn Alignments.new(surveys: Surveys) -> Alignments {
  claim if fails { rules.is_unalignable(surveys) }
  claim if succeeds { are_alignments_of(result, surveys) }
  claim if succeeds { rules.lists_every_marker(result.posts, surveys) }

  on = surveys.align(:on, surveys.on.markers, surveys.off.markers)
  current_markers = merge(surveys.on.markers, on, surveys.off.markers)
  spec current = current_markers
  native = surveys.align(:native, surveys.native.markers, current_markers)
  posts = surveys.posts(merge(surveys.native.markers, native, current_markers))
  Alignments { native, on, posts, current: proof_only(current) }
}

fn extent_of(native: Trace, on: Trace, off: Trace, posts: [Post]) -> Stretch {
  claim rules.is_extent(result, native, on, off, posts)

  chainages = posts.map(post => post.at)
    + native.points.map(point => point.at)
    + on.points.map(point => point.at)
    + off.points.map(point => point.at)
  (some(from), some(to)) = (chainages.min(), chainages.max()) else panic("a survey has readings")
  Stretch { from, to }
}

// Readings that are more than `max_step` apart have a gap between them. With `halfway`, each short
// stretch reaches halfway to the off readings beyond it.
pub fn Profile.new(surveys: Surveys, max_step: Millimeters, halfway: Bool = false) -> Profile {
  // There's a claim for each subject, and src/rules.stet spells it out.
  claim if fails { rules.is_unalignable(surveys) }
  claim if succeeds { rules.has_right_traces(result, surveys, max_step) }
  claim if succeeds { rules.has_right_posts(result, surveys) }
  claim if succeeds {
    rules.has_right_stretches(result, surveys, max_step, halfway)
  }

  claim if succeeds { rules.has_right_doubts(result, surveys, max_step) }

  // These two aren't rules. They let `halfway_keeps_each_stretch` compare two runs.
  claim if succeeds { are_traces_of(result, surveys, max_step) }
  claim if succeeds { are_shortfalls_of(result, halfway) }

  alignments = Alignments(surveys)
  native = Trace(surveys.native, max_step).aligned(alignments.native)
  on = Trace(surveys.on, max_step).aligned(alignments.on)
  off = Trace(surveys.off, max_step)
  extent = extent_of(native, on, off, alignments.posts)

  pairs = pair_up(off, native)
  shortfalls = shortfall.shortfalls(pairs, halfway)
  line = hatching.line_to_judge(extent, off, max_step)
  unknown = hatching.unknown_stretches(pairs, line)
  doubts = Doubts(surveys, alignments, on)

  spec used = alignments
  profile = Profile {
    native,
    on,
    off,
    posts: take alignments.posts,
    extent,
    shortfalls,
    unknown,
    doubts,
  }

  proof traces_follow_markers(profile, surveys, used)
  proof stretches_follow_walks(profile, surveys, pairs, line, max_step, halfway)
  profile
}

// There are just as many short stretches with `halfway`, and each keeps its worst reading.
pub proof fn halfway_keeps_each_stretch(surveys: Surveys, max_step: Millimeters) {
  claim if Profile(surveys, max_step, false) returns plain
      and Profile(surveys, max_step, true) returns extended {
    rules.are_extended(extended.shortfalls, plain.shortfalls)
      and extended.native == plain.native
      and extended.on == plain.on
      and extended.off == plain.off
  }

  if Profile(surveys, max_step, false) returns plain
      and pair_up(plain.off, plain.native) returns pairs {
    shortfall.halfway_only_extends(pairs)
  }
}

// The ties are the shared markers, and each post is where those put it.
pub spec fn are_alignments_of(alignments: Alignments, surveys: Surveys) -> Bool {
  are_shared_markers(alignments.on.ties, surveys.on.markers, surveys.off.markers)
    and rules.are_merged(alignments.current, surveys.on.markers, surveys.off.markers)
    and are_shared_markers(alignments.native.ties, surveys.native.markers, alignments.current)
    and every post in alignments.posts {
      rules.is_merged_at(post.name, post.at, surveys.native.markers, alignments.current)
    }
}
