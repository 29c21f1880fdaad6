// What `Profile.new` claims of the profile. These speak only of the surveys as they were walked
// and of what's drawn, and never use the code that they judge to work out the right answer.
import ./alignment { Tie, are_neighbors, cannot_align, is_placed }
import ./doubt { Impossible, MissingSigns, Span, Tally }
import ./profile { Kind, Post, Profile, Surveys }
import ./shortfall { Shortfall }
import ./survey { Markers, Reading, Survey }
import ./trace { Trace }
import ./units { Stretch }
import ./walk { Walk, walked }

// Each trace is aligned, keeps its survey's potentials, and is broken at that survey's gaps. Shared
// markers land exactly, and chainage never runs backward past any marker.
pub spec fn has_right_traces(profile: Profile, surveys: Surveys, max_step: Int) -> Bool {
  is_aligned(profile, surveys)
    and walked(surveys.native, profile.native, max_step).is_traced()
    and walked(surveys.on, profile.on, max_step).is_traced()
    and walked(surveys.off, profile.off, max_step).is_traced()
    and passes_no_post(profile.native, surveys.native, profile.posts)
    and passes_no_post(profile.on, surveys.on, profile.posts)
    and passes_no_post(profile.off, surveys.off, profile.posts)
}

// Every marker has its post, which is shared exactly when native and this year's surveys have it.
pub spec fn has_right_posts(profile: Profile, surveys: Surveys) -> Bool {
  lists_every_marker(profile.posts, surveys) and every post in profile.posts {
    post.is_shared()
      == (surveys.native.markers.has(post.name)
        and (surveys.on.markers.has(post.name) or surveys.off.markers.has(post.name)))
  }
}

// Just the short readings are shaded, just the unknown pipe is hatched, and no meter is both.
pub spec fn has_right_stretches(
  profile: Profile,
  surveys: Surveys,
  max_step: Int,
  halfway: Bool,
) -> Bool {
  native = walked(surveys.native, profile.native, max_step)
  off = walked(surveys.off, profile.off, max_step)
  is_extent(profile.extent, profile.native, profile.on, profile.off, profile.posts)
    and is_right_shading(profile.shortfalls, native, off, halfway)
    and is_right_hatching(profile.unknown, profile.extent, native, off)
    and shade_no_hatching(profile.shortfalls, profile.unknown)
}

// Each kind of doubt is found exactly when its rule is met.
pub spec fn has_right_doubts(profile: Profile, surveys: Surveys, max_step: Int) -> Bool {
  on = walked(surveys.on, profile.on, max_step)
  are_missing_signs(profile.doubts.signs, surveys)
    and is_on_against_off(profile.doubts.on_against_off, on, surveys.off)
    and are_all_distorted_spans(profile.doubts.spans, surveys)
    and are_impossible_readings(profile.doubts.impossible, surveys.off)
}

// The on survey is aligned to the off one, and the native survey to the markers of both.
pub spec fn is_aligned(profile: Profile, surveys: Surveys) -> Bool {
  is_unmoved(profile.off, surveys.off)
    and is_moved(profile.on, surveys.on, surveys.off.markers)
    and any current: Markers {
      are_merged(current, surveys.on.markers, surveys.off.markers)
        and is_moved(profile.native, surveys.native, current)
        and every post in profile.posts {
          is_merged_at(post.name, post.at, surveys.native.markers, current)
        }
    }
}

pub spec fn is_unalignable(surveys: Surveys) -> Bool {
  cannot_align(surveys.on.markers, surveys.off.markers) or any current: Markers {
    are_merged(current, surveys.on.markers, surveys.off.markers)
      and cannot_align(surveys.native.markers, current)
  }
}

pub spec fn is_unmoved(trace: Trace, survey: Survey) -> Bool {
  trace.points.size == survey.readings.size
    and every i, reading in survey.readings { trace.points[i].at == reading.at }
}

pub spec fn is_moved(trace: Trace, survey: Survey, fixed: Markers) -> Bool {
  trace.points.size == survey.readings.size and every i, reading in survey.readings {
    is_placed(reading.at, trace.points[i].at, survey.markers, fixed)
  }
}

pub spec fn are_merged(merged: Markers, moving: Markers, fixed: Markers) -> Bool {
  (every name, _ in moving { merged.has(name) })
    and (every name, _ in fixed { merged.has(name) })
    and every name, at in merged { is_merged_at(name, at, moving, fixed) }
}

// A marker is where the fixed survey has it, or else moves as a reading at that spot would.
pub spec fn is_merged_at(name: Text, at: Int, moving: Markers, fixed: Markers) -> Bool {
  match fixed.get(name) {
    some(to) => at == to
    none => moving.get(name) is some(from) and is_placed(from, at, moving, fixed)
  }
}

// Each marker of each survey has one post, which says just which surveys have it.
pub spec fn lists_every_marker(posts: [Post], surveys: Surveys) -> Bool {
  (every name, _ in surveys.native.markers {
    any post in posts { post.name == name }
  })
    and (every name, _ in surveys.on.markers {
      any post in posts { post.name == name }
    })
    and (every name, _ in surveys.off.markers {
      any post in posts { post.name == name }
    })
    and (every post in posts {
      post.found_in.size > 0 and post.found_in == surveys_with(post.name, surveys)
    })
    and are_distinct_and_in_order(posts)
}

pub spec fn surveys_with(name: Str, surveys: Surveys) -> [Kind] {
  (if surveys.native.markers.has(name) { [Kind.native] } else { [] })
    + (if surveys.on.markers.has(name) { [Kind.on] } else { [] })
    + (if surveys.off.markers.has(name) { [Kind.off] } else { [] })
}

pub spec fn are_distinct_and_in_order(posts: [Post]) -> Bool {
  every j in 0..posts.size {
    every i in 0..j {
      posts[i].name != posts[j].name and posts[i].at <= posts[j].at
    }
  }
}

// Whatever a survey had at a post is drawn at its tick, and nothing is drawn on the wrong side.
pub spec fn passes_no_post(trace: Trace, survey: Survey, posts: [Post]) -> Bool {
  trace.points.size == survey.readings.size and every post in posts {
    if survey.markers.get(post.name) is some(from) {
      (every i, reading in survey.readings {
        (if reading.at <= from { trace.points[i].at <= post.at })
          and (if from <= reading.at { post.at <= trace.points[i].at })
      })
        and every other in posts {
          if survey.markers.get(other.name) is some(other_from) and from <= other_from {
            post.at <= other.at
          }
        }
    }
  }
}

pub spec fn is_right_shading(shaded: [Shortfall], native: Walk, off: Walk, halfway: Bool) -> Bool {
  shade_short_readings(shaded, native, off)
    and are_maximal(shaded, native, off)
    and are_apart(shaded)
    and every found in shaded {
      has_right_ends(found.stretch, native, off, halfway)
        and avoids_gaps(found.stretch, native)
        and avoids_gaps(found.stretch, off)
        and gives_worst_shift(found, native, off)
    }
}

// There are just as many stretches. Each takes in its plain one, and has the same worst reading.
pub spec fn are_extended(extended: [Shortfall], plain: [Shortfall]) -> Bool {
  extended.size == plain.size and every i, found in extended {
    found.stretch.from <= plain[i].stretch.from
      and plain[i].stretch.to <= found.stretch.to
      and found.least_shift == plain[i].least_shift
      and found.worst == plain[i].worst
  }
}

// The reading's shift is known, and is under this many millivolts.
pub spec fn shifts_under(reading: Reading, millivolts: Int, native: Walk) -> Bool {
  native.is_under(reading.at, reading.potential + millivolts)
}

// Either survey has a gap between two neighboring off readings.
pub spec fn have_gap_before(i: Int, native: Walk, off: Walk) -> Bool {
  0 < i < off.size()
    and (off.has_gap_before(i) or native.enters_gap(off.readings[i - 1].at, off.readings[i].at))
}

// Two neighboring off readings both have a native potential, and no gap is between them.
pub spec fn is_known_step(i: Int, native: Walk, off: Walk) -> Bool {
  0 < i < off.size()
    and native.covers(off.readings[i - 1].at)
    and native.covers(off.readings[i].at)
    and not have_gap_before(i, native, off)
}

// Each end is at the stretch's outermost reading. With `halfway`, if the step beyond that is known,
// it's in the middle of the step, or half a millimeter nearer to the stretch.
pub spec fn has_right_ends(stretch: Stretch, native: Walk, off: Walk, halfway: Bool) -> Bool {
  (any i, first in off.readings {
    stretch.from <= first.at <= stretch.to
      and if halfway and is_known_step(i, native, off) {
        0 <= 2 * stretch.from - off.readings[i - 1].at - first.at <= 1
      } else {
        stretch.from == first.at
      }
  })
    and any i, last in off.readings {
      stretch.from <= last.at <= stretch.to
        and if halfway and is_known_step(i + 1, native, off) {
          0 <= last.at + off.readings[i + 1].at - 2 * stretch.to <= 1
        } else {
          stretch.to == last.at
        }
    }
}

// A reading is inside a shaded stretch exactly when its shift is under 100 mV.
pub spec fn shade_short_readings(shaded: [Shortfall], native: Walk, off: Walk) -> Bool {
  every reading in off.readings {
    shifts_under(reading, 100, native)
      == any found in shaded { found.stretch.from <= reading.at <= found.stretch.to }
  }
}

// Two neighbors share a stretch exactly when both are short and no gap is between them.
pub spec fn are_maximal(shaded: [Shortfall], native: Walk, off: Walk) -> Bool {
  every i in 1..off.readings.size {
    (shifts_under(off.readings[i - 1], 100, native)
        and shifts_under(off.readings[i], 100, native)
        and not have_gap_before(i, native, off))
      == any found in shaded {
        found.stretch.from <= off.readings[i - 1].at and off.readings[i].at <= found.stretch.to
      }
  }
}

pub spec fn are_apart(shaded: [Shortfall]) -> Bool {
  every j in 0..shaded.size {
    every i in 0..j { shaded[i].stretch.to < shaded[j].stretch.from }
  }
}

// No part of the stretch is in a gap of this survey.
pub spec fn avoids_gaps(stretch: Stretch, walk: Walk) -> Bool {
  every i in 1..walk.size() {
    if walk.has_gap_before(i) {
      stretch.to <= walk.points[i - 1].at or walk.points[i].at <= stretch.from
    }
  }
}

// The least shift is rounded down, and the worst reading is the stretch's first that has it.
pub spec fn gives_worst_shift(found: Shortfall, native: Walk, off: Walk) -> Bool {
  (any reading in off.readings {
    found.stretch.from <= reading.at <= found.stretch.to
      and shifts_under(reading, found.least_shift + 1, native)
      and reading == found.worst
  })
    and every reading in off.readings {
      if found.stretch.from <= reading.at <= found.stretch.to {
        not shifts_under(reading, found.least_shift, native)
          and if reading.at < found.worst.at {
            not shifts_under(reading, found.least_shift + 1, native)
          }
      }
    }
}

// The stretch takes in every reading and post, and no more.
pub spec fn is_extent(
  extent: Stretch,
  native: Trace,
  on: Trace,
  off: Trace,
  posts: [Post],
) -> Bool {
  opaque
  is_drawn_at(extent.from, native, on, off, posts)
    and is_drawn_at(extent.to, native, on, off, posts)
    and every at: Int {
      if is_drawn_at(at, native, on, off, posts) { extent.from <= at <= extent.to }
    }
}

spec fn is_drawn_at(at: Int, native: Trace, on: Trace, off: Trace, posts: [Post]) -> Bool {
  (any point in native.points { point.at == at })
    or (any point in on.points { point.at == at })
    or (any point in off.points { point.at == at })
    or (any post in posts { post.at == at })
}

pub spec fn is_right_hatching(
  hatched: [Stretch],
  extent: Stretch,
  native: Walk,
  off: Walk,
) -> Bool {
  hatch_unknown_steps(hatched, native, off)
    and leave_no_unknown_bare(hatched, native, off)
    and leave_no_end_bare(hatched, extent, off)
    and (every stretch in hatched {
      ends_at_readings_or_missed_ends(stretch, extent, off)
        and spares_known_readings(stretch, native, off)
    })
    and every j in 0..hatched.size {
      every i in 0..j { hatched[i].to <= hatched[j].from }
    }
}

// The pipe between two neighbors is hatched exactly when either has no native potential, or a gap
// is between them.
pub spec fn hatch_unknown_steps(hatched: [Stretch], native: Walk, off: Walk) -> Bool {
  every i in 1..off.readings.size {
    (not native.covers(off.readings[i - 1].at)
        or not native.covers(off.readings[i].at)
        or have_gap_before(i, native, off))
      == any stretch in hatched {
        stretch.from <= off.readings[i - 1].at and off.readings[i].at <= stretch.to
      }
  }
}

// Between the off survey's ends, no spot that either survey missed can pass for protected pipe.
pub spec fn leave_no_unknown_bare(hatched: [Stretch], native: Walk, off: Walk) -> Bool {
  every at: Int {
    if off.spans(at) and not (native.covers(at) and off.covers(at)) {
      any stretch in hatched { stretch.from <= at <= stretch.to }
    }
  }
}

// Nor can an end of the line that the off survey missed by more than the longest step.
pub spec fn leave_no_end_bare(hatched: [Stretch], extent: Stretch, off: Walk) -> Bool {
  (if off.starts_well_after(extent.from) {
    any stretch in hatched {
      stretch.from <= extent.from and off.points[0].at <= stretch.to
    }
  })
    and if off.stops_well_before(extent.to) {
      any stretch in hatched {
        stretch.from <= off.points[off.size() - 1].at and extent.to <= stretch.to
      }
    }
}

pub spec fn ends_at_readings_or_missed_ends(stretch: Stretch, extent: Stretch, off: Walk) -> Bool {
  stretch.from <= stretch.to
    and ((any reading in off.readings { reading.at == stretch.from })
      or (stretch.from == extent.from and off.starts_well_after(extent.from)))
    and ((any reading in off.readings { reading.at == stretch.to })
      or (stretch.to == extent.to and off.stops_well_before(extent.to)))
}

// A reading whose shift is known can only be one end of a longer stretch.
pub spec fn spares_known_readings(stretch: Stretch, native: Walk, off: Walk) -> Bool {
  every reading in off.readings {
    if native.covers(reading.at) and stretch.from <= reading.at <= stretch.to {
      (reading.at == stretch.from) != (reading.at == stretch.to)
    }
  }
}

// A shaded stretch and a hatched one share an end at most.
pub spec fn shade_no_hatching(shaded: [Shortfall], hatched: [Stretch]) -> Bool {
  every found in shaded {
    every stretch in hatched {
      found.stretch.to <= stretch.from or stretch.to <= found.stretch.from
    }
  }
}

// Just the surveys with more than half of their readings above 0 mV are listed, in this order.
pub spec fn are_missing_signs(signs: [MissingSigns], surveys: Surveys) -> Bool {
  opaque
  signs.map(found => found.survey)
      == (if is_mostly_positive(surveys.native) { [Kind.native] } else { [] })
        + (if is_mostly_positive(surveys.on) { [Kind.on] } else { [] })
        + (if is_mostly_positive(surveys.off) { [Kind.off] } else { [] })
    and every found in signs {
      readings = match found.survey {
        :native => surveys.native.readings
        :on => surveys.on.readings
        :off => surveys.off.readings
      }

      found.positive.count == readings.count(reading => reading.potential > 0)
        and found.positive.total == readings.size
    }
}

spec fn is_mostly_positive(survey: Survey) -> Bool {
  2 * survey.readings.count(reading => reading.potential > 0) > survey.readings.size
}

// Of the off readings where the on survey has a potential, more than half are at least as negative.
pub spec fn is_on_against_off(found: Tally?, on: Walk, off: Survey) -> Bool {
  opaque
  total = off.readings.count(reading => on.covers(reading.at))
  count = off.readings.count(reading => {
    on.covers(reading.at) and not on.is_under(reading.at, reading.potential)
  })

  match found {
    some(tally) => 2 * count > total and tally.count == count and tally.total == total
    none => 2 * count <= total
  }
}

// The native survey's spans come first, and are measured against the markers of on and off.
pub spec fn are_all_distorted_spans(spans: [Span], surveys: Surveys) -> Bool {
  opaque
  any current: Markers {
    are_merged(current, surveys.on.markers, surveys.off.markers) and any split in 0..=spans.size {
      are_distorted_spans(spans[..split], :native, surveys.native.markers, current)
        and are_distorted_spans(spans[split..], :on, surveys.on.markers, surveys.off.markers)
    }
  }
}

// Each distorted span of this survey is listed once, in order of chainage, and no other.
pub spec fn are_distorted_spans(
  spans: [Span],
  kind: Kind,
  moving: Markers,
  fixed: Markers,
) -> Bool {
  opaque
  (every span in spans {
    span.survey == kind
      and is_shared_marker(span.start, moving, fixed)
      and is_shared_marker(span.end, moving, fixed)
      and span.start.from < span.end.from
      and are_neighbors(span.start.from, span.end.from, moving, fixed)
      and changes_too_much(span.end.from - span.start.from, span.end.to - span.start.to)
  })
    and (every a, a_from in moving {
      every b, b_from in moving {
        if fixed.get(a) is some(a_to)
            and fixed.get(b) is some(b_to)
            and a_from < b_from
            and are_neighbors(a_from, b_from, moving, fixed)
            and changes_too_much(b_from - a_from, b_to - a_to) {
          any span in spans { span.start.from == a_from and span.end.from == b_from }
        }
      }
    })
    and every j in 0..spans.size {
      every i in 0..j { spans[i].end.from <= spans[j].start.from }
    }
}

spec fn is_shared_marker(tie: Tie, moving: Markers, fixed: Markers) -> Bool {
  moving.get(tie.marker) == tie.from and fixed.get(tie.marker) == tie.to
}

// By more than 10 m, and also by more than a tenth of the aligned distance.
pub spec fn changes_too_much(walked: Int, aligned: Int) -> Bool {
  change = max(walked, aligned) - min(walked, aligned)
  change > 10 * 1000 and 10 * change > aligned
}

// Every off reading below -3000 mV is counted, and the first is the lowest in chainage.
pub spec fn are_impossible_readings(impossible: Impossible?, off: Survey) -> Bool {
  opaque
  match impossible {
    some(found) => found.readings.count == off.readings.count(reading => reading.potential < -3000)
      and found.readings.total == off.readings.size
      and (any reading in off.readings { reading.potential < -3000 and reading.at == found.first })
      and every reading in off.readings { reading.potential >= -3000 or found.first <= reading.at }
    none => every reading in off.readings { reading.potential >= -3000 }
  }
}
