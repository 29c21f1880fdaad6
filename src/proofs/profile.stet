// Carries what's claimed of the alignments and the pairs over to the surveys as they were walked.
part of profile

proof fn traces_follow_markers(profile: Profile, surveys: Surveys, by: Alignments) {
  require are_alignments_of(by, surveys), profile.posts == by.posts
  require is_placed_by(profile.native, surveys.native, by.native)
  require is_placed_by(profile.on, surveys.on, by.on)
  require rules.is_unmoved(profile.off, surveys.off)
  claim rules.is_aligned(profile, surveys)
  claim rules.passes_no_post(profile.native, surveys.native, profile.posts)
  claim rules.passes_no_post(profile.on, surveys.on, profile.posts)
  claim rules.passes_no_post(profile.off, surveys.off, profile.posts)

  moves_by_shared_markers(profile.native, surveys.native, by.native, by.current)
  moving_passes_no_post(profile.native, surveys.native, profile.posts, by.native, by.current)

  // The on survey moves in the same way, against the off survey's markers.
  moves_by_shared_markers(profile.on, surveys.on, by.on, surveys.off.markers)
  moving_passes_no_post(profile.on, surveys.on, profile.posts, by.on, surveys.off.markers)
}

proof fn stretches_follow_walks(
  profile: Profile,
  surveys: Surveys,
  pairs: [Pair],
  line: Stretch,
  max_step: Int,
  halfway: Bool,
) {
  spec native = walked(surveys.native, profile.native, max_step)
  spec off = walked(surveys.off, profile.off, max_step)

  require native.is_traced(), off.is_traced(), rules.is_unmoved(profile.off, surveys.off)
  require 0 < pairs.size == profile.off.points.size
  require every i, pair in pairs {
    pair.off == profile.off.points[i]
      and profile.native.point_at(pair.off.at) returns _
      and pair.native == profile.native.point_at(pair.off.at)
  }

  require shortfall.shortfalls(pairs, halfway) returns _
  require profile.shortfalls == shortfall.shortfalls(pairs, halfway)
  require hatching.line_to_judge(profile.extent, profile.off, max_step) returns _
  require line == hatching.line_to_judge(profile.extent, profile.off, max_step)
  require hatching.unknown_stretches(pairs, line) returns _
  require profile.unknown == hatching.unknown_stretches(pairs, line)
  require rules.is_extent(profile.extent, profile.native, profile.on, profile.off, profile.posts)

  claim rules.has_right_stretches(profile, surveys, max_step, halfway)

  pairs_follow_walks(pairs, surveys, profile.native, profile.off, max_step)
  shading_follows_walks(pairs, native, off, halfway)
  hatching_follows_walks(pairs, line, profile.extent, native, off)
  shading_avoids_hatching(pairs, line, halfway)
}

// The pair has the native survey's potential, rounded down, wherever that has one.
spec fn is_paired(pair: Pair, native: Walk) -> Bool {
  match pair.native {
    some(point) => native.is_under(pair.off.at, point.potential + 1)
      and not native.is_under(pair.off.at, point.potential)
    none => not native.covers(pair.off.at)
  }
}

spec fn are_paired(pairs: [Pair], native: Walk, off: Walk) -> Bool {
  opaque
  is_rising(pairs)
    and native.is_in_order()
    and pairs.size == off.readings.size == off.points.size
    and (every i, pair in pairs {
      pair.off.at == off.readings[i].at == off.points[i].at
        and pair.off.potential == off.readings[i].potential
        and is_paired(pair, native)
    })
    and every i in 1..pairs.size {
      if pairs[i - 1].native is not none and pairs[i].native is not none {
        are_in_one_section(pairs[i - 1], pairs[i]) != rules.have_gap_before(i, native, off)
      }
    }
}

proof fn pairs_follow_walks(
  pairs: [Pair],
  surveys: Surveys,
  native: Trace,
  off: Trace,
  max_step: Int,
) {
  spec native_walk = walked(surveys.native, native, max_step)
  spec off_walk = walked(surveys.off, off, max_step)

  require native_walk.is_traced(), off_walk.is_traced(), is_rising(pairs)
  require pairs.size == off.points.size
  require every i, pair in pairs {
    pair.off == off.points[i]
      and pair.off.at == surveys.off.readings[i].at
      and native.point_at(pair.off.at) returns _
      and pair.native == native.point_at(pair.off.at)
  }

  claim are_paired(pairs, native_walk, off_walk)

  prove every pair in pairs { is_paired(pair, native_walk) } by {
    // The pair has a native point exactly where the survey has a potential.
    walk.covers_as_walked(surveys.native, native, max_step, pair.off.at)
    if pair.native is some(point) {
      walk.rounding_changes_no_side(surveys.native, native, max_step, pair.off.at, point.potential)
    }
  }

  prove every i in 1..pairs.size {
    if pairs[i - 1].native is not none and pairs[i].native is not none {
      are_in_one_section(pairs[i - 1], pairs[i]) != rules.have_gap_before(i, native_walk, off_walk)
    }
  } by {
    walk.sections_differ_across_gaps(
      surveys.native,
      native,
      max_step,
      pairs[i - 1].off.at,
      pairs[i].off.at,
    )
  }
}

proof fn shifts_follow_walks(pairs: [Pair], native: Walk, off: Walk, millivolts: Int) {
  require are_paired(pairs, native, off)
  claim every i, pair in pairs {
    rules.shifts_under(off.readings[i], millivolts, native)
      == (pair.native is some(point) and point.potential - pair.off.potential < millivolts)
  } by {
    // A potential can only be under a level where the native survey has one.
    level = pair.off.potential + millivolts
    walk.higher_levels_are_above(native, pair.off.at, level, level)
  }
}

// Returns the index of the last pair that isn't beyond `at`, or -1.
spec fn last_up_to(pairs: [Pair], at: Int) -> Int {
  (pairs.find_where(pair => pair.off.at > at) else pairs.size) - 1
}

proof fn shading_follows_walks(pairs: [Pair], native: Walk, off: Walk, halfway: Bool) {
  require are_paired(pairs, native, off), pairs.size <= 1 << 48
  claim if shortfall.shortfalls(pairs, halfway) returns shaded {
    rules.is_right_shading(shaded, native, off, halfway)
  }

  if shortfall.shortfalls(pairs, halfway) returns shaded {
    shifts_follow_walks(pairs, native, off, 100)
    prove rules.shade_short_readings(shaded, native, off)
    prove rules.are_maximal(shaded, native, off)
    prove every found in shaded { rules.has_right_ends(found.stretch, native, off, halfway) }
    prove every found in shaded { rules.gives_worst_shift(found, native, off) } by {
      shifts_follow_walks(pairs, native, off, found.least_shift)
      shifts_follow_walks(pairs, native, off, found.least_shift + 1)
    }

    prove every found in shaded {
      every k in 1..native.size() {
        if native.has_gap_before(k) {
          found.stretch.to <= native.points[k - 1].at or native.points[k].at <= found.stretch.from
        }
      }
    } by {
      // A gap that began inside the stretch would be between two of its readings, and split it.
      start = native.points[k - 1].at
      if found.stretch.from <= start < found.stretch.to {
        i = last_up_to(pairs, start) + 1
        prove 0 < i < pairs.size
          and found.stretch.from
            <= pairs[i - 1].off.at
            <= start
            < pairs[i].off.at
            <= found.stretch.to
      }
    }
  }
}

proof fn hatching_follows_walks(
  pairs: [Pair],
  line: Stretch,
  extent: Stretch,
  native: Walk,
  off: Walk,
) {
  require are_paired(pairs, native, off), 0 < pairs.size <= 1 << 48
  require line.from
    == if off.starts_well_after(extent.from) { extent.from } else { pairs[0].off.at }
  require line.to
    == if off.stops_well_before(extent.to) { extent.to } else { pairs[pairs.size - 1].off.at }
  claim if hatching.unknown_stretches(pairs, line) returns hatched {
    rules.is_right_hatching(hatched, extent, native, off)
  }

  if hatching.unknown_stretches(pairs, line) returns hatched {
    prove rules.hatch_unknown_steps(hatched, native, off)
    prove every at: Int {
      if off.spans(at) and not (native.covers(at) and off.covers(at)) {
        any stretch in hatched { stretch.from <= at <= stretch.to }
      }
    } by {
      i = last_up_to(pairs, at)
      if pairs[i].off.at < at
          and native.covers(pairs[i].off.at)
          and native.covers(pairs[i + 1].off.at) {
        // An unknown spot between two known readings has to be in a gap.
        walk.covers_up_to_a_gap(native, pairs[i].off.at, at, pairs[i + 1].off.at)
      }
    }
  }
}

proof fn shading_avoids_hatching(pairs: [Pair], line: Stretch, halfway: Bool) {
  require is_rising(pairs), 0 < pairs.size <= 1 << 48
  require line.from <= pairs[0].off.at, pairs[pairs.size - 1].off.at <= line.to
  claim if shortfall.shortfalls(pairs, halfway) returns shaded
      and hatching.unknown_stretches(pairs, line) returns hatched {
    rules.shade_no_hatching(shaded, hatched)
  }
}

spec fn is_placed_by(trace: Trace, survey: Survey, by: Alignment) -> Bool {
  trace.points.size == survey.readings.size and every i, reading in survey.readings {
    by.place(reading.at) returns _ and trace.points[i].at == by.place(reading.at)
  }
}

proof fn moves_by_shared_markers(trace: Trace, survey: Survey, by: Alignment, fixed: Markers) {
  require are_shared_markers(by.ties, survey.markers, fixed)
  require is_placed_by(trace, survey, by)
  claim every i, reading in survey.readings {
    alignment.is_placed(reading.at, trace.points[i].at, survey.markers, fixed)
  } by {
    only_shared_markers_place(by, survey.markers, fixed, reading.at)
  }
}

proof fn moving_passes_no_post(
  trace: Trace,
  survey: Survey,
  posts: [Post],
  by: Alignment,
  fixed: Markers,
) {
  require are_shared_markers(by.ties, survey.markers, fixed), rules.is_moved(trace, survey, fixed)
  require every post in posts {
    if survey.markers.has(post.name) {
      rules.is_merged_at(post.name, post.at, survey.markers, fixed)
    }
  }

  claim rules.passes_no_post(trace, survey, posts)

  prove every post in posts {
    every i, reading in survey.readings {
      if survey.markers.get(post.name) is some(from) {
        (if reading.at <= from { trace.points[i].at <= post.at })
          and (if from <= reading.at { post.at <= trace.points[i].at })
      }
    }
  } by {
    from = survey.markers[post.name]
    at = trace.points[i].at
    alignment.placing_keeps_order(by, survey.markers, fixed, reading.at, at, from, post.at)
    alignment.placing_keeps_order(by, survey.markers, fixed, from, post.at, reading.at, at)
  }

  prove every a in posts {
    every b in posts {
      if survey.markers.get(a.name) is some(a_from)
          and survey.markers.get(b.name) is some(b_from)
          and a_from <= b_from {
        a.at <= b.at
      }
    }
  } by {
    markers = survey.markers
    alignment.placing_keeps_order(by, markers, fixed, markers[a.name], a.at, markers[b.name], b.at)
  }
}

// This repeats the code, so it only shows that the traces depend on nothing else. It's
// `rules.is_aligned` that says they're right.
spec fn are_traces_of(profile: Profile, surveys: Surveys, max_step: Millimeters) -> Bool {
  opaque
  surveys.align(:on, surveys.on.markers, surveys.off.markers) returns on_alignment
    and surveys.align(
      :native,
      surveys.native.markers,
      merge(surveys.on.markers, on_alignment, surveys.off.markers),
    ) returns native_alignment
    and profile.native == Trace(surveys.native, max_step).aligned(native_alignment)
    and profile.on == Trace(surveys.on, max_step).aligned(on_alignment)
    and profile.off == Trace(surveys.off, max_step)
}

// So does this, for the shading.
spec fn are_shortfalls_of(profile: Profile, halfway: Bool) -> Bool {
  pair_up(profile.off, profile.native) returns _
    and is_rising(pair_up(profile.off, profile.native))
    and shortfall.shortfalls(pair_up(profile.off, profile.native), halfway) returns _
    and profile.shortfalls == shortfall.shortfalls(pair_up(profile.off, profile.native), halfway)
}
