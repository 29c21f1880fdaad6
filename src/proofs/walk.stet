// Shows that `Trace.point_at` says what the survey does.
part of walk

pub proof fn covers_as_walked(survey: Survey, trace: Trace, max_step: Int, at: Int) {
  spec walk = walked(survey, trace, max_step)

  require walk.is_traced()

  claim if trace.point_at(at) returns point { (point is not none) == walk.covers(at) }
}

pub proof fn rounding_changes_no_side(
  survey: Survey,
  trace: Trace,
  max_step: Int,
  at: Int,
  level: Int,
) {
  spec walk = walked(survey, trace, max_step)

  require walk.is_traced()

  claim if trace.point_at(at) returns point {
    (point is some(found) and found.potential < level) == walk.is_under(at, level)
  }

  // Only a potential that's between two readings is rounded.
  next = first_from(trace.points, at)
  if trace.point_at(at) returns some(found)
      and 0 < next < walk.size()
      and at < walk.points[next].at {
    floor_keeps_side(found.potential, walk.points[next - 1], walk.points[next], at, level)
  }
}

proof fn floor_keeps_side(potential: Int, before: Point, after: Point, at: Int, level: Int) {
  require before.at < after.at, is_rounded_down(potential, before, after, at)
  claim (potential < level)
    == (before.potential * (after.at - at) + after.potential * (at - before.at)
      < level * (after.at - before.at))
}

// Returns the index of the first point that isn't before `at`, or else the number of points.
spec fn first_from(points: [Point], at: Int) -> Int {
  points.find_where(point => point.at >= at) else points.size
}

proof fn sections_count_gaps(walk: Walk, first: Int, last: Int) {
  require walk.is_traced(), 0 <= first <= last < walk.size()
  claim walk.points[first].section <= walk.points[last].section
  claim (walk.points[first].section != walk.points[last].section)
    == any i in first + 1..=last { walk.has_gap_before(i) }
  decreases last - first

  if first < last { sections_count_gaps(walk, first, last - 1) }
}

pub proof fn sections_differ_across_gaps(
  survey: Survey,
  trace: Trace,
  max_step: Int,
  from: Int,
  to: Int,
) {
  spec walk = walked(survey, trace, max_step)

  require walk.is_traced(), from <= to

  claim if trace.point_at(from) returns some(a) and trace.point_at(to) returns some(b) {
    (a.section != b.section) == walk.enters_gap(from, to)
  }

  if trace.point_at(from) returns some(a) and trace.point_at(to) returns some(b) {
    first = first_from(trace.points, from)
    last = first_from(trace.points, to)
    prove a.section == walk.points[first].section and b.section == walk.points[last].section
    sections_count_gaps(walk, first, last)
  }
}

pub proof fn higher_levels_are_above(walk: Walk, at: Int, low: Int, high: Int) {
  claim if low <= high and walk.is_under(at, low) { walk.is_under(at, high) }
  claim if walk.is_under(at, low) { walk.covers(at) }
}

pub proof fn covers_up_to_a_gap(walk: Walk, from: Int, at: Int, to: Int) {
  require walk.is_in_order(), walk.covers(from), walk.covers(to), from < at < to
  claim walk.covers(at) or walk.enters_gap(from, to)

  next = first_from(walk.points, at)
  prove 0 < next < walk.size()
}
