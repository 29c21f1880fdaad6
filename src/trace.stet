// A survey's readings as a line that's broken at the gaps.
import ./alignment { Alignment }
import ./survey { Survey }
import ./units { Millimeters, Millivolts }

// `section` counts the gaps before the point, so two points have a gap between them exactly when
// their sections differ.
pub data Point { at: Millimeters, potential: Millivolts, section: Int }

pub type Trace { pub readonly points: List<Point> }
  claim every j in 0..@points.size {
    every i in 0..j { @points[i].at <= @points[j].at }
  }

// Gaps are found here, before alignment, so that stretching a survey can't open or close one.
pub fn Trace.new(survey: Survey, max_step: Millimeters) -> Trace {
  claim are_split_at_gaps(result.points, survey, max_step)
  claim result.points.size == survey.readings.size

  var points = List<Point>()
  for reading in survey.readings {
    section = match points.last() {
      some(last) if reading.at - last.at > max_step => last.section + 1
      some(last) => last.section
      none => 0
    }

    points.push(Point { at: reading.at, potential: reading.potential, section })
  }

  Trace { points }
}

spec fn are_split_at_gaps(points: [Point], survey: Survey, max_step: Int) -> Bool {
  points.size <= survey.readings.size and every i, point in points {
    point.at == survey.readings[i].at
      and point.potential == survey.readings[i].potential
      and if i > 0 {
        point.section - points[i - 1].section
          == if point.at - points[i - 1].at > max_step { 1 } else { 0 }
      }
  }
}

pub fn Trace.aligned(self, by: Alignment) -> Trace {
  claim result.points.size == @points.size
  claim every i, point in @points {
    result.points[i] == Point { ..point, at: by.place(point.at) }
  }

  Trace { points: @points.map(point => Point { ..point, at: by.place(point.at) }) }
}

// Rounds down, which keeps the answer on the same side of any whole number of millivolts as the
// exact one. Rounding to the nearest would pass a shift of 99.5 mV.
fn interpolate(before: Point, after: Point, at: Millimeters) -> Millivolts {
  require before.at < at < after.at
  claim every level: Int {
    (result < level)
      == (before.potential * (after.at - at) + after.potential * (at - before.at)
        < level * (after.at - before.at))
  }

  claim is_rounded_down(result, before, after, at)

  rise = (after.potential - before.potential).mul_div(at - before.at, after.at - before.at, :floor)
    else panic("a part of a rise is no more than the whole")
  before.potential + rise
}

// Whether `potential` is that of the straight line between two points, rounded down.
pub spec fn is_rounded_down(potential: Int, before: Point, after: Point, at: Int) -> Bool {
  span = after.at - before.at
  weighted = before.potential * (after.at - at) + after.potential * (at - before.at)
  potential * span <= weighted < (potential + 1) * span
}

// Returns the point of the trace at this chainage, or none in a gap or beyond either end.
pub fn Trace.point_at(self, at: Millimeters) -> Point? {
  claim if result is some(found) { found.at == at }
  claim if @points.any(point => point.at == at) { result is some(found) and @points.has(found) }

  // If several readings were squeezed onto this spot, the first one counts.
  claim every i, point in @points {
    if point.at == at and (i == 0 or @points[i - 1].at < at) { result == point }
  }

  claim if @points.all(point => point.at < at) or @points.all(point => point.at > at) {
    result is none
  }

  claim every i in 1..@points.size {
    if @points[i - 1].at < at < @points[i].at {
      if @points[i - 1].section == @points[i].section {
        result is some(found)
          and found.section == @points[i].section
          and found.potential == interpolate(@points[i - 1], @points[i], at)
      } else {
        result is none
      }
    }
  }

  claim every i in 1..@points.size {
    if @points[i - 1].at < at < @points[i].at and result is some(found) {
      is_rounded_down(found.potential, @points[i - 1], @points[i], at)
    }
  }

  next = @points.partition_point(point => point.at < at)
  after = try @points.get(next)
  if after.at == at { return after }

  before = try @points.get(next - 1)
  if before.section != after.section { return none }

  Point { at, potential: interpolate(before, after, at), section: before.section }
}
