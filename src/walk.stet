// Terms for claims about a survey as it was walked. They read its own distances and potentials,
// and take nothing from its trace but where each reading is placed.
part proofs/walk

import ./survey { Reading, Survey }
import ./trace { Point, Trace, is_rounded_down }

pub spec data Walk { readings: List<Reading>, points: List<Point>, max_step: Int }

pub spec fn walked(survey: Survey, trace: Trace, max_step: Int) -> Walk {
  Walk { readings: survey.readings, points: trace.points, max_step }
}

pub spec fn Walk.size(self) -> Int { min(@readings.size, @points.size) }

pub spec fn Walk.has_gap_before(self, i: Int) -> Bool {
  0 < i < @size() and @readings[i].at - @readings[i - 1].at > @max_step
}

// The trace has every reading with its own potential, and is broken at the gaps and nowhere else.
pub spec fn Walk.is_traced(self) -> Bool {
  @points.size == @readings.size
    and (every i, point in @points { point.potential == @readings[i].potential })
    and every i in 1..@points.size {
      @points[i].section - @points[i - 1].section == if @has_gap_before(i) { 1 } else { 0 }
    }
}

// Whether going from one chainage to the other leads into a gap.
pub spec fn Walk.enters_gap(self, from: Int, to: Int) -> Bool {
  any i in 1..@size() { @has_gap_before(i) and from <= @points[i - 1].at < to }
}

// Whether this chainage is between the survey's ends.
pub spec fn Walk.spans(self, at: Int) -> Bool {
  @size() > 0 and @points[0].at <= at <= @points[@size() - 1].at
}

// Whether a step from this chainage to the first reading would be a gap.
pub spec fn Walk.starts_well_after(self, at: Int) -> Bool {
  @size() > 0 and at < @points[0].at and @points[0].at - at > @max_step
}

// Whether a step from the last reading to this chainage would be a gap.
pub spec fn Walk.stops_well_before(self, at: Int) -> Bool {
  @size() > 0 and @points[@size() - 1].at < at and at - @points[@size() - 1].at > @max_step
}

// Whether a reading is at this chainage, or two with no gap between them are on either side.
pub spec fn Walk.covers(self, at: Int) -> Bool {
  (any i in 0..@size() { @points[i].at == at }) or any i in 1..@size() {
    @points[i - 1].at < at < @points[i].at and not @has_gap_before(i)
  }
}

// Whether the potential at this chainage is known to be under `level`, with nothing rounded.
pub spec fn Walk.is_under(self, at: Int, level: Int) -> Bool {
  (any i in 0..@size() {
    @points[i].at == at and (i == 0 or @points[i - 1].at < at) and @readings[i].potential < level
  })
    or any i in 1..@size() {
      @points[i - 1].at < at < @points[i].at
        and not @has_gap_before(i)
        and @readings[i - 1].potential * (@points[i].at - at)
            + @readings[i].potential * (at - @points[i - 1].at)
          < level * (@points[i].at - @points[i - 1].at)
    }
}

pub spec fn Walk.is_in_order(self) -> Bool {
  every j in 0..@points.size {
    every i in 0..j { @points[i].at <= @points[j].at }
  }
}
