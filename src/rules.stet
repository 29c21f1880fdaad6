// What `Profile.new` claims of the shading and the hatching. These speak only of the surveys as
// they were walked and of what's drawn, and call none of the code that they judge.
import ./shortfall { Shortfall, Stretch }
import ./survey { Reading }
import ./walk { Walk }

pub spec fn is_right_shading(shaded: [Shortfall], native: Walk, off: Walk) -> Bool {
  shade_short_readings(shaded, native, off)
    and are_maximal(shaded, native, off)
    and are_apart(shaded)
    and every found in shaded {
      ends_at_readings(found.stretch, off)
        and avoids_gaps(found.stretch, native)
        and avoids_gaps(found.stretch, off)
        and gives_worst_shift(found, native, off)
    }
}

// The reading's shift is known, and is under this many millivolts.
pub spec fn shifts_under(reading: Reading, millivolts: Int, native: Walk) -> Bool {
  native.is_under(reading.at, reading.potential + millivolts)
}

// Either survey has a gap between two neighboring off readings.
pub spec fn have_gap_before(i: Int, native: Walk, off: Walk) -> Bool {
  0 < i < off.size()
    and (off.has_gap_before(i) or native.enters_gap(off.readings[i - 1].at, off.readings[i].at))
}

pub spec fn ends_at_readings(stretch: Stretch, off: Walk) -> Bool {
  stretch.from <= stretch.to
    and (any reading in off.readings { reading.at == stretch.from })
    and (any reading in off.readings { reading.at == stretch.to })
}

// A reading is inside a shaded stretch exactly when its shift is under 100 mV.
pub spec fn shade_short_readings(shaded: [Shortfall], native: Walk, off: Walk) -> Bool {
  every reading in off.readings {
    shifts_under(reading, 100, native)
      == any found in shaded { found.stretch.from <= reading.at <= found.stretch.to }
  }
}

// Two neighbors share a stretch exactly when both are short and no gap is between them.
pub spec fn are_maximal(shaded: [Shortfall], native: Walk, off: Walk) -> Bool {
  every i in 1..off.readings.size {
    (shifts_under(off.readings[i - 1], 100, native)
        and shifts_under(off.readings[i], 100, native)
        and not have_gap_before(i, native, off))
      == any found in shaded {
        found.stretch.from <= off.readings[i - 1].at and off.readings[i].at <= found.stretch.to
      }
  }
}

pub spec fn are_apart(shaded: [Shortfall]) -> Bool {
  every j in 0..shaded.size {
    every i in 0..j { shaded[i].stretch.to < shaded[j].stretch.from }
  }
}

// No part of the stretch is in a gap of this survey.
pub spec fn avoids_gaps(stretch: Stretch, walk: Walk) -> Bool {
  every i in 1..walk.size() {
    if walk.has_gap_before(i) {
      stretch.to <= walk.points[i - 1].at or walk.points[i].at <= stretch.from
    }
  }
}

// The least shift is that of the stretch's worst reading, rounded down.
pub spec fn gives_worst_shift(found: Shortfall, native: Walk, off: Walk) -> Bool {
  (any reading in off.readings {
    found.stretch.from <= reading.at <= found.stretch.to
      and shifts_under(reading, found.least_shift + 1, native)
  })
    and every reading in off.readings {
      if found.stretch.from <= reading.at <= found.stretch.to {
        not shifts_under(reading, found.least_shift, native)
      }
    }
}

pub spec fn is_right_hatching(hatched: [Stretch], native: Walk, off: Walk) -> Bool {
  hatch_unknown_steps(hatched, native, off)
    and leave_no_unknown_bare(hatched, native, off)
    and (every stretch in hatched {
      ends_at_readings(stretch, off) and spares_known_readings(stretch, native, off)
    })
    and every j in 0..hatched.size {
      every i in 0..j { hatched[i].to <= hatched[j].from }
    }
}

// The pipe between two neighbors is hatched exactly when either has no native potential, or a gap
// is between them.
pub spec fn hatch_unknown_steps(hatched: [Stretch], native: Walk, off: Walk) -> Bool {
  every i in 1..off.readings.size {
    (not native.covers(off.readings[i - 1].at)
        or not native.covers(off.readings[i].at)
        or have_gap_before(i, native, off))
      == any stretch in hatched {
        stretch.from <= off.readings[i - 1].at and off.readings[i].at <= stretch.to
      }
  }
}

// Between the off survey's ends, no spot that either survey missed can pass for protected pipe.
pub spec fn leave_no_unknown_bare(hatched: [Stretch], native: Walk, off: Walk) -> Bool {
  every at: Int {
    if off.spans(at) and not (native.covers(at) and off.covers(at)) {
      any stretch in hatched { stretch.from <= at <= stretch.to }
    }
  }
}

// A reading whose shift is known can only be one end of a longer stretch.
pub spec fn spares_known_readings(stretch: Stretch, native: Walk, off: Walk) -> Bool {
  every reading in off.readings {
    if native.covers(reading.at) and stretch.from <= reading.at <= stretch.to {
      (reading.at == stretch.from) != (reading.at == stretch.to)
    }
  }
}
