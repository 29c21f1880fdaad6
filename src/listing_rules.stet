// What's claimed of the list, in the words of its reader. These call none of the code that they
// judge.
import ./landmarks { Location }
import ./listing { Listing, Row, Worst }
import ./profile { Profile, Surveys }
import ./rules
import ./shortfall { Shortfall }
import ./survey { Markers }
import ./units { Stretch }
import ./walk { Walk, walked }

// Each shaded stretch has one short row, each hatched one has one unknown row, and that's all.
pub spec fn has_each_stretch_once(rows: [Row], shaded: [Shortfall], hatched: [Stretch]) -> Bool {
  is_permutation(
    rows.filter(row => row.status is not :unknown).map(row => row.stretch),
    shaded.map(found => found.stretch),
  ) and is_permutation(rows.filter(row => row.status is :unknown).map(row => row.stretch), hatched)
}

pub spec fn are_in_order(rows: [Row]) -> Bool {
  every j in 0..rows.size {
    every i in 0..j {
      rows[i].stretch.from <= rows[j].stretch.from
        and if rows[i].stretch.from == rows[j].stretch.from {
          rows[i].stretch.to <= rows[j].stretch.to
        }
    }
  }
}

pub spec fn adds_up(listing: Listing) -> Bool {
  listing.total_short == listing.rows.sum(row => if row.status is :unknown {
    0
  } else {
    row.stretch.to - row.stretch.from
  })
    and listing.total_unknown == listing.rows.sum(row => if row.status is :unknown {
      row.stretch.to - row.stretch.from
    } else {
      0
    })
}

// A lower shift is worse, then a longer stretch, and then a lower chainage.
pub spec fn is_worse(shift: Int, stretch: Stretch, other_shift: Int, other: Stretch) -> Bool {
  if shift != other_shift { return shift < other_shift }

  (length, other_length) = (stretch.to - stretch.from, other.to - other.from)
  if length != other_length { length > other_length } else { stretch.from < other.from }
}

// The ranks are from 1 to the number of short stretches, and a worse stretch has a lower one.
pub spec fn are_ranked(rows: [Row], count: Int) -> Bool {
  every a in rows {
    if a.status is :short(a_rank, a_worst) {
      1 <= a_rank <= count and every b in rows {
        if b.status is :short(b_rank, b_worst)
            and is_worse(a_worst.shift, a.stretch, b_worst.shift, b.stretch) {
          a_rank < b_rank
        }
      }
    }
  }
}

pub spec fn share_no_rank(rows: [Row]) -> Bool {
  every j in 0..rows.size {
    every i in 0..j {
      if rows[i].status is :short(a, _) and rows[j].status is :short(b, _) { a != b }
    }
  }
}

// This marker is no better a one to measure the spot from. Nearer is better, then a lower chainage,
// and then an earlier name. Texts compare by their UTF-8 bytes, which is by code points.
pub spec fn is_as_good(location: Location, spot: Int, name: Text, at: Int) -> Bool {
  chosen_at = spot - location.offset
  if chosen_at == at { return location.marker <= name }

  (distance, other) = (max(location.offset, -location.offset), max(spot - at, at - spot))
  distance < other or (distance == other and chosen_at < at)
}

// The profile only says where alignment put each reading.
pub spec fn is_true_row(row: Row, surveys: Surveys, profile: Profile, max_step: Int) -> Bool {
  opaque
  native = walked(surveys.native, profile.native, max_step)
  on = walked(surveys.on, profile.on, max_step)
  off = walked(surveys.off, profile.off, max_step)
  match row.status {
    :short(_, worst) => leads_to_worst_reading(row, worst.shift, surveys.off.markers, native, off)
      and is_first_so_low(worst, row.stretch, native, off)
      and has_true_potentials(worst, native, on, off)
      and is_located(row.location, worst.at, surveys.off.markers)
    :unknown => is_located(row.location, row.stretch.from, surveys.off.markers)
  }
}

// The spot is measured from the best of these markers, and its offset is exact.
pub spec fn is_located(location: Location, spot: Int, markers: Markers) -> Bool {
  markers.get(location.marker) is some(chosen_at)
    and chosen_at + location.offset == spot
    and every name, at in markers { is_as_good(location, spot, name, at) }
}

// This is the survey's potential at this chainage, rounded down.
spec fn is_potential(potential: Int, at: Int, walk: Walk) -> Bool {
  walk.is_under(at, potential + 1) and not walk.is_under(at, potential)
}

spec fn has_true_potentials(worst: Worst, native: Walk, on: Walk, off: Walk) -> Bool {
  (any reading in off.readings { reading.at == worst.at and reading.potential == worst.off })
    and is_potential(worst.native, worst.at, native)
    and worst.shift == worst.native - worst.off
    and match worst.on {
      some(potential) => is_potential(potential, worst.at, on)
      none => not on.covers(worst.at)
    }
}

// No reading of the stretch that's before this one has as low a rounded shift.
spec fn is_first_so_low(worst: Worst, stretch: Stretch, native: Walk, off: Walk) -> Bool {
  every reading in off.readings {
    if stretch.from <= reading.at < worst.at {
      not rules.shifts_under(reading, worst.shift + 1, native)
    }
  }
}

// A crew that walks the offset from the marker stands on one of the stretch's off readings, which
// has the listed shift, and no other there has a lower one.
spec fn leads_to_worst_reading(
  row: Row,
  shift: Int,
  markers: Markers,
  native: Walk,
  off: Walk,
) -> Bool {
  markers.get(row.location.marker) is some(post)
    and (any reading in off.readings {
      reading.at == post + row.location.offset
        and row.stretch.from <= reading.at <= row.stretch.to
        and rules.shifts_under(reading, shift + 1, native)
    })
    and every reading in off.readings {
      if row.stretch.from <= reading.at <= row.stretch.to {
        not rules.shifts_under(reading, shift, native)
      }
    }
}
