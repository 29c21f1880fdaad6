// What's claimed of the list, in the words of its reader. These call none of the code that they
// judge.
import ./landmarks { Location }
import ./listing { Listing, Row }
import ./shortfall { Shortfall, Stretch }

// Each shaded stretch has one short row, each hatched one has one unknown row, and that's all.
pub spec fn has_each_stretch_once(rows: [Row], shaded: [Shortfall], hatched: [Stretch]) -> Bool {
  is_permutation(
    rows.filter(row => row.status is not :unknown).map(row => row.stretch),
    shaded.map(found => found.stretch),
  ) and is_permutation(rows.filter(row => row.status is :unknown).map(row => row.stretch), hatched)
}

pub spec fn are_in_order(rows: [Row]) -> Bool {
  every j in 0..rows.size {
    every i in 0..j {
      rows[i].stretch.from <= rows[j].stretch.from
        and if rows[i].stretch.from == rows[j].stretch.from {
          rows[i].stretch.to <= rows[j].stretch.to
        }
    }
  }
}

pub spec fn adds_up(listing: Listing) -> Bool {
  listing.total_short == listing.rows.sum(row => if row.status is :unknown {
    0
  } else {
    row.stretch.to - row.stretch.from
  })
    and listing.total_unknown == listing.rows.sum(row => if row.status is :unknown {
      row.stretch.to - row.stretch.from
    } else {
      0
    })
}

// A lower shift is worse, then a longer stretch, and then a lower chainage.
pub spec fn is_worse(shift: Int, stretch: Stretch, other_shift: Int, other: Stretch) -> Bool {
  if shift != other_shift { return shift < other_shift }

  (length, other_length) = (stretch.to - stretch.from, other.to - other.from)
  if length != other_length { length > other_length } else { stretch.from < other.from }
}

// The ranks are from 1 to the number of short stretches, and a worse stretch has a lower one.
pub spec fn are_ranked(rows: [Row], count: Int) -> Bool {
  every a in rows {
    if a.status is :short(a_rank, a_worst) {
      1 <= a_rank <= count and every b in rows {
        if b.status is :short(b_rank, b_worst)
            and is_worse(a_worst.shift, a.stretch, b_worst.shift, b.stretch) {
          a_rank < b_rank
        }
      }
    }
  }
}

pub spec fn share_no_rank(rows: [Row]) -> Bool {
  every j in 0..rows.size {
    every i in 0..j {
      if rows[i].status is :short(a, _) and rows[j].status is :short(b, _) { a != b }
    }
  }
}

// This marker is no better a one to measure the spot from. Nearer is better, then a lower chainage,
// and then an earlier name. Texts compare by their UTF-8 bytes, which is by code points.
pub spec fn is_as_good(location: Location, spot: Int, name: Text, at: Int) -> Bool {
  chosen_at = spot - location.offset
  if chosen_at == at { return location.marker <= name }

  (distance, other) = (max(location.offset, -location.offset), max(spot - at, at - spot))
  distance < other or (distance == other and chosen_at < at)
}
