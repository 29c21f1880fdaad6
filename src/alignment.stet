// Stretches one survey's chainage between shared markers, so that it agrees with another's.
part proofs/alignment

import ./survey { Markers }
import ./units { Millimeters }

// A marker that both surveys passed: where the moving survey has it, and where it belongs.
pub data Tie { marker: Text, from: Millimeters, to: Millimeters }

pub type Alignment { pub readonly ties: List<Tie> }
  claim @ties.size > 0
  claim every j in 0..@ties.size {
    every i in 0..j { can_follow(@ties[i], @ties[j]) }
  }

pub type Unalignable = no_shared_marker | out_of_order(Text, Text) | at_one_spot(Text, Text)

pub fn Unalignable.markers(self) -> List<Text> {
  match self {
    :no_shared_marker => []
    :out_of_order(a, b) | :at_one_spot(a, b) => [a, b]
  }
}

// One spot can't move to two places, and nothing may move past what's ahead of it.
fn can_follow(earlier: Tie, later: Tie) -> Bool {
  if earlier.from == later.from { return earlier.to == later.to }
  earlier.from < later.from and earlier.to <= later.to
}

// The ties are the markers that both surveys have: all of those, and no others.
pub spec fn are_shared_markers(ties: [Tie], moving: Markers, fixed: Markers) -> Bool {
  (every tie in ties {
    moving.get(tie.marker) == tie.from and fixed.get(tie.marker) == tie.to
  })
    and every marker, _ in moving {
      if fixed.has(marker) {
        any tie in ties { tie.marker == marker }
      }
    }
}

// No rising chainage could put both of some two shared markers in their places.
pub spec fn have_conflict(moving: Markers, fixed: Markers) -> Bool {
  any a, a_from in moving {
    any b, b_from in moving {
      a_from <= b_from and fixed.get(a) is some(a_to) and fixed.get(b) is some(b_to) and a_to > b_to
    }
  }
}

pub spec fn cannot_align(moving: Markers, fixed: Markers) -> Bool {
  (every marker, _ in moving { not fixed.has(marker) }) or have_conflict(moving, fixed)
}

pub spec fn is_true_reason(reason: Unalignable, moving: Markers, fixed: Markers) -> Bool {
  match reason {
    :no_shared_marker => every marker, _ in moving { not fixed.has(marker) }
    :out_of_order(a, b) =>
      are_shared(a, b, moving, fixed) and moving[a] < moving[b] and fixed[a] > fixed[b]
    :at_one_spot(a, b) =>
      are_shared(a, b, moving, fixed) and moving[a] == moving[b] and fixed[a] != fixed[b]
  }
}

spec fn are_shared(a: Text, b: Text, moving: Markers, fixed: Markers) -> Bool {
  moving.has(a) and fixed.has(a) and moving.has(b) and fixed.has(b)
}

fn shared_markers(moving: Markers, fixed: Markers) -> List<Tie> {
  claim are_shared_markers(result, moving, fixed)

  var ties = List<Tie>()
  for marker, from in moving {
    if fixed.get(marker) is some(to) { ties.push(Tie { marker, from, to }) }
  }

  ties
}

pub fn Alignment.new(moving: Markers, fixed: Markers) -> Alignment {
  claim if succeeds { are_shared_markers(result.ties, moving, fixed) }
  claim if fails { cannot_align(moving, fixed) }
  claim if fails Unalignable(reason) { is_true_reason(reason, moving, fixed) }

  ties = shared_markers(moving, fixed).sorted_by(tie => tie.from)
  if ties.is_empty() { fail Unalignable.no_shared_marker }
  for i in 1..ties.size {
    (earlier, later) = (ties[i - 1], ties[i])
    if can_follow(earlier, later) { continue }
    if earlier.from == later.from { fail Unalignable.at_one_spot(earlier.marker, later.marker) }
    fail Unalignable.out_of_order(earlier.marker, later.marker)
  }

  Alignment { ties }
}

// `new_part` is to `new_whole` as `part` is to `whole`, to the nearest millimeter. Halves go up.
spec fn is_in_proportion(part: Int, whole: Int, new_part: Int, new_whole: Int) -> Bool {
  -whole < 2 * (new_part * whole - new_whole * part) <= whole
}

fn stretch(before: Tie, after: Tie, at: Millimeters) -> Millimeters {
  require before.from <= at < after.from, before.to <= after.to
  claim before.to <= result <= after.to
  claim if at == before.from { result == before.to }
  claim is_in_proportion(
    at - before.from,
    after.from - before.from,
    result - before.to,
    after.to - before.to,
  )

  along = (after.to - before.to).mul_div(at - before.from, after.from - before.from, :half_up)
    else panic("a part of a distance is no longer than the whole")
  before.to + along
}

// Returns where a chainage of the moving survey is on the fixed one. Beyond the outermost shared
// markers there's nothing to stretch toward, so distances from them are kept.
pub fn Alignment.place(self, at: Millimeters) -> Millimeters {
  // Nothing is carried past a shared marker, in either direction.
  claim every tie in @ties {
    if tie.from <= at { tie.to <= result }
  }

  claim every tie in @ties {
    if at <= tie.from { result <= tie.to }
  }

  passed = @ties.partition_point(tie => tie.from <= at)
  if passed == 0 { return @ties[0].to - (@ties[0].from - at) }

  before = @ties[passed - 1]
  if passed == @ties.size { return before.to + (at - before.from) }

  stretch(before, @ties[passed], at)
}

pub proof fn shared_markers_land_exactly(moving: Markers, fixed: Markers, marker: Text) {
  claim if moving.get(marker) is some(from) and fixed.get(marker) is some(to) {
    (Alignment(moving, fixed).place(from) catch _ { to }) == to
  }
}

pub proof fn chainage_never_decreases(alignment: Alignment, a: Millimeters, b: Millimeters) {
  require a <= b
  claim alignment.place(a) <= alignment.place(b)
}

// Says where a chainage of the moving survey belongs, from the shared markers and nothing else.
pub spec fn is_placed(at: Int, placed: Int, moving: Markers, fixed: Markers) -> Bool {
  every a, a_from in moving {
    if fixed.get(a) is some(a_to) {
      (if a_from <= at { a_to <= placed })
        and (if at <= a_from { placed <= a_to })
        and (if is_outermost(a_from, at, moving, fixed) { placed - a_to == at - a_from })
        and every b, b_from in moving {
          if fixed.get(b) is some(b_to)
              and a_from <= at < b_from
              and are_neighbors(a_from, b_from, moving, fixed) {
            is_in_proportion(at - a_from, b_from - a_from, placed - a_to, b_to - a_to)
          }
        }
    }
  }
}

// No shared marker is beyond `from`, on the side that `at` is on.
spec fn is_outermost(from: Int, at: Int, moving: Markers, fixed: Markers) -> Bool {
  every marker, other in moving {
    if fixed.has(marker) {
      if at < from { from <= other } else { other <= from }
    }
  }
}

pub spec fn are_neighbors(first: Int, second: Int, moving: Markers, fixed: Markers) -> Bool {
  every marker, other in moving {
    if fixed.has(marker) { other <= first or second <= other }
  }
}
