// Stretches one survey's chainage between shared markers, so that it agrees with another's.
import ./survey { Markers }
import ./units { Millimeters }

// A marker that both surveys passed: where the moving survey has it, and where it belongs.
pub data Tie { marker: Text, from: Millimeters, to: Millimeters }

pub type Alignment { pub readonly ties: List<Tie> }
  claim @ties.size > 0
  claim every i in 1..@ties.size { can_follow(@ties[i - 1], @ties[i]) }

pub type Unalignable = no_shared_marker | out_of_order(Text, Text)

// One spot can't move to two places, and nothing may move past what's ahead of it.
fn can_follow(earlier: Tie, later: Tie) -> Bool {
  if earlier.from == later.from { return earlier.to == later.to }
  earlier.from < later.from and earlier.to <= later.to
}

fn shared_markers(moving: Markers, fixed: Markers) -> List<Tie> {
  var ties = List<Tie>()
  for marker, from in moving {
    if fixed.get(marker) is some(to) { ties.push(Tie { marker, from, to }) }
  }

  ties
}

pub fn Alignment.new(moving: Markers, fixed: Markers) -> Alignment {
  ties = shared_markers(moving, fixed).sorted_by(tie => tie.from)
  if ties.is_empty() { fail Unalignable.no_shared_marker }
  for i in 1..ties.size {
    if not can_follow(ties[i - 1], ties[i]) {
      fail Unalignable.out_of_order(ties[i - 1].marker, ties[i].marker)
    }
  }

  Alignment { ties }
}

fn stretch(before: Tie, after: Tie, at: Millimeters) -> Millimeters {
  require before.from <= at < after.from, before.to <= after.to

  along = (after.to - before.to).mul_div(at - before.from, after.from - before.from, :half_up)
    else panic("a part of a distance is no longer than the whole")
  before.to + along
}

// Returns where a chainage of the moving survey is on the fixed one. Beyond the outermost shared
// markers there's nothing to stretch toward, so distances from them are kept.
pub fn Alignment.place(self, at: Millimeters) -> Millimeters {
  passed = @ties.partition_point(tie => tie.from <= at)
  if passed == 0 { return @ties[0].to - (@ties[0].from - at) }

  before = @ties[passed - 1]
  if passed == @ties.size { return before.to + (at - before.from) }

  stretch(before, @ties[passed], at)
}
