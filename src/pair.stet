// Pairs each off reading with the native potential at the same chainage.
import ./trace { Point, Trace }
import ./units { Millivolts }

// An off reading, with the native trace's point at the same chainage if it has one.
pub data Pair { off: Point, native: Point? }

pub fn pair_up(off: Trace, native: Trace) -> List<Pair> {
  claim result.size == off.points.size
  claim every i, point in off.points {
    result[i].off == point and result[i].native == native.point_at(point.at)
  }

  off.points.map(point => Pair { off: point, native: native.point_at(point.at) })
}

// Protection drives the pipe negative, so a move the other way is a negative shift.
pub fn Pair.shift(self) -> Millivolts? { (try @native).potential - @off.potential }

// Whether both readings have a native potential, and neither survey has a gap between them.
pub fn is_shift_known_between(a: Pair, b: Pair) -> Bool {
  (some(a_native), some(b_native)) = (a.native, b.native) else return false
  a.off.section == b.off.section and a_native.section == b_native.section
}

// The rest are terms for claims.

pub spec fn is_rising(pairs: [Pair]) -> Bool {
  every j in 0..pairs.size {
    every i in 0..j { pairs[i].off.at < pairs[j].off.at }
  }
}

pub spec fn are_in_one_section(a: Pair, b: Pair) -> Bool {
  a.off.section == b.off.section and match (a.native, b.native) {
    (some(x), some(y)) => x.section == y.section
    (none, none) => true
    else => false
  }
}
