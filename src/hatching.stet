// Finds the stretches to hatch, where the shift is unknown.
import ./pair { Pair, are_in_one_section, is_rising, is_shift_known_between }
import ./trace { Trace }
import ./units { Millimeters, Stretch }

// Returns the pipe that needs a verdict. No two crews stop at the very same spot, so the off survey
// counts as reaching an end of the line if the step to it wouldn't be a gap.
pub fn line_to_judge(extent: Stretch, off: Trace, max_step: Millimeters) -> Stretch {
  require off.points.size > 0

  (first, last) = (off.points[0].at, off.points[off.points.size - 1].at)
  Stretch {
    from: if first - extent.from > max_step { extent.from } else { first },
    to: if extent.to - last > max_step { extent.to } else { last },
  }
}

// Returns where on the line the shift can't be told: around off readings with no native potential,
// across gaps, and beyond the outermost readings. Each stretch reaches to the nearest readings
// whose shift is known, or else to the end of the line.
pub fn unknown_stretches(pairs: [Pair], line: Stretch) -> List<Stretch> {
  require pairs.size > 0
  require line.from <= pairs[0].off.at, pairs[pairs.size - 1].off.at <= line.to
  claim if is_rising(pairs) { covers_unknown(result, pairs, pairs.size, line) }
  claim if is_rising(pairs) { covers_only_unknown(result, pairs, pairs.size, line) }
  claim if is_rising(pairs) and pairs[pairs.size - 1].off.at < line.to {
    any s in result { s.from <= pairs[pairs.size - 1].off.at and s.to == line.to }
  }

  var stretches = List<Stretch>()
  for i, pair in pairs {
    invariant if i > 0 and pairs[i - 1].native is none {
      stretches.last() is some(open)
        and open.to == pairs[i - 1].off.at
        and if is_rising(pairs) { open.from <= open.to }
    }

    // Whatever is unknown among the pairs seen so far is already covered.
    invariant if is_rising(pairs) { covers_unknown(stretches, pairs, i, line) }
    invariant if is_rising(pairs) { covers_only_unknown(stretches, pairs, i, line) }
    invariant if is_rising(pairs) {
      every s in stretches { i > 0 and s.to <= pairs[i - 1].off.at }
    }

    at = pair.off.at
    if i == 0 {
      if pair.native is none or line.from < at {
        stretches.push(Stretch { from: line.from, to: at })
      }
    } else if pairs[i - 1].native is none {
      stretches[stretches.size - 1].to = at
    } else if not is_shift_known_between(pairs[i - 1], pair) {
      stretches.push(Stretch { from: pairs[i - 1].off.at, to: at })
    }
  }

  last = pairs[pairs.size - 1]
  if last.native is none {
    stretches[stretches.size - 1].to = line.to
  } else if last.off.at < line.to {
    stretches.push(Stretch { from: last.off.at, to: line.to })
  }

  stretches
}

// The rest are terms for claims.

spec fn covers_unknown(stretches: [Stretch], pairs: [Pair], done: Int, line: Stretch) -> Bool {
  done <= pairs.size
    and (if done > 0 and line.from < pairs[0].off.at {
      any s in stretches { s.from == line.from and pairs[0].off.at <= s.to }
    })
    and (every i in 0..done {
      if pairs[i].native is none {
        any s in stretches { s.from <= pairs[i].off.at <= s.to }
      }
    })
    and (every i in 1..done {
      if pairs[i].native is none or not are_in_one_section(pairs[i - 1], pairs[i]) {
        any s in stretches { s.from <= pairs[i - 1].off.at and pairs[i].off.at <= s.to }
      }
    })
}

spec fn covers_only_unknown(stretches: [Stretch], pairs: [Pair], done: Int, line: Stretch) -> Bool {
  done <= pairs.size
    and (every s in stretches {
      s.from <= s.to
        and (s.from == line.from or any i in 0..done { pairs[i].off.at == s.from })
        and (s.to == line.to or any i in 0..done { pairs[i].off.at == s.to })
    })
    // A reading whose shift is known can only be one end of a longer stretch.
    and (every s in stretches {
      every i in 0..done {
        if pairs[i].native is not none and s.from <= pairs[i].off.at <= s.to {
          (pairs[i].off.at == s.from) != (pairs[i].off.at == s.to)
        }
      }
    })
    // The pipe between two such readings is only in a stretch if there's a gap.
    and (every s in stretches {
      every i in 1..done {
        if pairs[i].native is not none and are_in_one_section(pairs[i - 1], pairs[i]) {
          s.to <= pairs[i - 1].off.at or pairs[i].off.at <= s.from
        }
      }
    })
    and (every j in 0..stretches.size {
      every i in 0..j { stretches[i].to <= stretches[j].from }
    })
}
