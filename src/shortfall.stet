// Compares the off potentials with the native ones, and finds the stretches that fall short.
import ./listing_rules
import ./rules
import ./survey { Reading }
import ./trace { Point, Trace }
import ./units { Millimeters, Millivolts }

pub const required_shift: Millivolts = 100

// An off reading, with the native trace's point at the same chainage if it has one.
pub data Pair { off: Point, native: Point? }

pub type Verdict = protected | short | unknown

// A run of neighboring pairs. `first` and `last` are the indexes of its ends, which it includes.
data Run { first: Size, last: Size }

pub data Stretch { from: Millimeters, to: Millimeters }

pub data Shortfall {
  stretch: Stretch,
  least_shift: Millivolts,
  worst: Reading,  // the first off reading with that shift
}

pub fn Stretch.length(self) -> Millimeters { @to - @from }

pub fn pair_up(off: Trace, native: Trace) -> List<Pair> {
  claim result.size == off.points.size
  claim every i, point in off.points {
    result[i].off == point and result[i].native == native.point_at(point.at)
  }

  off.points.map(point => Pair { off: point, native: native.point_at(point.at) })
}

// Protection drives the pipe negative, so a move the other way is a negative shift.
fn Pair.shift(self) -> Millivolts? { (try @native).potential - @off.potential }

fn Pair.known_shift(self) -> Millivolts {
  @shift() else panic("a reading that falls short has a shift")
}

// The rule as SPEC.md gives it, in exact arithmetic.
pub spec fn due_verdict(pair: Pair) -> Verdict {
  native = pair.native else return :unknown
  if native.potential - pair.off.potential < 100 { :short } else { :protected }
}

fn Pair.verdict(self) -> Verdict {
  claim result == due_verdict(self)

  shift = @shift() else return :unknown
  if shift < required_shift { :short } else { :protected }
}

fn has_gap_between(a: Pair, b: Pair) -> Bool {
  a.off.section != b.off.section or a.native?.section != b.native?.section
}

// Returns the longest runs of pairs that fall short and have no gap among them.
fn short_runs(pairs: [Pair]) -> List<Run> {
  claim are_short_runs(pairs, pairs.size, result)

  var runs = List<Run>()
  for i, pair in pairs {
    // The runs are always the whole answer for the pairs seen so far.
    invariant are_short_runs(pairs, i, runs)

    if pair.verdict() is not :short { continue }

    if runs.last() is some(run) and run.last == i - 1 and not has_gap_between(pairs[i - 1], pair) {
      runs[runs.size - 1].last = i
    } else {
      runs.push(Run { first: i, last: i })
    }
  }

  runs
}

spec fn are_short_runs(pairs: [Pair], done: Int, runs: [Run]) -> Bool {
  done <= pairs.size
    and (every run in runs { run.first <= run.last < done })
    // A pair is in a run exactly when it falls short.
    and (every run in runs {
      every i in run.first..=run.last { due_verdict(pairs[i]) is :short }
    })
    and (every i in 0..done {
      if due_verdict(pairs[i]) is :short {
        any run in runs { run.first <= i <= run.last }
      }
    })
    // Runs never overlap.
    and (every j in 0..runs.size {
      every i in 0..j { runs[i].last < runs[j].first }
    })
    // No run crosses a gap.
    and (every run in runs {
      every i in run.first..=run.last { are_in_one_section(pairs[run.first], pairs[i]) }
    })
    // Only a gap keeps two runs that touch from being one.
    and (every i in 1..runs.size {
      if runs[i - 1].last + 1 == runs[i].first {
        not are_in_one_section(pairs[runs[i - 1].last], pairs[runs[i].first])
      }
    })
}

pub spec fn are_in_one_section(a: Pair, b: Pair) -> Bool {
  a.off.section == b.off.section and match (a.native, b.native) {
    (some(x), some(y)) => x.section == y.section
    (none, none) => true
    else => false
  }
}

// Returns how far a short reading reaches toward its neighbor. It doesn't reach into hatched pipe,
// which is across a gap or toward a reading with no native potential.
fn Pair.halfway_to(self, neighbor: Pair) -> Millimeters {
  if has_gap_between(self, neighbor) { return @off.at }

  @off.at + (neighbor.off.at - @off.at) / 2  // On either side, this rounds toward the reading.
}

fn Run.stretch(self, pairs: [Pair], halfway: Bool) -> Stretch {
  (first, last) = (pairs[@first], pairs[@last])
  Stretch {
    from: if halfway and @first > 0 { first.halfway_to(pairs[@first - 1]) } else { first.off.at },
    to: if halfway and @last < pairs.size - 1 {
      last.halfway_to(pairs[@last + 1])
    } else {
      last.off.at
    },
  }
}

fn Run.shortfall(self, pairs: [Pair], halfway: Bool) -> Shortfall {
  claim result.stretch == @stretch(pairs, halfway)
  claim every i in @first..=@last {
    if pairs[i].native is some(native) {
      result.least_shift <= native.potential - pairs[i].off.potential
    }
  }

  claim any i in @first..=@last {
    pairs[i].native is some(native)
      and result.least_shift == native.potential - pairs[i].off.potential
      and result.worst.at == pairs[i].off.at
      and result.worst.potential == pairs[i].off.potential
      and every j in @first..i {
        if pairs[j].native is some(earlier) {
          result.least_shift < earlier.potential - pairs[j].off.potential
        }
      }
  }

  worst = pairs[@first..=@last].min_by(pair => pair.known_shift()) else panic("a run isn't empty")
  Shortfall {
    stretch: @stretch(pairs, halfway),
    least_shift: worst.known_shift(),
    worst: Reading { at: worst.off.at, potential: worst.off.potential },
  }
}

// Returns the stretches to shade. Each goes from its first short reading to its last, and with
// `halfway`, on toward the readings beyond those.
pub fn shortfalls(pairs: [Pair], halfway: Bool = false) -> List<Shortfall> {
  // This is by chainage, as the engineer sees it, where the claim on `short_runs` is by index.
  claim if is_rising(pairs) {
    every pair in pairs {
      (due_verdict(pair) is :short)
        == any found in result { found.stretch.from <= pair.off.at <= found.stretch.to }
    }
  }

  claim if is_rising(pairs) {
    every j in 0..result.size {
      every i in 0..j { result[i].stretch.to < result[j].stretch.from }
    }
  }

  // Two neighbors share a stretch exactly when both are short and no gap is between them.
  claim if is_rising(pairs) {
    every i in 1..pairs.size {
      (due_verdict(pairs[i - 1]) is :short
          and due_verdict(pairs[i]) is :short
          and are_in_one_section(pairs[i - 1], pairs[i]))
        == any found in result {
          found.stretch.from <= pairs[i - 1].off.at and pairs[i].off.at <= found.stretch.to
        }
    }
  }

  // No stretch is empty, or reaches past its readings into a gap or further than it was asked to.
  claim if is_rising(pairs) {
    every found in result { has_due_ends(found.stretch, pairs, halfway) }
  }

  claim if is_rising(pairs) {
    every found in result { has_worst_shift(found, pairs) }
  }

  short_runs(pairs).map(run => run.shortfall(pairs, halfway))
}

pub proof fn halfway_only_extends(pairs: [Pair]) {
  require is_rising(pairs)
  claim if shortfalls(pairs, false) returns plain and shortfalls(pairs, true) returns extended {
    rules.are_extended(extended, plain)
  }
}

pub spec fn has_due_ends(stretch: Stretch, pairs: [Pair], halfway: Bool) -> Bool {
  (any i in 0..pairs.size {
    stretch.from <= pairs[i].off.at <= stretch.to
      and if halfway and i > 0 and are_in_one_section(pairs[i - 1], pairs[i]) {
        0 <= 2 * stretch.from - pairs[i - 1].off.at - pairs[i].off.at <= 1
      } else {
        stretch.from == pairs[i].off.at
      }
  })
    and any i in 0..pairs.size {
      stretch.from <= pairs[i].off.at <= stretch.to
        and if halfway and i + 1 < pairs.size and are_in_one_section(pairs[i], pairs[i + 1]) {
          0 <= pairs[i].off.at + pairs[i + 1].off.at - 2 * stretch.to <= 1
        } else {
          stretch.to == pairs[i].off.at
        }
    }
}

// The stretch's worst reading has its least shift. None there has less, and none before it as
// little.
pub spec fn has_worst_shift(found: Shortfall, pairs: [Pair]) -> Bool {
  (any pair in pairs {
    found.stretch.from <= pair.off.at <= found.stretch.to
      and pair.native is some(native)
      and native.potential - pair.off.potential == found.least_shift
      and pair.off.at == found.worst.at
      and pair.off.potential == found.worst.potential
  })
    and every pair in pairs {
      if found.stretch.from <= pair.off.at <= found.stretch.to and pair.native is some(native) {
        native.potential - pair.off.potential >= found.least_shift
          and if pair.off.at < found.worst.at {
            native.potential - pair.off.potential > found.least_shift
          }
      }
    }
}

pub spec fn is_rising(pairs: [Pair]) -> Bool {
  every j in 0..pairs.size {
    every i in 0..j { pairs[i].off.at < pairs[j].off.at }
  }
}

// Returns the stretches from the one that's ranked 1 to the last.
pub fn by_rank(shaded: [Shortfall]) -> List<Shortfall> {
  claim is_permutation(result, shaded)
  claim every j in 0..result.size {
    every i in 0..j {
      not listing_rules.is_worse(
        result[j].least_shift,
        result[j].stretch,
        result[i].least_shift,
        result[i].stretch,
      )
    }
  }

  shaded.sorted_by(found => (found.least_shift, -found.stretch.length(), found.stretch.from))
}

// Returns where on the line the shift can't be told: around off readings with no native potential,
// across gaps, and beyond the outermost readings. Each stretch reaches to the nearest readings
// whose shift is known, or else to the end of the line.
pub fn unknown_stretches(pairs: [Pair], line: Stretch) -> List<Stretch> {
  require pairs.size > 0
  require line.from <= pairs[0].off.at, pairs[pairs.size - 1].off.at <= line.to
  claim if is_rising(pairs) { covers_unknown(result, pairs, pairs.size, line) }
  claim if is_rising(pairs) { covers_only_unknown(result, pairs, pairs.size, line) }
  claim if is_rising(pairs) and pairs[pairs.size - 1].off.at < line.to {
    any s in result { s.from <= pairs[pairs.size - 1].off.at and s.to == line.to }
  }

  var stretches = List<Stretch>()
  for i, pair in pairs {
    invariant if i > 0 and pairs[i - 1].native is none {
      stretches.last() is some(open)
        and open.to == pairs[i - 1].off.at
        and if is_rising(pairs) { open.from <= open.to }
    }

    // Whatever is unknown among the pairs seen so far is already covered.
    invariant if is_rising(pairs) { covers_unknown(stretches, pairs, i, line) }
    invariant if is_rising(pairs) { covers_only_unknown(stretches, pairs, i, line) }
    invariant if is_rising(pairs) {
      every s in stretches { i > 0 and s.to <= pairs[i - 1].off.at }
    }

    at = pair.off.at
    if i == 0 {
      if pair.native is none or line.from < at {
        stretches.push(Stretch { from: line.from, to: at })
      }
    } else if pairs[i - 1].native is none {
      stretches[stretches.size - 1].to = at
    } else if has_gap_between(pairs[i - 1], pair) {
      stretches.push(Stretch { from: pairs[i - 1].off.at, to: at })
    }
  }

  last = pairs[pairs.size - 1]
  if last.native is none {
    stretches[stretches.size - 1].to = line.to
  } else if last.off.at < line.to {
    stretches.push(Stretch { from: last.off.at, to: line.to })
  }

  stretches
}

spec fn covers_unknown(stretches: [Stretch], pairs: [Pair], done: Int, line: Stretch) -> Bool {
  done <= pairs.size
    and (if done > 0 and line.from < pairs[0].off.at {
      any s in stretches { s.from == line.from and pairs[0].off.at <= s.to }
    })
    and (every i in 0..done {
      if pairs[i].native is none {
        any s in stretches { s.from <= pairs[i].off.at <= s.to }
      }
    })
    and (every i in 1..done {
      if pairs[i].native is none or not are_in_one_section(pairs[i - 1], pairs[i]) {
        any s in stretches { s.from <= pairs[i - 1].off.at and pairs[i].off.at <= s.to }
      }
    })
}

spec fn covers_only_unknown(stretches: [Stretch], pairs: [Pair], done: Int, line: Stretch) -> Bool {
  done <= pairs.size
    and (every s in stretches {
      s.from <= s.to
        and (s.from == line.from or any i in 0..done { pairs[i].off.at == s.from })
        and (s.to == line.to or any i in 0..done { pairs[i].off.at == s.to })
    })
    // A reading whose shift is known can only be one end of a longer stretch.
    and (every s in stretches {
      every i in 0..done {
        if pairs[i].native is not none and s.from <= pairs[i].off.at <= s.to {
          (pairs[i].off.at == s.from) != (pairs[i].off.at == s.to)
        }
      }
    })
    // The pipe between two such readings is only in a stretch if there's a gap.
    and (every s in stretches {
      every i in 1..done {
        if pairs[i].native is not none and are_in_one_section(pairs[i - 1], pairs[i]) {
          s.to <= pairs[i - 1].off.at or pairs[i].off.at <= s.from
        }
      }
    })
    and (every j in 0..stretches.size {
      every i in 0..j { stretches[i].to <= stretches[j].from }
    })
}
