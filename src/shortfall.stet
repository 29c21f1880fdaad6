// Finds the stretches to shade, where the shift falls short.
import ./pair { Pair, are_in_one_section, is_rising, is_shift_known_between }
import ./rules
import ./survey { Reading }
import ./units { Millimeters, Millivolts, Stretch }

pub const required_shift: Millivolts = 100

pub type Verdict = protected | short | unknown

// A run of neighboring pairs. `first` and `last` are the indexes of its ends, which it includes.
data Run { first: Size, last: Size }

pub data Shortfall {
  stretch: Stretch,
  least_shift: Millivolts,
  worst: Reading,  // the first off reading with that shift
}

fn known_shift(pair: Pair) -> Millivolts {
  pair.shift() else panic("a reading that falls short has a shift")
}

fn verdict(pair: Pair) -> Verdict {
  claim result == due_verdict(pair)

  shift = pair.shift() else return :unknown
  if shift < required_shift { :short } else { :protected }
}

// Returns the longest runs of pairs that fall short and have no gap among them.
fn short_runs(pairs: [Pair]) -> List<Run> {
  claim are_short_runs(pairs, pairs.size, result)

  var runs = List<Run>()
  for i, pair in pairs {
    // The runs are always the whole answer for the pairs seen so far.
    invariant are_short_runs(pairs, i, runs)

    if verdict(pair) is not :short { continue }

    if runs.last() is some(run)
        and run.last == i - 1
        and is_shift_known_between(pairs[i - 1], pair) {
      runs[runs.size - 1].last = i
    } else {
      runs.push(Run { first: i, last: i })
    }
  }

  runs
}

// Returns how far a short reading reaches toward its neighbor. It doesn't reach into hatched pipe.
fn halfway_to(short: Pair, neighbor: Pair) -> Millimeters {
  at = short.off.at
  if not is_shift_known_between(short, neighbor) { return at }

  at + (neighbor.off.at - at) / 2  // On either side, this rounds toward the reading.
}

fn Run.stretch(self, pairs: [Pair], halfway: Bool) -> Stretch {
  (first, last) = (pairs[@first], pairs[@last])
  Stretch {
    from: if halfway and @first > 0 { halfway_to(first, pairs[@first - 1]) } else { first.off.at },
    to: if halfway and @last < pairs.size - 1 {
      halfway_to(last, pairs[@last + 1])
    } else {
      last.off.at
    },
  }
}

fn Run.shortfall(self, pairs: [Pair], halfway: Bool) -> Shortfall {
  claim result.stretch == @stretch(pairs, halfway)
  claim every i in @first..=@last {
    if pairs[i].native is some(native) {
      result.least_shift <= native.potential - pairs[i].off.potential
    }
  }

  claim any i in @first..=@last {
    pairs[i].native is some(native)
      and result.least_shift == native.potential - pairs[i].off.potential
      and result.worst.at == pairs[i].off.at
      and result.worst.potential == pairs[i].off.potential
      and every j in @first..i {
        if pairs[j].native is some(earlier) {
          result.least_shift < earlier.potential - pairs[j].off.potential
        }
      }
  }

  worst = pairs[@first..=@last].min_by(pair => known_shift(pair)) else panic("a run isn't empty")
  Shortfall {
    stretch: @stretch(pairs, halfway),
    least_shift: known_shift(worst),
    worst: Reading { at: worst.off.at, potential: worst.off.potential },
  }
}

// Returns the stretches to shade. Each goes from its first short reading to its last, and with
// `halfway`, on toward the readings beyond those.
pub fn shortfalls(pairs: [Pair], halfway: Bool = false) -> List<Shortfall> {
  // This is by chainage, as the engineer sees it, where the claim on `short_runs` is by index.
  claim if is_rising(pairs) {
    every pair in pairs {
      (due_verdict(pair) is :short)
        == any found in result { found.stretch.from <= pair.off.at <= found.stretch.to }
    }
  }

  claim if is_rising(pairs) {
    every j in 0..result.size {
      every i in 0..j { result[i].stretch.to < result[j].stretch.from }
    }
  }

  // Two neighbors share a stretch exactly when both are short and no gap is between them.
  claim if is_rising(pairs) {
    every i in 1..pairs.size {
      (due_verdict(pairs[i - 1]) is :short
          and due_verdict(pairs[i]) is :short
          and are_in_one_section(pairs[i - 1], pairs[i]))
        == any found in result {
          found.stretch.from <= pairs[i - 1].off.at and pairs[i].off.at <= found.stretch.to
        }
    }
  }

  // No stretch is empty, or reaches past its readings into a gap or further than it was asked to.
  claim if is_rising(pairs) {
    every found in result { has_due_ends(found.stretch, pairs, halfway) }
  }

  claim if is_rising(pairs) {
    every found in result { has_worst_shift(found, pairs) }
  }

  short_runs(pairs).map(run => run.shortfall(pairs, halfway))
}

pub proof fn halfway_only_extends(pairs: [Pair]) {
  require is_rising(pairs)
  claim if shortfalls(pairs, false) returns plain and shortfalls(pairs, true) returns extended {
    rules.are_extended(extended, plain)
  }
}

// The rest are terms for claims.

// The rule as SPEC.md gives it, in exact arithmetic.
pub spec fn due_verdict(pair: Pair) -> Verdict {
  native = pair.native else return :unknown
  if native.potential - pair.off.potential < 100 { :short } else { :protected }
}

spec fn are_short_runs(pairs: [Pair], done: Int, runs: [Run]) -> Bool {
  done <= pairs.size
    and (every run in runs { run.first <= run.last < done })
    // A pair is in a run exactly when it falls short.
    and (every run in runs {
      every i in run.first..=run.last { due_verdict(pairs[i]) is :short }
    })
    and (every i in 0..done {
      if due_verdict(pairs[i]) is :short {
        any run in runs { run.first <= i <= run.last }
      }
    })
    // Runs never overlap.
    and (every j in 0..runs.size {
      every i in 0..j { runs[i].last < runs[j].first }
    })
    // No run crosses a gap.
    and (every run in runs {
      every i in run.first..=run.last { are_in_one_section(pairs[run.first], pairs[i]) }
    })
    // Only a gap keeps two runs that touch from being one.
    and (every i in 1..runs.size {
      if runs[i - 1].last + 1 == runs[i].first {
        not are_in_one_section(pairs[runs[i - 1].last], pairs[runs[i].first])
      }
    })
}

pub spec fn has_due_ends(stretch: Stretch, pairs: [Pair], halfway: Bool) -> Bool {
  (any i in 0..pairs.size {
    stretch.from <= pairs[i].off.at <= stretch.to
      and if halfway and i > 0 and are_in_one_section(pairs[i - 1], pairs[i]) {
        0 <= 2 * stretch.from - pairs[i - 1].off.at - pairs[i].off.at <= 1
      } else {
        stretch.from == pairs[i].off.at
      }
  })
    and any i in 0..pairs.size {
      stretch.from <= pairs[i].off.at <= stretch.to
        and if halfway and i + 1 < pairs.size and are_in_one_section(pairs[i], pairs[i + 1]) {
          0 <= pairs[i].off.at + pairs[i + 1].off.at - 2 * stretch.to <= 1
        } else {
          stretch.to == pairs[i].off.at
        }
    }
}

// The stretch's worst reading has its least shift. None there has less, and none before it as
// little.
pub spec fn has_worst_shift(found: Shortfall, pairs: [Pair]) -> Bool {
  (any pair in pairs {
    found.stretch.from <= pair.off.at <= found.stretch.to
      and pair.native is some(native)
      and native.potential - pair.off.potential == found.least_shift
      and pair.off.at == found.worst.at
      and pair.off.potential == found.worst.potential
  })
    and every pair in pairs {
      if found.stretch.from <= pair.off.at <= found.stretch.to and pair.native is some(native) {
        native.potential - pair.off.potential >= found.least_shift
          and if pair.off.at < found.worst.at {
            native.potential - pair.off.potential > found.least_shift
          }
      }
    }
}
