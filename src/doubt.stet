// Finds surveys that can't be right. A doubt is only reported, and changes nothing else.
import ./profile { Kind }
import ./survey { Survey }
import ./trace { Trace }

// So many readings, out of so many.
pub data Tally { count: Int, total: Int }

pub data MissingSigns { survey: Kind, positive: Tally }

pub data Doubts {
  signs: List<MissingSigns>,
  swap: Tally?,  // the off readings that are at least as negative as the on trace
}

fn Tally.is_majority(self) -> Bool { 2 * @count > @total }

pub fn missing_signs(kind: Kind, survey: Survey) -> List<MissingSigns> {
  positive = Tally {
    count: survey.readings.count(reading => reading.potential > 0),
    total: survey.readings.size,
  }

  if positive.is_majority() { [MissingSigns { survey: kind, positive }] } else { [] }
}

// The on potential is rounded down, so it's under a whole number exactly when the exact one is.
pub fn swap(on: Trace, off: Trace) -> Tally? {
  as_negative = Tally {
    count: off.points.count(point => {
      on.point_at(point.at) is some(found) and point.potential <= found.potential
    }),
    total: off.points.count(point => on.point_at(point.at) is not none),
  }

  if as_negative.is_majority() { as_negative } else { none }
}
