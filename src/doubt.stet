// Finds surveys that can't be right. A doubt is only reported, and changes nothing else.
import ./profile { Kind }
import ./survey { Survey }

// So many readings, out of so many.
pub data Tally { count: Int, total: Int }

pub data MissingSigns { survey: Kind, positive: Tally }

pub data Doubts { signs: List<MissingSigns> }

fn Tally.is_majority(self) -> Bool { 2 * @count > @total }

pub fn missing_signs(kind: Kind, survey: Survey) -> List<MissingSigns> {
  positive = Tally {
    count: survey.readings.count(reading => reading.potential > 0),
    total: survey.readings.size,
  }

  if positive.is_majority() { [MissingSigns { survey: kind, positive }] } else { [] }
}
