// Finds surveys that can't be right. A doubt is only reported, and changes nothing else.
import ./alignment { Alignment, Tie }
import ./profile { Kind }
import ./survey { Survey }
import ./trace { Trace }
import ./units { Millimeters }

// Alignment may change the distance between two markers by this much, or by a tenth if that's more.
const allowed_change: Millimeters = 10_000

// So many readings, out of so many.
pub data Tally { count: Int, total: Int }

pub data MissingSigns { survey: Kind, positive: Tally }

// The pipe between two neighboring shared markers of a survey that's aligned to another.
pub data Span { survey: Kind, start: Tie, end: Tie }

pub data Doubts {
  signs: List<MissingSigns>,
  swap: Tally?,  // the off readings that are at least as negative as the on trace
  spans: List<Span>,
}

pub fn Span.walked_length(self) -> Millimeters { @end.from - @start.from }
pub fn Span.aligned_length(self) -> Millimeters { @end.to - @start.to }

fn Span.is_distorted(self) -> Bool {
  change = (@aligned_length() - @walked_length()).abs()
  change > allowed_change and 10 * change > @aligned_length()
}

fn Tally.is_majority(self) -> Bool { 2 * @count > @total }

pub fn missing_signs(kind: Kind, survey: Survey) -> List<MissingSigns> {
  positive = Tally {
    count: survey.readings.count(reading => reading.potential > 0),
    total: survey.readings.size,
  }

  if positive.is_majority() { [MissingSigns { survey: kind, positive }] } else { [] }
}

// The on potential is rounded down, so it's under a whole number exactly when the exact one is.
pub fn swap(on: Trace, off: Trace) -> Tally? {
  as_negative = Tally {
    count: off.points.count(point => {
      on.point_at(point.at) is some(found) and point.potential <= found.potential
    }),
    total: off.points.count(point => on.point_at(point.at) is not none),
  }

  if as_negative.is_majority() { as_negative } else { none }
}

pub fn distorted_spans(kind: Kind, alignment: Alignment) -> List<Span> {
  var spans = List<Span>()
  for i in 1..alignment.ties.size {
    span = Span { survey: kind, start: alignment.ties[i - 1], end: alignment.ties[i] }
    if span.is_distorted() { spans.push(span) }
  }

  spans
}
