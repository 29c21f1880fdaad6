// Finds surveys that can't be right. A doubt is only reported, and changes nothing else.
part proofs/doubt

import ./alignment { Alignment, Tie, are_shared_markers }
import ./profile { Alignments, Kind, Surveys, are_alignments_of }
import ./rules
import ./survey { Markers, Reading, Survey }
import ./trace { Trace }
import ./units { Millimeters, Millivolts }
import ./walk { Walk, walked }

// Alignment may change the distance between two markers by this much, or by a tenth if that's more.
const allowed_change: Millimeters = 10_000

// An off reading below this is more likely a typing slip, or a logger's code for "no reading".
pub const lowest_off: Millivolts = -3000

// So many readings, out of so many.
pub data Tally { count: Int, total: Int }

pub data MissingSigns { survey: Kind, positive: Tally }

// The pipe between two neighboring shared markers of a survey that's aligned to another.
pub data Span { survey: Kind, start: Tie, end: Tie }

// The off readings that are below `lowest_off`, and the chainage of the first.
pub data Impossible { readings: Tally, first: Millimeters }

pub data Doubts {
  signs: List<MissingSigns>,
  on_against_off: Tally?,  // the off readings that are at least as negative as the on trace
  spans: List<Span>,
  impossible: Impossible?,
}

// `on` is the on survey's trace after alignment. Each of these four functions claims its own rule.
pub fn Doubts.new(surveys: Surveys, alignments: Alignments, on: Trace) -> Doubts {
  Doubts {
    signs: missing_signs(surveys),
    on_against_off: on_against_off(surveys, on),
    spans: distorted_spans(surveys, alignments),
    impossible: impossible_readings(surveys.off),
  }
}

pub fn Span.walked_length(self) -> Millimeters { @end.from - @start.from }
pub fn Span.aligned_length(self) -> Millimeters { @end.to - @start.to }

fn Span.is_distorted(self) -> Bool {
  change = (@aligned_length() - @walked_length()).abs()
  change > allowed_change and 10 * change > @aligned_length()
}

fn Tally.is_majority(self) -> Bool { 2 * @count > @total }

fn missing_signs_in(kind: Kind, survey: Survey) -> List<MissingSigns> {
  positive = Tally {
    count: survey.readings.count(reading => reading.potential > 0),
    total: survey.readings.size,
  }

  if positive.is_majority() { [MissingSigns { survey: kind, positive }] } else { [] }
}

fn missing_signs(surveys: Surveys) -> List<MissingSigns> {
  claim rules.are_missing_signs(result, surveys)

  missing_signs_in(:native, surveys.native)
    + missing_signs_in(:on, surveys.on)
    + missing_signs_in(:off, surveys.off)
}

// Returns none where the on trace has no potential. Elsewhere that's rounded down, so it's under a
// whole number of millivolts exactly when the unrounded one is.
fn is_as_negative(off: Reading, on: Trace) -> Bool? {
  off.potential <= (try on.point_at(off.at)).potential
}

fn on_against_off(surveys: Surveys, on: Trace) -> Tally? {
  claim every max_step: Int {
    on_walk = walked(surveys.on, on, max_step)
    if on_walk.is_traced() { rules.is_on_against_off(result, on_walk, surveys.off) }
  } by {
    if walked(surveys.on, on, max_step).is_traced() {
      answers_follow_walk(surveys.on, on, surveys.off, max_step)
      counts_due_answers(surveys.off.readings, walked(surveys.on, on, max_step))
    }
  }

  compared = surveys.off.readings.map(reading => is_as_negative(reading, on))
  as_negative = Tally {
    count: compared.count(answer => answer == true),
    total: compared.count(answer => answer is not none),
  }

  if as_negative.is_majority() { as_negative } else { none }
}

fn distorted_spans_in(kind: Kind, alignment: Alignment) -> List<Span> {
  claim are_spans_of_ties(result, kind, alignment.ties, alignment.ties.size)

  var spans = List<Span>()
  for i in 1..alignment.ties.size {
    span = Span { survey: kind, start: alignment.ties[i - 1], end: alignment.ties[i] }
    if span.is_distorted() { spans.push(span) }
  }

  spans
}

fn distorted_spans(surveys: Surveys, alignments: Alignments) -> List<Span> {
  claim if are_alignments_of(alignments, surveys) {
    rules.are_all_distorted_spans(result, surveys)
  } by {
    spans_follow_markers(surveys, alignments)
  }

  distorted_spans_in(:native, alignments.native) + distorted_spans_in(:on, alignments.on)
}

fn is_impossible(off: Reading) -> Bool { off.potential < lowest_off }

fn impossible_readings(off: Survey) -> Impossible? {
  claim rules.are_impossible_readings(result, off)

  first = try off.readings.first_where(is_impossible)
  Impossible {
    readings: Tally { count: off.readings.count(is_impossible), total: off.readings.size },
    first: first.at,
  }
}
