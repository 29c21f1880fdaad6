// The lemmas behind the claims in doubt.stet.
part of doubt

proof fn answers_follow_walk(on: Survey, trace: Trace, off: Survey, max_step: Int) {
  spec on_walk = walked(on, trace, max_step)

  require on_walk.is_traced()
  require every reading in off.readings { is_as_negative(reading, trace) returns _ }

  claim off.readings.map(reading => is_as_negative(reading, trace))
    == off.readings.map(reading => due_answer(reading, on_walk))

  prove every reading in off.readings {
    is_as_negative(reading, trace) == due_answer(reading, on_walk)
  } by {
    walk.covers_as_walked(on, trace, max_step, reading.at)
    walk.rounding_changes_no_side(on, trace, max_step, reading.at, reading.potential)
  }
}

// Counting the answers is the same as counting the readings that give them.
proof fn counts_due_answers(off: [Reading], on: Walk) {
  spec answers = off.map(reading => due_answer(reading, on))

  claim answers.count(answer => answer is not none) == off.count(reading => on.covers(reading.at))
  claim answers.count(answer => answer == true) == off.count(
    reading => on.covers(reading.at) and not on.is_under(reading.at, reading.potential)
  )
}

spec fn due_answer(off: Reading, on: Walk) -> Bool? {
  if on.covers(off.at) { not on.is_under(off.at, off.potential) } else { none }
}

// The spans are the distorted ones among the first `done` ties.
spec fn are_spans_of_ties(spans: [Span], kind: Kind, ties: [Tie], done: Int) -> Bool {
  done <= ties.size
    and (every span in spans {
      span.survey == kind and any i in 1..done {
        span.start == ties[i - 1] and span.end == ties[i] and is_distorted_before(ties, i)
      }
    })
    and (every i in 1..done {
      if is_distorted_before(ties, i) {
        any span in spans { span.start == ties[i - 1] and span.end == ties[i] }
      }
    })
    and every j in 0..spans.size {
      every i in 0..j { spans[i].end.from <= spans[j].start.from }
    }
}

spec fn is_distorted_before(ties: [Tie], i: Int) -> Bool {
  0 < i < ties.size
    and rules.changes_too_much(ties[i].from - ties[i - 1].from, ties[i].to - ties[i - 1].to)
}

proof fn spans_follow_ties(kind: Kind, by: Alignment, moving: Markers, fixed: Markers) {
  require are_shared_markers(by.ties, moving, fixed)
  claim if distorted_spans_in(kind, by) returns spans {
    rules.are_distorted_spans(spans, kind, moving, fixed)
  }
}

proof fn spans_follow_markers(surveys: Surveys, alignments: Alignments) {
  require are_alignments_of(alignments, surveys)
  claim if distorted_spans_in(:native, alignments.native) returns native
      and distorted_spans_in(:on, alignments.on) returns on {
    rules.are_all_distorted_spans(native + on, surveys)
  }

  spans_follow_ties(:native, alignments.native, surveys.native.markers, alignments.current)

  // The on survey's spans are found in the same way, against the off survey's markers.
  spans_follow_ties(:on, alignments.on, surveys.on.markers, surveys.off.markers)

  // The list splits where the native survey's spans end.
  if distorted_spans_in(:native, alignments.native) returns native
      and distorted_spans_in(:on, alignments.on) returns on {
    spans = native + on
    prove rules.are_distorted_spans(
      spans[..native.size],
      :native,
      surveys.native.markers,
      alignments.current,
    )
    prove rules.are_distorted_spans(
      spans[native.size..],
      :on,
      surveys.on.markers,
      surveys.off.markers,
    )
  }
}
