// The words for what the engineer should know about the surveys.
import ./doubt { Doubts, Impossible, MissingSigns, Span, Tally, lowest_off }
import ./profile { Kind, Misaligned, Post, Profile, Surveys }
import ./ranking { by_rank }
import ./rules
import ./shortfall { required_shift }
import ./units { Millimeters, Stretch, in_meters }

pub fn describe_stretch(stretch: Stretch) -> Text {
  if stretch.from == stretch.to { return "at {in_meters(stretch.from)} m" }
  "from {in_meters(stretch.from)} to {in_meters(stretch.to)} m"
}

pub fn describe_post(post: Post) -> Text {
  claim if post.found_in is [kind] { says_is_only_in(result, post.name, kind) }

  place = "marker {post.name} at {in_meters(post.at)} m"
  if post.is_shared() { return place }

  surveys = if post.found_in.size == 1 { "survey" } else { "surveys" }
  "{place} is only in the {post.found_in.map(kind => kind.name).join(" and ")} {surveys}"
}

// Whether the line names the marker, and says that just this survey has it.
spec fn says_is_only_in(line: Text, name: Text, kind: Kind) -> Bool {
  line.starts_with("marker {name} at ") and line.ends_with(" is only in the {kind.name} survey")
}

// Names the survey that this one is aligned to.
fn aligned_to(kind: Kind) -> Str {
  if kind is :native { "this year's" } else { "the off survey" }
}

pub fn describe_misaligned(failure: Misaligned) -> Text {
  why = match failure.reason {
    :no_shared_marker => "they share no marker"
    :out_of_order(a, b) => "markers {a} and {b} aren't in the same order in both"
    :at_one_spot(a, b) => "markers {a} and {b} are at one spot in the {failure.survey.name} survey "
      + "and apart in {aligned_to(failure.survey)}"
  }

  estimates = failure.estimated.map(name => "; the place of {name} is estimated from the on survey")
  "can't align the {failure.survey.name} survey with {aligned_to(failure.survey)}: {why}"
    + estimates.join("")
}

fn describe_tally(tally: Tally) -> Text { "{tally.count} of {tally.total} readings" }

fn describe_signs(signs: MissingSigns) -> Text {
  "the {signs.survey.name} survey has {describe_tally(signs.positive)} above 0 mV: "
    + "are its minus signs missing?"
}

fn describe_on_against_off(tally: Tally) -> Text {
  "the off survey is at least as negative as the on survey at {describe_tally(tally)}: "
    + "are they swapped?"
}

fn describe_span(span: Span) -> Text {
  "markers {span.start.marker} and {span.end.marker} are "
    + "{in_meters(span.walked_length())} m apart in the {span.survey.name} survey "
    + "and {in_meters(span.aligned_length())} m in {aligned_to(span.survey)}"
}

fn describe_impossible(impossible: Impossible) -> Text {
  "the off survey has {describe_tally(impossible.readings)} below {lowest_off} mV, "
    + "the first at {in_meters(impossible.first)} m: are they real?"
}

fn describe_doubts(doubts: Doubts) -> List<Text> {
  spec first_span = doubts.signs.size + Int(doubts.on_against_off is not none)

  claim result.size == first_span + doubts.spans.size + Int(doubts.impossible is not none)
  claim every i, signs in doubts.signs { result[i] == describe_signs(signs) }
  claim if doubts.on_against_off is some(tally) {
    result[doubts.signs.size] == describe_on_against_off(tally)
  }

  claim every i, span in doubts.spans { result[first_span + i] == describe_span(span) }
  claim if doubts.impossible is some(found) { result.last() == describe_impossible(found) }

  var lines = doubts.signs.map(describe_signs)
  if doubts.on_against_off is some(tally) { lines.push(describe_on_against_off(tally)) }
  lines.append(doubts.spans.map(describe_span))
  if doubts.impossible is some(found) { lines.push(describe_impossible(found)) }
  lines
}

fn describe_cut(kind: Kind) -> Text {
  "the {kind.name} survey ends in a digit, with no line end: is it cut short?"
}

fn describe_cuts(maybe_cut: Set<Kind>) -> List<Text> {
  spec native = Int(maybe_cut.has(:native))

  claim result.size == native + Int(maybe_cut.has(:on)) + Int(maybe_cut.has(:off))
  claim if maybe_cut.has(:native) { result[0] == describe_cut(:native) }
  claim if maybe_cut.has(:on) { result[native] == describe_cut(:on) }
  claim if maybe_cut.has(:off) { result.last() == describe_cut(:off) }

  Kind.all.filter(kind => maybe_cut.has(kind)).map(describe_cut)
}

// `maybe_cut` has the surveys whose files end in a digit. Sound files may too, so that's no part of
// the profile, and the picture and the list know nothing of it.
pub fn warnings(profile: Profile, maybe_cut: Set<Kind>) -> List<Text> {
  claim every post in profile.posts {
    if post.found_in is [kind] {
      any line in result { says_is_only_in(line, post.name, kind) }
    }
  }

  claim result.size
    == describe_cuts(maybe_cut).size
      + profile.posts.count(post => not post.is_shared())
      + profile.unknown.size
      + describe_doubts(profile.doubts).size
  claim result.first_items(describe_cuts(maybe_cut).size) == describe_cuts(maybe_cut)
  claim result.last_items(describe_doubts(profile.doubts).size) == describe_doubts(profile.doubts)

  describe_cuts(maybe_cut)
    + profile.posts.filter(post => not post.is_shared()).map(describe_post)
    + profile.unknown.map(stretch => {
      "the shift is unknown {describe_stretch(stretch)}, for lack of native or off readings"
    })
    + describe_doubts(profile.doubts)
}

// Whether each marker that's in only one survey has a line that says so.
pub spec fn reports_lone_markers(lines: [Text], surveys: Surveys) -> Bool {
  every name: Text {
    if rules.surveys_with(name, surveys) is [kind] {
      any line in lines { says_is_only_in(line, name, kind) }
    }
  }
}

pub proof fn lone_markers_are_reported(
  surveys: Surveys,
  max_step: Millimeters,
  halfway: Bool,
  maybe_cut: Set<Kind>,
) {
  claim if Profile(surveys, max_step, halfway) returns profile
      and warnings(profile, maybe_cut) returns lines {
    reports_lone_markers(lines, surveys)
  }
}

pub fn summary(profile: Profile) -> Text {
  var sentences = List<Text>()
  if by_rank(profile.shortfalls).first() is some(worst) {
    count = profile.shortfalls.size.with_noun("stretch is", "stretches are")
    sentences.push("{count} short of a {required_shift} mV shift.")
    sentences.push("The worst, {describe_stretch(worst.stretch)}, falls to {worst.least_shift} mV.")
  } else {
    sentences.push("No known shift is under {required_shift} mV.")
  }

  if not profile.unknown.is_empty() {
    sentences.push(
      "The shift is unknown in {profile.unknown.size.with_noun("stretch", "stretches")}."
    )
  }

  sentences.join(" ")
}

// The picture gets passed on without the warnings, so this line of it names their kinds.
pub fn caution(doubts: Doubts) -> Text? {
  claim (result is none) == describe_doubts(doubts).is_empty()
  claim if result is some(line) {
    line.contains("minus signs") == (doubts.signs.size > 0)
      and line.contains("on against off") == (doubts.on_against_off is not none)
      and line.contains("marker distances") == (doubts.spans.size > 0)
      and line.contains("impossible readings") == (doubts.impossible is not none)
  }

  var kinds = List<Text>()
  if not doubts.signs.is_empty() { kinds.push("minus signs") }
  if doubts.on_against_off is not none { kinds.push("on against off") }
  if not doubts.spans.is_empty() { kinds.push("marker distances") }
  if doubts.impossible is not none { kinds.push("impossible readings") }
  if kinds.is_empty() { return none }

  "Check the surveys: {kinds.join(", ")}."
}
