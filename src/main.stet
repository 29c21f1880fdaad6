// The command: reads three surveys of one line, and prints or saves their profile, or lists its
// stretches.
import cli
import io
import system
import ./listing { Listing }
import ./listing_csv
import ./picture
import ./profile { Kind, Profile, Surveys }
import ./report
import ./survey { Survey }
import ./units { Meters }

type Step = Meters where it > 0, "must be more than 0"

// Draws a pipeline's on, off and native potentials as an SVG profile. Each survey is a CSV file
// with the columns chainage_m, potential_mv and marker.
data Options {
  native: cli.File,  // potentials from before protection
  on: cli.File,  // this year's on potentials
  off: cli.File,  // this year's instant-off potentials
  gap: Step = 10,  // readings further apart than this have a gap between them
  width: picture.Width = 1400,  // the picture's width
  out: cli.File?,  // save the picture here, and don't print it
  list: Bool,  // print a CSV list of the stretches in place of the picture
  halfway: Bool,  // extend short stretches halfway to the next off reading, if not hatched
}

Options is cli.Cli {
  native as "--native FILE",
  on as "--on FILE",
  off as "--off FILE",
  gap as "--gap METERS",
  width as "--width PIXELS",
  out as "-o --out FILE",
  list as "--list",
  halfway as "--halfway"
}

data Inputs {
  surveys: Surveys,
  maybe_cut: Set<Kind>,  // those whose files end in a digit, and may have lost the rest of a number
}

// Why a run stopped, with its exit code.
table Cause   | exit_code: u8 {
  bad_surveys | 1
  unreadable  | 2
  bad_options | 2
  unwritable  | 3
}

data Failure { cause: Cause, message: Text }

fn cannot_write(output: Str, error: io.Error) -> Failure {
  Failure { cause: :unwritable, message: "can't write the {output}: {error}" }
}

fn read_survey(file: cli.File) -> Text {
  io.read_text(file.path()) catch e { fail Failure { cause: :unreadable, message: "{e}" } }
}

// Adds `kind` to `maybe_cut` if the file ends in a digit.
fn load(file: cli.File, kind: Kind, edit maybe_cut: Set<Kind>) -> Survey {
  text = read_survey(file)
  if text.bytes.last() is some(byte) and byte.is_digit() { maybe_cut.add(kind) }
  survey.parse(text) catch e {
    fail Failure { cause: :bad_surveys, message: "{file.path()}: {e.message}" }
  }
}

fn load_inputs(options: Options) -> Inputs {
  // Each survey comes from its own option's file, and so does what's said of its end.
  claim if succeeds {
    was_read(options.native, result.surveys.native, result.maybe_cut.has(:native))
      and was_read(options.on, result.surveys.on, result.maybe_cut.has(:on))
      and was_read(options.off, result.surveys.off, result.maybe_cut.has(:off))
  }

  var maybe_cut = Set<Kind>()
  surveys = Surveys {
    native: load(options.native, :native, edit maybe_cut),
    on: load(options.on, :on, edit maybe_cut),
    off: load(options.off, :off, edit maybe_cut),
  }

  Inputs { surveys, maybe_cut }
}

fn refuse_to_overwrite_surveys(options: Options) {
  out = options.out else return
  files = [options.native, options.on, options.off]
  for file in files {
    is_same = io.is_same_file(out.path(), file.path()) catch e {
      // Either name may be at fault. It's --out only if the surveys can be read.
      for input in files { _ = read_survey(input) }
      fail cannot_write("picture", e)
    }

    if is_same {
      fail Failure { cause: :bad_options, message: "--out is one of the surveys" }
    }
  }
}

fn warn(warnings: [Text]) {
  claim Log.line.calls.size == warnings.size

  for warning in warnings { Log.line("shift-profile: {system.unquoted_line(warning)}") }
}

fn run(options: Options) {
  // The rules were proved of one profile, which is made as asked. All the output comes from it.
  claim before Profile.new(surveys, max_step, halfway) {
    are_loaded(surveys, options) and max_step == options.gap.units and halfway == options.halfway
  }

  claim before warn(lines) { are_the_warnings(lines) }
  claim before picture.draw(drawn, _) { is_the_profile(drawn) }
  claim before Listing.new(listed) { is_the_profile(listed) }
  claim before io.write_stdout(printed) { is_the_list(printed) }

  // The warnings go out first, then any picture that was asked for, and then the list.
  claim before io.save_or_print(_, _) { has_reported_lone_markers() }
  claim before io.write_stdout(_) {
    has_reported_lone_markers() and (options.out is none or io.save_or_print returned _)
  }

  refuse_to_overwrite_surveys(options)
  inputs = load_inputs(options)
  profile = Profile(inputs.surveys, options.gap.units, options.halfway) catch e {
    fail Failure { cause: :bad_surveys, message: report.describe_misaligned(e) }
  }

  warn(report.warnings(profile, inputs.maybe_cut))
  if not options.list or options.out is not none {
    svg = picture.draw(profile, options.width)
    io.save_or_print(options.out?.path(), add => add(svg)) catch e {
      fail cannot_write("picture", e)
    }
  }

  // This comes last, so that nothing is printed if the picture can't be saved.
  if options.list {
    io.write_stdout(listing_csv.write(Listing(profile))) catch e { fail cannot_write("list", e) }
  }
}

fn main() -> u8 {
  options = cli.read<Options>("shift-profile") catch e { return cli.report(e) }
  run(options) catch e {
    return io.report(e.cause.exit_code, "shift-profile: {system.unquoted_line(e.message)}")
  }

  0
}

// The rest are terms for claims, about the calls that have been made so far.

spec fn was_read(file: cli.File, parsed: Survey, ends_in_digit: Bool) -> Bool {
  any read_survey(source) returned text {
    source == file
      and survey.parse(text) returns read
      and identical(read, parsed)
      and ends_in_digit == (text.size > 0 and '0' <= text[text.size - 1] <= '9')
  }
}

spec fn are_loaded(surveys: Surveys, options: Options) -> Bool {
  last load_inputs(given) returned inputs
    and given == options
    and identical(inputs.surveys, surveys)
}

spec fn is_the_profile(profile: Profile) -> Bool {
  last Profile.new returned made and identical(made, profile)
}

spec fn are_the_warnings(lines: [Text]) -> Bool {
  last load_inputs returned inputs
    and last report.warnings(reported, maybe_cut) returned due
    and is_the_profile(reported)
    and identical(maybe_cut, inputs.maybe_cut)
    and lines == due
}

spec fn is_the_list(printed: [u8]) -> Bool {
  last Listing.new returned made
    and last listing_csv.write(written) returned csv
    and made == written
    and printed == csv.bytes
}

spec fn has_reported_lone_markers() -> Bool {
  last Profile.new(surveys, _, _) returned _
    and last warn(lines) returned _
    and report.reports_lone_markers(lines, surveys)
}
