// Builds the surveys that the tests use.
import ./profile { Profile, Surveys }
import ./survey { Reading, Survey }

// Each reading is a chainage in millimeters and a potential, and each marker a name and a chainage.
pub fn survey_of(readings: [(Int, Int)], markers: [(Text, Int)] = []) -> Survey {
  Survey {
    readings: readings.map(((at, potential)) => Reading { at, potential }),
    markers: Map.of_pairs(markers),
  }
}

// The readings are `step` millimeters apart, and start from marker A at 0.
pub fn even_survey(step: Int, potentials: [Int]) -> Survey {
  survey_of(List.filled_by(potentials.size, i => (step * i, potentials[i])), [("A", 0)])
}

// The rows are those of a file, so their chainage is in meters.
pub fn csv_survey(rows: Str) -> Survey {
  survey.parse("chainage_m,potential_mv,marker\n{rows}") catch e { panic("{e.message}") }
}

// The one survey stands for all three.
pub fn profile_of_one(line: Survey, max_step: Int = 10_000) -> Profile {
  Profile(Surveys { native: line, on: line, off: line }, max_step) catch _ {
    panic("a survey with a marker can be aligned with itself")
  }
}
