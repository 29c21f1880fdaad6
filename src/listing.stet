// Lists the stretches for the crew that has to dig.
part proofs/listing

import ./landmarks { Landmarks, Location, are_off_posts }
import ./listing_rules
import ./profile { Post, Profile, Surveys }
import ./ranking { by_rank }
import ./report
import ./rules
import ./shortfall { Shortfall }
import ./units { Millimeters, Millivolts, Stretch }
import ./walk { walked }

// A short stretch's worst reading, with the three potentials at that spot.
pub data Worst {
  at: Millimeters,
  shift: Millivolts,
  native: Millivolts,
  off: Millivolts,
  on: Millivolts?,
}

pub type Status = short(rank: Int, worst: Worst) | unknown

// `location` is that of the worst reading, or of the start of an unknown stretch.
pub data Row { status: Status, stretch: Stretch, location: Location }

pub data Listing {
  caution: Text?,
  rows: List<Row>,
  total_short: Millimeters,
  total_unknown: Millimeters,
  whole_line: Stretch,
}

fn worst_of(found: Shortfall, profile: Profile) -> Worst {
  Worst {
    at: found.worst.at,
    shift: found.least_shift,
    native: found.worst.potential + found.least_shift,
    off: found.worst.potential,
    on: profile.on.point_at(found.worst.at)?.potential,
  }
}

fn short_rows(profile: Profile, landmarks: Landmarks) -> List<Row> {
  proved require are_off_posts(landmarks.posts, profile.posts)
  claim is_permutation(
    result.map(row => row.stretch),
    profile.shortfalls.map(found => found.stretch),
  )

  claim every row in result { row.status is not :unknown }
  claim listing_rules.are_ranked(result, profile.shortfalls.size)
  claim listing_rules.share_no_rank(result)
  claim every row in result { is_from_profile(row, profile) }

  ranked = by_rank(profile.shortfalls)
  rows = List.filled_by(ranked.size, i => Row {
    status: :short(i + 1, worst_of(ranked[i], profile)),
    stretch: ranked[i].stretch,
    location: landmarks.locate(ranked[i].worst.at),
  })

  prove rows.map(row => row.stretch) == ranked.map(found => found.stretch)
  rows
}

fn unknown_rows(profile: Profile, landmarks: Landmarks) -> List<Row> {
  profile.unknown.map(stretch => {
    Row { status: :unknown, stretch, location: landmarks.locate(stretch.from) }
  })
}

pub fn Listing.new(profile: Profile) -> Listing {
  // src/listing_rules.stet spells out the terms of these claims.
  claim listing_rules.has_each_stretch_once(result.rows, profile.shortfalls, profile.unknown)
  claim listing_rules.are_in_order(result.rows)
  claim listing_rules.adds_up(result)
  claim listing_rules.are_ranked(result.rows, profile.shortfalls.size)
  claim listing_rules.share_no_rank(result.rows)
  claim every row in result.rows { is_from_profile(row, profile) }
  claim result.whole_line == profile.extent and result.caution == report.caution(profile.doubts)

  landmarks = Landmarks(profile.posts)
  (short, unknown) = (short_rows(profile, landmarks), unknown_rows(profile, landmarks))
  rows = (short + unknown).sorted_by(row => (row.stretch.from, row.stretch.to))
  proof keeps_each_stretch(rows, short, unknown, profile)
  Listing {
    caution: report.caution(profile.doubts),
    total_short: short.sum(row => row.stretch.length()),
    total_unknown: unknown.sum(row => row.stretch.length()),
    rows,
    whole_line: profile.extent,
  }
}

// Each row is true of the surveys as they were walked, and not just of the profile.
pub proof fn rows_are_true(surveys: Surveys, max_step: Millimeters, halfway: Bool) {
  claim if Profile(surveys, max_step, halfway) returns profile
      and Listing(profile) returns listing {
    every row in listing.rows { listing_rules.is_true_row(row, surveys, profile, max_step) }
  }

  if Profile(surveys, max_step, halfway) returns profile and Listing(profile) returns listing {
    prove every row in listing.rows {
      listing_rules.is_true_row(row, surveys, profile, max_step)
    } by {
      row_follows_walks(row, surveys, profile, max_step)
    }
  }
}
