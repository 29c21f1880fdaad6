// Shows that the list is true of the profile, and of the surveys as they were walked.
part of listing

proof fn keeps_each_stretch(rows: [Row], short: [Row], unknown: [Row], profile: Profile) {
  require is_permutation(rows, short + unknown)
  require every row in short { row.status is not :unknown }
  require every row in unknown { row.status is :unknown }
  require is_permutation(
    short.map(row => row.stretch),
    profile.shortfalls.map(found => found.stretch),
  )
  require unknown.map(row => row.stretch) == profile.unknown
  claim listing_rules.has_each_stretch_once(rows, profile.shortfalls, profile.unknown)

  permutation_filter(rows, short + unknown, row => row.status is not :unknown)
  permutation_filter(rows, short + unknown, row => row.status is :unknown)
  prove (short + unknown).filter(row => row.status is not :unknown) == short
  permutation_map(rows.filter(row => row.status is not :unknown), short, row => row.stretch)
  permutation_map(rows.filter(row => row.status is :unknown), unknown, row => row.stretch)
}

spec fn is_located_among(location: Location, spot: Int, posts: [Post]) -> Bool {
  (any post in posts {
    post.found_in.has(:off) and post.name == location.marker and post.at + location.offset == spot
  })
    and every post in posts {
      if post.found_in.has(:off) { listing_rules.is_as_good(location, spot, post.name, post.at) }
    }
}

// The row says what the profile does. `rows_are_true` carries that over to the surveys.
spec fn is_from_profile(row: Row, profile: Profile) -> Bool {
  match row.status {
    :short(_, worst) => is_located_among(row.location, worst.at, profile.posts)
      and (any found in profile.shortfalls {
        found.stretch == row.stretch
          and found.least_shift == worst.shift
          and found.worst.at == worst.at
          and found.worst.potential == worst.off
      })
      and worst.native == worst.off + worst.shift
      and profile.on.point_at(worst.at) returns _
      and worst.on == profile.on.point_at(worst.at)?.potential
    :unknown => is_located_among(row.location, row.stretch.from, profile.posts)
  }
}

proof fn posts_follow_markers(location: Location, spot: Int, surveys: Surveys, profile: Profile) {
  require rules.is_aligned(profile, surveys), rules.lists_every_marker(profile.posts, surveys)
  require is_located_among(location, spot, profile.posts)
  claim listing_rules.is_located(location, spot, surveys.off.markers)
}

proof fn row_follows_walks(row: Row, surveys: Surveys, profile: Profile, max_step: Int) {
  spec native = walked(surveys.native, profile.native, max_step)
  spec on = walked(surveys.on, profile.on, max_step)
  spec off = walked(surveys.off, profile.off, max_step)

  require rules.is_aligned(profile, surveys), rules.lists_every_marker(profile.posts, surveys)
  require on.is_traced(), is_from_profile(row, profile)
  require every found in profile.shortfalls { rules.gives_worst_shift(found, native, off) }

  claim listing_rules.is_true_row(row, surveys, profile, max_step)

  match row.status {
    :short(_, worst) => {
      posts_follow_markers(row.location, worst.at, surveys, profile)

      // The row has an on potential exactly where the on survey does.
      walk.covers_as_walked(surveys.on, profile.on, max_step, worst.at)
      if worst.on is some(potential) {
        walk.rounding_changes_no_side(surveys.on, profile.on, max_step, worst.at, potential)
      }
    }
    :unknown => posts_follow_markers(row.location, row.stretch.from, surveys, profile)
  }
}
