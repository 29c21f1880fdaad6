// Shows that the list is true of the profile, and of the surveys as they were walked.
part of listing

proof fn keeps_each_stretch(rows: [Row], short: [Row], unknown: [Row], profile: Profile) {
  require is_permutation(rows, short + unknown)
  require every row in short { row.status is not :unknown }
  require every row in unknown { row.status is :unknown }
  require is_permutation(
    short.map(row => row.stretch),
    profile.shortfalls.map(found => found.stretch),
  )
  require unknown.map(row => row.stretch) == profile.unknown
  claim listing_rules.has_each_stretch_once(rows, profile.shortfalls, profile.unknown)

  permutation_filter(rows, short + unknown, row => row.status is not :unknown)
  permutation_filter(rows, short + unknown, row => row.status is :unknown)
  prove (short + unknown).filter(row => row.status is not :unknown) == short
  permutation_map(rows.filter(row => row.status is not :unknown), short, row => row.stretch)
  permutation_map(rows.filter(row => row.status is :unknown), unknown, row => row.stretch)
}
