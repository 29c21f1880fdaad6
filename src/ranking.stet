// Orders the short stretches from the worst to the least bad.
import ./listing_rules
import ./shortfall { Shortfall }

// Returns the stretches from the one that's ranked 1 to the last.
pub fn by_rank(shortfalls: [Shortfall]) -> List<Shortfall> {
  claim is_permutation(result, shortfalls)
  claim every j in 0..result.size {
    every i in 0..j {
      not listing_rules.is_worse(
        result[j].least_shift,
        result[j].stretch,
        result[i].least_shift,
        result[i].stretch,
      )
    }
  }

  shortfalls.sorted_by(found => (found.least_shift, -found.stretch.length(), found.stretch.from))
}
