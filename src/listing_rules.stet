// What's claimed of the list, in the words of its reader. These call none of the code that they
// judge.
import ./landmarks { Location }

// This marker is no better a one to measure the spot from. Nearer is better, then a lower chainage,
// and then an earlier name. Texts compare by their UTF-8 bytes, which is by code points.
pub spec fn is_as_good(location: Location, spot: Int, name: Text, at: Int) -> Bool {
  chosen_at = spot - location.offset
  if chosen_at == at { return location.marker <= name }

  (distance, other) = (max(location.offset, -location.offset), max(spot - at, at - spot))
  distance < other or (distance == other and chosen_at < at)
}
