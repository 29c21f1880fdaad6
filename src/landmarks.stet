// Says where a spot is, as a crew finds it: so far from the nearest marker.
import ./profile { Post }
import ./units { Millimeters }

// `offset` is negative before the marker.
pub data Location { marker: Text, offset: Millimeters }

// The off survey's markers, in order of chainage and then of name. The others' places are only
// estimates.
pub type Landmarks { posts: List<Post> }

pub fn Landmarks.new(posts: [Post]) -> Landmarks {
  walked = posts.filter(post => post.found_in.has(:off))
  Landmarks { posts: walked.sorted_by(post => (post.at, post.name[..])) }
}

// Returns the index of the first marker that isn't before this chainage.
fn Landmarks.first_from(self, at: Millimeters) -> Int {
  @posts.partition_point(post => post.at < at)
}

// Ties go to the lower chainage, and then to the first name.
pub fn Landmarks.locate(self, spot: Millimeters) -> Location {
  next = @first_from(spot)
  nearest = match (@posts.get(next - 1)?.at, @posts.get(next)?.at) {
    (some(behind), some(ahead)) if ahead - spot < spot - behind => ahead
    (some(behind), _) => behind
    (none, some(ahead)) => ahead
    (none, none) => panic("the off survey shares a marker with the on one")
  }

  Location { marker: @posts[@first_from(nearest)].name, offset: spot - nearest }
}
