// Says where a spot is, as a crew finds it: so far from the nearest marker.
import ./listing_rules
import ./profile { Post }
import ./units { Millimeters }

// `offset` is negative before the marker.
pub data Location { marker: Text, offset: Millimeters }

// The off survey's markers, in order of chainage and then of name. The others' places are only
// estimates.
pub type Landmarks { pub readonly posts: List<Post> }
  claim every j in 0..@posts.size {
    every i in 0..j {
      @posts[i].at <= @posts[j].at
        and if @posts[i].at == @posts[j].at { @posts[i].name <= @posts[j].name }
    }
  }

pub fn Landmarks.new(posts: [Post]) -> Landmarks {
  claim are_off_posts(result.posts, posts)

  walked = posts.filter(post => post.found_in.has(:off))
  Landmarks { posts: walked.sorted_by(post => (post.at, post.name[..])) }
}

pub spec fn are_off_posts(chosen: [Post], posts: [Post]) -> Bool {
  (every post in chosen { post.found_in.has(:off) and posts.has(post) }) and every post in posts {
    if post.found_in.has(:off) { chosen.has(post) }
  }
}

// Returns the index of the first marker that isn't before this chainage.
fn Landmarks.first_from(self, at: Millimeters) -> Int {
  @posts.partition_point(post => post.at < at)
}

// Ties go to the lower chainage, and then to the first name.
pub fn Landmarks.locate(self, spot: Millimeters) -> Location {
  claim any post in @posts {
    post.name == result.marker and post.at + result.offset == spot
  }

  claim every post in @posts { listing_rules.is_as_good(result, spot, post.name, post.at) }

  next = @first_from(spot)
  nearest = match (@posts.get(next - 1)?.at, @posts.get(next)?.at) {
    (some(behind), some(ahead)) if ahead - spot < spot - behind => ahead
    (some(behind), _) => behind
    (none, some(ahead)) => ahead
    (none, none) => panic("the off survey shares a marker with the on one")
  }

  Location { marker: @posts[@first_from(nearest)].name, offset: spot - nearest }
}
