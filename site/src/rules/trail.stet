// A track as a table of where it is at each millimeter, for measuring between dancers. Places and
// distances are in whole micrometers, so that no rounding can hide a near pass.
import ./stage { longest_side }
import ./track { Track, mm_per_cm }
import ./vector { rounded }

pub const um_per_cm = 10_000

// A trail may end a millimeter or two past the largest stage's edge.
const farthest = (longest_side + 1) * um_per_cm

type Place = Int where -farthest <= it <= farthest
type Apart = Int where 0 <= it <= 2 * farthest

// One coordinate of each place, and how much it has `moved` on the way there, to and fro.
type Axis { places: List<Place>, moved: List<Int> }
  claim @moved.size == @places.size and accounts_for(@moved, @places)

spec fn accounts_for(moved: [Int], places: [Place]) -> Bool {
  every later in 0..moved.size {
    every earlier in 0..later {
      (places[later] - places[earlier]).abs() <= moved[later] - moved[earlier]
    }
  }
}

fn Axis.new(take places: List<Place>) -> Axis {
  var moved = List<Int>()
  for i, place in places {
    invariant moved.size == i and accounts_for(moved, places)

    moved.push(if i == 0 { 0 } else { moved[i - 1] + (place - places[i - 1]).abs() })
  }

  Axis { places, moved }
}

// Code that looked past the end of a trail would panic, so no claim rests on the 0.
spec fn Axis.at(self, along: Int) -> Place { @places.get(along) else 0 }

// From so many millimeters along a track to so many, including both.
pub data Stretch { from: Int, to: Int }

// The least and the most that the coordinate can be. To go beyond its ends, it has to come back.
fn Axis.bounds(self, stretch: Stretch) -> (Int, Int) {
  claim every along in stretch.from..=stretch.to { result.0 <= @at(along) <= result.1 }
  claim if stretch.from == stretch.to { result.0 == result.1 }

  ends = @places[stretch.from] + @places[stretch.to]
  moved = @moved[stretch.to] - @moved[stretch.from]
  ((ends - moved) / 2, (ends + moved) / 2)
}

fn Axis.apart(self, own: Stretch, other: Axis, theirs: Stretch) -> Apart {
  claim every here in own.from..=own.to {
    every there in theirs.from..=theirs.to { result <= (@at(here) - other.at(there)).abs() }
  }

  ((low, high), (other_low, other_high)) = (@bounds(own), other.bounds(theirs))
  max(0, max(low - other_high, other_low - high))
}

pub type Trail { across: Axis, up: Axis }

// It follows the points, since the corners would make a diagonal zigzag.
pub fn Trail.new(track: Track) -> Trail {
  points = track.vertices.map(vertex => vertex.point)
  var across = List<Place>(), up = List<Place>(), next = 1
  for along in 0..=track.vertices[points.size - 1].along {
    while next < points.size - 1 and points[next].is_behind_dancer(along) { next += 1 }
    place = points[next - 1].dancer_toward(points[next], along) * F64(um_per_cm / mm_per_cm)
    across.push(rounded(place.x))
    up.push(rounded(place.y))
  }

  Trail { across: Axis(across), up: Axis(up) }
}

// How far it is from a place on this trail to one on another.
pub spec fn Trail.distance(self, here: Int, other: Trail, there: Int) -> Int {
  diagonal(
    (@across.at(here) - other.across.at(there)).abs(),
    (@up.at(here) - other.up.at(there)).abs(),
  )
}

// Two stretches are at least this far apart. For two single places, it's just how far they are.
pub fn Trail.clearance(self, own: Stretch, other: Trail, theirs: Stretch) -> Int {
  claim every here in own.from..=own.to {
    every there in theirs.from..=theirs.to { result <= @distance(here, other, there) }
  }

  claim if own.from == own.to and theirs.from == theirs.to {
    result == @distance(own.from, other, theirs.from)
  }

  diagonal(@across.apart(own, other.across, theirs), @up.apart(own, other.up, theirs))
}

fn diagonal(across: Apart, up: Apart) -> Int { (across * across + up * up).isqrt() }
