import random { Rng }
import ./edits
import ./helpers { mark, piece_of, soloist }
import ./piece { Piece }
import ./refit { Fit }
import ./stage { Stage }
import ./track { Track }
import ./vector { Vector }

// A soloist whose marks are all on one line, at any angle, in any order and however close together.
fn in_line(edit rng: Rng) -> Piece {
  (across, up) = (rng.between(1, 12), rng.between(-9, 9))
  paces = List.filled_by(rng.between(3, 6), _ => rng.between(-40, 40))
  piece_of([soloist(:rose, paces.map(pace => mark(pace * across, 400 + pace * up)))])
}

// A refit of either kind to any stage, or a new mark after any other.
fn changed(edit rng: Rng, piece: Piece) -> Piece {
  if rng.chance(0.5) {
    most = if rng.chance(0.7) { 120 } else { 300 }
    stage = Stage { width: rng.between(40, most) * 10, depth: rng.between(40, most) * 10 }
    return refit.refit(piece, stage, if rng.chance(0.7) { :scale } else { :trim })
  }

  after = rng.below(piece.files[0].marks.size - 1)
  edits.reshape(piece, 0, :insert(after + 1, edits.halfway_after(piece, 0, after)), false)
    else panic("too many marks")
}

fn places_of(piece: Piece) -> List<Vector> { piece.files[0].marks.map(it => Vector.of(it.spot)) }

// The two marks that are furthest apart.
fn far_ends(piece: Piece) -> (Vector, Vector) {
  places = places_of(piece)
  pairs = places.flat_map(one => places.map(other => (one, other)))
  pairs.max_by(((one, other)) => (one - other).length()) else panic("no marks")
}

fn goes_back(piece: Piece) -> Bool {
  (from, to) = far_ends(piece)
  ahead = places_of(piece).map(place => place.dot(to - from))
  not ahead.is_sorted_by(it => it) and not ahead.is_sorted_by(it => -it)
}

// How far the curve gets from the straight line between its far ends, to the nearest centimeter.
fn swing(piece: Piece) -> F64 {
  (from, to) = far_ends(piece)
  track = Track.through(piece.files[0].marks.map(it => it.spot), piece.stage)
  track.vertices.map(it => it.in_cm().distance_to_segment(from, to).round()).max() else 0.0
}

test "for as long as a straight way turns back, no refits or new marks bend it" (seed: u64) {
  var rng = random.new(seed)
  for _ in 0..20 {
    var piece = in_line(edit rng)
    for _ in 0..6 {
      if not goes_back(piece) { break }
      piece = changed(edit rng, piece)
      if goes_back(piece) { expect swing(piece) <= 10.0 }
    }
  }
}
