import random { Rng }
import ./dance_file { Mark }
import ./edits
import ./helpers { mark, piece_of, soloist }
import ./piece { Piece }
import ./refit { Fit }
import ./stage { Side, Stage }
import ./track { Track }
import ./vector { Vector }

// A soloist whose marks are all on one line, at any angle, in any order and however close together.
fn in_line(edit rng: Rng) -> Piece {
  (across, up) = (rng.between(1, 12), rng.between(-9, 9))
  paces = List.filled_by(rng.between(3, 6), _ => rng.between(-40, 40))
  piece_of([soloist(:rose, paces.map(pace => mark(pace * across, 400 + pace * up)))])
}

// A refit of either kind to any stage, or a new mark after any other.
fn changed(edit rng: Rng, piece: Piece) -> Piece {
  if rng.chance(0.5) {
    most = if rng.chance(0.7) { 120 } else { 300 }
    stage = Stage { width: rng.between(40, most) * 10, depth: rng.between(40, most) * 10 }
    return refit.refit(piece, stage, if rng.chance(0.7) { :scale } else { :trim })
  }

  after = rng.below(piece.files[0].marks.size - 1)
  edits.reshape(piece, 0, :insert(after + 1, edits.halfway_after(piece, 0, after)), false) catch _ {
    panic("too many marks")
  }
}

fn places_of(piece: Piece) -> List<Vector> { piece.files[0].marks.map(it => Vector.of(it.spot)) }

// The two marks that are furthest apart.
fn far_ends(piece: Piece) -> (Vector, Vector) {
  places = places_of(piece)
  pairs = places.flat_map(one => places.map(other => (one, other)))
  pairs.max_by(((one, other)) => (one - other).length()) else panic("no marks")
}

fn goes_back(piece: Piece) -> Bool {
  (from, to) = far_ends(piece)
  ahead = places_of(piece).map(place => place.dot(to - from))
  not ahead.is_sorted_by(it => it) and not ahead.is_sorted_by(it => -it)
}

// How far the curve gets from the straight line between its far ends, to the nearest centimeter.
fn swing(piece: Piece) -> F64 {
  (from, to) = far_ends(piece)
  track = Track.through(piece.files[0].marks.map(it => it.spot), piece.stage)
  track.vertices.map(it => it.in_cm().distance_to_segment(from, to).round()).max() else 0.0
}

test "for as long as a straight way turns back, no refits or new marks bend it" (seed: u64) {
  var rng = random.new(seed)
  for _ in 0..20 {
    var piece = in_line(edit rng)
    for _ in 0..6 {
      if not goes_back(piece) { break }
      piece = changed(edit rng, piece)
      if goes_back(piece) { expect swing(piece) <= 10.0 }
    }
  }
}

fn way(places: [(Int, Int)]) -> Piece {
  piece_of([soloist(:rose, places.map(((x, y)) => mark(x, y)))])
}

fn turns_back(places: [(Int, Int)]) -> Bool { not among(places_of(way(places))).is_empty() }

test "a way turns straight back if it comes back within 10 cm and 30 degrees of its line" {
  expect turns_back([(-400, 400), (400, 400), (0, 410)])
  expect not turns_back([(-400, 400), (400, 400), (0, 411)])
  expect turns_back([(-400, 400), (400, 400), (382, 410)])
  expect not turns_back([(-400, 400), (400, 400), (383, 410)])
  expect turns_back([(-400, 400), (400, 400), (400, 400), (0, 405)])
  expect not turns_back([(-400, 400), (0, 405), (0, 405), (400, 400)])
}

// These are the lengths that it had before there was any leeway.
test "a way that comes back 15 cm off its line keeps its round turn" {
  spots = way([(-400, 400), (400, 400), (0, 415)]).files[0].marks.map(it => it.spot)
  expect Track.through(spots, helpers.ten_by_eight).marks_along == [0, 10191, 15291]
}

fn marks_on(width: Side, depth: Side, fit: Fit) -> List<Mark> {
  diagonal = way([(-400, 700), (400, 100), (0, 400)])
  refit.refit(diagonal, Stage { width, depth }, fit).files[0].marks
}

test "a refit only moves a mark onto its line if it would otherwise be too far off" {
  expect marks_on(900, 700, :scale) == [mark(-360, 615), mark(360, 90), mark(0, 350)]
  expect marks_on(1000, 690, :trim) == [mark(-400, 690), mark(400, 100), mark(0, 400)]
  expect marks_on(1000, 600, :trim) == [mark(-400, 600), mark(400, 100), mark(-22, 364)]
}
