import random { Rng }
import ./helpers { furthest_apart, ten_by_eight }
import ./track { Track }

fn stroke_of(xs_and_ys: [(Int, Int)]) -> List<Vector> {
  xs_and_ys.map(((x, y)) => Vector { x: F64(x), y: F64(y) })
}

test "a stroke keeps its corners and loses its wobbles" {
  stroke = stroke_of([(0, 0), (100, 20), (200, -20), (300, 0), (310, 150), (300, 300)])
  expect marks_for(stroke) == stroke_of([(0, 0), (300, 0), (300, 300)])
}

test "a slip makes no marks, and a scribble makes no more than a file can have" {
  expect marks_for([]) is none and marks_for(stroke_of([(0, 0), (99, 0)])) is none
  scribble = stroke_of(List.filled_by(40, i => (i * 100, i % 2 * 500)))
  expect marks_for(scribble)?.size == 12
}

// Straight lines and arcs that join smoothly or at corners, by a steady hand or a shaky one. They
// may leave the stage, and the pointer is heard every few centimeters or only now and then.
fn any_stroke(edit rng: Rng) -> List<Vector> {
  var place = Vector { x: F64(rng.between(-520, 520)), y: F64(rng.between(-20, 820)) }
  var angle = rng.float() * 6.3, stroke: List<Vector> = [place]
  (step, shake) = (F64(rng.between(2, 9)).pow(2.0), F64(rng.below(3)))
  for _ in 0..rng.between(1, 7) {
    if rng.chance(0.6) { angle += rng.float() * 6.3 }
    bend = if rng.chance(0.5) { 0.0 } else { (rng.float() - 0.5) / 40.0 }
    for _ in 0..(F64(rng.between(150, 700)) / step).to_int_clamped(1, 999) {
      angle += bend * step
      place += Vector { x: angle.cos(), y: angle.sin() } * step
      stroke.push(place + Vector { x: rng.float(), y: rng.float() } * shake)
    }
  }

  stroke
}

// The stroke as it counts, with what's off the stage on its edge.
fn as_it_counts(stroke: [Vector]) -> List<Vector> {
  List.filled_by(stroke.size * 8 - 7, i => {
    (from, to) = (stroke[i / 8], stroke[(i + 7) / 8])
    place = from + (to - from) * (F64(i % 8) / 8.0)
    Vector { x: place.x.clamp(-500.0, 500.0), y: place.y.clamp(0.0, 800.0) }
  })
}

test "any stroke's curve is within 50 cm of it both ways, unless it has all 12 marks" {
  set_time_limit(2m)
  var rng = random.new(u64(each(0..60)))
  stroke = as_it_counts(any_stroke(edit rng))
  spots = (marks_for(stroke) else return).map(place => place.snapped_to(ten_by_eight))
  curve = Track.through(spots, ten_by_eight).vertices.map(it => it.in_cm())
  expect furthest_apart(curve, stroke) <= 50.0 or spots.size == 12
}
