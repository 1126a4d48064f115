import random { Rng }
import ./helpers { furthest_apart, line_of, ten_by_eight }

fn marks_for(stroke: [Vector]) -> Int? { Sketch.of(stroke, ten_by_eight)?.spots.size }

// Part of a ring round the middle of the stage.
fn arc(degrees: Int) -> List<Vector> {
  List.filled_by(degrees / 10 + 1, i => {
    angle = F64(i * 10).to_radians()
    Vector { x: 300.0 * angle.cos(), y: 400.0 + 300.0 * angle.sin() }
  })
}

test "a simple stroke gets few marks, and none for its wobbles" {
  expect marks_for(line_of([(0, 100), (100, 140), (200, 60), (300, 100)])) == 2
  expect marks_for(line_of([(-400, 700), (400, 100), (-400, 700)])) == 3
  expect marks_for(line_of([(-400, 450), (400, 400), (-400, 350)])) == 4
  expect marks_for(line_of([(-400, 700), (300, 700), (300, 100)])) == 5
  expect (marks_for(arc(180)), marks_for(arc(360))) == (3, 4)
}

test "a ring that's drawn twice is walked twice" {
  sketch = Sketch.of(arc(720), ten_by_eight) else panic("a slip")
  length = Track.through(sketch.spots, ten_by_eight).marks_along.last() else 0
  expect (length - 37700).abs() < 2000
}

test "a slip makes no marks, and a scribble makes no more than a file can have" {
  expect marks_for([]) is none and marks_for(line_of([(0, 0)])) is none
  expect marks_for(line_of([(0, 0), (99, 0)])) is none
  expect marks_for(line_of([(0, 0), (100, 0)])) == 2
  expect marks_for(line_of([(600, 850), (900, 1200)])) is none
  expect marks_for(line_of(List.filled_by(40, i => (i * 25 - 500, i % 2 * 500)))) == 12
}

// Straight lines and arcs that join smoothly or at corners, by a steady hand or a shaky one. They
// may leave the stage, and the pointer is heard every few centimeters or only now and then.
fn any_stroke(edit rng: Rng) -> List<Vector> {
  var place = Vector { x: F64(rng.between(-520, 520)), y: F64(rng.between(-20, 820)) }
  var angle = rng.float() * 6.3, stroke: List<Vector> = [place]
  (step, shake) = (F64(rng.between(2, 9)).pow(2.0), F64(rng.below(3)))
  for _ in 0..rng.between(1, 7) {
    if rng.chance(0.6) { angle += rng.float() * 6.3 }
    bend = if rng.chance(0.5) { 0.0 } else { (rng.float() - 0.5) / 40.0 }
    for _ in 0..(F64(rng.between(150, 700)) / step).to_int_clamped(1, 999) {
      angle += bend * step
      place += Vector { x: angle.cos(), y: angle.sin() } * step
      stroke.push(place + Vector { x: rng.float(), y: rng.float() } * shake)
    }
  }

  stroke
}

// The stroke as it counts, with what's off the stage on its edge.
fn as_it_counts(stroke: [Vector]) -> List<Vector> {
  List.filled_by(stroke.size * 8 - 7, i => {
    (from, to) = (stroke[i / 8], stroke[(i + 7) / 8])
    place = from + (to - from) * (F64(i % 8) / 8.0)
    Vector { x: place.x.clamp(-500.0, 500.0), y: place.y.clamp(0.0, 800.0) }
  })
}

test "any stroke's curve is within 50 cm of it both ways, or has all 12 marks and says it isn't" {
  set_time_limit(2m)
  var rng = random.new(u64(each(0..60)))
  stroke = any_stroke(edit rng)
  sketch = Sketch.of(stroke, ten_by_eight) else return
  track = Track.through(sketch.spots, ten_by_eight)
  curve = track.vertices.map(it => it.in_cm())
  expect sketch.is_close == (furthest_apart(curve, as_it_counts(stroke)) <= 50.0)
  expect sketch.is_close or sketch.spots.size == 12
  expect track.pauses().is_empty()
}
