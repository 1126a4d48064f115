import random

const audience = Vector { x: 500.0, y: 598.0 }

fn at(x: Int, y: Int) -> Vector { Vector { x: F64(x), y: F64(y) } }

test "with nothing in the way, a count is above its ring, or below it far upstage" {
  placed = Labels.of([(at(500, 310), "on 7"), (at(500, 60), "on 21")], [at(240, 310)], [], audience)
  expect placed.counts == [Label { at: at(0, -72) }, Label { at: at(0, 72) }]
  expect placed.letters == [Label {}]
}

test "a letter that has to move keeps off the curve" {
  (mark, curve) = (at(500, 310), [at(500, 50), at(500, 570)])
  letter = Labels.of([(mark, "on 7")], [mark], curve, audience).letters[0]
  expect letter.at.x.abs() > 31.0 and letter.at.length() < 100.0
}

// Points all over a label's words, at the size that they have in a wide font.
fn ink(middle: Vector, characters: Int) -> List<Vector> {
  List
    .filled_by(characters * 4 + 1, i => (i - characters * 2) * 27 / 4)
    .flat_map(x => [-20, -10, 0, 10, 20].map(y => middle + at(x, y)))
}

// The marks and holds are bunched round one place, which may be at the stage's edge or its corner.
test "however crowded it is, each count and each letter of a mark with a spot on it is clear" (
  seed: u64,
) {
  var rng = random.new(seed)
  (x, y, spread) = (rng.between(0, 1000), rng.between(0, 620), each(0, 40, 120, 300))
  places = List.filled_by(16, _ => {
    at(
      (x + rng.between(-spread, spread)).clamp(60, 940),
      (y + rng.between(-spread, spread)).clamp(50, 570),
    )
  })

  (spots, marks) = (places[..rng.between(1, 4)], places[4..rng.between(6, 16)])
  placed = Labels.of(spots.map(spot => (spot, "on 998")), marks, marks, audience)
  var words = List.filled_by(spots.size, i => ink(spots[i] + placed.counts[i].at, 6))
  for i, mark in marks {
    if placed.letters[i].tie is not none {
      words.push(ink(mark + placed.letters[i].at, 1))
    } else {
      expect placed.letters[i].at == Vector {} and spots.all(spot => (spot - mark).length() > 35.0)
    }
  }

  for i, points in words {
    for point in points {
      expect 0.0 <= point.x <= 1000.0 and 0.0 <= point.y <= 620.0
      expect marks.all(mark => (point - mark).length() > 31.0)
      expect spots.all(spot => (point - spot).length() > 45.0)
      expect words[..i].all(other => other.all(it => (point - it).length() > 7.0))
    }
  }
}
