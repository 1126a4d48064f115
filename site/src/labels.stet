// Finds room in a card's drawing for each hold's count, and for the letter of any mark that a
// hold's spot is on. Everything is in the picture's units.
import ./frame
import ./rules/vector { Vector }

pub const mark_radius = 31.0
pub const ring_radius = 42.0
pub const spot_radius = 12.0

// This is room for one character of a label, even in a wide font.
const character = Vector { x: 28.0, y: 48.0 }

// A spot that's nearer than this to the middle of a mark would hide some of its letter.
const on_the_letter = 36.0

// A count that's in its usual place starts this far from its spot, and any other label further.
const beside_ring = 48.0

// The middle of a label's words, from the spot or mark that it's for. If it had to move, a line
// goes from there to its `tie`.
pub data Label { at: Vector = Vector {}, tie: Vector? = none }

pub data Labels { counts: List<Label>, letters: List<Label> }

// Each hold is given by its spot and its words, and the file's curve by its corners.
pub fn Labels.of(
  holds: [(Vector, Text)],
  marks: [Vector],
  curve: [Vector],
  audience: Vector,
) -> Labels {
  var taken = marks.map(mark => Area.round(mark, mark_radius + 2.0))
    + holds.map(hold => Area.round(hold.0, ring_radius + 4.0))
    + [Area { middle: audience, size: Vector { x: 160.0, y: 36.0 } }]

  var counts = List<Label>(), letters = List<Label>()
  for (spot, words) in holds {
    size = Vector { x: character.x * F64(words.size), y: character.y }

    // Far upstage, there's more room below a ring than above it.
    side = Vector { x: 0.0, y: if spot.y > frame.height / 3.0 { -1.0 } else { 1.0 } }
    usual = Label { at: middle_for(size, side, beside_ring) }
    is_clear = Area { middle: spot + usual.at, size }.is_clear(taken)
    label = if is_clear { usual } else { moved(spot, size, side, taken) else usual }
    taken.push(Area { middle: spot + label.at, size })
    counts.push(label)
  }

  for mark in marks {
    if holds.all(hold => (hold.0 - mark).length() >= on_the_letter) {
      letters.push(Label {})
      continue
    }

    // On the curve, a letter would look like a mark that's further along it.
    (size, side) = (Vector { x: 36.0, y: character.y }, Vector { x: 0.0, y: 1.0 })
    label = moved(mark, size, side, taken, off: curve)
      else moved(mark, size, side, taken)
      else Label {}
    taken.push(Area { middle: mark + label.at, size })
    letters.push(label)
  }

  Labels { counts, letters }
}

// The nearest clear place, and of several, the one that's most to that side. It's none only if the
// whole picture is full.
fn moved(from: Vector, size: Vector, side: Vector, taken: [Area], off: [Vector] = []) -> Label? {
  for reach in 64..1000 by 16 {
    for turns in [0, 1, -1, 2, -2, 3, -3, 4, -4, 5, -5, 6, -6, 7, -7, 8] {
      angle = side.y.atan2(side.x) + (F64(turns) * 22.5).to_radians()
      way = Vector { x: angle.cos(), y: angle.sin() }
      at = middle_for(size, way, F64(reach))
      if (Area { middle: from + at, size }).is_clear(taken) and not is_on(off, from + at) {
        return Label { at, tie: way * F64(reach) }
      }
    }
  }

  none
}

fn is_on(curve: [Vector], middle: Vector) -> Bool {
  max(curve.size - 1, 0)
    .any_below(i => middle.distance_to_segment(curve[i], curve[i + 1]) < mark_radius)
}

// Where the middle of a box is, if a line in that direction meets its edge so far away.
fn middle_for(size: Vector, way: Vector, reach: F64) -> Vector {
  way * (reach + 0.5 / max(way.x.abs() / size.x, way.y.abs() / size.y))
}

// A box, and everything within a `margin` of it.
data Area { middle: Vector, size: Vector, margin: F64 = 0.0 }

fn Area.round(middle: Vector, radius: F64) -> Area {
  Area { middle, size: Vector {}, margin: radius }
}

// Whether a box is all in the picture, and touches nothing that's `taken`.
fn Area.is_clear(self, taken: [Area]) -> Bool {
  half = @size / 2.0
  half.x <= @middle.x <= frame.width - half.x
    and half.y <= @middle.y <= frame.height - half.y
    and taken.all(other => {
      across = (other.middle.x - @middle.x).abs() - half.x - other.size.x / 2.0
      down = (other.middle.y - @middle.y).abs() - half.y - other.size.y / 2.0
      max(across, 0.0).hypot(max(down, 0.0)) > other.margin
    })
}
