// Where a file turns straight back. Marks land on a grid, so they're seldom exactly in line, and a
// smooth curve through them would swing meters wide to make the turn.
import ./vector { Vector }

// A mark is on a line if it's within this many centimeters. Rounding can put one 7 cm off.
const leeway = 10.0

// A step goes along a line if it's within 30 degrees of it, so a small sidestep is no turn back.
const along = 0.866

// The marks from `first` to `last` turn straight back along the `line`.
pub data AboutTurn { first: Size, last: Size, line: Line }

pub data Line { from: Vector, to: Vector }

// Whether the marks are all on one line, and go both ways along it.
pub fn is_made_by(run: [Vector]) -> Bool {
  line = Line.spanning(run)
  ahead = List.filled_by(run.size - 1, i => (run[i + 1] - run[i]).unit().dot(line.span().unit()))
  run.all(place => place.distance_to_segment(line.from, line.to) <= leeway)
    and ahead.any(it => it >= along)
    and ahead.any(it => it <= -along)
}

// Every such run of marks. A long one has shorter ones within it.
pub fn among(places: [Vector]) -> List<AboutTurn> {
  var found = List<AboutTurn>()
  for first in 0..places.size {
    for last in first + 2..places.size {
      run = places[first..last + 1]
      if is_made_by(run) {
        found.push(AboutTurn { first, last, line: Line.spanning(run) })
      }
    }
  }

  found
}

// The longest of them that has all the marks from `first` to `last`.
pub fn around(turns: [AboutTurn], first: Int, last: Int) -> AboutTurn? {
  turns
    .filter(it => it.first <= first and last <= it.last)
    .max_by(it => (it.last - it.first, it.line.span().length()))
}

// The line between the two places that are furthest apart.
pub fn Line.spanning(places: [Vector]) -> Line {
  var longest = Line { from: places[0], to: places[0] }
  for i, to in places {
    for from in places[..i] {
      if (to - from).length() > longest.span().length() { longest = Line { from, to } }
    }
  }

  longest
}

fn Line.span(self) -> Vector { @to - @from }

// The way that a step goes along the line, with a length of one, or zero if it goes neither way.
pub fn Line.heading(self, step: Vector) -> Vector {
  ahead = step.dot(@span())
  if ahead == 0.0 { Vector {} } else { @span().unit() * (ahead / ahead.abs()) }
}

pub fn Line.nearest_to(self, place: Vector) -> Vector {
  place - place.offset_from_segment(@from, @to)
}
