// Pieces whose figures can be worked out by hand.
import ./crossings { Contact, Crossing }
import ./dance_file { Count, DanceFile, Mark, Ribbon, Spacing }
import ./holds { Hold, Length }
import ./lateness { Late }
import ./offers { Outcome }
import ./piece { Piece }
import ./stage { Across, Spot, Stage, Upstage }
import ./track { Track }
import ./vector { Vector }
import ./walk { Walk }

pub const ten_by_eight = Stage { width: 1000, depth: 800 }

pub fn mark(x: Across, y: Upstage, pin: Count? = none) -> Mark { Mark { spot: Spot { x, y }, pin } }

// Three dancers, four counts apart, who take steps of 50 cm.
pub fn trio(ribbon: Ribbon, take marks: List<Mark>) -> DanceFile {
  DanceFile { ribbon, marks, dancers: 3, spacing: 4, easy_stride: 50 }
}

pub fn soloist(ribbon: Ribbon, take marks: List<Mark>) -> DanceFile {
  DanceFile { ..trio(ribbon, marks), dancers: 1 }
}

pub fn hold(from: Count, counts: Length) -> Hold { Hold { from, counts } }

pub fn holding(file: DanceFile, from: Count, counts: Length) -> DanceFile {
  DanceFile { ..file, holds: file.holds + [hold(from, counts)] }
}

// The place is counted from 1, as on the page.
pub fn made_late(file: DanceFile, place: Int, counts: Late) -> DanceFile {
  file.with_late(place - 1, counts) catch _ { panic("she would lose her place") }
}

// Rose goes 8 m across, 4 m up. Unless her exit is pinned, that's in 16 steps.
pub fn rose_across(exit: Count? = none) -> DanceFile {
  trio(:rose, [mark(-400, 400), mark(400, 400, pin: exit)])
}

// Gold goes 6 m downstage, so many centimeters toward stage left. Her leader is on Rose's way 6
// steps after her entry.
pub fn gold_down(across: Across = 0) -> DanceFile {
  DanceFile { ..trio(:gold, [mark(across, 700), mark(across, 100)]), cue: 5 }
}

pub fn piece_of(take files: List<DanceFile>) -> Piece { Piece { stage: ten_by_eight, files } }

// Rose goes 8 m across and Gold goes 8 m downstage. Both leaders reach the middle on count 9.
pub fn plus_sign(gold_pin: Count? = none) -> Piece {
  piece_of([
    trio(:rose, [mark(-400, 400), mark(400, 400)]),
    trio(:gold, [mark(0, 800), mark(0, 0, pin: gold_pin)]),
  ])
}

// Rose goes a straight 8 m from stage right to stage left, with marks at 2.2 m and at 4 m.
pub fn four_in_line() -> Piece {
  piece_of([trio(:rose, [mark(-400, 250), mark(-180, 250), mark(0, 250), mark(400, 250)])])
}

// Rose's mark C is pinned to 9, which is also the first count of her hold.
pub fn pinned_at_a_hold() -> Piece {
  marks = [mark(-400, 400), mark(-200, 400), mark(0, 400, pin: 9), mark(400, 400, pin: 25)]
  piece_of([holding(trio(:rose, marks), 9, 8)])
}

// A straight 10 m, from upstage right to downstage left.
pub fn diagonal() -> List<Mark> { [mark(-400, 700), mark(400, 100)] }

// Rose goes 8 m across, by way of two marks on one spot that's 2 m along.
pub fn pausing_rose(from: Count? = 5, to: Count? = 7) -> DanceFile {
  trio(:rose, [
    mark(-400, 400),
    mark(-200, 400, pin: from),
    mark(-200, 400, pin: to),
    mark(400, 400),
  ])
}

// Two mirrored diagonals, which cut in the middle at 53 degrees.
pub fn plain_x(spacing: Spacing) -> Piece {
  rose = DanceFile { ..trio(:rose, [mark(-400, 200), mark(400, 600)]), spacing }
  piece_of([copy rose, rose.mirrored(:gold)])
}

// Rose goes 8 m across, 4 m up, from count 1 to count 17. Gold comes the other way.
pub fn head_on(gold_up: Upstage, gold_cue: Count = 1) -> Piece {
  piece_of([
    soloist(:rose, [mark(-400, 400), mark(400, 400)]),
    DanceFile { ..soloist(:gold, [mark(400, gold_up), mark(-400, gold_up)]), cue: gold_cue },
  ])
}

// Three dancers who walk 8 m in 16 counts.
pub fn trio_walk(cue: Count, spacing: Spacing = 4) -> Walk {
  Walk(DanceFile { ..trio(:rose, [mark(-400, 0), mark(400, 0)]), cue, spacing }, [0, 8000])
}

// The count on which a dancer steps on.
pub fn entry_of(walk: Walk, dancer: Int) -> Int { walk.on_stage(dancer).from / 100 }

pub fn crossing_at(contacts: [(Size, Size)], second: Size = 1) -> Crossing {
  Crossing { first: 0, second, contacts: contacts.map(it => Contact { first: it.0, second: it.1 }) }
}

// Whether a delay got past the gap and the stride. A test of the crossings asks this, since a brush
// would refuse most of the delays that a missed crossing lets through.
pub fn is_in_time(outcome: Outcome) -> Bool { outcome is :offered(_) | :refused(:brush(_)) }

pub fn track_of(places: [(Int, Int)]) -> Track {
  Track.through(places.map(((x, y)) => ten_by_eight.nearest(x, y)), ten_by_eight)
}

pub fn line_of(places: [(Int, Int)]) -> List<Vector> {
  places.map(((x, y)) => Vector { x: F64(x), y: F64(y) })
}

// The furthest that either of two lines gets from the other, by a look every few centimeters.
pub fn furthest_apart(one: [Vector], other: [Vector]) -> F64 {
  var most = 0.0
  for (own, theirs) in [(one, other), (other, one)] {
    for i in 1..own.size {
      looks = (own[i] - own[i - 1]).length().to_int_clamped(0, 10000) / 3 + 1
      for look in 0..=looks {
        place = own[i - 1] + (own[i] - own[i - 1]) * (F64(look) / F64(looks))
        var least = F64.infinity()
        for j in 1..theirs.size {
          least = min(least, place.distance_to_segment(theirs[j - 1], theirs[j]))
        }

        most = max(most, least)
      }
    }
  }

  most
}
