// Where everyone is at one moment, and when two of them come closest.
import ./piece { ticks_per_count }
import ./track { Track }
import ./vector { Vector, rounded }
import ./walk { Walk }

// A dancer who is on stage. Her `place` is in centimeters.
pub data Figure { file: Size, dancer: Int, place: Vector }

pub fn figures_at(tracks: [Track], walks: [Walk], time: Int) -> List<Figure> {
  var figures = List<Figure>()
  for file, walk in walks {
    for dancer in 0..walk.dancers {
      if not walk.is_on_stage(dancer, time) { continue }
      figures.push(Figure { file, dancer, place: tracks[file].place_at(walk.along(dancer, time)) })
    }
  }

  figures
}

// The count on which the last dancer reaches her exit.
pub fn last_count(walks: [Walk]) -> Int {
  walks.map(walk => walk.exit_of(walk.dancers - 1)).max() else 1
}

// Two dancers at their nearest. The `distance` between their centers is in centimeters.
pub data Brush { one: Figure, other: Figure, time: Int, distance: F64 }

// Two dancers whose centers are nearer than this, in centimeters, can't pass even side on.
const shoulder_room = 30

pub fn Brush.is_tight(self) -> Bool { rounded(@distance) < shoulder_room }

const ticks_between_looks = ticks_per_count / 4

// Between two looks at the stage, two dancers are taken to go in straight lines, unless together
// they stray from those by more than this many centimeters, as in a sharp turn.
const straight_enough = 1.0

// A difference of less than this many centimeters may be nothing but rounding.
const hair = 0.2

// The nearest that any two dancers come, anywhere on the stage. The time gap only covers places
// where curves meet, and not curves that run close by each other, or a file that bunches up.
pub fn closest_pass(tracks: [Track], walks: [Walk]) -> Brush? {
  var closest: Brush? = none
  for time in ticks_per_count..=last_count(walks) * ticks_per_count by ticks_between_looks {
    figures = figures_at(tracks, walks, time)
    moves = figures.map(it => next_move(it, tracks[it.file], walks[it.file], time))
    for i, one in figures {
      for j in i + 1..figures.size {
        other = figures[j]
        (share, distance) = nearest_approach(other.place - one.place, moves[i], moves[j])
        stray = (moves[i]?.stray else 0.0) + (moves[j]?.stray else 0.0)
        if stray <= straight_enough or moves[i] is none or moves[j] is none {
          if not beats(distance, closest) { continue }
          closest = Brush {
            one,
            other,
            time: time + rounded(share * F64(ticks_between_looks)),
            distance,
          }
        } else if beats(distance - stray, closest) {
          brush = closest_tick(one, other, tracks, walks, time)
          if beats(brush.distance, closest) { closest = brush }
        }
      }
    }
  }

  closest
}

// Files pass in the same way again and again, and the first time is the one to report.
fn beats(distance: F64, closest: Brush?) -> Bool {
  found = closest else return true
  distance + hair < found.distance
}

// The nearest that two dancers are on any tick from one look to the next.
fn closest_tick(one: Figure, other: Figure, tracks: [Track], walks: [Walk], look: Int) -> Brush {
  brushes = List.filled_by(ticks_between_looks + 1, ticks => {
    time = look + ticks
    here = tracks[one.file].place_at(walks[one.file].along(one.dancer, time))
    there = tracks[other.file].place_at(walks[other.file].along(other.dancer, time))
    Brush { one, other, time, distance: (there - here).length() }
  })

  brushes.min_by(it => it.distance) else panic("no ticks")
}

// How far a dancer goes before the next look, and the most that she strays from a straight line.
data Move { change: Vector, stray: F64 }

// This is none if she has left the stage by then.
fn next_move(figure: Figure, track: Track, walk: Walk, time: Int) -> Move? {
  later = time + ticks_between_looks
  if not walk.is_on_stage(figure.dancer, later) { return none }
  (from, to) = (walk.along(figure.dancer, time), walk.along(figure.dancer, later))
  change = track.place_at(to) - figure.place

  var stray = 0.0
  for corner in track.vertices[track.vertices.partition_point(it => it.along <= from)..] {
    if corner.along >= to { break }
    in_line = figure.place + change * (F64(corner.along - from) / F64(to - from))
    stray = max(stray, (corner.in_cm() - in_line).length())
  }

  Move { change, stray }
}

// How far through their moves two dancers are when they're nearest, and how near that is.
fn nearest_approach(apart: Vector, one: Move?, other: Move?) -> (F64, F64) {
  change = if one is some(a) and other is some(b) { b.change - a.change } else { Vector {} }
  if change.length() < hair { return (0.0, apart.length()) }
  share = (-apart.dot(change) / change.dot(change)).clamp(0.0, 1.0)
  (share, (apart + change * share).length())
}
