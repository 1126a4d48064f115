// Where everyone is at one moment, and when two of them come closest.
import ./piece { ticks_per_count }
import ./track { Track }
import ./vector { Vector, rounded }
import ./walk { Walk }

// A dancer who is on stage. Her `place` is in centimeters.
pub data Figure { file: Size, dancer: Int, place: Vector }

pub fn figures_at(tracks: [Track], walks: [Walk], time: Int) -> List<Figure> {
  var figures = List<Figure>()
  for file, walk in walks {
    for dancer in 0..walk.dancers {
      if not walk.is_on_stage(dancer, time) { continue }
      figures.push(Figure { file, dancer, place: tracks[file].place_at(walk.along(dancer, time)) })
    }
  }

  figures
}

// The count on which the last dancer reaches her exit.
pub fn last_count(walks: [Walk]) -> Int {
  walks.map(walk => walk.exit_of(walk.dancers - 1)).max() else 1
}

// Two dancers at their nearest. The `distance` between their centers is in centimeters.
pub data Brush { one: Figure, other: Figure, time: Int, distance: F64 }

// Between two looks at the stage, everyone is taken to go in a straight line.
const ticks_between_looks = ticks_per_count / 4

// A difference of less than this many centimeters may be nothing but rounding.
const hair = 0.2

// The nearest that any two dancers come, anywhere on the stage. The time gap only covers places
// where curves meet, and not curves that run close by each other, or a file that bunches up.
pub fn closest_pass(tracks: [Track], walks: [Walk]) -> Brush? {
  var closest: Brush? = none
  for time in ticks_per_count..=last_count(walks) * ticks_per_count by ticks_between_looks {
    figures = figures_at(tracks, walks, time)
    moves = figures.map(it => next_move(it, tracks[it.file], walks[it.file], time))
    for i, one in figures {
      for j in i + 1..figures.size {
        other = figures[j]
        (share, distance) = nearest_approach(other.place - one.place, moves[i], moves[j])

        // Files pass in the same way again and again, and the first time is the one to report.
        if closest is some(found) and found.distance <= distance + hair { continue }
        closest = Brush {
          one,
          other,
          time: time + rounded(share * F64(ticks_between_looks)),
          distance,
        }
      }
    }
  }

  closest
}

// How far a dancer goes before the next look, or none if she has left the stage by then.
fn next_move(figure: Figure, track: Track, walk: Walk, time: Int) -> Vector? {
  later = time + ticks_between_looks
  if not walk.is_on_stage(figure.dancer, later) { return none }
  track.place_at(walk.along(figure.dancer, later)) - figure.place
}

// How far through their moves two dancers are when they're nearest, and how near that is.
fn nearest_approach(apart: Vector, one: Vector?, other: Vector?) -> (F64, F64) {
  change = if one is some(a) and other is some(b) { b - a } else { Vector {} }
  if change.length() < hair { return (0.0, apart.length()) }
  share = (-apart.dot(change) / change.dot(change)).clamp(0.0, 1.0)
  (share, (apart + change * share).length())
}
