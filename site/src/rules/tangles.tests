// Pieces drawn at random, which lean toward what's hard to judge: loops, pauses, turns back, curves
// that run along the stage's edge, and marks that are on another curve or just beside it.
import random { Rng }
import ./dance_file { DanceFile, Mark, Ribbon }
import ./helpers { hold, piece_of, ten_by_eight }
import ./holds { Hold }
import ./lateness { Late }
import ./piece { Limits, Piece }
import ./stage { Spot }
import ./track { Track }
import ./vector { Vector, rounded }
import ./walk { Walk }

pub fn tangle(seed: u64, most_files: Int = 3) -> Piece {
  var rng = random.new(seed), ways = List<List<Spot>>()
  for _ in 0..rng.between(1, most_files) { ways.push(way(edit rng, ways)) }

  var files = List<DanceFile>()
  for i, spots in ways { files.push(file_along(edit rng, Ribbon.all[i], spots)) }
  Piece { ..piece_of(files), limits: Limits { gap: 25 * rng.between(1, 6), stride: 200 } }
}

// A tangle in which most files have holds. Some are in every file, and so begin together.
pub fn held_tangle(seed: u64, most_files: Int = 3) -> Piece {
  var piece = tangle(seed, most_files: most_files), rng = random.new(~seed)
  shared = hold(rng.between(21, 40), rng.between(1, 8))
  for edit file in piece.files {
    if rng.chance(0.3) { file = with_time_for(file, shared) }
    for _ in 0..rng.below(4) {
      after = file.holds.last()?.until() else file.entry()
      counts = if rng.chance(0.1) { 32 } else { rng.between(1, 6) }
      file = with_time_for(file, hold(after + rng.between(1, 12), counts))
    }
  }

  piece
}

// The same piece, with most of its dancers late. Many are as late as the one behind allows.
fn with_latecomers(take piece: Piece, seed: u64) -> Piece {
  var changed = piece, rng = random.new(seed ^ 1)
  for edit file in changed.files {
    var late: List<Late> = List.filled(file.dancers, 0)
    for dancer in reverse 1..file.dancers {
      most = min(8, file.spacing - 1 + (late.get(dancer + 1) else 8))
      late[dancer] = if rng.chance(0.3) { most } else { rng.between(0, most) }
    }

    file = DanceFile { ..file, late }
  }

  changed
}

// Each test of the timing runs with holds and without, and with late dancers and without.
pub fn any_tangle(seed: u64, has_holds: Bool, has_late: Bool, most_files: Int = 3) -> Piece {
  piece = if has_holds {
    held_tangle(seed, most_files: most_files)
  } else {
    tangle(seed, most_files: most_files)
  }

  if has_late { with_latecomers(piece, seed) } else { piece }
}

// The pins after the hold are put off, so that the strides stay as they were.
fn with_time_for(file: DanceFile, more: Hold) -> DanceFile {
  var marks = file.marks
  for edit mark in marks {
    if mark.pin is some(pin) and pin > more.from { mark.pin = pin + more.counts }
  }

  DanceFile { ..file, marks, holds: file.holds + [more] }
}

fn pick<T: Copy>(edit rng: Rng, items: [T]) -> T { rng.choice(items) else panic("no choice") }

// A way may start as another file's, and then has a mark or two changed.
fn way(edit rng: Rng, others: [List<Spot>]) -> List<Spot> {
  if others.is_empty() or rng.chance(0.7) {
    var spots: List<Spot> = [anywhere(edit rng)]
    for _ in 0..rng.between(1, 5) { spots.push(next_spot(edit rng, spots, others)) }
    return if rng.chance(0.5) { spots.reversed() } else { spots }
  }

  var spots = pick(edit rng, others)
  if rng.chance(0.5) { spots.reverse() }
  if rng.chance(0.3) { spots = spots.map(spot => spot.mirrored()) }
  for _ in 0..rng.below(3) {
    at = rng.below(spots.size)
    spots[at] = if rng.chance(0.5) { beside(edit rng, spots[at]) } else { anywhere(edit rng) }
  }

  spots
}

fn next_spot(edit rng: Rng, so_far: [Spot], others: [List<Spot>]) -> Spot {
  last = so_far[so_far.size - 1]
  ways = others + [so_far]
  match rng.below(10) {
    0 | 1 => last
    2 => beside(edit rng, last)
    3 => pick(edit rng, ways.flat_map(it => it))
    4 | 5 => on_curve(edit rng, pick(edit rng, ways))
    else => anywhere(edit rng)
  }
}

// On a coarse grid, marks often fall in line, on the stage's edge or in its corner.
fn anywhere(edit rng: Rng) -> Spot {
  step = pick(edit rng, [1, 5, 100, 200])
  ten_by_eight.nearest(rng.between(-560, 560) / step * step, rng.between(-60, 860) / step * step)
}

fn beside(edit rng: Rng, spot: Spot) -> Spot {
  step = pick(edit rng, [1, 5, 20])
  ten_by_eight.nearest(spot.x + rng.between(-1, 1) * step, spot.y + rng.between(-1, 1) * step)
}

fn on_curve(edit rng: Rng, spots: [Spot]) -> Spot {
  if spots.size < 2 { return spots[0] }
  track = Track.through(spots, ten_by_eight)
  place = track.place_at(rng.between(0, track.marks_along[spots.size - 1]))
  ten_by_eight.nearest(rounded(place.x), rounded(place.y))
}

// Pins leave time for a stride of about a meter, and hold a dancer in a pause for up to 4 counts.
fn file_along(edit rng: Rng, ribbon: Ribbon, spots: [Spot]) -> DanceFile {
  along = Track.through(spots, ten_by_eight).marks_along
  cue = rng.between(1, 20)
  var marks = spots.map(spot => Mark { spot }), count = cue
  for i in 1..marks.size {
    count += (along[i] - along[i - 1]) / 1000 + rng.between(1, 4)
    is_in_pause = spots[i] == spots[i - 1] or spots.get(i + 1) == spots[i]
    if rng.chance(if is_in_pause { 0.8 } else { 0.2 }) { marks[i].pin = count }
  }

  DanceFile {
    ribbon,
    marks,
    cue,
    dancers: rng.between(1, 3),
    spacing: rng.between(2, 16),
    easy_stride: rng.between(40, 120),
  }
}

// A place on the curve before it's rounded, in centimeters.
fn exact_place(track: Track, along: F64) -> Vector {
  next = min(track.vertices.partition_point(it => it.point.along <= along), track.vertices.size - 1)
  (from, to) = (track.vertices[next - 1].point, track.vertices[next].point)
  share = (along - from.along) / (to.along - from.along)
  (from.place * (1.0 - share) + to.place * share) / 10.0
}

// For how many ticks a dancer has been stepping, or none if she isn't on stage.
pub fn danced(walk: Walk, dancer: Int, time: Int) -> Int? {
  var ticks = time - (walk.entry + dancer * walk.spacing + (walk.late.get(dancer) else 0)) * 100
  for it in walk.holds { ticks -= (time - it.from * 100).clamp(0, it.counts * 100) }

  last = (walk.footfalls.size - 1) * 100
  is_waiting = ticks == 0 and walk.holds.any(it => it.from * 100 <= time < it.until() * 100)
  is_gone = ticks == last and walk.holds.any(it => it.from * 100 < time <= it.until() * 100)
  if ticks < 0 or ticks > last or is_waiting or is_gone { none } else { ticks }
}

// A count by which everyone has gone.
pub fn curtain(walks: [Walk]) -> Int {
  ends = walks.map(walk => {
    stood = walk.holds.sum(it => Int(it.counts))
    walk.entry + walk.dancers * walk.spacing + walk.footfalls.size + stood + 8
  })

  ends.max() else 0
}

// The nearest that any two dancers come, in centimeters, by looking at them all on every tick.
// Each is in the middle of the millimeter that her walk gives.
pub fn least_distance(tracks: [Track], walks: [Walk]) -> F64? {
  var least: F64? = none
  for time in 0..=curtain(walks) * 100 {
    var places = List<Vector>()
    for file, walk in walks {
      for dancer in 0..walk.dancers {
        ticks = danced(walk, dancer, time) else continue
        place = exact_place(tracks[file], F64(walk.along_after(ticks)) + 0.5)
        for other in places {
          least = min((place - other).length(), least else F64.infinity())
        }

        places.push(place)
      }
    }
  }

  least
}
