// What one dancer needs to know: where to be on which count, and whom to go between.
import ./crossings { Crossing }
import ./dance_file { Ribbon }
import ./piece { Piece, ticks_per_count }
import ./plan { Pattern }
import ./stage { Spot }
import ./vector { rounded }
import ./walk { Walk }
import ./zipper { Pass }

pub data Dancer { ribbon: Ribbon, place: Int }

// A stride is the one that takes her to the mark, in millimeters. At a crossing, she goes `behind`
// one dancer of the other file and `ahead_of` the next.
pub type Task =
  | enter
  | reach(mark: Size, stride: Int)
  | exit(mark: Size, stride: Int)
  | stand(crossing: Size)
  | cross(crossing: Size, behind: Dancer?, ahead_of: Dancer?)

pub data Cue { time: Int, spot: Spot, task: Task }

// A dancer's cues, in the order in which she meets them.
pub fn cues(piece: Piece, pattern: Pattern, walks: [Walk], file: Size, dancer: Int) -> List<Cue> {
  marks = mark_cues(piece, pattern.tracks[file].marks_along, walks[file], file, dancer)
  last = marks.size - 1
  on_the_way = marks[..last] + crossing_cues(piece, pattern, walks, file, dancer)
  on_the_way.sorted_by(cue => cue.time) + [marks[last]]
}

fn mark_cues(piece: Piece, along: [Size], walk: Walk, file: Size, dancer: Int) -> List<Cue> {
  marks = piece.files[file].marks
  List.filled_by(marks.size, i => {
    stride = walk.stride_between(along[max(i - 1, 0)], along[i])
    task: Task = if i == 0 {
      :enter
    } else if i == marks.size - 1 {
      :exit(i, stride)
    } else {
      :reach(i, stride)
    }

    Cue { time: walk.arrival(dancer, along[i]), spot: marks[i].spot, task }
  })
}

// A dancer goes through her own file's loop twice, and so has two cues for it.
fn crossing_cues(
  piece: Piece,
  pattern: Pattern,
  walks: [Walk],
  file: Size,
  dancer: Int,
) -> List<Cue> {
  var found = List<Cue>()
  for index, crossing in pattern.crossings {
    place = crossing.place(pattern.tracks)
    spot = piece.stage.nearest(rounded(place.x), rounded(place.y))
    passes = plan.passes_at(crossing, walks)
    for i, pass in passes {
      if file_of(pass, crossing) != file or pass.dancer != dancer { continue }
      if crossing.is_pause() {
        if pass.is_first and stands_at(crossing, walks[file]) {
          found.push(Cue { time: pass.time, spot, task: :stand(index) })
        }

        continue
      }

      behind = first_met(pass, passes[..i].reversed(), crossing, piece)
      ahead_of = first_met(pass, passes[i + 1..], crossing, piece)
      found.push(Cue { time: pass.time, spot, task: :cross(index, behind, ahead_of) })
    }
  }

  found
}

// Unless pins hold her there for a count, a dancer walks straight through two marks on one spot.
fn stands_at(pause: Crossing, walk: Walk) -> Bool {
  pause.contacts.any(it => walk.time_to(it.second) - walk.time_to(it.first) >= ticks_per_count)
}

fn file_of(pass: Pass, crossing: Crossing) -> Size {
  if pass.is_first { crossing.first } else { crossing.second }
}

// The first of the others who comes to the crossing by the other way, and isn't the dancer herself.
fn first_met(own: Pass, others: [Pass], crossing: Crossing, piece: Piece) -> Dancer? {
  met = try others.first_where(other => {
    other.is_first != own.is_first and not (crossing.is_loop() and other.dancer == own.dancer)
  })

  Dancer { ribbon: piece.files[file_of(met, crossing)].ribbon, place: met.dancer }
}
