// What a press on the floor takes hold of.
import ./piece { Piece }
import ./track { Track }
import ./vector { Vector }

// A press on the curve between two marks takes hold of a new one, which would be at `mark`.
pub data Grip { file: Size, mark: Size, is_new: Bool, place: Vector }

data Candidate { grip: Grip, distance: F64 }

// The chosen file's marks come first, since they're drawn on top. Then it's the nearest curve, and
// the chosen file's where two lie together. `reach` is in centimeters.
pub fn grip_at(piece: Piece, tracks: [Track], chosen: Size, place: Vector, reach: F64) -> Grip? {
  on_top = nearest_mark(piece, chosen, place)
  if on_top.distance <= reach { return on_top.grip }

  curves = List.filled_by(tracks.size, file => nearest_span(tracks[file], file, place))
  curve = try curves.min_by(it => (it.distance.round(), it.grip.file != chosen))
  if curve.distance > reach { return none }

  mark = nearest_mark(piece, curve.grip.file, place)
  if mark.distance <= reach { mark.grip } else { curve.grip }
}

// Of several marks on one spot, it's the last, which is drawn on top.
fn nearest_mark(piece: Piece, file: Size, place: Vector) -> Candidate {
  marks = piece.files[file].marks
  candidates = List.filled_by(marks.size, mark => {
    at = Vector.of(marks[mark].spot)
    Candidate {
      grip: Grip { file, mark, is_new: false, place: at },
      distance: (place - at).length(),
    }
  })

  nearest(candidates.reversed())
}

fn nearest_span(track: Track, file: Size, place: Vector) -> Candidate {
  nearest(List.filled_by(track.vertices.size - 1, i => {
    (from, to) = (track.vertices[i], track.vertices[i + 1])
    mark = track.marks_along.count(along => along <= from.along)
    distance = place.distance_to_segment(from.in_cm(), to.in_cm())
    Candidate { grip: Grip { file, mark, is_new: true, place }, distance }
  }))
}

fn nearest(candidates: [Candidate]) -> Candidate {
  candidates.min_by(it => it.distance) else panic("a file has at least two marks")
}
