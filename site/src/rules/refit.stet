// Moves a piece to another stage. The music is the same, so every pin and entry keeps its count.
import ./about_turn { Line }
import ./dance_file { DanceFile, Mark }
import ./piece { Piece }
import ./stage { Spot, Stage, is_on }
import ./vector { Vector }

pub table Fit | label: Str {
  scale       | "Scale the pattern to the new stage"
  trim        | "Keep its size, and pull in the marks that don’t fit"
}

pub fn refit(piece: Piece, stage: Stage, fit: Fit) -> Piece {
  claim result.stage == stage and result.files.size == piece.files.size
  claim result.limits == piece.limits and result.tempo == piece.tempo
  claim every i, file in result.files {
    DanceFile { ..file, marks: piece.files[i].marks } == piece.files[i]
      and file.marks.size == piece.files[i].marks.size
      and every at, mark in file.marks {
        is_on(mark.spot, stage) and mark.pin == piece.files[i].marks[at].pin
      }
  }

  files = piece.files.map(file => {
    DanceFile { ..file, marks: refitted(file.marks, piece.stage, stage, fit) }
  })

  Piece { ..piece, stage, files }
}

// Marks that turned straight back, and no longer would, are put back on their line.
fn refitted(marks: [Mark], from: Stage, to: Stage, fit: Fit) -> List<Mark> {
  turns = about_turn.among(marks.map(mark => Vector.of(mark.spot)))
  spots = marks.map(mark => moved(mark.spot, from, to, fit))
  List.filled_by(marks.size, at => {
    mark = Mark { ..marks[at], spot: spots[at] }
    turn = about_turn.around(turns, at, at) else return mark
    run = spots[turn.first..turn.last + 1].map(spot => Vector.of(spot))
    if about_turn.is_made_by(run) { return mark }
    Mark { ..mark, spot: Line.spanning(run).nearest_to(Vector.of(mark.spot)).rounded_to(to) }
  })
}

fn moved(spot: Spot, from: Stage, to: Stage, fit: Fit) -> Spot {
  if fit == :trim or from == to { return to.nearest(spot.x, spot.y) }
  x = F64(spot.x * to.width) / F64(from.width)
  y = F64(spot.y * to.depth) / F64(from.depth)
  Vector { x, y }.snapped_to(to)
}
