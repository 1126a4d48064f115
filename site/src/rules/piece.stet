// A piece is all that the director has entered. Everything else is worked out from it.
import json { Json }
import ./dance_file { DanceFile, Delay, Ribbon, Stride }
import ./stage { Stage }
import ./track { mm_per_cm }

// Times between counts are kept in hundredths of a count.
pub const ticks_per_count = 100

pub const widest_gap = 8 * ticks_per_count

// A tempo is in counts a minute.
pub const slowest_tempo = 30
pub const fastest_tempo = 240

pub type Gap = Int where 1 <= it <= widest_gap
pub type Tempo = Int where slowest_tempo <= it <= fastest_tempo

// `gap` is the least time between two dancers at a crossing, and `stride` is the longest step.
pub data Limits is Json { gap: Gap = ticks_per_count, stride: Stride = 75 }

// A walk's stride is in millimeters, and one that's just at the limit is allowed.
pub fn Limits.is_too_long(self, stride: Int) -> Bool { stride > @stride * mm_per_cm }

pub data Piece is Json {
  stage: Stage,
  files: List<DanceFile> = [],
  limits: Limits = Limits {},
  tempo: Tempo = 108,
}
  where files.size.all_below(i => files[..i].all(earlier => earlier.ribbon != files[i].ribbon)),
    files.all(file => file.marks.all(mark => stage.contains(mark.spot)))

pub fn Piece.find(self, ribbon: Ribbon) -> Size? {
  @files.find_where(file => file.ribbon == ribbon)
}

// The same piece with another delay for one file, or none if it would miss a pin or a hold.
pub fn Piece.delayed(self, index: Int, delay: Delay) -> Piece? {
  require 0 <= index < @files.size
  claim (result is none) == (@files[index].delayed(delay) is none)
  claim if result is some(piece) {
    piece.limits == @limits
      and piece.stage == @stage
      and piece.files.size == @files.size
      and every i, file in piece.files {
        file == DanceFile { ..@files[i], delay: if i == index { delay } else { @files[i].delay } }
      }
  }

  var files = @files
  files[index] = try @files[index].delayed(delay)
  Piece { ..self, files }
}
