// Pieces to start from.
import ./rules/dance_file { Count, DanceFile, Mark }
import ./rules/piece { Limits, Piece }
import ./rules/stage { Across, Spot, Stage, Upstage }

const opera_house = Stage { width: 1400, depth: 900 }

// Two mirrored files that cross twice, and have to be off by the end of the fifth eight. They enter
// together, so they collide until one is delayed.
pub fn swans() -> Piece {
  marks = [
    mark(-700, 800),
    mark(-280, 810),
    mark(330, 450),
    mark(-240, 130),
    mark(-700, 150, pin: 41),
  ]
  rose = DanceFile { ribbon: :rose, marks, dancers: 8 }
  Piece {
    stage: opera_house,
    files: [rose, rose.mirrored(:gold)],
    limits: Limits { gap: 80, stride: 75 },
  }
}

fn mark(x: Across, y: Upstage, pin: Count? = none) -> Mark { Mark { spot: Spot { x, y }, pin } }
