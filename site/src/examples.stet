// Pieces to start from. In each, the files enter together, and so collide until some are delayed.
import ./rules/dance_file { DanceFile, Mark, Ribbon }
import ./rules/piece { Limits, Piece }
import ./rules/stage { Stage }

const opera_house = Stage { width: 1400, depth: 900 }

pub table Example | label: Str {
  swans           | "Swans, in two files"
  braid           | "A braid"
  lattice         | "A lattice of four files"
  empty           | "An empty stage"
}

pub fn Example.piece(self) -> Piece {
  files: List<DanceFile> = match self {
    :swans => swans()
    :braid => braid()
    :lattice => lattice()
    :empty => []
  }

  Piece { stage: opera_house, files, limits: Limits { stride: 80 } }
}

// The leaders have to be off by count 37, so each count of delay lengthens the strides.
fn swans() -> List<DanceFile> {
  var rose = file(:rose, 8, [(-700, 780), (-220, 830), (130, 450), (-220, 70), (-700, 120)])
  rose.marks[4].pin = 37
  [copy rose, rose.mirrored(:gold)]
}

fn braid() -> List<DanceFile> {
  rose = file(:rose, 8, [(-700, 800), (-250, 850), (110, 590), (-110, 310), (250, 50), (700, 100)])
  [copy rose, rose.mirrored(:gold)]
}

fn lattice() -> List<DanceFile> {
  rose = file(:rose, 6, [(-700, 820), (-250, 840), (130, 610), (400, 360), (700, 270)])
  jade = file(:jade, 6, [(-700, 660), (-330, 580), (-20, 330), (300, 80), (700, 70)])
  [copy rose, rose.mirrored(:gold), copy jade, jade.mirrored(:iris)]
}

fn file(ribbon: Ribbon, dancers: Int, places: [(Int, Int)]) -> DanceFile {
  marks = places.map(((x, y)) => Mark { spot: opera_house.nearest(x, y) })
  DanceFile { ribbon, marks, dancers, spacing: 4, easy_stride: 60 }
}
