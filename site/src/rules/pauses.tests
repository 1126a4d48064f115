// Files that have several marks in a row on one spot, which may or may not make them stand.
import ../words
import ./cards
import ./dance_file { DanceFile, Mark }
import ./helpers { mark, piece_of, trio }
import ./offers { Threading }
import ./piece { Limits, Piece }
import ./plan { Pattern }
import ./walk { Walk }

type Few = Int where 1 <= it <= 3
type Meters = Int where 0 <= it <= 8

// The marks are so many meters into an 8 m walk. For each, `pins` says how many counts it's pinned
// after the one before, or after count 12 for the first.
data Halt { at: Meters, pins: List<Few?> } where 2 <= pins.size <= 4

fn Halt.marks(self, x: Int, y: Int) -> List<Mark> {
  var marks = List<Mark>(), count = 12
  for pin in @pins {
    count += pin else 0
    marks.push(mark(x, y, pin: if pin is none { none } else { count }))
  }

  marks
}

// Rose goes straight across, and may halt at her entry, on Gold's way or at her exit.
fn rose(halt: Halt) -> DanceFile {
  var marks = halt.marks(halt.at * 100 - 400, 400)
  if halt.at > 0 { marks.insert(0, mark(-400, 400)) } else { marks[0].pin = none }
  if halt.at < 8 { marks.push(mark(400, 400)) }
  DanceFile { ..trio(:rose, marks), spacing: 16 }
}

fn threading(piece: Piece) -> Threading {
  pattern = Pattern.of(piece)
  Threading.of(pattern.crossings, pattern.walks(piece))
}

test "with a pause, the files are a zipper just when they take turns in the middle" (
  halt: Halt,
  gold_cue: Meters,
  gold_dancers: Few,
) {
  gold = DanceFile {
    ..trio(:gold, [mark(0, 800), mark(0, 0)]),
    cue: 1 + gold_cue * 7,
    dancers: gold_dancers,
    spacing: 16,
  }

  piece = Piece { ..piece_of([rose(halt), gold]), limits: Limits { stride: 200 } }
  pattern = Pattern.of(piece)
  for delay, outcome in offers.try_delays(piece, pattern, 1) {
    :offered(found) = outcome else continue
    walks = pattern.walks(piece.delayed(1, delay) else panic("late"))
    turns = (
      times_at(walks[0], 4000).map(it => (it, "r")) + times_at(walks[1], 4000).map(it => (it, "g"))
    ).sorted().map(it => it.1)
    expect found.threaded == goings_between(turns)
    expect found.zippers == min(goings_between(turns), 1)
  }
}

fn times_at(walk: Walk, along: Size) -> List<Int> {
  List.filled_by(walk.dancers, dancer => walk.arrival(dancer, along))
}

fn goings_between(turns: [Str]) -> Int {
  var found = 0
  for i in 1..turns.size - 1 {
    if turns[i - 1] != turns[i] and turns[i] != turns[i + 1] { found += 1 }
  }

  found
}

type Near = Int where -150 <= it <= 150

// At a sharp turn, the ways in and out may be one lane, or may cut each other in a thin loop.
test "a file that turns at a pause is no zipper while its dancers go one at a time" (
  halt: Halt,
  from: (Near, Near),
  back_by: Few,
  aside: Near,
) {
  to = mark(from.0 / back_by + aside / 25, 400 + from.1 / back_by)
  marks = [mark(from.0, 400 + from.1)] + halt.marks(0, 400) + [to]
  file = DanceFile { ..trio(:rose, marks), cue: 12, spacing: 16, easy_stride: 100 }
  found = threading(piece_of([file]))
  expect (found.zippers, found.threaded) == (0, 0)
}

// The loop is about 8 m round, so each dancer comes back through those who are behind her.
test "a file that threads through its own loop is a zipper, with a pause or without" {
  top = List.filled(each(1, 2), mark(0, 700))
  marks = [mark(-400, 100), mark(100, 500)] + top + [mark(-100, 500), mark(400, 100)]
  found = threading(piece_of([DanceFile { ..trio(:rose, marks), dancers: 6 }]))
  expect found.zippers == 1 and found.threaded > 0
}

test "a card says to stand still just where she's on one spot from one count to the next" (
  halt: Halt,
) {
  piece = piece_of([rose(halt)])
  pattern = Pattern.of(piece)
  walks = pattern.walks(piece)
  places = walks[0].footfalls.map(along => pattern.tracks[0].place_at(along))
  var stands = List<Int>()
  for step in 1..places.size {
    if places[step] == places[step - 1] { stands.push(step * 100) }
  }

  told = cards.cues(piece, pattern, walks, 0, 0).filter(cue => cue.task is :stand(_))
  expect told.size == min(stands.size, 1)
  for cue in told { expect words.nearest_quarter(cue.time) == stands[0] }
}
