import ./dance_file { DanceFile, Mark, Ribbon }
import ./helpers { holding, mark, piece_of, plus_sign, rose_across, ten_by_eight, trio }
import ./piece { Limits }
import ./vector { Vector }

fn outcomes(piece: Piece, file: Size = 1) -> List<Outcome> {
  try_delays(piece, Pattern.of(piece), file)
}

fn offered(outcomes: [Outcome]) -> List<Int> {
  var delays = List<Int>()
  for delay, outcome in outcomes {
    if outcome is :offered(_) { delays.push(delay) }
  }

  delays
}

test "every delay is offered but those that bring two dancers to the middle together" {
  found = outcomes(plus_sign())
  expect offered(found) == [1, 2, 3, 5, 6, 7, 9, 10, 11, 12, 13, 14, 15]
  expect found[4] == :refused(:too_close(0, 0))
  expect found[2] == :offered(Threading { zippers: 1, threaded: 4, gap: 200, threaded_gaps: [200] })
  expect best(found) == 2
}

test "a gap that's exactly as wide as requested is enough" {
  expect offered(outcomes(Piece { ..plus_sign(), limits: Limits { gap: 200 } }))[..3] == [2, 6, 10]
  expect offered(outcomes(Piece { ..plus_sign(), limits: Limits { gap: 201 } }))[0] == 11
}

// With its exit pinned to count 17, Gold has 16 - delay counts for 8 m, and is in the middle half
// of the delay after Rose.
test "a delay before a pin costs stride, and one that's exactly at the limit is offered" {
  found = outcomes(Piece { ..plus_sign(gold_pin: 17), limits: Limits { stride: 80 } })
  expect offered(found) == [2, 3, 4, 5, 6]
  expect found[1] == :refused(:too_close(0, 50))
  expect found[8] == :refused(:too_long(1, 1000))
  expect best(found) == 4
}

test "a file can't enter on its pin's count or after it" {
  expect outcomes(plus_sign(gold_pin: 9))[7..10]
    == [:refused(:too_long(1, 8000)), :misses_pin, :misses_pin]
}

test "a file can't enter on a hold's first count or after it, and a missed pin comes first" {
  found = outcomes(piece_of([holding(rose_across(exit: 14), 11, 2)]), file: 0)
  expect found[9] is :refused(:too_long(..))
  expect found[10..14] == [:misses_hold, :misses_hold, :misses_hold, :misses_pin]
}

test "no delay is offered while two other files clash, or another's stride is too long" {
  var piece = plus_sign()
  piece.files.push(trio(:jade, [mark(-400, 100), mark(-100, 100)]))
  expect best(outcomes(piece, file: 2)) is none

  piece.files[1].delay = 2
  expect best(outcomes(piece, file: 2)) == 0

  piece.files[0].easy_stride = 100
  expect best(outcomes(piece, file: 2)) is none
}

// What follows is a plain model of two straight files, which shares no code with the page. One goes
// from wing to wing and the other from back to front, so they cross once, and each has its exit
// pinned.
type Offset = Int where -300 <= it <= 300
type Few = Int where 1 <= it <= 6
type Length = Int where 0 <= it <= 20

data Straight { from: Offset, to: Offset, dancers: Few, spacing: Few, extra_counts: Length }

fn Straight.exit(self) -> Int { 18 + @extra_counts }

// The moments at which its dancers are a share of the way along.
fn Straight.times(self, entry: Int, share: F64) -> List<F64> {
  List.filled_by(@dancers, i => F64(entry + i * @spacing) + share * F64(@exit() - entry))
}

fn model_gap(across: Straight, down: Straight, delay: Int) -> F64 {
  // Across is at (-500 + 1000s, y + rise s), and down is at (x + drift t, 800 - 800t).
  (y, rise) = (F64(400 + across.from), F64(across.to - across.from))
  (x, drift) = (F64(down.from), F64(down.to - down.from))
  t = (800.0 - y - rise * (x + 500.0) / 1000.0) / (800.0 + rise * drift / 1000.0)
  s = (x + 500.0 + drift * t) / 1000.0

  var gap = F64.infinity()
  for one in across.times(1, s) {
    for other in down.times(1 + delay, t) { gap = min(gap, (one - other).abs()) }
  }

  gap
}

fn model_stride(across: Straight, down: Straight, delay: Int) -> F64 {
  max(
    F64(across.to - across.from).hypot(1000.0) / F64(across.exit() - 1),
    F64(down.to - down.from).hypot(800.0) / F64(down.exit() - 1 - delay),
  )
}

// A dancer's `place` on the count that she enters, and her `step` on each count until her exit.
data Mover { entry: F64, exit: F64, place: Vector, step: Vector }

fn Straight.movers(self, entry: Int, from: (Int, Int), to: (Int, Int)) -> List<Mover> {
  place = Vector { x: F64(from.0), y: F64(from.1) }
  step = (Vector { x: F64(to.0), y: F64(to.1) } - place) / F64(@exit() - entry)
  List.filled_by(@dancers, i => {
    Mover { entry: F64(entry + i * @spacing), exit: F64(@exit() + i * @spacing), place, step }
  })
}

fn Mover.at(self, count: F64) -> Vector { @place + @step * (count - @entry) }

// Seen from one dancer, another goes in a straight line for as long as both are on stage.
fn model_room(across: Straight, down: Straight, delay: Int) -> F64 {
  movers = across.movers(1, (-500, 400 + across.from), (500, 400 + across.to))
    + down.movers(1 + delay, (down.from, 800), (down.to, 0))

  var least = F64.infinity()
  for i, one in movers {
    for other in movers[..i] {
      (from, to) = (max(one.entry, other.entry), min(one.exit, other.exit))
      if from > to { continue }
      (start, end) = (other.at(from) - one.at(from), other.at(to) - one.at(to))
      least = min(least, Vector {}.distance_to_segment(start, end))
    }
  }

  least
}

fn Straight.file(self, ribbon: Ribbon, take marks: List<Mark>) -> DanceFile {
  DanceFile { ribbon, marks, dancers: @dancers, spacing: @spacing }
}

test "two straight files get the offers of a plain model, wherever rounding couldn't decide" (
  across: Straight,
  down: Straight,
  quarters: Few,
) {
  files = [
    across.file(:rose, [
      mark(-500, 400 + across.from),
      mark(500, 400 + across.to, pin: across.exit()),
    ]),
    down.file(:gold, [mark(down.from, 800), mark(down.to, 0, pin: down.exit())]),
  ]
  piece = Piece { stage: ten_by_eight, files, limits: Limits { gap: quarters * 25, stride: 75 } }
  for delay, outcome in outcomes(piece) {
    spare_time = model_gap(across, down, delay) - F64(quarters) / 4.0
    spare_stride = 75.0 - model_stride(across, down, delay)
    spare_room = model_room(across, down, delay) - 29.5
    if spare_time > 0.03 and spare_stride > 0.2 {
      if spare_room > 0.3 { expect outcome is :offered(_) }
      if spare_room < -0.3 { expect outcome is :refused(:brush(_)) }
    }

    if spare_time < -0.03 or spare_stride < -0.2 { expect outcome is :refused(_) }
  }
}

// The star among delays that differ only in the gaps where someone goes between two others.
fn best_of(gaps: [List<Int>]) -> Int? {
  best(gaps.map(threaded_gaps => {
    Outcome.offered(Threading { zippers: 1, threaded: 6, gap: 100, threaded_gaps })
  }))
}

test "threaded gaps are compared in quarters from the tightest up, and one fewer counts as widest" {
  expect best_of([[800, 100], [200, 200]]) == 1
  expect best_of([[300, 100], [100, 325]]) == 1
  expect best_of([[300, 100], [124, 324]]) == 0
  expect best_of([[200, 800], [200]]) == 1
}
