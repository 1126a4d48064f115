// Files whose marks all lie on one straight line, which may run any way across the stage.
import ./dance_file { DanceFile, Mark, Ribbon }
import ./helpers { diagonal, is_in_time, mark, piece_of, soloist }
import ./offers { Outcome }
import ./piece { Limits, Piece }
import ./plan { Pattern }
import ./room
import ./search
import ./stage { Stage }

type Few = Int where 1 <= it <= 3
type Counts = Int where 1 <= it <= 12
type Pace = Int where -12 <= it <= 12
type Slope = Int where -30 <= it <= 30

// A mark is so many paces from the middle of the stage. If it's pinned, that's so many counts after
// the pin before.
data Stop { pace: Pace, pinned_after: Counts? }

// The stops come in any order, so a file may turn back along its own lane, or pause.
data Way { from: Pace, stops: List<Stop>, to: Stop, dancers: Few, spacing: Counts, cue: Counts }

fn mark_at(pace: Int, line: (Int, Int)) -> Mark { mark(pace * line.0, 400 + pace * line.1) }

// `line` is one pace, in centimeters across and up.
fn Way.file(self, ribbon: Ribbon, line: (Int, Int)) -> DanceFile {
  var marks: List<Mark> = [mark_at(@from, line)], count: Int = @cue
  for stop in @stops[..min(@stops.size, 3)] + [@to] {
    marks.push(mark_at(stop.pace, line))
    count += (stop.pinned_after else continue) + 4
    marks[marks.size - 1].pin = count
  }

  DanceFile { ribbon, marks, dancers: @dancers, spacing: @spacing, cue: @cue, easy_stride: 50 }
}

fn along(line: (Int, Int), rose: Way, gold: Way) -> Piece {
  var piece = piece_of([rose.file(:rose, line), gold.file(:gold, line)])
  piece.limits.stride = 200
  piece
}

fn outcomes(piece: Piece) -> List<Outcome> {
  pattern = Pattern.of(piece)
  offers.try_delays(piece, pattern, 0) + offers.try_delays(piece, pattern, 1)
}

test "a straight lane gets the same offers whichever way it runs" (rose: Way, gold: Way) {
  for (across, turned) in [(25, (20, 15)), (25, (-7, 24)), (25, (0, -25)), (5, (3, -4))] {
    expect outcomes(along(turned, rose, gold)) == outcomes(along((across, 0), rose, gold))
  }
}

// This goes by where the dancers are on the floor, and knows nothing of crossings.
fn do_dancers_meet(piece: Piece, pattern: Pattern) -> Bool {
  room.closest_pass(pattern.trails(), pattern.walks(piece))?.distance == 0
}

test "no delay is offered or found by which two dancers meet in a lane" (
  rose: Way,
  gold: Way,
  slope: Slope,
) {
  piece = along((37, slope), rose, gold)
  pattern = Pattern.of(piece)
  for delay, outcome in offers.try_delays(piece, pattern, 1) {
    if not is_in_time(outcome) { continue }
    expect not do_dancers_meet(piece.delayed(1, delay) else panic("late"), pattern)
  }

  if search.thread_all(piece, pattern) is some(found) { expect not do_dancers_meet(found, pattern) }
}

// Rose stands on her exit until count 7, and Gold stands there from her entry until count 8.
test "a pause at the end of a lane meets another at its start" {
  rose = soloist(:rose, [mark(0, 400), mark(40, 430, pin: 6), mark(40, 430)])
  gold = soloist(:gold, [mark(40, 430), mark(40, 430, pin: 8), mark(0, 400)])
  expect outcomes(piece_of([rose, gold]))[16 + 6] is :refused(:too_close(_, 0))
}

fn crossings_among(ways: [List<Mark>]) -> Int {
  files = List.filled_by(ways.size, i => soloist(Ribbon.all[i], ways[i]))
  Pattern.of(piece_of(files)).crossings.size
}

fn through(paces: [Int], line: (Int, Int)) -> List<Mark> { paces.map(pace => mark_at(pace, line)) }

test "a lane is one crossing, wherever each file's marks lie on it" (
  rose: List<Pace>,
  gold: List<Pace>,
  across: Slope,
  up: Slope,
) {
  if (across, up) == (0, 0) { return }
  ways = [rose, gold].map(paces => {
    in_order = Set.of([-1, 1] + paces[..min(paces.size, 5)].map(it => Int(it))).into_list().sorted()
    through(in_order, (across, up))
  })

  expect crossings_among(ways) == 1 and crossings_among([ways[0], ways[1].reversed()]) == 1
}

test "a file that comes back along its own lane has one crossing" (
  from: Pace,
  to: Pace,
  across: Slope,
  up: Slope,
) {
  if (across, up) == (0, 0) { return }
  expect crossings_among([through([from, 13, to], (across, up))]) == 1
}

test "a file that ends on another's lane touches it, whichever way that runs" (
  at: Pace,
  slope: Slope,
) {
  line = (37, slope)
  expect crossings_among([through([-13, 13], line), [mark(0, 0), mark_at(at, line)]]) == 1
}

test "nobody walks through a dancer who stands on her way" (at: Pace, slope: Slope) {
  line = (37, slope)
  spot = mark_at(at, line).spot
  gold = soloist(:gold, [
    mark(spot.x, 0),
    mark(spot.x, spot.y, pin: 9),
    mark(spot.x, spot.y, pin: 60),
    mark(spot.x, 800),
  ])
  piece = piece_of([DanceFile { ..soloist(:rose, through([-13, 13], line)), cue: 10 }, gold])
  expect outcomes(Piece { ..piece, limits: Limits { stride: 200 } }).all(it => not is_in_time(it))
}

// Each pair is a pace along the line, and a move that takes a mark just a centimeter off it.
test "lanes that are a centimeter apart don't cross" (by_way_of: Few) {
  for (line, aside) in [((25, 0), (0, 1)), ((20, 15), (1, 2)), ((7, -24), (-1, 7))] {
    beside =
      through([-13, by_way_of, 13], line).map(it => mark(it.spot.x + aside.0, it.spot.y + aside.1))
    expect crossings_among([through([13, -13], line), beside]) == 0
  }
}

// Gold's marks are 2 mm off the diagonal.
test "curves that stay within half a centimeter share a lane, whether or not they ever cut" {
  expect crossings_among([diagonal(), [mark(201, 249), mark(-199, 549)]]) == 1
  expect crossings_among([diagonal(), [mark(400, 100), mark(1, 399), mark(-400, 700)]]) == 1
}

// These two are within 5 mm of each other for the middle 4 m, where neither has a mark.
test "a long stretch is a lane even with no mark on it" {
  rose = soloist(:rose, [mark(-400, 400), mark(400, 400)])
  gold = soloist(:gold, [mark(400, 401), mark(-400, 399)])
  expect outcomes(piece_of([rose, gold]))[..8].all(it => it is :refused(:too_close(0, 0)))
}

// Each track has a corner in the middle, and the next ones are 1.25 m away. They're within 5 mm of
// each other for 2 m if Gold's ends are 7 cm off Rose's, and for 88 cm if they're 17 cm off.
test "a lane is found between the corners of long curves, if it's a meter long" {
  (aside, length) = each((7, 2143), (17, 0))
  files = [
    soloist(:rose, [mark(-1500, 400), mark(1500, 400)]),
    soloist(:gold, [mark(1500, 400 + aside), mark(-1500, 400 - aside)]),
  ]

  [crossing] = Pattern.of(Piece { stage: Stage { width: 3000, depth: 800 }, files }).crossings
    else panic("not one")
  along = crossing.contacts.map(it => Int(it.first)).sorted()
  expect (along[along.size - 1] - along[0] - length).abs() <= 1
}

test "a curve that's shared is one lane, and nobody is sent head on along it" (
  from: Slope,
  by_way_of: (Slope, Slope),
  to: Slope,
) {
  arch = [
    mark(-400, 400 + from * 5),
    mark(by_way_of.0 * 5, 400 + by_way_of.1 * 5),
    mark(400, 400 + to * 5),
  ]
  piece = piece_of([soloist(:rose, arch), soloist(:gold, arch.reversed())])
  expect Pattern.of(piece).crossings.size == 1
  expect outcomes(piece).all(it => it is :refused(:too_close(0, 0)))
}
