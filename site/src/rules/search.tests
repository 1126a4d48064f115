import ../examples { Example }
import ./dance_file { Ribbon, Spacing }
import ./helpers { mark, piece_of, plus_sign, trio }
import ./stage { Stage }
import ./tangles { any_tangle }

fn delays(piece: Piece) -> List<Int>? {
  thread_all(piece, Pattern.of(piece)).map(found => found.files.map(file => Int(file.delay)))
}

test "two files take turns evenly, with as little waiting as they can" {
  expect delays(plus_sign()) == [0, 2]
}

test "two pairs that both clash are mended together" {
  var piece = plus_sign()
  piece.files.push(trio(:jade, [mark(200, 100), mark(400, 100)]))
  piece.files.push(trio(:iris, [mark(300, 0), mark(300, 200)]))
  expect every_file_is_stuck(piece)
  expect delays(piece) == [0, 2, 0, 2]
}

fn every_file_is_stuck(piece: Piece) -> Bool {
  4.all_below(file => offers.best(offers.try_delays(piece, Pattern.of(piece), file)) is none)
}

test "there's no mix if a stride is too long whatever the delay" {
  expect delays(plus_sign(gold_pin: 9)) is none
}

test "the examples' best entries all have room" {
  expect [Example.swans, :braid, :lattice].map(it => delays(it.piece()) else [])
    == [[0, 4], [0, 2], [0, 2, 9, 7]]
}

type Place = Int where 0 <= it <= 8
type Few = Int where 1 <= it <= 4

data Way {
  from: Place,
  by_way_of: (Place, Place),
  to: Place,
  dancers: Few,
  spacing: Few,
  has_pin: Bool,
}

// A file that goes from stage right to stage left, in 28 counts if it's pinned.
fn file_for(way: Way, ribbon: Ribbon) -> DanceFile {
  marks = [
    mark(-400, way.from * 100),
    mark(way.by_way_of.0 * 100 - 400, way.by_way_of.1 * 100),
    mark(400, way.to * 100, pin: if way.has_pin { 29 } else { none }),
  ]
  DanceFile { ribbon, marks, dancers: way.dancers, spacing: way.spacing + 1 }
}

// The README's ranking, a crossing at a time. The greater is the better.
fn score(piece: Piece, pattern: Pattern) -> (Int, Int, Int, List<Int>, Int) {
  walks = pattern.walks(piece)
  var zippers = 0, between = 0, all_gaps = List<Int>(), threaded_gaps = List<Int>()
  for crossing in pattern.crossings {
    turns = plan.turns_at(crossing, walks)
    quarters = plan.gap_at(crossing, walks).map(gap => gap / 25) else widest
    if zipper.weave(crossing, turns) == :zipper { zippers += 1 }
    between += zipper.threaded(crossing, turns)
    all_gaps.push(quarters)
    threaded_gaps.push(if zipper.threaded(crossing, turns) > 0 { quarters } else { widest })
  }

  tightest = if between > 0 { all_gaps.min() else widest } else { 0 }
  (zippers, between, tightest, threaded_gaps.sorted(), -piece.files.sum(it => Int(it.delay)))
}

const widest = 1_000_000

test "nothing that's offered a file at a time beats the search" (
  one: Way,
  two: Way,
  three: Way,
  delay: u8,
) {
  piece = piece_of([file_for(one, :rose), file_for(two, :gold), file_for(three, :jade)])
  pattern = Pattern.of(piece)
  found = thread_all(piece, pattern)
  for second in 0..delay_count {
    tried = (piece.delayed(0, delay % 16) else panic("late")).delayed(1, second) else panic("late")
    for third, outcome in offers.try_delays(tried, pattern, 2) {
      if outcome is not :offered(_) { continue }
      rival = tried.delayed(2, third) else panic("late")
      expect found is some(best) and score(best, pattern) >= score(rival, pattern)
    }
  }
}

fn every_mix(piece: Piece) -> List<Piece> {
  var mixes: List<Piece> = [copy piece]
  for file in 0..piece.files.size {
    mixes = mixes.flat_map(
      mix => List.filled_by(16, delay => mix.delayed(file, delay)).filter_map(it => it)
    )
  }

  mixes
}

test "among loops and pauses, the search finds the best of all the safe mixes" (seed: u64) {
  piece = any_tangle(seed, each(false, true), each(false, true), most_files: 2)
  pattern = Pattern.of(piece)
  trails = pattern.trails()
  scores = every_mix(piece)
    .filter(
      mix => plan.problems(pattern.crossings, trails, pattern.walks(mix), mix.limits).is_empty()
    )
    .map(mix => score(mix, pattern))

  expect thread_all(piece, pattern).map(found => score(found, pattern)) == scores.max()
}

// The same piece on a deeper stage, with a pause far upstage that leaves a gap of just 1 count.
fn with_a_tight_pause(piece: Piece) -> Piece {
  marks = [mark(-400, 2900), mark(-100, 2900, pin: 7), mark(-100, 2900, pin: 10), mark(400, 2900)]
  Piece {
    ..piece,
    stage: Stage { width: 1000, depth: 3000 },
    files: piece.files + [trio(:iris, marks)],
  }
}

fn starred(piece: Piece, pattern: Pattern, file: Size) -> Piece? {
  piece.delayed(file, try offers.best(offers.try_delays(piece, pattern, file)))
}

test "beside a tight pause, the star and the search are the best of all that's offered" (
  one: Way,
  two: Way,
) {
  var piece = with_a_tight_pause(piece_of([file_for(one, :rose), file_for(two, :gold)]))
  for edit file in piece.files[..2] { file.spacing *= 3 }
  pattern = Pattern.of(piece)
  var best_of_all = List<Piece>()
  for first in 0..delay_count {
    tried = piece.delayed(0, first) else panic("late")
    var offered = List<Piece>()
    for delay, outcome in offers.try_delays(tried, pattern, 1) {
      if outcome is :offered(_) { offered.push(tried.delayed(1, delay) else panic("late")) }
    }

    best = offered.max_by(it => score(it, pattern))
    expect starred(tried, pattern, 1) == best
    best_of_all.push(best else continue)
  }

  if best_of_all.map(it => score(it, pattern)).max() is some(best) {
    expect thread_all(piece, pattern) is some(found) and score(found, pattern) >= best
  }
}

type Aside = Int where -300 <= it <= 300

// This knows nothing of the ranking.
test "two files that take turns do so as evenly with dancers elsewhere as without" (
  aside: Aside,
  dancers: Few,
  spacing: Spacing,
) {
  var alone = piece_of([helpers.rose_across(), helpers.gold_down(across: aside)])
  for edit file in alone.files {
    (file.dancers, file.spacing) = (dancers + 1, max(spacing, 3))
  }

  gaps = [copy alone, with_a_tight_pause(alone)].map(piece => {
    pattern = Pattern.of(piece)
    [starred(piece, pattern, 1), thread_all(piece, pattern)].map(best => {
      (crossing, walks) = (pattern.crossings[0], pattern.walks(try best))
      if zipper.threaded(crossing, plan.turns_at(crossing, walks)) == 0 { return none }
      some((try plan.gap_at(crossing, walks)) / 25)
    })
  })

  expect gaps[0] == gaps[1]
}
