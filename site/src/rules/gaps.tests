import ./dance_file { DanceFile, Spacing }
import ./helpers {
  crossing_at, gold_down, holding, mark, piece_of, rose_across, soloist, trio, trio_walk,
}
import ./holds { Length }
import ./lateness { Late }
import ./plan { Pattern }

test "the gap is to the nearest dancer of the other file, before or after" {
  middle = crossing_at([(4000, 4000)])
  gaps =
    [1, 2, 3, 4, 5, 9, 12].map(cue => tightest_gap(middle, trio_walk(1), trio_walk(cue)) else -1)
  expect gaps == [0, 100, 200, 100, 0, 0, 300]
  expect tightest_gap(crossing_at([(4000, 4375)]), trio_walk(1), trio_walk(1)) == 75
}

test "files that meet head on have no gap, though they're never at either end together" {
  lane = crossing_at([(3000, 5000), (5000, 3000)])
  expect tightest_gap(lane, trio_walk(1), trio_walk(2)) == 0
  expect tightest_gap(lane, trio_walk(1), trio_walk(14)) == 100
}

test "in a loop, a dancer can meet those behind her, but not herself" {
  expect tightest_gap(crossing_at([(1000, 3000)], second: 0), trio_walk(1), trio_walk(1)) == 0
  expect tightest_gap(crossing_at([(1000, 1250)], second: 0), trio_walk(1), trio_walk(1)) == 350
}

fn gaps_of(take files: List<DanceFile>) -> List<Int> {
  piece = piece_of(files)
  pattern = Pattern.of(piece)
  pattern.crossings.filter_map(crossing => plan.gap_at(crossing, pattern.walks(piece)))
}

// Rose 2 is in the middle from 13 to 21, and Rose 3 on 25. Gold 1 is there 6 counts after her cue.
test "the gap runs from the leaving of a dancer who holds on a crossing, and up to her coming" {
  rose = holding(rose_across(), 13, 8)
  found = [5, 7, 11, 15, 16, 17].flat_map(cue => {
    gaps_of([copy rose, DanceFile { ..gold_down(), dancers: 1, cue }])
  })

  expect found == [200, 0, 0, 0, 100, 200]
}

// Her 40 steps are each 0.25 mm short of 20 cm, so the 20th ends 5 mm before the middle.
test "a dancer who holds within 5 mm of a crossing is on it" {
  (exit, gap) = each((399, 0), (398, 395))
  rose = DanceFile { ..soloist(:rose, [mark(-400, 400), mark(exit, 400)]), easy_stride: 20 }
  gold = DanceFile { ..gold_down(), dancers: 1, cue: 19 }
  expect gaps_of([holding(rose, 21, 8), copy gold]).map(it => min(it, 395)) == [gap]
  expect gaps_of([gold, holding(rose, 21, 8)]).map(it => min(it, 395)) == [gap]
}

// Rose 1 exits on 17 where Gold enters, so it's only Gold's own hold that can keep them apart.
test "a dancer who has exited, or who waits to enter, isn't on a crossing at the end of her way" {
  rose = soloist(:rose, [mark(-400, 400), mark(400, 400)])
  gold = DanceFile { ..trio(:gold, [mark(400, 400), mark(400, 0)]), dancers: 2, cue: 11 }
  expect gaps_of([holding(rose, 17, 8), DanceFile { ..gold, dancers: 1, cue: 20 }]) == [300]
  expect gaps_of([rose, holding(gold, 15, 8)]) == [600]
}

type Steps = Int where 8 <= it <= 24
type Few = Int where 1 <= it <= 3
type Soon = Int where 1 <= it <= 24

// What follows is a plain model of two files that share a straight lane of 8 m. Each hold begins so
// many counts after the entry, or after the hold before.
data Laner {
  cue: Soon,
  steps: Steps,
  dancers: Few,
  spacing: Spacing,
  holds: List<(Soon, Length)>,
  late: (Late, Late)?,
}

// The second of three is no later than leaves her a count ahead of the third.
fn Laner.late_by(self, dancer: Int) -> Late {
  (second, third) = @late else return 0
  [0, min(second, third + @spacing - 1), third][dancer]
}

fn Laner.file(self, take file: DanceFile) -> DanceFile {
  late = List.filled_by(@dancers, dancer => @late_by(dancer))
  var held = DanceFile { ..file, cue: @cue, dancers: @dancers, spacing: @spacing, late }
  var count: Int = @cue
  for (wait, counts) in @holds[..min(@holds.size, 4)] {
    held = holding(held, count + wait, counts)
    count += wait + counts
  }

  held.marks[1].pin = counts_of_steps(held)[@steps].0
  held
}

// The count on which the file lands each step, and the one on which it starts the next.
fn counts_of_steps(file: DanceFile) -> List<(Int, Int)> {
  var found = List<(Int, Int)>(), count: Int = file.cue
  for _ in 0..80 {
    until = file.holds.first_where(it => it.from == count)?.until() else count
    found.push((count, until))
    count = until + 1
  }

  found
}

// When a dancer comes to a point that's `part` of the `whole` way along, and when she leaves it.
fn Laner.times(self, counts: [(Int, Int)], dancer: Int, part: Int, whole: Int) -> (F64, F64) {
  (step, rest) = (part * @steps / whole, part * @steps % whole)
  (lands, starts) = counts[dancer * @spacing + @late_by(dancer) + step]
  passes = F64(starts) + F64(rest) / F64(whole)
  if rest > 0 or part == 0 { return (passes, passes) }
  (F64(lands), F64(if part == whole { lands } else { starts }))
}

test "the gap in a lane is the least at any point of it, wherever in it dancers hold" (
  rose: Laner,
  gold: Laner,
  is_head_on: Bool,
  is_diagonal: Bool,
) {
  ends = if is_diagonal { [mark(-320, 100), mark(320, 580)] } else { [mark(-400, 0), mark(400, 0)] }
  files = [
    rose.file(trio(:rose, ends)),
    gold.file(trio(:gold, if is_head_on { ends.reversed() } else { ends })),
  ]

  // Each footfall of either file is one of these points.
  whole = rose.steps * gold.steps
  (rose_counts, gold_counts) = (counts_of_steps(files[0]), counts_of_steps(files[1]))
  var least = F64.infinity()
  for one in 0..rose.dancers {
    for other in 0..gold.dancers {
      var ahead = F64.infinity(), behind = F64.infinity()
      for part in 0..=whole {
        hers = rose.times(rose_counts, one, part, whole)
        theirs = gold.times(gold_counts, other, if is_head_on { whole - part } else { part }, whole)
        (ahead, behind) = (min(ahead, theirs.0 - hers.1), min(behind, hers.0 - theirs.1))
      }

      least = min(least, max(0.0, max(ahead, behind)))
    }
  }

  [found] = gaps_of(files) else panic("not one lane")
  expect (F64(found) - least * 100.0).abs() <= 1.5
}
