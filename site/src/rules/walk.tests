import ./dance_file { DanceFile, Delay }
import ./helpers { entry_of, holding, made_late, mark, rose_across, trio }
import ./plan { Pattern }
import ./tangles { any_tangle, curtain, danced }

// A track of 8 m, with a mark at 3 m that's pinned to count 5.
fn pinned_walk(delay: Delay) -> Walk {
  file = trio(:rose, [mark(-400, 0), mark(-100, 0, pin: 5), mark(400, 0)])
  Walk(DanceFile { ..file, delay }, [0, 3000, 8000])
}

test "steps are even up to a pin, and easy after it" {
  walk = pinned_walk(0)
  expect walk.footfalls[..7] == [0, 750, 1500, 2250, 3000, 3500, 4000]
  expect (walk.exit_of(0), walk.exit_of(2)) == (15, 23)
  expect (walk.stride_into(3000), walk.stride_into(8000)) == (750, 500)
}

test "a delay lengthens the strides before a pin, and changes nothing after it" {
  walk = pinned_walk(2)
  expect (entry_of(walk, 0), entry_of(walk, 1), walk.exit_of(0)) == (3, 7, 15)
  expect walk.longest_stride() == 1500
}

test "between counts, a dancer is part of the way through a step" {
  walk = pinned_walk(0)
  expect walk.along(0, 150) == 375 and walk.along(1, 550) == 375
  expect walk.arrival(0, 375) == 150 and walk.arrival(2, 3125) == 1325
  expect walk.arrival(0, 500) == 167
  expect walk.along(1, 0) == 0 and walk.along(1, 9000) == 8000
}

test "a dancer is at a place when she's said to arrive there" (delay: u8, distance: u16) {
  walk = pinned_walk(delay % 4)
  along = Int(distance) % 8001
  time = walk.arrival(1, along)
  expect walk.along(1, time - 1) <= along <= walk.along(1, time + 1)
}

fn held_walk(from: Int) -> Walk { Walk(holding(rose_across(), from, 8), [0, 8000]) }

test "everyone lands on a hold's first count, stands until its last, and then steps on" {
  walk = held_walk(7)
  expect [600, 700, 1100, 1500, 1550, 1600].map(time => walk.along(0, time))
    == [2500, 3000, 3000, 3000, 3250, 3500]
  expect walk.along(1, 1100) == 1000
  expect [0, 1, 2].map(it => (entry_of(walk, it), walk.exit_of(it))) == [(1, 25), (5, 29), (17, 33)]
}

test "a dancer who's due to enter on a hold's first count waits, and one who exits on it is gone" {
  waiting = held_walk(9)
  expect entry_of(waiting, 2) == 17 and not waiting.is_on_stage(2, each(900, 1200, 1699))

  leaving = held_walk(17)
  expect leaving.exit_of(0) == 17 and not leaving.is_on_stage(0, 1701)
  expect (leaving.along(2, 2000), leaving.exit_of(2)) == (4000, 33)
}

test "a pin keeps its count through a hold, so the strides to it lengthen and stay even" {
  walk = Walk(holding(rose_across(exit: 25), 11, 8), [0, 8000])
  expect walk.footfalls == List.filled_by(17, step => step * 500)
  expect (walk.along(0, 1500), walk.exit_of(0)) == (5000, 25)
}

fn entries_and_exits(file: DanceFile) -> List<(Int, Int)> {
  walk = Walk(file, [0, 8000])
  List.filled_by(walk.dancers, it => (entry_of(walk, it), walk.exit_of(it)))
}

test "a late dancer takes her leader's steps later, and nobody else's counts move" {
  expect entries_and_exits(made_late(rose_across(), 2, 2)) == [(1, 17), (7, 23), (9, 25)]
  expect entries_and_exits(made_late(rose_across(exit: 25), 3, 8)) == [(1, 25), (5, 29), (17, 41)]
}

test "a hold puts a late dancer off, and she waits if she's now due on its first count" {
  held = holding(rose_across(), 7, 8)
  expect entries_and_exits(made_late(held, 2, 1)) == [(1, 25), (6, 30), (17, 33)]
  expect entries_and_exits(made_late(held, 2, 2)) == [(1, 25), (15, 31), (17, 33)]
}

test "dancers are where a plain count of their steps puts them, and leaders keep their pins" (
  seed: u64,
) {
  piece = any_tangle(seed, each(false, true), each(false, true), most_files: 1)
  pattern = Pattern.of(piece)
  walk = pattern.walks(piece)[0]
  for time in 0..=curtain([copy walk]) * 100 by 50 {
    for dancer in 0..walk.dancers {
      ticks = danced(walk, dancer, time)
      expect walk.is_on_stage(dancer, time) == (ticks is not none)
      if ticks is some(since) { expect walk.along(dancer, time) == walk.along_after(since) }
    }
  }

  for i, mark in piece.files[0].marks {
    pin = mark.pin else continue
    expect walk.arrival(0, pattern.tracks[0].marks_along[i]) == pin * 100
  }
}
