import ./dance_file { Delay }
import ./helpers { mark, trio }

// A track of 8 m, with a mark at 3 m that's pinned to count 5.
fn pinned_walk(delay: Delay) -> Walk {
  file = trio(:rose, [mark(-400, 0), mark(-100, 0, pin: 5), mark(400, 0)])
  Walk(DanceFile { ..file, delay }, [0, 3000, 8000])
}

test "steps are even up to a pin, and easy after it" {
  walk = pinned_walk(0)
  expect walk.footfalls[..7] == [0, 750, 1500, 2250, 3000, 3500, 4000]
  expect (walk.exit_of(0), walk.exit_of(2)) == (15, 23)
  expect (walk.stride_into(3000), walk.stride_into(8000)) == (750, 500)
}

test "a delay lengthens the strides before a pin, and changes nothing after it" {
  walk = pinned_walk(2)
  expect (walk.entry_of(0), walk.entry_of(1), walk.exit_of(0)) == (3, 7, 15)
  expect walk.longest_stride() == 1500
}

test "an easy stride is shortened so that the exit falls on a count" {
  walk = Walk(trio(:rose, [mark(0, 0), mark(0, 120)]), [0, 1200])
  expect walk.footfalls == [0, 400, 800, 1200]
}

test "between counts, a dancer is part of the way through a step" {
  walk = pinned_walk(0)
  expect walk.along(0, 150) == 375 and walk.along(1, 550) == 375
  expect walk.arrival(0, 375) == 150 and walk.arrival(2, 3125) == 1325
  expect walk.arrival(0, 500) == 167
  expect walk.along(1, 0) == 0 and walk.along(1, 9000) == 8000
}

test "a dancer is at a place when she's said to arrive there" (delay: u8, distance: u16) {
  walk = pinned_walk(delay % 4)
  along = Int(distance) % 8001
  time = walk.arrival(1, along)
  expect walk.along(1, time - 1) <= along <= walk.along(1, time + 1)
}
