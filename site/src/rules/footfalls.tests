import ./helpers { mark, trio }

test "an easy stride is shortened so that the exit falls on a count" {
  expect lay_out(trio(:rose, [mark(0, 0), mark(0, 120)]), [0, 1200]) == [0, 400, 800, 1200]
}
