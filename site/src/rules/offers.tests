import ./helpers { mark, plus_sign, trio }
import ./piece { Limits }

fn outcomes(piece: Piece, file: Size = 1) -> List<Outcome> {
  try_delays(piece, Pattern.of(piece), file)
}

fn offered(outcomes: [Outcome]) -> List<Int> {
  var delays = List<Int>()
  for delay, outcome in outcomes {
    if outcome is :offered(_) { delays.push(delay) }
  }

  delays
}

test "every delay is offered but those that bring two dancers to the middle together" {
  found = outcomes(plus_sign())
  expect offered(found) == [1, 2, 3, 5, 6, 7, 9, 10, 11, 12, 13, 14, 15]
  expect found[4] == :refused(:too_close(0, 0))
  expect found[2] == :offered(Threading { zippers: 1, threaded: 4, gap: 200 })
  expect best(found) == 2
}

test "a gap that's exactly as wide as requested is enough" {
  expect offered(outcomes(Piece { ..plus_sign(), limits: Limits { gap: 200 } }))[..3] == [2, 6, 10]
  expect offered(outcomes(Piece { ..plus_sign(), limits: Limits { gap: 201 } }))[0] == 11
}

// With its exit pinned to count 17, Gold has 16 - delay counts for 8 m, and is in the middle half
// of the delay after Rose.
test "a delay before a pin costs stride, and one that's exactly at the limit is offered" {
  found = outcomes(Piece { ..plus_sign(gold_pin: 17), limits: Limits { stride: 80 } })
  expect offered(found) == [2, 3, 4, 5, 6]
  expect found[1] == :refused(:too_close(0, 50))
  expect found[8] == :refused(:too_long(1, 1000))
  expect best(found) == 4
}

test "a file can't enter on its pin's count or after it" {
  expect outcomes(plus_sign(gold_pin: 9))[7..10]
    == [:refused(:too_long(1, 8000)), :misses_pin, :misses_pin]
}

test "no delay is offered while two other files clash, or another's stride is too long" {
  var piece = plus_sign()
  piece.files.push(trio(:jade, [mark(-400, 100), mark(-100, 100)]))
  expect best(outcomes(piece, file: 2)) is none

  piece.files[1].delay = 2
  expect best(outcomes(piece, file: 2)) == 0

  piece.files[0].easy_stride = 100
  expect best(outcomes(piece, file: 2)) is none
}
