import json
import ./helpers { plus_sign }

test "a delay moves the entry, and has to leave a count before the first pin" {
  piece = plus_sign(gold_pin: 9)
  expect piece.delayed(1, 7).map(it => it.files.map(file => file.entry())) == [1, 8]
  expect piece.delayed(1, 8) is none
}

test "a piece reads back from JSON, unless it breaks a rule" {
  text = json.encode(plus_sign(gold_pin: 9))
  expect json.try_decode<Piece>(text) == plus_sign(gold_pin: 9)

  (good, bad) = each(
    (`"pin":9`, `"pin":1`),
    (`"pin":9`, `"pin":9.5`),
    (`"gold"`, `"rose"`),
    (`"x":400`, `"x":501`),
  )
  expect text.contains(good) and json.try_decode<Piece>(text.replace(good, bad)) is none
}
