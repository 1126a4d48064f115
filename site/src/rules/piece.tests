import json
import ./helpers { holding, made_late, piece_of, plus_sign, rose_across }

test "a delay moves the entry, and has to leave a count before the first pin" {
  piece = plus_sign(gold_pin: 9)
  expect piece.delayed(1, 7).map(it => it.files.map(file => file.entry())) == [1, 8]
  expect piece.delayed(1, 8) is none
}

test "a piece reads back from JSON, unless it breaks a rule" {
  text = json.encode(plus_sign(gold_pin: 9))
  expect json.try_decode<Piece>(text) == plus_sign(gold_pin: 9)

  (good, bad) = each(
    (`"pin":9`, `"pin":1`),
    (`"pin":9`, `"pin":9.5`),
    (`"gold"`, `"rose"`),
    (`"x":400`, `"x":501`),
  )
  expect text.contains(good) and json.try_decode<Piece>(text.replace(good, bad)) is none
}

test "a piece reads back with its holds, unless one breaks a rule" {
  piece = piece_of([holding(holding(rose_across(exit: 25), 11, 8), 967, 32)])
  text = json.encode(piece)
  expect json.try_decode<Piece>(text) == piece

  (good, bad) = each(
    (`"from":11`, `"from":1`),
    (`"from":11`, `"from":17`),
    (`"from":967`, `"from":968`),
    (`"from":967,"counts":32`, `"from":19,"counts":2`),
    (`"counts":8`, `"counts":0`),
    (`"from":967,"counts":32`, `"from":900,"counts":33`),
  )
  expect text.contains(good) and json.try_decode<Piece>(text.replace(good, bad)) is none
}

test "a piece that was saved before there were holds opens with none" {
  text = `{"stage":{"width":1000,"depth":800},"files":[{"ribbon":"rose","marks":[`
    + `{"spot":{"x":-400,"y":400},"pin":null},{"spot":{"x":400,"y":400},"pin":25}],`
    + `"dancers":3,"spacing":4,"cue":1,"delay":0,"easy_stride":50,"names":[]}],`
    + `"limits":{"gap":100,"stride":75},"tempo":108}`
  expect json.try_decode<Piece>(text) == piece_of([rose_across(exit: 25)])
}

test "a piece reads back with its late dancers, unless one breaks a rule" {
  piece = piece_of([made_late(rose_across(), 3, 8)])
  text = json.encode(piece)
  expect json.try_decode<Piece>(text) == piece

  bad = each("[0,0,9]", "[0,0,-1]", "[0,0,1.5]", "[1,0,8]", "[0,0,8,8]", "[0,4]", "[0,8,4]")
  expect text.contains("[0,0,8]") and json.try_decode<Piece>(text.replace("[0,0,8]", bad)) is none
}

test "a piece that was saved before anyone could be late opens with nobody late" {
  text = `{"stage":{"width":1000,"depth":800},"files":[{"ribbon":"rose","marks":[`
    + `{"spot":{"x":-400,"y":400},"pin":null},{"spot":{"x":400,"y":400},"pin":25}],`
    + `"dancers":3,"spacing":4,"cue":1,"delay":0,"easy_stride":50,"names":[],`
    + `"holds":[{"from":7,"counts":8}]}],"limits":{"gap":100,"stride":75},"tempo":108}`
  expect json.try_decode<Piece>(text) == piece_of([holding(rose_across(exit: 25), 7, 8)])
}
