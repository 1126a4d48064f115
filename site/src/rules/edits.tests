import ./helpers { mark, piece_of, ten_by_eight, trio }

fn mirrored_pair() -> Piece {
  rose = trio(:rose, [mark(-400, 700), mark(100, 400, pin: 9), mark(300, 0, pin: 17)])
  piece_of([rose, rose.mirrored(:gold)])
}

fn pins(piece: Piece?) -> List<Int> {
  (piece else panic("it was refused")).files[0].marks.map(it => it.pin else 0)
}

test "a pin has to come after the entry, and between the pins on either side" {
  expect pins(pin(mirrored_pair(), 0, 1, 2)) == [0, 2, 17]
  expect pins(pin(mirrored_pair(), 0, 1, 16)) == [0, 16, 17]
  expect pins(pin(mirrored_pair(), 0, 1, none)) == [0, 0, 17]
  expect pin(mirrored_pair(), 0, 1, each(1, 17, 30)) is none
  expect pin(mirrored_pair(), 0, 0, 2) is none
}

test "a cue has to come before the first pin" {
  expect cue(mirrored_pair(), 0, 8) is not none and cue(mirrored_pair(), 0, 9) is none
}

test "pins stay with their marks, except that the first mark has none" {
  spot = Spot { x: 0, y: 0 }
  expect pins(reshape(mirrored_pair(), 0, :insert(1, spot), false)) == [0, 0, 9, 17]
  expect pins(reshape(mirrored_pair(), 0, :move(1, spot), false)) == [0, 9, 17]
  expect pins(reshape(mirrored_pair(), 0, :remove(0), false)) == [0, 17]
}

test "a mirror image is left alone unless it's asked for" {
  moved = reshape(mirrored_pair(), 0, :move(1, Spot { x: 0, y: 0 }), false) else panic("refused")
  expect moved.files[1] == mirrored_pair().files[1] and mirror_of(moved, 0) is none
}

test "mirror images stay so through any changes to either" (changes: List<(Bool, Reshape)>) {
  var piece = mirrored_pair()
  for (is_first, change) in changes {
    marks = piece.files[0].marks.size
    possible: Reshape = match change {
      :move(at, to) => :move(at % marks, ten_by_eight.nearest(to.x, to.y))
      :insert(at, to) => :insert(at % (marks + 1), ten_by_eight.nearest(to.x, to.y))
      :remove(at) => :remove(at % marks)
    }

    piece = reshape(piece, if is_first { 0 } else { 1 }, possible, true) else piece
    expect piece.files[1] == piece.files[0].mirrored(:gold)
  }
}

test "a new file takes the first free ribbon, and there's none for a fifth" {
  var piece = without_file(mirrored_pair(), 0)
  for _ in 0..3 { piece = add_mirror(piece, 0) else panic("refused") }
  expect piece.files.map(file => file.ribbon) == [:gold, :rose, :jade, :iris]
  expect add_mirror(piece, 0) is none
}
