import ./dance_file { Deadline }
import ./helpers { hold, holding, mark, piece_of, rose_across, ten_by_eight, trio }

fn mirrored_pair() -> Piece {
  rose = trio(:rose, [mark(-400, 700), mark(100, 400, pin: 9), mark(300, 0, pin: 17)])
  piece_of([rose, rose.mirrored(:gold)])
}

fn pins(piece: Piece) -> List<Int> { piece.files[0].marks.map(it => it.pin else 0) }

test "a pin has to come after the entry, and between the pins on either side" {
  expect pins(pin(mirrored_pair(), 0, 1, 2)) == [0, 2, 17]
  expect pins(pin(mirrored_pair(), 0, 1, 16)) == [0, 16, 17]
  expect pins(pin(mirrored_pair(), 0, 1, none)) == [0, 0, 17]
  expect pin(mirrored_pair(), 0, 1, each(1, 17, 30)) fails Refusal.pin_out_of_order(1, 1, 17)
  expect pin(mirrored_pair(), 0, 0, 2) fails Refusal.pin_out_of_order(0, 1, 9)
}

test "a cue has to come before the first pin" {
  expect cue(mirrored_pair(), 0, 8).files[0].cue == 8
  expect cue(mirrored_pair(), 0, 9) fails Refusal.cue_too_late(Deadline { count: 9, set_by: :pin })
}

test "pins stay with their marks, except that the first mark has none" {
  spot = Spot { x: 0, y: 0 }
  expect pins(reshape(mirrored_pair(), 0, :insert(1, spot), false)) == [0, 0, 9, 17]
  expect pins(reshape(mirrored_pair(), 0, :move(1, spot), false)) == [0, 9, 17]
  expect pins(reshape(mirrored_pair(), 0, :remove(0), false)) == [0, 17]
}

test "a mirror image is left alone unless it's asked for" {
  moved = reshape(mirrored_pair(), 0, :move(1, Spot { x: 0, y: 0 }), false)
  expect moved.files[1] == mirrored_pair().files[1] and mirror_of(moved, 0) is none
}

test "mirror images stay so through any changes to either" (changes: List<(Bool, Reshape)>) {
  var piece = mirrored_pair()
  for (is_first, change) in changes {
    marks = piece.files[0].marks.size
    possible: Reshape = match change {
      :move(at, to) => :move(at % marks, ten_by_eight.nearest(to.x, to.y))
      :insert(at, to) => :insert(at % (marks + 1), ten_by_eight.nearest(to.x, to.y))
      :remove(at) => :remove(at % marks)
    }

    piece = reshape(piece, if is_first { 0 } else { 1 }, possible, true) catch why {
      expect why == if marks == 2 { :too_few_marks } else { :too_many_marks }
      copy piece
    }

    expect piece.files[1] == piece.files[0].mirrored(:gold)
  }
}

test "a new file takes the first free ribbon, and there's none for a fifth" {
  var piece = without_file(mirrored_pair(), 0)
  for _ in 0..3 { piece = add_mirror(piece, 0) else panic("refused") }
  expect piece.files.map(file => file.ribbon) == [:gold, :rose, :jade, :iris]
  expect add_mirror(piece, 0) is none
}

fn held_piece() -> Piece { piece_of([holding(rose_across(exit: 25), 11, 8)]) }

fn clash_of(piece: Piece, more: Hold) -> holds.Clash? {
  _ = add_hold(piece, 0, more) catch why {
    :hold_clashes(0, clash) = why else panic("that's no clash in this file")
    return clash
  }

  none
}

test "a hold begins after the entry and the hold before it, and covers no pin" {
  expect clash_of(held_piece(), hold(1, 2)) == :too_early
  expect clash_of(held_piece(), hold(19, 2)) == :overlap(hold(11, 8), hold(19, 2))
  expect clash_of(held_piece(), hold(9, 2)) == :overlap(hold(9, 2), hold(11, 8))
  expect clash_of(held_piece(), hold(11, 1)) == :overlap(hold(11, 8), hold(11, 1))
  expect clash_of(held_piece(), hold(21, 4)) == :on_pin(hold(21, 4), 1)
  expect clash_of(held_piece(), each(hold(2, 8), hold(20, 4), hold(25, 32))) is none
}

test "a pin may be on a hold's first count and no other, and a cue comes before it" {
  expect pin(held_piece(), 0, 1, each(12, 19)) fails Refusal.pin_in_hold(Hold {
    from: 11,
    counts: 8,
  })

  expect [11, 20].all(count => pins(pin(held_piece(), 0, 1, count)) == [0, count])
  expect cue(held_piece(), 0, 11) fails Refusal.cue_too_late(Deadline { count: 11, set_by: :hold })
  expect cue(held_piece(), 0, 10).files[0].cue == 10
}

test "a file has up to four holds, in the order of the music" {
  var piece = held_piece()
  for from in [40, 3, 30] { piece = add_hold(piece, 0, hold(from, 2)) }
  expect clash_of(piece, hold(50, 2)) == :too_many
  piece = remove_hold(change_hold(piece, 0, 0, hold(35, 4)), 0, 3)
  expect piece.files[0].holds == [hold(11, 8), hold(30, 2), hold(35, 4)]
}

test "a hold for every file names the one that refuses it" {
  piece = piece_of([rose_across(), rose_across(exit: 25).mirrored(:gold)])
  expect add_hold_to_all(piece, hold(20, 8)) fails Refusal.hold_clashes(1, _)
  expect add_hold_to_all(piece, hold(7, 8)).files.all(file => file.holds == [hold(7, 8)])
}
