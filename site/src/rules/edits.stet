// The changes that can be made to a piece's files. Each returns the changed piece, or fails with
// a Refusal if that would break one of its rules.
import ./about_turn
import ./dance_file {
  CaughtUp, Count, DanceFile, Dancers, Mark, Ribbon, Spacing, are_in_order, latest_count,
  most_marks,
}
import ./holds { Hold, Length }
import ./lateness { Late }
import ./piece { Piece, ticks_per_count }
import ./quantities { Quantity }
import ./refusal { Refusal }
import ./stage { Spot }
import ./track { Track }
import ./vector { Vector }

pub type Reshape = move(mark: Size, to: Spot) | insert(mark: Size, at: Spot) | remove(mark: Size)

fn Reshape.mirrored(self) -> Reshape {
  match self {
    :move(mark, to) => :move(mark, to.mirrored())
    :insert(mark, at) => :insert(mark, at.mirrored())
    :remove(mark) => :remove(mark)
  }
}

// With `mirror_too`, the file's mirror image changes in the same way, and so stays its mirror
// image.
pub fn reshape(piece: Piece, file: Size, change: Reshape, mirror_too: Bool) -> Piece {
  var files = piece.files
  files[file] = reshaped(piece.files[file], change)
  if mirror_too and mirror_of(piece, file) is some(twin) {
    files[twin] = reshaped(piece.files[twin], change.mirrored())
  }

  Piece { ..piece, files }
}

fn reshaped(file: DanceFile, change: Reshape) -> DanceFile {
  var marks = file.marks
  match change {
    :move(mark, to) => marks[mark].spot = to
    :insert(mark, at) => marks.insert(mark, Mark { spot: at })
    :remove(mark) => _ = marks.remove(mark)
  }

  if marks.size < 2 { fail Refusal.too_few_marks }
  if marks.size > most_marks { fail Refusal.too_many_marks }

  // A pinned mark that has become the first takes the entry's count.
  marks[0].pin = none
  DanceFile { ..file, marks }
}

// The spot for a new mark that's halfway along the curve from one mark to the next. If a way would
// then no longer turn straight back, it's midway between the two.
pub fn halfway_after(piece: Piece, file: Size, mark: Size) -> Spot {
  spots = piece.files[file].marks.map(it => it.spot)
  track = Track.through(spots, piece.stage)
  halfway = track.place_at((track.marks_along[mark] + track.marks_along[mark + 1]) / 2)
  spot = halfway.snapped_to(piece.stage)

  var places = spots.map(it => Vector.of(it))
  turn = about_turn.around(about_turn.among(places), mark, mark + 1) else return spot
  places.insert(mark + 1, Vector.of(spot))
  if about_turn.is_made_by(places[turn.first..turn.last + 2]) { return spot }
  ((places[mark] + places[mark + 2]) / 2.0).rounded_to(piece.stage)
}

// Another file whose marks are this one's, reflected in the center line.
pub fn mirror_of(piece: Piece, file: Size) -> Size? {
  own = piece.files[file]
  piece.files.find_where(other => {
    other.ribbon != own.ribbon
      and other.marks.map(mark => mark.spot) == own.marks.map(mark => mark.spot.mirrored())
  })
}

// A count that's both in a hold and out of order is refused for the hold.
pub fn pin(piece: Piece, file: Size, mark: Size, count: Count?) -> Piece {
  own = piece.files[file]
  if count is some(on) and own.holds.first_where(it => it.covers(on)) is some(hold) {
    fail Refusal.pin_in_hold(hold)
  }

  var marks = own.marks
  marks[mark].pin = count
  if not are_in_order(own.entry(), marks) {
    after = marks[..mark].filter_map(it => it.pin).last().map(it => Int(it)) else own.entry()
    fail Refusal.pin_out_of_order(mark, after, marks[mark + 1..].filter_map(it => it.pin).first())
  }

  with_file(piece, file, DanceFile { ..own, marks })
}

// Pins a mark to the count that's nearest to a moment.
pub fn pin_near(piece: Piece, file: Size, mark: Size, time: Int) -> Piece {
  count = Count.of((time + ticks_per_count / 2) / ticks_per_count) else fail Refusal.pin_too_late
  pin(piece, file, mark, count)
}

// A new cue starts the search afresh, so it clears the delay.
pub fn cue(piece: Piece, file: Size, cue: Count) -> Piece {
  claim fails == (piece.files[file].misses_pin(cue) or piece.files[file].misses_hold(cue))
  claim if succeeds {
    every i, it in result.files {
      it.holds == piece.files[i].holds and it.late == piece.files[i].late
    }
  }

  if piece.files[file].deadline() is some(deadline) and deadline.count <= cue {
    fail Refusal.cue_too_late(deadline)
  }

  with_file(piece, file, DanceFile { ..piece.files[file], cue, delay: 0 })
}

pub fn dancers(piece: Piece, file: Size, number: Dancers) -> Piece {
  in_order(piece, file, :dancers, number, it => piece.files[file].with_dancers(it))
}

pub fn spacing(piece: Piece, file: Size, counts: Spacing) -> Piece {
  in_order(piece, file, :spacing, counts, it => piece.files[file].with_spacing(it))
}

pub fn late(piece: Piece, file: Size, dancer: Size, counts: Late) -> Piece {
  in_order(piece, file, :late, counts, it => piece.files[file].with_late(dancer, it))
}

// The piece with the file that a number gives. If that would cost a dancer her place, the refusal
// has the numbers that wouldn't. The file's present number is always one of them.
fn in_order(
  piece: Piece,
  file: Size,
  quantity: Quantity,
  number: Int,
  file_with: fn(Int) -> DanceFile fails CaughtUp,
) -> Piece {
  changed = file_with(number) catch caught_up {
    var allowed = List<Int>()
    for other in quantity.least..=quantity.most {
      _ = file_with(other) catch _ { continue }
      allowed.push(other)
    }

    fail Refusal.caught_up(file, caught_up.dancer, quantity, allowed[0], allowed[allowed.size - 1])
  }

  with_file(piece, file, changed)
}

pub fn new_hold(from: Count, counts: Length) -> Hold {
  if from + counts > latest_count { fail Refusal.hold_ends_too_late(from + counts) }
  Hold { from, counts }
}

pub fn add_hold(piece: Piece, file: Size, hold: Hold) -> Piece {
  with_holds(piece, file, piece.files[file].holds + [hold])
}

pub fn add_hold_to_all(piece: Piece, hold: Hold) -> Piece {
  claim if succeeds {
    result.files.size == piece.files.size and every i, file in result.files {
      is_permutation(file.holds, piece.files[i].holds + [hold])
    }
  }

  var all = piece
  for file in 0..piece.files.size { all = add_hold(all, file, hold) }
  all
}

pub fn change_hold(piece: Piece, file: Size, index: Size, hold: Hold) -> Piece {
  var changed = piece.files[file].holds
  changed[index] = hold
  with_holds(piece, file, changed)
}

pub fn remove_hold(piece: Piece, file: Size, index: Size) -> Piece {
  var fewer = piece.files[file]
  _ = fewer.holds.remove(index)
  with_file(piece, file, fewer)
}

// They're kept in the order of the music, whichever was entered first.
fn with_holds(piece: Piece, file: Size, entered: [Hold]) -> Piece {
  (own, sorted) = (piece.files[file], entered.sorted_by(hold => hold.from))
  if holds.clash(sorted, own.entry(), own.marks) is some(clash) {
    fail Refusal.hold_clashes(file, clash)
  }

  with_file(piece, file, DanceFile { ..own, holds: sorted })
}

pub fn with_file(piece: Piece, index: Size, take file: DanceFile) -> Piece {
  var files = copy piece.files
  files[index] = file
  Piece { ..piece, files }
}

pub fn without_file(piece: Piece, index: Size) -> Piece {
  var files = piece.files
  _ = files.remove(index)
  Piece { ..piece, files }
}

pub fn free_ribbon(piece: Piece) -> Ribbon? {
  Ribbon.all.first_where(ribbon => piece.find(ribbon) is none)
}

// A new file comes last. It's none if no ribbon is free, when the page doesn't offer to add one.
pub fn add_file(piece: Piece, spots: [Spot]) -> Piece? {
  file = DanceFile { ribbon: try free_ribbon(piece), marks: spots.map(spot => Mark { spot }) }
  Piece { ..piece, files: piece.files + [file] }
}

// A mirror image has the same pins, holds and entry, so the two meet wherever they cross the center
// line.
pub fn add_mirror(piece: Piece, file: Size) -> Piece? {
  Piece { ..piece, files: piece.files + [piece.files[file].mirrored(try free_ribbon(piece))] }
}
