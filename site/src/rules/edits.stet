// The changes that can be made to a piece's files. Each returns the changed piece, or none if that
// would break one of its rules. A hold can break several, so its changes fail with the reason.
import ./about_turn
import ./dance_file { Count, DanceFile, Mark, Ribbon, are_in_order, most_marks }
import ./holds { Clash, Hold }
import ./piece { Piece }
import ./stage { Spot }
import ./track { Track }
import ./vector { Vector }

pub type Reshape = move(mark: Size, to: Spot) | insert(mark: Size, at: Spot) | remove(mark: Size)

fn Reshape.mirrored(self) -> Reshape {
  match self {
    :move(mark, to) => :move(mark, to.mirrored())
    :insert(mark, at) => :insert(mark, at.mirrored())
    :remove(mark) => :remove(mark)
  }
}

// With `mirror_too`, the file's mirror image changes in the same way, and so stays its mirror
// image.
pub fn reshape(piece: Piece, file: Size, change: Reshape, mirror_too: Bool) -> Piece? {
  var files = piece.files
  files[file] = try reshaped(piece.files[file], change)
  if mirror_too and mirror_of(piece, file) is some(twin) {
    files[twin] = try reshaped(piece.files[twin], change.mirrored())
  }

  Piece { ..piece, files }
}

fn reshaped(file: DanceFile, change: Reshape) -> DanceFile? {
  var marks = file.marks
  match change {
    :move(mark, to) => marks[mark].spot = to
    :insert(mark, at) => marks.insert(mark, Mark { spot: at })
    :remove(mark) => _ = marks.remove(mark)
  }

  if not (2 <= marks.size <= most_marks) { return none }

  // A pinned mark that has become the first takes the entry's count.
  marks[0].pin = none
  DanceFile { ..file, marks }
}

// The spot for a new mark that's halfway along the curve from one mark to the next. If a way would
// then no longer turn straight back, it's midway between the two.
pub fn halfway_after(piece: Piece, file: Size, mark: Size) -> Spot {
  spots = piece.files[file].marks.map(it => it.spot)
  track = Track.through(spots, piece.stage)
  halfway = track.place_at((track.marks_along[mark] + track.marks_along[mark + 1]) / 2)
  spot = halfway.snapped_to(piece.stage)

  var places = spots.map(it => Vector.of(it))
  turn = about_turn.around(about_turn.among(places), mark, mark + 1) else return spot
  places.insert(mark + 1, Vector.of(spot))
  if about_turn.is_made_by(places[turn.first..turn.last + 2]) { return spot }
  ((places[mark] + places[mark + 2]) / 2.0).rounded_to(piece.stage)
}

// Another file whose marks are this one's, reflected in the center line.
pub fn mirror_of(piece: Piece, file: Size) -> Size? {
  own = piece.files[file]
  piece.files.find_where(other => {
    other.ribbon != own.ribbon
      and other.marks.map(mark => mark.spot) == own.marks.map(mark => mark.spot.mirrored())
  })
}

pub fn pin(piece: Piece, file: Size, mark: Size, count: Count?) -> Piece? {
  var marks = piece.files[file].marks
  marks[mark].pin = count
  if not are_in_order(piece.files[file].entry(), marks) { return none }
  if count is some(on) and piece.files[file].holds.any(hold => hold.covers(on)) { return none }
  with_file(piece, file, DanceFile { ..piece.files[file], marks })
}

// A new cue starts the search afresh, so it clears the delay.
pub fn cue(piece: Piece, file: Size, cue: Count) -> Piece? {
  claim if result is some(cued) {
    every i, it in cued.files {
      it.holds == piece.files[i].holds and it.late == piece.files[i].late
    }
  }

  if piece.files[file].misses_pin(cue) or piece.files[file].misses_hold(cue) { return none }
  with_file(piece, file, DanceFile { ..piece.files[file], cue, delay: 0 })
}

pub data HoldRefused { file: Size, clash: Clash }

pub fn add_hold(piece: Piece, file: Size, hold: Hold) -> Piece {
  with_holds(piece, file, piece.files[file].holds + [hold])
}

pub fn add_hold_to_all(piece: Piece, hold: Hold) -> Piece {
  claim if succeeds {
    result.files.size == piece.files.size and every i, file in result.files {
      is_permutation(file.holds, piece.files[i].holds + [hold])
    }
  }

  var all = piece
  for file in 0..piece.files.size { all = add_hold(all, file, hold) }
  all
}

pub fn change_hold(piece: Piece, file: Size, index: Size, hold: Hold) -> Piece {
  var changed = piece.files[file].holds
  changed[index] = hold
  with_holds(piece, file, changed)
}

pub fn remove_hold(piece: Piece, file: Size, index: Size) -> Piece {
  var fewer = piece.files[file]
  _ = fewer.holds.remove(index)
  with_file(piece, file, fewer)
}

// They're kept in the order of the music, whichever was entered first.
fn with_holds(piece: Piece, file: Size, entered: [Hold]) -> Piece {
  (own, sorted) = (piece.files[file], entered.sorted_by(hold => hold.from))
  if holds.clash(sorted, own.entry(), own.marks) is some(clash) { fail HoldRefused { file, clash } }
  with_file(piece, file, DanceFile { ..own, holds: sorted })
}

pub fn with_file(piece: Piece, index: Size, take file: DanceFile) -> Piece {
  var files = copy piece.files
  files[index] = file
  Piece { ..piece, files }
}

pub fn without_file(piece: Piece, index: Size) -> Piece {
  var files = piece.files
  _ = files.remove(index)
  Piece { ..piece, files }
}

pub fn free_ribbon(piece: Piece) -> Ribbon? {
  Ribbon.all.first_where(ribbon => piece.find(ribbon) is none)
}

// A new file comes last.
pub fn add_file(piece: Piece, spots: [Spot]) -> Piece? {
  file = DanceFile { ribbon: try free_ribbon(piece), marks: spots.map(spot => Mark { spot }) }
  Piece { ..piece, files: piece.files + [file] }
}

// A mirror image has the same pins, holds and entry, so the two meet wherever they cross the center
// line.
pub fn add_mirror(piece: Piece, file: Size) -> Piece? {
  Piece { ..piece, files: piece.files + [piece.files[file].mirrored(try free_ribbon(piece))] }
}
