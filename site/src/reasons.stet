// Sentences that say what's wrong with a piece.
import ./rules/crossings { Crossing }
import ./rules/dance_file { letter }
import ./rules/edits { HoldRefused }
import ./rules/holds { Hold, most_holds }
import ./rules/piece { Piece }
import ./rules/plan { Pattern, Problem }
import ./rules/room { Brush }
import ./rules/track { mm_per_cm }
import ./words

// Such as "Rose and Gold", or "Rose’s loop".
pub fn files_at(crossing: Crossing, piece: Piece) -> Text {
  first = piece.files[crossing.first].ribbon.label
  if crossing.is_pause() { return "{first}’s pause" }
  if crossing.is_loop() { return "{first}’s loop" }
  "{first} and {piece.files[crossing.second].ribbon.label}"
}

pub fn problem(problem: Problem, piece: Piece) -> Text {
  match problem {
    :too_close(crossing, 0) => "Dancers collide at crossing {crossing + 1}."
    :too_close(crossing, gap) => "Crossing {crossing + 1} has a gap of only {words.counts(gap)}."
    :too_long(file, stride) =>
      "{piece.files[file].ribbon.label} needs strides of {words.stride(stride)}."
    :brush(brush) => "{dancers_in(brush, piece)} brush, only {brush.distance} cm apart."
  }
}

pub fn clash(refused: HoldRefused, piece: Piece) -> Text {
  file = piece.files[refused.file]
  name = file.ribbon.label
  match refused.clash {
    :too_many => "{name} already has {most_holds} holds. Remove one first."
    :too_early => "A hold has to begin after {name}’s entry on count {file.entry()}."
    :overlap(earlier, later) => "{name} would hold {span(earlier)}, and {span(later)}. A hold has to begin after the one before it has ended."
    :on_pin(hold, mark) => {
      pin = file.marks[mark].pin else panic("that mark has no pin")
      "{name}’s mark {letter(mark)} is pinned to count {pin}. {no_pin_in(hold)}"
    }
  }
}

pub fn no_pin_in(hold: Hold) -> Text {
  "A hold {span(hold)} can only have a pin on its first count."
}

pub fn span(hold: Hold) -> Text { "from {hold.from} to {hold.until()}" }

// Such as "Rose 1 and Gold 2".
pub fn dancers_in(brush: Brush, piece: Piece) -> Text {
  [brush.one, brush.other]
    .map(it => "{piece.files[it.file].ribbon.label} {it.dancer + 1}")
    .join(" and ")
}

// What to try when none of a file's delays is offered. It names a problem that no delay could mend,
// if there is one.
pub fn advice(piece: Piece, pattern: Pattern, problems: [Problem], file: Size) -> Text {
  name = piece.files[file].ribbon.label
  for found in problems {
    match found {
      :too_long(other, _) if other != file => {
        return "{piece.files[other].ribbon.label}’s strides are too long, whatever {name} does."
      }
      :too_long(_, _) if is_easy_stride_too_long(piece, pattern, file) => {
        return "{name}’s easy stride is over the limit, so shorten it."
      }
      :too_close(at, _) => {
        crossing = pattern.crossings[at]
        if crossing.first != file and crossing.second != file {
          return "Crossing {at + 1} isn’t on {name}’s way, so it needs another file to change."
        }

        if pin_before(crossing, piece, pattern, file) is some(mark) {
          return "Crossing {at + 1} comes after {name}’s pin at {letter(mark)}, so no delay moves it."
        }
      }
      else => {}
    }
  }

  movable = if piece.files.all(it => it.holds.is_empty()) { "a pin" } else { "a pin or a hold" }
  brush_among_others(piece, pattern, file)
    else "Try dragging a curve, moving {movable}, or leaving more counts between dancers."
}

// The piece's own problems may not have this brush, if the file has a closer one or lacks a gap.
fn brush_among_others(piece: Piece, pattern: Pattern, file: Size) -> Text? {
  var trails = pattern.trails(), walks = pattern.walks(piece)
  _ = trails.remove(file)
  _ = walks.remove(file)
  brush = try room.closest_pass(trails, walks, under: room.shoulder_room)
  dancers = dancers_in(brush, edits.without_file(piece, file))
  "{dancers} brush, whatever {piece.files[file].ribbon.label} does."
}

// The easy stride sets the steps after the last pin, and no delay changes those.
fn is_easy_stride_too_long(piece: Piece, pattern: Pattern, file: Size) -> Bool {
  along = pattern.tracks[file].marks_along
  last_pin = piece.files[file].marks.find_last_where(it => it.pin is not none) else 0
  stride = pattern.walks(piece)[file].stride_between(along[last_pin], along[along.size - 1])
  stride > piece.limits.stride * mm_per_cm
}

fn pin_before(crossing: Crossing, piece: Piece, pattern: Pattern, file: Size) -> Int? {
  mark = try piece.files[file].marks.find_where(it => it.pin is not none)
  pinned = pattern.tracks[file].marks_along[mark]
  is_after =
    crossing.contacts.all(at => pinned <= if crossing.first == file { at.first } else { at.second })
  if is_after { mark } else { none }
}
