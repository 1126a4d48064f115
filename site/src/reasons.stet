// Sentences that say what's wrong with a piece, or with a change to it.
import ./rules/crossings { Crossing }
import ./rules/dance_file { DanceFile, latest_count, letter, most_marks }
import ./rules/edits
import ./rules/holds { Clash, Hold, most_holds }
import ./rules/piece { Piece }
import ./rules/plan { Pattern, Problem }
import ./rules/quantities { Quantity }
import ./rules/refusal { Refusal }
import ./rules/room { Pass }
import ./words

// Such as "Rose and Gold", or "Rose’s loop".
pub fn files_at(crossing: Crossing, piece: Piece) -> Text {
  first = piece.files[crossing.first].ribbon.label
  if crossing.is_pause() { return "{first}’s pause" }
  if crossing.is_loop() { return "{first}’s loop" }
  "{first} and {piece.files[crossing.second].ribbon.label}"
}

pub fn problem(problem: Problem, piece: Piece) -> Text {
  match problem {
    :too_close(crossing, 0) => "Dancers collide at crossing {crossing + 1}."
    :too_close(crossing, gap) => "Crossing {crossing + 1} has a gap of only {words.counts(gap)}."
    :too_long(file, stride) =>
      "{piece.files[file].ribbon.label} needs strides of {words.stride(stride)}."
    :brush(brush) => "{dancers_in(brush, piece)} brush, only {brush.distance} cm apart."
  }
}

// All that the page says when it refuses a change. If that was typed, `field` is the field's label.
pub fn refusal(why: Refusal, field: Str, piece: Piece) -> Text {
  match why {
    :out_of_range(quantity) => "{field}: Enter {range_of(quantity)}."
    :too_many_marks => "A file can have up to {most_marks} marks. Remove one first."
    :too_few_marks => "A file needs an entry and an exit."
    :pin_in_hold(hold) => "{field}: {no_pin_in(hold)}"
    :pin_out_of_order(mark, after, before) => {
      until = before.map(pin => " and before count {pin}") else ""
      "{field}: Mark {letter(mark)} has to come after count {after}{until}."
    }
    :pin_too_late => "A pin can’t be later than count {latest_count}."
    :cue_too_late(deadline) => {
      range = "from 1 to {deadline.count - 1}"
      "{field}: Enter a whole number {range}. The cue has to come before the file’s first {deadline.set_by.name}."
    }
    :hold_ends_too_late(until) =>
      "A hold has to end by count {latest_count}, and that one would end on {until}."
    :hold_clashes(file, clash) => clash_in(piece.files[file], clash)
    :caught_up(file, dancer, quantity, least, most) => {
      (name, range) = (piece.files[file].ribbon.label, "from {least} to {most}{quantity.unit}")
      "{field}: Enter a whole number {range}. Dancers keep their order, so {name} {dancer + 1} has to enter before {name} {dancer + 2}, even when she’s late."
    }
  }
}

// Such as "a number from 4 to 30 m, to one decimal place".
fn range_of(quantity: Quantity) -> Text {
  precision = quantity.precision
  (least, most) = (F64(quantity.least) / precision.parts, F64(quantity.most) / precision.parts)
  "{precision.noun} from {least} to {most}{quantity.unit}{precision.limit}"
}

fn clash_in(file: DanceFile, clash: Clash) -> Text {
  name = file.ribbon.label
  match clash {
    :too_many => "{name} already has {most_holds} holds. Remove one first."
    :too_early => "A hold has to begin after {name}’s entry on count {file.entry()}."
    :overlap(earlier, later) => "{name} would hold {span(earlier)}, and {span(later)}. A hold has to begin after the one before it has ended."
    :on_pin(hold, mark) => {
      pin = file.marks[mark].pin else panic("that mark has no pin")
      "{name}’s mark {letter(mark)} is pinned to count {pin}. {no_pin_in(hold)}"
    }
  }
}

fn no_pin_in(hold: Hold) -> Text {
  "A hold {span(hold)} can only have a pin on its first count."
}

pub fn span(hold: Hold) -> Text { "from {hold.from} to {hold.until()}" }

// Such as "Rose 1 and Gold 2".
pub fn dancers_in(pass: Pass, piece: Piece) -> Text {
  [pass.one, pass.other]
    .map(it => "{piece.files[it.file].ribbon.label} {it.dancer + 1}")
    .join(" and ")
}

// What to try when none of a file's delays is offered. It names a problem that no delay could mend,
// if there is one.
pub fn advice(piece: Piece, pattern: Pattern, problems: [Problem], file: Size) -> Text {
  name = piece.files[file].ribbon.label
  for found in problems {
    match found {
      :too_long(other, _) if other != file => {
        return "{piece.files[other].ribbon.label}’s strides are too long, whatever {name} does."
      }
      :too_long(_, _) if is_easy_stride_too_long(piece, pattern, file) => {
        return "{name}’s easy stride is over the limit, so shorten it."
      }
      :too_close(at, _) => {
        crossing = pattern.crossings[at]
        if crossing.first != file and crossing.second != file {
          return "Crossing {at + 1} isn’t on {name}’s way, so it needs another file to change."
        }

        if pin_before(crossing, piece, pattern, file) is some(mark) {
          return "Crossing {at + 1} comes after {name}’s pin at {letter(mark)}, so no delay moves it."
        }
      }
      else => {}
    }
  }

  movable = if piece.files.all(it => it.holds.is_empty()) { "a pin" } else { "a pin or a hold" }
  brush_among_others(piece, pattern, file)
    else "Try dragging a curve, moving {movable}, or leaving more counts between dancers."
}

// The piece's own problems may not have this brush, if the file has a closer one or lacks a gap.
fn brush_among_others(piece: Piece, pattern: Pattern, file: Size) -> Text? {
  var trails = pattern.trails(), walks = pattern.walks(piece)
  _ = trails.remove(file)
  _ = walks.remove(file)
  brush = try room.closest_pass(trails, walks, under: room.shoulder_room)
  dancers = dancers_in(brush, edits.without_file(piece, file))
  "{dancers} brush, whatever {piece.files[file].ribbon.label} does."
}

// The easy stride sets the steps after the last pin, and no delay changes those.
fn is_easy_stride_too_long(piece: Piece, pattern: Pattern, file: Size) -> Bool {
  along = pattern.tracks[file].marks_along
  last_pin = piece.files[file].marks.find_last_where(it => it.pin is not none) else 0
  stride = pattern.walks(piece)[file].stride_between(along[last_pin], along[along.size - 1])
  piece.limits.is_too_long(stride)
}

fn pin_before(crossing: Crossing, piece: Piece, pattern: Pattern, file: Size) -> Int? {
  mark = try piece.files[file].marks.find_where(it => it.pin is not none)
  pinned = pattern.tracks[file].marks_along[mark]
  is_after =
    crossing.contacts.all(at => pinned <= if crossing.first == file { at.first } else { at.second })
  if is_after { mark } else { none }
}
