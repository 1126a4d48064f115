// Adding a file to the piece, by drawing it or otherwise, and taking one out.
import widgets/toasts
import ./rules/dance_file { most_marks }
import ./rules/edits
import ./rules/piece { Piece }
import ./rules/sketch { Sketch, closeness }
import ./rules/vector { Vector }
import ./shaping
import ./studio

pub live is_full = edits.free_ribbon(studio.piece) is none

// An empty stage is always ready to be drawn on.
pub live is_drawing = (@has_pen and not @is_full) or studio.piece.files.is_empty()

var has_pen = false
var pointer: Int? = none

pub var stroke = List<Vector>()

pub fn take_pen() {
  shaping.cancel()
  @has_pen = true
}

pub fn drop_pen() { (@has_pen, @pointer, @stroke) = (false, none, []) }

pub fn press(event: PointerEvent) {
  if event.button != 0 or (@pointer else event.id) != event.id { return }
  (@pointer, @stroke) = (event.id, [shaping.place_of(event)])
}

pub fn drag(event: PointerEvent) {
  if @pointer == event.id { @stroke.push(shaping.place_of(event)) }
}

pub fn release(event: PointerEvent) {
  if @pointer != event.id { return }
  sketched = Sketch.of(@stroke, studio.piece.stage)
  (@pointer, @stroke) = (none, [])
  Sketch { spots, is_close } =
    sketched else return toasts.show("Hold the pointer down, and draw from the entry to the exit.")
  if not is_close and edits.free_ribbon(studio.piece) is some(ribbon) {
    toasts.show(
      "{ribbon.label} has all {most_marks} marks, and is still over {closeness} cm from what you drew."
    )
  }

  add(edits.add_file(studio.piece, spots))
}

// Each straight file is further downstage than the last, so that no two share a lane.
pub fn add_straight() {
  stage = studio.piece.stage
  ribbon = edits.free_ribbon(studio.piece) else return
  y = stage.depth * (4 - Int(ribbon)) / 5
  add(edits.add_file(studio.piece, [stage.nearest(-stage.width, y), stage.nearest(stage.width, y)]))
}

pub fn add_mirror(file: Size) { add(edits.add_mirror(studio.piece, file)) }

fn add(take larger: Piece?) {
  drop_pen()
  piece = larger else return
  studio.choose(piece.files[piece.files.size - 1].ribbon)
  studio.save(piece)
}

pub fn remove(file: Size) {
  name = studio.piece.files[file].ribbon.label
  studio.forget_gesture()
  studio.save(edits.without_file(studio.piece, file))
  toasts.show("{name} was removed. Undo brings it back.")
}
