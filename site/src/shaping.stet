// Changes to the shape of a curve, by the pointer or by the keys.
import ./frame { Frame }
import ./rules/edits { Reshape }
import ./rules/piece { Piece }
import ./rules/reach { Grip }
import ./rules/stage { Spot }
import ./rules/vector { Vector }
import ./studio

// A press becomes a drag once the pointer has gone this many pixels.
const slack = 4.0

pub var moves_mirror = true

pub fn set_moves_mirror(is_on: Bool) { @moves_mirror = is_on }

// `before` is the piece as it was at the press, and `from` is where on the floor that was.
data Pull { pointer: Int, grip: Grip, before: Piece, from: Vector, has_moved: Bool = false }

var pull: Pull? = none

pub live is_pulling = @pull is not none

pub fn press(event: PointerEvent) {
  if event.button != 0 or (@pull is some(active) and active.pointer != event.id) { return }

  // If this pointer was still thought to be down, its release was lost.
  if @is_pulling { cancel() }
  chosen = studio.chosen else return
  (piece, from) = (studio.saved_piece, place_of(event))
  within = cm_per_pixel(event) * (if event.touch { 24.0 } else { 14.0 })
  grip = reach.grip_at(piece, studio.pattern.tracks, chosen, from, within)
    else return studio.forget_gesture()

  studio.choose(piece.files[grip.file].ribbon, mark: if grip.is_new { none } else { grip.mark })
  @pull = Pull { pointer: event.id, grip, before: piece, from }
}

pub fn drag(event: PointerEvent) {
  active = copy @pull else return
  if active.pointer != event.id { return }

  // Undo, a key or another tab may have changed the piece under the pointer.
  if active.before != studio.saved_piece { return cancel() }

  moved = place_of(event) - active.from
  if not active.has_moved and moved.length() < slack * cm_per_pixel(event) { return }
  @pull = Pull { ..active, has_moved: true }

  (file, mark, spot) = (active.grip.file, active.grip.mark, snapped(active.grip.place + moved))
  change: Reshape = if active.grip.is_new { :insert(mark, spot) } else { :move(mark, spot) }
  draft = edits.reshape(active.before, file, change, @moves_mirror) catch why {
    studio.refuse(why)
    return cancel()
  }

  studio.choose(draft.files[file].ribbon, mark: mark)
  studio.show_draft(draft)
}

pub fn release(event: PointerEvent) {
  if @pull?.pointer != event.id { return }
  @pull = none
  if studio.draft is some(draft) { studio.save(draft) }

  // The browser gave the focus to whatever was on top, which may not be the mark that was pulled.
  if studio.chosen_mark is some(mark) { focus_on(mark) }
}

// The keys go to the handle that has the focus.
fn focus_on(mark: Size) { Window.focus("mark-{mark}") }

pub fn cancel() {
  @pull = none
  studio.forget_gesture()
}

pub fn place_of(event: PointerEvent) -> Vector {
  Frame(studio.piece.stage)
    .to_floor(Vector { x: event.x, y: event.y } * (frame.width / event.width))
}

fn cm_per_pixel(event: PointerEvent) -> F64 {
  frame.width / event.width / Frame(studio.piece.stage).scale
}

pub fn snapped(place: Vector) -> Spot { place.snapped_to(studio.piece.stage) }

// Moves a mark by a number of centimeters toward stage left and upstage.
pub fn nudge(file: Size, mark: Size, across: Int, up: Int) {
  spot = studio.piece.files[file].marks[mark].spot
  _ = apply(file, :move(mark, studio.piece.stage.nearest(spot.x + across, spot.y + up)))
}

// Adds a mark on the curve, halfway from one mark to the next. Nothing comes after the exit.
pub fn add_after(file: Size, mark: Size) {
  if mark == studio.piece.files[file].marks.size - 1 { return }
  halfway = edits.halfway_after(studio.piece, file, mark)
  if not apply(file, :insert(mark + 1, halfway)) { return }
  studio.choose(studio.piece.files[file].ribbon, mark: mark + 1)
  focus_on(mark + 1)
}

pub fn remove(file: Size, mark: Size) {
  if apply(file, :remove(mark)) { studio.forget_gesture() }
}

// Returns false if the change is refused.
fn apply(file: Size, change: Reshape) -> Bool {
  studio.attempt(() => edits.reshape(studio.piece, file, change, @moves_mirror))
}
