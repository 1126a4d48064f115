// The piece that's open, the file that's chosen, and all that follows from them.
import storage
import extra/undo
import ./examples
import ./rules/dance_file { Ribbon }
import ./rules/piece { Piece }
import ./rules/plan { Pattern }

var history = undo.History<Piece>.new(max_steps: 200)

// After another tab has changed the piece, Undo here would erase that work.
live saved = storage.slot("piece", examples.swans(), on.outside_change: @history.clear())

pub live piece = @saved.value

pub live pattern = Pattern.of(@piece)
pub live walks = @pattern.walks(@piece)
pub live problems = plan.problems(@pattern.crossings, @walks, @piece.limits)

var chosen_ribbon: Ribbon? = none

// The chosen file's place in the piece. If that file has gone, the last one stands in.
pub live chosen: Size? = find_chosen()

fn find_chosen() -> Size? {
  if @chosen_ribbon is some(ribbon) and @piece.find(ribbon) is some(index) { return index }
  Size.of(@piece.files.size - 1)
}

pub fn choose(ribbon: Ribbon) { @chosen_ribbon = ribbon }

pub fn is_too_close(crossing: Int) -> Bool {
  @problems.any(problem => problem is :too_close(at, _) and at == crossing)
}

// Every change to the piece comes through here, and is one step for Undo.
pub fn save(take changed: Piece) {
  if changed == @saved.value { return }
  @history.record(@saved.value)
  @saved.set(changed)
}

pub live can_undo = @history.can_undo()
pub live can_redo = @history.can_redo()

pub fn go_back() {
  var earlier = copy @saved.value
  if @history.undo(edit earlier) { @saved.set(earlier) }
}

pub fn go_forward() {
  var later = copy @saved.value
  if @history.redo(edit later) { @saved.set(later) }
}
