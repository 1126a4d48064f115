// The piece that's open, the file that's chosen, and all that follows from them.
import storage
import extra/undo
import widgets/toasts
import ./examples { Example }
import ./reasons
import ./rules/dance_file { Ribbon }
import ./rules/piece { Piece }
import ./rules/plan { Pattern }
import ./rules/refusal { Refusal }

var history = undo.History<Piece>.new(max_steps: 200)

// After another tab has changed the piece, Undo here would erase that work.
live saved = storage.slot("piece", Example.swans.piece(), on.outside_change: {
  @history.clear()
  forget_gesture()
})

// While a curve is being dragged, the page shows a draft, which is only saved when it's let go.
pub var draft: Piece? = none

pub live saved_piece = @saved.value
pub live piece = @draft else @saved.value

pub live pattern = Pattern.of(@piece)
pub live walks = @pattern.walks(@piece)
pub live trails = @pattern.trails()

// With the limits by themselves, typing a name doesn't look for the problems again.
live limits = @piece.limits
pub live problems = plan.problems(@pattern.crossings, @trails, @walks, @limits)

// Looking for a brush would slow a drag, so while there's a draft, the floor's screen goes by
// the gaps and strides alone, and calls nothing safe.
pub live has_draft = @draft is not none
pub live timing_problems = plan.timing_problems(@pattern.crossings, @walks, @limits)

var chosen_ribbon: Ribbon? = none

// The chosen file's place in the piece. If that file has gone, the last one stands in.
pub live chosen: Size? = find_chosen()

fn find_chosen() -> Size? {
  if @chosen_ribbon is some(ribbon) and @piece.find(ribbon) is some(index) { return index }
  Size.of(@piece.files.size - 1)
}

var picked_mark: Size? = none

// The mark of the chosen file that's being worked on.
pub live chosen_mark: Size? = find_chosen_mark()

fn find_chosen_mark() -> Size? {
  file = @piece.files[try @chosen]
  mark = try @picked_mark
  if file.ribbon == @chosen_ribbon and mark < file.marks.size { mark } else { none }
}

pub fn choose(ribbon: Ribbon, mark: Size? = none) {
  (@chosen_ribbon, @picked_mark) = (ribbon, mark)
}

pub fn show_draft(take draft: Piece) { @draft = draft }

// A dropped draft may have had a mark that the saved piece lacks, so no mark stays chosen.
pub fn forget_gesture() { (@draft, @picked_mark) = (none, none) }

pub fn is_too_close(crossing: Int) -> Bool {
  @timing_problems.any(problem => problem is :too_close(at, _) and at == crossing)
}

// Every change to the piece comes through here. It's one step for Undo, unless it `joins` the last.
pub fn save(take changed: Piece, joins: Bool = false) {
  @draft = none
  if changed == @saved.value { return }
  if not joins { @history.record(@saved.value) }
  @saved.set(changed)
}

// Saves the piece that a change gives, or else says why it's refused and returns false.
pub fn attempt(change: fn() -> Piece fails Refusal, field: Str = "") -> Bool {
  changed = change() catch why {
    refuse(why, field: field)
    return false
  }

  save(changed)
  true
}

// A change that only meets a limit of the page gets a notice, and any other an error.
pub fn refuse(why: Refusal, field: Str = "") {
  is_notice = why is :too_many_marks | :too_few_marks | :pin_too_late
  toasts.show(reasons.refusal(why, field, @piece), kind: if is_notice { :info } else { :error })
}

pub live can_undo = @history.can_undo()
pub live can_redo = @history.can_redo()

pub fn go_back() {
  forget_gesture()
  var earlier = copy @saved.value
  if @history.undo(edit earlier) { @saved.set(earlier) }
}

pub fn go_forward() {
  forget_gesture()
  var later = copy @saved.value
  if @history.redo(edit later) { @saved.set(later) }
}
