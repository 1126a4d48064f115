// The line above the stage, which says what to do, or has the controls of the chosen mark.
import icons { Icon }
import ../casting
import ../gestures
import ../rules/dance_file { letter }
import ../shaping
import ../studio
import ../words
import ./pins { PinField }
import ./typing

pub view Prompt() {
  // Escape lets go of the chosen mark, which takes its field away.
  <div
    class="prompt"
    on.keydown.escape={
      event.stop_propagation()
      await typing.leave_field()
      gestures.let_go()
    }
  >
    if casting.is_drawing {
      <p><b>"Draw the new file’s way across the stage, from its entry to its exit."</b></p>
      if studio.chosen is not none {
        <button class="small" on.click={casting.drop_pen()}>"Cancel"</button>
      }
    } else if studio.chosen is some(file) and studio.chosen_mark is some(mark) {
      <MarkControls key={(file, mark)} index={file} mark={mark}/>
    } else {
      <p>"Pull a curve to reshape it. Click a mark to pin it to a count."</p>
    }
  </div>
}

view MarkControls(index: Size, mark: Size) {
  file = studio.piece.files.get(index) else return
  spot = (file.marks.get(mark) else return).spot

  <p class="chosen-mark">
    <b class="dot ribbon-{file.ribbon.name}">"{file.ribbon.label} {letter(mark)}"</b>
    <span class="wide-only">" · {words.spot(spot)}"</span>
  </p>
  if mark > 0 {
    <span class="wide-only">"Count"</span>
    <PinField file={index} mark={mark} label="Count at this mark"/>
  }
  <button
    class="ghost icon small"
    aria-label="Add a mark after this one"
    data-tip="Add a mark after this one"
    data-tip-keys="+"
    disabled={mark == file.marks.size - 1}
    on.click={shaping.add_after(index, mark)}
  >
    <Icon name={icons.diamond_plus}/>
  </button>
  <button
    class="ghost icon small"
    aria-label="Remove this mark"
    data-tip="Remove this mark"
    data-tip-keys="Delete"
    on.click={shaping.remove(index, mark)}
  >
    <Icon name={icons.trash_2}/>
  </button>
}
