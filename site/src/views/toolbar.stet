// The buttons that act on the whole piece.
import icons { Icon }
import ../studio
import ./file_buttons { AddFileMenu }
import ./piece_menu { PieceMenu }
import ./refit_dialog { RefitButton }

pub view Toolbar(is_on_floor: Bool) {
  <div class="row end toolbar">
    if is_on_floor {
      <AddFileMenu/>
      <RefitButton/>
    }
    <button
      class="ghost icon"
      aria-label="Undo"
      data-tip="Undo"
      data-tip-keys="Ctrl+Z"
      disabled={not studio.can_undo}
      on.click={studio.go_back()}
    >
      <Icon name={icons.undo_2}/>
    </button>
    <button
      class="ghost icon"
      aria-label="Redo"
      data-tip="Redo"
      data-tip-keys="Ctrl+Shift+Z"
      disabled={not studio.can_redo}
      on.click={studio.go_forward()}
    >
      <Icon name={icons.redo_2}/>
    </button>
    <PieceMenu/>
  </div>
}
