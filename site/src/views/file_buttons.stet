// The controls that add, mirror and remove files.
import icons { Icon }
import widgets/menus
import ../casting
import ../rules/edits
import ../shaping
import ../studio

pub view AddFileMenu() {
  <menus.Menu
    aria-label="Add dancers"
    disabled={casting.is_full}
    data-tip={if casting.is_full { "A piece has up to four files." } else { none }}
  >
    view label() {
      <Icon name={icons.plus}/> <span class="wide-only">"Add dancers"</span>
    }
    <menus.MenuItem on.click={casting.take_pen()}>
      <Icon name={icons.pencil}/>"Draw a file on the stage"
    </menus.MenuItem>
    <menus.MenuItem on.click={casting.add_straight()}>
      <Icon name={icons.move_right}/>"A file straight across"
    </menus.MenuItem>
  </menus.Menu>
}

pub view FileButtons(index: Size) {
  name = studio.piece.files[index].ribbon.label

  <div class="row">
    if edits.mirror_of(studio.piece, index) is some(twin) {
      <label>
        <input
          type="checkbox"
          role="switch"
          checked={shaping.moves_mirror}
          on.change={shaping.set_moves_mirror(checked)}
        />
        "Reshape {studio.piece.files[twin].ribbon.label} as its mirror"
      </label>
    } else {
      <button class="small" disabled={casting.is_full} on.click={casting.add_mirror(index)}>
        <Icon name={icons.flip_horizontal_2}/>"Add its mirror image"
      </button>
    }
    // The second half of a double click would land on the next file's button.
    <button
      class="ghost small icon end"
      aria-label="Remove {name}"
      data-tip="Remove {name}"
      on.click={if event.click_count <= 1 { casting.remove(index) }}
    >
      <Icon name={icons.trash_2}/>
    </button>
  </div>
}
