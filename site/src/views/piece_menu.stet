// Opens an example or a saved piece, and downloads this one.
import browser
import icons { Icon }
import json
import uploads
import widgets/menus
import widgets/toasts
import ../examples { Example }
import ../gestures
import ../rules/piece { Piece }
import ../studio

pub view PieceMenu() {
  <uploads.FileButton
    class="ghost icon"
    aria-label="Open a piece"
    data-tip="Open a piece"
    accept=".json"
    multiple={false}
    on.files={for file in value { open_file(file) }}
  >
    <Icon name={icons.folder_open}/>
  </uploads.FileButton>
  <button
    class="ghost icon"
    aria-label="Download this piece"
    data-tip="Download this piece"
    on.click={download()}
  >
    <Icon name={icons.download}/>
  </button>
  <menus.Menu class="ghost" aria-label="Start from">
    view label() {
      <span class="wide-only">"Start from"</span><Icon name={icons.chevron_down}/>
    }
    for example in Example.all {
      <menus.MenuItem on.click={replace_with(example.piece())}>{example.label}</menus.MenuItem>
    }
  </menus.Menu>
}

fn download() {
  Files.download(File([json.encode(studio.piece)], "crossing-lines.json"))
}

action open_file(file: File) {
  queue if running

  text = await Files.read_text(file)
  match json.try_decode<Piece>(text else "") {
    some(piece) => replace_with(piece)
    none => toasts.show("That isn’t a piece that was downloaded from this page.", kind: :error)
  }
}

fn replace_with(take piece: Piece) {
  gestures.let_go()
  if piece != studio.piece { toasts.show("Undo brings back the piece that was here.") }
  studio.save(piece)
}
