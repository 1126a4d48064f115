// The button that looks for the best delays for all the files together.
import icons { Icon }
import widgets/toasts
import ../rules/dance_file { longest_delay }
import ../rules/search
import ../studio

pub view ThreadButton() {
  <button class="primary" disabled={studio.piece.files.is_empty()} on.click={thread_all()}>
    <Icon name={icons.wand_sparkles}/>"Find the best entries"
  </button>
}

fn thread_all() {
  found = search.thread_all(studio.piece, studio.pattern)
    else return toasts.show("No mix of delays up to {longest_delay} counts keeps to the limits.")
  entries = found.files.map(file => "{file.ribbon.label} on {file.entry()}").join(", ")
  toasts.show("The best entries are {entries}.", kind: :success)
  studio.save(found)
}
