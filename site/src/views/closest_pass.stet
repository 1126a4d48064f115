// Says how near two dancers come to each other, and warns if they'd brush.
import ../playback
import ../rules/moments { Figure }
import ../rules/vector { rounded }
import ../studio

// Two dancers whose centers are nearer than this, in centimeters, can't pass even side on.
const shoulder_room = 30

// This looks at every moment of the piece, so it waits until a dragged curve is let go.
live closest = if studio.draft is none {
  moments.closest_pass(studio.pattern.tracks, studio.walks)
} else {
  none
}

pub live is_tight = @closest is some(brush) and rounded(brush.distance) < shoulder_room

pub view ClosestPass() {
  brush = @closest else return

  <p class="closest">
    "{title(brush.one)} and {title(brush.other)} {if @is_tight { "brush, only" } else { "pass" }} "
    <button class="link" data-tip="Show this on the stage" on.click={playback.go_to(brush.time)}>
      "{rounded(brush.distance)} cm apart"
    </button>
    "."
  </p>
}

fn title(figure: Figure) -> Text {
  "{studio.piece.files[figure.file].ribbon.label} {figure.dancer + 1}"
}
