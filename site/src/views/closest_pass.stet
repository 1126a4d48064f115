// Says how near two dancers come to each other, and warns if they'd brush.
import ../playback
import ../reasons
import ../rules/room
import ../studio

// Finding it takes a look at every moment of the piece, so that waits until a dragged curve is let
// go. Until then, nothing can be called safe.
pub live is_known = studio.draft is none

live closest = if @is_known {
  room.closest_pass(studio.pattern.trails(), studio.walks)
} else {
  none
}

pub live is_tight = @closest is some(brush) and brush.is_tight()

pub view ClosestPass() {
  if not @is_known {
    <p class="closest">"Let go to see how near the dancers pass."</p>
    return
  }

  brush = @closest else return

  <p class="closest">
    "{reasons.dancers_in(brush, studio.piece)} "
    "{if @is_tight { "brush, only" } else { "pass" }} "
    <button class="link" data-tip="Show this on the stage" on.click={playback.go_to(brush.time)}>
      "{brush.distance} cm apart"
    </button>
    "."
  </p>
}
