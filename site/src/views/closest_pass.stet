// Says how near two dancers come to each other, and shows the moment.
import ../playback
import ../reasons
import ../rules/room { Brush }
import ../studio

pub view ClosestPass() {
  live closest = room.closest_pass(studio.trails, studio.walks)

  if studio.is_held {
    <p class="closest">"Let go to see how near the dancers pass."</p>
  } else if @closest is some(brush) {
    <Pass brush={brush}/>
  }
}

pub view Pass(brush: Brush) {
  <p class="closest">
    "{reasons.dancers_in(brush, studio.piece)} {if brush.is_tight() { "brush, only" } else { "pass" }} "
    <button class="link" data-tip="Show this on the stage" on.click={playback.go_to(brush.time)}>
      "{brush.distance} cm apart"
    </button>
    "."
  </p>
}
