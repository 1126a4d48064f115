// Says how near two dancers come to each other, and shows the moment.
import ../playback
import ../reasons
import ../rules/room { Pass }
import ../studio

pub view ClosestPass() {
  live closest = room.closest_pass(studio.trails, studio.walks)

  if studio.has_draft {
    <p class="closest">"Let go to see how near the dancers pass."</p>
  } else if @closest is some(pass) {
    <PassLine pass={pass}/>
  }
}

pub view PassLine(pass: Pass) {
  <p class="closest">
    "{reasons.dancers_in(pass, studio.piece)} {if pass.is_brush() { "brush, only" } else { "pass" }} "
    <button class="link" data-tip="Show this on the stage" on.click={playback.go_to(pass.time)}>
      "{pass.distance} cm apart"
    </button>
    "."
  </p>
}
