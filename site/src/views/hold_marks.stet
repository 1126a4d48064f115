// The holds on the bar of counts. Each file has a line, in its own color.
import ../playback
import ../reasons
import ../rules/piece { ticks_per_count }
import ../studio

pub view HoldMarks() {
  <div class="hold-marks">
    for file in studio.piece.files key file.ribbon {
      if file.holds.is_empty() { continue }
      <div class="line ribbon-{file.ribbon.name}">
        for hold in file.holds key hold.from {
          if hold.from >= playback.last_count { continue }
          until = min(hold.until(), playback.last_count)
          <span
            role="img"
            aria-label="{file.ribbon.label} holds {reasons.span(hold)}"
            style.left="{percent(hold.from)}%"
            style.right="{100.0 - percent(until)}%"
          ></span>
        }
      </div>
    }
  </div>
}

// How far along the bar a count is.
fn percent(count: Int) -> F64 {
  100.0 * F64(count * ticks_per_count - playback.start) / F64(playback.end - playback.start)
}
