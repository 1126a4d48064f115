// The moment of the music that's shown, and the run-through that moves it on.
import ./metronome
import ./rules/moments
import ./rules/piece { ticks_per_count }
import ./studio

pub var is_playing = false

// Until it's first moved, the stage shows the middle of the piece, where there's most to see.
var playhead: F64? = none

pub const start = ticks_per_count

pub live last_count = moments.last_count(studio.walks)
pub live end = @last_count * ticks_per_count

pub live time = (@playhead else F64((@last_count + 1) / 2 * ticks_per_count)).to_int_clamped(
  start,
  max(start, @end),
)

pub fn go_to(time: Int) {
  @is_playing = false
  @playhead = F64(time)
}

// Goes to the next whole count, or to the one before.
pub fn step_forward() { go_to((@time / ticks_per_count + 1) * ticks_per_count) }
pub fn step_back() { go_to((@time - 1) / ticks_per_count * ticks_per_count) }

pub fn toggle() {
  @playhead =
    F64(if not @is_playing and (@playhead is none or @time == @end) { start } else { @time })
  @is_playing = not @is_playing
}

task run_through {
  run while @is_playing

  var last_frame = await Window.next_frame()
  var last_clicked = (@time - 1) / ticks_per_count
  while @time < @end {
    if @time / ticks_per_count > last_clicked {
      last_clicked = @time / ticks_per_count
      metronome.click(last_clicked)
    }

    now = await Window.next_frame()

    // A hidden tab gets no frames, so a long gap counts as a short one.
    minutes = min(now - last_frame, 250.0) / 60_000.0
    last_frame = now
    @playhead = (@playhead else 0.0) + minutes * F64(studio.piece.tempo * ticks_per_count)
  }

  go_to(@end)
}
