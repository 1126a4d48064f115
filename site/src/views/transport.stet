// The controls under the stage, which play the piece or go to a moment of it.
import icons { Icon }
import ../metronome
import ../playback
import ../rules/piece { ticks_per_count }
import ../words
import ./hold_marks { HoldMarks }

pub view Transport() {
  live count = playback.time / ticks_per_count

  <div class="transport">
    <button
      class="play icon"
      aria-label={if playback.is_playing { "Pause" } else { "Play" }}
      data-tip="Play or pause"
      data-tip-keys="P"
      disabled={playback.last_count == 1}
      on.click={playback.toggle()}
    >
      <Icon name={if playback.is_playing { icons.pause } else { icons.play }}/>
    </button>
    <button
      class="ghost icon wide-only"
      aria-label="Back a count"
      data-tip="Back a count"
      data-tip-keys=","
      on.click={playback.step_back()}
    >
      <Icon name={icons.chevron_left}/>
    </button>
    <button
      class="ghost icon wide-only"
      aria-label="On a count"
      data-tip="On a count"
      data-tip-keys="."
      on.click={playback.step_forward()}
    >
      <Icon name={icons.chevron_right}/>
    </button>
    <div class="bar">
      <input
        type="range"
        aria-label="Moment in the music"
        aria-valuetext="Count {@count}"
        min={playback.start}
        max={playback.end}
        step="10"
        value={playback.time}
        on.input={playback.go_to(value)}
      />
      <HoldMarks/>
    </div>
    <p class="now">
      <strong>"Count {@count}"</strong>
      <small>{words.in_eights(@count)}</small>
    </p>
    <button
      class="ghost icon"
      aria-label="Click the counts"
      data-tip="Click the counts"
      aria-pressed={metronome.is_on}
      on.click={metronome.toggle()}
    >
      <Icon name={if metronome.is_on { icons.volume_2 } else { icons.volume_x }}/>
    </button>
  </div>
}
