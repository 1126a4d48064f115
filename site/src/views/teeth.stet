// A crossing as a zipper: time runs to the right, and each dancer is a tooth on her file's tape.
// A tooth is as wide as the requested gap and any time that she holds there, so teeth overlap where
// dancers are too close.
import ../playback
import ../rules/dance_file { Ribbon }
import ../rules/zipper { Turn }

const width = 440.0
const margin = 14.0

pub view Teeth(turns: List<Turn>, first: Ribbon, second: Ribbon, gap: Int) {
  live from = turns[0].time - gap / 2
  live scale = (width - 2.0 * margin) / F64(zipper.end_of(turns) + gap - gap / 2 - @from)
  live tooth = max(F64(gap) * @scale, 2.0)
  live order =
    turns.map(turn => "{(if turn.is_first { first } else { second }).label} {turn.dancer + 1}")

  fn x(time: Int) -> F64 { (margin + F64(time - @from) * @scale).round_to(1) }

  <svg viewBox="0 0 {width} 50" role="img" aria-label={@order.join(", ")}>
    <rect class="tape ribbon-{first.name}" y="12" width={width} height="4" rx="2"/>
    <rect class="tape ribbon-{second.name}" y="34" width={width} height="4" rx="2"/>
    for turn in turns key (turn.is_first, turn.dancer) {
      ribbon = if turn.is_first { first } else { second }
      <g class="tooth ribbon-{ribbon.name}" transform="translate({x(turn.time)})">
        <rect
          x={-@tooth / 2.0}
          y={if turn.is_first { 13 } else { 20 }}
          width={@tooth + F64(turn.until - turn.time) * @scale}
          height="17"
          rx="3"
        />
        <text y={if turn.is_first { 9 } else { 49 }}>
          "{turn.dancer + 1}"
        </text>
      </g>
    }
    <line class="playhead" x1={x(playback.time)} x2={x(playback.time)} y1="10" y2="40"/>
  </svg>
}
