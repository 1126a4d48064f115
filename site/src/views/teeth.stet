// A crossing as a zipper: time runs to the right, and each dancer is a tooth on her file's tape.
// A tooth is as wide as the requested gap and any time that she holds there, so teeth overlap where
// dancers are too close.
import ../playback
import ../rules/dance_file { Ribbon }
import ../rules/zipper { Pass }

const width = 440.0
const margin = 14.0

pub view Teeth(passes: List<Pass>, first: Ribbon, second: Ribbon, gap: Int) {
  live from = passes[0].time - gap / 2
  live scale = (width - 2.0 * margin) / F64(zipper.end_of(passes) + gap - gap / 2 - @from)
  live tooth = max(F64(gap) * @scale, 2.0)
  live order =
    passes.map(pass => "{(if pass.is_first { first } else { second }).label} {pass.dancer + 1}")

  fn x(time: Int) -> F64 { (margin + F64(time - @from) * @scale).round_to(1) }

  <svg viewBox="0 0 {width} 50" role="img" aria-label={@order.join(", ")}>
    <rect class="tape ribbon-{first.name}" y="12" width={width} height="4" rx="2"/>
    <rect class="tape ribbon-{second.name}" y="34" width={width} height="4" rx="2"/>
    for pass in passes key (pass.is_first, pass.dancer) {
      ribbon = if pass.is_first { first } else { second }
      <g class="tooth ribbon-{ribbon.name}" transform="translate({x(pass.time)})">
        <rect
          x={-@tooth / 2.0}
          y={if pass.is_first { 13 } else { 20 }}
          width={@tooth + F64(pass.until - pass.time) * @scale}
          height="17"
          rx="3"
        />
        <text y={if pass.is_first { 9 } else { 49 }}>
          "{pass.dancer + 1}"
        </text>
      </g>
    }
    <line class="playhead" x1={x(playback.time)} x2={x(playback.time)} y1="10" y2="40"/>
  </svg>
}
