// The bare stage, with a line every meter from the center and from the front.
import ../frame { Frame, Rectangle }
import ../rules/stage { Stage }
import ../words

pub view Boards(stage: Stage) {
  frame = Frame(stage)
  Rectangle { left, back, wide, deep } = frame.boards
  front = frame.origin.y

  <g class="boards">
    <rect class="wood" x={left} y={back} width={wide} height={deep} rx="3"/>
    <path class="grid" d={grid(stage, frame)}/>
    <path class="center-line" d="M{frame.origin.x},{back} V{front}"/>
    <path class="footlights" d="M{left + 6.0},{front + 7.0} h{wide - 6.0}"/>
    <text x={frame.origin.x} y={back - 16.0}>
      "Upstage · {words.meters(stage.width)} wide × {words.meters(stage.depth)} deep"
    </text>
    <text x={frame.origin.x} y={front + 36.0}>"Audience"</text>
    <text transform="translate({left - 32.0} {front - deep / 2.0}) rotate(-90)">"Stage right"</text>
    <text transform="translate({left + wide + 32.0} {front - deep / 2.0}) rotate(90)">
      "Stage left"
    </text>
  </g>
}

fn grid(stage: Stage, frame: Frame) -> Text {
  Rectangle { left, wide, deep, .. } = frame.boards
  var path = ""
  for meter in -(stage.width / 200)..=stage.width / 200 {
    path.add("M{frame.origin.x + F64(meter * 100) * frame.scale},{frame.origin.y}v{-deep}")
  }

  for meter in 1..=stage.depth / 100 {
    y = frame.origin.y - F64(meter * 100) * frame.scale
    path.add("M{left},{y}h{wide}")
  }

  path
}
