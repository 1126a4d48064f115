// A small drawing of a floor pattern. If one file is singled out, it has its marks, and the rest
// are faint. Each spot at which a dancer `holds` has a ring, with the hold's first count.
import ../frame { Frame }
import ../rules/cards { Cue }
import ../rules/dance_file { letter }
import ../rules/piece { Piece }
import ../rules/track { Track }
import ../rules/vector { Vector }
import ../words

pub view Miniature(
  piece: Piece,
  tracks: List<Track>,
  label: Str,
  only: Size? = none,
  holds: List<Cue> = [],
) {
  fit = Frame(piece.stage)
  (wide, deep) = (F64(piece.stage.width) * fit.scale, F64(piece.stage.depth) * fit.scale)
  (left, back) = (fit.origin.x - wide / 2.0, fit.origin.y - deep)

  <svg viewBox="0 0 {frame.width} {frame.height}" role="img" aria-label={label}>
    <rect x={left} y={back} width={wide} height={deep} rx="6"/>
    <path class="center-line" d="M{fit.origin.x},{back}v{deep}"/>
    <text class="audience" x={fit.origin.x} y={fit.origin.y + 28.0}>"Audience"</text>
    for i, file in piece.files key file.ribbon {
      <polyline
        class="ribbon-{file.ribbon.name}"
        class.faint={(only else i) != i}
        points={fit.points(tracks[i])}
      />
    }
    if only is some(index) {
      file = piece.files[index]
      for cue in holds key cue.time {
        <Ring cue={cue} fit={fit}/>
      }
      for i, mark in file.marks key i {
        <g
          class="mark ribbon-{file.ribbon.name}"
          transform="translate({fit.point(Vector.of(mark.spot))})"
        >
          <circle r="31"/>
          <text>{letter(i)}</text>
        </g>
      }
    }
  </svg>
}

// It's wider than a mark, so that it still shows round one. Far upstage, its label goes below it,
// where the picture has room.
view Ring(cue: Cue, fit: Frame) {
  place = Vector.of(cue.spot)

  <g class="hold" transform="translate({fit.point(place)})">
    <circle r="42"/>
    <circle class="spot" r="12"/>
    <text y={if fit.to_picture(place).y > frame.height / 3.0 { -72 } else { 72 }}>
      "on {words.count(cue.time)}"
    </text>
  </g>
}
