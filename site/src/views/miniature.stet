// A small drawing of a floor pattern. If one file is singled out, it has its marks, and the rest
// are faint. Each spot at which a dancer `holds` has a ring, with the hold's first count.
import ../frame { Frame, Rectangle }
import ../labels { Label, Labels, mark_radius, ring_radius, spot_radius }
import ../rules/cards { Cue }
import ../rules/dance_file { DanceFile, letter }
import ../rules/piece { Piece }
import ../rules/track { Track }
import ../rules/vector { Vector }
import ../words

pub view Miniature(
  piece: Piece,
  tracks: List<Track>,
  label: Str,
  only: Size? = none,
  holds: List<Cue> = [],
) {
  fit = Frame(piece.stage)
  Rectangle { left, back, wide, deep } = fit.boards
  audience = fit.origin + Vector { y: 28.0 }

  <svg viewBox="0 0 {frame.width} {frame.height}" role="img" aria-label={label}>
    <rect x={left} y={back} width={wide} height={deep} rx="6"/>
    <path class="center-line" d="M{fit.origin.x},{back}v{deep}"/>
    <text class="audience" x={audience.x} y={audience.y}>"Audience"</text>
    for i, file in piece.files key file.ribbon {
      <polyline
        class="ribbon-{file.ribbon.name}"
        class.faint={(only else i) != i}
        points={fit.points(tracks[i])}
      />
    }
    if only is some(index) {
      <Marked
        file={piece.files[index]}
        track={tracks[index]}
        holds={holds}
        fit={fit}
        audience={audience}
      />
    }
  </svg>
}

// A ring is wider than a mark, so that it still shows round one, and a hold's spot goes on top.
view Marked(file: DanceFile, track: Track, holds: List<Cue>, fit: Frame, audience: Vector) {
  marks = file.marks.map(mark => fit.to_picture(Vector.of(mark.spot)))
  spots = holds.map(cue => (fit.to_picture(Vector.of(cue.spot)), "on {words.count(cue.time)}"))
  curve = if holds.is_empty() { [] } else { track.vertices.map(it => fit.to_picture(it.in_cm())) }
  placed = Labels.of(spots, marks, curve, audience)

  for i, cue in holds key cue.time {
    <g class="ring" transform="translate({fit.point(Vector.of(cue.spot))})">
      <circle r={ring_radius}/>
      <Tie label={placed.counts[i]}/>
    </g>
  }
  for i, mark in file.marks key i {
    label = placed.letters[i]
    <g
      class="mark ribbon-{file.ribbon.name}"
      transform="translate({fit.point(Vector.of(mark.spot))})"
    >
      <circle r={mark_radius}/>
      <Tie label={label}/>
      <text class.aside={label.tie is not none} x={label.at.x.round()} y={label.at.y.round()}>
        {letter(i)}
      </text>
    </g>
  }
  for i, cue in holds key cue.time {
    <g class="hold" transform="translate({fit.point(Vector.of(cue.spot))})">
      <circle class="spot" r={spot_radius}/>
      <text x={placed.counts[i].at.x.round()} y={placed.counts[i].at.y.round()}>{spots[i].1}</text>
    </g>
  }
}

view Tie(label: Label) {
  if label.tie is some(end) { <line x2={end.x.round()} y2={end.y.round()}/> }
}
