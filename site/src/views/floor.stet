// The stage seen from above, with each file's curve and the crossings between them.
import ../frame { Frame }
import ../rules/dance_file { DanceFile, letter }
import ../rules/track { Track, mm_per_cm }
import ../rules/vector { Vector }
import ../rules/walk { Walk }
import ../studio
import ./boards { Boards }
import ./dancers { Dancers }

live fit = Frame(studio.piece.stage)

pub view Floor() {
  <svg class="floor" viewBox="0 0 {frame.width} {frame.height}" role="group" aria-label="Stage">
    <Boards stage={studio.piece.stage}/>
    for i, file in studio.piece.files key file.ribbon {
      <g class="file ribbon-{file.ribbon.name}" class.chosen={studio.chosen == i}>
        <Curve track={studio.pattern.tracks[i]} walk={studio.walks[i]}/>
      </g>
    }
    for i, crossing in studio.pattern.crossings key i {
      <g
        class="crossing"
        class.clash={studio.is_too_close(i)}
        transform="translate({@fit.point(crossing.place(studio.pattern.tracks))})"
      >
        <circle r="21"/>
        <text y="-29">"{i + 1}"</text>
      </g>
    }
    <Dancers fit={@fit}/>
    if studio.chosen is some(i) {
      file = studio.piece.files[i]
      for mark, _ in file.marks key mark { <Handle file={file} mark={mark}/> }
    }
  </svg>
}

// A file's curve has a dot for each footfall. Those that end too long a stride stand out.
view Curve(track: Track, walk: Walk) {
  limit = studio.piece.limits.stride * mm_per_cm
  too_long = walk.footfalls.filter(along => walk.stride_into(along) > limit)

  <polyline class="curve" points={@fit.points(track)}/>
  <path class="footfalls" d={@fit.dots(walk.footfalls.map(along => track.place_at(along)))}/>
  <path class="footfalls too-long" d={@fit.dots(too_long.map(along => track.place_at(along)))}/>
}

view Handle(file: DanceFile, mark: Int) {
  at = file.marks.get(mark) else return

  <g
    class="handle ribbon-{file.ribbon.name}"
    transform="translate({@fit.point(Vector.of(at.spot))})"
  >
    <g class="grip">
      <rect x="-10" y="-10" width="20" height="20" rx="3" transform="rotate(45)"/>
      <text>{letter(mark)}</text>
      if mark == 0 {
        <Flag text="enter {file.entry()}"/>
      } else if at.pin is some(pin) {
        <Flag text="count {pin}"/>
      }
    </g>
  </g>
}

view Flag(text: Str) {
  <g class="flag" transform="translate(0 -30)">
    <rect x="-36" y="-11" width="72" height="22" rx="11"/>
    <text>{text}</text>
  </g>
}
