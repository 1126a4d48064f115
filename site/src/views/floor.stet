// The stage seen from above, with each file's curve and the crossings between them.
import ../casting
import ../frame { Frame }
import ../gestures
import ../playback
import ../rules/track { Track }
import ../rules/walk { Walk }
import ../shaping
import ../studio
import ./boards { Boards }
import ./dancers { Dancers }
import ./handles { Handles }
import ./typing

live fit = Frame(studio.piece.stage)

pub view Floor() {
  <svg
    class="floor"
    viewBox="0 0 {frame.width} {frame.height}"
    role="group"
    aria-label="Stage"
    class.playing={playback.is_playing}
    class.drawing={casting.is_drawing}
    on.pointerdown={
      // A finger, unlike a mouse, presses before it takes the focus.
      await typing.leave_field()
      if casting.is_drawing { casting.press(event) } else { shaping.press(event) }
    }
    on.pointermove={
      casting.drag(event)
      shaping.drag(event)
    }
    on.pointerup={
      casting.release(event)
      shaping.release(event)
    }
    on.pointercancel={gestures.let_go()}
  >
    <Boards stage={studio.piece.stage}/>
    for i, file in studio.piece.files key file.ribbon {
      <g class="file ribbon-{file.ribbon.name}" class.chosen={studio.chosen == i}>
        <Curve track={studio.pattern.tracks[i]} walk={studio.walks[i]}/>
      </g>
    }
    for i, crossing in studio.pattern.crossings key i {
      <g
        class="crossing"
        class.clash={studio.is_too_close(i)}
        transform="translate({@fit.point(crossing.place(studio.pattern.tracks))})"
      >
        <circle r="21"/>
        <text y="-29">"{i + 1}"</text>
      </g>
    }
    <Dancers fit={@fit}/>
    if casting.is_drawing {
      <polyline class="stroke" points={casting.stroke.map(place => @fit.point(place)).join(" ")}/>
    } else if studio.chosen is some(index) {
      <Handles index={index} fit={@fit}/>
    }
  </svg>
}

// A file's curve has a dot for each footfall. Those that end too long a stride stand out.
view Curve(track: Track, walk: Walk) {
  limits = studio.piece.limits
  too_long = walk.footfalls.filter(along => limits.is_too_long(walk.stride_into(along)))

  points = @fit.points(track)

  <polyline class="curve" points={points}/>
  <polyline class="reach" points={points}/>
  <path class="arrow" d="M16,-7 l8,7 l-8,7" transform={past_the_exit(track)}/>
  <path class="footfalls" d={@fit.dots(walk.footfalls.map(along => track.place_at(along)))}/>
  <path class="footfalls too-long" d={@fit.dots(too_long.map(along => track.place_at(along)))}/>
}

// Puts an arrow on the last mark, pointing the way that the dancers leave.
fn past_the_exit(track: Track) -> Text {
  last = track.vertices.size - 1
  (before, exit) = (track.vertices[last - 1].in_cm(), track.vertices[last].in_cm())
  degrees = (before.y - exit.y).atan2(exit.x - before.x).to_degrees()
  "translate({@fit.point(exit)}) rotate({degrees.to_fixed(0)})"
}
