// The dancers as they stand at the moment that's shown, seen from above in their tutus.
import ../frame { Frame }
import ../playback
import ../rules/moments
import ../studio

const tutu_radius_cm = 25.0

pub view Dancers(fit: Frame) {
  live figures = moments.figures_at(studio.pattern.tracks, studio.walks, playback.time)

  // On a very large stage they're drawn larger than life, so that their numbers can be read.
  live size = max(tutu_radius_cm * fit.scale, 11.0) / 15.0

  for figure in @figures key (figure.file, figure.dancer) {
    file = studio.piece.files.get(figure.file) else continue
    <g
      class="dancer ribbon-{file.ribbon.name}"
      transform="translate({fit.point(figure.place)}) scale({@size})"
    >
      <circle class="frill" r="13" pathLength="14"/>
      <circle class="tutu" r="13"/>
      <circle class="bodice" r="9"/>
      <text>"{figure.dancer + 1}"</text>
    </g>
  }
}
