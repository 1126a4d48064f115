// The smooth curve through a file's marks, as many short straight segments. The page draws,
// measures and crosses the same segments, so what's seen is what's checked.
import ./stage { Spot, Stage }
import ./vector { Vector, rounded }

pub const mm_per_cm = 10

const segments_per_span = 24

// How far the curve keeps its heading past a mark, as a share of the way to the next one. This
// share makes four marks on a circle come out round.
const reach = 0.39

// A corner between two segments, in millimeters. `along` is how far it is from the entry. Whole
// numbers let the search for crossings be exact.
pub data Vertex { x: Int, y: Int, along: Size }

// `marks_along` is how far each mark is from the entry, in millimeters.
pub data Track { vertices: List<Vertex>, marks_along: List<Size> }

pub fn Vertex.in_cm(self) -> Vector { Vector { x: F64(@x), y: F64(@y) } / F64(mm_per_cm) }

pub fn Track.through(spots: [Spot], stage: Stage) -> Track {
  require spots.size >= 2

  places = spots.map(spot => Vector.of(spot))
  var track = Track { vertices: [vertex_at(places[0], stage)], marks_along: [0] }
  var walked = 0.0
  for span in 0..places.size - 1 {
    is_pause = spots[span] == spots[span + 1]
    for step in 1..=segments_per_span {
      last = track.last()
      next = vertex_at(between(places, span, F64(step) / F64(segments_per_span)), stage)
      length = Vector { x: F64(next.x - last.x), y: F64(next.y - last.y) }.length()

      // Two marks on one spot are a pause. That's the only segment that goes nowhere, and it counts
      // as a millimeter, so that its start and its end can be told apart.
      if length == 0.0 and not (is_pause and step == 1) { continue }
      walked += max(length, 1.0)
      track.vertices.push(Vertex { ..next, along: rounded(walked) })
    }

    track.marks_along.push(track.last().along)
  }

  track
}

fn Track.last(self) -> Vertex { @vertices[@vertices.size - 1] }

// A curve that would swing off the stage runs along its edge instead.
fn vertex_at(place: Vector, stage: Stage) -> Vertex {
  side = stage.width / 2 * mm_per_cm
  Vertex {
    x: rounded(place.x * F64(mm_per_cm)).clamp(-side, side),
    y: rounded(place.y * F64(mm_per_cm)).clamp(0, stage.depth * mm_per_cm),
    along: 0,
  }
}

// A place on the cubic Bézier curve from one mark to the next, where `t` goes from 0 to 1.
fn between(places: [Vector], span: Int, t: F64) -> Vector {
  (from, to) = (places[span], places[span + 1])
  handle = (to - from).length() * reach
  leaving = from + heading(places, span) * handle
  arriving = to - heading(places, span + 1) * handle
  u = 1.0 - t
  from * (u * u * u) + leaving * (3.0 * u * u * t) + arriving * (3.0 * u * t * t) + to * (t * t * t)
}

// At a mark, the curve heads halfway between the way it came and the way it goes on.
fn heading(places: [Vector], mark: Int) -> Vector {
  last = places.size - 1
  if last == 1 { return (places[1] - places[0]).unit() }
  if mark == 0 { return arc_end(places[1] - places[0], heading(places, 1)) }
  if mark == last {
    return arc_end(places[last] - places[last - 1], heading(places, last - 1))
  }

  ((places[mark] - places[mark - 1]).unit() + (places[mark + 1] - places[mark]).unit()).unit()
}

// The first and last spans are arcs, which leave their chord at the same angle at both ends.
fn arc_end(chord: Vector, other_end: Vector) -> Vector {
  chord.unit() * (2.0 * other_end.dot(chord.unit())) - other_end
}

// The place that's `along` millimeters from the entry, in centimeters.
pub fn Track.place_at(self, along: Int) -> Vector {
  next = @vertices.partition_point(vertex => vertex.along < along).clamp(1, @vertices.size - 1)
  (from, to) = (@vertices[next - 1], @vertices[next])
  share = F64(along - from.along) / F64(to.along - from.along)
  from.in_cm() + (to.in_cm() - from.in_cm()) * share
}
