// The smooth curve through a file's marks, as many short straight segments. The page draws,
// measures and crosses the same segments, so what's seen is what's checked.
import ./about_turn { AboutTurn }
import ./stage { Spot, Stage }
import ./vector { Vector, rounded }

pub const mm_per_cm = 10

const segments_per_span = 24

// How far the curve keeps its heading past a mark, as a share of the way to the next one. This
// share makes four marks on a circle come out round.
const reach = 0.39

// Sums that should come out equal may differ by this many millimeters.
pub const hair = 0.000001

// A place on the curve, and how far it is from the entry, in millimeters that aren't rounded.
pub data Point { place: Vector, along: F64 }

// A corner between two segments, in millimeters. `along` is how far it is from the entry. Whole
// numbers let the search for cuts be exact, but they make a diagonal zigzag, so lanes are found
// from the `point` that the corner stands for.
pub data Vertex { x: Int, y: Int, along: Size, point: Point }

// `marks_along` is how far each mark is from the entry, in millimeters.
pub data Track { vertices: List<Vertex>, marks_along: List<Size> }

pub fn Vertex.in_cm(self) -> Vector { Vector { x: F64(@x), y: F64(@y) } / F64(mm_per_cm) }

// A half goes up even if it's a hair short, so that one distance rounds alike on any two tracks.
pub fn whole_mm(along: F64) -> Size { rounded(along + hair) }

pub fn Track.through(spots: [Spot], stage: Stage) -> Track {
  require spots.size >= 2

  places = spots.map(spot => Vector.of(spot))
  turns = about_turn.among(places)
  headings = List.filled_by(places.size, mark => heading(places, turns, mark))
  entry = Point { place: on_stage(places[0], stage), along: 0.0 }
  var track = Track { vertices: [vertex_for(entry, 0.0)], marks_along: [0] }
  for span in 0..places.size - 1 {
    (from, to) = (on_stage(places[span], stage), on_stage(places[span + 1], stage))
    curve = List.filled_by(segments_per_span, step => {
      on_stage(between(places, headings, span, F64(step + 1) / F64(segments_per_span)), stage)
    })

    if spots[span] == spots[span + 1] {
      track.add_pause()
    } else if curve.all(place => place.distance_to_segment(from, to) < hair) {
      track.add_line(from, curve)
    } else {
      track.add_bend(curve)
    }

    track.marks_along.push(track.last().along)
  }

  track
}

// Two marks on one spot are a pause. That's the only segment that goes nowhere, and it counts as a
// millimeter, so that its start and its end can be told apart.
fn Track.add_pause(edit self) {
  point = Point { ..@last().point, along: @last().point.along + 1.0 }
  @vertices.push(vertex_for(point, point.along))
}

// A straight span is measured along its line and not along the zigzag of its corners, so that it
// takes as many steps whichever way it runs.
fn Track.add_line(edit self, from: Vector, line: [Vector]) {
  (start, to) = (@last().point.along, line[line.size - 1])
  end = Point { place: to, along: start + (to - from).length() }
  for place in line {
    point = Point { place, along: start + (place - from).length() }
    if not has_room(@last().point, point) or not has_room(point, end) { continue }
    @vertices.push(vertex_for(point, start + (corner_at(place) - from).dot((to - from).unit())))
  }

  @vertices.push(vertex_for(end, end.along))
}

// The corners of two points that are only a few millimeters apart could come in the wrong order.
fn has_room(from: Point, to: Point) -> Bool { whole_mm(to.along) - whole_mm(from.along) >= 4 }

fn Track.add_bend(edit self, curve: [Vector]) {
  for place in curve {
    last = @last().point
    length = (corner_at(place) - corner_at(last.place)).length()
    along = last.along + length
    if length > 0.0 { @vertices.push(vertex_for(Point { place, along }, along)) }
  }

  // The last corner stands for the mark itself, even if an earlier place was rounded to it.
  @vertices[@vertices.size - 1].point.place = curve[curve.size - 1]
}

// How far along the track is at the first and the last of several marks in a row on one spot.
pub data Pause { from: Size, to: Size }

pub fn Track.pauses(self) -> List<Pause> {
  var found = List<Pause>()
  for i in 1..@vertices.size {
    (from, to) = (@vertices[i - 1], @vertices[i])
    if (from.x, from.y) != (to.x, to.y) { continue }
    if found.last()?.to == from.along {
      found[found.size - 1].to = to.along
    } else {
      found.push(Pause { from: from.along, to: to.along })
    }
  }

  found
}

pub fn Track.is_mark(self, vertex: Vertex) -> Bool { @marks_along.has(vertex.along) }

fn Track.last(self) -> Vertex { @vertices[@vertices.size - 1] }

// The same place in millimeters. A curve that would swing off the stage runs along its edge
// instead.
fn on_stage(place: Vector, stage: Stage) -> Vector {
  side = F64(stage.width / 2 * mm_per_cm)
  Vector {
    x: (place.x * F64(mm_per_cm)).clamp(-side, side),
    y: (place.y * F64(mm_per_cm)).clamp(0.0, F64(stage.depth * mm_per_cm)),
  }
}

fn corner_at(place: Vector) -> Vector { Vector { x: place.x.round(), y: place.y.round() } }

fn vertex_for(point: Point, along: F64) -> Vertex {
  Vertex { x: rounded(point.place.x), y: rounded(point.place.y), along: whole_mm(along), point }
}

// A place on the cubic Bézier curve from one mark to the next, where `t` goes from 0 to 1.
fn between(places: [Vector], headings: [Vector], span: Int, t: F64) -> Vector {
  (from, to) = (places[span], places[span + 1])
  handle = (to - from).length() * reach
  leaving = from + headings[span] * handle
  arriving = to - headings[span + 1] * handle
  u = 1.0 - t
  from * (u * u * u) + leaving * (3.0 * u * u * t) + arriving * (3.0 * u * t * t) + to * (t * t * t)
}

// At a mark, the curve heads halfway between the way it came and the way it goes on.
fn heading(places: [Vector], turns: [AboutTurn], mark: Int) -> Vector {
  last = places.size - 1
  if last == 1 { return (places[1] - places[0]).unit() }
  if mark == 0 {
    return arc_end(places[1] - places[0], heading(places, turns, 1))
  }

  if mark == last {
    return arc_end(places[last] - places[last - 1], heading(places, turns, last - 1))
  }

  (came, goes) = (places[mark] - places[mark - 1], places[mark + 1] - places[mark])

  // A way that turns straight back keeps to its line, and so has no heading at the turn itself.
  if about_turn.around(turns, mark - 1, mark + 1) is some(turn) {
    return (turn.line.heading(came) + turn.line.heading(goes)).unit()
  }

  (came.unit() + goes.unit()).unit()
}

// The first and last spans are arcs, which leave their chord at the same angle at both ends.
fn arc_end(chord: Vector, other_end: Vector) -> Vector {
  chord.unit() * (2.0 * other_end.dot(chord.unit())) - other_end
}

// The place that's `along` millimeters from the entry, in centimeters.
pub fn Track.place_at(self, along: Int) -> Vector {
  next = @vertices.partition_point(vertex => vertex.along < along).clamp(1, @vertices.size - 1)
  (from, to) = (@vertices[next - 1], @vertices[next])
  share = F64(along - from.along) / F64(to.along - from.along)
  from.in_cm() + (to.in_cm() - from.in_cm()) * share
}

// A walk is rounded down, so a dancer who's so far along is taken to be in the middle of her
// millimeter.
fn middle_of(along: Int) -> F64 { F64(along) + 0.5 }

pub fn Point.is_behind_dancer(self, along: Int) -> Bool { @along < middle_of(along) }

// Where she is, in millimeters, if this is the last point that's behind her.
pub fn Point.dancer_toward(self, next: Point, along: Int) -> Vector {
  @place + (next.place - @place) * ((middle_of(along) - @along) / (next.along - @along))
}

// Where she is to the nearest centimeter, for a dancer who's sent to stand there.
pub fn Track.spot_at(self, along: Int, stage: Stage) -> Spot {
  next = min(@vertices.partition_point(it => it.point.is_behind_dancer(along)), @vertices.size - 1)
  place = @vertices[next - 1].point.dancer_toward(@vertices[next].point, along) / F64(mm_per_cm)
  place.rounded_to(stage)
}
