// Where two tracks run together. Lengths are in millimeters.
import ./crossings { Contact }
import ./track { Point, Track, Vertex, hair, whole_mm }
import ./vector { Vector }

// Curves that are this near are in one lane.
pub const width = 5

// Any two curves are that near for a little way as they cut through each other. So they only share
// a lane if they stay so from one mark to another, or else for this far.
const shortest_unmarked = 1000

// A place at which two tracks are within a lane's width. It `is_mark` if either has a mark there.
pub data Nearness { contact: Contact, place: Vector, is_mark: Bool = false }

// Whether an unbroken stretch of such places is a lane, and not just a cut or a touch.
pub fn is_lane(stretch: [Nearness]) -> Bool {
  marks = stretch.filter(it => it.is_mark)
  marks.any(it => (it.place - marks[0].place).length() > F64(width))
    or stretch.any(it => (it.contact.first - stretch[0].contact.first).abs() >= shortest_unmarked)
}

// Where an end of one segment lies beside the other, and where the two cut. Segment `i` of a track
// is the one that ends at vertex `i`.
pub fn near(first: Track, i: Int, second: Track, j: Int) -> List<Nearness> {
  (a, b) = (first.vertices[i - 1], first.vertices[i])
  (c, d) = (second.vertices[j - 1], second.vertices[j])
  var found = List<Nearness>()
  for end in [a, b] {
    beside = along_passing(end, first, second, j) else continue
    contact = Contact { first: whole_mm(end.point.along), second: beside }
    found.push(Nearness { contact, place: end.point.place, is_mark: first.is_mark(end) })
  }

  for end in [c, d] {
    beside = along_passing(end, second, first, i) else continue
    contact = Contact { first: beside, second: whole_mm(end.point.along) }
    found.push(Nearness { contact, place: end.point.place, is_mark: second.is_mark(end) })
  }

  if cut(a.point, b.point, c.point, d.point) is some(nearness) { found.push(nearness) }
  found
}

// How far along a track is as its segment `i` passes a vertex of `own`. A mark that's just outside
// a corner is beside neither of the corner's segments, but it still touches the curve there.
fn along_passing(vertex: Vertex, own: Track, track: Track, i: Int) -> Size? {
  (place, from, corner) = (vertex.point.place, track.vertices[i - 1].point, track.vertices[i].point)
  if along_beside(place, from, corner) is some(along) { return along }

  offset = place - corner.place
  if offset.length() > F64(width) + hair or not own.is_mark(vertex) { return none }
  to = (try track.vertices.get(i + 1)).point
  is_outside =
    offset.dot(corner.place - from.place) > 0.0 and offset.dot(to.place - corner.place) < 0.0
  if is_outside { whole_mm(corner.along) } else { none }
}

fn cut(a: Point, b: Point, c: Point, d: Point) -> Nearness? {
  heading = (d.place - c.place).unit()
  (before, after) = (heading.cross(a.place - c.place), heading.cross(b.place - c.place))
  if min(before, after) > -hair or max(before, after) < hair { return none }
  place = a.place + (b.place - a.place) * (before / (before - after))
  contact = Contact { first: try along_beside(place, a, b), second: try along_beside(place, c, d) }
  Nearness { contact, place }
}

// How far along its track a segment is as it passes a place, or none if it doesn't pass that near.
// A pause only passes its own spot, since its ends are beside whatever else goes by it.
fn along_beside(place: Vector, from: Point, to: Point) -> Size? {
  span = to.place - from.place
  length = span.length()
  if length == 0.0 {
    return if place == from.place { whole_mm(from.along) } else { none }
  }

  (ahead, aside) = (span.dot(place - from.place) / length, span.cross(place - from.place) / length)
  if ahead < -hair or ahead > length + hair or aside.abs() > F64(width) + hair { return none }
  whole_mm(from.along + (to.along - from.along) * ahead / length)
}
