// Where two tracks run together. Lengths are in millimeters.
import ./crossings { Contact }
import ./track { Point, Track, Vertex, hair, whole_mm }
import ./vector { Vector }

// Curves that are this near are in one lane.
pub const width = 5

// Any two curves are that near for a little way as they cut through each other. So they only share
// a lane if they stay so from one mark to another, or else for this far.
const shortest_unmarked = 1000

// A place at which two tracks are within a lane's width. It `is_mark` if either has a mark there.
pub data Nearness { contact: Contact, place: Vector, is_mark: Bool = false }

// Whether an unbroken stretch of such places is a lane, and not just a cut or a touch.
pub fn is_lane(stretch: [Nearness]) -> Bool {
  marks = stretch.filter(it => it.is_mark)
  along = stretch.map(it => it.contact.first)
  marks.any(it => (it.place - marks[0].place).length() > F64(width))
    or (along.max() else 0) - (along.min() else 0) >= shortest_unmarked
}

// Where an end of one segment lies beside the other, where the two cut, and where they come within
// a lane's width. Segment `i` of a track is the one that ends at vertex `i`.
pub fn near(first: Track, i: Int, second: Track, j: Int) -> List<Nearness> {
  (a, b) = (first.vertices[i - 1], first.vertices[i])
  (c, d) = (second.vertices[j - 1], second.vertices[j])
  var found = List<Nearness>()
  for end in [a, b] {
    beside = along_passing(end, first, second, j) else continue
    contact = Contact { first: whole_mm(end.point.along), second: beside }
    found.push(Nearness { contact, place: end.point.place, is_mark: first.is_mark(end) })
  }

  for end in [c, d] {
    beside = along_passing(end, second, first, i) else continue
    contact = Contact { first: beside, second: whole_mm(end.point.along) }
    found.push(Nearness { contact, place: end.point.place, is_mark: second.is_mark(end) })
  }

  heading = (d.point.place - c.point.place).unit()
  (before, after) =
    (heading.cross(a.point.place - c.point.place), heading.cross(b.point.place - c.point.place))
  for aside in [0.0, -F64(width), F64(width)] {
    if min(before, after) > aside - hair or max(before, after) < aside + hair { continue }
    place = a.point.place + (b.point.place - a.point.place) * ((before - aside) / (before - after))
    on_first = along_beside(place, a.point, b.point) else continue
    on_second = along_beside(place, c.point, d.point) else continue
    found.push(Nearness { contact: Contact { first: on_first, second: on_second }, place })
  }

  found
}

// Where an end of each segment is near the other's, though neither is beside the other segment.
// That can happen as two segments draw apart. Their neighbors have the contact for that place.
pub fn loose_ends(first: Track, i: Int, second: Track, j: Int) -> List<Contact> {
  (a, b) = (first.vertices[i - 1].point, first.vertices[i].point)
  (c, d) = (second.vertices[j - 1].point, second.vertices[j].point)
  var found = List<Contact>()
  for own in [a, b] {
    for other in [c, d] {
      if (own.place - other.place).length() > F64(width) + hair { continue }
      if along_beside(own.place, c, d) is none and along_beside(other.place, a, b) is none {
        found.push(Contact { first: whole_mm(own.along), second: whole_mm(other.along) })
      }
    }
  }

  found
}

// How far along a track is as its segment `i` passes a vertex of `own`. A mark that's just outside
// a corner is beside neither of the corner's segments, but it still touches the curve there.
fn along_passing(vertex: Vertex, own: Track, track: Track, i: Int) -> Size? {
  (place, from, corner) = (vertex.point.place, track.vertices[i - 1].point, track.vertices[i].point)
  if along_beside(place, from, corner) is some(along) { return along }

  offset = place - corner.place
  if offset.length() > F64(width) + hair or not own.is_mark(vertex) { return none }
  to = (try track.vertices.get(i + 1)).point
  is_outside =
    offset.dot(corner.place - from.place) > 0.0 and offset.dot(to.place - corner.place) < 0.0
  if is_outside { whole_mm(corner.along) } else { none }
}

// How far along its track a segment is as it passes a place, or none if it doesn't pass that near.
// A pause only passes its own spot, since its ends are beside whatever else goes by it.
fn along_beside(place: Vector, from: Point, to: Point) -> Size? {
  span = to.place - from.place
  length = span.length()
  if length == 0.0 {
    return if place == from.place { whole_mm(from.along) } else { none }
  }

  (ahead, aside) = (span.dot(place - from.place) / length, span.cross(place - from.place) / length)
  if ahead < -hair or ahead > length + hair or aside.abs() > F64(width) + hair { return none }
  whole_mm(from.along + (to.along - from.along) * ahead / length)
}
