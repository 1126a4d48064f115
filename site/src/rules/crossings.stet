// Finds every place where two tracks meet, or where one meets itself.
import ./lanes { Nearness }
import ./track { Pause, Track, Vertex }
import ./vector { Vector }

// A point that's on both tracks, given by how far along each it is.
pub data Contact { first: Size, second: Size }

// One of the two ways through a crossing.
pub type Way = first | second

pub fn Contact.along(self, way: Way) -> Size {
  if way == :first { @first } else { @second }
}

// A straight part of a crossing. Dancers who walk through it only have to be timed at the
// crossing's contacts, but one may hold anywhere along it.
pub data Link { from: Contact, to: Contact }

// Whether a point is so far along one of the link's ways, and the same share of the other way.
pub spec fn Link.has(self, at: Contact, way: Way, along: Int) -> Bool {
  opaque

  (from, to) = (@from.along(way), @to.along(way))
  from != to
    and min(from, to) <= along <= max(from, to)
    and at.first == mean(@from.first, (to - along).abs(), @to.first, (along - from).abs())
    and at.second == mean(@from.second, (to - along).abs(), @to.second, (along - from).abs())
}

// A weighted mean, to the nearest whole number.
spec fn mean(one: Int, weight: Int, other: Int, other_weight: Int) -> Int {
  total = weight + other_weight
  (one * weight + other * other_weight + total / 2) / max(total, 1)
}

pub fn Link.point_at(self, way: Way, along: Int) -> Contact? {
  claim every at: Contact { @has(at, way, along) == (result == some(at)) }

  (from, to) = (@from.along(way), @to.along(way))
  if from == to or along < min(from, to) or along > max(from, to) { return none }
  (part, whole) = ((along - from).abs(), (to - from).abs())
  Contact {
    first: (@from.first * (whole - part) + @to.first * part + whole / 2) / whole,
    second: (@from.second * (whole - part) + @to.second * part + whole / 2) / whole,
  }
}

// At a pause, each dancer has to be gone before the next comes, so it's timed as a tiny loop.
pub type Kind = plain | pause

// `first` and `second` are the files' places in the piece, and are equal where a file loops through
// itself. A cut has one contact. Files that share a lane have many.
pub data Crossing {
  first: Size,
  second: Size,
  contacts: List<Contact>,
  links: List<Link> = [],
  kind: Kind = :plain,
} where not contacts.is_empty()

pub fn Crossing.is_loop(self) -> Bool { @first == @second }
pub fn Crossing.is_pause(self) -> Bool { @kind == :pause }

// The crossings come pair by pair, in the order in which the first file of the pair passes them.
pub fn among(tracks: [Track]) -> List<Crossing> {
  claim every crossing in result { crossing.first <= crossing.second < tracks.size }

  var crossings = List<Crossing>()
  for first in 0..tracks.size {
    crossings.append(within(tracks[first], first))
    for second in first + 1..tracks.size {
      for met in meetings(tracks[first], tracks[second]) {
        crossings.push(Crossing { first, second, contacts: met.contacts, links: met.links })
      }
    }
  }

  crossings
}

// A file's own loops, and its pauses, where the next dancer may walk into one who is standing.
fn within(track: Track, file: Size) -> List<Crossing> {
  pauses = track.pauses()
  loops = meetings(track, track, is_loop: true)
    .filter(met => not met.contacts.all(it => is_one_visit(it, pauses)))
    .map(met => Crossing { first: file, second: file, contacts: met.contacts, links: met.links })

  stands = pauses.map(pause => {
    contacts = [pause.from, pause.to].map(second => Contact { first: pause.from, second })
    Crossing { first: file, second: file, contacts, kind: :pause }
  })

  (loops + stands).sorted_by(crossing => crossing.contacts.map(it => it.first).max() else 0)
}

data Meeting { contacts: List<Contact>, links: List<Link> }

// Each place where two tracks meet.
fn meetings(first: Track, second: Track, is_loop: Bool = false) -> List<Meeting> {
  runs(touches(first, second, is_loop)).flat_map(stretch => meetings_in(stretch, first, second))
}

// Where segment `i` of one track meets segment `j` of the other, and where it's `near` it.
data Touch { i: Int, j: Int, contacts: List<Contact>, near: List<Nearness> }

// Each crossing in a stretch where two tracks are near. A lane has all of its length.
fn meetings_in(stretch: [Touch], first: Track, second: Track) -> List<Meeting> {
  near = stretch.flat_map(touch => touch.near)
  if lanes.is_lane(near) {
    links = stretch.filter_map(touch => {
      ends = lanes.loose_ends(first, touch.i, second, touch.j)
      link_through(touch.near.map(it => it.contact) + ends)
    })

    return [Meeting { contacts: distinct(near.map(it => it.contact)), links }]
  }

  cuts_in(stretch, near).map(cut => {
    contacts = distinct(cut)
    links = stretch.filter_map(touch => link_through(touch.contacts.filter(it => contacts.has(it))))
    Meeting { links: links + contacts.flat_map(it => links_round(it)), contacts }
  })
}

fn distinct(contacts: [Contact]) -> List<Contact> { Set.of(contacts).into_list() }

// The contacts of two segments are in a line. One by itself has no length to hold in.
fn link_through(contacts: [Contact]) -> Link? {
  from = try contacts.min_by(it => (it.first, it.second))
  to = try contacts.max_by(it => (it.first, it.second))
  if from == to { none } else { Link { from, to } }
}

// A dancer who holds within a lane's width of a cut is on it, as a mark there would be.
fn links_round(at: Contact) -> List<Link> {
  [
    Link {
      from: Contact { ..at, first: max(at.first - lanes.width, 0) },
      to: Contact { ..at, first: at.first + lanes.width },
    },
    Link {
      from: Contact { ..at, second: max(at.second - lanes.width, 0) },
      to: Contact { ..at, second: at.second + lanes.width },
    },
  ]
}

// Any other crossing is just where the curves meet, which they may do twice, or not at all.
fn cuts_in(stretch: [Touch], near: [Nearness]) -> List<List<Contact>> {
  met = runs(stretch.filter(touch => not touch.contacts.is_empty()))
    .map(run => run.flat_map(touch => touch.contacts))

  // A mark touches the other curve, and is timed too unless the curves meet right there. A pause
  // has more than one mark, and so is always timed.
  marks = near.filter(it => it.is_mark).map(it => it.contact)
  mark = marks.first() else return met
  cuts = met.flat_map(it => it)
  if marks.all(it => it == mark) and cuts.any(it => is_at(it, mark)) { met } else { [cuts + marks] }
}

// A curve that cuts another squarely enough does so within this many millimeters of a mark that's
// beside it.
const same_place = 2 * lanes.width

fn is_at(one: Contact, other: Contact) -> Bool {
  (one.first - other.first).abs() <= same_place and (one.second - other.second).abs() <= same_place
}

fn touches(first: Track, second: Track, is_loop: Bool) -> List<Touch> {
  pauses = first.pauses()
  boxes = List.filled_by(
    second.vertices.size - 1,
    j => Bounds.of(second.vertices[j], second.vertices[j + 1]),
  )
  var found = List<Touch>()
  for i in 1..first.vertices.size {
    (a, b) = (first.vertices[i - 1], first.vertices[i])
    reach = Bounds.of(a, b, room: lanes.width + 1)
    for j in (if is_loop { i + 1 } else { 1 })..second.vertices.size {
      if reach.misses(boxes[j - 1]) { continue }
      (c, d) = (second.vertices[j - 1], second.vertices[j])
      (contacts, near) = (contacts_of(a, b, c, d), lanes.near(first, i, second, j))
      both = contacts + near.map(it => it.contact)
      if both.all(it => is_loop and is_one_visit(it, pauses)) { continue }
      found.push(Touch { i, j, contacts, near })
    }
  }

  found
}

// A track's segments touch end to end, and across a pause, and that's no loop.
fn is_one_visit(contact: Contact, pauses: [Pause]) -> Bool {
  contact.first == contact.second
    or pauses.any(pause => pause.from <= contact.first and contact.second <= pause.to)
}

// Touches in neighboring segments are one crossing.
fn runs(touches: [Touch]) -> List<List<Touch>> {
  var found = List<List<Touch>>()
  for touch in touches {
    var joined = List<Touch>()
    while found.find_where(run => is_beside(touch, run)) is some(at) {
      if joined.is_empty() { joined = found.remove(at) } else { joined.append(found.remove(at)) }
    }

    joined.push(touch)
    found.push(joined)
  }

  found
}

fn is_beside(touch: Touch, run: [Touch]) -> Bool {
  run.any(other => (touch.i - other.i).abs() <= 1 and (touch.j - other.j).abs() <= 1)
}

// The box round a segment, with some millimeters of `room` on each side.
data Bounds { left: Int, right: Int, front: Int, back: Int }

fn Bounds.of(a: Vertex, b: Vertex, room: Int = 0) -> Bounds {
  Bounds {
    left: min(a.x, b.x) - room,
    right: max(a.x, b.x) + room,
    front: min(a.y, b.y) - room,
    back: max(a.y, b.y) + room,
  }
}

fn Bounds.misses(self, other: Bounds) -> Bool {
  @right < other.left or other.right < @left or @back < other.front or other.back < @front
}

// Segments ab and cd may cut through each other, or an end of one may lie on the other.
fn contacts_of(a: Vertex, b: Vertex, c: Vertex, d: Vertex) -> List<Contact> {
  if are_on_opposite_sides(a, b, c, d) and are_on_opposite_sides(c, d, a, b) {
    return [Contact { first: along_at_cut(a, b, c, d), second: along_at_cut(c, d, a, b) }]
  }

  var contacts = List<Contact>()
  for end in [a, b] {
    if along_at(end, c, d) is some(second) { contacts.push(Contact { first: end.along, second }) }
  }

  for end in [c, d] {
    if along_at(end, a, b) is some(first) { contacts.push(Contact { first, second: end.along }) }
  }

  contacts
}

// This is positive on one side of the line, negative on the other, and zero on it.
fn side(point: Vertex, from: Vertex, to: Vertex) -> Int {
  (to.x - from.x) * (point.y - from.y) - (to.y - from.y) * (point.x - from.x)
}

fn are_on_opposite_sides(a: Vertex, b: Vertex, from: Vertex, to: Vertex) -> Bool {
  side(a, from, to).sign() * side(b, from, to).sign() < 0
}

// How far along its track the segment from a to b is cut by a line.
fn along_at_cut(a: Vertex, b: Vertex, from: Vertex, to: Vertex) -> Size {
  (before, after) = (side(a, from, to).abs(), side(b, from, to).abs())
  part_way(a, b, before, before + after)
}

// How far along its track the segment is at a point, or none if the point isn't on it.
fn along_at(point: Vertex, from: Vertex, to: Vertex) -> Size? {
  if side(point, from, to) != 0 or Bounds.of(point, point).misses(Bounds.of(from, to)) {
    return none
  }

  part_way(from, to, blocks_between(from, point), max(blocks_between(from, to), 1))
}

fn blocks_between(a: Vertex, b: Vertex) -> Int { (a.x - b.x).abs() + (a.y - b.y).abs() }

fn part_way(from: Vertex, to: Vertex, part: Int, whole: Int) -> Size {
  from.along + ((to.along - from.along) * part + whole / 2) / whole
}

// Where the first file meets the second, in centimeters.
pub fn Crossing.place(self, tracks: [Track]) -> Vector {
  tracks[@first].place_at(@contacts[0].first)
}
