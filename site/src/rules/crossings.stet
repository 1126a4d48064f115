// Finds every place where two tracks meet, or where one meets itself.
import ./track { Track, Vertex }
import ./vector { Vector }

// A point that's on both tracks, given by how far along each it is.
pub data Contact { first: Size, second: Size }

// `first` and `second` are the files' places in the piece, and are equal where a file loops through
// itself. A plain crossing has one contact. Files that share a lane have many.
pub data Crossing { first: Size, second: Size, contacts: List<Contact> }
  where not contacts.is_empty()

pub fn Crossing.is_loop(self) -> Bool { @first == @second }

// Where a file stands still, each dancer has to be gone before the next comes, as in a tiny loop.
pub fn Crossing.is_pause(self) -> Bool {
  @is_loop() and @contacts.all(contact => contact.second - contact.first <= 1)
}

// The crossings come pair by pair, in the order in which the first file of the pair passes them.
pub fn among(tracks: [Track]) -> List<Crossing> {
  var crossings = List<Crossing>()
  for first in 0..tracks.size {
    for second in first..tracks.size {
      for run in runs(touches(tracks[first], tracks[second], is_loop: first == second)) {
        contacts = Set.of(run.flat_map(touch => touch.contacts))
        crossings.push(Crossing { first, second, contacts: contacts.into_list() })
      }
    }
  }

  crossings
}

// Where segment `i` of one track meets segment `j` of the other.
data Touch { i: Int, j: Int, contacts: List<Contact> }

fn touches(first: Track, second: Track, is_loop: Bool = false) -> List<Touch> {
  var found = List<Touch>()
  for i in 1..first.vertices.size {
    (a, b) = (first.vertices[i - 1], first.vertices[i])
    for j in (if is_loop { i + 1 } else { 1 })..second.vertices.size {
      (c, d) = (second.vertices[j - 1], second.vertices[j])
      if are_far_apart(a, b, c, d) { continue }
      contacts = contacts_of(a, b, c, d)
      if contacts.all(it => is_loop and is_one_visit(it)) { continue }
      found.push(Touch { i, j, contacts })
    }
  }

  found
}

// A track's segments touch end to end, and that's no crossing. The two ends of a pause are a
// millimeter apart, and do count, since the next dancer may walk into one who is standing.
fn is_one_visit(contact: Contact) -> Bool { contact.first == contact.second }

// Touches in neighboring segments are one crossing.
fn runs(touches: [Touch]) -> List<List<Touch>> {
  var found = List<List<Touch>>()
  for touch in touches {
    var joined = List<Touch>()
    while found.find_where(run => is_beside(touch, run)) is some(at) {
      if joined.is_empty() { joined = found.remove(at) } else { joined.append(found.remove(at)) }
    }

    joined.push(touch)
    found.push(joined)
  }

  found
}

fn is_beside(touch: Touch, run: [Touch]) -> Bool {
  run.any(other => (touch.i - other.i).abs() <= 1 and (touch.j - other.j).abs() <= 1)
}

fn are_far_apart(a: Vertex, b: Vertex, c: Vertex, d: Vertex) -> Bool {
  max(a.x, b.x) < min(c.x, d.x)
    or max(c.x, d.x) < min(a.x, b.x)
    or max(a.y, b.y) < min(c.y, d.y)
    or max(c.y, d.y) < min(a.y, b.y)
}

// Segments ab and cd may cut through each other, or an end of one may lie on the other.
fn contacts_of(a: Vertex, b: Vertex, c: Vertex, d: Vertex) -> List<Contact> {
  if are_on_opposite_sides(a, b, c, d) and are_on_opposite_sides(c, d, a, b) {
    return [Contact { first: along_at_cut(a, b, c, d), second: along_at_cut(c, d, a, b) }]
  }

  var contacts = List<Contact>()
  for end in [a, b] {
    if along_at(end, c, d) is some(second) { contacts.push(Contact { first: end.along, second }) }
  }

  for end in [c, d] {
    if along_at(end, a, b) is some(first) { contacts.push(Contact { first, second: end.along }) }
  }

  contacts
}

// This is positive on one side of the line, negative on the other, and zero on it.
fn side(point: Vertex, from: Vertex, to: Vertex) -> Int {
  (to.x - from.x) * (point.y - from.y) - (to.y - from.y) * (point.x - from.x)
}

fn are_on_opposite_sides(a: Vertex, b: Vertex, from: Vertex, to: Vertex) -> Bool {
  side(a, from, to).sign() * side(b, from, to).sign() < 0
}

// How far along its track the segment from a to b is cut by a line.
fn along_at_cut(a: Vertex, b: Vertex, from: Vertex, to: Vertex) -> Size {
  (before, after) = (side(a, from, to).abs(), side(b, from, to).abs())
  part_way(a, b, before, before + after)
}

// How far along its track the segment is at a point, or none if the point isn't on it.
fn along_at(point: Vertex, from: Vertex, to: Vertex) -> Size? {
  if side(point, from, to) != 0 or are_far_apart(point, point, from, to) { return none }
  part_way(from, to, blocks_between(from, point), max(blocks_between(from, to), 1))
}

fn blocks_between(a: Vertex, b: Vertex) -> Int { (a.x - b.x).abs() + (a.y - b.y).abs() }

fn part_way(from: Vertex, to: Vertex, part: Int, whole: Int) -> Size {
  from.along + ((to.along - from.along) * part + whole / 2) / whole
}

// Where the first file meets the second, in centimeters.
pub fn Crossing.place(self, tracks: [Track]) -> Vector {
  tracks[@first].place_at(@contacts[0].first)
}
