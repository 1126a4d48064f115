import ./helpers { track_of }
import ./track { whole_mm }

fn contacts(first: [(Int, Int)], second: [(Int, Int)]) -> List<List<(Int, Int)>> {
  among([track_of(first), track_of(second)])
    .map(crossing => { crossing.contacts.map(it => (Int(it.first), Int(it.second))) })
}

test "two straight tracks cross once, between their vertices or on one" {
  expect contacts([(-400, 310), (400, 310)], [(130, 0), (130, 800)]) == [[(5300, 3100)]]
  expect contacts([(-400, 400), (400, 400)], [(0, 800), (0, 0)]) == [[(4000, 4000)]]
}

test "a shallow cut is still one point, even at a mark" {
  expect contacts([(-400, 400), (400, 400)], [(400, 410), (-400, 390)]) == [[(4000, 4001)]]
  expect contacts([(-400, 400), (400, 400)], [(400, 410), (0, 400), (-400, 390)])
    == [[(4000, 4001)]]
}

test "tracks that only touch have a crossing, and those a centimeter apart don't" {
  expect contacts([(-400, 400), (400, 400)], [(50, 800), (50, 400)]) == [[(4500, 4000)]]
  expect contacts([(-400, 400), (400, 400)], [(50, 800), (50, 401)]).is_empty()
}

// The second track cuts the first 26 cm before its own exit, which is 4 mm from the first.
test "a mark beside a curve touches it, even if the two have just cut" {
  expect contacts([(-500, 400), (500, 410)], [(-400, 390), (360, 409)])
    == [[(8336, 7338), (8600, 7602)]]
}

// The top of the arch is a corner between two segments, and the other track ends 3 mm above it.
test "a mark that's just outside a corner of a curve touches it" {
  arch = [(-400, 140), (-200, 400), (200, 400), (400, 140)]
  top = track_of(arch).vertices.first_where(it => it.x == 0)?.along else panic("no top")
  expect contacts(arch, [(0, 800), (0, 452)]) == [[(top, 3480)]]
  expect contacts([(0, 452), (0, 800)], arch) == [[(0, top)]]
  expect contacts(arch, [(0, 800), (0, 453)]).is_empty()
}

test "a shared lane is one crossing, which has both of its ends" {
  [lane] = contacts([(-400, 400), (100, 400)], [(400, 400), (-100, 400)]) else panic("not one")
  expect lane.has((3000, 5000)) and lane.has((5000, 3000))
}

test "a lane stays one crossing when one track's segments are much the longer" {
  expect contacts([(-500, 400), (500, 400)], [(100, 400), (-100, 400)]).size == 1
}

test "an arch crosses a straight track twice" {
  expect contacts([(-400, 100), (0, 700), (400, 100)], [(-500, 300), (500, 300)]).size == 2
}

test "a track that loops crosses itself, and one that only bends doesn't" {
  looped = track_of([(-400, 100), (100, 500), (0, 700), (-100, 500), (400, 100)])
  expect among([looped]).map(it => (it.is_loop(), it.place([looped]).x.abs() < 0.2))
    == [(true, true)]
  expect among([track_of([(-400, 100), (0, 700), (400, 100)])]).is_empty()
}

test "two marks a centimeter apart aren't taken for a pause or a loop" {
  expect among([track_of([(-400, 400), (0, 400), (1, 400), (400, 400)])]).is_empty()
}

test "a pause on a crossing has a contact for its start and one for its end" {
  paused = track_of([(-400, 400), (0, 400), (0, 400), (400, 400)])
  found = among([paused, track_of([(0, 800), (0, 0)])]).filter(it => not it.is_loop())
  expect found.map(crossing => crossing.contacts.map(it => Int(it.first))) == [[4000, 4001]]
}

fn wandering(from: (Int, Int), by_way_of: [(u16, u16)], to: (Int, Int)) -> Track {
  stops = by_way_of[..min(by_way_of.size, 5)].map(((x, y)) => (Int(x) % 1001 - 500, Int(y) % 801))
  track_of([from] + stops + [to])
}

fn has_corner(track: Track, along: Int) -> Bool {
  track.vertices.any(vertex => whole_mm(vertex.point.along) == along)
}

fn unrounded_place(track: Track, along: Int) -> Vector {
  i = track.vertices.find_where(it => it.point.along > F64(along)) else track.vertices.size - 1
  (from, to) = (track.vertices[i - 1].point, track.vertices[i].point)
  from.place + (to.place - from.place) * ((F64(along) - from.along) / (to.along - from.along))
}

// Whether two places on the curves are 5 mm apart, give or take the rounding of how far along they
// are.
fn is_at_lanes_edge(first: Track, first_along: Int, second: Track, second_along: Int) -> Bool {
  apart = unrounded_place(first, first_along) - unrounded_place(second, second_along)
  (apart.length() - 5.0).abs() <= 1.0
}

test "a track from wing to wing always meets one from back to front" (
  across: List<(u16, u16)>,
  down: List<(u16, u16)>,
) {
  tracks = [wandering((-500, 400), across, (500, 300)), wandering((0, 800), down, (100, 0))]
  found = among(tracks)
  expect found.any(crossing => not crossing.is_loop())

  // Each contact is the same place on both tracks, to within the rounding of millimeters. Only a
  // corner of one track, or the place where it enters a lane, may be beside the other instead, by
  // up to a lane's width.
  for crossing in found {
    for contact in crossing.contacts {
      (first, second) = (tracks[crossing.first], tracks[crossing.second])
      apart = (first.place_at(contact.first) - second.place_at(contact.second)).length()
      is_corner = has_corner(first, contact.first) or has_corner(second, contact.second)
      is_beside = is_corner or is_at_lanes_edge(first, contact.first, second, contact.second)
      expect apart < 0.3 + if is_beside { 0.5 } else { 0.0 }
    }
  }
}

fn mirrored(vertex: Vertex) -> Vertex {
  var image = vertex
  (image.x, image.point.place.x) = (-vertex.x, -vertex.point.place.x)
  image
}

// A track from one side to the other crosses its mirror image wherever it crosses the center line.
test "each pass over the center line is a crossing with the mirror image" (
  stops: List<(u16, u16)>,
) {
  track = wandering((-500, 400), stops, (500, 300))
  mirror = Track { ..track, vertices: track.vertices.map(mirrored) }
  found = among([track, mirror]).filter(it => not it.is_loop()).flat_map(it => it.contacts)
  for i in 1..track.vertices.size {
    (from, to) = (track.vertices[i - 1], track.vertices[i])
    if from.x * to.x < 0 {
      // A cut is measured between the corners, and a lane between the points that they stand for.
      start = min(from.along, whole_mm(from.point.along))
      end = max(to.along, whole_mm(to.point.along))
      expect found.any(it => [it.first, it.second].all(along => start <= along <= end))
    }
  }
}
