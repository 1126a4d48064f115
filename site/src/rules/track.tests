import ./helpers { track_of }
import ./plan { Pattern }
import ./tangles { tangle }

test "marks in a line make a straight track" {
  track = track_of([(-400, 100), (-100, 100), (400, 100)])
  expect track.marks_along == [0, 3000, 8000]
  expect (track.place_at(2500) - Vector { x: -150.0, y: 100.0 }).length() < 0.01
}

test "a diagonal is as long as Pythagoras says" {
  expect track_of([(0, 0), (300, 400)]).marks_along == [0, 5000]
}

test "between marks on a circle, each span is within 1% of the arc's length" {
  along = track_of([(-200, 400), (0, 600), (200, 400), (0, 200)]).marks_along
  for span in 0..3 { expect (along[span + 1] - along[span] - 3142).abs() < 31 }
}

test "a track goes through its marks, and never leaves the stage" (
  first: Spot,
  second: Spot,
  rest: List<Spot>,
  stage: Stage,
) {
  spots = ([first, second] + rest).map(spot => stage.nearest(spot.x, spot.y))
  track = Track.through(spots, stage)
  for i, spot in spots {
    expect (track.place_at(track.marks_along[i]) - Vector.of(spot)).length() < 0.01
  }

  for vertex in track.vertices {
    expect vertex.x.abs() <= stage.width * 5 and 0 <= vertex.y <= stage.depth * 10
  }
}

test "a mirror image is exactly as long" (first: Spot, second: Spot, rest: List<Spot>) {
  stage = Stage { width: 3000, depth: 3000 }
  spots = [first, second] + rest
  mirrored = Track.through(spots.map(spot => spot.mirrored()), stage)
  expect mirrored.marks_along == Track.through(spots, stage).marks_along
}

// The claims about a card's counts rely on this.
test "a track starts from 0, and each corner and each mark is further than the last" (seed: u64) {
  for track in Pattern.of(tangle(seed)).tracks {
    for along in [track.marks_along, track.vertices.map(it => it.along)] {
      expect along[0] == 0 and (along.size - 1).all_below(i => along[i] < along[i + 1])
    }
  }
}

// A stride is judged by how far along the track it goes, so that has to be how far it really is.
test "between any two marks, a track measures what a tape along the curve would" (seed: u64) {
  for track in Pattern.of(tangle(seed)).tracks {
    var tape = 0.0, start = 0
    for i in 1..track.vertices.size {
      (from, to) = (track.vertices[i - 1], track.vertices[i])
      tape += F64(to.x - from.x).hypot(F64(to.y - from.y))
      if not track.is_mark(to) { continue }
      expect (F64(to.along - start) - tape).abs() <= 3.0
      (tape, start) = (0.0, to.along)
    }
  }
}
