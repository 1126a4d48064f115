import ./helpers { ten_by_eight }

fn track_of(places: [(Int, Int)]) -> Track {
  Track.through(places.map(((x, y)) => ten_by_eight.nearest(x, y)), ten_by_eight)
}

test "marks in a line make a straight track" {
  track = track_of([(-400, 100), (-100, 100), (400, 100)])
  expect track.marks_along == [0, 3000, 8000]
  expect (track.place_at(2500) - Vector { x: -150.0, y: 100.0 }).length() < 0.01
}

test "a diagonal is as long as Pythagoras says" {
  expect track_of([(0, 0), (300, 400)]).marks_along == [0, 5000]
}

test "between marks on a circle, each span is within 1% of the arc's length" {
  along = track_of([(-200, 400), (0, 600), (200, 400), (0, 200)]).marks_along
  for span in 0..3 { expect (along[span + 1] - along[span] - 3142).abs() < 31 }
}

test "a track goes through its marks, and never leaves the stage" (
  first: Spot,
  second: Spot,
  rest: List<Spot>,
  stage: Stage,
) {
  spots = ([first, second] + rest).map(spot => stage.nearest(spot.x, spot.y))
  track = Track.through(spots, stage)
  for i, spot in spots {
    expect (track.place_at(track.marks_along[i]) - Vector.of(spot)).length() < 0.01
  }

  for vertex in track.vertices {
    expect vertex.x.abs() <= stage.width * 5 and 0 <= vertex.y <= stage.depth * 10
  }
}

test "a mirror image is exactly as long" (first: Spot, second: Spot, rest: List<Spot>) {
  stage = Stage { width: 3000, depth: 3000 }
  spots = [first, second] + rest
  mirrored = Track.through(spots.map(spot => spot.mirrored()), stage)
  expect mirrored.marks_along == Track.through(spots, stage).marks_along
}
