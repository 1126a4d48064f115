import ./plan { Pattern }
import ./tangles { tangle }

// A plain model, which looks at every two dancers on every tick.
fn least_distance(tracks: [Track], walks: [Walk]) -> F64? {
  var least: F64? = none
  for time in 0..=last_count(walks) * 100 {
    var places = List<Vector>()
    for file, walk in walks {
      for dancer in 0..walk.dancers {
        steps = time - (walk.entry + dancer * walk.spacing) * 100
        if steps < 0 or steps > (walk.footfalls.size - 1) * 100 { continue }
        place = tracks[file].place_at(walk.along(dancer, time))
        for other in places {
          least = min((place - other).length(), least else F64.infinity())
        }

        places.push(place)
      }
    }
  }

  least
}

// A tick of the longest stride is 2 cm, so the model's own looks may miss by that much.
test "the closest pass is as near as any two dancers ever come, to within 2 cm" (seed: u64) {
  piece = tangle(seed)
  pattern = Pattern.of(piece)
  walks = pattern.walks(piece)
  found = closest_pass(pattern.tracks, walks)
  least = least_distance(pattern.tracks, walks)
  expect (found is none) == (least is none)
  brush = found else return
  expect (brush.distance - (least else panic("nobody"))).abs() <= 2.0

  // The two who are named are that near at the moment that's given.
  [one, other] = [brush.one, brush.other].map(it => {
    pattern.tracks[it.file].place_at(walks[it.file].along(it.dancer, brush.time))
  }) else panic("not two")

  expect ((one - other).length() - brush.distance).abs() <= 2.0
}
