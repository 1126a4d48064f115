import ./plan { Pattern }
import ./tangles { least_distance, tangle }

// A tick of the longest stride is 2 cm, so the model's own looks may miss by that much.
test "the closest pass is as near as any two dancers ever come, to within 2 cm" (seed: u64) {
  piece = tangle(seed)
  pattern = Pattern.of(piece)
  walks = pattern.walks(piece)
  found = closest_pass(pattern.tracks, walks)
  least = least_distance(pattern.tracks, walks)
  expect (found is none) == (least is none)
  brush = found else return
  expect (brush.distance - (least else panic("nobody"))).abs() <= 2.0

  // The two who are named are that near at the moment that's given.
  [one, other] = [brush.one, brush.other].map(it => {
    pattern.tracks[it.file].place_at(walks[it.file].along(it.dancer, brush.time))
  }) else panic("not two")

  expect ((one - other).length() - brush.distance).abs() <= 2.0
}
