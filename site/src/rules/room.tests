import ./plan { Pattern }
import ./tangles { least_distance, tangle }

// The model's sums aren't rounded to micrometers, so a half may go either way.
fn rounds_to(exact: F64, whole: Int) -> Bool { (exact - F64(whole)).abs() <= 0.501 }

test "the closest pass is as near as any two dancers ever come, to the nearest centimeter" (
  seed: u64,
) {
  piece = tangle(seed)
  pattern = Pattern.of(piece)
  walks = pattern.walks(piece)
  found = closest_pass(pattern.trails(), walks)
  least = least_distance(pattern.tracks, walks)
  expect (found is none) == (least is none)
  brush = found else return
  expect rounds_to(least else panic("nobody"), brush.distance)

  // The two who are named are that near at the moment that's given.
  [one, other] = [brush.one, brush.other].map(it => {
    pattern.tracks[it.file].place_at(walks[it.file].along(it.dancer, brush.time))
  }) else panic("not two")

  expect rounds_to((one - other).length(), brush.distance)
}
