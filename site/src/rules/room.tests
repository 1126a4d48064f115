import ./dance_file { DanceFile }
import ./helpers { gold_down, holding, mark, piece_of, rose_across, soloist, trio }
import ./plan { Pattern }
import ./tangles { any_tangle, least_distance }

test "the closest pass is as near as any two dancers ever come, to the nearest centimeter" (
  seed: u64,
) {
  piece = any_tangle(seed, each(false, true), each(false, true))
  pattern = Pattern.of(piece)
  walks = pattern.walks(piece)
  found = closest_pass(pattern.trails(), walks)
  least = least_distance(pattern.tracks, walks)
  expect (found is none) == (least is none)
  pass = found else return

  // The model's sums aren't rounded to micrometers, so a half may go either way.
  expect ((least else panic("nobody")) - F64(pass.distance)).abs() <= 0.501

  // The two who are named are drawn that near at the moment that's given. Drawing rounds a few mm.
  [one, other] = [pass.one, pass.other].map(it => {
    pattern.tracks[it.file].place_at(walks[it.file].along(it.dancer, pass.time))
  }) else panic("not two")

  expect ((one - other).length() - F64(pass.distance)).abs() < 1.0
}

// Each takes 20 steps of 29.5 cm, a count behind the one before.
test "a pass is as near, and is first seen at the same moment, whichever way a file runs" {
  (across, up) = each((590, 0), (472, 354), (-354, 472), (0, 590))
  marks = [mark(-across / 2, 100), mark(across / 2, 100 + up, pin: 21)]
  piece = piece_of([DanceFile { ..trio(:rose, marks), spacing: 1 }])
  pattern = Pattern.of(piece)
  pass = closest_pass(pattern.trails(), pattern.walks(piece)) else panic("nobody")
  expect (pass.one.dancer, pass.other.dancer, pass.time, pass.distance) == (0, 1, 200, 30)
}

// When Gold exits, Rose has taken 3 of her 17 steps. That's 145.59 cm, which leaves them 61.42 cm
// apart. Her walk says 145.5, which would be 61.51.
test "a pass isn't widened by rounding a walk down" {
  piece = piece_of([
    DanceFile { ..soloist(:rose, [mark(-330, 580), mark(330, 85)]), delay: 6 },
    soloist(:gold, [mark(165, 205), mark(-165, 455)]),
  ])
  pattern = Pattern.of(piece)
  expect closest_pass(pattern.trails(), pattern.walks(piece))?.distance == 61
}

// Rose 2 stands in the middle from 13 to 21, and Gold 2 goes by her on 15.
test "a dancer who's standing in a hold needs her room" {
  piece = piece_of([holding(rose_across(), 13, 8), gold_down(across: 25)])
  pattern = Pattern.of(piece)
  pass = closest_pass(pattern.trails(), pattern.walks(piece)) else panic("nobody")
  expect (pass.one.dancer, pass.other.dancer, pass.time / 10, pass.distance) == (1, 1, 150, 25)
}
