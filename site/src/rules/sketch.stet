// Turns a stroke that's drawn by hand into a few marks.
import ./dance_file { most_marks }
import ./vector { Vector }

// Wobbles smaller than this many centimeters are the hand's, and not the dance's.
const wobble = 45.0

// A stroke shorter than this many centimeters is a slip.
const shortest = 100.0

// Starts from the stroke's ends, and keeps adding the place that's furthest from the marks'
// outline.
pub fn marks_for(stroke: [Vector]) -> List<Vector>? {
  if length(stroke) < shortest { return none }

  var kept: List<Int> = [0, stroke.size - 1]
  while kept.size < most_marks {
    (index, distance) = furthest(stroke, kept)
    if distance < wobble { break }
    kept.push(index)
    kept.sort()
  }

  kept.map(index => stroke[index])
}

fn length(stroke: [Vector]) -> F64 {
  var total = 0.0
  for i in 1..stroke.size { total += (stroke[i] - stroke[i - 1]).length() }
  total
}

fn furthest(stroke: [Vector], kept: [Int]) -> (Int, F64) {
  var found = (0, 0.0)
  for span in 1..kept.size {
    (from, to) = (kept[span - 1], kept[span])
    for i in from + 1..to {
      distance = stroke[i].distance_to_segment(stroke[from], stroke[to])
      if distance > found.1 { found = (i, distance) }
    }
  }

  found
}
