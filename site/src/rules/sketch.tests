fn stroke_of(xs_and_ys: [(Int, Int)]) -> List<Vector> {
  xs_and_ys.map(((x, y)) => Vector { x: F64(x), y: F64(y) })
}

test "a stroke keeps its corners and loses its wobbles" {
  stroke = stroke_of([(0, 0), (100, 20), (200, -20), (300, 0), (310, 150), (300, 300)])
  expect marks_for(stroke) == stroke_of([(0, 0), (300, 0), (300, 300)])
}

test "a slip makes no marks, and a scribble makes no more than a file can have" {
  expect marks_for([]) is none and marks_for(stroke_of([(0, 0), (99, 0)])) is none
  scribble = stroke_of(List.filled_by(40, i => (i * 100, i % 2 * 500)))
  expect marks_for(scribble)?.size == 12
}
