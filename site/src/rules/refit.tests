import ./helpers { mark, piece_of, trio }

fn mirrored_pair() -> Piece {
  rose = trio(:rose, [mark(-500, 800), mark(125, 400, pin: 9), mark(400, 0)])
  piece_of([rose, rose.mirrored(:gold)])
}

test "a pattern is scaled each way by itself, or only trimmed" {
  small = Stage { width: 600, depth: 600 }
  expect refit(mirrored_pair(), small, :scale).files[0].marks
    == [mark(-300, 600), mark(75, 300, pin: 9), mark(240, 0)]
  expect refit(mirrored_pair(), small, :trim).files[0].marks
    == [mark(-300, 600), mark(125, 400, pin: 9), mark(300, 0)]
}

test "mirror images are still that on any stage" (stage: Stage, fit: Fit) {
  files = refit(mirrored_pair(), stage, fit).files
  expect files[1] == files[0].mirrored(:gold)
}
