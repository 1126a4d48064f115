import ./rules/dance_file { Stride }
import ./rules/offers
import ./rules/plan
import ./rules/tangles { tangle }

fn has_offer(piece: Piece, pattern: Pattern) -> Bool {
  offers.best(offers.try_delays(piece, pattern, 0)) is not none
}

test "the advice names the easy stride if that's all that's wrong, and never if it's short enough" (
  seed: u64,
  limit: Stride,
) {
  var piece = tangle(seed, most_files: 2)
  pattern = Pattern.of(piece)
  is_clear = plan.timing_problems(pattern.crossings, pattern.walks(piece), piece.limits).is_empty()
  piece.limits.stride = limit
  if has_offer(piece, pattern) { return }

  problems = plan.timing_problems(pattern.crossings, pattern.walks(piece), piece.limits)
  is_named = advice(piece, pattern, problems, 0).contains("easy stride")
  if piece.files[0].easy_stride <= limit {
    expect not is_named
    return
  }

  piece.files[0].easy_stride = limit
  if is_clear and has_offer(piece, pattern) { expect is_named }
}
