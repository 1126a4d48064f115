// The sums behind even steps.
part of footfalls

proof fn enough_steps_are_easy(way: Int, stride: Int) {
  require way > 0 and stride > 0
  claim way.ceil_div(way.ceil_div(stride)) <= stride
}

proof fn shares_are_even(way: Int, steps: Int, step: Int) {
  require way >= 0 and 1 <= step <= steps
  claim way / steps <= way * step / steps - way * (step - 1) / steps <= way.ceil_div(steps)
}
