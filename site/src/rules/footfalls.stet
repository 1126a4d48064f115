// Lays out a file's steps. Footfall n is how far along the track a dancer is after n steps, in
// millimeters. Every dancer of the file has the same ones.
import ./beat
import ./dance_file { DanceFile, Mark }
import ./holds { Hold }
import ./piece { ticks_per_count }
import ./track { mm_per_cm }

part proofs/footfalls

pub spec fn never_goes_back(distances: [Size]) -> Bool {
  every later in 0..distances.size {
    every earlier in 0..later { distances[earlier] <= distances[later] }
  }
}

pub spec fn length_of(footfalls: [Size], step: Int) -> Int {
  if 0 <= step < footfalls.size - 1 { footfalls[step + 1] - footfalls[step] } else { 0 }
}

// How many steps the leader has taken by a count.
spec fn steps_by(file: DanceFile, count: Int) -> Int {
  beat.spec_steps_at(file.holds, count * ticks_per_count) / ticks_per_count - file.cue - file.delay
}

// Whether the leader comes to a pinned mark between the start of one step and that of a later one.
spec fn has_pin_between(file: DanceFile, earlier: Int, later: Int) -> Bool {
  any mark in file.marks {
    mark.pin is some(pin) and earlier < steps_by(file, pin) <= later
  }
}

// How many steps it is from the entry to the last of these marks that's pinned, if any is.
spec fn steps_to_last_pin(marks: [Mark], file: DanceFile) -> Int {
  last = marks.last() else return 0
  if last.pin is some(pin) {
    steps_by(file, pin)
  } else {
    steps_to_last_pin(marks[..marks.size - 1], file)
  }
}

spec fn are_even(footfalls: [Size], file: DanceFile) -> Bool {
  every later in 0..footfalls.size - 1 {
    every earlier in 0..later {
      has_pin_between(file, earlier, later)
        or (length_of(footfalls, later) - length_of(footfalls, earlier)).abs() <= 1
    }
  }
}

// A file's steps follow from these alone. Who takes them, and how late, is no part of it.
spec fn spec_lay_out(marks: [Mark], along: [Size], holds: [Hold], entry: Int, easy: Int) -> [Int] {
  pinned = to_last_pin(marks, along, holds, entry)
  exit = along.last() else 0
  rest = exit - (pinned.last() else 0)
  if rest > 0 and easy > 0 { evenly(pinned, exit, rest.ceil_div(easy)) } else { pinned }
}

spec fn to_last_pin(marks: [Mark], along: [Size], holds: [Hold], entry: Int) -> [Int] {
  last = marks.last() else return [0]
  so_far = to_last_pin(marks[..marks.size - 1], along, holds, entry)
  pin = last.pin else return so_far
  steps = beat.spec_steps_at(holds, pin * ticks_per_count) / ticks_per_count - entry
  evenly(so_far, along.get(marks.size - 1) else 0, steps - (so_far.size - 1))
}

spec fn evenly(so_far: [Int], to: Int, steps: Int) -> [Int] {
  if steps < 1 { return so_far }
  from = so_far.last() else 0
  so_far + range_list(1, steps + 1).map(step => from + (to - from) * step / steps)
}

// Takes even steps from each pin to the next, and easy ones from the last pin to the exit.
pub fn lay_out(file: DanceFile, marks_along: [Size]) -> List<Size> {
  require marks_along.size == file.marks.size and marks_along.is_sorted()
  claim result.size >= 1 and result[0] == 0 and never_goes_back(result)

  // The leader is on each pinned mark on its count, whatever the delay, and ends on the last mark.
  claim every i, mark in file.marks {
    if mark.pin is some(pin) { result.get(steps_by(file, pin)) == marks_along[i] }
  }

  claim result.last() == marks_along.last()

  // She doesn't get there early, and wait.
  claim every i in 1..file.marks.size {
    if file.marks[i].pin is some(pin) and marks_along[i - 1] < marks_along[i] {
      result[steps_by(file, pin) - 1] < marks_along[i]
    }
  }

  // Any two steps with no pin between them are within a millimeter of each other.
  claim are_even(result, file)

  // After the last pin, no step is longer than the easy stride, and one step fewer wouldn't do.
  spec pinned = steps_to_last_pin(file.marks, file)
  spec easy = file.easy_stride * mm_per_cm
  claim 0 <= pinned < result.size
  claim every step in pinned..result.size - 1 { length_of(result, step) <= easy }

  claim (result.size - 2 - pinned) * easy < marks_along[marks_along.size - 1] - result[pinned]

  claim result == spec_lay_out(file.marks, marks_along, file.holds, file.cue + file.delay, easy)

  // No hold covers a pin, so there's a step between any two, and between the entry and the first.
  prove every mark in file.marks {
    if mark.pin is some(pin) { steps_by(file, pin) > 0 }
  }

  prove every later, mark in file.marks {
    every earlier in 0..later {
      if mark.pin is some(pin) and file.marks[earlier].pin is some(before) {
        steps_by(file, before) < steps_by(file, pin)
      }
    }
  } by {
    beat.steps_between(
      file.holds,
      file.cue + file.delay,
      file.marks[earlier].pin else 0,
      mark.pin else 0,
    )
  }

  var footfalls: List<Size> = [0]
  for i, mark in file.marks {
    // The leader hasn't yet gone past the mark before this one, so she never has to walk back.
    invariant footfalls[footfalls.size - 1] <= marks_along[max(i - 1, 0)] or footfalls.size == 1
    invariant footfalls.size - 1 == steps_to_last_pin(file.marks[..i], file)
    invariant are_even(footfalls, file)
    invariant footfalls
      == to_last_pin(file.marks[..i], marks_along, file.holds, file.cue + file.delay)
    invariant footfalls.size == 1 or has_pin_between(file, footfalls.size - 2, footfalls.size - 1)

    pin = mark.pin else continue
    steps = beat.steps_at(file.holds, pin * ticks_per_count) / ticks_per_count - file.entry()
    step_evenly(edit footfalls, marks_along[i], steps - (footfalls.size - 1))
  }

  exit = marks_along[marks_along.size - 1]
  rest = exit - footfalls[footfalls.size - 1]
  if rest > 0 {
    step_evenly(edit footfalls, exit, rest.ceil_div(file.easy_stride * mm_per_cm))
    proof enough_steps_are_easy(rest, easy)
  }

  footfalls
}

fn step_evenly(edit footfalls: List<Size>, to: Size, steps: Int) {
  proved require steps >= 1 and footfalls.size >= 1 and footfalls[footfalls.size - 1] <= to
  proved require never_goes_back(footfalls)
  claim footfalls.size == old footfalls.size + steps and footfalls[footfalls.size - 1] == to
  claim every i, footfall in old footfalls { footfalls[i] == footfall }
  claim never_goes_back(footfalls)
  claim footfalls == evenly(old footfalls, to, steps)

  // Each step is its share of the way, rounded up or down.
  spec way = to - (old footfalls)[old footfalls.size - 1]
  claim if way > 0 { footfalls[footfalls.size - 2] < to }
  claim are_even_from(footfalls, old footfalls.size - 1)
  claim every step in old footfalls.size - 1..footfalls.size - 1 {
    way / steps <= length_of(footfalls, step) <= way.ceil_div(steps)
  }

  from = footfalls[footfalls.size - 1]
  for step in 1..=steps {
    invariant footfalls[footfalls.size - 1] == from + way * (step - 1) / steps
    invariant every done in 1..step {
      footfalls[old footfalls.size - 1 + done] == from + way * done / steps
    }

    invariant every done in old footfalls.size - 1..footfalls.size - 1 {
      way / steps <= length_of(footfalls, done) <= way.ceil_div(steps)
    }

    proof shares_are_even(way, steps, step)
    footfalls.push(from + (to - from) * step / steps)
  }
}

spec fn are_even_from(footfalls: [Size], start: Int) -> Bool {
  every later in start..footfalls.size - 1 {
    every earlier in start..later {
      (length_of(footfalls, later) - length_of(footfalls, earlier)).abs() <= 1
    }
  }
}
