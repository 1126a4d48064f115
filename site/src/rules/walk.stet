// Where each dancer of a file is at each moment. They all take the leader's steps, in canon.
// Distances are in millimeters along the track, and times are in ticks. A `time` is a moment of the
// music, but a time `since_entry` counts steps, and so leaves out the holds.
import ./beat
import ./dance_file { DanceFile, Dancers, Mark, Spacing }
import ./holds { Hold }
import ./lateness { Late, late_by }
import ./piece { ticks_per_count }
import ./track { mm_per_cm }

// `footfalls[n]` is how far along the leader is, n steps after the `entry`.
pub type Walk {
  pub readonly entry: Size,
  pub readonly dancers: Dancers,
  pub readonly spacing: Spacing,
  pub readonly late: List<Late>,
  pub readonly footfalls: List<Size>,
  pub readonly holds: List<Hold>,
}
  claim @footfalls.size >= 1 and @footfalls[0] == 0
  claim never_goes_back(@footfalls)
  claim holds.come_in_order(@holds, @entry)
  claim late_by(@late, 0) == 0 and lateness.keep_order(@late, @dancers, @spacing)

spec fn never_goes_back(distances: [Size]) -> Bool {
  every later in 0..distances.size {
    every earlier in 0..later { distances[earlier] <= distances[later] }
  }
}

spec fn length_of(footfalls: [Size], step: Int) -> Int {
  if 0 <= step < footfalls.size - 1 { footfalls[step + 1] - footfalls[step] } else { 0 }
}

// How many steps the leader has taken by a count.
pub spec fn steps_by(file: DanceFile, count: Int) -> Int {
  beat.stepped(file.holds, count * ticks_per_count) / ticks_per_count - file.cue - file.delay
}

// Whether the leader comes to a pinned mark between the start of one step and that of a later one.
spec fn has_pin_between(file: DanceFile, earlier: Int, later: Int) -> Bool {
  any mark in file.marks {
    mark.pin is some(pin) and earlier < steps_by(file, pin) <= later
  }
}

// How many steps it is from the entry to the last of these marks that's pinned, if any is.
spec fn steps_to_last_pin(marks: [Mark], file: DanceFile) -> Int {
  last = marks.last() else return 0
  if last.pin is some(pin) {
    steps_by(file, pin)
  } else {
    steps_to_last_pin(marks[..marks.size - 1], file)
  }
}

spec fn are_even(footfalls: [Size], file: DanceFile) -> Bool {
  every later in 0..footfalls.size - 1 {
    every earlier in 0..later {
      has_pin_between(file, earlier, later)
        or (length_of(footfalls, later) - length_of(footfalls, earlier)).abs() <= 1
    }
  }
}

// A file's steps follow from these alone. Who takes them, and how late, is no part of it.
spec fn footfalls_for(marks: [Mark], along: [Size], holds: [Hold], entry: Int, easy: Int) -> [Int] {
  pinned = to_last_pin(marks, along, holds, entry)
  exit = along.last() else 0
  rest = exit - (pinned.last() else 0)
  if rest > 0 and easy > 0 { evenly(pinned, exit, rest.ceil_div(easy)) } else { pinned }
}

spec fn to_last_pin(marks: [Mark], along: [Size], holds: [Hold], entry: Int) -> [Int] {
  last = marks.last() else return [0]
  so_far = to_last_pin(marks[..marks.size - 1], along, holds, entry)
  pin = last.pin else return so_far
  steps = beat.stepped(holds, pin * ticks_per_count) / ticks_per_count - entry
  evenly(so_far, along.get(marks.size - 1) else 0, steps - (so_far.size - 1))
}

spec fn evenly(so_far: [Int], to: Int, steps: Int) -> [Int] {
  if steps < 1 { return so_far }
  from = so_far.last() else 0
  so_far + range_list(1, steps + 1).map(step => from + (to - from) * step / steps)
}

// Takes even steps from each pin to the next, and easy ones from the last pin to the exit.
pub fn Walk.new(file: DanceFile, marks_along: [Size]) -> Walk {
  require marks_along.size == file.marks.size and marks_along.is_sorted()
  claim result.entry == file.cue + file.delay
  claim result.dancers == file.dancers and result.spacing == file.spacing
  claim result.holds == file.holds and result.late == file.late

  // The leader is on each pinned mark on its count, whatever the delay, and ends on the last mark.
  claim every i, mark in file.marks {
    if mark.pin is some(pin) { result.footfalls.get(steps_by(file, pin)) == marks_along[i] }
  }

  claim every i, mark in file.marks {
    if mark.pin is some(pin) { result.how_far(0, pin * ticks_per_count) == marks_along[i] }
  }

  claim result.footfalls.last() == marks_along.last()

  // She doesn't get there early, and wait.
  claim every i in 1..file.marks.size {
    if file.marks[i].pin is some(pin) and marks_along[i - 1] < marks_along[i] {
      result.footfalls[steps_by(file, pin) - 1] < marks_along[i]
    }
  }

  // Any two steps with no pin between them are within a millimeter of each other.
  claim are_even(result.footfalls, file)

  // After the last pin, no step is longer than the easy stride, and one step fewer wouldn't do.
  spec pinned = steps_to_last_pin(file.marks, file)
  spec easy = file.easy_stride * mm_per_cm
  claim 0 <= pinned < result.footfalls.size
  claim every step in pinned..result.footfalls.size - 1 {
    length_of(result.footfalls, step) <= easy
  }

  claim (result.footfalls.size - 2 - pinned) * easy
    < marks_along[marks_along.size - 1] - result.footfalls[pinned]

  claim result.footfalls
    == footfalls_for(file.marks, marks_along, file.holds, file.cue + file.delay, easy)

  // No hold covers a pin, so there's a step between any two, and between the entry and the first.
  prove every mark in file.marks {
    if mark.pin is some(pin) { steps_by(file, pin) > 0 }
  }

  prove every later, mark in file.marks {
    every earlier in 0..later {
      if mark.pin is some(pin) and file.marks[earlier].pin is some(before) {
        steps_by(file, before) < steps_by(file, pin)
      }
    }
  } by {
    beat.steps_between(
      file.holds,
      file.cue + file.delay,
      file.marks[earlier].pin else 0,
      mark.pin else 0,
    )
  }

  var footfalls: List<Size> = [0]
  for i, mark in file.marks {
    // The leader hasn't yet gone past the mark before this one, so she never has to walk back.
    invariant footfalls[footfalls.size - 1] <= marks_along[max(i - 1, 0)] or footfalls.size == 1
    invariant footfalls.size - 1 == steps_to_last_pin(file.marks[..i], file)
    invariant are_even(footfalls, file)
    invariant footfalls
      == to_last_pin(file.marks[..i], marks_along, file.holds, file.cue + file.delay)
    invariant footfalls.size == 1 or has_pin_between(file, footfalls.size - 2, footfalls.size - 1)

    pin = mark.pin else continue
    steps = beat.steps_at(file.holds, pin * ticks_per_count) / ticks_per_count - file.entry()
    step_evenly(edit footfalls, marks_along[i], steps - (footfalls.size - 1))
  }

  exit = marks_along[marks_along.size - 1]
  rest = exit - footfalls[footfalls.size - 1]
  if rest > 0 {
    step_evenly(edit footfalls, exit, rest.ceil_div(file.easy_stride * mm_per_cm))
    proof enough_steps_are_easy(rest, easy)
  }

  Walk {
    entry: file.entry(),
    dancers: file.dancers,
    spacing: file.spacing,
    late: file.late,
    footfalls,
    holds: file.holds,
  }
}

fn step_evenly(edit footfalls: List<Size>, to: Size, steps: Int) {
  proved require steps >= 1 and footfalls.size >= 1 and footfalls[footfalls.size - 1] <= to
  proved require never_goes_back(footfalls)
  claim footfalls.size == old footfalls.size + steps and footfalls[footfalls.size - 1] == to
  claim every i, footfall in old footfalls { footfalls[i] == footfall }
  claim never_goes_back(footfalls)
  claim footfalls == evenly(old footfalls, to, steps)

  // Each step is its share of the way, rounded up or down.
  spec way = to - (old footfalls)[old footfalls.size - 1]
  claim if way > 0 { footfalls[footfalls.size - 2] < to }
  claim are_even_from(footfalls, old footfalls.size - 1)
  claim every step in old footfalls.size - 1..footfalls.size - 1 {
    way / steps <= length_of(footfalls, step) <= way.ceil_div(steps)
  }

  from = footfalls[footfalls.size - 1]
  for step in 1..=steps {
    invariant footfalls[footfalls.size - 1] == from + way * (step - 1) / steps
    invariant every done in 1..step {
      footfalls[old footfalls.size - 1 + done] == from + way * done / steps
    }

    invariant every done in old footfalls.size - 1..footfalls.size - 1 {
      way / steps <= length_of(footfalls, done) <= way.ceil_div(steps)
    }

    proof shares_are_even(way, steps, step)
    footfalls.push(from + (to - from) * step / steps)
  }
}

spec fn are_even_from(footfalls: [Size], start: Int) -> Bool {
  every later in start..footfalls.size - 1 {
    every earlier in start..later {
      (length_of(footfalls, later) - length_of(footfalls, earlier)).abs() <= 1
    }
  }
}

proof fn enough_steps_are_easy(way: Int, stride: Int) {
  require way > 0 and stride > 0
  claim way.ceil_div(way.ceil_div(stride)) <= stride
}

proof fn shares_are_even(way: Int, steps: Int, step: Int) {
  require way >= 0 and 1 <= step <= steps
  claim way / steps <= way * step / steps - way * (step - 1) / steps <= way.ceil_div(steps)
}

// How many steps a dancer is behind the leader, who is dancer 0.
pub fn Walk.lag(self, dancer: Int) -> Int {
  claim result * ticks_per_count == @start(dancer) - @start(0)

  dancer * @spacing + late_by(@late, dancer)
}

// When she would enter, if there were no holds.
pub spec fn Walk.start(self, dancer: Int) -> Int {
  (@entry + dancer * @spacing + late_by(@late, dancer)) * ticks_per_count
}

// When she has been stepping for so long. If she's due to enter as a hold begins, she waits it out.
pub spec fn Walk.lands(self, dancer: Int, since_entry: Int) -> Int {
  edge: beat.Edge = if since_entry == 0 { :leaving } else { :landing }
  beat.timed(@holds, @start(dancer) + since_entry, edge)
}

pub spec fn Walk.enters(self, dancer: Int) -> Int { @lands(dancer, 0) }
pub spec fn Walk.exits(self, dancer: Int) -> Int { @lands(dancer, @duration()) }

// When she goes on from there. If she exits as a hold begins, she's gone.
pub spec fn Walk.moves_on(self, dancer: Int, since_entry: Int) -> Int {
  if since_entry == @duration() { return @lands(dancer, since_entry) }
  beat.timed(@holds, @start(dancer) + since_entry, :leaving)
}

// From when to when a dancer is in one place. They're the same moment, unless she holds there.
pub data Stay { from: Int, until: Int }

pub fn Walk.stay(self, dancer: Int, since_entry: Int) -> Stay {
  claim result.from == @lands(dancer, since_entry)
  claim result.until == @moves_on(dancer, since_entry)

  from = @landing(dancer, since_entry)
  if since_entry == @duration() { return Stay { from, until: from } }
  Stay { from, until: beat.time_of(@holds, @start_of(dancer) + since_entry, :leaving) }
}

fn Walk.landing(self, dancer: Int, since_entry: Int) -> Int {
  claim result == @lands(dancer, since_entry)

  edge: beat.Edge = if since_entry == 0 { :leaving } else { :landing }
  beat.time_of(@holds, @start_of(dancer) + since_entry, edge)
}

fn Walk.start_of(self, dancer: Int) -> Int { (@entry + @lag(dancer)) * ticks_per_count }

// The count on which a dancer steps on.
pub fn Walk.entry_of(self, dancer: Int) -> Int { @on_stage(dancer).from / ticks_per_count }

pub fn Walk.exit_of(self, dancer: Int) -> Int { @on_stage(dancer).until / ticks_per_count }

// From her entry to her exit, including both.
pub fn Walk.on_stage(self, dancer: Int) -> Stay {
  claim result.from == @enters(dancer) and result.until == @exits(dancer)

  Stay { from: @landing(dancer, 0), until: @landing(dancer, @duration()) }
}

// How many ticks each dancer steps for, from her entry to her exit.
pub fn Walk.duration(self) -> Int { (@footfalls.size - 1) * ticks_per_count }

pub fn Walk.is_on_stage(self, dancer: Int, time: Int) -> Bool {
  stay = @on_stage(dancer)
  stay.from <= time <= stay.until
}

// Whether a dancer is on stage for one of her file's holds.
pub spec fn Walk.stands_in(self, dancer: Int, hold: Hold) -> Bool {
  @enters(dancer) < hold.from * ticks_per_count < @exits(dancer)
}

pub fn Walk.is_in(self, dancer: Int, hold: Hold) -> Bool {
  claim result == @stands_in(dancer, hold)

  stay = @on_stage(dancer)
  stay.from < hold.from * ticks_per_count < stay.until
}

// The claims' own word for how far along a dancer is.
pub spec fn Walk.how_far(self, dancer: Int, time: Int) -> Int {
  @gone(beat.stepped(@holds, time) - @start(dancer))
}

// How far along a dancer is. She waits at the first mark before her entry, and stays at the last.
pub fn Walk.along(self, dancer: Int, time: Int) -> Int {
  claim result == @how_far(dancer, time)

  @leader_along(beat.steps_at(@holds, time) - @start_of(dancer))
}

pub spec fn Walk.gone(self, since_entry: Int) -> Int {
  if since_entry <= 0 { return 0 }
  (step, ticks) = (since_entry / ticks_per_count, since_entry % ticks_per_count)
  @footfalls[min(step, @footfalls.size - 1)] + length_of(@footfalls, step) * ticks / ticks_per_count
}

pub proof fn nobody_goes_back(walk: Walk, dancer: Int, earlier: Int, later: Int) {
  require earlier <= later
  claim walk.how_far(dancer, earlier) <= walk.how_far(dancer, later)

  beat.keeps_pace(walk.holds, earlier, later)
}

// How far along any dancer is, so many ticks after her own entry.
pub fn Walk.leader_along(self, since_entry: Int) -> Int {
  claim result == @gone(since_entry)

  if since_entry <= 0 { return 0 }
  step = since_entry / ticks_per_count
  if step >= @footfalls.size - 1 { return @footfalls[@footfalls.size - 1] }
  @footfalls[step] + part_of(@stride(step), since_entry % ticks_per_count)
}

// How much of a stride has been covered, some ticks into its count.
fn part_of(stride: Size, ticks: Size) -> Int {
  require ticks < ticks_per_count
  claim 0 <= result <= stride

  stride * ticks / ticks_per_count
}

// The claims' own words for when a dancer gets to a place on her track, and when she leaves it.
pub spec fn Walk.due(self, dancer: Int, along: Size) -> Int { @lands(dancer, @time_to(along)) }

pub spec fn Walk.leaves(self, dancer: Int, along: Size) -> Int {
  @moves_on(dancer, @time_to(along))
}

// When a dancer first gets that far along, to the nearest tick.
pub fn Walk.arrival(self, dancer: Int, along: Size) -> Int {
  claim result == @due(dancer, along)

  @landing(dancer, @time_to(along))
}

pub fn Walk.stay_at(self, dancer: Int, along: Size) -> Stay {
  claim result.from == @due(dancer, along) and result.until == @leaves(dancer, along)

  @stay(dancer, @time_to(along))
}

// How long she steps for, from the entry, to get that far along.
pub fn Walk.time_to(self, along: Size) -> Int {
  // It's within the step that gets there, and off by no more than half a tick.
  claim if along == 0 { result == 0 }
  claim every step in 1..@footfalls.size {
    if @footfalls[step - 1] < along == @footfalls[step] { result == step * ticks_per_count }
  }

  claim if along > @footfalls[@footfalls.size - 1] {
    result == (@footfalls.size - 1) * ticks_per_count
  }

  claim every step in 0..@footfalls.size - 1 {
    spec stride = @footfalls[step + 1] - @footfalls[step]
    spec exact = (along - @footfalls[step]) * ticks_per_count
    if @footfalls[step] < along <= @footfalls[step + 1] {
      -stride <= 2 * ((result - step * ticks_per_count) * stride - exact) <= stride
    }
  }

  behind = @footfalls.partition_point(footfall => footfall < along)
  if behind == 0 { return 0 }
  step = behind - 1
  if behind == @footfalls.size { return step * ticks_per_count }
  stride = @stride(step)
  step * ticks_per_count + ((along - @footfalls[step]) * ticks_per_count + stride / 2) / stride
}

// The length of a step. The first is step 0.
pub fn Walk.stride(self, step: Int) -> Int { @footfalls[step + 1] - @footfalls[step] }

// The length of the step that takes the dancers to a place.
pub fn Walk.stride_into(self, along: Size) -> Int {
  behind = @footfalls.partition_point(footfall => footfall < along)
  if 0 < behind < @footfalls.size { @stride(behind - 1) } else { 0 }
}

// Whether `stride` is the longest of the steps that cover any of the way from one place to another.
pub spec fn Walk.has_longest(self, stride: Int, from: Int, to: Int) -> Bool {
  (every step in 0..@footfalls.size - 1 {
    @footfalls[step + 1] <= from or to <= @footfalls[step] or length_of(@footfalls, step) <= stride
  })
    and (stride == 0 or any step in 0..@footfalls.size - 1 {
      from < @footfalls[step + 1]
        and @footfalls[step] < to
        and length_of(@footfalls, step) == stride
    })
}

pub fn Walk.stride_between(self, from: Size, to: Size) -> Int {
  claim @has_longest(result, from, to)

  var longest = 0
  for step in 0..@footfalls.size - 1 {
    if @footfalls[step] < to and from < @footfalls[step + 1] {
      longest = max(longest, @stride(step))
    }
  }

  longest
}

pub spec fn Walk.keeps_within(self, stride: Int) -> Bool {
  every step in 1..@footfalls.size { @footfalls[step] - @footfalls[step - 1] <= stride }
}

pub spec fn Walk.takes_a_step_of(self, stride: Int) -> Bool {
  any step in 1..@footfalls.size { @footfalls[step] - @footfalls[step - 1] == stride }
}

pub fn Walk.longest_stride(self) -> Int {
  claim @keeps_within(result)
  claim result == 0 or @takes_a_step_of(result)

  var longest = 0
  for step in 0..@footfalls.size - 1 { longest = max(longest, @stride(step)) }
  longest
}

// At no moment is a dancer further along than one who is ahead of her in the file, and she gets to
// every place at least a count after that one has left it.
pub proof fn dancers_keep_their_order(walk: Walk, ahead: Int, behind: Int, time: Int, along: Size) {
  require 0 <= ahead < behind < walk.dancers
  claim walk.along(behind, time) <= walk.along(ahead, time)
  claim walk.arrival(behind, along) >= walk.arrival(ahead, along) + ticks_per_count
  claim walk.arrival(behind, along) >= walk.stay_at(ahead, along).until + ticks_per_count

  lateness.all_keep_order(walk.late, walk.dancers, walk.spacing, ahead, behind)
  stays_behind(walk, ahead, behind, along)
}

pub proof fn stays_behind(walk: Walk, ahead: Int, behind: Int, along: Size) {
  claim if 0 <= ahead < behind < walk.dancers {
    walk.due(ahead, along) <= walk.leaves(ahead, along) <= walk.due(behind, along) - ticks_per_count
  }

  spec since = walk.time_to(along)
  if 0 <= ahead < behind < walk.dancers {
    // She starts at least a step later, however late anyone is, and a hold only widens that.
    lateness.all_keep_order(walk.late, walk.dancers, walk.spacing, ahead, behind)
    beat.only_widens(walk.holds, walk.start(ahead) + since, walk.start(behind) + since)
  }

  beat.lands_before_leaving(walk.holds, walk.start(ahead) + since)
}

// Making one dancer late leaves the file's steps as they were. Everyone else enters, exits and gets
// to each place when she did, and is just as far along at every moment.
pub proof fn nobody_else_moves(
  file: DanceFile,
  marks_along: [Size],
  dancer: Size,
  counts: Late,
  other: Size,
) {
  require marks_along.size == file.marks.size and marks_along.is_sorted()
  require 0 < dancer < file.dancers and other < file.dancers and other != dancer
  claim if file.with_late(dancer, counts) returns changed
      and Walk(file, marks_along) returns before
      and Walk(changed, marks_along) returns after {
    after.footfalls == before.footfalls
      and after.enters(other) == before.enters(other)
      and after.exits(other) == before.exits(other)
      and (every time: Int { after.how_far(other, time) == before.how_far(other, time) })
      and every along: Size {
        after.due(other, along) == before.due(other, along)
          and after.leaves(other, along) == before.leaves(other, along)
      }
  }
}

// From a hold's first count to its last, nobody in its file moves, enters or exits.
pub proof fn nobody_moves_in_a_hold(walk: Walk, at: Size, dancer: Int, time: Int) {
  require at < walk.holds.size

  spec from = walk.holds[at].from * ticks_per_count
  spec until = from + walk.holds[at].counts * ticks_per_count

  require from <= time <= until

  claim walk.along(dancer, time) == walk.along(dancer, from)
  claim if from < time < until {
    walk.is_on_stage(dancer, time) == walk.is_in(dancer, walk.holds[at])
  }

  beat.stops(walk.holds, walk.entry, at, time)
  if from < time < until {
    beat.is_on_one_side(walk.holds, walk.entry, at, walk.start(dancer))
    beat.is_on_one_side(walk.holds, walk.entry, at, walk.start(dancer) + walk.duration())
  }
}

// A dancer who steps onto the place where she holds is due there on the hold's first count, and
// leaves it on the last.
pub proof fn stays_for_her_hold(walk: Walk, at: Size, dancer: Int, step: Size) {
  require at < walk.holds.size and 0 < step < walk.footfalls.size - 1
  require walk.footfalls[step - 1] < walk.footfalls[step]

  spec hold = walk.holds[at]
  spec steps = beat.stepped(walk.holds, hold.from * ticks_per_count)

  require steps == walk.start(dancer) + step * ticks_per_count

  claim walk.how_far(dancer, hold.from * ticks_per_count) == walk.footfalls[step]
  claim walk.due(dancer, walk.footfalls[step]) == hold.from * ticks_per_count
  claim walk.leaves(dancer, walk.footfalls[step]) == (hold.from + hold.counts) * ticks_per_count

  beat.spans(walk.holds, walk.entry, at)
}

// She never leaves a place before she has come to it.
pub proof fn comes_and_then_leaves(walk: Walk, dancer: Int, along: Size) {
  claim walk.due(dancer, along) <= walk.leaves(dancer, along)
}

// A dancer who is on stage for no longer than she steps has no hold, and just takes her steps.
pub proof fn steps_straight_through(walk: Walk, dancer: Int, time: Int) {
  require walk.exits(dancer) - walk.enters(dancer) == walk.duration()
  require walk.enters(dancer) <= time <= walk.exits(dancer)
  claim walk.how_far(dancer, time) == walk.gone(time - walk.enters(dancer))

  beat.keeps_pace(walk.holds, walk.enters(dancer), time)
  beat.keeps_pace(walk.holds, time, walk.exits(dancer))
}

// Each dancer steps on from the first mark on a whole count, and isn't on stage before it.
pub proof fn entries_fall_on_whole_counts(walk: Walk, dancer: Int, time: Int) {
  require 0 <= dancer < walk.dancers
  require walk.is_on_stage(dancer, time) and not walk.is_on_stage(dancer, time - 1)
  claim time % ticks_per_count == 0
  claim walk.along(dancer, time) == 0 and walk.arrival(dancer, 0) == time
}
