// Where each dancer of a file is at each moment. They all take the leader's steps, in canon.
// Distances are in millimeters along the track, and times are in ticks. A `time` is a moment of the
// music, but a time `since_entry` counts steps, and so leaves out the holds.
import ./beat
import ./dance_file { DanceFile, Dancers, Spacing }
import ./footfalls { lay_out, length_of, never_goes_back }
import ./holds { Hold }
import ./lateness { Late, late_by }
import ./piece { ticks_per_count }

part strides, proofs/walk

// `footfalls[n]` is how far along the leader is, n steps after the `entry`.
pub type Walk {
  pub readonly entry: Size,
  pub readonly dancers: Dancers,
  pub readonly spacing: Spacing,
  pub readonly late: List<Late>,
  pub readonly footfalls: List<Size>,
  pub readonly holds: List<Hold>,
}
  claim @footfalls.size >= 1 and @footfalls[0] == 0
  claim never_goes_back(@footfalls)
  claim holds.come_in_order(@holds, @entry)
  claim late_by(@late, 0) == 0 and lateness.keep_order(@late, @dancers, @spacing)

pub fn Walk.new(file: DanceFile, marks_along: [Size]) -> Walk {
  require marks_along.size == file.marks.size and marks_along.is_sorted()
  claim result.entry == file.cue + file.delay
  claim result.dancers == file.dancers and result.spacing == file.spacing
  claim result.holds == file.holds and result.late == file.late
  claim result.footfalls == lay_out(file, marks_along)

  // The leader is on each pinned mark on its count, whatever the delay.
  claim every i, mark in file.marks {
    if mark.pin is some(pin) { result.how_far(0, pin * ticks_per_count) == marks_along[i] }
  }

  Walk {
    entry: file.entry(),
    dancers: file.dancers,
    spacing: file.spacing,
    late: file.late,
    footfalls: lay_out(file, marks_along),
    holds: file.holds,
  }
}

// How many steps a dancer is behind the leader, who is dancer 0.
pub fn Walk.lag(self, dancer: Int) -> Int {
  claim result * ticks_per_count == @start(dancer) - @start(0)

  dancer * @spacing + late_by(@late, dancer)
}

// When she would enter, if there were no holds.
pub spec fn Walk.start(self, dancer: Int) -> Int {
  (@entry + dancer * @spacing + late_by(@late, dancer)) * ticks_per_count
}

// When she has been stepping for so long. If she's due to enter as a hold begins, she waits it out.
pub spec fn Walk.lands(self, dancer: Int, since_entry: Int) -> Int {
  edge: beat.Edge = if since_entry == 0 { :leaving } else { :landing }
  beat.timed(@holds, @start(dancer) + since_entry, edge)
}

pub spec fn Walk.enters(self, dancer: Int) -> Int { @lands(dancer, 0) }
pub spec fn Walk.exits(self, dancer: Int) -> Int { @lands(dancer, @duration()) }

// When she goes on from there. If she exits as a hold begins, she's gone.
pub spec fn Walk.moves_on(self, dancer: Int, since_entry: Int) -> Int {
  if since_entry == @duration() { return @lands(dancer, since_entry) }
  beat.timed(@holds, @start(dancer) + since_entry, :leaving)
}

// From when to when a dancer is in one place. They're the same moment, unless she holds there.
pub data Stay { from: Int, until: Int }

pub fn Walk.stay(self, dancer: Int, since_entry: Int) -> Stay {
  claim result.from == @lands(dancer, since_entry)
  claim result.until == @moves_on(dancer, since_entry)

  from = @landing(dancer, since_entry)
  if since_entry == @duration() { return Stay { from, until: from } }
  Stay { from, until: beat.time_of(@holds, @start_of(dancer) + since_entry, :leaving) }
}

fn Walk.landing(self, dancer: Int, since_entry: Int) -> Int {
  claim result == @lands(dancer, since_entry)

  edge: beat.Edge = if since_entry == 0 { :leaving } else { :landing }
  beat.time_of(@holds, @start_of(dancer) + since_entry, edge)
}

fn Walk.start_of(self, dancer: Int) -> Int { (@entry + @lag(dancer)) * ticks_per_count }

// The count on which a dancer steps on.
pub fn Walk.entry_of(self, dancer: Int) -> Int { @on_stage(dancer).from / ticks_per_count }

pub fn Walk.exit_of(self, dancer: Int) -> Int { @on_stage(dancer).until / ticks_per_count }

// From her entry to her exit, including both.
pub fn Walk.on_stage(self, dancer: Int) -> Stay {
  claim result.from == @enters(dancer) and result.until == @exits(dancer)

  Stay { from: @landing(dancer, 0), until: @landing(dancer, @duration()) }
}

// How many ticks each dancer steps for, from her entry to her exit.
pub fn Walk.duration(self) -> Int { (@footfalls.size - 1) * ticks_per_count }

pub fn Walk.is_on_stage(self, dancer: Int, time: Int) -> Bool {
  stay = @on_stage(dancer)
  stay.from <= time <= stay.until
}

// Whether a dancer is on stage for one of her file's holds.
pub spec fn Walk.stands_in(self, dancer: Int, hold: Hold) -> Bool {
  @enters(dancer) < hold.from * ticks_per_count < @exits(dancer)
}

pub fn Walk.is_in(self, dancer: Int, hold: Hold) -> Bool {
  claim result == @stands_in(dancer, hold)

  stay = @on_stage(dancer)
  stay.from < hold.from * ticks_per_count < stay.until
}

// The claims' own word for how far along a dancer is.
pub spec fn Walk.how_far(self, dancer: Int, time: Int) -> Int {
  @gone(beat.stepped(@holds, time) - @start(dancer))
}

// How far along a dancer is. She waits at the first mark before her entry, and stays at the last.
pub fn Walk.along(self, dancer: Int, time: Int) -> Int {
  claim result == @how_far(dancer, time)

  @leader_along(beat.steps_at(@holds, time) - @start_of(dancer))
}

pub spec fn Walk.gone(self, since_entry: Int) -> Int {
  if since_entry <= 0 { return 0 }
  (step, ticks) = (since_entry / ticks_per_count, since_entry % ticks_per_count)
  @footfalls[min(step, @footfalls.size - 1)] + length_of(@footfalls, step) * ticks / ticks_per_count
}

// How far along any dancer is, so many ticks after her own entry.
pub fn Walk.leader_along(self, since_entry: Int) -> Int {
  claim result == @gone(since_entry)

  if since_entry <= 0 { return 0 }
  step = since_entry / ticks_per_count
  if step >= @footfalls.size - 1 { return @footfalls[@footfalls.size - 1] }
  @footfalls[step] + part_of(@stride(step), since_entry % ticks_per_count)
}

// How much of a stride has been covered, some ticks into its count.
fn part_of(stride: Size, ticks: Size) -> Int {
  require ticks < ticks_per_count
  claim 0 <= result <= stride

  stride * ticks / ticks_per_count
}

// The claims' own words for when a dancer gets to a place on her track, and when she leaves it.
pub spec fn Walk.due(self, dancer: Int, along: Size) -> Int { @lands(dancer, @time_to(along)) }

pub spec fn Walk.leaves(self, dancer: Int, along: Size) -> Int {
  @moves_on(dancer, @time_to(along))
}

// When a dancer first gets that far along, to the nearest tick.
pub fn Walk.arrival(self, dancer: Int, along: Size) -> Int {
  claim result == @due(dancer, along)

  @landing(dancer, @time_to(along))
}

pub fn Walk.stay_at(self, dancer: Int, along: Size) -> Stay {
  claim result.from == @due(dancer, along) and result.until == @leaves(dancer, along)

  @stay(dancer, @time_to(along))
}

// How long she steps for, from the entry, to get that far along.
pub fn Walk.time_to(self, along: Size) -> Int {
  // It's within the step that gets there, and off by no more than half a tick.
  claim if along == 0 { result == 0 }
  claim every step in 1..@footfalls.size {
    if @footfalls[step - 1] < along == @footfalls[step] { result == step * ticks_per_count }
  }

  claim if along > @footfalls[@footfalls.size - 1] {
    result == (@footfalls.size - 1) * ticks_per_count
  }

  claim every step in 0..@footfalls.size - 1 {
    spec stride = @footfalls[step + 1] - @footfalls[step]
    spec exact = (along - @footfalls[step]) * ticks_per_count
    if @footfalls[step] < along <= @footfalls[step + 1] {
      -stride <= 2 * ((result - step * ticks_per_count) * stride - exact) <= stride
    }
  }

  behind = @footfalls.partition_point(footfall => footfall < along)
  if behind == 0 { return 0 }
  step = behind - 1
  if behind == @footfalls.size { return step * ticks_per_count }
  stride = @stride(step)
  step * ticks_per_count + ((along - @footfalls[step]) * ticks_per_count + stride / 2) / stride
}
