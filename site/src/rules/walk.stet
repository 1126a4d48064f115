// Where each dancer of a file is at each moment. They all take the leader's steps, in canon.
// Distances are in millimeters along the track, and times are in ticks. A `time` is a moment of the
// music, but a time `since_entry` counts steps, and so leaves out the holds.
//
// Claims speak of the `spec_` functions. Each is followed by the code that's proved to equal it,
// which has the rest of its name, or else gives a Stay that runs from one of them to another.
import ./beat
import ./dance_file { DanceFile, Dancers, Spacing }
import ./footfalls { lay_out, length_of, never_goes_back }
import ./holds { Hold }
import ./lateness { Late, late_by }
import ./piece { ticks_per_count }

part strides, proofs/walk

// `footfalls[n]` is how far along any dancer is after n steps. The leader starts on `entry`.
pub type Walk {
  pub readonly entry: Size,
  pub readonly dancers: Dancers,
  pub readonly spacing: Spacing,
  pub readonly late: List<Late>,
  pub readonly footfalls: List<Size>,
  pub readonly holds: List<Hold>,
}
  claim @footfalls.size >= 1 and @footfalls[0] == 0
  claim never_goes_back(@footfalls)
  claim holds.come_in_order(@holds, @entry)
  claim late_by(@late, 0) == 0 and lateness.keep_order(@late, @dancers, @spacing)

pub fn Walk.new(file: DanceFile, marks_along: [Size]) -> Walk {
  require marks_along.size == file.marks.size and marks_along.is_sorted()
  claim result.entry == file.cue + file.delay
  claim result.dancers == file.dancers and result.spacing == file.spacing
  claim result.holds == file.holds and result.late == file.late
  claim result.footfalls == lay_out(file, marks_along)

  // The leader is on each pinned mark on its count, whatever the delay.
  claim every i, mark in file.marks {
    if mark.pin is some(pin) {
      result.spec_along(0, pin * ticks_per_count) == marks_along[i]
    }
  }

  Walk {
    entry: file.entry(),
    dancers: file.dancers,
    spacing: file.spacing,
    late: file.late,
    footfalls: lay_out(file, marks_along),
    holds: file.holds,
  }
}

// How many steps a dancer is behind the leader, who is dancer 0.
pub fn Walk.lag(self, dancer: Int) -> Int {
  claim result * ticks_per_count == @spec_start(dancer) - @spec_start(0)

  dancer * @spacing + late_by(@late, dancer)
}

// When she would enter, if there were no holds.
pub spec fn Walk.spec_start(self, dancer: Int) -> Int {
  (@entry + dancer * @spacing + late_by(@late, dancer)) * ticks_per_count
}

fn Walk.start(self, dancer: Int) -> Int { (@entry + @lag(dancer)) * ticks_per_count }

// When she has been stepping for so long. If she's due to enter as a hold begins, she waits it out.
pub spec fn Walk.spec_landing(self, dancer: Int, since_entry: Int) -> Int {
  edge: beat.Edge = if since_entry == 0 { :leaving } else { :landing }
  beat.spec_time_of(@holds, @spec_start(dancer) + since_entry, edge)
}

fn Walk.landing(self, dancer: Int, since_entry: Int) -> Int {
  claim result == @spec_landing(dancer, since_entry)

  edge: beat.Edge = if since_entry == 0 { :leaving } else { :landing }
  beat.time_of(@holds, @start(dancer) + since_entry, edge)
}

// From when to when a dancer is in one place. They're the same moment, unless she holds there.
pub data Stay { from: Int, until: Int }

// When she goes on from there. If she exits as a hold begins, she's gone.
pub spec fn Walk.spec_leaving(self, dancer: Int, since_entry: Int) -> Int {
  if since_entry == @duration() { return @spec_landing(dancer, since_entry) }
  beat.spec_time_of(@holds, @spec_start(dancer) + since_entry, :leaving)
}

pub fn Walk.stay(self, dancer: Int, since_entry: Int) -> Stay {
  claim result.from == @spec_landing(dancer, since_entry)
  claim result.until == @spec_leaving(dancer, since_entry)

  from = @landing(dancer, since_entry)
  if since_entry == @duration() { return Stay { from, until: from } }
  Stay { from, until: beat.time_of(@holds, @start(dancer) + since_entry, :leaving) }
}

// The count on which a dancer reaches the last mark.
pub fn Walk.exit_of(self, dancer: Int) -> Int { @on_stage(dancer).until / ticks_per_count }

pub spec fn Walk.spec_entry(self, dancer: Int) -> Int { @spec_landing(dancer, 0) }
pub spec fn Walk.spec_exit(self, dancer: Int) -> Int { @spec_landing(dancer, @duration()) }

// From her entry to her exit, including both.
pub fn Walk.on_stage(self, dancer: Int) -> Stay {
  claim result.from == @spec_entry(dancer) and result.until == @spec_exit(dancer)

  Stay { from: @landing(dancer, 0), until: @landing(dancer, @duration()) }
}

// How many ticks each dancer steps for, from her entry to her exit.
pub fn Walk.duration(self) -> Int { (@footfalls.size - 1) * ticks_per_count }

pub fn Walk.is_on_stage(self, dancer: Int, time: Int) -> Bool {
  stay = @on_stage(dancer)
  stay.from <= time <= stay.until
}

// Whether a dancer is on stage for one of her file's holds.
pub spec fn Walk.spec_stands_in(self, dancer: Int, hold: Hold) -> Bool {
  @spec_entry(dancer) < hold.from * ticks_per_count < @spec_exit(dancer)
}

pub fn Walk.stands_in(self, dancer: Int, hold: Hold) -> Bool {
  claim result == @spec_stands_in(dancer, hold)

  stay = @on_stage(dancer)
  stay.from < hold.from * ticks_per_count < stay.until
}

// How far along a dancer is. She waits at the first mark before her entry, and stays at the last.
pub spec fn Walk.spec_along(self, dancer: Int, time: Int) -> Int {
  @spec_along_after(beat.spec_steps_at(@holds, time) - @spec_start(dancer))
}

pub fn Walk.along(self, dancer: Int, time: Int) -> Int {
  claim result == @spec_along(dancer, time)

  @along_after(beat.steps_at(@holds, time) - @start(dancer))
}

// How far along any dancer is, so many ticks after her own entry.
pub spec fn Walk.spec_along_after(self, since_entry: Int) -> Int {
  if since_entry <= 0 { return 0 }
  (step, ticks) = (since_entry / ticks_per_count, since_entry % ticks_per_count)
  @footfalls[min(step, @footfalls.size - 1)] + length_of(@footfalls, step) * ticks / ticks_per_count
}

pub fn Walk.along_after(self, since_entry: Int) -> Int {
  claim result == @spec_along_after(since_entry)

  if since_entry <= 0 { return 0 }
  step = since_entry / ticks_per_count
  if step >= @footfalls.size - 1 { return @footfalls[@footfalls.size - 1] }
  @footfalls[step] + part_of(@stride(step), since_entry % ticks_per_count)
}

// How much of a stride has been covered, some ticks into its count.
fn part_of(stride: Size, ticks: Size) -> Int {
  require ticks < ticks_per_count
  claim 0 <= result <= stride

  stride * ticks / ticks_per_count
}

// When a dancer first gets that far along, to the nearest tick.
pub spec fn Walk.spec_arrival(self, dancer: Int, along: Size) -> Int {
  @spec_landing(dancer, @time_to(along))
}

pub fn Walk.arrival(self, dancer: Int, along: Size) -> Int {
  claim result == @spec_arrival(dancer, along)

  @landing(dancer, @time_to(along))
}

// When she leaves that place.
pub spec fn Walk.spec_departure(self, dancer: Int, along: Size) -> Int {
  @spec_leaving(dancer, @time_to(along))
}

pub fn Walk.stay_at(self, dancer: Int, along: Size) -> Stay {
  claim result.from == @spec_arrival(dancer, along)
    and result.until == @spec_departure(dancer, along)

  @stay(dancer, @time_to(along))
}

// How long she steps for, from the entry, to get that far along.
pub fn Walk.time_to(self, along: Size) -> Int {
  // It's within the step that gets there, and off by no more than half a tick.
  claim if along == 0 { result == 0 }
  claim every step in 1..@footfalls.size {
    if @footfalls[step - 1] < along == @footfalls[step] { result == step * ticks_per_count }
  }

  claim if along > @footfalls[@footfalls.size - 1] {
    result == (@footfalls.size - 1) * ticks_per_count
  }

  claim every step in 0..@footfalls.size - 1 {
    spec stride = @footfalls[step + 1] - @footfalls[step]
    spec exact = (along - @footfalls[step]) * ticks_per_count
    if @footfalls[step] < along <= @footfalls[step + 1] {
      -stride <= 2 * ((result - step * ticks_per_count) * stride - exact) <= stride
    }
  }

  behind = @footfalls.partition_point(footfall => footfall < along)
  if behind == 0 { return 0 }
  step = behind - 1
  if behind == @footfalls.size { return step * ticks_per_count }
  stride = @stride(step)
  step * ticks_per_count + ((along - @footfalls[step]) * ticks_per_count + stride / 2) / stride
}
