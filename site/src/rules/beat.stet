// A file's steps keep their own time, which stops during its holds. This goes between that time
// and the music's. Both are in ticks, and they're the same up to the first hold.
import ./holds { Hold, come_in_order, spare }
import ./piece { ticks_per_count }

part proofs/beat

// The steps' time at a moment of the music. It's the music's, with each hold cut out.
pub spec fn spec_steps_at(holds: [Hold], time: Int) -> Int {
  claim if time % ticks_per_count == 0 { result % ticks_per_count == 0 }
  claim if holds.all(hold => time <= hold.from * ticks_per_count) { result == time }

  hold = holds.last() else return time
  spec_steps_at(holds[..holds.size - 1], cut_out(hold, time))
}

spec fn cut_out(hold: Hold, time: Int) -> Int {
  time - min(max(time - hold.from * ticks_per_count, 0), hold.counts * ticks_per_count)
}

pub fn steps_at(holds: [Hold], time: Int) -> Int {
  claim result == spec_steps_at(holds, time)

  var steps = time
  for i, hold in reverse holds {
    invariant spec_steps_at(holds[..i], steps) == spec_steps_at(holds, time)

    from = hold.from * ticks_per_count
    if steps > from { steps = max(from, steps - hold.counts * ticks_per_count) }
  }

  steps
}

// Steps that end as a hold begins are landed on its first count, and left on its last.
pub type Edge = landing | leaving

// The moment of the music at which the steps get to a time of their own, or go on from it.
pub spec fn spec_time_of(holds: [Hold], steps: Int, edge: Edge) -> Int {
  claim spec_steps_at(holds, result) == steps
  claim if steps % ticks_per_count == 0 { result % ticks_per_count == 0 }
  claim if holds.all(hold => steps < hold.from * ticks_per_count) { result == steps }

  hold = holds.last() else return steps
  (time, from) = (spec_time_of(holds[..holds.size - 1], steps, edge), hold.from * ticks_per_count)
  is_put_off = time > from or (time == from and edge == :leaving)
  if is_put_off { time + hold.counts * ticks_per_count } else { time }
}

pub fn time_of(holds: [Hold], steps: Int, edge: Edge) -> Int {
  claim result == spec_time_of(holds, steps, edge)

  var time = steps
  for hold in holds {
    from = hold.from * ticks_per_count
    if time > from or (time == from and edge == :leaving) { time += hold.counts * ticks_per_count }
  }

  time
}
