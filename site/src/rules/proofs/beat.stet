// How the steps' time and the music's go together. Each lemma takes off the last hold.
part of beat

// The steps' time never goes back, and never runs ahead of the music.
pub proof fn keeps_pace(holds: [Hold], earlier: Int, later: Int) {
  require earlier <= later
  claim 0 <= spec_steps_at(holds, later) - spec_steps_at(holds, earlier) <= later - earlier

  if holds.last() is some(hold) {
    keeps_pace(holds[..holds.size - 1], cut_out(hold, earlier), cut_out(hold, later))
  }
}

// A hold can only put more of the music between two steps.
pub proof fn only_widens(holds: [Hold], earlier: Int, later: Int) {
  require earlier < later
  claim spec_time_of(holds, later, :landing) - spec_time_of(holds, earlier, :leaving)
    >= later - earlier

  if holds.size > 0 { only_widens(holds[..holds.size - 1], earlier, later) }
}

pub proof fn lands_before_leaving(holds: [Hold], steps: Int) {
  claim spec_time_of(holds, steps, :landing) <= spec_time_of(holds, steps, :leaving)

  if holds.size > 0 { lands_before_leaving(holds[..holds.size - 1], steps) }
}

// The steps' time stands still from a hold's first count to its last.
pub proof fn stops(holds: [Hold], entry: Int, at: Int, time: Int) {
  require come_in_order(holds, entry) and 0 <= at < holds.size
  require holds[at].from * ticks_per_count <= time
  require time <= (holds[at].from + holds[at].counts) * ticks_per_count
  claim spec_steps_at(holds, time) == spec_steps_at(holds, holds[at].from * ticks_per_count)

  if at < holds.size - 1 { stops(holds[..holds.size - 1], entry, at, time) }
}

// A step lands on each count that no hold covers, so no two such counts have the same step.
pub proof fn lands_on(holds: [Hold], entry: Int, count: Int) {
  require come_in_order(holds, entry) and spare(holds, count)
  claim spec_time_of(holds, spec_steps_at(holds, count * ticks_per_count), :landing)
    == count * ticks_per_count

  if holds.last() is some(hold) {
    lands_on(
      holds[..holds.size - 1],
      entry,
      if count > hold.from { count - hold.counts } else { count },
    )
  }
}

pub proof fn steps_between(holds: [Hold], entry: Int, earlier: Int, later: Int) {
  require come_in_order(holds, entry) and spare(holds, earlier) and spare(holds, later)
  require earlier < later
  claim spec_steps_at(holds, earlier * ticks_per_count) / ticks_per_count
    < spec_steps_at(holds, later * ticks_per_count) / ticks_per_count

  lands_on(holds, entry, earlier)
  lands_on(holds, entry, later)
}

// No step is landed or left in the middle of a hold, and none is left on its first count.
pub proof fn is_on_one_side(holds: [Hold], entry: Int, at: Int, steps: Int) {
  require come_in_order(holds, entry) and 0 <= at < holds.size

  spec from = holds[at].from * ticks_per_count
  spec until = from + holds[at].counts * ticks_per_count
  claim spec_time_of(holds, steps, :landing) <= from or until < spec_time_of(holds, steps, :landing)
  claim spec_time_of(holds, steps, :leaving) < from or until <= spec_time_of(holds, steps, :leaving)

  if at < holds.size - 1 { is_on_one_side(holds[..holds.size - 1], entry, at, steps) }
}

// The step that's landed on a hold's first count is left on its last.
pub proof fn spans(holds: [Hold], entry: Int, at: Int) {
  require come_in_order(holds, entry) and 0 <= at < holds.size

  spec from = holds[at].from * ticks_per_count
  claim spec_time_of(holds, spec_steps_at(holds, from), :landing) == from
  claim spec_time_of(holds, spec_steps_at(holds, from), :leaving)
    == from + holds[at].counts * ticks_per_count

  if at < holds.size - 1 {
    spans(holds[..holds.size - 1], entry, at)
  } else {
    lands_on(holds[..at], entry, holds[at].from)
    is_after_all(holds[..at], entry, from)
  }
}

proof fn is_after_all(holds: [Hold], entry: Int, time: Int) {
  require come_in_order(holds, entry)
  require every hold in holds { (hold.from + hold.counts) * ticks_per_count < time }
  claim spec_time_of(holds, spec_steps_at(holds, time), :leaving) == time

  if holds.last() is some(hold) {
    is_after_all(holds[..holds.size - 1], entry, cut_out(hold, time))
  }
}
