// What follows for the dancers of one file, from how a walk times them.
part of walk

// At no moment is a dancer further along than one who is ahead of her in the file, and she gets to
// every place at least a count after that one has left it.
pub proof fn dancers_keep_their_order(walk: Walk, ahead: Int, behind: Int, time: Int, along: Size) {
  require 0 <= ahead < behind < walk.dancers
  claim walk.along(behind, time) <= walk.along(ahead, time)
  claim walk.arrival(behind, along) >= walk.stay_at(ahead, along).until + ticks_per_count

  lateness.all_keep_order(walk.late, walk.dancers, walk.spacing, ahead, behind)
  stays_behind(walk, ahead, behind, along)
}

pub proof fn stays_behind(walk: Walk, ahead: Int, behind: Int, along: Size) {
  claim if 0 <= ahead < behind < walk.dancers {
    walk.spec_arrival(ahead, along)
      <= walk.spec_departure(ahead, along)
      <= walk.spec_arrival(behind, along) - ticks_per_count
  }

  spec since = walk.time_to(along)
  if 0 <= ahead < behind < walk.dancers {
    // She starts at least a step later, however late anyone is, and a hold only widens that.
    lateness.all_keep_order(walk.late, walk.dancers, walk.spacing, ahead, behind)
    beat.only_widens(walk.holds, walk.spec_start(ahead) + since, walk.spec_start(behind) + since)
  }

  beat.lands_before_leaving(walk.holds, walk.spec_start(ahead) + since)
}

pub proof fn nobody_goes_back(walk: Walk, dancer: Int, earlier: Int, later: Int) {
  require earlier <= later
  claim walk.spec_along(dancer, earlier) <= walk.spec_along(dancer, later)

  beat.keeps_pace(walk.holds, earlier, later)
}

// She never leaves a place before she has come to it.
pub proof fn comes_and_then_leaves(walk: Walk, dancer: Int, along: Size) {
  claim walk.spec_arrival(dancer, along) <= walk.spec_departure(dancer, along)
}

// Each dancer steps on from the first mark on a whole count, and isn't on stage before it.
pub proof fn entries_fall_on_whole_counts(walk: Walk, dancer: Int, time: Int) {
  require 0 <= dancer < walk.dancers
  require walk.is_on_stage(dancer, time) and not walk.is_on_stage(dancer, time - 1)
  claim time % ticks_per_count == 0
  claim walk.along(dancer, time) == 0 and walk.arrival(dancer, 0) == time
}

// Making one dancer late leaves the file's steps as they were. Everyone else enters, exits and gets
// to each place when she did, and is just as far along at every moment.
pub proof fn nobody_else_moves(
  file: DanceFile,
  marks_along: [Size],
  dancer: Size,
  counts: Late,
  other: Size,
) {
  require marks_along.size == file.marks.size and marks_along.is_sorted()
  require 0 < dancer < file.dancers and other < file.dancers and other != dancer
  claim if file.with_late(dancer, counts) returns changed
      and Walk(file, marks_along) returns before
      and Walk(changed, marks_along) returns after {
    after.footfalls == before.footfalls
      and after.spec_entry(other) == before.spec_entry(other)
      and after.spec_exit(other) == before.spec_exit(other)
      and (every time: Int {
        after.spec_along(other, time) == before.spec_along(other, time)
      })
      and every along: Size {
        after.spec_arrival(other, along) == before.spec_arrival(other, along)
          and after.spec_departure(other, along) == before.spec_departure(other, along)
      }
  }
}

// From a hold's first count to its last, nobody in its file moves, enters or exits.
pub proof fn nobody_moves_in_a_hold(walk: Walk, at: Size, dancer: Int, time: Int) {
  require at < walk.holds.size

  spec from = walk.holds[at].from * ticks_per_count
  spec until = from + walk.holds[at].counts * ticks_per_count

  require from <= time <= until

  claim walk.along(dancer, time) == walk.along(dancer, from)
  claim if from < time < until {
    walk.is_on_stage(dancer, time) == walk.stands_in(dancer, walk.holds[at])
  }

  beat.stops(walk.holds, walk.entry, at, time)
  if from < time < until {
    beat.is_on_one_side(walk.holds, walk.entry, at, walk.spec_start(dancer))
    beat.is_on_one_side(walk.holds, walk.entry, at, walk.spec_start(dancer) + walk.duration())
  }
}

// A dancer who steps onto the place where she holds is due there on the hold's first count, and
// leaves it on the last.
pub proof fn stays_for_her_hold(walk: Walk, at: Size, dancer: Int, step: Size) {
  require at < walk.holds.size and 0 < step < walk.footfalls.size - 1
  require walk.footfalls[step - 1] < walk.footfalls[step]

  spec hold = walk.holds[at]
  spec steps = beat.spec_steps_at(walk.holds, hold.from * ticks_per_count)

  require steps == walk.spec_start(dancer) + step * ticks_per_count

  claim walk.spec_along(dancer, hold.from * ticks_per_count) == walk.footfalls[step]
  claim walk.spec_arrival(dancer, walk.footfalls[step]) == hold.from * ticks_per_count
  claim walk.spec_departure(dancer, walk.footfalls[step])
    == (hold.from + hold.counts) * ticks_per_count

  beat.spans(walk.holds, walk.entry, at)
}

// A dancer who is on stage for no longer than she steps has no hold, and just takes her steps.
pub proof fn steps_straight_through(walk: Walk, dancer: Int, time: Int) {
  require walk.spec_exit(dancer) - walk.spec_entry(dancer) == walk.duration()
  require walk.spec_entry(dancer) <= time <= walk.spec_exit(dancer)
  claim walk.spec_along(dancer, time) == walk.spec_along_after(time - walk.spec_entry(dancer))

  beat.keeps_pace(walk.holds, walk.spec_entry(dancer), time)
  beat.keeps_pace(walk.holds, time, walk.spec_exit(dancer))
}
