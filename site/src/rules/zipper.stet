// How two files take turns at a crossing. That ranks the safe delays, but doesn't make one safe.
// Times are in ticks.
import ./crossings { Crossing }
import ./walk { Walk, stays_behind }

part proofs/zipper

// One dancer's going through a crossing. In a loop, `is_first` says that it's her first time. She
// comes at its `time`, and if she holds there, she stays `until` later.
pub data Pass { is_first: Bool, dancer: Int, time: Int, until: Int }

pub spec fn Pass.is_due(self, crossing: Crossing, first: Walk, second: Walk) -> Bool {
  at = crossing.contacts[0]
  if @is_first {
    0 <= @dancer < first.dancers
      and @time == first.spec_arrival(@dancer, at.first)
      and @until == first.spec_departure(@dancer, at.first)
  } else {
    0 <= @dancer < second.dancers
      and @time == second.spec_arrival(@dancer, at.second)
      and @until == second.spec_departure(@dancer, at.second)
  }
}

// Everyone who goes through a crossing, in the order in which they come.
pub fn passes(crossing: Crossing, first: Walk, second: Walk) -> List<Pass> {
  // Each dancer of each file goes through, when she's due at the crossing's first point.
  claim every pass in result { pass.is_due(crossing, first, second) }
  claim every one in 0..first.dancers {
    any pass in result { pass.is_first and pass.dancer == one }
  }

  claim every other in 0..second.dancers {
    any pass in result { not pass.is_first and pass.dancer == other }
  }

  claim result.size == first.dancers + second.dancers
  claim every i in 1..result.size { result[i - 1].time <= result[i].time }

  at = crossing.contacts[0]
  firsts = List.filled_by(first.dancers, dancer => {
    stay = first.stay_at(dancer, at.first)
    Pass { is_first: true, dancer, time: stay.from, until: stay.until }
  })

  seconds = List.filled_by(second.dancers, dancer => {
    stay = second.stay_at(dancer, at.second)
    Pass { is_first: false, dancer, time: stay.from, until: stay.until }
  })

  (firsts + seconds).sorted_by(pass => pass.time)
}

// When the last dancer has left.
pub fn end_of(passes: [Pass]) -> Int {
  passes.map(pass => pass.until).max() else panic("a file has at least one dancer")
}

// The places in `passes` at which the turn goes to the other file.
fn handovers(crossing: Crossing, passes: [Pass]) -> List<Int> {
  var found = List<Int>()
  if has_no_turns(crossing, passes) { return found }
  for i in 1..passes.size {
    if passes[i].is_first != passes[i - 1].is_first { found.push(i) }
  }

  found
}

// A dancer who comes to a pause and goes on takes no turn with anyone. Nor does she in her own
// file's loop or lane, if she has left it before the next one comes.
fn has_no_turns(crossing: Crossing, passes: [Pass]) -> Bool {
  crossing.is_pause() or (crossing.is_loop() and passes.is_sorted_by(pass => pass.dancer))
}

// How many times a dancer goes through between two of the other file. The more, the more even.
pub fn threaded(crossing: Crossing, passes: [Pass]) -> Int {
  claim if crossing.kind == :pause { result == 0 }

  max(handovers(crossing, passes).size - 1, 0)
}

// In a zipper, the files take strict turns for as long as both are at the crossing.
pub table Weave | label: Str {
  zipper        | "Zipper"
  uneven        | "Uneven"
  apart         | "One, then the other"
  pause         | "Pause"
}

pub fn weave(crossing: Crossing, passes: [Pass]) -> Weave {
  claim (result == :pause) == (crossing.kind == :pause)

  if crossing.is_pause() { return :pause }
  turns = handovers(crossing, passes)
  if turns.size < 2 { return :apart }
  if turns[turns.size - 1] - turns[0] == turns.size - 1 { :zipper } else { :uneven }
}
