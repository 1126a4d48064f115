// How two files take turns at a crossing. That ranks the safe delays, but doesn't make one safe.
// Times are in ticks.
import ./crossings { Crossing }
import ./walk { Walk, stays_behind }

part proofs/zipper

// One dancer's going through a crossing. In a loop, `is_first` says that it's her first time. She
// comes at its `time`, and if she holds there, she stays `until` later.
pub data Turn { is_first: Bool, dancer: Int, time: Int, until: Int }

pub spec fn Turn.is_due(self, crossing: Crossing, first: Walk, second: Walk) -> Bool {
  at = crossing.contacts[0]
  if @is_first {
    0 <= @dancer < first.dancers
      and @time == first.spec_arrival(@dancer, at.first)
      and @until == first.spec_departure(@dancer, at.first)
  } else {
    0 <= @dancer < second.dancers
      and @time == second.spec_arrival(@dancer, at.second)
      and @until == second.spec_departure(@dancer, at.second)
  }
}

// Everyone who goes through a crossing, in the order in which they come.
pub fn turns(crossing: Crossing, first: Walk, second: Walk) -> List<Turn> {
  // Each dancer of each file goes through, when she's due at the crossing's first point.
  claim every turn in result { turn.is_due(crossing, first, second) }
  claim every one in 0..first.dancers {
    any turn in result { turn.is_first and turn.dancer == one }
  }

  claim every other in 0..second.dancers {
    any turn in result { not turn.is_first and turn.dancer == other }
  }

  claim result.size == first.dancers + second.dancers
  claim every i in 1..result.size { result[i - 1].time <= result[i].time }

  at = crossing.contacts[0]
  firsts = List.filled_by(first.dancers, dancer => {
    stay = first.stay_at(dancer, at.first)
    Turn { is_first: true, dancer, time: stay.from, until: stay.until }
  })

  seconds = List.filled_by(second.dancers, dancer => {
    stay = second.stay_at(dancer, at.second)
    Turn { is_first: false, dancer, time: stay.from, until: stay.until }
  })

  (firsts + seconds).sorted_by(turn => turn.time)
}

// When the last dancer has left.
pub fn end_of(turns: [Turn]) -> Int {
  turns.map(turn => turn.until).max() else panic("a file has at least one dancer")
}

// The places in `turns` at which one file hands over to the other.
fn handovers(crossing: Crossing, turns: [Turn]) -> List<Int> {
  var found = List<Int>()
  if has_no_handovers(crossing, turns) { return found }
  for i in 1..turns.size {
    if turns[i].is_first != turns[i - 1].is_first { found.push(i) }
  }

  found
}

// A dancer who comes to a pause and goes on hands over to nobody. Nor does she in her own
// file's loop or lane, if she has left it before the next one comes.
fn has_no_handovers(crossing: Crossing, turns: [Turn]) -> Bool {
  crossing.is_pause() or (crossing.is_loop() and turns.is_sorted_by(turn => turn.dancer))
}

// How many times a dancer goes through between two of the other file. The more, the more even.
pub fn threaded(crossing: Crossing, turns: [Turn]) -> Int {
  claim if crossing.kind == :pause { result == 0 }

  max(handovers(crossing, turns).size - 1, 0)
}

// In a zipper, the files take strict turns for as long as both are at the crossing.
pub table Weave | label: Str {
  zipper        | "Zipper"
  uneven        | "Uneven"
  apart         | "One, then the other"
  pause         | "Pause"
}

pub fn weave(crossing: Crossing, turns: [Turn]) -> Weave {
  claim (result == :pause) == (crossing.kind == :pause)

  if crossing.is_pause() { return :pause }
  found = handovers(crossing, turns)
  if found.size < 2 { return :apart }
  if found[found.size - 1] - found[0] == found.size - 1 { :zipper } else { :uneven }
}
