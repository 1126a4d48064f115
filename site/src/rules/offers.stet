// Tries each entry delay for one file, with the others left as they are.
import ./crossings { Crossing }
import ./dance_file { Delay, longest_delay }
import ./gaps
import ./piece { Gap, Limits, Piece, ticks_per_count }
import ./plan { Pattern, Problem }
import ./trail { Trail }
import ./walk { Walk }
import ./zipper

// How well the files thread: how many crossings are zippers, how many times a dancer goes between
// two of another file, and the tightest gap of all. A pause only counts toward the gap.
// `threaded_gaps` has the gap of each crossing where someone goes between two others.
pub data Threading {
  zippers: Int = 0,
  threaded: Int = 0,
  gap: Int? = none,
  threaded_gaps: List<Int> = [],
}

pub fn Threading.of(crossings: [Crossing], walks: [Walk]) -> Threading {
  // A pause is never a zipper, and nobody goes between two others in it.
  claim result.zippers <= crossings.count(it => it.kind != :pause)
  claim if crossings.all(it => it.kind == :pause) { result.threaded == 0 }

  // The tightest gap is the widest that every crossing keeps.
  claim every gap: Gap {
    ((result.gap else gap) >= gap) == every crossing in crossings {
      gaps.keeps_gap(crossing, walks[crossing.first], walks[crossing.second], gap)
    }
  }

  var total = Threading {}
  for crossing in crossings {
    turns = plan.turns_at(crossing, walks)
    (threaded, gap) = (zipper.threaded(crossing, turns), plan.gap_at(crossing, walks))
    total.add(Threading {
      zippers: if zipper.weave(crossing, turns) == :zipper { 1 } else { 0 },
      threaded,
      gap,
      threaded_gaps: if threaded > 0 and gap is some(ticks) { [ticks] } else { [] },
    })
  }

  total
}

pub fn Threading.add(edit self, more: Threading) {
  @zippers += more.zippers
  @threaded += more.threaded
  @gap = if @gap is some(own) { some(min(own, more.gap else own)) } else { more.gap }
  @threaded_gaps.extend(more.threaded_gaps)
}

// The order of the README: the most zippers, then the most goings between, then the widest gap,
// and then the widest gaps where someone goes between two others, from the tightest up.
spec fn Threading.spec_rank(self) -> (Int, Int, Int, [Int]) {
  tightest = if @threaded > 0 and @gap is some(gap) { gap / 25 } else { 0 }
  (@zippers, @threaded, tightest, @threaded_gaps.sorted().map(gap => gap / 25) + [Int.max_value()])
}

// The greater is the better, part by part. Gaps are in quarters of a count, since nobody would wait
// for less. The `tightest_gap` is 0 if nobody goes between two others, where a wider one is only a
// longer wait. The `threaded_gaps` go from the tightest up, and end with the widest gap there is,
// which stands for all the other crossings and the pauses.
pub data Rank { zippers: Int, threaded: Int, tightest_gap: Int, threaded_gaps: List<Int> }
pub Rank is Ordered

spec fn Rank.parts(self) -> (Int, Int, Int, [Int]) {
  (@zippers, @threaded, @tightest_gap, @threaded_gaps)
}

pub fn Threading.rank(self) -> Rank {
  claim result.parts() == @spec_rank()

  Rank {
    zippers: @zippers,
    threaded: @threaded,
    tightest_gap: if @threaded > 0 { quarters(@gap else 0) } else { 0 },
    threaded_gaps: @threaded_gaps.sorted().map(quarters) + [Int.max_value()],
  }
}

fn quarters(gap: Int) -> Int { gap * 4 / ticks_per_count }

// A refusal gives the longest stride if that's too long, then the tightest gap, and then the
// closest pass.
pub type Outcome = offered(Threading) | refused(Problem) | misses_pin | misses_hold

pub spec fn is_safe(piece: Piece, pattern: Pattern) -> Bool {
  plan.is_safe(pattern.crossings, pattern.trails(), pattern.walks(piece), piece.limits)
}

spec fn is_tightest(at: Size, gap: Int, crossings: [Crossing], walks: [Walk]) -> Bool {
  at < crossings.size and every asked: Gap {
    if asked <= gap {
      every crossing in crossings { plan.has_gap(crossing, walks, asked) }
    } else {
      not plan.has_gap(crossings[at], walks, asked)
    }
  }
}

spec fn is_longest(file: Size, stride: Int, walks: [Walk]) -> Bool {
  file < walks.size
    and walks[file].takes_a_step_of(stride)
    and every walk in walks { walk.keeps_within(stride) }
}

// The outcome of each delay from 0 up. A delay is offered if the whole piece is then safe, and only
// then.
pub fn try_delays(piece: Piece, pattern: Pattern, file: Size) -> List<Outcome> {
  claim result.size == longest_delay + 1
  claim every delay: Delay {
    (result[delay] is :offered(_))
      == (piece.delayed(file, delay) is some(delayed) and is_safe(delayed, pattern))
  }

  // One that's too late says so, and gives a missed pin before a missed hold.
  claim every delay: Delay {
    spec own = piece.files[file]
    (result[delay] is :misses_pin) == own.misses_pin(own.cue + delay)
      and (result[delay] is :misses_pin | :misses_hold) == (piece.delayed(file, delay) is none)
  }

  // An offer is ranked by how the piece threads with that delay.
  claim every delay: Delay {
    if result[delay] is :offered(threading) and piece.delayed(file, delay) is some(delayed) {
      threading == Threading.of(pattern.crossings, pattern.walks(delayed))
    }
  }

  // One that's refused for a stride gives the longest of the piece, and names a file that takes it.
  claim every delay: Delay {
    if result[delay] is :refused(:too_long(named, stride))
        and piece.delayed(file, delay) is some(delayed) {
      is_longest(named, stride, pattern.walks(delayed))
    }
  }

  // One that's refused for a gap gives the widest that every crossing keeps, and names a crossing
  // that keeps no more. So asking for that gap is enough.
  claim every delay: Delay {
    if result[delay] is :refused(:too_close(at, gap))
        and piece.delayed(file, delay) is some(delayed) {
      is_tightest(at, gap, pattern.crossings, pattern.walks(delayed))
    }
  }

  // One that's refused for a brush has no other problem, and gives the closest pass of all.
  claim every delay: Delay {
    if result[delay] is :refused(:brush(brush)) and piece.delayed(file, delay) is some(delayed) {
      plan.keeps_time(pattern.crossings, pattern.walks(delayed), piece.limits)
        and brush.is_closest(pattern.trails(), pattern.walks(delayed))
    }
  }

  trails = pattern.trails()
  List.filled_by(longest_delay + 1, delay => try_delay(piece, pattern, trails, file, delay))
}

fn try_delay(piece: Piece, pattern: Pattern, trails: [Trail], file: Size, delay: Delay) -> Outcome {
  if piece.files[file].misses_pin(piece.files[file].cue + delay) { return :misses_pin }
  delayed = piece.delayed(file, delay) else return :misses_hold
  walks = pattern.walks(delayed)
  match refusal(pattern.crossings, trails, walks, piece.limits) {
    some(problem) => :refused(problem)
    none => :offered(Threading.of(pattern.crossings, walks))
  }
}

fn refusal(crossings: [Crossing], trails: [Trail], walks: [Walk], limits: Limits) -> Problem? {
  claim (result is none) == plan.is_safe(crossings, trails, walks, limits)
  claim if result is some(:too_long(file, stride)) { is_longest(file, stride, walks) }
  claim if result is some(:too_close(at, gap)) { is_tightest(at, gap, crossings, walks) }
  claim if result is some(:brush(brush)) {
    plan.keeps_time(crossings, walks, limits) and brush.is_closest(trails, walks)
  }

  plan.problems(crossings, trails, walks, limits).min_by(problem => match problem {
    :too_long(_, stride) => -stride
    :too_close(_, gap) => gap
    :brush(_) => 0
  })
}

// The offered delay that threads best. Of several that are as good, it's the shortest.
pub fn best(outcomes: [Outcome]) -> Int? {
  claim if result is some(delay) { outcomes.get(delay) is some(:offered(_)) }
  claim (result is none) == every outcome in outcomes { outcome is not :offered(_) }
  claim if result is some(delay) and outcomes[delay] is :offered(starred) {
    every other, outcome in outcomes {
      if outcome is :offered(rival) {
        if other < delay {
          rival.spec_rank() < starred.spec_rank()
        } else {
          rival.spec_rank() <= starred.spec_rank()
        }
      }
    }
  }

  var chosen: Int? = none, best_rank = Threading {}.rank()
  for delay, outcome in outcomes {
    invariant if chosen is some(at) {
      0 <= at < delay
        and outcomes[at] is :offered(starred)
        and best_rank.parts() == starred.spec_rank()
    }

    invariant every other in 0..delay {
      if outcomes[other] is :offered(rival) {
        chosen is some(at)
          and if other < at {
            rival.spec_rank() < best_rank.parts()
          } else {
            rival.spec_rank() <= best_rank.parts()
          }
      }
    }

    :offered(threading) = outcome else continue
    if chosen is none or threading.rank() > best_rank {
      (chosen, best_rank) = (delay, threading.rank())
    }
  }

  chosen
}
