// The time between two dancers at a crossing, which safety rests on. Times are in ticks.
import ./crossings { Contact, Crossing, Link, Way }
import ./piece { Gap, ticks_per_count }
import ./walk { Stay, Walk }

part proofs/gaps

// The rule for a crossing: any two dancers who use it are at least `gap` apart.
pub spec fn keeps_gap(crossing: Crossing, first: Walk, second: Walk, gap: Int) -> Bool {
  every one in 0..first.dancers { is_clear(crossing, first, second, one, second.dancers, gap) }
}

// Whether one dancer of the first file is apart from the leading `others` of the second. In her own
// file's loop, she needn't be apart from herself.
spec fn is_clear(
  crossing: Crossing,
  first: Walk,
  second: Walk,
  one: Int,
  others: Int,
  gap: Int,
) -> Bool {
  every other in 0..others {
    (crossing.first, one) == (crossing.second, other)
      or are_apart(crossing, first, second, one, other, gap)
  }
}

// One of the two leaves every point of the crossing at least `gap` before the other comes to it.
// That it's the same one throughout stops them from meeting head on in a shared lane.
spec fn are_apart(
  crossing: Crossing,
  first: Walk,
  second: Walk,
  one: Int,
  other: Int,
  gap: Int,
) -> Bool {
  (every at: Contact {
    if is_timed(at, crossing, first, second, one, other) {
      ahead_by(at, first, second, one, other) >= gap
    }
  })
    or (every at: Contact {
      if is_timed(at, crossing, first, second, one, other) {
        behind_by(at, first, second, one, other) >= gap
      }
    })
}

// From one dancer's leaving a point to the other's coming, and the other way round.
spec fn ahead_by(at: Contact, first: Walk, second: Walk, one: Int, other: Int) -> Int {
  second.spec_arrival(other, at.second) - first.spec_departure(one, at.first)
}

spec fn behind_by(at: Contact, first: Walk, second: Walk, one: Int, other: Int) -> Int {
  first.spec_arrival(one, at.first) - second.spec_departure(other, at.second)
}

// Two dancers are timed at a crossing's contacts, and at any other point of it where either holds.
spec fn is_timed(
  at: Contact,
  crossing: Crossing,
  first: Walk,
  second: Walk,
  one: Int,
  other: Int,
) -> Bool {
  crossing.contacts.has(at)
    or holds_on(at, crossing.links, :first, first, one)
    or holds_on(at, crossing.links, :second, second, other)
}

spec fn holds_on(at: Contact, links: [Link], way: Way, walk: Walk, dancer: Int) -> Bool {
  any hold in walk.holds {
    walk.spec_stands_in(dancer, hold) and any link in links {
      link.has(at, way, walk.spec_along(dancer, hold.from * ticks_per_count))
    }
  }
}

// The points of a crossing at which a dancer holds, on one of the ways through it.
fn halts(crossing: Crossing, way: Way, walk: Walk, dancer: Int) -> List<Contact> {
  claim every at: Contact {
    result.has(at) == holds_on(at, crossing.links, way, walk, dancer)
  }

  var found = List<Contact>()
  for hold in walk.holds {
    if not walk.stands_in(dancer, hold) { continue }
    along = walk.along(dancer, hold.from * ticks_per_count)
    for link in crossing.links { found.push(link.point_at(way, along) else continue) }
  }

  found
}

// The shortest time between two dancers at a crossing. It's none for a soloist's own loop.
pub fn tightest_gap(crossing: Crossing, first: Walk, second: Walk) -> Int? {
  claim every gap: Gap {
    keeps_gap(crossing, first, second, gap) == ((result else gap) >= gap)
  }

  timing = Timing.of(crossing, first, second)
  var tightest: Int? = none
  for one in 0..first.dancers {
    invariant every gap: Gap {
      ((tightest else gap) >= gap)
        == every done in 0..one { is_clear(crossing, first, second, done, second.dancers, gap) }
    }

    spec before = tightest
    for other in 0..second.dancers {
      invariant every gap: Gap {
        ((tightest else gap) >= gap)
          == ((before else gap) >= gap and is_clear(crossing, first, second, one, other, gap))
      }

      if crossing.is_loop() and one == other { continue }
      between = timing.gap_between(crossing, first, second, one, other)

      // Nothing is tighter than a collision.
      if between == 0 { return 0 }
      tightest = min(between, tightest else between)
    }
  }

  tightest
}

// Everyone takes their leader's steps, so without holds, nobody else has to be timed. But a hold
// finds each dancer at another place.
type Timing = by_leaders(HeadStart) | by_dancers(firsts: List<Visit>, seconds: List<Visit>)

spec fn Timing.is_of(self, crossing: Crossing, first: Walk, second: Walk) -> Bool {
  match self {
    :by_leaders(head_start) => first.holds.is_empty()
      and second.holds.is_empty()
      and head_start.is_of(crossing, first, second)
    :by_dancers(firsts, seconds) =>
      are_visits(firsts, crossing, :first, first) and are_visits(seconds, crossing, :second, second)
  }
}

fn Timing.of(crossing: Crossing, first: Walk, second: Walk) -> Timing {
  claim result.is_of(crossing, first, second)

  if first.holds.is_empty() and second.holds.is_empty() {
    return :by_leaders(HeadStart.of(crossing, first, second))
  }

  :by_dancers(visits(crossing, :first, first), visits(crossing, :second, second))
}

fn Timing.gap_between(
  self,
  crossing: Crossing,
  first: Walk,
  second: Walk,
  one: Int,
  other: Int,
) -> Int {
  proved require @is_of(crossing, first, second)
  claim every gap: Gap {
    are_apart(crossing, first, second, one, other, gap) == (result >= gap)
  }

  match self {
    :by_leaders(head_start) => head_start.gap_between(crossing, first, second, one, other)
    :by_dancers(firsts, seconds) =>
      gap_of(crossing, first, one, firsts[one], second, other, seconds[other])
  }
}

// One dancer's stay at each contact of a crossing, and the points of it at which she holds.
data Visit { stays: List<Stay>, halts: List<Contact> }

spec fn Visit.is_of(self, crossing: Crossing, way: Way, walk: Walk, dancer: Int) -> Bool {
  @stays.size == crossing.contacts.size
    and (every i, at in crossing.contacts {
      @stays[i].from == walk.spec_arrival(dancer, at.along(way))
        and @stays[i].until == walk.spec_departure(dancer, at.along(way))
    })
    and every at: Contact {
      @halts.has(at) == holds_on(at, crossing.links, way, walk, dancer)
    }
}

spec fn are_visits(all: [Visit], crossing: Crossing, way: Way, walk: Walk) -> Bool {
  all.size == walk.dancers
    and every dancer, visit in all { visit.is_of(crossing, way, walk, dancer) }
}

fn visits(crossing: Crossing, way: Way, walk: Walk) -> List<Visit> {
  claim are_visits(result, crossing, way, walk)

  steps = crossing.contacts.map(at => walk.time_to(at.along(way)))
  List.filled_by(walk.dancers, dancer => {
    stays = steps.map(since_entry => walk.stay(dancer, since_entry))
    Visit { stays, halts: halts(crossing, way, walk, dancer) }
  })
}

// The least by which she's ahead at any point, or else the least by which she's behind.
fn gap_of(
  crossing: Crossing,
  first: Walk,
  one: Int,
  hers: Visit,
  second: Walk,
  other: Int,
  theirs: Visit,
) -> Int {
  proved require hers.is_of(crossing, :first, first, one)
  proved require theirs.is_of(crossing, :second, second, other)
  claim every gap: Gap {
    are_apart(crossing, first, second, one, other, gap) == (result >= gap)
  }

  var ahead = Int.max_value(), behind = Int.max_value()
  for i, own in hers.stays {
    invariant every gap: Gap {
      (ahead >= gap)
        == every done in crossing.contacts[..i] { ahead_by(done, first, second, one, other) >= gap }
    }

    invariant every gap: Gap {
      (behind >= gap) == every done in crossing.contacts[..i] {
        behind_by(done, first, second, one, other) >= gap
      }
    }

    ahead = min(ahead, theirs.stays[i].from - own.until)
    behind = min(behind, own.from - theirs.stays[i].until)
  }

  spec ahead_before = ahead
  spec behind_before = behind
  both = hers.halts + theirs.halts
  for i, at in both {
    invariant every gap: Gap {
      (ahead >= gap)
        == (ahead_before >= gap
          and every done in both[..i] { ahead_by(done, first, second, one, other) >= gap })
    }

    invariant every gap: Gap {
      (behind >= gap)
        == (behind_before >= gap
          and every done in both[..i] { behind_by(done, first, second, one, other) >= gap })
    }

    (own, their) = (first.stay_at(one, at.first), second.stay_at(other, at.second))
    ahead = min(ahead, their.from - own.until)
    behind = min(behind, own.from - their.until)
  }

  prove every at: Contact {
    is_timed(at, crossing, first, second, one, other) == (crossing.contacts.has(at) or both.has(at))
  }

  max(0, max(ahead, behind))
}

// The least and the most by which the first file's leader is ahead of the second's, over the points
// of a crossing.
data HeadStart { least: Int, most: Int }

fn head_start_at(at: Contact, first: Walk, second: Walk) -> Int {
  claim result == spec_head_start_at(at, first, second)

  second.arrival(0, at.second) - first.arrival(0, at.first)
}

spec fn spec_head_start_at(at: Contact, first: Walk, second: Walk) -> Int {
  second.spec_arrival(0, at.second) - first.spec_arrival(0, at.first)
}

spec fn HeadStart.is_of(self, crossing: Crossing, first: Walk, second: Walk) -> Bool {
  (every at in crossing.contacts { @least <= spec_head_start_at(at, first, second) <= @most })
    and (any at in crossing.contacts { spec_head_start_at(at, first, second) == @least })
    and (any at in crossing.contacts { spec_head_start_at(at, first, second) == @most })
}

fn HeadStart.of(crossing: Crossing, first: Walk, second: Walk) -> HeadStart {
  claim result.is_of(crossing, first, second)

  starts = crossing.contacts.map(at => head_start_at(at, first, second))
  HeadStart {
    least: starts.min() else panic("no contact"),
    most: starts.max() else panic("no contact"),
  }
}

fn HeadStart.gap_between(
  self,
  crossing: Crossing,
  first: Walk,
  second: Walk,
  one: Int,
  other: Int,
) -> Int {
  proved require @is_of(crossing, first, second)
  proved require first.holds.is_empty() and second.holds.is_empty()
  claim every gap: Gap {
    are_apart(crossing, first, second, one, other, gap) == (result >= gap)
  }

  shift = (second.lag(other) - first.lag(one)) * ticks_per_count
  max(0, max(@least + shift, -(@most + shift)))
}
