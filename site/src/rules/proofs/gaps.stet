// What follows from the rule for a crossing, for any two dancers who use it.
part of gaps

// The same one of them leaves each of its contacts at least the gap before the other comes.
pub proof fn one_goes_first(
  crossing: Crossing,
  first: Walk,
  second: Walk,
  one: Int,
  other: Int,
  gap: Int,
) {
  require keeps_gap(crossing, first, second, gap)
  require 0 <= one < first.dancers and 0 <= other < second.dancers
  require (crossing.first, one) != (crossing.second, other)
  claim (every at in crossing.contacts {
    second.spec_arrival(other, at.second) - first.spec_departure(one, at.first) >= gap
  })
    or every at in crossing.contacts {
      first.spec_arrival(one, at.first) - second.spec_departure(other, at.second) >= gap
    }

  prove are_apart(crossing, first, second, one, other, gap)
}

// So they never come to one within the gap of each other.
pub proof fn come_apart(
  crossing: Crossing,
  first: Walk,
  second: Walk,
  one: Int,
  other: Int,
  gap: Int,
) {
  require keeps_gap(crossing, first, second, gap)
  require 0 <= one < first.dancers and 0 <= other < second.dancers
  require (crossing.first, one) != (crossing.second, other)
  claim every at in crossing.contacts {
    (second.spec_arrival(other, at.second) - first.spec_arrival(one, at.first)).abs() >= gap
  }

  one_goes_first(crossing, first, second, one, other, gap)
}

// What the rule is for, from the side of a dancer who holds. At a crossing's contact, or wherever
// in a lane either of two dancers stands, the two are never there at one moment or within the gap
// of it.
pub proof fn nobody_walks_into_a_hold(
  crossing: Crossing,
  first: Walk,
  second: Walk,
  dancers: (Int, Int),
  times: (Int, Int),
  at: Contact,
  gap: Int,
) {
  spec one = dancers.0
  spec other = dancers.1

  require keeps_gap(crossing, first, second, gap)
    and (crossing.first, one) != (crossing.second, other)
  require 0 <= one < first.dancers and 0 <= other < second.dancers
  require is_timed(at, crossing, first, second, one, other)
  require first.spec_arrival(one, at.first) <= times.0 <= first.spec_departure(one, at.first)
  require second.spec_arrival(other, at.second)
    <= times.1
    <= second.spec_departure(other, at.second)

  claim (times.0 - times.1).abs() >= gap

  prove are_apart(crossing, first, second, one, other, gap)
}
