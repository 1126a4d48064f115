// What follows from how turns are counted.
part of zipper

// A file takes no turns with itself where each dancer has been through both ways before the next
// one comes, whatever the shape of the place.
pub proof fn one_at_a_time_is_no_zipper(crossing: Crossing, walk: Walk) {
  spec at = crossing.contacts[0]

  require crossing.first == crossing.second
  require every next in 1..walk.dancers {
    walk.spec_arrival(next - 1, at.second) < walk.spec_arrival(next, at.first)
      and walk.spec_arrival(next - 1, at.first) < walk.spec_arrival(next, at.second)
  }

  claim if turns(crossing, walk, walk) returns found {
    weave(crossing, found) != :zipper and threaded(crossing, found) == 0
  }

  prove every later in 0..walk.dancers {
    every earlier in 0..later {
      max(walk.spec_arrival(earlier, at.first), walk.spec_arrival(earlier, at.second))
        < min(walk.spec_arrival(later, at.first), walk.spec_arrival(later, at.second))
    }
  } by {
    stays_behind(walk, earlier, later - 1, at.first)
    stays_behind(walk, earlier, later - 1, at.second)
    stays_behind(walk, earlier, later, at.first)
    stays_behind(walk, earlier, later, at.second)
  }

  prove if turns(crossing, walk, walk) returns found {
    every i in 1..found.size { found[i - 1].dancer <= found[i].dancer }
  }
}
