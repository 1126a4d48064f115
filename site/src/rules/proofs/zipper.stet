// What follows from how turns are counted.
part of zipper

// A file takes no turns with itself where each dancer has been through both ways before the next
// one comes, whatever the shape of the place.
pub proof fn one_at_a_time_is_no_zipper(crossing: Crossing, walk: Walk) {
  spec at = crossing.contacts[0]

  require crossing.first == crossing.second
  require every next in 1..walk.dancers {
    walk.due(next - 1, at.second) < walk.due(next, at.first)
      and walk.due(next - 1, at.first) < walk.due(next, at.second)
  }

  claim if passes(crossing, walk, walk) returns found {
    weave(crossing, found) != :zipper and threaded(crossing, found) == 0
  }

  prove every later in 0..walk.dancers {
    every earlier in 0..later {
      max(walk.due(earlier, at.first), walk.due(earlier, at.second))
        < min(walk.due(later, at.first), walk.due(later, at.second))
    }
  } by {
    stays_behind(walk, earlier, later - 1, at.first)
    stays_behind(walk, earlier, later - 1, at.second)
    stays_behind(walk, earlier, later, at.first)
    stays_behind(walk, earlier, later, at.second)
  }

  prove if passes(crossing, walk, walk) returns found {
    every i in 1..found.size { found[i - 1].dancer <= found[i].dancer }
  }
}
