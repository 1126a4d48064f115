// What it means for dancers to keep room, and what follows from it on the floor.
part of room

// The rule for a piece: no two dancers, of one file or of two, are ever too near to pass.
pub spec fn keeps_room(trails: [Trail], walks: [Walk]) -> Bool {
  all_stay_apart(trails, walks, shoulder_room)
}

spec fn all_stay_apart(trails: [Trail], walks: [Walk], cm: Int) -> Bool {
  every later in 0..walks.size { stays_apart_from(later, later + 1, trails, walks, cm) }
}

// Whether one file stays apart from the first few, which may include itself.
spec fn stays_apart_from(later: Size, few: Int, trails: [Trail], walks: [Walk], cm: Int) -> Bool {
  every earlier in 0..few {
    earlier <= later < min(walks.size, trails.size)
      and files_stay_apart(Route.of(earlier, trails, walks), Route.of(later, trails, walks), cm)
  }
}

pub spec fn files_stay_apart(first: Route, second: Route, cm: Int) -> Bool {
  every one in 0..first.walk.dancers {
    every other in 0..second.walk.dancers {
      if are_two(first, one, second, other) { stay_apart(first, one, second, other, cm) }
    }
  }
}

// Two of one file are given with the one who's ahead first.
spec fn are_two(first: Route, one: Int, second: Route, other: Int) -> Bool {
  0 <= one < first.walk.dancers
    and 0 <= other < second.walk.dancers
    and (first.file != second.file or one < other)
}

// Whether two dancers are at least so many centimeters apart on every tick that both are on stage.
spec fn stay_apart(first: Route, one: Int, second: Route, other: Int, cm: Int) -> Bool {
  from = max(first.walk.spec_entry(one), second.walk.spec_entry(other))
  to = min(first.walk.spec_exit(one), second.walk.spec_exit(other))
  every time in from..=to { nearest_cm(distance(first, one, second, other, time)) >= cm }
}

spec fn distance(first: Route, one: Int, second: Route, other: Int, time: Int) -> Int {
  first.trail.distance(
    first.walk.spec_along(one, time),
    second.trail,
    second.walk.spec_along(other, time),
  )
}

spec fn nearest_cm(um: Int) -> Int { (um + 5000 + hair).floor_div(10_000) }

spec fn never_holds(route: Route, dancer: Int) -> Bool {
  route.walk.spec_exit(dancer) - route.walk.spec_entry(dancer) == route.walk.duration()
}

// How many ticks after one dancer another enters.
spec fn lag_of(first: Route, one: Int, second: Route, other: Int) -> Int {
  second.walk.spec_entry(other) - first.walk.spec_entry(one)
}

// Whether any of the couples who never hold have that lag.
spec fn has_lag(couples: [(Int, Int)], first: Route, second: Route, lag: Int) -> Bool {
  any couple in couples {
    never_holds(first, couple.0)
      and never_holds(second, couple.1)
      and lag_of(first, couple.0, second, couple.1) == lag
  }
}

// Whether the couples have every pass of one dancer with the leading `others` of the second file.
spec fn covers(couples: [(Int, Int)], first: Route, one: Int, second: Route, others: Int) -> Bool {
  every other in 0..others {
    not are_two(first, one, second, other)
      or first.walk.spec_exit(one) < second.walk.spec_entry(other)
      or second.walk.spec_exit(other) < first.walk.spec_entry(one)
      or (any couple in couples { couple.0 == one and couple.1 == other })
      or (never_holds(first, one)
        and never_holds(second, other)
        and has_lag(couples, first, second, lag_of(first, one, second, other)))
  }
}

// Two dancers who never hold make the same pass as any others who enter with their lag.
proof fn passes_alike(
  first: Route,
  one: Int,
  second: Route,
  other: Int,
  like: (Int, Int),
  cm: Int,
) {
  require never_holds(first, one) and never_holds(second, other)
  require never_holds(first, like.0) and never_holds(second, like.1)
  require lag_of(first, one, second, other) == lag_of(first, like.0, second, like.1)
  require stay_apart(first, like.0, second, like.1, cm)
  claim stay_apart(first, one, second, other, cm)

  spec shift = first.walk.spec_entry(like.0) - first.walk.spec_entry(one)
  spec from = max(first.walk.spec_entry(one), second.walk.spec_entry(other))
  spec to = min(first.walk.spec_exit(one), second.walk.spec_exit(other))
  prove every time in from..=to { nearest_cm(distance(first, one, second, other, time)) >= cm } by {
    // All four just take their steps, so those two are where these are, a shift later.
    walk.steps_straight_through(first.walk, one, time)
    walk.steps_straight_through(second.walk, other, time)
    walk.steps_straight_through(first.walk, like.0, time + shift)
    walk.steps_straight_through(second.walk, like.1, time + shift)
  }
}

proof fn the_rest_repeat(first: Route, second: Route, couples: [(Int, Int)], cm: Int) {
  require every one in 0..first.walk.dancers {
    covers(couples, first, one, second, second.walk.dancers)
  }

  require every couple in couples { stay_apart(first, couple.0, second, couple.1, cm) }
  claim files_stay_apart(first, second, cm)

  prove every one in 0..first.walk.dancers {
    every other in 0..second.walk.dancers {
      every like in couples {
        if never_holds(first, one)
            and never_holds(second, other)
            and never_holds(first, like.0)
            and never_holds(second, like.1)
            and lag_of(first, one, second, other) == lag_of(first, like.0, second, like.1) {
          stay_apart(first, one, second, other, cm)
        }
      }
    }
  } by {
    passes_alike(first, one, second, other, like, cm)
  }
}

// Whether its two dancers are both on stage at its time, and just that far apart.
pub spec fn Pass.is_between(self, first: Route, second: Route) -> Bool {
  (@one.file, @other.file) == (first.file, second.file)
    and are_two(first, @one.dancer, second, @other.dancer)
    and first.walk.spec_entry(@one.dancer) <= @time <= first.walk.spec_exit(@one.dancer)
    and second.walk.spec_entry(@other.dancer) <= @time <= second.walk.spec_exit(@other.dancer)
    and @distance == nearest_cm(distance(first, @one.dancer, second, @other.dancer, @time))
}

spec fn Pass.happens(self, trails: [Trail], walks: [Walk]) -> Bool {
  @one.file <= @other.file < min(walks.size, trails.size)
    and @is_between(Route.of(@one.file, trails, walks), Route.of(@other.file, trails, walks))
}

pub spec fn Pass.is_closest(self, trails: [Trail], walks: [Walk]) -> Bool {
  @happens(trails, walks) and all_stay_apart(trails, walks, @distance)
}

// What the rule is for, from a dancer's side. Whenever she's on stage, anyone else who is there is
// at least 29.5 cm away, but for a hair.
pub proof fn nobody_brushes(
  trails: [Trail],
  walks: [Walk],
  one: Performer,
  other: Performer,
  time: Int,
) {
  require keeps_room(trails, walks) and one != other
  require max(one.file, other.file) < min(walks.size, trails.size)

  spec hers = walks[one.file]
  spec theirs = walks[other.file]

  require 0 <= one.dancer < hers.dancers and hers.is_on_stage(one.dancer, time)
  require 0 <= other.dancer < theirs.dancers and theirs.is_on_stage(other.dancer, time)

  claim trails[one.file].distance(
    hers.along(one.dancer, time),
    trails[other.file],
    theirs.along(other.dancer, time),
  ) >= 294_995

  spec first = Route.of(one.file, trails, walks)
  spec second = Route.of(other.file, trails, walks)
  if (one.file, one.dancer) < (other.file, other.dancer) {
    prove stay_apart(first, one.dancer, second, other.dancer, shoulder_room)
  } else {
    prove stay_apart(second, other.dancer, first, one.dancer, shoulder_room)
  }
}

// Nor is anyone blamed for a pass that doesn't happen.
pub proof fn the_closest_pass_is_real(pass: Pass, trails: [Trail], walks: [Walk]) {
  require max(pass.one.file, pass.other.file) < min(walks.size, trails.size)
  require pass.is_closest(trails, walks)

  spec hers = walks[pass.one.file]
  spec theirs = walks[pass.other.file]
  claim pass.one != pass.other
  claim hers.is_on_stage(pass.one.dancer, pass.time)
    and theirs.is_on_stage(pass.other.dancer, pass.time)
  claim pass.distance == nearest_cm(
    trails[pass.one.file].distance(
      hers.along(pass.one.dancer, pass.time),
      trails[pass.other.file],
      theirs.along(pass.other.dancer, pass.time),
    )
  )
}
