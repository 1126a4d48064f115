// How near dancers come to each other, anywhere on the stage. A time gap only covers places where
// curves meet, and not curves that run close by each other, or a file that bunches up.
import ./trail { Stretch, Trail, um_per_cm }
import ./walk { Stay, Walk }

part proofs/room

// Two dancers whose centers are nearer than this, in centimeters, can't pass even side on.
pub const shoulder_room = 30

pub data Performer { file: Size, dancer: Int }

// Two dancers at their nearest. The `distance` between their centers is to the nearest centimeter.
pub data Pass { one: Performer, other: Performer, time: Int, distance: Int }

// A pass is only a brush if it leaves too little room.
pub fn Pass.is_brush(self) -> Bool { @distance < shoulder_room }

// A file's way across the floor, and its steps along it.
pub data Route { file: Size, trail: read Trail, walk: read Walk }

fn Route.of(file: Size, trails: [Trail], walks: [Walk]) -> Route {
  Route { file, trail: trails[file], walk: walks[file] }
}

// The nearest that any two dancers come, if that's `under` so many centimeters. By default, it's
// however far that may be.
pub fn closest_pass(trails: [Trail], walks: [Walk], under: Int = across_any_stage) -> Pass? {
  claim (result is none) == all_stay_apart(trails, walks, under)
  claim if result is some(pass) { pass.distance < under and pass.is_closest(trails, walks) }

  var closest: Pass? = none
  for later in 0..walks.size {
    invariant if closest is some(pass) { pass.distance < under and pass.happens(trails, walks) }
    invariant every done in 0..later {
      stays_apart_from(done, done + 1, trails, walks, closest?.distance else under)
    }

    spec before = closest?.distance else under
    for earlier in 0..later + 1 {
      invariant (closest?.distance else under) <= before
      invariant stays_apart_from(later, earlier, trails, walks, closest?.distance else under)

      (first, second) = (Route.of(earlier, trails, walks), Route.of(later, trails, walks))
      closest = closer(closest, closest_of(first, second, reach(closest, under)))
    }
  }

  closest
}

// This is more centimeters than the largest stage has from corner to corner.
const across_any_stage = 5000

// The same for a dancer of one file and a dancer of another, or for two of one file.
pub fn closest_of(first: Route, second: Route, under: Int) -> Pass? {
  claim (result is none) == files_stay_apart(first, second, under)
  claim if result is some(pass) {
    pass.distance < under
      and pass.is_between(first, second)
      and files_stay_apart(first, second, pass.distance)
  }

  measured = couples(first, second)
  var closest: Pass? = none
  for i, (one, other) in measured {
    invariant if closest is some(pass) { pass.distance < under and pass.is_between(first, second) }

    invariant every done in measured[..i] {
      stay_apart(first, done.0, second, done.1, closest?.distance else under)
    }

    closest = closer(closest, pass_of(first, one, second, other, reach(closest, under)))
  }

  proof the_rest_repeat(first, second, measured, closest?.distance else under)
  closest
}

// The dancers who have to be measured. Everyone takes their leader's steps, so of those who never
// hold, any two only repeat the pass of the first two who enter with the same lag.
fn couples(first: Route, second: Route) -> List<(Int, Int)> {
  claim every couple in result { are_two(first, couple.0, second, couple.1) }
  claim every one in 0..first.walk.dancers {
    covers(result, first, one, second, second.walk.dancers)
  }

  (ones, others) = (times_on_stage(first.walk), times_on_stage(second.walk))
  var found = List<(Int, Int)>(), lags = Set<Int>()
  for one, hers in ones {
    for other, theirs in others {
      invariant every lag in lags { has_lag(found, first, second, lag) }
      invariant every done in 0..one { covers(found, first, done, second, second.walk.dancers) }
      invariant covers(found, first, one, second, other)

      if first.file == second.file and other <= one { continue }
      if hers.until < theirs.from or theirs.until < hers.from { continue }
      if hers.until - hers.from == first.walk.duration()
          and theirs.until - theirs.from == second.walk.duration() {
        if lags.has(theirs.from - hers.from) { continue }
        lags.add(theirs.from - hers.from)
      }

      found.push((one, other))
    }
  }

  found
}

fn times_on_stage(walk: Walk) -> List<Stay> {
  claim result.size == walk.dancers
  claim every dancer, stay in result {
    stay.from == walk.spec_entry(dancer) and stay.until == walk.spec_exit(dancer)
  }

  List.filled_by(walk.dancers, dancer => walk.on_stage(dancer))
}

// Of two passes that read the same, the earlier is the one to report.
fn closer(one: Pass?, other: Pass?) -> Pass? {
  (some(a), some(b)) = (one, other) else return if one is none { other } else { one }
  if (b.distance, b.time) < (a.distance, a.time) { other } else { one }
}

// What a pass has to be under, to be as close as the closest so far.
fn reach(closest: Pass?, under: Int) -> Int {
  if closest is some(pass) { pass.distance + 1 } else { under }
}

fn pass_of(first: Route, one: Int, second: Route, other: Int, under: Int) -> Pass? {
  proved require are_two(first, one, second, other)
  claim stay_apart(first, one, second, other, result?.distance else under)
  claim if result is some(pass) { pass.distance < under and pass.is_between(first, second) }

  (hers, theirs) = (first.walk.on_stage(one), second.walk.on_stage(other))
  (from, to) = (max(hers.from, theirs.from), min(hers.until, theirs.until))
  if from > to { return none }

  start = Look { time: from, cm: under, to_beat: least_of(under) }
  look = nearest(first, one, second, other, from, to, start)
  if look.cm == under { return none }
  Pass {
    one: Performer { file: first.file, dancer: one },
    other: Performer { file: second.file, dancer: other },
    time: look.time,
    distance: look.cm,
  }
}

// Distances that should come out equal may differ by this many micrometers.
const hair = 5

// A half goes up even if it's a hair short, so that one distance rounds alike in any direction.
fn whole_cm(um: Int) -> Int { (um + um_per_cm / 2 + hair) / um_per_cm }

// The fewest micrometers that round to so many centimeters.
fn least_of(cm: Int) -> Int { cm * um_per_cm - um_per_cm / 2 - hair }

// How far apart two dancers are at a `time`. A later tick is only nearer if it's under `to_beat`
// micrometers.
type Look { time: Int, cm: Int, to_beat: Int }
  claim nearest_cm(@to_beat) == @cm

// The tick on which they're nearest, unless none beats the `best` so far. Most of the time they're
// far apart, and that's ruled out in a few looks.
fn nearest(
  first: Route,
  one: Int,
  second: Route,
  other: Int,
  from: Int,
  to: Int,
  best: Look,
) -> Look {
  proved require from <= to
  claim result.to_beat <= best.to_beat
  claim every time in from..=to { distance(first, one, second, other, time) >= result.to_beat }
  claim result == best
    or (from <= result.time <= to
      and distance(first, one, second, other, result.time) < best.to_beat
      and result.cm == nearest_cm(distance(first, one, second, other, result.time)))

  (own, theirs) = (first.stretch(one, from, to), second.stretch(other, from, to))
  um = first.trail.clearance(own, second.trail, theirs)
  if um >= best.to_beat { return best }
  if from == to {
    cm = whole_cm(um)
    return Look { time: from, cm, to_beat: max(um - hair, least_of(cm)) }
  }

  middle = from + (to - from) / 2
  so_far = nearest(first, one, second, other, from, middle, best)
  nearest(first, one, second, other, middle + 1, to, so_far)
}

// The way that a dancer goes between two moments.
fn Route.stretch(self, dancer: Int, from: Int, to: Int) -> Stretch {
  claim result.from == @walk.spec_along(dancer, from) and result.to == @walk.spec_along(dancer, to)
  claim every time in from..=to { result.from <= @walk.spec_along(dancer, time) <= result.to }

  prove every time in from..=to {
    @walk.spec_along(dancer, from) <= @walk.spec_along(dancer, time) <= @walk.spec_along(dancer, to)
  } by {
    // She's between the two ends throughout, since she never goes back.
    walk.nobody_goes_back(@walk, dancer, from, time)
    walk.nobody_goes_back(@walk, dancer, time, to)
  }

  Stretch { from: @walk.along(dancer, from), to: @walk.along(dancer, to) }
}
