// How near dancers come to each other, anywhere on the stage. A time gap only covers places where
// curves meet, and not curves that run close by each other, or a file that bunches up.
import ./piece { ticks_per_count }
import ./trail { Stretch, Trail, um_per_cm }
import ./walk { Walk }

part proofs/room

// Two dancers whose centers are nearer than this, in centimeters, can't pass even side on.
pub const shoulder_room = 30

pub data Performer { file: Size, dancer: Int }

// Two dancers at their nearest. The `distance` between their centers is to the nearest centimeter.
pub data Brush { one: Performer, other: Performer, time: Int, distance: Int }

pub fn Brush.is_tight(self) -> Bool { @distance < shoulder_room }

// A file's way across the floor, and its steps along it.
pub data Route { file: Size, trail: read Trail, walk: read Walk }

fn Route.of(file: Size, trails: [Trail], walks: [Walk]) -> Route {
  Route { file, trail: trails[file], walk: walks[file] }
}

// The nearest that any two dancers come, if that's `under` so many centimeters. By default, it's
// however far that may be.
pub fn closest_pass(trails: [Trail], walks: [Walk], under: Int = across_any_stage) -> Brush? {
  claim (result is none) == all_stay_apart(trails, walks, under)
  claim if result is some(brush) { brush.distance < under and brush.is_closest(trails, walks) }

  var closest: Brush? = none
  for later in 0..walks.size {
    invariant if closest is some(brush) { brush.distance < under and brush.happens(trails, walks) }
    invariant every done in 0..later {
      stays_apart_from(done, done + 1, trails, walks, closest?.distance else under)
    }

    spec before = closest?.distance else under
    for earlier in 0..later + 1 {
      invariant (closest?.distance else under) <= before
      invariant stays_apart_from(later, earlier, trails, walks, closest?.distance else under)

      (first, second) = (Route.of(earlier, trails, walks), Route.of(later, trails, walks))
      closest = closer(closest, closest_of(first, second, reach(closest, under)))
    }
  }

  closest
}

// This is more centimeters than the largest stage has from corner to corner.
const across_any_stage = 5000

// The same for a dancer of one file and a dancer of another, or for two of one file.
pub fn closest_of(first: Route, second: Route, under: Int) -> Brush? {
  claim (result is none) == files_stay_apart(first, second, under)
  claim if result is some(brush) {
    brush.distance < under
      and brush.is_between(first, second)
      and files_stay_apart(first, second, brush.distance)
  }

  by_lag = couples(first, second)
  var closest: Brush? = none
  for lag, couple in by_lag {
    invariant if closest is some(brush) {
      brush.distance < under and brush.is_between(first, second)
    }

    invariant every done, _ in by_lag {
      _rest.has(done) or stay_apart(first, second, done, closest?.distance else under)
    }

    closest =
      closer(closest, pass_of(first, couple.0, second, couple.1, lag, reach(closest, under)))
  }

  prove every lag, _ in by_lag { stay_apart(first, second, lag, closest?.distance else under) }
  prove files_stay_apart(first, second, closest?.distance else under)
  closest
}

// The first two dancers who enter with each lag. Everyone takes their leader's steps, so any others
// only repeat their pass.
fn couples(first: Route, second: Route) -> Map<Int, (Int, Int)> {
  claim every lag, (one, other) in result {
    are_two(first, one, second, other) and lag == lag_of(first, one, second, other)
  }

  claim every one in 0..first.walk.dancers {
    every other in 0..second.walk.dancers {
      if are_two(first, one, second, other) { result.has(lag_of(first, one, second, other)) }
    }
  }

  var found = Map<Int, (Int, Int)>()
  for one in 0..first.walk.dancers {
    for other in 0..second.walk.dancers {
      if first.file == second.file and other <= one { continue }
      lag = (second.walk.entry_of(other) - first.walk.entry_of(one)) * ticks_per_count
      if not found.has(lag) { found[lag] = (one, other) }
    }
  }

  found
}

// Of two passes that read the same, the earlier is the one to report.
fn closer(one: Brush?, other: Brush?) -> Brush? {
  (some(a), some(b)) = (one, other) else return if one is none { other } else { one }
  if (b.distance, b.time) < (a.distance, a.time) { other } else { one }
}

// What a pass has to be under, to be as close as the closest so far.
fn reach(closest: Brush?, under: Int) -> Int {
  if closest is some(brush) { brush.distance + 1 } else { under }
}

fn pass_of(first: Route, one: Int, second: Route, other: Int, lag: Int, under: Int) -> Brush? {
  proved require are_two(first, one, second, other) and lag == lag_of(first, one, second, other)
  claim stay_apart(first, second, lag, result?.distance else under)
  claim if result is some(brush) { brush.distance < under and brush.is_between(first, second) }

  (from, to) = (max(0, lag), min(first.walk.duration(), lag + second.walk.duration()))
  if from > to { return none }

  look =
    nearest(first, second, lag, from, to, Look { since: from, cm: under, to_beat: least_of(under) })
  if look.cm == under { return none }
  Brush {
    one: Performer { file: first.file, dancer: one },
    other: Performer { file: second.file, dancer: other },
    time: first.walk.entry_of(one) * ticks_per_count + look.since,
    distance: look.cm,
  }
}

// Distances that should come out equal may differ by this many micrometers.
const hair = 5

// A half goes up even if it's a hair short, so that one distance rounds alike in any direction.
fn whole_cm(um: Int) -> Int { (um + um_per_cm / 2 + hair) / um_per_cm }

// The fewest micrometers that round to so many centimeters.
fn least_of(cm: Int) -> Int { cm * um_per_cm - um_per_cm / 2 - hair }

// How far apart two dancers are, so many ticks `since` the first one's entry. A later tick is only
// nearer if it's under `to_beat` micrometers.
type Look { since: Int, cm: Int, to_beat: Int }
  claim nearest_cm(@to_beat) == @cm

// The tick on which they're nearest, unless none beats the `best` so far. The second enters `lag`
// ticks after the first. Most of the time they're far apart, and that's ruled out in a few looks.
fn nearest(first: Route, second: Route, lag: Int, from: Int, to: Int, best: Look) -> Look {
  proved require 0 <= from <= to
  claim result.to_beat <= best.to_beat
  claim every since in from..=to { distance(first, second, lag, since) >= result.to_beat }
  claim result == best
    or (from <= result.since <= to
      and distance(first, second, lag, result.since) < best.to_beat
      and result.cm == nearest_cm(distance(first, second, lag, result.since)))

  (own, theirs) = (first.stretch(from, to), second.stretch(from - lag, to - lag))
  um = first.trail.clearance(own, second.trail, theirs)
  if um >= best.to_beat { return best }
  if from == to {
    cm = whole_cm(um)
    return Look { since: from, cm, to_beat: max(um - hair, least_of(cm)) }
  }

  middle = (from + to) / 2
  nearest(first, second, lag, middle + 1, to, nearest(first, second, lag, from, middle, best))
}

// The way that a dancer goes between two ticks since her entry.
fn Route.stretch(self, from: Int, to: Int) -> Stretch {
  claim result.from == @walk.gone(from) and result.to == @walk.gone(to)
  claim every since in from..=to { result.from <= @walk.gone(since) <= result.to }

  prove every since in from..=to { @walk.gone(from) <= @walk.gone(since) <= @walk.gone(to) } by {
    // She's between the two ends throughout, since she never goes back.
    walk.nobody_goes_back(@walk, from, since)
    walk.nobody_goes_back(@walk, since, to)
  }

  Stretch { from: @walk.leader_along(from), to: @walk.leader_along(to) }
}
