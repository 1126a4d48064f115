// How near dancers come to each other, anywhere on the stage. A time gap only covers places where
// curves meet, and not curves that run close by each other, or a file that bunches up.
import ./piece { ticks_per_count }
import ./trail { Stretch, Trail, um_per_cm }
import ./walk { Walk }

// Two dancers whose centers are nearer than this, in centimeters, can't pass even side on.
pub const shoulder_room = 30

pub data Performer { file: Size, dancer: Int }

// Two dancers at their nearest. The `distance` between their centers is to the nearest centimeter.
pub data Brush { one: Performer, other: Performer, time: Int, distance: Int }

pub fn Brush.is_tight(self) -> Bool { @distance < shoulder_room }

// A file's way across the floor, and its steps along it.
pub data Route { file: Size, trail: read Trail, walk: read Walk }

fn Route.of(file: Size, trails: [Trail], walks: [Walk]) -> Route {
  Route { file, trail: trails[file], walk: walks[file] }
}

// The rule for a piece: no two dancers, of one file or of two, are ever too near to pass.
pub spec fn keeps_room(trails: [Trail], walks: [Walk]) -> Bool {
  all_stay_apart(trails, walks, shoulder_room)
}

spec fn all_stay_apart(trails: [Trail], walks: [Walk], cm: Int) -> Bool {
  every later in 0..walks.size {
    every earlier in 0..=later {
      files_stay_apart(Route.of(earlier, trails, walks), Route.of(later, trails, walks), cm)
    }
  }
}

pub spec fn files_stay_apart(first: Route, second: Route, cm: Int) -> Bool {
  every one in 0..first.walk.dancers {
    every other in 0..second.walk.dancers {
      (first.file == second.file and other <= one)
        or stay_apart(first, second, lag_of(first, one, second, other), cm)
    }
  }
}

// How many ticks after one dancer another enters.
spec fn lag_of(first: Route, one: Int, second: Route, other: Int) -> Int {
  second.walk.due(other, 0) - first.walk.due(one, 0)
}

// Whether two dancers are at least so many centimeters apart on every tick that both are on stage.
// Ticks are counted `since` the first one's entry, and the second enters `lag` ticks after her.
spec fn stay_apart(first: Route, second: Route, lag: Int, cm: Int) -> Bool {
  every since in max(0, lag)..=min(first.walk.duration(), lag + second.walk.duration()) {
    nearest_cm(distance(first, second, lag, since)) >= cm
  }
}

spec fn distance(first: Route, second: Route, lag: Int, since: Int) -> Int {
  first.trail.distance(
    first.walk.leader_along(since),
    second.trail,
    second.walk.leader_along(since - lag),
  )
}

spec fn nearest_cm(um: Int) -> Int { (um + 5000 + hair) / 10_000 }

// Whether its two dancers are both on stage at its time, and just that far apart.
pub spec fn Brush.is_between(self, first: Route, second: Route) -> Bool {
  lag = lag_of(first, @one.dancer, second, @other.dancer)
  since = @time - first.walk.due(@one.dancer, 0)
  (@one.file, @other.file) == (first.file, second.file)
    and 0 <= @one.dancer < first.walk.dancers
    and 0 <= @other.dancer < second.walk.dancers
    and (first.file != second.file or @one.dancer < @other.dancer)
    and max(0, lag) <= since <= min(first.walk.duration(), lag + second.walk.duration())
    and @distance == nearest_cm(distance(first, second, lag, since))
}

spec fn Brush.happens(self, trails: [Trail], walks: [Walk]) -> Bool {
  @one.file <= @other.file < walks.size
    and @is_between(Route.of(@one.file, trails, walks), Route.of(@other.file, trails, walks))
}

pub spec fn Brush.is_closest(self, trails: [Trail], walks: [Walk]) -> Bool {
  @happens(trails, walks) and all_stay_apart(trails, walks, @distance)
}

// The nearest that any two dancers come, if that's `under` so many centimeters. By default, it's
// however far that may be.
pub fn closest_pass(trails: [Trail], walks: [Walk], under: Int = across_any_stage) -> Brush? {
  claim (result is none) == all_stay_apart(trails, walks, under)
  claim if result is some(brush) { brush.distance < under and brush.is_closest(trails, walks) }

  var closest: Brush? = none
  for later in 0..walks.size {
    for earlier in 0..=later {
      (first, second) = (Route.of(earlier, trails, walks), Route.of(later, trails, walks))
      closest = closer(closest, closest_of(first, second, reach(closest, under)))
    }
  }

  closest
}

const across_any_stage = 5000

// The same for a dancer of one file and a dancer of another, or for two of one file.
pub fn closest_of(first: Route, second: Route, under: Int) -> Brush? {
  var closest: Brush? = none, lags = Set<Int>()
  for one in 0..first.walk.dancers {
    for other in (if first.file == second.file { one + 1 } else { 0 })..second.walk.dancers {
      // Everyone takes their leader's steps, so two who enter as far apart as two before them only
      // repeat that pass.
      if not lags.add(second.walk.entry_of(other) - first.walk.entry_of(one)) { continue }
      closest = closer(closest, pass_of(first, one, second, other, reach(closest, under)))
    }
  }

  closest
}

// Of two passes that read the same, the earlier is the one to report.
fn closer(one: Brush?, other: Brush?) -> Brush? {
  (some(a), some(b)) = (one, other) else return if one is none { other } else { one }
  if (b.distance, b.time) < (a.distance, a.time) { other } else { one }
}

// What a pass has to be under, to be as close as the closest so far.
fn reach(closest: Brush?, under: Int) -> Int {
  if closest is some(brush) { brush.distance + 1 } else { under }
}

fn pass_of(first: Route, one: Int, second: Route, other: Int, under: Int) -> Brush? {
  entry = first.walk.entry_of(one)
  lag = (second.walk.entry_of(other) - entry) * ticks_per_count
  (from, to) = (max(0, lag), min(first.walk.duration(), lag + second.walk.duration()))
  if from > to { return none }

  look =
    nearest(first, second, lag, from, to, Look { since: from, cm: under, to_beat: least_of(under) })
  if look.cm == under { return none }
  Brush {
    one: Performer { file: first.file, dancer: one },
    other: Performer { file: second.file, dancer: other },
    time: entry * ticks_per_count + look.since,
    distance: look.cm,
  }
}

// Distances that should come out equal may differ by this many micrometers.
const hair = 5

// A half goes up even if it's a hair short, so that one distance rounds alike in any direction.
fn whole_cm(um: Int) -> Int { (um + um_per_cm / 2 + hair) / um_per_cm }

// The fewest micrometers that round to so many centimeters.
fn least_of(cm: Int) -> Int { cm * um_per_cm - um_per_cm / 2 - hair }

// How far apart two dancers are, so many ticks `since` the first one's entry. A later tick is only
// nearer if it's under `to_beat` micrometers.
data Look { since: Int, cm: Int, to_beat: Int }

// The tick on which they're nearest, unless none beats the `best` so far. The second enters `lag`
// ticks after the first. Most of the time they're far apart, and that's ruled out in a few looks.
fn nearest(first: Route, second: Route, lag: Int, from: Int, to: Int, best: Look) -> Look {
  (own, theirs) = (first.stretch(from, to), second.stretch(from - lag, to - lag))
  distance = first.trail.clearance(own, second.trail, theirs)
  if distance >= best.to_beat { return best }
  if from == to {
    cm = whole_cm(distance)
    return Look { since: from, cm, to_beat: max(distance - hair, least_of(cm)) }
  }

  middle = (from + to) / 2
  nearest(first, second, lag, middle + 1, to, nearest(first, second, lag, from, middle, best))
}

// The way that a dancer goes between two ticks since her entry.
fn Route.stretch(self, from: Int, to: Int) -> Stretch {
  Stretch { from: @walk.leader_along(from), to: @walk.leader_along(to) }
}
