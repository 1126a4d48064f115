// What follows from a piece: its tracks, its crossings, everyone's steps, and what's wrong with it.
import ./beat
import ./crossings { Contact, Crossing }
import ./gaps
import ./piece { Gap, Limits, Piece, ticks_per_count }
import ./room { Pass }
import ./track { Track, mm_per_cm }
import ./trail { Trail }
import ./walk { Walk, comes_and_then_leaves, stays_behind }
import ./zipper { Turn }

// The floor pattern doesn't depend on any timing, so one serves for every delay that's tried.
pub data Pattern { tracks: List<Track>, crossings: List<Crossing> }

pub fn Pattern.of(piece: Piece) -> Pattern {
  tracks = piece.files.map(file => Track.through(file.marks.map(mark => mark.spot), piece.stage))
  found = crossings.among(tracks)
  Pattern { tracks, crossings: found }
}

// How many crossings could be zippers, which is all but the pauses.
pub fn Pattern.most_zippers(self) -> Int { @crossings.count(it => not it.is_pause()) }

// These take longer to make than the rest of a pattern, and aren't needed while a curve is dragged.
pub fn Pattern.trails(self) -> List<Trail> { @tracks.map(track => Trail(track)) }

pub fn Pattern.walks(self, piece: Piece) -> List<Walk> {
  claim result.size == piece.files.size
  claim every i, file in piece.files { result[i] == Walk(file, @tracks[i].marks_along) }

  List.filled_by(piece.files.size, i => Walk(piece.files[i], @tracks[i].marks_along))
}

// A safe piece keeps to all three limits: the gap, the stride and the room.
pub spec fn is_safe(crossings: [Crossing], trails: [Trail], walks: [Walk], limits: Limits) -> Bool {
  keeps_time(crossings, walks, limits) and room.keeps_room(trails, walks)
}

// The brief's rule: every crossing has the requested gap, and nobody's stride exceeds the limit.
pub spec fn keeps_time(crossings: [Crossing], walks: [Walk], limits: Limits) -> Bool {
  (every crossing in crossings { has_gap(crossing, walks, limits.gap) })
    and every walk in walks { keeps_stride(walk, limits) }
}

pub spec fn has_gap(crossing: Crossing, walks: [Walk], gap: Int) -> Bool {
  max(crossing.first, crossing.second) < walks.size
    and gaps.keeps_gap(crossing, walks[crossing.first], walks[crossing.second], gap)
}

pub spec fn keeps_stride(walk: Walk, limits: Limits) -> Bool {
  walk.keeps_within(limits.stride * mm_per_cm)
}

// What the rule is for, from a dancer's side. In a piece that keeps it, she never has to cover more
// than the limit in one count.
pub proof fn nobody_has_to_leap(
  crossings: [Crossing],
  walks: [Walk],
  limits: Limits,
  file: Size,
  dancer: Size,
  count: Size,
) {
  require keeps_time(crossings, walks, limits) and file < walks.size
  claim walks[file].along(dancer, (count + 1) * ticks_per_count)
      - walks[file].along(dancer, count * ticks_per_count)
    <= limits.stride * mm_per_cm

  beat.keeps_pace(walks[file].holds, count * ticks_per_count, (count + 1) * ticks_per_count)
}

// Nor does she share a point of a crossing with anyone else, whether from another file, or from her
// own in a loop or a pause. One of the two has left it at least the gap before the other comes.
pub proof fn nobody_collides(
  crossings: [Crossing],
  walks: [Walk],
  limits: Limits,
  at: Size,
  one: Size,
  other: Size,
) {
  require keeps_time(crossings, walks, limits) and at < crossings.size

  spec first = walks[crossings[at].first]
  spec second = walks[crossings[at].second]

  require one < first.dancers and other < second.dancers
  require (crossings[at].first, one) != (crossings[at].second, other)

  claim every contact in crossings[at].contacts {
    spec hers = first.stay_at(one, contact.first)
    spec theirs = second.stay_at(other, contact.second)
    hers.from <= hers.until <= theirs.from - limits.gap
      or theirs.from <= theirs.until <= hers.from - limits.gap
  }

  gaps.one_goes_first(crossings[at], first, second, one, other, limits.gap)
}

// Nor does anyone come to a pause while the dancer before her is still standing there.
pub proof fn nobody_walks_into_a_pause(
  crossings: [Crossing],
  walks: [Walk],
  limits: Limits,
  at: Size,
  from: Size,
  to: Size,
) {
  require keeps_time(crossings, walks, limits) and at < crossings.size
  require crossings[at].first == crossings[at].second
  require crossings[at].contacts
    == [Contact { first: from, second: from }, Contact { first: from, second: to }]

  spec walk = walks[crossings[at].first]
  claim every behind in 1..walk.dancers {
    walk.arrival(behind, from) >= walk.stay_at(behind - 1, to).until + limits.gap
  }

  prove every behind in 1..walk.dancers {
    walk.spec_arrival(behind - 1, to)
      <= walk.spec_departure(behind - 1, to)
      <= walk.spec_arrival(behind, from) - limits.gap
  } by {
    gaps.one_goes_first(crossings[at], walk, walk, behind, behind - 1, limits.gap)
    stays_behind(walk, behind - 1, behind, from)
    comes_and_then_leaves(walk, behind, from)
  }
}

// Gaps are in ticks, and strides are in millimeters.
pub type Problem =
  | too_close(crossing: Size, gap: Int)
  | too_long(file: Size, stride: Int)
  | brush(Pass)

// All that's wrong with a piece. Dancers who lack the gap often brush too, so a brush only counts
// where there's no other problem, and then it's the closest pass.
pub fn problems(
  crossings: [Crossing],
  trails: [Trail],
  walks: [Walk],
  limits: Limits,
) -> List<Problem> {
  claim result.is_empty() == is_safe(crossings, trails, walks, limits)
  claim if keeps_time(crossings, walks, limits) {
    result.size <= 1
      and every problem in result { problem is :brush(brush) and brush.is_closest(trails, walks) }
  } else {
    result == timing_problems(crossings, walks, limits)
  }

  found = timing_problems(crossings, walks, limits)
  if not found.is_empty() { return found }
  brush = room.closest_pass(trails, walks, under: room.shoulder_room) else return []
  [:brush(brush)]
}

// The gaps and strides that are wrong, which are quick enough to find while a curve is dragged.
pub fn timing_problems(crossings: [Crossing], walks: [Walk], limits: Limits) -> List<Problem> {
  claim result.is_empty() == keeps_time(crossings, walks, limits)
  claim every problem in result { problem is not :brush(_) }

  // The crossings and files that it names are just the ones at fault.
  claim every at, crossing in crossings {
    (any problem in result { problem is :too_close(named, _) and named == at })
      != has_gap(crossing, walks, limits.gap)
  }

  claim every file, walk in walks {
    (any problem in result { problem is :too_long(named, _) and named == file })
      != keeps_stride(walk, limits)
  }

  // A file's figure is its longest stride.
  claim every problem in result {
    if problem is :too_long(file, stride) {
      file < walks.size
        and stride > limits.stride * mm_per_cm
        and walks[file].takes_a_step_of(stride)
        and walks[file].keeps_within(stride)
    }
  }

  // A crossing's figure is the widest gap that it keeps.
  claim every problem in result {
    if problem is :too_close(at, gap) {
      at < crossings.size
        and every asked: Gap { has_gap(crossings[at], walks, asked) == (asked <= gap) }
    }
  }

  var found = List<Problem>()
  for i, walk in walks {
    stride = walk.longest_stride()
    if limits.is_too_long(stride) { found.push(:too_long(i, stride)) }
  }

  for i, crossing in crossings {
    gap = gap_at(crossing, walks) else continue
    if gap < limits.gap { found.push(:too_close(i, gap)) }
  }

  found
}

pub fn gap_at(crossing: Crossing, walks: [Walk]) -> Int? {
  gaps.tightest_gap(crossing, walks[crossing.first], walks[crossing.second])
}

pub fn turns_at(crossing: Crossing, walks: [Walk]) -> List<Turn> {
  zipper.turns(crossing, walks[crossing.first], walks[crossing.second])
}

pub fn longest_stride(walks: [Walk]) -> Int {
  walks.map(walk => walk.longest_stride()).max() else 0
}
