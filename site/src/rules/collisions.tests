// Checks the crossings that are found, and the delays that are offered, against a plain model of
// the floor. It tries every segment against every other, and shares no sums with the page.
import ./crossings { Crossing }
import ./dance_file { DanceFile, Delay }
import ./helpers { is_in_time, mark, piece_of, soloist }
import ./offers
import ./piece { Piece }
import ./plan { Pattern }
import ./search
import ./tangles { any_tangle, least_distance, tangle }
import ./track { Track, Vertex }
import ./vector { Vector, rounded }
import ./walk { Walk }

// A point of the floor that two files both pass, or one file twice, by how far along each it is.
data Meeting { first: Int, second: Int, first_along: F64, second_along: F64 }

fn meetings(tracks: [Track]) -> List<Meeting> { common_points(tracks) + touching_marks(tracks) }

fn common_points(tracks: [Track]) -> List<Meeting> {
  var found = List<Meeting>()
  for first, one in tracks {
    for second in first..tracks.size {
      other = tracks[second]
      for i in 1..one.vertices.size {
        for j in (if first == second { i + 1 } else { 1 })..other.vertices.size {
          (a, b) = (one.vertices[i - 1], one.vertices[i])
          (c, d) = (other.vertices[j - 1], other.vertices[j])
          for (s, t) in shares_in_common(a, b, c, d) {
            (first_along, second_along) = (along_at(a, b, s), along_at(c, d, t))
            if first == second and first_along == second_along { continue }
            found.push(Meeting { first, second, first_along, second_along })
          }
        }
      }
    }
  }

  found
}

// A mark within 5 mm of a curve touches it. That's measured from the curve before it's rounded.
fn touching_marks(tracks: [Track]) -> List<Meeting> {
  var found = List<Meeting>()
  for own, track in tracks {
    for mark in track.vertices.filter(it => track.marks_along.has(it.along)) {
      for other, curve in tracks {
        for along in passing(curve, mark.point.place) {
          if own == other and (along - F64(mark.along)).abs() < leeway { continue }
          ends = [(own, F64(mark.along)), (other, along)]
          (first, second) = if ends[0] < ends[1] { (ends[0], ends[1]) } else { (ends[1], ends[0]) }
          found.push(Meeting {
            first: first.0,
            second: second.0,
            first_along: first.1,
            second_along: second.1,
          })
        }
      }
    }
  }

  found
}

// How far along a curve is at the nearest point of each segment that's within 5 mm of a place.
fn passing(curve: Track, place: Vector) -> List<F64> {
  var found = List<F64>()
  for i in 1..curve.vertices.size {
    (from, to) = (curve.vertices[i - 1].point, curve.vertices[i].point)
    (x, y) = (place.x - from.place.x, place.y - from.place.y)
    (across, up) = (to.place.x - from.place.x, to.place.y - from.place.y)
    whole = across * across + up * up
    share = if whole == 0.0 { 1.0 } else { ((x * across + y * up) / whole).clamp(0.0, 1.0) }
    if (x - across * share).hypot(y - up * share) <= 5.0 {
      found.push(from.along + (to.along - from.along) * share)
    }
  }

  found
}

fn along_at(from: Vertex, to: Vertex, share: F64) -> F64 {
  F64(from.along) + F64(to.along - from.along) * share
}

// Solves a + s(b - a) = c + t(d - c). Parallel segments can only meet at an end of one of them.
fn shares_in_common(a: Vertex, b: Vertex, c: Vertex, d: Vertex) -> List<(F64, F64)> {
  determinant = (b.x - a.x) * (d.y - c.y) - (b.y - a.y) * (d.x - c.x)
  if determinant != 0 {
    s = F64((c.x - a.x) * (d.y - c.y) - (c.y - a.y) * (d.x - c.x)) / F64(determinant)
    t = F64((c.x - a.x) * (b.y - a.y) - (c.y - a.y) * (b.x - a.x)) / F64(determinant)
    return if 0.0 <= s <= 1.0 and 0.0 <= t <= 1.0 { [(s, t)] } else { [] }
  }

  var found = List<(F64, F64)>()
  for (share, own, other) in [(0.0, a, c), (1.0, b, d)] {
    if share_at(own, c, d) is some(t) { found.push((share, t)) }
    if share_at(other, a, b) is some(s) { found.push((s, share)) }
  }

  found
}

fn share_at(point: Vertex, from: Vertex, to: Vertex) -> F64? {
  (x, y, across, up) = (point.x - from.x, point.y - from.y, to.x - from.x, to.y - from.y)
  if (across, up) == (0, 0) {
    return if (x, y) == (0, 0) { 0.0 } else { none }
  }

  (ahead, whole) = (x * across + y * up, across * across + up * up)
  if x * up == y * across and 0 <= ahead <= whole { F64(ahead) / F64(whole) } else { none }
}

// Corners are rounded to millimeters, and that moves a very shallow cut along the curves. In
// 400,000 tangles, none was moved by more than 18 mm.
const leeway = 30.0

fn is_among(along: F64, contacts: [Size]) -> Bool {
  contacts.any(it => F64(it) <= along + leeway) and contacts.any(it => along - leeway <= F64(it))
}

fn covers(crossing: Crossing, meeting: Meeting) -> Bool {
  (crossing.first, crossing.second) == (meeting.first, meeting.second)
    and is_among(meeting.first_along, crossing.contacts.map(it => it.first))
    and is_among(meeting.second_along, crossing.contacts.map(it => it.second))
}

test "no crossing is missed among curves, loops and pauses" (seed: u64) {
  pattern = Pattern.of(tangle(seed, most_files: 4))
  for meeting in meetings(pattern.tracks) {
    expect pattern.crossings.any(crossing => covers(crossing, meeting))
  }
}

fn place_on(track: Track, along: F64) -> Vector? {
  i = try track.vertices.find_where(it => it.point.along > along)
  (from, to) = (track.vertices[i - 1].point, track.vertices[i].point)
  from.place + (to.place - from.place) * ((along - from.along) / (to.along - from.along))
}

// The two ends of each stretch in which two files stay within 5 mm of each other for over a meter.
// It walks along the first in paces of so many millimeters.
fn long_lanes(tracks: [Track], first: Int, second: Int, pace: F64) -> List<(Meeting, Meeting)> {
  var found = List<(Meeting, Meeting)>(), open = List<(Meeting, Meeting)>(), first_along = 0.0
  while place_on(tracks[first], first_along) is some(place) {
    open = passing(tracks[second], place).map(second_along => {
      here = Meeting { first, second, first_along, second_along }
      start = open.first_where(it => (it.1.second_along - second_along).abs() < pace + 10.0)?.0
      (start else here, here)
    })

    found.append(open.filter(it => it.1.first_along - it.0.first_along > 1000.0))
    first_along += pace
  }

  found
}

fn has_its_lanes(pattern: Pattern, second: Int, pace: F64) -> Bool {
  long_lanes(pattern.tracks, 0, second, pace).all(((start, end)) => {
    pattern.crossings.any(crossing => covers(crossing, start) and covers(crossing, end))
  })
}

// Long paces are quick, but may step over a break between two lanes. Short ones then decide.
test "a lane of over a meter is one crossing, from where it starts to where it ends" (seed: u64) {
  pattern = Pattern.of(tangle(seed))
  for second in 1..pattern.tracks.size {
    expect has_its_lanes(pattern, second, 50.0) or has_its_lanes(pattern, second, 1.0)
  }
}

// A dancer may hold anywhere, and is timed against whoever passes the point that's beside her.
fn check_pairing(pattern: Pattern) {
  if pattern.tracks.size < 2 { return }
  links = pattern.crossings.filter(it => not it.is_loop()).flat_map(it => it.links)
  if long_lanes(pattern.tracks, 0, 1, 50.0).is_empty() { return }
  (start, end) = long_lanes(pattern.tracks, 0, 1, 1.0).last() else return
  for along in rounded(start.first_along + leeway)..rounded(end.first_along - leeway) by 7 {
    points = links.filter_map(link => link.point_at(:first, along))
    expect not points.is_empty()
    for at in points {
      apart = pattern.tracks[0].place_at(along) - pattern.tracks[1].place_at(at.second)
      expect at.first == along and apart.length() < 1.2
    }
  }
}

test "each point of a long lane is paired with the other file's point beside it" (seed: u64) {
  check_pairing(Pattern.of(tangle(seed, most_files: 2)))
}

test "each point of a lane whose curves slowly draw apart is paired with the one beside it" {
  start = [mark(-180, 200), mark(-200, 200)]
  check_pairing(Pattern.of(piece_of([
    soloist(:rose, start + [mark(-500, 500)]),
    soloist(:gold, start + [mark(-500, 495)]),
  ])))
}

// The count on which the leader would get to a place without holds, and by how much rounding could
// change that. A pause is a millimeter long, and has to be timed exactly.
fn timing(walk: Walk, along: F64) -> (F64, F64) {
  var count = F64(walk.entry), doubt = 0.005
  for step in 1..walk.footfalls.size {
    (from, to) = (F64(walk.footfalls[step - 1]), F64(walk.footfalls[step]))
    if from < along {
      count += if to <= along { 1.0 } else { (along - from) / (to - from) }
    }

    if to - from > 1.0 and from - leeway < along < to + leeway {
      doubt = max(doubt, 0.005 + leeway / (to - from))
    }
  }

  (count, doubt)
}

// The count of the music for one that leaves out the holds.
fn put_off(count: F64, file: DanceFile) -> F64 {
  var later = count
  for hold in file.holds {
    if F64(hold.from) < later { later += F64(hold.counts) }
  }

  later
}

// The soonest and the latest that a dancer could be at a place, given the rounding.
fn window(file: DanceFile, walk: Walk, dancer: Int, along: F64) -> (F64, F64) {
  (count, doubt) = timing(walk, along)
  own = count + F64(dancer * file.spacing + (file.late.get(dancer) else 0))
  (put_off(own - doubt, file), put_off(own + doubt, file))
}

// The meetings at which two dancers are less than the least gap apart.
fn too_close(piece: Piece, pattern: Pattern, all: [Meeting]) -> List<Meeting> {
  walks = pattern.walks(piece)
  all.filter(meeting => {
    (first, second) = (piece.files[meeting.first], piece.files[meeting.second])
    not Int(first.dancers).all_below(one => Int(second.dancers).all_below(other => {
      hers = window(first, walks[meeting.first], one, meeting.first_along)
      theirs = window(second, walks[meeting.second], other, meeting.second_along)
      (meeting.first, one) == (meeting.second, other)
        or max(theirs.1 - hers.0, hers.1 - theirs.0) >= F64(piece.limits.gap) / 100.0
    }))
  })
}

test "every delay that's offered or found has the gap wherever curves meet" (seed: u64) {
  piece = any_tangle(seed, each(false, true), each(false, true))
  pattern = Pattern.of(piece)
  all = meetings(pattern.tracks)
  for delay, outcome in offers.try_delays(piece, pattern, 0) {
    if not is_in_time(outcome) { continue }
    expect too_close(piece.delayed(0, delay) else panic("late"), pattern, all) == []
  }

  if search.thread_all(piece, pattern) is some(found) {
    expect too_close(found, pattern, all) == []
  }
}

// How many centimeters the nearest two dancers have to spare, before that would round to under 30.
fn spare_room(piece: Piece, pattern: Pattern) -> F64 {
  (least_distance(pattern.tracks, pattern.walks(piece)) else F64.infinity()) - 29.5
}

// The model's sums may differ from the page's by this many centimeters.
const rounding = 0.001

test "a delay that keeps the gap and the stride is offered just if nobody brushes on the floor" (
  seed: u64,
  delay: Delay,
) {
  piece = any_tangle(seed, each(false, true), each(false, true))
  pattern = Pattern.of(piece)
  file = delay % piece.files.size
  delayed = piece.delayed(file, delay) else return
  if not plan.timing_problems(pattern.crossings, pattern.walks(delayed), piece.limits).is_empty() {
    return
  }

  spare = spare_room(delayed, pattern)
  is_offered = offers.try_delays(piece, pattern, file)[delay] is :offered(_)
  expect if is_offered { spare > -rounding } else { spare < rounding }
}

test "nobody brushes on the floor with the delays that the search finds" (seed: u64) {
  piece = any_tangle(seed, each(false, true), each(false, true))
  pattern = Pattern.of(piece)
  found = search.thread_all(piece, pattern) else return
  expect spare_room(found, pattern) > -rounding
}
