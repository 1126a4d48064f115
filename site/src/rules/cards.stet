// What one dancer needs to know: where to be on which count, and whom to go between.
import ./beat
import ./crossings { Crossing }
import ./dance_file { Mark, Ribbon }
import ./gaps
import ./holds { Hold }
import ./piece { Piece, ticks_per_count }
import ./plan { Pattern }
import ./stage { Spot, Stage }
import ./track { Track, mm_per_cm }
import ./vector { rounded }
import ./walk { Walk }
import ./zipper { Turn }

part proofs/cards

pub data Dancer { ribbon: Ribbon, place: Int }

// A stride is the one that takes her to the mark, in millimeters. Of several marks on one spot, she
// can `reach` the first, `remain` on any in the middle, and `leave` the last, unless a hold keeps
// her on it. At a crossing, she goes `behind` one dancer of the other file and `ahead_of` the next.
// If she `is_pausing` when a hold ends, the rest of her file goes on, but she doesn't yet.
pub type Task =
  | enter
  | reach(mark: Size, stride: Int)
  | remain(mark: Size)
  | leave(mark: Size)
  | exit(mark: Size, stride: Int)
  | stand(crossing: Size)
  | cross(crossing: Size, behind: Dancer?, ahead_of: Dancer?)
  | hold(counts: Int)
  | go_on(is_pausing: Bool)

pub data Cue { time: Int, spot: Spot, task: Task }

// Whether a cue gives a mark its own spot, the moment at which the dancer's walk gets there, and
// the longest step that she takes on the way from the mark before. She's only sent on from a mark
// if the next one is somewhere else, and she doesn't hold there.
spec fn is_for_mark(
  cue: Cue,
  mark: Int,
  marks: [Mark],
  along: [Size],
  walk: Walk,
  dancer: Int,
) -> Bool {
  0 <= mark < min(marks.size, along.size)
    and cue.spot == marks[mark].spot
    and cue.time == walk.spec_arrival(dancer, along[mark])
    and match cue.task {
      :enter => mark == 0
      :reach(to, stride) => to == mark
        and 0 < mark < marks.size - 1
        and marks[mark - 1].spot != cue.spot
        and walk.has_longest(stride, along[mark - 1], along[mark])
      :remain(on) => on == mark
        and 0 < mark < marks.size - 1
        and marks[mark - 1].spot == cue.spot
        and (marks[mark + 1].spot == cue.spot
          or walk.spec_departure(dancer, along[mark]) > cue.time)
      :leave(from) => from == mark
        and 0 < mark < marks.size - 1
        and marks[mark - 1].spot == cue.spot
        and marks[mark + 1].spot != cue.spot
        and walk.spec_departure(dancer, along[mark]) <= cue.time
      :exit(to, stride) => to == mark
        and 0 < mark == marks.size - 1
        and if marks[mark - 1].spot == cue.spot {
          stride == 0
        } else {
          walk.has_longest(stride, along[mark - 1], along[mark])
        }
      else => false
    }
}

// Whether the dancer's walk gets to a crossing at that moment, by either of the ways through it.
spec fn is_due_at(time: Int, crossing: Crossing, walk: Walk, file: Size, dancer: Int) -> Bool {
  (crossing.first == file and time == walk.spec_arrival(dancer, crossing.contacts[0].first))
    or (crossing.second == file and time == walk.spec_arrival(dancer, crossing.contacts[0].second))
}

spec fn is_for_crossing(
  cue: Cue,
  crossings: [Crossing],
  walk: Walk,
  file: Size,
  dancer: Int,
) -> Bool {
  match cue.task {
    :cross(at, _, _) => at < crossings.size
      and crossings[at].kind != :pause
      and is_due_at(cue.time, crossings[at], walk, file, dancer)
    :stand(at) => at < crossings.size
      and crossings[at].kind == :pause
      and is_due_at(cue.time, crossings[at], walk, file, dancer)
    else => false
  }
}

spec fn has_cue_for(cues: [Cue], crossing: Int, time: Int) -> Bool {
  any cue in cues {
    cue.task is :cross(at, _, _) and at == crossing and cue.time == time
  }
}

spec fn misses_no_crossing(
  cues: [Cue],
  crossings: [Crossing],
  walk: Walk,
  file: Size,
  dancer: Int,
) -> Bool {
  every at, crossing in crossings {
    crossing.kind == :pause
      or not (0 <= dancer < walk.dancers)
      or ((crossing.first != file
          or has_cue_for(cues, at, walk.spec_arrival(dancer, crossing.contacts[0].first)))
        and (crossing.second != file
          or has_cue_for(cues, at, walk.spec_arrival(dancer, crossing.contacts[0].second))))
  }
}

// Whether a cue is on a hold's first count and gives its length, or sends her on at its last.
spec fn begins(cue: Cue, hold: Hold) -> Bool {
  cue.task is :hold(counts) and counts == hold.counts and cue.time == hold.from * ticks_per_count
}

spec fn ends(cue: Cue, hold: Hold) -> Bool {
  cue.task is :go_on(_) and cue.time == (hold.from + hold.counts) * ticks_per_count
}

// Whether it's for a hold that she's on stage for, and has the spot where her walk is by then.
spec fn is_for_hold(cue: Cue, stage: Stage, track: Track, walk: Walk, dancer: Int) -> Bool {
  any hold in walk.holds {
    walk.spec_stands_in(dancer, hold)
      and (begins(cue, hold) or ends(cue, hold))
      and cue.spot == track.spot_at(walk.along(dancer, hold.from * ticks_per_count), stage)
  }
}

spec fn misses_no_hold(cues: [Cue], holds: [Hold], walk: Walk, dancer: Int) -> Bool {
  every hold in holds {
    if walk.spec_stands_in(dancer, hold) {
      (any cue in cues { begins(cue, hold) }) and any cue in cues { ends(cue, hold) }
    }
  }
}

// A dancer's cues, in the order in which she meets them.
pub fn cues(piece: Piece, pattern: Pattern, walks: [Walk], file: Size, dancer: Int) -> List<Cue> {
  spec own = piece.files[file].marks
  spec along = pattern.tracks[file].marks_along

  // The card has every mark and every crossing of her walk, each at the moment when she's there.
  claim every mark in 0..own.size {
    any cue in result { is_for_mark(cue, mark, own, along, walks[file], dancer) }
  }

  claim misses_no_crossing(result, pattern.crossings, walks[file], file, dancer)

  // It has the start and the end of every hold that she's on stage for.
  claim misses_no_hold(result, walks[file].holds, walks[file], dancer)

  // It has nothing else.
  claim every cue in result {
    is_for_crossing(cue, pattern.crossings, walks[file], file, dancer)
      or is_for_hold(cue, piece.stage, pattern.tracks[file], walks[file], dancer)
      or any mark in 0..own.size { is_for_mark(cue, mark, own, along, walks[file], dancer) }
  }

  claim result.last() is some(cue) and cue.task is :exit(..)
  claim every i in 1..result.size - 1 { result[i - 1].time <= result[i].time }

  marks = mark_cues(piece, pattern.tracks[file].marks_along, walks[file], file, dancer)
  last = marks.size - 1

  // A hold comes after whatever she reaches on its first count.
  on_the_way = marks[..last]
    + crossing_cues(piece, pattern, walks, file, dancer)
    + hold_cues(piece.stage, pattern.tracks[file], walks[file], dancer)
  on_the_way.sorted_by(cue => cue.time) + [marks[last]]
}

fn hold_cues(stage: Stage, track: Track, walk: Walk, dancer: Int) -> List<Cue> {
  claim every cue in result { is_for_hold(cue, stage, track, walk, dancer) }
  claim misses_no_hold(result, walk.holds, walk, dancer)

  var found = List<Cue>()
  for hold in walk.holds {
    if not walk.stands_in(dancer, hold) { continue }
    (from, until) = (hold.from * ticks_per_count, hold.until() * ticks_per_count)
    (along, next) = (walk.along(dancer, from), walk.along(dancer, until + ticks_per_count))
    spot = track.spot_at(along, stage)
    is_pausing = track.pauses().any(pause => pause.from <= along and next <= pause.to)
    found.push(Cue { time: from, spot, task: :hold(hold.counts) })
    found.push(Cue { time: until, spot, task: :go_on(is_pausing) })
  }

  found
}

fn mark_cues(piece: Piece, along: [Size], walk: Walk, file: Size, dancer: Int) -> List<Cue> {
  claim result.size == piece.files[file].marks.size
  claim every mark, cue in result {
    is_for_mark(cue, mark, piece.files[file].marks, along, walk, dancer)
  }

  marks = piece.files[file].marks
  List.filled_by(marks.size, i => {
    (stride, stay) = (stride_to(i, marks, along, walk), walk.stay_at(dancer, along[i]))
    task: Task = if i == 0 {
      :enter
    } else if i == marks.size - 1 {
      :exit(i, stride)
    } else if marks[i - 1].spot != marks[i].spot {
      :reach(i, stride)
    } else if marks[i + 1].spot == marks[i].spot or stay.until > stay.from {
      :remain(i)
    } else {
      :leave(i)
    }

    Cue { time: stay.from, spot: marks[i].spot, task }
  })
}

// The longest step on the way to a mark. It takes none to get to one that she's already on, though
// a pause is measured as a millimeter.
pub fn stride_to(mark: Int, marks: [Mark], along: [Size], walk: Walk) -> Int {
  if mark == 0 or marks[mark - 1].spot == marks[mark].spot { return 0 }
  walk.stride_between(along[mark - 1], along[mark])
}

// A dancer goes through her own file's loop twice, and so has two cues for it.
fn crossing_cues(
  piece: Piece,
  pattern: Pattern,
  walks: [Walk],
  file: Size,
  dancer: Int,
) -> List<Cue> {
  require file < walks.size
  claim every cue in result {
    is_for_crossing(cue, pattern.crossings, walks[file], file, dancer)
  }

  claim misses_no_crossing(result, pattern.crossings, walks[file], file, dancer)

  var found = List<Cue>()
  for index, crossing in pattern.crossings {
    invariant misses_no_crossing(found, pattern.crossings[..index], walks[file], file, dancer)

    place = crossing.place(pattern.tracks)
    spot = piece.stage.nearest(rounded(place.x), rounded(place.y))
    turns = plan.turns_at(crossing, walks)
    for i, turn in turns {
      invariant misses_no_crossing(found, pattern.crossings[..index], walks[file], file, dancer)
      invariant every done in turns[..i] {
        if crossing.kind != :pause and file_of(done, crossing) == file and done.dancer == dancer {
          has_cue_for(found, index, done.time)
        }
      }

      if file_of(turn, crossing) != file or turn.dancer != dancer { continue }
      if crossing.is_pause() {
        if turn.is_first and stands_at(crossing, walks[file]) {
          found.push(Cue { time: turn.time, spot, task: :stand(index) })
        }

        continue
      }

      behind = first_met(turn, turns[..i].reversed(), crossing, piece)
      ahead_of = first_met(turn, turns[i + 1..], crossing, piece)
      found.push(Cue { time: turn.time, spot, task: :cross(index, behind, ahead_of) })
    }
  }

  found
}

// Unless pins hold her there for a count, a dancer walks straight through two marks on one spot.
fn stands_at(pause: Crossing, walk: Walk) -> Bool {
  pause.contacts.any(it => walk.time_to(it.second) - walk.time_to(it.first) >= ticks_per_count)
}

fn file_of(turn: Turn, crossing: Crossing) -> Size {
  if turn.is_first { crossing.first } else { crossing.second }
}

// The first of the others who comes to the crossing by the other way, and isn't the dancer herself.
fn first_met(own: Turn, others: [Turn], crossing: Crossing, piece: Piece) -> Dancer? {
  met = try others.first_where(other => {
    other.is_first != own.is_first and not (crossing.is_loop() and other.dancer == own.dancer)
  })

  Dancer { ribbon: piece.files[file_of(met, crossing)].ribbon, place: met.dancer }
}
