// Tries every mix of delays for all the files at once. With three or four files, there may be a
// safe mix that changing one delay at a time never reaches.
import ./crossings { Crossing }
import ./dance_file { DanceFile, longest_delay }
import ./gaps
import ./offers { Threading }
import ./piece { Limits, Piece }
import ./plan { Pattern }
import ./room { Route }
import ./trail { Trail }
import ./walk { Walk }
import ./zipper

part proofs/search

const delay_count = longest_delay + 1

spec fn differs_only_in_delays(other: Piece, piece: Piece) -> Bool {
  (other.stage, other.limits, other.tempo) == (piece.stage, piece.limits, piece.tempo)
    and other.files.size == piece.files.size
    and every i, file in other.files {
      (file.ribbon, file.names) == (piece.files[i].ribbon, piece.files[i].names)
        and (file.marks, file.holds) == (piece.files[i].marks, piece.files[i].holds)
        and (file.dancers, file.spacing) == (piece.files[i].dancers, piece.files[i].spacing)
        and (file.cue, file.easy_stride) == (piece.files[i].cue, piece.files[i].easy_stride)
        and file.late == piece.files[i].late
    }
}

// The piece with the delays that thread best, or none if no mix is safe. Of several that are as
// good, it has the least delay in all.
pub fn thread_all(piece: Piece, pattern: Pattern) -> Piece? {
  require pattern.crossings.all(it => it.first <= it.second < piece.files.size)
  claim if result is some(found) { offers.is_safe(found, pattern) }
  claim if result is some(found) { differs_only_in_delays(found, piece) }
  claim if result is none {
    every other: Piece {
      if differs_only_in_delays(other, piece) and pattern.walks(other) returns _ {
        not offers.is_safe(other, pattern)
      }
    }
  }

  (trails, walks) = (pattern.trails(), walks_by_delay(piece, pattern))
  pairs = pairings(walks, pattern.crossings, trails, piece.limits)
  prove every other: Piece {
    if differs_only_in_delays(other, piece) and pattern.walks(other) returns _ {
      offers.is_safe(other, pattern) == allows(pairs, delays_of(other))
    }
  } by {
    prove every i, file in other.files { piece.files[i].delayed(file.delay) == file }
    safe_mixes_are_the_allowed(
      pattern.walks(other),
      delays_of(other),
      walks,
      pattern.crossings,
      trails,
      piece.limits,
      pairs,
    )
  }

  mix = try best_from(Mix {}, pairs)
  var files = List<DanceFile>()
  for i, file in piece.files { files.push(try file.delayed(mix.delays[i])) }
  found = Piece { ..piece, files }

  problems = plan.problems(pattern.crossings, trails, pattern.walks(found), found.limits)

  // That's the same check that decides each single offer, and this step proves that it never fails.
  prove problems.is_empty()
  if not problems.is_empty() { panic("the search proposed delays that aren't safe") }
  found
}

// The delays of the first few files, and how those thread.
data Mix { delays: List<Int> = [], threading: Threading = Threading {} }

// How two files thread with each two delays, or none where that isn't safe.
type Pairing = List<List<Threading?>>

// `pairings[later][earlier]` is for two files, and `pairings[file][file]` for a file by itself.
fn best_from(mix: Mix, pairings: [List<Pairing>]) -> Mix? {
  proved require is_triangle(pairings)
  claim if allows(pairings, mix.delays) and result is some(best) {
    best.delays.size == pairings.size and allows(pairings, best.delays)
  }

  claim if result is none {
    every delays: List<Int> { not completes(delays, mix.delays, pairings) }
  }

  file = mix.delays.size
  if file == pairings.size { return mix }

  var found = List<Mix>()
  for delay in 0..delay_count {
    invariant every it in found {
      if allows(pairings, mix.delays) {
        it.delays.size == pairings.size and allows(pairings, it.delays)
      }
    }

    invariant if found.is_empty() {
      every delays: List<Int> {
        not completes(delays, mix.delays, pairings) or delays[file] >= delay
      }
    }

    longer = extended(mix, delay, pairings[file]) else continue
    found.push(best_from(longer, pairings) else continue)
  }

  found.max_by(it => (it.threading.rank(), -it.delays.sum()))
}

fn extended(mix: Mix, delay: Int, pairings: [Pairing]) -> Mix? {
  claim if result is some(longer) { longer.delays == mix.delays + [delay] }
  claim (result is not none) == every earlier, pairing in pairings {
    has_entry(pairing, (mix.delays + [delay]).get(earlier) else -1, delay)
  }

  delays = mix.delays + [delay]
  var threading = mix.threading
  for earlier, pairing in pairings { threading.add(try pairing[delays[earlier]][delay]) }

  Mix { delays, threading }
}

// Each file's walk with each delay, or none where it would miss a pin or a hold.
fn walks_by_delay(piece: Piece, pattern: Pattern) -> List<List<Walk?>> {
  claim are_walks_of(result, piece, pattern)

  List.filled_by(piece.files.size, file => {
    List.filled_by(delay_count, delay => {
      piece.files[file].delayed(delay).map(it => Walk(it, pattern.tracks[file].marks_along))
    })
  })
}

fn pairings(
  walks: [List<Walk?>],
  crossings: [Crossing],
  trails: [Trail],
  limits: Limits,
) -> List<List<Pairing>> {
  claim are_pairings_of(result, walks, crossings, trails, limits)

  List.filled_by(walks.size, later => List.filled_by(later + 1, earlier => {
    pairing(crossings, trails, earlier, later, walks[earlier], walks[later], limits)
  }))
}

// The two files are judged as if they were alone on the stage.
fn pairing(
  crossings: [Crossing],
  trails: [Trail],
  earlier: Size,
  later: Size,
  firsts: [Walk?],
  seconds: [Walk?],
  limits: Limits,
) -> Pairing {
  claim is_pairing_of(result, crossings, trails, earlier, later, firsts, seconds, limits)

  shared = crossings.filter(it => it.first == earlier and it.second == later)
  alone = shared.map(it => Crossing { ..it, first: 0, second: if it.is_loop() { 0 } else { 1 } })
  List.filled_by(firsts.size, a => List.filled_by(seconds.size, b => {
    // A file by itself has only one delay at a time.
    if earlier == later and a != b { return none }
    walks = [copy try firsts[a], copy try seconds[b]]
    first = Route { file: earlier, trail: trails[earlier], walk: walks[0] }
    second = Route { file: later, trail: trails[later], walk: walks[1] }
    is_safe = plan.timing_problems(alone, walks, limits).is_empty()
      and room.closest_of(first, second, room.shoulder_room) is none
    proof alone_is_the_same(crossings, shared, alone, earlier, later, walks[0], walks[1], limits)
    if is_safe { some(Threading.of(alone, walks)) } else { none }
  }))
}
