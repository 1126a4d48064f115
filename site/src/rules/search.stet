// Tries every mix of delays for all the files at once. With three or four files, there may be a
// safe mix that changing one delay at a time never reaches.
import ./crossings { Crossing }
import ./dance_file { DanceFile, longest_delay }
import ./offers { Threading }
import ./piece { Piece }
import ./plan { Pattern }
import ./walk { Walk }

const delay_count = longest_delay + 1

// The piece with the delays that thread best, or none if no mix is safe. Of several that are as
// good, it has the least delay in all.
pub fn thread_all(piece: Piece, pattern: Pattern) -> Piece? {
  claim if result is some(found) { offers.is_safe(found, pattern) }

  mix = try best_from(Mix {}, pairings(piece, pattern))
  var files = List<DanceFile>()
  for i, file in piece.files { files.push(try file.delayed(mix.delays[i])) }
  found = Piece { ..piece, files }

  // The search only proposes. This is the same proved check that decides each single offer.
  if not plan.problems(pattern.crossings, pattern.walks(found), found.limits).is_empty() {
    panic("the search proposed delays that aren't safe")
  }

  found
}

// The delays of the first few files, and how those thread.
data Mix { delays: List<Int> = [], threading: Threading = Threading {} }

// How two files thread with each two delays, or none where that isn't safe.
type Pairing = List<List<Threading?>>

// `pairings[later][earlier]` is for two files, and `pairings[file][file]` for a file by itself.
fn best_from(mix: Mix, pairings: [List<Pairing>]) -> Mix? {
  file = mix.delays.size
  if file == pairings.size { return mix }

  var found = List<Mix>()
  for delay in 0..delay_count {
    longer = extended(mix, delay, pairings[file]) else continue
    found.push(best_from(longer, pairings) else continue)
  }

  found.max_by(it => (it.threading.rank(), -it.delays.sum()))
}

fn extended(mix: Mix, delay: Int, pairings: [Pairing]) -> Mix? {
  delays = mix.delays + [delay]
  var threading = mix.threading
  for earlier, pairing in pairings {
    threading = threading.with_more(try pairing[delays[earlier]][delay])
  }

  Mix { delays, threading }
}

fn pairings(piece: Piece, pattern: Pattern) -> List<List<Pairing>> {
  walks = List.filled_by(piece.files.size, file => {
    List.filled_by(delay_count, delay => {
      piece.files[file].delayed(delay).map(it => Walk(it, pattern.tracks[file].marks_along))
    })
  })

  List.filled_by(piece.files.size, later => List.filled_by(later + 1, earlier => {
    shared = pattern.crossings.filter(it => it.first == earlier and it.second == later)
    pairing(shared, walks[earlier], walks[later], piece)
  }))
}

// The two files are judged as if they were alone on the stage.
fn pairing(shared: [Crossing], firsts: [Walk?], seconds: [Walk?], piece: Piece) -> Pairing {
  alone = shared.map(it => Crossing { ..it, first: 0, second: if it.is_loop() { 0 } else { 1 } })
  firsts.map(first => seconds.map(second => {
    walks = [copy try first, copy try second]
    is_safe = plan.problems(alone, walks, piece.limits).is_empty()
    if is_safe { some(Threading.of(alone, walks)) } else { none }
  }))
}
