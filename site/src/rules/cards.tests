import ./dance_file { DanceFile }
import ./helpers { entry_of, mark, piece_of, trio }
import ./tangles { any_tangle, danced }
import ./vector { Vector }

// The cards of each file, dancer by dancer.
fn deck(piece: Piece, pattern: Pattern) -> List<List<List<Cue>>> {
  walks = pattern.walks(piece)
  List.filled_by(walks.size, file => {
    List.filled_by(walks[file].dancers, dancer => cues(piece, pattern, walks, file, dancer))
  })
}

// A spot is rounded to a centimeter and a time to a tick, and a lane is 5 mm wide.
test "a dancer is on each spot of her card at its moment, from her entry to her exit" (seed: u64) {
  piece = any_tangle(seed, each(false, true), each(false, true))
  pattern = Pattern.of(piece)
  walks = pattern.walks(piece)
  for file, cards in deck(piece, pattern) {
    for dancer, card in cards {
      expect card[0].task == :enter and card.is_sorted_by(cue => cue.time)
      expect card[0].time == entry_of(walks[file], dancer) * 100
      expect card[card.size - 1].time == walks[file].exit_of(dancer) * 100
      for cue in card {
        place = pattern.tracks[file].place_at(walks[file].along(dancer, cue.time))
        expect (place - Vector.of(cue.spot)).length() < 2.0
      }
    }
  }
}

fn time_at(card: [Cue], crossing: Int) -> Int {
  card.first_where(cue => cue.task is :cross(at, _, _) and at == crossing)?.time
    else panic("no cue")
}

test "whom a card has her go between agrees with the counts on the other file's cards" (seed: u64) {
  piece = any_tangle(seed, each(false, true), each(false, true))
  pattern = Pattern.of(piece)
  cards = deck(piece, pattern)
  for at, crossing in pattern.crossings {
    if crossing.first == crossing.second { continue }
    for (own, other) in [(crossing.first, crossing.second), (crossing.second, crossing.first)] {
      ribbon = piece.files[other].ribbon
      times = cards[other].map(card => time_at(card, at))
      for card in cards[own] {
        // Of two who collide, either may be said to go first.
        time = time_at(card, at)
        if times.has(time) { continue }
        behind = times.find_last_where(it => it < time).map(place => Dancer { ribbon, place })
        ahead_of = times.find_where(it => it > time).map(place => Dancer { ribbon, place })
        expect card.any(cue => cue.task == :cross(at, behind, ahead_of))
      }
    }
  }
}

// The loop takes just under 20 counts, and the dancers are 4 apart. So the first comes back through
// it between the fifth and the sixth, and the sixth goes in between the first and the second.
test "in her own file's loop, a dancer crosses twice, and never goes next to herself" {
  marks = [mark(-400, 100), mark(100, 500), mark(0, 700), mark(-100, 500), mark(400, 100)]
  piece = piece_of([DanceFile { ..trio(:rose, marks), dancers: 6 }])
  neighbors = deck(piece, Pattern.of(piece))[0].map(card => card.filter_map(cue => {
    :cross(_, behind, ahead_of) = cue.task else return none
    (behind?.place else -1, ahead_of?.place else -1)
  }))

  expect neighbors[0] == [(-1, 1), (4, 5)]
  expect neighbors[5] == [(0, 1), (4, -1)]
}

// Half a centimeter each way is 0.71 cm, and the drawing of a curve is rounded to millimeters.
test "a card has just the holds that she's on stage for, and she stands on its spot throughout" (
  seed: u64,
) {
  piece = any_tangle(seed, true, each(false, true), most_files: 1)
  pattern = Pattern.of(piece)
  walk = pattern.walks(piece)[0]
  for dancer, card in deck(piece, pattern)[0] {
    danced_in = walk.holds.filter(hold => danced(walk, dancer, hold.from * 100 + 50) is not none)
    expect card.count(cue => cue.task is :hold(_) | :go_on(_)) == 2 * danced_in.size
    for hold in danced_in {
      at = card.find_last_where(cue => cue.time == hold.from * 100) else panic("no cue")
      expect card[at].task == :hold(hold.counts)
      expect card[at + 1].task is :go_on(_) and card[at + 1].time == hold.until() * 100
      for time in hold.from * 100..=hold.until() * 100 by 25 {
        place = pattern.tracks[0].place_at(walk.along(dancer, time))
        expect (place - Vector.of(card[at].spot)).length() < 0.9
      }
    }
  }
}
