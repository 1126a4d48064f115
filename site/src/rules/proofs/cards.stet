// What follows for the cards from their claims, and from those of the walks.
part of cards

// A card has her enter on her file's count, and gives a pinned mark its pin. She's later than her
// leader by just her place in the file.
pub proof fn a_card_keeps_to_the_music(piece: Piece, pattern: Pattern, file: Size, dancer: Size) {
  require file < piece.files.size
    and file < pattern.tracks.size
    and dancer < piece.files[file].dancers

  spec own = piece.files[file]
  spec along = pattern.tracks[file].marks_along
  spec later = dancer * own.spacing
  claim if cues(piece, pattern, pattern.walks(piece), file, dancer) returns card {
    every cue in card {
      match cue.task {
        :enter => along[0] > 0 or cue.time == (own.cue + own.delay + later) * ticks_per_count
        :reach(mark, _) | :remain(mark) | :leave(mark) | :exit(mark, _) => if own.marks[mark].pin
              is some(pin)
            and along[mark - 1] < along[mark] {
          cue.time == (pin + later) * ticks_per_count
        }
        else => true
      }
    }
  }
}

// What the cards are for, from a dancer's side. In a safe piece, hers never asks for a stride
// that's over the limit.
pub proof fn no_card_asks_for_a_leap(
  piece: Piece,
  pattern: Pattern,
  walks: [Walk],
  file: Size,
  dancer: Size,
) {
  require plan.keeps_time(pattern.crossings, walks, piece.limits)
  claim if cues(piece, pattern, walks, file, dancer) returns card {
    every cue in card {
      if cue.task is :reach(_, stride) | :exit(_, stride) {
        stride <= piece.limits.stride * mm_per_cm
      }
    }
  }
}

// Nor does it send her through a crossing within the least gap of the moment on another's card.
pub proof fn no_two_cards_clash(
  piece: Piece,
  pattern: Pattern,
  walks: [Walk],
  one: (Size, Size),
  other: (Size, Size),
) {
  require plan.keeps_time(pattern.crossings, walks, piece.limits) and one.0 != other.0
  require max(one.0, other.0) < walks.size
  require one.1 < walks[one.0].dancers and other.1 < walks[other.0].dancers
  claim if cues(piece, pattern, walks, one.0, one.1) returns hers
      and cues(piece, pattern, walks, other.0, other.1) returns theirs {
    every own in hers {
      every cue in theirs {
        if own.task is :cross(at, _, _) and cue.task is :cross(same, _, _) and at == same {
          (own.time - cue.time).abs() >= piece.limits.gap
        }
      }
    }
  }
}
