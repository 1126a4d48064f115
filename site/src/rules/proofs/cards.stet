// What follows for the cards from their claims, and from those of the walks.
part of cards

// A card has her enter on her file's count, and gives a pinned mark its pin. She's later than her
// leader by just her place in the file and how late she is, and by the holds that come in between.
pub proof fn a_card_keeps_to_the_music(piece: Piece, pattern: Pattern, file: Size, dancer: Size) {
  require file < piece.files.size
    and file < pattern.tracks.size
    and dancer < piece.files[file].dancers

  spec own = piece.files[file]
  spec along = pattern.tracks[file].marks_along
  spec later = (dancer * own.spacing + (own.late.get(dancer) else 0)) * ticks_per_count
  claim if cues(piece, pattern, pattern.walks(piece), file, dancer) returns card {
    every cue in card {
      match cue.task {
        :enter => along[0] > 0
          or cue.time == beat.spec_time_of(
            own.holds,
            (own.cue + own.delay) * ticks_per_count + later,
            :leaving,
          )
        :reach(mark, _) | :remain(mark) | :leave(mark) | :exit(mark, _) => if own.marks[mark].pin
              is some(pin)
            and along[mark - 1] < along[mark] {
          cue.time == beat.spec_time_of(
            own.holds,
            beat.spec_steps_at(own.holds, pin * ticks_per_count) + later,
            :landing,
          ) and if dancer == 0 or own.holds.is_empty() { cue.time == pin * ticks_per_count + later }
        }
        else => true
      }
    }
  }

  prove if pattern.walks(piece) returns walks {
    every i in 1..own.marks.size {
      if own.marks[i].pin is some(pin) and along[i - 1] < along[i] {
        walks[file].time_to(along[i]) > 0
          and walks[file].spec_start(0) + walks[file].time_to(along[i])
            == beat.spec_steps_at(own.holds, pin * ticks_per_count)
      }
    }
  }

  prove every mark in own.marks {
    if mark.pin is some(pin) {
      beat.spec_time_of(own.holds, beat.spec_steps_at(own.holds, pin * ticks_per_count), :landing)
        == pin * ticks_per_count
    }
  } by {
    beat.lands_on(own.holds, own.cue + own.delay, mark.pin else 0)
  }
}

// Where a card says to hold, she's on its spot for as long as it says.
pub proof fn she_stands_where_her_card_says(
  piece: Piece,
  pattern: Pattern,
  walks: [Walk],
  file: Size,
  dancer: Size,
  time: Int,
) {
  require file < min(walks.size, pattern.tracks.size)
  claim if cues(piece, pattern, walks, file, dancer) returns card {
    every cue in card {
      if cue.task is :hold(counts) and cue.time <= time <= cue.time + counts * ticks_per_count {
        cue.spot == pattern.tracks[file].spot_at(walks[file].along(dancer, time), piece.stage)
      }
    }
  }

  prove every at, hold in walks[file].holds {
    if hold.from * ticks_per_count <= time <= (hold.from + hold.counts) * ticks_per_count {
      walks[file].spec_along(dancer, time)
        == walks[file].spec_along(dancer, hold.from * ticks_per_count)
    }
  } by {
    beat.stops(walks[file].holds, walks[file].entry, at, time)
  }
}

// What the cards are for, from a dancer's side. In a safe piece, hers never asks for a stride
// that's over the limit.
pub proof fn no_card_asks_for_a_leap(
  piece: Piece,
  pattern: Pattern,
  walks: [Walk],
  file: Size,
  dancer: Size,
) {
  require plan.keeps_time(pattern.crossings, walks, piece.limits)
  claim if cues(piece, pattern, walks, file, dancer) returns card {
    every cue in card {
      if cue.task is :reach(_, stride) | :exit(_, stride) {
        stride <= piece.limits.stride * mm_per_cm
      }
    }
  }
}

// Nor does it send her through a crossing within the least gap of the moment on another's card.
pub proof fn no_two_cards_clash(
  piece: Piece,
  pattern: Pattern,
  walks: [Walk],
  one: (Size, Size),
  other: (Size, Size),
) {
  require plan.keeps_time(pattern.crossings, walks, piece.limits) and one.0 != other.0
  require max(one.0, other.0) < walks.size
  require one.1 < walks[one.0].dancers and other.1 < walks[other.0].dancers
  claim if cues(piece, pattern, walks, one.0, one.1) returns hers
      and cues(piece, pattern, walks, other.0, other.1) returns theirs {
    every own in hers {
      every cue in theirs {
        if own.task is :cross(at, _, _) and cue.task is :cross(same, _, _) and at == same {
          (own.time - cue.time).abs() >= piece.limits.gap
        }
      }
    }
  }

  prove every crossing in pattern.crossings {
    spec at = crossing.contacts[0]
    (if crossing.first == one.0 and crossing.second == other.0 {
      (
        walks[one.0].spec_arrival(one.1, at.first) - walks[other.0].spec_arrival(other.1, at.second)
      ).abs() >= piece.limits.gap
    })
      and if crossing.first == other.0 and crossing.second == one.0 {
        (
          walks[one.0].spec_arrival(one.1, at.second)
            - walks[other.0].spec_arrival(other.1, at.first)
        ).abs() >= piece.limits.gap
      }
  } by {
    if crossing.first == one.0 and crossing.second == other.0 {
      gaps.come_apart(crossing, walks[one.0], walks[other.0], one.1, other.1, piece.limits.gap)
    } else if crossing.first == other.0 and crossing.second == one.0 {
      gaps.come_apart(crossing, walks[other.0], walks[one.0], other.1, one.1, piece.limits.gap)
    }
  }
}
