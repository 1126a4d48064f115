// Why the search finds a safe mix whenever there's one: a piece is safe just when each two of its
// files are, and the search tries every mix whose pairs are all safe.
part of search

// The rule for a whole piece, as far as it concerns two of its files, or one by itself.
spec fn go_together(
  crossings: [Crossing],
  trails: [Trail],
  earlier: Size,
  later: Size,
  first: Walk,
  second: Walk,
  limits: Limits,
) -> Bool {
  keep_time(crossings, earlier, later, first, second, limits)
    and max(earlier, later) < trails.size
    and room.files_stay_apart(
      Route { file: earlier, trail: trails[earlier], walk: first },
      Route { file: later, trail: trails[later], walk: second },
      room.shoulder_room,
    )
}

spec fn keep_time(
  crossings: [Crossing],
  earlier: Int,
  later: Int,
  first: Walk,
  second: Walk,
  limits: Limits,
) -> Bool {
  plan.keeps_stride(first, limits)
    and plan.keeps_stride(second, limits)
    and every crossing in crossings {
      if crossing.first == earlier and crossing.second == later {
        gaps.keeps_gap(crossing, first, if earlier == later { first } else { second }, limits.gap)
      }
    }
}

spec fn has_entry(pairing: Pairing, first: Int, second: Int) -> Bool {
  0 <= first < pairing.size
    and 0 <= second < pairing[first].size
    and pairing[first][second] is not none
}

spec fn fits(pairings: [List<Pairing>], earlier: Int, later: Int, first: Int, second: Int) -> Bool {
  0 <= later < pairings.size
    and 0 <= earlier < pairings[later].size
    and has_entry(pairings[later][earlier], first, second)
}

// Each file has a pairing with itself, and with each file before it.
spec fn is_triangle(pairings: [List<Pairing>]) -> Bool {
  every later, row in pairings { row.size == later + 1 }
}

spec fn allows(pairings: [List<Pairing>], delays: [Int]) -> Bool {
  delays.size <= pairings.size and every later, delay in delays {
    0 <= delay < delay_count
      and every earlier in 0..=later { fits(pairings, earlier, later, delays[earlier], delay) }
  }
}

spec fn completes(delays: [Int], start: [Int], pairings: [List<Pairing>]) -> Bool {
  start.size <= delays.size == pairings.size
    and allows(pairings, delays)
    and every i, delay in start { delays[i] == delay }
}

spec fn are_walks_of(walks: [List<Walk?>], piece: Piece, pattern: Pattern) -> Bool {
  walks.size == piece.files.size and every i, file in piece.files {
    walks[i].size == delay_count and every delay in 0..delay_count {
      match file.delayed(delay) {
        some(delayed) => i < pattern.tracks.size
          and walks[i][delay] == Walk(delayed, pattern.tracks[i].marks_along)
        none => walks[i][delay] is none
      }
    }
  }
}

spec fn is_pairing_of(
  pairing: Pairing,
  crossings: [Crossing],
  trails: [Trail],
  earlier: Size,
  later: Size,
  firsts: [Walk?],
  seconds: [Walk?],
  limits: Limits,
) -> Bool {
  pairing.size == firsts.size and every a, row in pairing {
    row.size == seconds.size and every b, entry in row {
      (entry is not none)
        == ((earlier != later or a == b)
          and firsts[a] is some(first)
          and seconds[b] is some(second)
          and go_together(crossings, trails, earlier, later, first, second, limits))
    }
  }
}

spec fn are_pairings_of(
  pairings: [List<Pairing>],
  walks: [List<Walk?>],
  crossings: [Crossing],
  trails: [Trail],
  limits: Limits,
) -> Bool {
  pairings.size == walks.size and every later, row in pairings {
    row.size == later + 1 and every earlier, pairing in row {
      is_pairing_of(
        pairing,
        crossings,
        trails,
        earlier,
        later,
        walks[earlier],
        walks[later],
        limits,
      )
    }
  }
}

spec fn delays_of(piece: Piece) -> [Int] { piece.files.map(file => Int(file.delay)) }

// Whether each file's `chosen` walk is the one for its delay.
spec fn are_chosen(chosen: [Walk], delays: [Int], walks: [List<Walk?>]) -> Bool {
  chosen.size == delays.size == walks.size and every i, delay in delays {
    0 <= delay < min(delay_count, walks[i].size) and walks[i][delay] == some(chosen[i])
  }
}

proof fn safe_mixes_are_the_allowed(
  chosen: [Walk],
  delays: [Int],
  walks: [List<Walk?>],
  crossings: [Crossing],
  trails: [Trail],
  limits: Limits,
  pairings: [List<Pairing>],
) {
  require are_chosen(chosen, delays, walks)
    and are_pairings_of(pairings, walks, crossings, trails, limits)
  require every crossing in crossings { crossing.first <= crossing.second < walks.size }
  claim plan.is_safe(crossings, trails, chosen, limits) == allows(pairings, delays)

  prove every later in 0..delays.size {
    every earlier in 0..=later {
      fits(pairings, earlier, later, delays[earlier], delays[later])
        == go_together(crossings, trails, earlier, later, chosen[earlier], chosen[later], limits)
    }
  }
}

// Renumbering two files as the only ones on the stage changes no gap between them.
proof fn alone_is_the_same(
  crossings: [Crossing],
  shared: [Crossing],
  alone: [Crossing],
  earlier: Int,
  later: Int,
  first: Walk,
  second: Walk,
  limits: Limits,
) {
  require shared == crossings.filter(it => it.first == earlier and it.second == later)
  require alone.size == shared.size and every i, it in alone {
    it.contacts == shared[i].contacts
      and it.links == shared[i].links
      and it.first == 0
      and it.second == if earlier == later { 0 } else { 1 }
  }

  spec other = if earlier == later { first } else { second }
  claim plan.keeps_time(alone, [first, second], limits)
    == keep_time(crossings, earlier, later, first, second, limits)

  prove every i in 0..shared.size {
    gaps.keeps_gap(alone[i], first, other, limits.gap)
      == gaps.keeps_gap(shared[i], first, other, limits.gap)
  }
}
