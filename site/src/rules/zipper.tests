import ./crossings { Contact }
import ./dance_file { Count, DanceFile, Dancers, Spacing }
import ./helpers { mark, trio }
import ./plan { Pattern }
import ./tangles { tangle }

// Three dancers who walk 8 m in 16 counts.
fn walk(cue: Count, spacing: Spacing = 4) -> Walk {
  Walk(DanceFile { ..trio(:rose, [mark(-400, 0), mark(400, 0)]), cue, spacing }, [0, 8000])
}

fn crossing_at(contacts: [(Size, Size)], second: Size = 1) -> Crossing {
  Crossing { first: 0, second, contacts: contacts.map(it => Contact { first: it.0, second: it.1 }) }
}

fn order(passes: [Pass]) -> Text {
  passes.map(it => if it.is_first { "a" } else { "b" }).join("")
}

test "the gap is to the nearest dancer of the other file, before or after" {
  middle = crossing_at([(4000, 4000)])
  gaps = [1, 2, 3, 4, 5, 9, 12].map(cue => tightest_gap(middle, walk(1), walk(cue)) else -1)
  expect gaps == [0, 100, 200, 100, 0, 0, 300]
  expect tightest_gap(crossing_at([(4000, 4375)]), walk(1), walk(1)) == 75
}

test "files that meet head on have no gap, though they're never at either end together" {
  lane = crossing_at([(3000, 5000), (5000, 3000)])
  expect tightest_gap(lane, walk(1), walk(2)) == 0
  expect tightest_gap(lane, walk(1), walk(14)) == 100
}

test "in a loop, a dancer can meet those behind her, but not herself" {
  expect tightest_gap(crossing_at([(1000, 3000)], second: 0), walk(1), walk(1)) == 0
  expect tightest_gap(crossing_at([(1000, 1250)], second: 0), walk(1), walk(1)) == 350
}

test "files weave as a zipper, unevenly or not at all" {
  (second, letters, kind, between) = each(
    (walk(3), "ababab", Weave.zipper, 4),
    (walk(7), "aababb", Weave.zipper, 2),
    (walk(2, spacing: 2), "abbaba", Weave.uneven, 3),
    (walk(11), "aaabbb", Weave.apart, 0),
  )
  middle = crossing_at([(4000, 4000)])
  found = passes(middle, walk(1), second)
  expect (order(found), weave(middle, found), threaded(middle, found)) == (letters, kind, between)
}

test "a file zips with itself just where its leader comes back among those who follow her" (
  seed: u64,
  dancers: Dancers,
) {
  var piece = tangle(seed, most_files: 1)
  piece.files[0].dancers = dancers
  pattern = Pattern.of(piece)
  file = pattern.walks(piece)[0]
  for crossing in pattern.crossings.filter(it => it.kind != :pause) {
    at = crossing.contacts[0]
    comes_back = file.arrival(0, at.second)
    is_among = file.arrival(1, at.first) <= comes_back < file.arrival(dancers - 1, at.first)
    found = passes(crossing, file, file)
    expect weave(crossing, found) == if is_among { :zipper } else { :apart }
    expect (threaded(crossing, found) > 0) == is_among
  }
}
