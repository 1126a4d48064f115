import ./dance_file { Dancers }
import ./helpers { crossing_at, trio_walk }
import ./plan { Pattern }
import ./tangles { tangle }

fn order(turns: [Turn]) -> Text {
  turns.map(it => if it.is_first { "a" } else { "b" }).join("")
}

test "files weave as a zipper, unevenly or not at all" {
  (second, letters, kind, between) = each(
    (trio_walk(3), "ababab", Weave.zipper, 4),
    (trio_walk(7), "aababb", Weave.zipper, 2),
    (trio_walk(2, spacing: 2), "abbaba", Weave.uneven, 3),
    (trio_walk(11), "aaabbb", Weave.apart, 0),
  )
  middle = crossing_at([(4000, 4000)])
  found = turns(middle, trio_walk(1), second)
  expect (order(found), weave(middle, found), threaded(middle, found)) == (letters, kind, between)
}

test "a file zips with itself just where its leader comes back among those who follow her" (
  seed: u64,
  dancers: Dancers,
) {
  var piece = tangle(seed, most_files: 1)
  piece.files[0].dancers = dancers
  pattern = Pattern.of(piece)
  file = pattern.walks(piece)[0]
  for crossing in pattern.crossings.filter(it => it.kind != :pause) {
    at = crossing.contacts[0]
    comes_back = file.arrival(0, at.second)
    is_among = file.arrival(1, at.first) <= comes_back < file.arrival(dancers - 1, at.first)
    found = turns(crossing, file, file)
    expect weave(crossing, found) == if is_among { :zipper } else { :apart }
    expect (threaded(crossing, found) > 0) == is_among
  }
}
