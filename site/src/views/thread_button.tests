import test_tabs { BrowserTab, css, role }
import ../examples { Example }
import ../page_helpers { captions, enter, offered, open_refit, open_with, saved, tiles, verdict }
import ../rules/dance_file { DanceFile, Mark, Ribbon, Spacing }
import ../rules/helpers {
  diagonal, gold_down, head_on, holding, mark, piece_of, plain_x, plus_sign, rose_across, soloist,
  trio,
}
import ../rules/piece { Piece }
import ../rules/stage { Stage }

with test_tabs

test "the best entries are found for all the files, or the page says that there are none" {
  tab = open_with(plus_sign())
  tab.click("Delay 9: Clear")
  expect verdict(tab)[0] == "Safe, but not a zipper"
  tab.click("Find the best entries")
  expect tab.has_text(css(".toast"), "The best entries are Rose on 1, Gold on 3.")
  expect verdict(tab)[..2] == ["Every crossing zips", "The tightest gap is 2 counts."]

  enter(tab, "Longest stride", "40")
  tab.click("Find the best entries")
  expect tab.is_visible("No mix of delays up to 15 counts keeps to the limits.")
  expect tab.texts(css(".flag")) == ["enter 3"]
}

test "if dancers brush with every mix of delays, the search says so, and changes nothing" {
  tab = open_with(head_on(429))
  tab.click("Find the best entries")
  expect tab.is_visible("No mix of delays up to 15 counts keeps to the limits.")
  expect tab.is_disabled("Undo")
}

// Gold leaves the diagonal on count 11, at a place that Rose takes 5 counts to reach.
test "the search has one file wait until the other has left the part of a diagonal that they share" {
  gold = soloist(:gold, [mark(200, 250), mark(-200, 550)])
  tab = open_with(piece_of([soloist(:rose, diagonal()), gold]))
  expect tab.count(css(".crossing")) == 1 and offered(tab).is_empty()
  tab.click(role(:tab, "Rose"))
  expect captions(tab) == tiles([(6, "Collision"), (10, "Clear")])
  tab.click("Find the best entries")
  expect tab.has_text(css(".toast"), "The best entries are Rose on 7, Gold on 1.")
  expect verdict(tab)[1] == "The tightest gap is 1 count."
}

// Marks land on a 5 cm grid, so after the refit the two diagonals just miss each other.
test "soloists whom a refit sends head on are held back until they have room" {
  gold = soloist(:gold, [mark(200, 250), mark(-200, 550)])
  tab = open_with(piece_of([soloist(:rose, diagonal()), gold]))
  open_refit(tab, width: "8.3", depth: "6.6")
  expect tab.has_text(css(".preview"), "There would be 1 problem to mend.")
  tab.click("Refit")
  expect verdict(tab) == ["1 problem to mend"]
  for (file, brushes) in [("Gold", 14), ("Rose", 6)] {
    tab.click(role(:tab, file))
    expect captions(tab).map(it => "{it.cut(' ').0}")
      == tiles([(brushes, "Brush"), (16 - brushes, "Clear")])
    expect tab.texts(css(".tile.best strong")) == ["+{brushes}"]
  }

  tab.click("Find the best entries")
  expect tab.has_text(css(".toast"), "The best entries are Rose on 7, Gold on 1.")
  expect tab.texts(css(".closest")) == ["Rose 1 and Gold 1 pass 61 cm apart."]
}

// Rose is on the diagonal from count 1 to count 21.
test "the search sends nobody head on along a diagonal that takes longer than any delay" {
  gold = soloist(:gold, [mark(400, 100), mark(0, 400), mark(-400, 700)])
  tab = open_with(piece_of([soloist(:rose, diagonal()), gold]))
  tab.click("Find the best entries")
  expect tab.is_visible("No mix of delays up to 15 counts keeps to the limits.")
}

test "the search passes over a zipper in which dancers would brush" {
  tab = open_with(plain_x(3))
  tab.click("Find the best entries")
  expect tab.has_text(css(".toast"), "The best entries are Rose on 1, Gold on 9.")
  expect verdict(tab)[0] == "Safe, but not a zipper"
  expect tab.texts(css(".closest")) == ["Rose 3 and Gold 1 pass 44 cm apart."]
}

test "the search sends nobody through a crossing while a dancer holds on it" {
  tab = open_with(piece_of([holding(rose_across(), 13, 8), gold_down()]))
  tab.click("Find the best entries")
  expect tab.has_text(css(".toast"), "The best entries are Rose on 2, Gold on 14.")
}

fn four(ribbon: Ribbon, spacing: Spacing, take marks: List<Mark>) -> DanceFile {
  DanceFile { ..trio(ribbon, marks), dancers: 4, spacing }
}

// Both leaders would reach the crossing on count 7, so +4 brings a dancer every 4 counts.
fn open_rose_and_gold_with(others: [DanceFile]) -> BrowserTab {
  files = [
    four(:rose, 8, [mark(-300, 600), mark(300, 600)]),
    four(:gold, 8, [mark(0, 900), mark(0, 450)]),
  ]
  open_with(Piece { stage: Stage { width: 1400, depth: 900 }, files: files + others })
}

fn golds_star(tab: BrowserTab) -> List<Text> {
  tab.click(role(:tab, "Gold"))
  tab.texts(css(".tile.best strong"))
}

fn best_entries(tab: BrowserTab) -> List<Int> {
  tab.click("Find the best entries")
  saved(tab).files.map(file => Int(file.delay))
}

test "a tight pause that meets neither file doesn't make their zipper uneven" {
  pause = [mark(-400, 100), mark(-100, 100, pin: 7), mark(-100, 100, pin: 10), mark(400, 100)]
  tab = open_rose_and_gold_with([trio(:jade, pause)])
  expect golds_star(tab) == ["+4"]
  expect best_entries(tab) == [0, 4, 0]
  expect tab.texts(css(".gap b")) == ["4 counts", "1 count"]
  expect tab.is_visible("The tightest gap is 1 count.")
}

test "a tight zipper that meets neither file doesn't make their zipper uneven" {
  tab = open_rose_and_gold_with([
    four(:jade, 2, [mark(-600, 150), mark(-200, 150)]),
    four(:iris, 2, [mark(-400, 300), mark(-400, 0)]),
  ])

  expect golds_star(tab) == ["+4"]
  expect best_entries(tab) == [0, 4, 0, 0]
  expect tab.texts(css(".gap b")) == ["4 counts", "1 count"]
  expect tab.is_visible("Every crossing zips")
}

test "the examples' best entries have tightest gaps of 1.43, 2 and 1.82 counts" {
  (example, gap) = each((Example.swans, "1.43"), (Example.braid, "2"), (Example.lattice, "1.82"))
  tab = open_with(example.piece())
  tab.click("Find the best entries")
  expect tab.is_visible("The tightest gap is {gap} counts.")
}
