// The best entries for two files, when others are tight somewhere else.
import test_tabs { BrowserTab, css, role }
import ./examples { Example }
import ./page_helpers { open_with, saved }
import ./rules/dance_file { DanceFile, Mark, Ribbon, Spacing }
import ./rules/helpers { mark, trio }
import ./rules/piece { Piece }
import ./rules/stage { Stage }

with test_tabs

fn four(ribbon: Ribbon, spacing: Spacing, take marks: List<Mark>) -> DanceFile {
  DanceFile { ..trio(ribbon, marks), dancers: 4, spacing }
}

// Both leaders would reach the crossing on count 7, so +4 brings a dancer every 4 counts.
fn open_rose_and_gold_with(others: [DanceFile]) -> BrowserTab {
  files = [
    four(:rose, 8, [mark(-300, 600), mark(300, 600)]),
    four(:gold, 8, [mark(0, 900), mark(0, 450)]),
  ]
  open_with(Piece { stage: Stage { width: 1400, depth: 900 }, files: files + others })
}

fn golds_star(tab: BrowserTab) -> List<Text> {
  tab.click(role(:tab, "Gold"))
  tab.texts(css(".tile.best strong"))
}

fn best_entries(tab: BrowserTab) -> List<Int> {
  tab.click("Find the best entries")
  saved(tab).files.map(file => Int(file.delay))
}

test "a tight pause that meets neither file doesn't make their zipper uneven" {
  pause = [mark(-400, 100), mark(-100, 100, pin: 7), mark(-100, 100, pin: 10), mark(400, 100)]
  tab = open_rose_and_gold_with([trio(:jade, pause)])
  expect golds_star(tab) == ["+4"]
  expect best_entries(tab) == [0, 4, 0]
  expect tab.texts(css(".gap b")) == ["4 counts", "1 count"]
  expect tab.is_visible("The tightest gap is 1 count.")
}

test "nor does a tight zipper" {
  tab = open_rose_and_gold_with([
    four(:jade, 2, [mark(-600, 150), mark(-200, 150)]),
    four(:iris, 2, [mark(-400, 300), mark(-400, 0)]),
  ])

  expect golds_star(tab) == ["+4"]
  expect best_entries(tab) == [0, 4, 0, 0]
  expect tab.texts(css(".gap b")) == ["4 counts", "1 count"]
  expect tab.is_visible("Every crossing zips")
}

test "the examples' best entries have the same tightest gaps as ever" {
  (example, gap) = each((Example.swans, "1.43"), (Example.braid, "2"), (Example.lattice, "1.82"))
  tab = open_with(example.piece())
  tab.click("Find the best entries")
  expect tab.is_visible("The tightest gap is {gap} counts.")
}
