import test_tabs { BrowserTab, css }
import ../page_helpers { open_with, places, show_cards, timed_tasks, verdict }
import ../rules/helpers {
  gold_down, holding, mark, piece_of, plus_sign, rose_across, soloist, trio,
}

with test_tabs

fn cells(tab: BrowserTab) -> List<Text> { tab.texts(css(".crossings .two-lines > *")) }

test "a crossing shows who goes through it, when, and how closely" {
  tab = open_with(plus_sign())
  expect cells(tab) == ["1 · Rose and Gold", "Counts 9 to 17", "0 counts", "Too close"]
  tab.click("Delay 7: Zipper")
  expect cells(tab) == ["1 · Rose and Gold", "Counts 9 to 24", "1 count", "Zipper"]
  expect tab.attribute(css(".teeth svg"), "aria-label")
    == "Rose 1, Rose 2, Gold 1, Rose 3, Gold 2, Gold 3"

  // The picture has 412 units for the 16 counts from 8.5 to 24.5, after a margin of 14.
  teeth = [1, 3, 6].map(n => tab.attribute(css(":nth-child({n} of .tooth)"), "transform") else "")
  expect teeth == ["translate(26.9)", "translate(207.1)", "translate(413.1)"]
  expect tab.attribute(css(":nth-child(3 of .tooth)"), "class") == "tooth ribbon-gold"
  expect tab.attribute(css(":nth-child(3 of .tooth) rect"), "width") == "25.75"

  tab.click("Counts 9 to 24")
  expect tab.value("Moment in the music") == "1650"
  expect tab.attribute(css(".playhead"), "x1") == "220"
}

test "each crossing has its own row and its own ring on the stage" {
  var piece = plus_sign()
  piece.files.push(trio(:jade, [mark(-400, 100), mark(400, 100)]))
  piece.files[1].cue = 4
  piece.files[2].cue = 8
  tab = open_with(piece)
  expect places(tab, ".crossing") == [(0, 400), (0, 100)]
  expect cells(tab)[2..]
    == ["1 count", "Zipper", "2 · Gold and Jade", "Counts 16 to 26", "2 counts", "Zipper"]
}

test "with no crossings, the table says how to get one" {
  tab = open_with(piece_of([trio(:rose, [mark(-400, 0), mark(400, 0)])]))
  expect tab.has_text(css(".crossings"), "No curves cross.")
    and tab.is_visible("Nothing crosses yet")
}

// Gold's dancers are in the middle on 11, 15 and 19, and Rose 3 stands there from 17 to 26.
test "a dancer who holds on a crossing is in its row until she leaves" {
  tab = open_with(piece_of([holding(rose_across(), 17, 9), gold_down()]))
  expect cells(tab) == ["1 · Rose and Gold", "Counts 9 to 26", "0 counts", "Too close"]
  expect tab.attribute(css(".teeth svg"), "aria-label")
    == "Rose 1, Gold 1, Rose 2, Gold 2, Rose 3, Gold 3"

  // The picture has 412 units for 18 counts.
  widths = [3, 5].map(n => tab.attribute(css(":nth-child({n} of .tooth) rect"), "width") else "")
  expect widths.map(it => it.cut('.').0) == ["22", "228"]
}

test "a soloist's loop has nobody to meet and no gap, and she crosses her own way twice" {
  marks = [mark(-400, 100), mark(100, 500), mark(0, 700), mark(-100, 500), mark(400, 100)]
  tab = open_with(piece_of([soloist(:rose, marks)]))
  expect verdict(tab)[0] == "Safe, but not a zipper" and not tab.has_text(css(".verdict"), "gap")
  expect cells(tab)[..3] == ["1 · Rose’s loop", "Counts 10.13 to 29.87", "Nobody to meet"]

  show_cards(tab)
  card = timed_tasks(tab, "Rose 1")
  expect card.filter(line => line.contains("Cross"))
    == ["10¼ Cross your own way", "29¾ Cross your own way"]
  expect card[card.size - 1].starts_with("39 Exit at E")
}
