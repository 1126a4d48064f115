// What becomes of a number between the typing and the saving.
import json
import test_tabs { BrowserTab, css, role }
import ./page_helpers { in_picture, open_with }
import ./rules/helpers { gold_down, mark, piece_of, rose_across, trio }
import ./rules/piece { Piece }

with test_tabs

fn saved(tab: BrowserTab) -> Piece {
  json.try_decode<Piece>(tab.stored(:local, "piece") else "") else panic("nothing is saved")
}

fn pins(tab: BrowserTab) -> List<Int> { saved(tab).files[0].marks.map(it => it.pin else 0) }

fn tap_stage(tab: BrowserTab, x: Int, y: Int) {
  (across, down) = in_picture(x, y)
  tab.finger_down(css(".floor"), across, down)
  tab.finger_up()
}

fn type_lateness_and_tap_gold(typed: Str) -> BrowserTab {
  tab = open_with(piece_of([rose_across(), gold_down()]))
  tab.tap(role(:tab, "Rose"))
  tab.type("Rose 2 late by", typed)
  tap_stage(tab, 0, 600)
  tab
}

test "a lateness is saved for its own file when another's curve is tapped" {
  tab = type_lateness_and_tap_gold("2")
  expect saved(tab).files.map(file => file.late) == [[0, 2], []]
  expect tab.value("Gold 2 late by") == "0" and tab.is_visible("Dancers collide at crossing 1.")
  tab.tap("Undo")
  expect tab.is_visible("Every crossing zips")
}

test "a lateness that's out of range is refused when another's curve is tapped" {
  tab = type_lateness_and_tap_gold("9")
  expect tab.has_text(css(".toast"), "Rose 2 late by: Enter a whole number from 0 to 8 counts.")
  expect tab.is_disabled("Undo")
}

fn open_with_b_chosen() -> BrowserTab {
  tab = open_with(piece_of([trio(:rose, [mark(-400, 400), mark(0, 400), mark(400, 400)])]))
  tap_stage(tab, 0, 400)
  tab
}

test "a count is saved for its own mark when another mark or the bare floor is tapped" {
  (x, y, chosen) = each((400, 400, "Rose C"), (0, 100, ""))
  tab = open_with_b_chosen()
  tab.type("Count at this mark", "12")
  tap_stage(tab, x, y)
  expect pins(tab) == [0, 12, 0] and tab.texts(css(".chosen-mark b")).join("") == chosen
}
