import test_tabs { css, role }
import ./page_helpers { in_picture, open_with, places, point_at, said, saved, saved_marks, swing }
import ./rules/helpers { four_in_line, mark, pausing_rose, piece_of, plus_sign, soloist, trio }
import ./rules/plan { Pattern }
import ./rules/tangles { tangle }
import ./rules/vector { rounded }

with test_tabs

test "a dragged mark changes the offers as it goes, and is one step for Undo" {
  tab = open_with(plus_sign())
  page_helpers.pull(tab, [(0, 800), (0, 750), (0, 700)])
  expect tab.is_visible("Every crossing zips") and saved_marks(tab, 1) == [(0, 800), (0, 0)]
  tab.pointer_up()
  expect saved_marks(tab, 1) == [(0, 700), (0, 0)]
  tab.click("Undo")
  expect places(tab, ".handle") == [(0, 800), (0, 0)] and tab.is_disabled("Undo")
}

test "a click on a curve only chooses its file, and a pull makes a new mark" {
  tab = open_with(plus_sign())
  page_helpers.drag(tab, [(-200, 400)])
  expect places(tab, ".handle") == [(-400, 400), (400, 400)] and tab.is_disabled("Undo")
  page_helpers.drag(tab, [(-200, 400), (-200, 600)])
  page_helpers.drag(tab, [(400, 400), (560, 300)])
  expect saved_marks(tab, 0) == [(-400, 400), (-200, 600), (500, 300)]
}

test "a mirror image follows the drag" {
  rose = trio(:rose, [mark(-400, 700), mark(400, 100)])
  tab = open_with(piece_of([rose, rose.mirrored(:gold)]))
  page_helpers.drag(tab, [(200, 550), (100, 700)])
  expect saved_marks(tab, 1) == [(400, 700), (100, 700), (-400, 100)]
  expect saved_marks(tab, 0) == [(-400, 700), (-100, 700), (400, 100)]
}

test "Escape drops a drag, even if the pointer goes on" {
  tab = open_with(plus_sign())
  page_helpers.pull(tab, [(0, 200), (200, 200)])
  expect tab.count(css(".handle")) == 3
  tab.press("escape")
  point_at(tab, 300, 200)
  tab.pointer_up()
  expect places(tab, ".handle") == [(0, 800), (0, 0)] and tab.is_disabled("Undo")
}

test "a drag is dropped if another tab changes the piece meanwhile" {
  tab = open_with(plus_sign())
  page_helpers.pull(tab, [(0, 0), (200, 200)])
  tab.store(:local, "piece", `{"stage":{"width":1000,"depth":800}}`)
  point_at(tab, 300, 200)
  tab.pointer_up()
  expect tab.is_visible("The stage is empty")
}

test "a second finger is ignored, and a touch that's canceled changes nothing" {
  tab = open_with(plus_sign())
  ((x, y), (far_x, far_y)) = (in_picture(0, 0), in_picture(400, 400))
  tab.finger_down(css(".floor"), x, y)
  tab.finger_move(css(".floor"), far_x, y)
  tab.finger_down(css(".floor"), far_x, far_y, finger: 2)
  tab.finger_move(css(".floor"), x, far_y, finger: 2)
  tab.finger_up(finger: 2)
  expect places(tab, ".handle") == [(0, 800), (400, 0)]
  tab.cancel_touch()
  expect places(tab, ".handle") == [(0, 800), (0, 0)] and tab.is_disabled("Undo")
}

fn twelve_marks() -> Piece {
  piece_of([trio(:rose, List.filled_by(12, i => mark(i * 80 - 440, 400)))])
}

test "a thirteenth mark is refused" {
  tab = open_with(twelve_marks())
  page_helpers.drag(tab, [(0, 400), (0, 500), (0, 600)])
  expect tab.count(css(".handle")) == 12
  expect tab.count(css(".toast")) == 1 and tab.has_text(css(".toast"), "up to 12 marks")
}

test "with 12 marks, + does nothing on the last, and is refused on any other" {
  tab = open_with(twelve_marks())
  tab.press_in("Mark L", "+")
  expect said(tab) == ""
  tab.press_in("Mark A", "+")
  expect tab.attribute(css(".toast"), "data-kind") == "info"
  expect said(tab) == "A file can have up to 12 marks. Remove one first."
  expect saved(tab) == twelve_marks()
}

test "the keys move and remove a mark, but leave an entry and an exit" {
  tab = open_with(piece_of([trio(:rose, [mark(-400, 0), mark(0, 400), mark(400, 0)])]))
  for key in ["right", "shift+up", "down"] { tab.press_in("Mark B", key) }
  expect saved_marks(tab, 0) == [(-400, 0), (5, 445), (400, 0)]
  tab.press_in("Mark A", "delete")
  tab.press_in("Mark A", "delete")
  expect saved_marks(tab, 0) == [(5, 445), (400, 0)]
  expect tab.has_text(css(".toast"), "needs an entry and an exit")
}

test "the keys alone can add a mark after any other, and go on to move it" {
  tab = open_with(four_in_line())
  tab.focus("Mark A")
  for key in ["tab", "tab", "+", "shift+up"] { tab.press(key) }
  expect saved_marks(tab, 0) == [(-400, 250), (-180, 250), (0, 250), (200, 300), (400, 250)]
}

test "a new mark leaves a way there and back straight, and its exit on its count" {
  tab = open_with(piece_of([soloist(:rose, [mark(-400, 700), mark(395, 150), mark(-400, 700)])]))
  expect tab.attribute("Count at C", "placeholder") == "40"
  tab.press_in("Mark B", "+")
  expect saved_marks(tab, 0).size == 4 and swing(tab) <= 10.0
  expect tab.attribute("Count at D", "placeholder") == "40"
}

test "a press on two marks that share a spot takes the one that's drawn on top" {
  tab = open_with(piece_of([pausing_rose()]))
  page_helpers.drag(tab, [(-200, 400), (-100, 600)])
  expect saved_marks(tab, 0) == [(-400, 400), (-200, 400), (-100, 600), (400, 400)]
}

// C's handle covers the middle of B's.
test "Delete removes the mark that a click has chosen, and not the one beside it" {
  marks = [mark(-400, 400), mark(0, 400), mark(10, 400, pin: 9), mark(400, 400)]
  tab = open_with(piece_of([trio(:rose, marks)]))
  page_helpers.drag(tab, [(0, 400)])
  expect tab.texts(css(".chosen-mark b")) == ["Rose B"]
  tab.press("delete")
  expect saved_marks(tab, 0) == [(-400, 400), (10, 400), (400, 400)]
}

test "after a click or a pull anywhere on a curve, the keys move just the mark that's lit up" {
  set_time_limit(3m)
  piece = tangle(u64(each(0..6)))
  tab = open_with(piece)
  tab.click(role(:tab, "Rose"))
  for track in Pattern.of(piece).tracks {
    for along in track.marks_along + [track.marks_along[1] / 2] {
      (x, y) = (rounded(track.place_at(along).x), rounded(track.place_at(along).y))
      is_mark = track.marks_along.has(along)
      page_helpers.drag(tab, if is_mark { [(x, y)] } else { [(x, y), (x + 30, y)] })
      [lit] = tab.texts(css(".handle[aria-pressed=true] .grip > text")) else continue
      at = Int(lit[0]) - 'A'
      var marks = places(tab, ".handle")

      // Of the marks on one spot, the last is drawn on top.
      if is_mark { expect not marks[at + 1..].has(marks[at]) }

      (key, step) = if marks[at].1 > 400 { ("down", -5) } else { ("up", 5) }
      tab.press(key)
      marks[at].1 += step
      expect places(tab, ".handle") == marks
      for _ in 0..2 { tab.press("ctrl+z") }
    }
  }
}
