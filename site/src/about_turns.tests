// A way that turns straight back, as the page draws it.
import test_tabs { BrowserTab, css }
import ./page_helpers { open_with, refit_to, saved_marks, strides }
import ./rules/helpers { mark, piece_of, soloist }
import ./rules/vector { Vector }

with test_tabs

// How far the curve gets from the straight line from A to B, in centimeters.
fn swing(tab: BrowserTab) -> F64 {
  piece = page_helpers.saved(tab)
  (a, b) = (piece.files[0].marks[0].spot, piece.files[0].marks[1].spot)
  curve = page_helpers.drawn_curve(tab)
  curve.map(place => place.distance_to_segment(Vector.of(a), Vector.of(b))).max() else panic("none")
}

fn open_down_and_halfway_back() -> BrowserTab {
  var piece = piece_of([soloist(:rose, [mark(-400, 700), mark(400, 100), mark(0, 400, pin: 31)])])
  piece.limits.stride = 50
  open_with(piece)
}

test "a way down a diagonal and halfway back stays straight on a smaller stage, and back again" {
  tab = open_down_and_halfway_back()
  refit_to(tab, "9", "7")
  expect swing(tab) <= 10.0
  expect strides(tab) == ["45 cm", "45 cm"] and tab.count(css(".verdict.clash")) == 0
  refit_to(tab, "10", "8")
  expect swing(tab) <= 10.0
}

test "it does where its marks need no rounding, too" {
  tab = open_down_and_halfway_back()
  refit_to(tab, "8", "6")
  expect swing(tab) <= 10.0 and strides(tab) == ["40 cm", "40 cm"]
}

test "a new mark leaves a way there and back straight, and its exit on its count" {
  tab = open_with(piece_of([soloist(:rose, [mark(-400, 700), mark(395, 150), mark(-400, 700)])]))
  expect tab.attribute("Count at C", "placeholder") == "40"
  tab.press_in("Mark B", "+")
  expect saved_marks(tab, 0).size == 4 and swing(tab) <= 10.0
  expect tab.attribute("Count at D", "placeholder") == "40"
}
