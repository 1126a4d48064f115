import test_tabs { BrowserTab, css }
import ../page_helpers { open_refit, open_with, refit_to, saved_marks, strides, swing }
import ../rules/helpers { mark, piece_of, plus_sign, soloist }

with test_tabs

fn open_dialog() -> BrowserTab {
  tab = open_with(plus_sign(gold_pin: 13))
  open_refit(tab)
  tab
}

// Gold has 12 counts for the stage's whole depth. On the new stage, Rose is in the middle on count
// 7, and so is Gold.
test "a refit is previewed, scales the marks, keeps the pins, and can be undone" {
  tab = open_dialog()
  expect (tab.value("Width"), tab.value("Depth")) == ("10.0", "8.0")
  tab.type("Width", "7.5")
  tab.type("Depth", "6.6")
  expect tab.has_text(css(".preview"), "would be 55 cm, and is now 67 cm. There would be 1 problem")

  // Rose starts 3 m from the center and 3.3 m up, and 6.6 m is drawn as 520 units.
  expect (tab.attribute(css("dialog .ribbon-rose"), "points") else "").starts_with("263.6,310.0 ")
  tab.click("Refit")
  expect tab.is_visible("Upstage · 7.5 m wide × 6.6 m deep")
  expect saved_marks(tab, 0) == [(-300, 330), (300, 330)] and tab.value("Count at B") == "13"
  tab.click("Undo")
  expect saved_marks(tab, 0) == [(-400, 400), (400, 400)]
}

test "a pattern can keep its size" {
  tab = open_dialog()
  tab.type("Width", "7")
  tab.click("Keep its size, and pull in the marks that don’t fit")
  tab.click("Refit")
  expect saved_marks(tab, 0) == [(-350, 400), (350, 400)]
}

test "a size that's missing or impossible changes nothing, and is forgotten at Cancel" {
  tab = open_dialog()
  for text in ["", "3.9", "31", "wide"] {
    tab.type("Width", text)
    tab.press("enter")
    expect tab.is_disabled("Refit")
  }

  tab.click("Cancel")
  open_refit(tab)
  expect tab.value("Width") == "10.0" and saved_marks(tab, 0) == [(-400, 400), (400, 400)]
}

fn open_down_and_halfway_back() -> BrowserTab {
  var piece = piece_of([soloist(:rose, [mark(-400, 700), mark(400, 100), mark(0, 400, pin: 31)])])
  piece.limits.stride = 50
  open_with(piece)
}

test "a way down a diagonal and halfway back stays straight on a smaller stage, and back again" {
  tab = open_down_and_halfway_back()
  refit_to(tab, "9", "7")
  expect swing(tab) <= 10.0
  expect strides(tab) == ["45 cm", "45 cm"] and tab.count(css(".verdict.clash")) == 0
  refit_to(tab, "10", "8")
  expect swing(tab) <= 10.0
}

test "a way that turns straight back stays straight through a refit that rounds no mark" {
  tab = open_down_and_halfway_back()
  refit_to(tab, "8", "6")
  expect swing(tab) <= 10.0 and strides(tab) == ["40 cm", "40 cm"]
}
