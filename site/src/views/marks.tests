import test_tabs { BrowserTab, css, role }
import ../page_helpers { enter, open_with, saved_marks, strides }
import ../rules/helpers { mark, piece_of, plus_sign, trio }

with test_tabs

// A straight 8 m from stage right to stage left, with marks at 2.2 m and at 4 m.
fn open_line() -> BrowserTab {
  open_with(piece_of([
    trio(:rose, [mark(-400, 250), mark(-180, 250), mark(0, 250), mark(400, 250)]),
  ]))
}

test "each mark is listed with its place, the leader's count and her stride" {
  tab = open_line()
  expect tab.texts(css(".marks tbody :is(td, th):first-child"))
    == ["A 4 m SR, 2.5 m up", "B 1.8 m SR, 2.5 m up", "C Center, 2.5 m up", "D 4 m SL, 2.5 m up"]
  expect ["B", "C", "D"].map(it => tab.attribute("Count at {it}", "placeholder") else "")
    == ["5.4", "9", "17"]
  expect strides(tab) == ["50 cm", "50 cm", "50 cm"]
}

test "a pin sets the stride up to it, and clearing its field unpins it" {
  tab = open_line()
  enter(tab, "Count at C", "6")
  expect strides(tab) == ["80 cm", "80 cm", "50 cm"] and tab.count(css(".marks .danger")) == 2
  expect tab.attribute("Count at D", "placeholder") == "14"
  enter(tab, "Count at C", "")
  expect strides(tab) == ["50 cm", "50 cm", "50 cm"] and tab.texts(css(".flag")) == ["enter 1"]
}

test "a pin that's out of order is refused, and the page says which counts would do" {
  tab = open_line()
  enter(tab, "Count at D", "20")
  tab.click("Count at B is pinned")
  enter(tab, "Count at C", each("6", "20"))
  expect tab.has_text(css(".toast"), "Mark C has to come after count 6 and before count 20.")
  expect tab.value("Count at C") == ""
  expect tab.texts(css(".flag")) == ["enter 1", "count 6", "count 20"]
}

test "the chosen mark can be pinned, followed by a new one, and removed" {
  tab = open_line()
  tab.focus("Mark C")
  enter(tab, "Count at this mark", "11")
  tab.click("Add a mark after this one")
  expect tab.texts(css(".chosen-mark")) == ["Rose D · 2 m SL, 2.5 m up"]
  tab.click("Remove this mark")
  expect saved_marks(tab, 0) == [(-400, 250), (-180, 250), (0, 250), (400, 250)]
  expect tab.value("Count at C") == "11" and tab.count(css(".chosen-mark")) == 0
}

test "a file's settings change that file alone, even if its field is left by choosing another" {
  tab = open_with(plus_sign())
  enter(tab, "Spacing", "2")
  enter(tab, "Easy stride", "40")
  tab.type("Dancers", "5")
  tab.click(role(:tab, "Rose"))
  expect ["Dancers", "Spacing", "Easy stride"].map(it => tab.value(it)) == ["3", "4", "50"]
  tab.click(role(:tab, "Gold"))
  expect ["Dancers", "Spacing", "Easy stride"].map(it => tab.value(it)) == ["5", "2", "40"]

  // Gold's last dancer enters on count 9, and takes 20 steps.
  expect tab.attribute("Moment in the music", "max") == "2900"
}

test "a cue is a whole count before the first pin, and a new one clears the delay" {
  tab = open_with(plus_sign(gold_pin: 17))
  tab.click("Delay 4: Zipper")
  enter(tab, "Cue", each("1.5", "0", "17"))
  expect tab.texts(css(".flag")) == ["enter 5", "count 17"]
  enter(tab, "Cue", "3")
  expect tab.texts(css(".flag")) == ["enter 3", "count 17"]
}

test "the keys alone can add a mark after any other, and go on to move it" {
  tab = open_line()
  tab.focus("Mark A")
  for key in ["tab", "tab", "+", "shift+up"] { tab.press(key) }
  expect saved_marks(tab, 0) == [(-400, 250), (-180, 250), (0, 250), (200, 300), (400, 250)]
}

// Tab can't get from a mark to these buttons without choosing other marks on the way.
test "each button of the chosen mark names a key that does the same on its handle" {
  handle = "Mark {each("A", "B", "C", "D")}"
  tab = open_line()
  before = tab.stored(:local, "piece")
  tab.focus(handle)
  for n in 1..=tab.count(css(".prompt > button")) {
    button = css(".prompt > :nth-child({n} of button)")
    key = tab.attribute(button, "data-tip-keys") else panic("this button has no key")
    if not tab.is_disabled(button) { tab.click(button) }
    by_button = tab.stored(:local, "piece")
    tab.store(:local, "piece", before)
    tab.press_in(handle, key.lower_ascii())
    expect tab.stored(:local, "piece") == by_button
    tab.store(:local, "piece", before)
    tab.focus("Play")
    tab.focus(handle)
  }
}
