import test_tabs { css }
import ../page_helpers { enter, open_with, saved_marks }
import ../rules/helpers { four_in_line }

with test_tabs

test "the chosen mark can be pinned, followed by a new one, and removed" {
  tab = open_with(four_in_line())
  tab.focus("Mark C")
  enter(tab, "Count at this mark", "11")
  tab.click("Add a mark after this one")
  expect tab.texts(css(".chosen-mark")) == ["Rose D · 2 m SL, 2.5 m up"]
  tab.click("Remove this mark")
  expect saved_marks(tab, 0) == [(-400, 250), (-180, 250), (0, 250), (400, 250)]
  expect tab.value("Count at C") == "11" and tab.count(css(".chosen-mark")) == 0
}

// Tab can't get from a mark to these buttons without choosing other marks on the way.
test "each button of the chosen mark names a key that does the same on its handle" {
  handle = "Mark {each("A", "B", "C", "D")}"
  tab = open_with(four_in_line())
  before = tab.stored(:local, "piece")
  tab.focus(handle)
  for n in 1..=tab.count(css(".prompt > button")) {
    button = css(".prompt > :nth-child({n} of button)")
    key = tab.attribute(button, "data-tip-keys") else panic("this button has no key")
    if not tab.is_disabled(button) { tab.click(button) }
    by_button = tab.stored(:local, "piece")
    tab.store(:local, "piece", before)
    tab.press_in(handle, key.lower_ascii())
    expect tab.stored(:local, "piece") == by_button
    tab.store(:local, "piece", before)
    tab.focus("Play")
    tab.focus(handle)
  }
}
