import test_tabs { css }
import ../page_helpers { enter, open_with, said, strides }
import ../rules/dance_file { DanceFile }
import ../rules/helpers { four_in_line, piece_of, pinned_at_a_hold, rose_across }

with test_tabs

test "a pin sets the stride up to it, and clearing its field unpins it" {
  tab = open_with(four_in_line())
  enter(tab, "Count at C", "6")
  expect strides(tab) == ["80 cm", "80 cm", "50 cm"] and tab.count(css(".marks .danger")) == 2
  expect tab.attribute("Count at D", "placeholder") == "14"
  enter(tab, "Count at C", "")
  expect strides(tab) == ["50 cm", "50 cm", "50 cm"] and tab.texts(css(".flag")) == ["enter 1"]
}

test "a pin that's out of order is refused, and the page says which counts would do" {
  tab = open_with(four_in_line())
  enter(tab, "Count at D", "20")
  tab.click("Count at B is pinned")
  enter(tab, "Count at C", each("6", "20"))
  expect tab.has_text(css(".toast"), "Mark C has to come after count 6 and before count 20.")
  expect tab.value("Count at C") == ""
  expect tab.texts(css(".flag")) == ["enter 1", "count 6", "count 20"]
}

test "a count that's both in a hold and out of order is refused for the hold" {
  tab = open_with(pinned_at_a_hold())
  enter(tab, "Count at B", "12")
  expect tab.attribute(css(".toast"), "data-kind") == "error"
  expect said(tab) == "Count at B: A hold from 9 to 17 can only have a pin on its first count."
  enter(tab, "Count at B", "20")
  expect said(tab) == "Count at B: Mark B has to come after count 1 and before count 9."
}

test "the pin button pins a mark as late as count 999, and no later" {
  (cue, pin, message) = each((983, "999", ""), (984, "", "A pin can’t be later than count 999."))
  tab = open_with(piece_of([DanceFile { ..rose_across(), cue }]))
  tab.click("Count at B is pinned")
  expect tab.count(css(".toast[data-kind=error]")) == 0
  expect (tab.value("Count at B"), said(tab)) == (pin, message)
}
