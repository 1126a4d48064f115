import test_tabs { css }
import ../page_helpers { enter, open_with, saved_marks, strides }
import ../rules/helpers { four_in_line }

with test_tabs

test "a pin sets the stride up to it, and clearing its field unpins it" {
  tab = open_with(four_in_line())
  enter(tab, "Count at C", "6")
  expect strides(tab) == ["80 cm", "80 cm", "50 cm"] and tab.count(css(".marks .danger")) == 2
  expect tab.attribute("Count at D", "placeholder") == "14"
  enter(tab, "Count at C", "")
  expect strides(tab) == ["50 cm", "50 cm", "50 cm"] and tab.texts(css(".flag")) == ["enter 1"]
}

test "a pin that's out of order is refused, and the page says which counts would do" {
  tab = open_with(four_in_line())
  enter(tab, "Count at D", "20")
  tab.click("Count at B is pinned")
  enter(tab, "Count at C", each("6", "20"))
  expect tab.has_text(css(".toast"), "Mark C has to come after count 6 and before count 20.")
  expect tab.value("Count at C") == ""
  expect tab.texts(css(".flag")) == ["enter 1", "count 6", "count 20"]
}
