import test_tabs { css }
import ../page_helpers { open_with, strides }
import ../rules/helpers { four_in_line }

with test_tabs

test "each mark is listed with its place, the leader's count and her stride" {
  tab = open_with(four_in_line())
  expect tab.texts(css(".marks tbody :is(td, th):first-child"))
    == ["A 4 m SR, 2.5 m up", "B 1.8 m SR, 2.5 m up", "C Center, 2.5 m up", "D 4 m SL, 2.5 m up"]
  expect ["B", "C", "D"].map(it => tab.attribute("Count at {it}", "placeholder") else "")
    == ["5.4", "9", "17"]
  expect strides(tab) == ["50 cm", "50 cm", "50 cm"]
}
