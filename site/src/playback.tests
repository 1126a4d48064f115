import test_tabs { css, wait }
import ./page_helpers { enter, open_with, places }
import ./rules/helpers { plus_sign }

with test_tabs

test "each dancer is drawn where she is on that count, and only while she's on stage" {
  tab = open_with(plus_sign())
  tab.type("Moment in the music", "750")
  expect tab.texts(css(".dancer")) == ["1", "2", "1", "2"]
  expect places(tab, ".dancer") == [(-75, 400), (-275, 400), (0, 475), (0, 675)]

  tab.type("Moment in the music", "2200")
  expect tab.texts(css(".dancer")) == ["3", "3"]
  expect places(tab, ".dancer") == [(250, 400), (0, 150)]
  expect tab.is_visible("Count 22") and tab.is_visible("3rd eight, 6")
}

test "a run-through starts at the top, keeps the tempo, pauses, and stops at the last exit" {
  tab = open_with(plus_sign())
  enter(tab, "Tempo", "120")
  tab.set_frame_rate(10)
  tab.click("Play")
  wait(4250ms)
  expect tab.is_visible("Count 9")
  tab.click("Pause")
  wait(2s)
  expect tab.is_visible("Count 9")
  tab.click("Play")
  wait(20s)
  expect tab.is_visible("Count 25")
  tab.click("Play")
  expect tab.is_visible("Count 1")
}

test "the steps go from count to count, and stop at the ends" {
  tab = open_with(plus_sign())
  tab.type("Moment in the music", "250")
  tab.click("Back a count")
  expect tab.value("Moment in the music") == "200"
  for _ in 0..3 { tab.click("Back a count") }
  tab.click("On a count")
  expect tab.value("Moment in the music") == "200"
}
