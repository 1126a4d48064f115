import test_tabs { wait }
import ./page_helpers { open_with, point_at, saved_marks }
import ./rules/helpers { plus_sign }

with test_tabs

test "the keys play and step, but not while a field is being typed in" {
  tab = open_with(plus_sign())
  tab.set_frame_rate(10)
  tab.click("Click the counts")
  expect tab.attribute("Click the counts", "aria-pressed") == "true"
  tab.press("p")
  wait(1500ms)
  for key in ["p", ".", ".", ","] { tab.press(key) }
  expect tab.value("Moment in the music") == "400"
  tab.press_in("Least gap", ".")
  expect tab.value("Moment in the music") == "400"
}

test "Undo in the middle of a drag drops the drag, and Redo brings back only what was finished" {
  tab = open_with(plus_sign())
  page_helpers.drag(tab, [(0, 0), (100, 0)])
  page_helpers.pull(tab, [(0, 800), (200, 800)])
  tab.press("ctrl+z")
  point_at(tab, 300, 800)
  tab.pointer_up()
  expect saved_marks(tab, 1) == [(0, 800), (0, 0)]
  tab.press("ctrl+shift+z")
  expect saved_marks(tab, 1) == [(0, 800), (100, 0)]
}
