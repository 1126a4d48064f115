import test_tabs { css, open_tab }
import ./page_helpers { open_with }
import ./rules/helpers { plus_sign }

with test_tabs

test "a saved piece that's damaged gives way to the first example" {
  tab = open_tab("/")
  tab.store(
    :local,
    "piece",
    `{"stage":{"width":1000,"depth":800},"files":[{"ribbon":"rose","marks":[]}]}`,
  )
  tab.reload()
  expect tab.texts(css(".flag")) == ["enter 1", "count 37"]
}

test "a change in another tab shows here, and Undo doesn't erase it" {
  tab = open_with(plus_sign())
  tab.click("Delay 1: Zipper")
  open_tab("/").click("Delay 2: Zipper")
  expect tab.texts(css(".flag")) == ["enter 3"] and tab.is_disabled("Undo")
}
