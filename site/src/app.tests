import test_tabs { css, open_tab }

with test_tabs

test "the page opens on two mirrored files that clash at both of their crossings" {
  tab = open_tab("/")
  expect tab.count(css(".curve")) == 2
  expect tab.texts(css(".crossing.clash")) == ["1", "2"]
  expect tab.texts(css(".flag")) == ["enter 1", "count 37"]
}
