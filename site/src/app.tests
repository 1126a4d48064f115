import test_tabs { css, open_tab }

with test_tabs

test "the page opens on two mirrored files that clash at both of their crossings" {
  tab = open_tab("/")
  expect tab.count(css(".curve")) == 2
  expect tab.texts(css(".crossing.clash")) == ["1", "2"]
  expect tab.texts(css(".flag")) == ["enter 1", "count 37"]
}

test "the stage and the delays are on the first screen, and both screens fit a phone" {
  tab = open_tab("/")
  tab.resize(1366, 650)
  for part in [".theater", ".delays"] {
    box = tab.bounding_box(css(part))
    expect box.y + box.height <= 650.0
  }

  tab.resize(360, 740)
  expect not tab.overflows_horizontally(css("html"))
  tab.click("Dancers’ cards")
  expect not tab.overflows_horizontally(css("html"))
}

test "Escape closes a dialog or a menu" {
  tab = open_tab("/")
  (opener, inside) = each(("Refit the stage", "Width"), ("Start from", "A braid"))
  tab.click(opener)
  expect tab.is_visible(inside)
  tab.press("escape")
  expect not tab.is_visible(inside)
}

test "clicking and typing at random never breaks the page" {
  set_time_limit(120s)
  tab = open_tab("/")
  tab.set_frame_rate(2)
  tab.run_random_steps(150)
}
