import test_tabs { css, open_tab }
import ./page_helpers { open_refit, said, show_cards, timed_tasks, verdict }

with test_tabs

test "the page opens on two mirrored files that clash at both of their crossings" {
  tab = open_tab("/")
  expect tab.count(css(".curve")) == 2
  expect tab.texts(css(".crossing.clash")) == ["1", "2"]
  expect tab.texts(css(".flag")) == ["enter 1", "count 37"]
}

test "the README's example runs as it's shown" {
  tab = open_tab("/")
  expect verdict(tab)[0] == "2 problems to mend"
  tab.click("Start from")
  tab.click("Swans, in two files")
  expect tab.is_visible("Upstage · 14 m wide × 9 m deep")
  open_refit(tab, width: "10", depth: "7")
  expect tab.is_checked("Scale the pattern to the new stage")
  tab.click("Refit")
  tab.click("Find the best entries")
  expect said(tab) == "The best entries are Rose on 1, Gold on 5."
  expect verdict(tab)
    == ["Every crossing zips", "The tightest gap is 1.39 counts.", "The longest stride is 49 cm."]
  expect tab.texts(css(".closest")) == ["Rose 2 and Gold 1 pass 42 cm apart."]

  show_cards(tab)
  expect timed_tasks(tab, "Gold 1") == [
    "5 Enter at A",
    "12½ Reach B in 49 cm strides",
    "16¼ Cross between Rose 1 and 2",
    "21 Reach C in 49 cm strides",
    "25¾ Cross between Rose 1 and 2",
    "29½ Reach D in 49 cm strides",
    "37 Exit at E in 49 cm strides",
  ]
}

test "the stage and the delays are on the first screen, and both screens fit a phone" {
  tab = open_tab("/")
  tab.resize(1366, 650)
  for part in [".theater", ".delays"] {
    box = tab.bounding_box(css(part))
    expect box.y + box.height <= 650.0
  }

  tab.resize(360, 740)
  expect not tab.overflows_horizontally(css("html"))
  tab.click("Dancers’ cards")
  expect not tab.overflows_horizontally(css("html"))
}

test "Escape closes a dialog or a menu" {
  tab = open_tab("/")
  (opener, inside) = each(("Refit the stage", "Width"), ("Start from", "A braid"))
  tab.click(opener)
  expect tab.is_visible(inside)
  tab.press("escape")
  expect not tab.is_visible(inside)
}

test "clicking and typing at random never breaks the page" {
  set_time_limit(120s)
  tab = open_tab("/")
  tab.set_frame_rate(2)
  tab.run_random_steps(150)
}
