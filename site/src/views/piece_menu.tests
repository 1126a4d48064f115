import test_tabs { css }
import ../page_helpers { open_download, open_with, saved_marks }
import ../rules/helpers { plus_sign }

with test_tabs

test "each example starts with collisions, and can be made to zip with room to spare" {
  tab = open_with(plus_sign())
  for (example, crossings) in [(Example.swans, 2), (Example.braid, 3), (Example.lattice, 4)] {
    tab.click("Start from")
    tab.click(example.label)
    expect tab.count(css(".crossing")) == crossings and tab.count(css(".verdict.clash")) == 1
    tab.click("Find the best entries")
    expect tab.is_visible("Every crossing zips")
  }
}

test "starting afresh can be undone" {
  tab = open_with(plus_sign())
  tab.click("Start from")
  tab.click("An empty stage")
  expect tab.is_visible("The stage is empty")
  tab.click("Undo")
  expect saved_marks(tab, 1) == [(0, 800), (0, 0)]
}

test "a downloaded piece opens in another browser, and any other file is turned away" {
  tab = open_with(plus_sign(gold_pin: 17))
  tab.click("Delay 4: Zipper")
  other = open_download(tab)
  expect other.texts(css(".flag")) == ["enter 5", "count 17"]

  other.add_file("notes.json", "application/json", `{"stage":{"width":1,"depth":1}}`.bytes)
  other.type(css("input[type=file]"), "notes.json")
  expect other.is_visible("That isn’t a piece that was downloaded from this page.")
  expect other.texts(css(".flag")) == ["enter 5", "count 17"]
}
