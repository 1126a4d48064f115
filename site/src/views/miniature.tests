import test_tabs { BoundingBox, BrowserTab, css, open_tab, role }
import ../page_helpers { add_hold, enter, open_with, show_cards }
import ../rules/helpers { holding, mark, piece_of, trio }

with test_tabs

fn boxes(tab: BrowserTab, title: Str, selector: Str) -> List<BoundingBox> {
  tab.bounding_boxes(css("[aria-label='{title}'] svg {selector}"))
}

// Whether each count is clear of the marks, and no spot is under a mark or over its letter.
fn is_readable(tab: BrowserTab, title: Str) -> Bool {
  marks = boxes(tab, title, ".mark circle") + boxes(tab, title, ".mark text")
  letters = boxes(tab, title, ".mark text")
  tab.count(css("[aria-label='{title}'] .hold ~ .mark")) == 0
    and boxes(tab, title, ".hold text").all(count => not marks.any(it => it.overlaps(count)))
    and boxes(tab, title, ".spot").all(spot => not letters.any(it => it.overlaps(spot)))
}

test "in the first example, a hold's count and its spot can be read beside a mark" {
  tab = open_tab("/")
  tab.click("Delay 4: Zipper")
  for file in ["Gold", "Rose"] {
    tab.click(role(:tab, file))
    enter(tab, "Count at E", "45")
  }

  add_hold(tab, 21, 8, button: "Add to every file")
  show_cards(tab)
  for title in ["Rose 1", "Rose 4"] {
    expect tab.texts(css("[aria-label='{title}'] .hold")) == ["on 21"]
    expect boxes(tab, title, ".spot").size == 1 and is_readable(tab, title)
  }

  expect tab.texts(css("[aria-label='Rose 4'] .aside")) == ["B"]
}

test "a hold that's right on a mark leaves its letter readable" {
  rose = trio(:rose, [mark(-400, 400), mark(0, 400, pin: 9), mark(400, 400)])
  tab = open_with(piece_of([holding(holding(rose, 9, 2), 12, 2)]))
  show_cards(tab)
  expect tab.texts(css("[aria-label='Rose 1'] .hold")) == ["on 9", "on 12"]
  expect ["Rose 1", "Rose 2", "Rose 3"].all(title => is_readable(tab, title))
  counts = boxes(tab, "Rose 1", ".hold text")
  expect not counts[0].overlaps(counts[1])
}
