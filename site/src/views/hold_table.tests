import test_tabs { BrowserTab, css, open_tab, role }
import ../page_helpers {
  add_hold, enter, open_download, open_with, places, refit_to, said, show_cards,
}
import ../rules/helpers { holding, piece_of, rose_across }

with test_tabs

// Each row's first count, length and last count.
fn rows(tab: BrowserTab) -> List<Text> {
  ends = tab.texts(css(".hold-table tbody tr > :nth-child(3)"))
  List.filled_by(ends.size, i => {
    "{tab.value("Hold {i + 1} from")} + {tab.value("Hold {i + 1} for")} = {ends[i]}"
  })
}

fn open_held() -> BrowserTab { open_with(piece_of([holding(rose_across(), 7, 8)])) }

test "holds can be added, changed and removed, and are listed in the order of the music" {
  tab = open_with(piece_of([rose_across()]))
  expect rows(tab) == []
  add_hold(tab, 20, 2)
  enter(tab, "Hold from", "7")
  expect rows(tab) == ["7 + 2 = 9", "20 + 2 = 22"]
  enter(tab, "Hold 1 for", "8")
  enter(tab, "Hold 2 from", "3")
  expect rows(tab) == ["3 + 2 = 5", "7 + 8 = 15"]
  expect tab.attribute("Count at B", "placeholder") == "27"
  tab.click("Remove hold 1")
  expect rows(tab) == ["7 + 8 = 15"]
  tab.click("Undo")
  expect rows(tab) == ["3 + 2 = 5", "7 + 8 = 15"]
}

test "Tab goes on to the same hold's length, though its new count has moved its row" {
  tab = open_with(piece_of([holding(holding(rose_across(), 7, 8), 20, 2)]))
  tab.type("Hold 2 from", "3")
  tab.press("tab")
  expect tab.is_focused("Hold 1 for") and rows(tab) == ["3 + 2 = 5", "7 + 8 = 15"]
}

test "a hold, a pin or a cue that clashes is refused with the reason, and changes nothing" {
  tab = open_with(piece_of([holding(rose_across(exit: 25), 11, 8)]))
  before = tab.stored(:local, "piece")
  for pin in ["12", "19"] {
    enter(tab, "Count at B", pin)
    expect said(tab) == "Count at B: A hold from 11 to 19 can only have a pin on its first count."
  }

  enter(tab, "Cue", "11")
  expect said(tab)
    == "Cue: Enter a whole number from 1 to 10. The cue has to come before the file’s first hold."
  add_hold(tab, 1, 2)
  expect said(tab) == "A hold has to begin after Rose’s entry on count 1."
  add_hold(tab, 19, 2)
  expect said(tab).starts_with("Rose would hold from 11 to 19, and from 19 to 21. A hold has to ")
  add_hold(tab, 21, 4)
  expect said(tab).starts_with("Rose’s mark B is pinned to count 25. A hold from 21 to 25 can ")
  add_hold(tab, 992, 8)
  expect said(tab) == "A hold has to end by count 999, and that one would end on 1000."
  enter(tab, "Hold 1 for", "14")
  expect said(tab).starts_with("Rose’s mark B is pinned to count 25. A hold from 11 to 25 can ")
  expect tab.stored(:local, "piece") == before and tab.is_disabled("Undo")
  expect rows(tab) == ["11 + 8 = 19"]

  for (from, counts) in [(20, 4), (991, 8), (25, 32), (2, 1)] { add_hold(tab, from, counts) }
  expect said(tab) == "Rose already has 4 holds. Remove one first."
  expect rows(tab) == ["11 + 8 = 19", "20 + 4 = 24", "25 + 32 = 57", "991 + 8 = 999"]
}

test "a hold for every file is one step, and none gets it if any refuses it" {
  tab = open_tab("/")
  tab.click("Delay 4: Zipper")
  tiles = tab.texts(css(".tile small"))
  tab.click(role(:tab, "Rose"))
  enter(tab, "Count at E", "45")
  add_hold(tab, 33, 8, button: "Add to every file")
  expect said(tab).starts_with("Gold’s mark E is pinned to count 37.") and rows(tab) == []

  tab.click(role(:tab, "Gold"))
  enter(tab, "Count at E", "45")
  add_hold(tab, 33, 8, button: "Add to every file")
  expect tab.texts(css(".tile small")) == tiles and tab.texts(css(".tile.best strong")) == ["+4"]
  expect tab.is_visible("The tightest gap is 1.43 counts.")

  show_cards(tab)
  expect tab.texts(css("[aria-label='Rose 8'] .holds .count")) == ["33", "41"]
  expect tab.texts(css("[aria-label='Gold 8'] .holds")) == []
  expect tab.texts(css("[aria-label='Gold 8'] li:first-child .count")) == ["41"]
  expect tab.texts(css("[aria-label$=' 8'] li:last-child .count")) == ["73", "73"]

  tab.click(role(:tab, "Floor"))
  for (step, left) in [("Undo", 0), ("Redo", 1)] {
    tab.click(step)
    for file in ["Rose", "Gold"] {
      tab.click(role(:tab, file))
      expect rows(tab).size == left
    }
  }
}

test "a hold is kept by a reload, a download, a refit, a cue, a search and a mirror image" {
  tab = open_held()
  tab.reload()
  expect rows(open_download(tab)) == ["7 + 8 = 15"]

  refit_to(tab, "8", "6")
  tab.click("Delay 2: Clear")
  enter(tab, "Cue", "3")
  tab.click("Find the best entries")
  expect tab.is_visible("Upstage · 8 m wide × 6 m deep") and rows(tab) == ["7 + 8 = 15"]
  tab.click("Add its mirror image")
  expect tab.is_visible("Remove Gold") and rows(tab) == ["7 + 8 = 15"]
}

// Rose 1 exits on 17, and Rose 3 would enter on 9.
test "a hold's picture has just the dancers who stand in it" {
  tab = open_held()
  tab.click("Show hold 1 on the stage")
  expect tab.is_visible("Count 7") and places(tab, ".dancer") == [(-100, 400), (-300, 400)]
  for (from, dancers) in [("9", ["1", "2"]), ("17", ["2", "3"])] {
    enter(tab, "Hold 1 from", from)
    tab.click("Show hold 1 on the stage")
    expect tab.texts(css(".dancer")).join(" ") == dancers.join(" ")
  }

  enter(tab, "Hold 1 from", "25")
  expect tab.is_visible("All gone") and not tab.is_visible("Show hold 1 on the stage")
}

test "on a phone, a hold's picture is brought into view, and the rows fit" {
  tab = open_held()
  tab.resize(360, 640)
  tab.focus("Hold from")
  expect tab.bounding_box(css(".floor")).y < 0.0 and not tab.overflows_horizontally(css("html"))
  tab.click("Show hold 1 on the stage")
  expect tab.bounding_box(css(".floor")).y >= 0.0
}
