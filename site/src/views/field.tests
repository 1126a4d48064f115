import test_tabs { BrowserTab, css, open_blank_tab, open_tab, wait }
import ../number_fields { each_found }
import ../page_helpers { enter, open_refit, open_with }
import ../rules/helpers { gold_down, holding, mark, piece_of, plus_sign, rose_across, trio }

with test_tabs

fn messages(tab: BrowserTab) -> Text { tab.texts(css(".toast, #notices, dialog .empty")).join(" ") }

test "a refused limit is explained by name, and stays as it was" {
  tab = open_tab("/")
  enter(tab, "Longest stride", "55.5")
  expect messages(tab).contains("Longest stride: Enter a whole number from 20 to 200 cm.")
  enter(tab, "Least gap", "0")
  expect messages(tab).contains("Least gap: Enter a number from 0.01 to 8 counts")
  expect (tab.value("Longest stride"), tab.value("Least gap")) == ("80", "1.00")
  expect tab.is_disabled("Undo")
}

const nonsense: List<Text> = ["wide", "-5", "1,000", "5 5", "99999999999999999999"]

test "every field says its name and its range, whatever it refuses, and changes nothing" {
  set_time_limit(120s)
  asked = each_found([:on_the_desk, :in_the_refit])
  rose = trio(:rose, [mark(-400, 400), mark(-100, 400), mark(400, 400)])
  tab = open_with(piece_of([gold_down(), rose]))
  tab.focus("Mark B")
  if asked.place == :in_the_refit { open_refit(tab) }
  before = tab.stored(:local, "piece")

  // An empty pin is no pin, and not a mistake.
  blank: List<Text> = if asked.label.starts_with("Count at") { [] } else { [""] }
  for text in asked.misses + nonsense + blank {
    wait(1m)
    enter(tab, asked.label, text)
    expect messages(tab).starts_with("{asked.label}: Enter {asked.range}")
    expect tab.stored(:local, "piece") == before
  }

  wait(1m)
  for text in asked.ends {
    tab.type(asked.label, text)
    tab.press("tab")
    expect (messages(tab), tab.value(asked.label)) == ("", text)
  }
}

test "a hold's field says its name and its range, whatever it refuses, in a row or in the form" {
  set_time_limit(120s)
  asked = each_found([:in_a_row, :for_a_new_hold])
  tab = open_with(piece_of([holding(rose_across(), 7, 8)]))
  tab.type("Hold from", "40")
  before = tab.stored(:local, "piece")
  for text in asked.misses + nonsense + [""] {
    wait(1m)
    enter(tab, asked.label, text)
    expect messages(tab).starts_with("{asked.label}: Enter {asked.range}")
    expect tab.stored(:local, "piece") == before
    expect (tab.value("Hold 1 from"), tab.value("Hold 1 for")) == ("7", "8")
  }
}

test "a cue or a count that the pins rule out is refused with its field's name" {
  tab = open_with(plus_sign(gold_pin: 17))
  enter(tab, "Cue", "17")
  expect messages(tab).starts_with("Cue: Enter a whole number from 1 to 16. ")
  enter(tab, "Count at B", "1")
  expect messages(tab).starts_with("Count at B: Mark B has to come after count 1.")
}

test "a number can be typed as it's written in the director's own language" {
  tab = open_blank_tab()
  tab.set_language("fr")
  tab.visit("/")
  enter(tab, "Least gap", " 1,5 ")
  enter(tab, "Longest stride", "９０")
  tab.reload()
  expect (tab.value("Least gap").replace(",", "."), tab.value("Longest stride")) == ("1.50", "90")
}
