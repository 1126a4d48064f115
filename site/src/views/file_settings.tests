import test_tabs { BrowserTab, css, role, wait }
import ../page_helpers { enter, open_download, open_with, places, refit_to, said }
import ../rules/helpers { made_late, piece_of, pinned_at_a_hold, plus_sign, rose_across }

with test_tabs

test "a file's settings change that file alone, even if its field is left by choosing another" {
  tab = open_with(plus_sign())
  enter(tab, "Spacing", "2")
  enter(tab, "Easy stride", "40")
  tab.type("Dancers", "5")
  tab.click(role(:tab, "Rose"))
  expect ["Dancers", "Spacing", "Easy stride"].map(it => tab.value(it)) == ["3", "4", "50"]
  tab.click(role(:tab, "Gold"))
  expect ["Dancers", "Spacing", "Easy stride"].map(it => tab.value(it)) == ["5", "2", "40"]

  // Gold's last dancer enters on count 9, and takes 20 steps.
  expect tab.attribute("Moment in the music", "max") == "2900"
}

test "a cue is a whole count before the first pin, and a new one clears the delay" {
  tab = open_with(plus_sign(gold_pin: 17))
  tab.click("Delay 4: Zipper")
  enter(tab, "Cue", each("1.5", "0", "17"))
  expect tab.texts(css(".flag")) == ["enter 5", "count 17"]
  enter(tab, "Cue", "3")
  expect tab.texts(css(".flag")) == ["enter 3", "count 17"]
}

test "a cue or a delay that misses a pin and a hold on one count is refused for the pin" {
  tab = open_with(pinned_at_a_hold())
  enter(tab, "Cue", "9")
  expect said(tab)
    == "Cue: Enter a whole number from 1 to 8. The cue has to come before the file’s first pin."
  expect tab.is_disabled("Undo")
  expect tab.attribute("Delay 0: Clear", "data-tip") == "Enter on count 1. Nobody’s way is crossed."
  expect tab.attribute("Delay 8: Misses pin", "data-tip")
    == "Enter on count 9. That’s too late for the first pin."
}

// How late the second and the third dancer are.
fn late(tab: BrowserTab, file: Str = "Rose") -> List<Text> {
  [2, 3].map(place => tab.value("{file} {place} late by"))
}

fn open_with_last_late() -> BrowserTab {
  tab = open_with(piece_of([rose_across(exit: 25)]))
  enter(tab, "Rose 3 late by", "8")
  tab
}

test "the settings show who's late, the stage has her there, and each change is a step for Undo" {
  tab = open_with(piece_of([rose_across()]))
  expect late(tab) == ["0", "0"] and tab.count(css(".late")) == 0
  enter(tab, "Rose 2 late by", "2")
  expect late(tab) == ["2", "0"] and tab.count(css(".late")) == 1
  expect tab.texts(css(".closest")) == ["Rose 2 and Rose 3 pass 100 cm apart."]
  tab.type("Moment in the music", "1100")
  expect places(tab, ".dancer") == [(100, 400), (-200, 400), (-300, 400)]

  enter(tab, "Rose 3 late by", "1")
  for before in [["2", "0"], ["0", "0"]] {
    tab.click("Undo")
    expect late(tab).join(" ") == before.join(" ")
  }

  expect tab.is_disabled("Undo")
  expect places(tab, ".dancer") == [(100, 400), (-100, 400), (-300, 400)]
}

test "the last dancer can be 8 counts late and no more, and a leader can't be late at all" {
  tab = open_with_last_late()
  for text in ["9", "-1", "1.5"] {
    enter(tab, "Rose 3 late by", text)
    expect said(tab) == "Rose 3 late by: Enter a whole number from 0 to 8 counts."
    expect late(tab) == ["0", "8"]
  }

  expect tab.count(css(".late-entries input")) == 2 and not tab.is_visible("Rose 1 late by")
  expect tab.is_visible("Late entries nobody else’s counts move")
  enter(tab, "Dancers", "1")
  expect not tab.is_visible("Late entries nobody else’s counts move")
}

test "a run-through goes on until a late dancer has gone" {
  tab = open_with_last_late()
  tab.set_frame_rate(10)
  tab.click("Play")
  wait(30s)
  expect tab.is_visible("Count 41") and places(tab, ".dancer") == [(400, 400)]
}

test "a dancer stays late through a reload, a download, a cue, a delay and a refit" {
  tab = open_with_last_late()
  tab.reload()
  expect late(tab) == ["0", "8"]

  expect late(open_download(tab)) == ["0", "8"]

  enter(tab, "Cue", "3")
  tab.click("Delay 1: Clear")
  expect tab.texts(css(".flag"))[0] == "enter 4" and late(tab) == ["0", "8"]
  refit_to(tab, "8", "6")
  expect tab.is_visible("Upstage · 8 m wide × 6 m deep") and late(tab) == ["0", "8"]
}

test "nobody's late in a new mirror image, or in a place that was cut and is filled again" {
  tab = open_with_last_late()
  tab.click("Add its mirror image")
  expect late(tab, file: "Gold") == ["0", "0"]
  tab.click(role(:tab, "Rose"))
  expect late(tab) == ["0", "8"]
  enter(tab, "Dancers", "2")
  enter(tab, "Dancers", "3")
  expect late(tab) == ["0", "0"]
  for _ in 0..2 { tab.click("Undo") }
  expect late(tab) == ["0", "8"]
}

// Rose 2 enters on 10 and Rose 3 on 13, which is when a Rose 4 would.
test "a change that would cost a dancer her place is refused, with the numbers that would do" {
  (field, text, range, place) = each(
    ("Rose 2 late by", "8", "0 to 7 counts", 2),
    ("Rose 3 late by", "1", "2 to 8 counts", 2),
    ("Spacing", "1", "2 to 16 counts", 2),
    ("Dancers", "4", "1 to 3", 3),
  )

  tab = open_with(piece_of([made_late(made_late(rose_across(), 3, 4), 2, 5)]))
  before = (tab.stored(:local, "piece"), tab.value(field))
  enter(tab, field, text)
  expect said(tab)
    == "{field}: Enter a whole number from {range}. Dancers keep their order, "
      + "so Rose {place} has to enter before Rose {place + 1}, even when she’s late."
  expect (tab.stored(:local, "piece"), tab.value(field)) == before and tab.is_disabled("Undo")
}
