import test_tabs { BrowserTab, css, open_blank_tab, open_tab, wait }
import ../page_helpers { enter, open_refit, open_with }
import ../rules/helpers { holding, piece_of, plus_sign, rose_across }

with test_tabs

fn messages(tab: BrowserTab) -> Text { tab.texts(css(".toast, #notices, dialog .empty")).join(" ") }

test "a refused limit is explained by name, and stays as it was" {
  tab = open_tab("/")
  enter(tab, "Longest stride", "55.5")
  expect messages(tab).contains("Longest stride: Enter a whole number from 20 to 200 cm.")
  enter(tab, "Least gap", "0")
  expect messages(tab).contains("Least gap: Enter a number from 0.01 to 8 counts")
  expect (tab.value("Longest stride"), tab.value("Least gap")) == ("80", "1.00")
  expect tab.is_disabled("Undo")
}

// Each field's label, what it asks for, its least and its most, and some near misses.
data Asked { label: Text, range: Text, ends: List<Text>, misses: List<Text> }

fn whole(label: Str, least: Int, most: Int, unit: Str = "") -> Asked {
  Asked {
    label,
    range: "a whole number from {least} to {most}{unit}",
    ends: ["{least}", "{most}"],
    misses: ["{least - 1}", "{most + 1}", "{least}.5"],
  }
}

fn on_the_desk() -> List<Asked> {
  [
    Asked {
      label: "Least gap",
      range: "a number from 0.01 to 8 counts, to two decimal places",
      ends: ["0.01", "8.00"],
      misses: ["0", "8.01", "1.255"],
    },
    whole("Longest stride", 20, 200, unit: " cm"),
    whole("Tempo", 30, 240, unit: " bpm"),
    whole("Dancers", 1, 16),
    whole("Spacing", 1, 16, unit: " counts"),
    whole("Cue", 1, 999),
    whole("Easy stride", 20, 200, unit: " cm"),
    whole("Gold 3 late by", 0, 8, unit: " counts"),

    // Any later, and she wouldn't be ahead of Gold 3.
    Asked { ..whole("Gold 2 late by", 0, 8, unit: " counts"), ends: ["0", "3"] },

    // Count 1 is the entry's.
    Asked { ..whole("Count at B", 1, 999), ends: ["2", "999"] },
  ]
}

fn in_the_refit() -> List<Asked> {
  ["Width", "Depth"].map(label => {
    Asked {
      label,
      range: "a number from 4 to 30 m, to one decimal place",
      ends: ["4", "30"],
      misses: ["3.9", "30.1", "7.55"],
    }
  })
}

// A hold's row has the same two fields as the form that adds one.
fn for_a_hold(name: Str) -> List<Asked> {
  [whole("{name} from", 1, 999), whole("{name} for", 1, 32, unit: " counts")]
}

const nonsense: List<Text> = ["wide", "-5", "1,000", "5 5", "99999999999999999999"]

test "every field says its name and its range, whatever it refuses, and changes nothing" {
  set_time_limit(120s)
  field = each(0..12)
  asked = (on_the_desk() + in_the_refit())[field]
  tab = open_with(plus_sign())
  if field >= on_the_desk().size { open_refit(tab) }
  before = tab.stored(:local, "piece")

  // An empty pin is no pin, and not a mistake.
  blank: List<Text> = if asked.label == "Count at B" { [] } else { [""] }
  for text in asked.misses + nonsense + blank {
    wait(1m)
    enter(tab, asked.label, text)
    expect messages(tab).starts_with("{asked.label}: Enter {asked.range}")
    expect tab.stored(:local, "piece") == before
  }

  wait(1m)
  for text in asked.ends {
    tab.type(asked.label, text)
    tab.press("tab")
    expect (messages(tab), tab.value(asked.label)) == ("", text)
  }
}

test "a hold's fields do too, in its row and in the form" {
  set_time_limit(120s)
  asked = (for_a_hold("Hold 1") + for_a_hold("Hold"))[each(0..4)]
  tab = open_with(piece_of([holding(rose_across(), 7, 8)]))
  tab.type("Hold from", "40")
  before = tab.stored(:local, "piece")
  for text in asked.misses + nonsense + [""] {
    wait(1m)
    enter(tab, asked.label, text)
    expect messages(tab).starts_with("{asked.label}: Enter {asked.range}")
    expect tab.stored(:local, "piece") == before
    expect (tab.value("Hold 1 from"), tab.value("Hold 1 for")) == ("7", "8")
  }
}

test "the page has no number field but those" {
  var piece = plus_sign()
  piece.files[1] = holding(piece.files[1], 7, 8)
  tab = open_with(piece)
  open_refit(tab)
  expect tab.count(css("input[inputmode]"))
    == on_the_desk().size + in_the_refit().size + 2 * for_a_hold("Hold").size
}

test "a cue or a count that the pins rule out is refused with its field's name" {
  tab = open_with(plus_sign(gold_pin: 17))
  enter(tab, "Cue", "17")
  expect messages(tab).starts_with("Cue: Enter a whole number from 1 to 16. ")
  enter(tab, "Count at B", "1")
  expect messages(tab).starts_with("Count at B: Mark B has to come after count 1.")
}

test "a number can be typed as it's written in the director's own language" {
  tab = open_blank_tab()
  tab.set_language("fr")
  tab.visit("/")
  enter(tab, "Least gap", " 1,5 ")
  enter(tab, "Longest stride", "９０")
  tab.reload()
  expect (tab.value("Least gap").replace(",", "."), tab.value("Longest stride")) == ("1.50", "90")
}
