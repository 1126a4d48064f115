// Every field for a number, as the page shows them with Rose's mark B chosen.
import json
import test_tabs { BrowserTab, css, open_tab, role, wait }
import ./page_helpers { open_refit }
import ./rules/helpers { gold_down, holding, made_late, mark, piece_of, trio }
import ./rules/piece { Piece }

// A number `on_the_desk` or `in_a_row` of the holds is saved by itself. The rest wait for a button.
pub type Where = on_the_desk | in_a_row | for_a_new_hold | in_the_refit

// The field asks for a `range`, accepts its `ends` if no pin or hold is in the way, and refuses the
// near `misses`. Its `sample` changes the piece that `start_over` shows.
pub data Asked {
  label: Text,
  sample: Text,
  range: Text,
  ends: List<Text>,
  misses: List<Text>,
  place: Where = :on_the_desk,
}

pub fn all() -> List<Asked> {
  [
    Asked {
      label: "Least gap",
      sample: "1.50",
      range: "a number from 0.01 to 8 counts, to two decimal places",
      ends: ["0.01", "8.00"],
      misses: ["0", "8.01", "1.255"],
    },
    whole("Longest stride", 60, 20, 200, unit: " cm"),
    whole("Tempo", 90, 30, 240, unit: " bpm"),
    whole("Dancers", 2, 1, 16),
    whole("Spacing", 6, 1, 16, unit: " counts"),
    whole("Cue", 2, 1, 999),
    whole("Easy stride", 40, 20, 200, unit: " cm"),

    // Any later, and she wouldn't be ahead of Rose 3.
    Asked { ..whole("Rose 2 late by", 2, 0, 8, unit: " counts"), ends: ["0", "3"] },
    whole("Rose 3 late by", 5, 0, 8, unit: " counts"),
    pin("Count at B", 12),
    pin("Count at C", 30),
    pin("Count at this mark", 12),
    whole("Hold 1 from", 4, 1, 999, place: :in_a_row),
    whole("Hold 1 for", 3, 1, 32, unit: " counts", place: :in_a_row),
    whole("Hold from", 30, 1, 999, place: :for_a_new_hold),
    whole("Hold for", 4, 1, 32, unit: " counts", place: :for_a_new_hold),
    side("Width"),
    side("Depth"),
  ]
}

fn whole(
  label: Str,
  sample: Int,
  least: Int,
  most: Int,
  unit: Str = "",
  place: Where = :on_the_desk,
) -> Asked {
  Asked {
    label,
    sample: "{sample}",
    range: "a whole number from {least} to {most}{unit}",
    ends: ["{least}", "{most}"],
    misses: ["{least - 1}", "{most + 1}", "{least}.5"],
    place,
  }
}

// Count 1 is the entry's.
fn pin(label: Str, sample: Int) -> Asked {
  Asked { ..whole(label, sample, 1, 999), ends: ["2", "999"] }
}

fn side(label: Str) -> Asked {
  Asked {
    label,
    sample: "7",
    range: "a number from 4 to 30 m, to one decimal place",
    ends: ["4", "30"],
    misses: ["3.9", "30.1", "7.55"],
    place: :in_the_refit,
  }
}

pub fn found(places: [Where]) -> List<Asked> { all().filter(it => places.has(it.place)) }

// A test that calls this runs once for each field in those places.
pub fn each_found(places: [Where]) -> Asked { found(places)[each(0..found(places).size)] }

// Gold comes once Rose has gone, so that no entry changes the verdict's height, which would move a
// button from under the mouse.
pub fn delayed_and_late() -> Piece {
  rose = trio(:rose, [mark(-400, 400), mark(-100, 400), mark(400, 400, pin: 25)])
  var piece = piece_of([holding(made_late(rose, 3, 1), 6, 2), gold_down(across: 200)])
  (piece.files[0].delay, piece.files[1].cue) = (1, 60)
  piece
}

// Shows that piece with Rose's mark B chosen, and lets the last message go, which it won't while
// it's under the mouse.
pub fn start_over(tab: BrowserTab) {
  tab.store(:local, "piece", json.encode(delayed_and_late()))
  for name in ["Floor", "Rose"] { tab.click(role(:tab, name)) }
  tab.focus("Mark B")
  wait(1m)
}

test "the list has every number field of the page, and no other" with test_tabs {
  tab = open_tab("/")
  start_over(tab)
  expect tab.count(css("input[inputmode]")) == all().count(it => it.place != :in_the_refit)
  open_refit(tab)
  expect tab.count(css("input[inputmode]")) == all().size
}
