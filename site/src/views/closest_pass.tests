import json
import test_tabs { BrowserTab, css }
import ../page_helpers { open_refit, open_with, saved, show_cards }
import ../rules/helpers { mark, piece_of, plain_x, plus_sign, soloist, trio }
import ../rules/dance_file { DanceFile }
import ../rules/piece { Limits, Piece }
import ../rules/plan { Pattern }
import ../rules/stage { Upstage }
import ../rules/tangles { least_distance, tangle }

with test_tabs

// A count after Rose 1 has gone through, she's 50 cm past the middle and Gold 1 is 50 cm short of
// it, at right angles.
test "dancers at a crossing come closest halfway between their turns" {
  tab = open_with(plus_sign())
  tab.click("Delay 2: Zipper")
  expect tab.texts(css(".closest")) == ["Rose 1 and Gold 1 pass 71 cm apart."]
  tab.click("71 cm apart")
  expect tab.value("Moment in the music") == "1000" and tab.count(css(".verdict.clash")) == 0
}

test "files that pass too near are a problem, though their curves never meet" {
  rose = trio(:rose, [mark(-400, 400), mark(400, 400)])
  tab = open_with(piece_of([rose, trio(:gold, [mark(400, 420), mark(-400, 420)])]))
  expect tab.is_visible("1 problem to mend") and tab.count(css(".verdict.clash")) == 1
  expect tab.texts(css(".hint")) == ["Delay a file’s entry, or change its curve."]
  expect tab.texts(css(".closest")) == ["Rose 1 and Gold 1 brush, only 20 cm apart."]
  tab.click("20 cm apart")
  expect tab.value("Moment in the music") == "900"
  show_cards(tab)
  expect tab.has_text(css(".alert"), "1 problem to mend. Two dancers would brush each other.")
}

test "a file that bunches up before a late pin is a problem" {
  tab = open_with(piece_of([trio(:rose, [mark(0, 400), mark(100, 400, pin: 21)])]))
  expect tab.texts(css(".closest")) == ["Rose 1 and Rose 2 brush, only 20 cm apart."]
  expect tab.texts(css(".hint"))
    == ["Leave more counts between dancers, or lengthen their strides."]
  tab.click("20 cm apart")
  expect tab.value("Moment in the music") == "500"
}

// Each takes strides of 2 m, and turns back on count 3.12. On the quarter counts
// before and after that, they're 50 cm apart or more.
test "two dancers who run at each other and turn back aren't called safe" {
  rose = DanceFile {
    ..soloist(:rose, [mark(-425, 400), mark(-1, 400), mark(-377, 400)]),
    easy_stride: 200,
  }

  tab = open_with(Piece {
    ..piece_of([rose, rose.mirrored(:gold)]),
    limits: Limits { stride: 200 },
  })

  expect tab.texts(css(".verdict h2")) == ["1 problem to mend"]
  expect tab.texts(css(".closest")) == ["Rose 1 and Gold 1 brush, only 2 cm apart."]
}

test "a saved piece that brushes opens unchanged, with a problem to mend" {
  var piece = plain_x(3)
  piece.files[1].delay = 1
  tab = open_with(piece)
  expect tab.texts(css(".flag")) == ["enter 2"]
    and tab.stored(:local, "piece") == json.encode(piece)
  expect tab.texts(css(".verdict h2")) == ["1 problem to mend"]
  expect tab.texts(css(".closest")) == ["Rose 1 and Gold 1 brush, only 22 cm apart."]
}

fn says_brush(tab: BrowserTab) -> Bool { tab.texts(css(".verdict.clash .closest")).size == 1 }

fn saved_least_distance(tab: BrowserTab) -> F64 {
  piece = saved(tab)
  pattern = Pattern.of(piece)
  least_distance(pattern.tracks, pattern.walks(piece)) else F64.infinity()
}

// This goes by where the dancers are on the floor, and knows nothing of crossings.
test "nobody meets on the floor in a piece that the page calls safe" {
  set_time_limit(8m)
  var called_safe = 0, warned = 0
  for seed in 0..40 {
    tab = open_with(tangle(u64(seed)))
    for has_searched in [false, true] {
      if has_searched { tab.click("Find the best entries") }
      if says_brush(tab) {
        warned += 1
        expect saved_least_distance(tab) < 29.501
      } else if tab.count(css(".verdict.clash")) == 0 {
        called_safe += 1
        expect saved_least_distance(tab) > 29.499
      }
    }

    tab.close()
  }

  expect called_safe >= 20 and warned >= 2
}

// Rose and Gold go head on, so far apart at each end. Jade crosses both, long after they've gone.
fn passing_files(at_entry: Upstage, at_exit: Upstage) -> Piece {
  piece_of([
    trio(:rose, [mark(-400, 400), mark(400, 400)]),
    DanceFile { ..soloist(:jade, [mark(0, 800), mark(0, 0)]), cue: 50 },
    trio(:gold, [mark(400, 400 + at_entry), mark(-400, 400 + at_exit)]),
  ])
}

test "a curve that's dragged where its dancers would brush others isn't called safe" {
  tab = open_with(passing_files(20, 300))
  expect tab.texts(css(".verdict h2")) == ["Safe, but not a zipper"]
  page_helpers.pull(tab, [(-400, 700), (-400, 420)])
  expect tab.texts(css(".verdict h2")) == ["Within the limits, but not a zipper"]
  expect tab.is_visible("Let go to see how near the dancers pass.")
  tab.pointer_up()
  expect tab.texts(css(".verdict h2")) == ["1 problem to mend"]
}

test "a refit that would make dancers brush says so before it's made" {
  tab = open_with(passing_files(40, 40))
  open_refit(tab, depth: "4")
  expect tab.has_text(
    css(".preview"),
    "1 problem to mend. On that stage, two dancers would brush, only 20 cm apart.",
  )
}

fn is_reassuring(tab: BrowserTab) -> Bool {
  tab.attribute(css(".verdict"), "class") == "verdict" or tab.has_text(css(".verdict"), "Safe")
}

// The verdict at rest is compared with the floor above, so here it stands for the truth.
test "what's said ahead of a drag or a refit never hides a warning that comes after it" {
  set_time_limit(10m)
  var tight_drags = 0, tight_refits = 0, roomy_refits = 0
  for seed in 0..40 {
    piece = tangle(u64(seed))
    tab = open_with(piece)
    tab.click("Find the best entries")
    entry = piece.files[0].marks[0].spot
    page_helpers.pull(tab, [(entry.x, entry.y), (entry.x * 9 / 10, entry.y * 9 / 10 + 40)])
    was_reassuring = is_reassuring(tab)
    tab.pointer_up()
    if says_brush(tab) {
      tight_drags += 1
      expect not was_reassuring
    }

    open_refit(tab, width: "4", depth: "4")
    warnings = ["to mend", "would brush"].map(it => tab.has_text(css(".preview"), it))
    tab.click("Refit")
    expect warnings == [tab.count(css(".verdict.clash")) == 1, says_brush(tab)]
    if warnings[1] { tight_refits += 1 } else if is_reassuring(tab) { roomy_refits += 1 }
    tab.close()
  }

  expect min(tight_drags, min(tight_refits, roomy_refits)) >= 2
}
