import test_tabs { css, role }
import ../page_helpers { add_hold, captions, enter, offered, open_with, show_cards, tiles, verdict }
import ../rules/dance_file { DanceFile }
import ../rules/helpers {
  gold_down, holding, made_late, mark, pausing_rose, piece_of, plus_sign, rose_across, soloist,
  trio,
}

with test_tabs

test "a stride that's over the limit is reported and marked on the floor" {
  tab = open_with(piece_of([trio(:rose, [mark(-400, 0), mark(-200, 0, pin: 3), mark(400, 0)])]))
  expect verdict(tab) == ["1 problem to mend", "Rose needs strides of 100 cm."]
  expect tab.attribute(css(".too-long"), "d") == "M305.0,570.0h0M370.0,570.0h0"
  expect tab.texts(css(".tile small"))[..3] == ["Stride 100 cm", "Stride 200 cm", "Misses pin"]
}

// Jade crosses Gold's way long after Gold has gone, and Iris crosses nobody's.
test "with more files, the page says how many crossings zip, and whose problem is whose" {
  var piece = plus_sign()
  piece.files.push(trio(:jade, [mark(-400, 100), mark(400, 100)]))
  piece.files.push(trio(:iris, [mark(200, 700), mark(400, 700)]))
  piece.files[2].cue = 50
  tab = open_with(piece)
  expect tab.texts(css(".advice"))
    == ["No delay is offered. Crossing 1 isn’t on Iris’s way, so it needs another file to change."]
  tab.click(role(:tab, "Gold"))
  tab.click("Delay 2: Part zipper")
  expect verdict(tab)[0] == "Safe, with zippers at 1 of 2"
  expect tab.texts(css(".advice")) == ["Gold has its best delay, and enters on count 3."]
  enter(tab, "Longest stride", "45")
  expect tab.has_text(css(".advice"), "Rose’s strides are too long, whatever Gold does.")
}

// Rose's dancers are in the middle on 11, 15 and 19, and Gold's on 9, 13 and 17 after their delay.
test "a pause is left out of how many crossings zip" {
  tab = open_with(piece_of([pausing_rose(), trio(:gold, [mark(0, 800), mark(0, 0)])]))
  expect captions(tab) == tiles([
    (2, "Zipper"), (1, "Collision"), (3, "Zipper"), (1, "Collision"), (3, "Zipper"),
    (1, "Collision"), (5, "Clear"),
  ])
  expect verdict(tab)[0] == "Every crossing zips"
  expect tab.texts(css(".crossings .two-lines > *"))[..4]
    == ["1 · Rose’s pause", "Counts 5 to 13", "2 counts", "Pause"]
  tab.click("Delay 11: Clear")
  expect verdict(tab)[0] == "Safe, but not a zipper"
}

test "a file that pauses alone crosses nothing, but still needs the gap" {
  tab = open_with(piece_of([pausing_rose()]))
  expect captions(tab)[..2] == ["Clear", "Clear"] and tab.texts(css(".tile.best strong")) == ["+0"]
  expect verdict(tab)[..2] == ["Nothing crosses yet", "The tightest gap is 2 counts."]
  enter(tab, "Count at C", "9")
  expect verdict(tab)[1] == "Dancers collide at crossing 1." and offered(tab).is_empty()
  expect tab.texts(css(".crossings .gap > *")) == ["0 counts", "Too close"]
}

// Each dancer is down and back in 8 counts, and the next comes 4 counts after that.
test "a file that goes down a dead end one at a time is no zipper" {
  rose = trio(:rose, [mark(0, 800), mark(0, 600), mark(0, 800)])
  tab = open_with(piece_of([DanceFile { ..rose, spacing: 12 }]))
  expect verdict(tab)[..2] == ["Safe, but not a zipper", "The tightest gap is 4 counts."]
  expect captions(tab) == tiles([(16, "Clear")])
  expect tab.texts(css(".crossings .gap small")) == ["One, then the other"]
}

// The pause straightens the curve after it, so that she comes back along her own way.
test "a pause that bends a lone file into a dead end doesn't make it a zipper" {
  marks = [mark(-400, 400), mark(0, 400), mark(0, 400), mark(0, 500), mark(0, 450)]
  tab = open_with(piece_of([DanceFile { ..trio(:rose, marks), spacing: 12 }]))
  expect verdict(tab)[0] == "Safe, but not a zipper"
}

test "files that hold together zip as they would without it" {
  tab = open_with(piece_of([rose_across(), gold_down()]))
  add_hold(tab, 13, 8, button: "Add to every file")
  expect verdict(tab)[..2] == ["Every crossing zips", "The tightest gap is 2 counts."]
  show_cards(tab)
  expect tab.texts(css("[aria-label='Gold 3'] .count"))[0] == "21"
}

test "a file may walk through another that's holding, if it has the room" {
  between = open_with(piece_of([holding(rose_across(), 11, 16), gold_down()]))
  expect verdict(between)[1] == "The tightest gap is 2 counts."
  expect between.count(css(".verdict.clash")) == 0

  beside = open_with(piece_of([holding(rose_across(), 13, 8), gold_down(across: 25)]))
  expect captions(beside)[0] == "Brush 25 cm"
}

// Gold's dancers are in the middle on 11, 15 and 19, and Rose's on 9, 13 and 17 if nobody's late.
test "the verdict, a crossing's row, the tiles and the search go by a late dancer's counts" {
  tab = open_with(piece_of([made_late(rose_across(), 2, 1), gold_down()]))
  expect verdict(tab)[..2] == ["Every crossing zips", "The tightest gap is 1 count."]
  expect tab.texts(css(".crossings .gap > *")) == ["1 count", "Zipper"]

  tab.click(role(:tab, "Rose"))
  enter(tab, "Rose 2 late by", "2")
  expect verdict(tab) == ["1 problem to mend", "Dancers collide at crossing 1."]
  expect tab.texts(css(".crossings .gap > *")) == ["0 counts", "Too close"]
  tab.click(role(:tab, "Gold"))
  expect captions(tab) == tiles([
    (1, "Collision"), (1, "Zipper"), (1, "Collision"), (1, "Clear"), (1, "Collision"),
    (1, "Zipper"), (1, "Collision"), (9, "Clear"),
  ])
  expect tab.texts(css(".tile.best strong")) == ["+1"]

  tab.click("Find the best entries")
  expect tab.texts(css(".flag"))[0] == "enter 6"
  tab.click(role(:tab, "Rose"))
  expect tab.texts(css(".flag"))[0] == "enter 1" and tab.value("Rose 2 late by") == "2"
}

test "of four problems, the verdict lists the first three, and gives no hint" {
  tab = open_with(piece_of([
    soloist(:rose, [mark(-400, 500), mark(400, 500)]),
    DanceFile { ..soloist(:gold, [mark(-400, 300), mark(400, 300)]), cue: 5 },
    soloist(:jade, [mark(-100, 800), mark(-100, 0)]),
    DanceFile { ..soloist(:iris, [mark(100, 800), mark(100, 0)]), cue: 5 },
  ]))
  expect verdict(tab)
    == ["4 problems to mend"] + [1, 2, 3].map(it => "Dancers collide at crossing {it}.")
  expect tab.count(css(".hint")) == 0
}
