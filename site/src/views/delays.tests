import test_tabs { css, open_tab, role }
import ../page_helpers {
  add_hold, captions, enter, offered, open_with, pull, show_cards, tiles, verdict,
}
import ../rules/dance_file { DanceFile }
import ../rules/helpers {
  diagonal, gold_down, head_on, holding, mark, piece_of, plain_x, plus_sign, rose_across, soloist,
  trio,
}

with test_tabs

// Gold has 16 - delay counts for its 8 m, and gets to the middle half of the delay after Rose.
test "each tile offers its delay, or says why not" {
  tab = open_with(plus_sign(gold_pin: 17))
  expect tab.texts(css(".tile small"))[..8] == [
    "Collision", "Gap 0.5", "Zipper", "Zipper", "Zipper", "Zipper", "Stride 80 cm", "Stride 89 cm",
  ]
  expect offered(tab) == ["+2", "+3", "+4", "+5"]
  expect tab.texts(css(".tile.best strong")) == ["+4"]
  expect tab.texts(css(".advice")) == ["Gold threads best with +4, entering on count 5."]
}

test "taking a delay mends the piece, outlasts a reload, and can be undone" {
  tab = open_with(plus_sign(gold_pin: 17))
  expect verdict(tab) == ["1 problem to mend", "Dancers collide at crossing 1."]
  expect tab.is_disabled("Undo")
  tab.double_click("Delay 4: Zipper")
  mended: List<Text> = [
    "Every crossing zips",
    "The tightest gap is 2 counts.",
    "The longest stride is 67 cm.",
  ]
  expect verdict(tab) == mended
  expect tab.texts(css(".flag")) == ["enter 5", "count 17"]
    and tab.count(css(".crossing.clash")) == 0
  tab.click("Undo")
  expect tab.count(css(".crossing.clash")) == 1 and tab.is_disabled("Undo")
  tab.click("Redo")
  tab.reload()
  expect verdict(tab) == mended
}

test "a delay that isn't offered can't be taken" {
  tab = open_with(plus_sign())
  tab.fire_event("Delay 4: Collision", "click")
  expect tab.texts(css(".tile[aria-pressed=true] strong")) == ["+0"]
}

test "the offers follow the limits, and a limit that makes no sense is turned down" {
  tab = open_with(plus_sign(gold_pin: 17))
  enter(tab, "Longest stride", "80")
  expect offered(tab) == ["+2", "+3", "+4", "+5", "+6"]
  enter(tab, "Least gap", "1.5")
  expect offered(tab) == ["+3", "+4", "+5"]
  for text in ["0", "-1", "wide", "", "999"] {
    enter(tab, "Least gap", text)
    enter(tab, "Longest stride", text)
    expect offered(tab) == ["+3", "+4", "+5"]
  }
}

test "when a pin fixes a crossing, the page says so, and the other file can still be delayed" {
  gold = trio(:gold, [mark(0, 800), mark(0, 600, pin: 5), mark(0, 0)])
  tab = open_with(piece_of([trio(:rose, [mark(-400, 400), mark(400, 400)]), gold]))
  expect tab.texts(css(".advice"))
    == ["No delay is offered. Crossing 1 comes after Gold’s pin at B, so no delay moves it."]
  tab.click(role(:tab, "Rose"))
  expect offered(tab)[..4] == ["+1", "+2", "+3", "+5"]
}

test "a tile's tooltip has the count of its entry, and the reason in full" {
  var piece = plus_sign()
  piece.files[1].cue = 3
  tab = open_with(piece)
  expect tab.attribute("Delay 1: Zipper", "data-tip")
    == "Enter on count 4. The tightest gap is 1 count."
  expect tab.attribute("Delay 2: Collision", "data-tip")
    == "Enter on count 5. Dancers collide at crossing 1."
}

// Rose is on the diagonal from count 1 to count 21.
test "nobody is sent head on along a diagonal until the other has left it" {
  gold = soloist(:gold, [mark(400, 100), mark(0, 400), mark(-400, 700)])
  tab = open_with(piece_of([soloist(:rose, diagonal()), gold]))
  expect tab.count(css(".crossing")) == 1
  for file in ["Rose", "Gold"] {
    tab.click(role(:tab, file))
    expect captions(tab) == tiles([(16, "Collision")])
  }

  enter(tab, "Cue", "21")
  expect captions(tab) == tiles([(1, "Collision"), (15, "Clear")])
  expect tab.texts(css(".tile.best strong")) == ["+1"]
}

test "when the easy stride is over the limit, the page says to shorten it" {
  tab = open_with(piece_of([trio(:rose, [mark(-400, 400), mark(400, 400)])]))
  enter(tab, "Longest stride", "45")
  expect tab.texts(css(".advice"))
    == ["No delay is offered. Rose’s easy stride is over the limit, so shorten it."]
  expect tab.texts(css(".hint")) == ["Shorten an easy stride, or leave more counts for a pin."]
  enter(tab, "Easy stride", "45")
  expect offered(tab).size == 16
}

// With Gold a count late, crossing 1 has a gap of 0.64, and crossing 2 has 0.36.
test "a tile that's refused for a gap gives the tightest, and its tip names that crossing" {
  tab = open_tab("/")
  expect captions(tab)[..11] == [
    "Collision", "Gap 0.36", "Gap 0.71", "Zipper", "Zipper", "Gap 0.79", "Gap 0.14", "Gap 0.5",
    "Zipper", "Gap 0.79", "Stride 82 cm",
  ]
  expect tab.texts(css(".tile.best strong")) == ["+4"]
  for least_gap in ["1", "0.6"] {
    enter(tab, "Least gap", least_gap)
    expect tab.attribute("Delay 1: Gap 0.36", "data-tip")
      == "Enter on count 2. Crossing 2 has a gap of only 0.36 counts."
  }
}

// Three counts apart, one of Rose's dancers is always within a count of one of Gold's.
test "a zipper in which dancers would brush isn't offered or starred" {
  tab = open_with(plain_x(3))
  brush = "Brush 22 cm"
  expect captions(tab) == tiles([
    (1, "Collision"),
    (2, brush),
    (1, "Collision"),
    (2, brush),
    (1, "Collision"),
    (1, brush),
    (8, "Clear"),
  ])
  expect offered(tab)[0] == "+8" and tab.texts(css(".tile.best strong")) == ["+8"]
  expect tab.attribute("Delay 5: {brush}", "data-tip")
    == "Enter on count 6. Rose 3 and Gold 1 brush, only 22 cm apart."
  tab.fire_event("Delay 1: {brush}", "click")
  expect tab.texts(css(".tile[aria-pressed=true] strong")) == ["+0"]
}

test "an X with 4 counts between dancers has zippers with room, and the star is on one" {
  tab = open_with(plain_x(4))
  (brush, zipper) = ("Brush 22 cm", "Zipper")
  expect captions(tab)[..11] == [
    "Collision",
    brush,
    zipper,
    brush,
    "Collision",
    brush,
    zipper,
    brush,
    "Collision",
    brush,
    "Clear",
  ]
  expect tab.texts(css(".tile.best strong")) == ["+2"]
}

test "dancers whose curves never meet brush at 29 cm, and have room at 30" {
  (up, caption) = each((429, "Brush 29 cm"), (430, "Clear"))
  tab = open_with(head_on(up))
  for file in ["Rose", "Gold"] {
    tab.click(role(:tab, file))
    expect captions(tab) == tiles([(16, caption)])
  }
}

test "a dancer who enters on the count that another exits is on stage with her" {
  tab = open_with(head_on(405, gold_cue: 10))
  expect captions(tab) == tiles([(8, "Brush 5 cm"), (8, "Clear")])
}

test "a smaller gap doesn't bring an offer by which dancers brush" {
  tab = open_tab("/")
  enter(tab, "Least gap", "0.6")
  expect captions(tab)[..10] == [
    "Collision", "Gap 0.36", "Brush 27 cm", "Zipper", "Zipper", "Zipper", "Gap 0.14", "Gap 0.5",
    "Zipper", "Zipper",
  ]
}

test "no tile is offered or starred while a curve is dragged, until it's let go" {
  (up, caption) = each((400, "Brush 20 cm"), (600, "Clear"))
  gold = soloist(:gold, [mark(400, 420), mark(-400, 700)])
  tab = open_with(piece_of([soloist(:rose, [mark(-400, 400), mark(400, 400)]), gold]))
  expect captions(tab)[..8] == tiles([(8, "Clear")]) and tab.count(css(".tile.best")) == 1
  pull(tab, [(-400, 700), (-400, up + 20)])
  expect captions(tab) == tiles([(16, "…")]) and offered(tab).is_empty()
  expect tab.count(css(".tile:is(.best, [aria-pressed=true])")) == 0
  expect tab.texts(css(".advice")) == ["Let go to see which delays are offered."]
  tab.pointer_up()
  expect captions(tab)[..8] == tiles([(8, caption)])
}

test "a file that bunches up leaves no offer for any file, and the others' advice names it" {
  rose = DanceFile { ..trio(:rose, [mark(-400, 400), mark(400, 400)]), spacing: 1, easy_stride: 25 }
  tab = open_with(piece_of([rose, trio(:gold, [mark(-400, 700), mark(400, 700)])]))
  expect captions(tab) == tiles([(16, "Brush 25 cm")])
  expect tab.texts(css(".advice"))
    == ["No delay is offered. Rose 1 and Rose 2 brush, whatever Gold does."]
  tab.click(role(:tab, "Rose"))
  expect captions(tab) == tiles([(16, "Brush 25 cm")])
  expect tab.has_text(css(".advice"), "leaving more counts between dancers")

  enter(tab, "Easy stride", "40")
  for file in ["Rose", "Gold"] {
    tab.click(role(:tab, file))
    expect captions(tab) == tiles([(16, "Clear")])
  }
}

// Gold and Jade go head on, 20 cm apart. Rose either passes Gold 5 cm away, or cuts across her.
test "the advice names a brush between two other files, even if the file has a worse problem" {
  way = each([mark(400, 395), mark(-400, 395)], [mark(0, 800), mark(0, 0)])
  tab = open_with(piece_of([
    soloist(:rose, way),
    soloist(:gold, [mark(-400, 400), mark(400, 400)]),
    soloist(:jade, [mark(400, 420), mark(-400, 420)]),
  ]))
  tab.click(role(:tab, "Rose"))
  expect tab.texts(css(".advice"))
    == ["No delay is offered. Gold 1 and Jade 1 brush, whatever Rose does."]

  tab.click(role(:tab, "Jade"))
  tab.click("Remove Jade")
  tab.click("Remove Gold")
  expect verdict(tab)[0] == "Nothing crosses yet" and offered(tab).size == 16
}

// Rose has 10 counts for her 8 m, and Gold has 8.
test "a tile that's refused for a stride gives the longest, and its tip names that file" {
  tab = open_with(piece_of([
    trio(:rose, [mark(-400, 400), mark(400, 400, pin: 11)]),
    trio(:gold, [mark(-400, 700), mark(400, 700, pin: 9)]),
  ]))
  expect tab.has_text(css(".advice"), "Rose’s strides are too long, whatever Gold does.")
  tab.click(role(:tab, "Rose"))
  expect tab.attribute("Delay 0: Stride 100 cm", "data-tip")
    == "Enter on count 1. Gold needs strides of 100 cm."
  expect tab.attribute("Delay 3: Stride 115 cm", "data-tip")
    == "Enter on count 4. Rose needs strides of 115 cm."
}

test "a hold before a pin lengthens the strides, and a delay can miss it" {
  tab = open_with(piece_of([rose_across(exit: 25)]))
  expect verdict(tab)[1] == "The longest stride is 34 cm."
  add_hold(tab, 11, 8)
  expect verdict(tab)[1] == "The longest stride is 50 cm."
  expect captions(tab) == tiles([
    (6, "Clear"), (1, "Stride 80 cm"), (1, "Stride 89 cm"), (1, "Stride 100 cm"),
    (1, "Stride 115 cm"), (6, "Misses hold"),
  ])
  expect tab.attribute("Delay 10: Misses hold", "data-tip")
    == "Enter on count 11. That’s too late for the first hold."

  show_cards(tab)
  expect tab.texts(css("[aria-label='Rose 1'] .count")) == ["1", "11", "19", "25"]
  expect tab.texts(css("[aria-label='Rose 1'] .place"))[1] == "1 m SL, 4 m up"
}

// Rose's dancers are in the middle on 9, from 13 to 21, and on 25.
test "nobody is sent through a crossing while a dancer holds on it" {
  tab = open_with(piece_of([holding(rose_across(), 13, 8), gold_down()]))
  expect captions(tab) == tiles([(11, "Collision"), (3, "Zipper"), (1, "Collision"), (1, "Clear")])
  expect tab.texts(css(".tile.best strong")) == ["+12"]
}

// Rose holds on a corner between two of her curve's segments, or else between two corners.
test "a dancer who holds in a lane is in the way of one who enters and exits behind her" {
  rose = DanceFile { ..rose_across(), dancers: 1 }
  gold = DanceFile { ..rose, ribbon: :gold, cue: 3 }
  tab = open_with(piece_of([holding(rose, each(7, 8), 4), holding(gold, 15, 4)]))
  expect captions(tab) == tiles([(3, "Collision"), (9, "Clear"), (4, "Misses hold")])
  expect tab.texts(css(".tile.best strong")) == ["+3"]
}

test "the advice only speaks of moving a hold if the piece has one" {
  tab = open_with(piece_of([DanceFile { ..rose_across(), spacing: 1, easy_stride: 25 }]))
  for movable in ["a pin", "a pin or a hold"] {
    if movable != "a pin" { add_hold(tab, 7, 8) }
    expect tab.texts(css(".advice")) == [
      "No delay is offered. Try dragging a curve, moving {movable}, or leaving more counts between dancers.",
    ]
  }
}
