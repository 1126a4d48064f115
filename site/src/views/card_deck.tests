import test_tabs { BrowserTab, css, role }
import ../page_helpers { enter, open_with, pull, saved, show_cards, strides, timed_tasks }
import ../rules/dance_file { DanceFile }
import ../rules/helpers {
  diagonal, gold_down, holding, made_late, mark, rose_across, pausing_rose, piece_of, plain_x,
  plus_sign, soloist, trio,
}
import ../rules/plan { Pattern }
import ../rules/tangles { any_tangle }
import ../rules/track { Track }
import ../rules/vector { Vector }
import ../rules/walk { Walk }

with test_tabs

fn lines(tab: BrowserTab, title: Str) -> List<Text> {
  tab.texts(css("[aria-label='{title}'] li > *")).chunks(4).map(parts => parts.join(" | "))
}

fn tasks(tab: BrowserTab, title: Str) -> List<Text> {
  tab.texts(css("[aria-label='{title}'] .task"))
}

// With a delay of 3, Gold has 13 counts for 8 m, and its leader is in the middle on 10.5. Rose's
// dancers are there on 9, 13 and 17.
test "each dancer's card has her own marks and counts, and whom she goes between" {
  tab = open_with(plus_sign(gold_pin: 17))
  tab.click("Delay 3: Zipper")
  show_cards(tab)
  expect tab.texts(css("article h2"))
    == ["Rose 1", "Rose 2", "Rose 3", "Gold 1", "Gold 2", "Gold 3"]
  expect tab.texts(css(".follows"))[3..5] == ["You lead.", "Follow Gold 1, 4 counts behind."]
  expect lines(tab, "Gold 2") == [
    "8 | Enter at A | 1st eight, 8 | Center, 8 m up",
    "14½ | Cross between Rose 2 and 3 | 2nd eight, 6 | Center, 4 m up",
    "21 | Exit at B in 62 cm strides | 3rd eight, 5 | Center, 0 m up",
  ]
  expect lines(tab, "Rose 1") == [
    "1 | Enter at A | 1st eight, 1 | 4 m SR, 4 m up",
    "9 | Cross ahead of Gold 1 | 2nd eight, 1 | Center, 4 m up",
    "17 | Exit at B in 50 cm strides | 3rd eight, 1 | 4 m SL, 4 m up",
  ]
  expect lines(tab, "Gold 3")[1] == "18½ | Cross behind Rose 3 | 3rd eight, 2 | Center, 4 m up"
  expect tab.count(css(".danger")) == 0

  // Her little picture has her own file's marks, and the other file is faint.
  expect tab.attribute(css("[aria-label='Gold 2'] .mark", text: "A"), "transform")
    == "translate(500.0,50.0)"
  expect tab.count(css("[aria-label='Gold 2'] .faint.ribbon-rose")) == 1
}

test "a card has each change of stride, and a pause" {
  marks = [mark(-400, 0), mark(-100, 0, pin: 5), mark(-100, 0, pin: 7), mark(400, 0)]
  tab = open_with(piece_of([DanceFile { ..trio(:jade, marks), dancers: 1 }]))
  show_cards(tab)
  expect tab.texts(css("li .count")) == ["1", "5", "5", "7", "17"]
  expect tab.texts(css("li .task")) == [
    "Enter at A",
    "Reach B in 75 cm strides",
    "Stand still",
    "Go on from C",
    "Exit at D in 50 cm strides",
  ]
}

test "a pause that lasts until the next dancer comes is a collision" {
  marks = [mark(-400, 0), mark(-100, 0, pin: 5), mark(-100, 0, pin: 11), mark(400, 0)]
  tab = open_with(piece_of([trio(:jade, marks)]))
  expect tab.is_visible("1 · Jade’s pause") and tab.is_visible("Dancers collide at crossing 1.")
  show_cards(tab)
  expect tab.texts(css("[aria-label='Jade 2'] .danger")) == ["Too close"]
}

test "the cards of a piece that isn't safe say so" {
  tab = open_with(plus_sign(gold_pin: 9))
  show_cards(tab)
  expect tab.has_text(css(".alert"), "aren’t safe to dance yet. The floor has 2 problems")
  expect tab.texts(css("[aria-label='Gold 2'] .danger")) == ["Too close", "Too long"]
}

test "a name stays on its own card, and isn't copied to a mirror image" {
  tab = open_with(piece_of([trio(:rose, [mark(-400, 700), mark(300, 100)])]))
  show_cards(tab)
  enter(tab, "Who dances Rose 2", " Inès ")
  tab.reload()
  tab.click("Add its mirror image")
  show_cards(tab)
  expect ["Rose 1", "Rose 2", "Gold 2"].map(it => tab.value("Who dances {it}")) == ["", "Inès", ""]
}

test "an empty stage has no cards" {
  tab = open_with(piece_of([]))
  show_cards(tab)
  expect tab.has_text(css(".empty"), "There are no dancers yet.")
}

test "files that go the same way along a diagonal have one crossing to rehearse" {
  gold = trio(:gold, [mark(-400, 700), mark(0, 400), mark(400, 100)])
  tab = open_with(piece_of([trio(:rose, diagonal()), DanceFile { ..gold, delay: 2 }]))
  expect tab.texts(css(".crossings .gap > *")) == ["2 counts", "Zipper"]
  show_cards(tab)
  for title in tab.texts(css("article h2")) {
    expect tasks(tab, title).count(task => task.starts_with("Cross")) == 1
  }

  expect tasks(tab, "Rose 2").has("Cross between Gold 1 and 2")
}

test "a card says to stand still only where the pins make her stop" {
  tab = open_with(piece_of([pausing_rose(from: none, to: none)]))
  show_cards(tab)
  expect tab.count(css(".task")) == 12 and not tab.is_visible("Stand still")

  pinned = open_with(piece_of([pausing_rose()]))
  show_cards(pinned)
  expect lines(pinned, "Rose 1")[2..4] == [
    "5 | Stand still | 1st eight, 5 | 2 m SR, 4 m up",
    "7 | Go on from C | 1st eight, 7 | 2 m SR, 4 m up",
  ]
}

test "a card doesn't send a dancer on from the middle of a stand, or give her strides in it" {
  (until, middle) = each((13, "9"), (6, "5½"))
  rose = soloist(:rose, [
    mark(-400, 400),
    mark(-200, 400, pin: 5),
    mark(-200, 400),
    mark(-200, 400, pin: until),
    mark(400, 400),
  ])

  tab = open_with(piece_of([rose]))
  expect strides(tab) == ["50 cm", "0 cm", "0 cm", "50 cm"]
  show_cards(tab)
  expect tab.texts(css("li .count"))[2..5] == ["5", "{middle}", "{until}"]
  expect tasks(tab, "Rose 1")[2..5] == ["Stand still", "Be on C", "Go on from D"]
}

// Whether the leader is anywhere but on a cue's spot, in the count that starts at that moment.
fn is_off_spot(cue: Cue, from: Int, track: Track, walk: Walk) -> Bool {
  not 101.all_below(ticks => track.place_at(walk.along(0, from + ticks)) == Vector.of(cue.spot))
}

// This goes by where she is on the floor, in the count before each line and in the count after it.
test "a dancer moves off wherever her card says to go on, and stands until it does" (seed: u64) {
  piece = any_tangle(seed, each(false, true), false, most_files: 1)
  pattern = Pattern.of(piece)
  (track, walks) = (pattern.tracks[0], pattern.walks(piece))
  var stand: Cue? = none
  for cue in cards.cues(piece, pattern, walks, 0, 0) {
    said = instruction(cue.task)
    if stand is some(start) {
      expect (track.place_at(walks[0].along(0, cue.time)) - Vector.of(start.spot)).length() < 2.0
    }

    if said.ends_with("strides") { expect is_off_spot(cue, cue.time - 100, track, walks[0]) }
    if said == "Stand still" or said.starts_with("Hold") { stand = cue }
    if said == "Go on standing still" {
      expect not is_off_spot(cue, cue.time, track, walks[0])
    } else if said.starts_with("Go on") {
      expect is_off_spot(cue, cue.time, track, walks[0])
      stand = none
    }
  }
}

test "a name is kept even if the page is closed while it's still being typed" {
  tab = open_with(plus_sign())
  show_cards(tab)
  tab.type("Who dances Gold 3", "Ann Lee")
  tab.reload()
  show_cards(tab)
  expect tab.value("Who dances Gold 3") == "Ann Lee"
}

fn saved_names(tab: BrowserTab) -> List<Text> {
  piece = saved(tab)
  List.filled_by(3, dancer => piece.files[0].name(dancer).trim())
}

fn shown_names(tab: BrowserTab) -> List<Text> {
  List.filled_by(3, dancer => tab.value("Who dances Rose {dancer + 1}").trim())
}

type Place = Int where 1 <= it <= 3

table Name | typed: Str {
  short    | "Ann"
  spaced   | " Mary Lou "
  blank    | ""
}

type Step = write(Place, Name) | press_enter | leave_field | undo | redo

test "whatever names the cards show are the ones that are saved, after any step" (
  steps: List<Step>,
) {
  tab = open_with(piece_of([trio(:rose, diagonal())]))
  show_cards(tab)
  for step in steps[..min(steps.size, 8)] {
    match step {
      :write(place, name) => tab.type("Who dances Rose {place}", name.typed)
      :press_enter => tab.press("enter")
      :leave_field => tab.focus("Print the cards")
      :undo => tab.press_in("Print the cards", "ctrl+z")
      :redo => tab.press_in("Print the cards", "ctrl+shift+z")
    }

    expect saved_names(tab) == shown_names(tab)
  }
}

test "each name is one step for Undo, however many letters it has" {
  tab = open_with(plus_sign())
  show_cards(tab)
  tab.type("Who dances Rose 1", "Mary Lou ")
  enter(tab, "Who dances Rose 2", "Ann")
  enter(tab, "Who dances Rose 2", "Inès")
  for names in [["Mary Lou", "Ann", ""], ["Mary Lou", "", ""], ["", "", ""]] {
    tab.click("Undo")
    expect shown_names(tab).join("|") == names.join("|")
  }

  expect tab.is_disabled("Undo")
}

fn cards_that_warn(tab: BrowserTab) -> Int {
  tab.texts(css("article")).count(card => card.contains("Not safe to dance yet"))
}

test "each card of a piece that brushes says that it isn't safe, until that's mended" {
  var piece = plain_x(3)
  piece.files[1].delay = 1
  tab = open_with(piece)
  show_cards(tab)
  expect cards_that_warn(tab) == 6
  tab.set_printing(true)
  expect cards_that_warn(tab) == 6 and not tab.is_visible("Print the cards")
  tab.set_printing(false)
  tab.click(role(:tab, "Floor"))
  tab.click("Delay 8: Clear")
  show_cards(tab)
  expect tab.count(css("article")) == 6 and cards_that_warn(tab) == 0
}

test "the cards warn of a brush even if they're opened while its curve is still being dragged" {
  gold = soloist(:gold, [mark(400, 420), mark(-400, 700)])
  tab = open_with(piece_of([soloist(:rose, [mark(-400, 400), mark(400, 400)]), gold]))
  pull(tab, [(-400, 700), (-400, 420)])
  tab.press_in(role(:tab, "Dancers’ cards"), "enter")
  expect cards_that_warn(tab) == 2
}

fn open_cards(take files: List<DanceFile>) -> BrowserTab {
  tab = open_with(piece_of(files))
  show_cards(tab)
  tab
}

test "a dancer who's on stage for a hold has its counts and her own spot, and the rest wait" {
  tab = open_cards([holding(rose_across(), 7, 8)])
  expect lines(tab, "Rose 1") == [
    "1 | Enter at A | 1st eight, 1 | 4 m SR, 4 m up",
    "7 | Hold for 8 counts | 1st eight, 7 | 1 m SR, 4 m up",
    "15 | Go on | 2nd eight, 7 | 1 m SR, 4 m up",
    "25 | Exit at B in 50 cm strides | 4th eight, 1 | 4 m SL, 4 m up",
  ]
  expect lines(tab, "Rose 2")[1] == "7 | Hold for 8 counts | 1st eight, 7 | 3 m SR, 4 m up"
  expect timed_tasks(tab, "Rose 2")[3] == "29 Exit at B in 50 cm strides"
  expect timed_tasks(tab, "Rose 3") == ["17 Enter at A", "33 Exit at B in 50 cm strides"]
  expect tab.texts(css(".follows"))[2] == "Follow Rose 2, 4 counts behind, not counting holds."

  // A meter is drawn as 65 units, and the middle of the stage is at 500, 310.
  expect tab.texts(css("svg .hold")) == ["on 7", "on 7"]
  expect ["Rose 1", "Rose 2"].map(
    it => tab.attribute(css("[aria-label='{it}'] .hold"), "transform") else ""
  ) == ["translate(435.0,310.0)", "translate(305.0,310.0)"]
}

test "a dancer who would enter or exit on a hold's first count doesn't hold" {
  waiting = open_cards([holding(rose_across(), 9, 8)])
  expect timed_tasks(waiting, "Rose 3") == ["17 Enter at A", "33 Exit at B in 50 cm strides"]

  leaving = open_cards([holding(rose_across(), 17, 8)])
  expect timed_tasks(leaving, "Rose 1") == ["1 Enter at A", "17 Exit at B in 50 cm strides"]
  expect lines(leaving, "Rose 3")[1] == "17 | Hold for 8 counts | 3rd eight, 1 | Center, 4 m up"
  expect timed_tasks(leaving, "Rose 3")[3] == "33 Exit at B in 50 cm strides"
}

test "a mark and a crossing that she reaches on a hold's first count come before it" {
  rose = trio(:rose, [mark(-400, 400), mark(0, 400), mark(400, 400)])
  tab = open_cards([holding(rose, 13, 1), DanceFile { ..gold_down(), dancers: 1 }])
  expect timed_tasks(tab, "Rose 2")[1..5]
    == ["13 Reach B in 50 cm strides", "13 Cross behind Gold 1", "13 Hold for 1 count", "14 Go on"]
}

// She has 13 steps, so the first ends 338.46 cm from the center, where her walk says 338.5.
test "a hold's spot is to the nearest centimeter, though a walk is rounded down" {
  tab = open_cards([holding(rose_across(exit: 22), 2, 8)])
  expect tab.texts(css("[aria-label='Rose 1'] .holds .place"))[0] == "3.38 m SR, 4 m up"
}

// Rose 1 pauses from 5 to 7, and Rose 2 would from 9 to 11.
test "a card doesn't send her off her spot while a pause or a hold still keeps her there" {
  within = open_cards([holding(pausing_rose(), 10, 4)])
  expect timed_tasks(within, "Rose 2")[2..6]
    == ["9 Stand still", "10 Hold for 4 counts", "14 Go on standing still", "15 Go on from C"]

  after = open_cards([holding(pausing_rose(), 7, 4)])
  expect timed_tasks(after, "Rose 1")[2..6]
    == ["5 Stand still", "7 Be on C", "7 Hold for 4 counts", "11 Go on"]
}

test "a late dancer's card has her new counts, and each says how far she really follows" {
  tab = open_cards([made_late(rose_across(), 2, 2)])
  expect tab.texts(css("li .count")) == ["1", "17", "7", "23", "9", "25"]
  expect tab.texts(css(".follows"))
    == ["You lead.", "Follow Rose 1, 6 counts behind.", "Follow Rose 2, 2 counts behind."]

  both = open_cards([made_late(made_late(rose_across(), 3, 2), 2, 5)])
  expect both.texts(css(".follows"))[1..]
    == ["Follow Rose 1, 9 counts behind.", "Follow Rose 2, 1 count behind."]
}

test "a late dancer takes her leader's strides, and so gets to a pinned mark later" {
  tab = open_cards([made_late(rose_across(exit: 25), 3, 8)])
  expect tab.texts(css("li .count")) == ["1", "25", "5", "29", "17", "41"]
  expect tab.texts(css("li:last-child .task")).all(it => it == "Exit at B in 34 cm strides")
}

test "a late dancer holds with her file, or waits offstage if she's now due as the hold begins" {
  held = holding(rose_across(), 7, 8)
  one = open_cards([made_late(held, 2, 1)])
  expect lines(one, "Rose 2") == [
    "6 | Enter at A | 1st eight, 6 | 4 m SR, 4 m up",
    "7 | Hold for 8 counts | 1st eight, 7 | 3.5 m SR, 4 m up",
    "15 | Go on | 2nd eight, 7 | 3.5 m SR, 4 m up",
    "30 | Exit at B in 50 cm strides | 4th eight, 6 | 4 m SL, 4 m up",
  ]
  others = [timed_tasks(one, "Rose 1"), timed_tasks(one, "Rose 3")]
  expect (others[0][3], others[1][0]) == ("25 Exit at B in 50 cm strides", "17 Enter at A")

  two = open_cards([made_late(held, 2, 2)])
  expect timed_tasks(two, "Rose 2") == ["15 Enter at A", "31 Exit at B in 50 cm strides"]
  expect [timed_tasks(two, "Rose 1"), timed_tasks(two, "Rose 3")] == others
  expect two.texts(css(".follows"))[1] == "Follow Rose 1, 6 counts behind, not counting holds."
}

test "a late dancer who collides is warned of it, and every card says that it isn't safe" {
  tab = open_cards([made_late(rose_across(), 2, 2), gold_down()])
  expect cards_that_warn(tab) == 6
  expect ["Rose 2", "Gold 2"].all(title => timed_tasks(tab, title)[1].starts_with("15 Cross"))
  expect tab.texts(css("[aria-label='Rose 2'] .danger")) == ["Too close"]
}
