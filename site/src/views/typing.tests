// What becomes of a number between the typing and the saving.
import test_tabs { BrowserTab, css, open_tab, role }
import ../number_fields { Asked, delayed_and_late, each_found, start_over }
import ../page_helpers { enter, in_picture, open_refit, open_with, saved }
import ../rules/helpers { gold_down, mark, piece_of, rose_across, trio }
import ../rules/piece { Piece }

with test_tabs

fn pins(tab: BrowserTab) -> List<Int> { saved(tab).files[0].marks.map(it => it.pin else 0) }

fn tap_stage(tab: BrowserTab, x: Int, y: Int) {
  (across, down) = in_picture(x, y)
  tab.finger_down(css(".floor"), across, down)
  tab.finger_up()
}

fn type_lateness_and_tap_gold(typed: Str) -> BrowserTab {
  tab = open_with(piece_of([rose_across(), gold_down()]))
  tab.tap(role(:tab, "Rose"))
  tab.type("Rose 2 late by", typed)
  tap_stage(tab, 0, 600)
  tab
}

test "a lateness is saved for its own file when another's curve is tapped" {
  tab = type_lateness_and_tap_gold("2")
  expect saved(tab).files.map(file => file.late) == [[0, 2], []]
  expect tab.value("Gold 2 late by") == "0" and tab.is_visible("Dancers collide at crossing 1.")
  tab.tap("Undo")
  expect tab.is_visible("Every crossing zips")
}

test "a lateness that's out of range is refused when another's curve is tapped" {
  tab = type_lateness_and_tap_gold("9")
  expect tab.has_text(css(".toast"), "Rose 2 late by: Enter a whole number from 0 to 8 counts.")
  expect tab.is_disabled("Undo")
}

fn open_with_b_chosen() -> BrowserTab {
  tab = open_with(piece_of([trio(:rose, [mark(-400, 400), mark(0, 400), mark(400, 400)])]))
  tap_stage(tab, 0, 400)
  tab
}

test "a count is saved for its own mark when another mark or the bare floor is tapped" {
  (x, y, chosen) = each((400, 400, "Rose C"), (0, 100, ""))
  tab = open_with_b_chosen()
  tab.type("Count at this mark", "12")
  tap_stage(tab, x, y)
  expect pins(tab) == [0, 12, 0] and tab.texts(css(".chosen-mark b")).join("") == chosen
}

test "a finger that leaves a field can go on to pull a mark, which is a step of its own" {
  tab = open_with_b_chosen()
  tab.type("Count at this mark", "12")
  ((x, y), (_, up)) = (in_picture(400, 400), in_picture(400, 600))
  tab.finger_down(css(".floor"), x, y)
  tab.finger_move(css(".floor"), x, up)
  tab.finger_up()
  expect saved(tab).files[0].marks[1..] == [mark(0, 400, pin: 12), mark(400, 600)]
  tab.tap("Undo")
  expect saved(tab).files[0].marks[1..] == [mark(0, 400, pin: 12), mark(400, 400)]
}

test "once a count has been entered, its pin button unpins it, by a click or by the keys" {
  tab = open_with_b_chosen()
  enter(tab, "Count at this mark", "12")
  if each(true, false) {
    tab.click("Count at this mark is pinned")
  } else {
    for key in ["tab", "enter"] { tab.press(key) }
  }

  expect pins(tab) == [0, 0, 0] and tab.is_enabled("Undo")
}

test "Ctrl+Z after a new cue brings back the delay, and Ctrl+Shift+Z clears it again" {
  tab = open_tab("/")
  tab.click("Find the best entries")
  enter(tab, "Cue", "2")
  tab.press("ctrl+z")
  for key in ["shift", "tab"] {
    tab.press(key)
    expect (tab.value("Cue"), tab.texts(css(".tile[aria-pressed=true] strong"))) == ("1", ["+4"])
    expect tab.is_visible("Every crossing zips")
  }

  tab.press("ctrl+shift+z")
  expect (tab.value("Cue"), tab.texts(css(".tile[aria-pressed=true] strong"))) == ("2", ["+0"])
}

test "Ctrl+Z after cutting dancers brings them back as late as they were" {
  tab = open_with(piece_of([rose_across()]))
  enter(tab, "Rose 3 late by", "2")
  enter(tab, "Dancers", "2")
  tab.press("ctrl+z")
  expect tab.value("Dancers") == "3" and saved(tab).files[0].late == [0, 0, 2]
  expect tab.value("Rose 3 late by") == "2"
}

type Target = bare_floor | another_mark | another_curve | another_file | the_cards | its_pin
type Exit = tap(Target) | click(Target) | key(Text) | another_window | reload

fn leave(tab: BrowserTab, field: Str, exit: Exit) {
  match exit {
    :tap(target) => press(tab, field, target, true)
    :click(target) => press(tab, field, target, false)
    :key(key) => {
      tab.press(key)
      tab.press("tab")
    }
    :another_window => tab.fire_event(field, "blur")
    :reload => tab.reload()
  }
}

fn press(tab: BrowserTab, field: Str, target: Target, by_finger: Bool) {
  control = match target {
    :bare_floor => return press_stage(tab, -300, 100, by_finger)
    :another_mark => return press_stage(tab, 400, 400, by_finger)
    :another_curve => return press_stage(tab, 200, 600, by_finger)
    :another_file => role(:tab, "Gold")
    :the_cards => role(:tab, "Dancers’ cards")
    :its_pin => if field.starts_with("Count at") { "{field} is pinned" } else { css("h1") }
  }

  if by_finger { tab.tap(control) } else { tab.click(control) }
}

fn press_stage(tab: BrowserTab, x: Int, y: Int, by_finger: Bool) {
  if by_finger { tap_stage(tab, x, y) } else { page_helpers.drag(tab, [(x, y)]) }
}

fn outcome(tab: BrowserTab) -> (Piece, List<Text>) { (saved(tab), tab.texts(css(".toast"))) }

// The exits after which the piece or the message isn't what Enter gives.
fn lost_by(field: Str, number: Str, exits: [Exit]) -> List<Exit> {
  tab = open_tab("/")
  [number, "1000"].flat_map(typed => {
    start_over(tab)
    enter(tab, field, typed)
    (by_enter, is_good) = (outcome(tab), typed == number)
    expect (by_enter.0 != delayed_and_late(), by_enter.1.is_empty()) == (is_good, is_good)

    // A page that has been closed can't give a reason.
    exits.filter(exit => is_good or exit != :reload).filter(exit => {
      start_over(tab)
      tab.type(field, typed)
      leave(tab, field, exit)
      outcome(tab) != by_enter
    })
  })
}

test "every field's number is saved or refused as it is by Enter, if the field is taken away" {
  set_time_limit(2m)
  asked = each_found([:on_the_desk, :in_a_row])
  expect lost_by(asked.label, asked.sample, [:tap(:another_curve), :reload]) == []
}

test "each kind of field saves or refuses its number as it does at Enter, however it's left" {
  set_time_limit(3m)
  (field, number) =
    each(("Cue", "2"), ("Hold 1 from", "4"), ("Count at C", "30"), ("Count at this mark", "12"))
  presses = Target.all.flat_map(target => [Exit.tap(target), Exit.click(target)])
  expect lost_by(field, number, presses + [:key("tab"), :key("escape"), :another_window]) == []
}

// The piece, and what each of its fields shows.
fn all_shown(tab: BrowserTab) -> (Piece, List<Text>) {
  fields = number_fields.found([:on_the_desk, :in_a_row])
    .map(it => it.label)
    .filter(field => tab.count(field) > 0)
  (saved(tab), fields.map(field => tab.value(field)))
}

// All that's shown after each step back and forth, from two entries on.
fn undone(field: Str, number: Str, by_keys: Bool) -> List<(Piece, List<Text>)> {
  tab = open_tab("/")
  start_over(tab)
  enter(tab, "Tempo", "100")
  tab.type("Hold from", "40")
  enter(tab, field, number)
  seen = ["Undo", "Undo", "Redo", "Redo"].map(button => {
    key = if button == "Undo" { "ctrl+z" } else { "ctrl+shift+z" }
    if by_keys { tab.press(key) } else { tab.click(button) }
    all_shown(tab)
  })

  tab.click(css("h1"))
  seen + [all_shown(tab)]
}

test "after Enter in any field, Ctrl+Z and Ctrl+Shift+Z do just what Undo and Redo do" {
  set_time_limit(2m)
  Asked { label: field, sample: number, .. } =
    each_found([:on_the_desk, :in_a_row, :for_a_new_hold])
  by_buttons = undone(field, number, false)
  expect by_buttons[1].0 == delayed_and_late()
  expect undone(field, number, true) == by_buttons
}

test "before Enter, any run of Ctrl+Z and Ctrl+Shift+Z takes back the typing and nothing else" {
  set_time_limit(2m)
  Asked { label: field, sample: number, .. } =
    each_found([:on_the_desk, :in_a_row, :for_a_new_hold])
  tab = open_tab("/")
  start_over(tab)
  enter(tab, "Tempo", "100")
  enter(tab, field, number)
  (before, text) = (all_shown(tab), tab.value(field))
  tab.press("7")
  for key in ["ctrl+z", "ctrl+z", "ctrl+z", "ctrl+z", "ctrl+shift+z", "ctrl+z"] {
    tab.press(key)
    expect saved(tab) == before.0
  }

  expect tab.value(field) == text
  tab.click(css("h1"))
  expect all_shown(tab) == before
}

test "Ctrl+Z in the refit's dialog doesn't reach the piece or the fields behind it" {
  tab = open_tab("/")
  start_over(tab)
  enter(tab, "Cue", "2")
  before = all_shown(tab)
  open_refit(tab, width: "7")
  for _ in 0..4 { tab.press("ctrl+z") }
  expect tab.value("Width") == "10.0"
  tab.click("Cancel")
  expect all_shown(tab) == before
}

test "Enter ends the typing even if it changes nothing, and what was undone can be typed again" {
  tab = open_tab("/")
  start_over(tab)
  enter(tab, "Cue", "2")
  enter(tab, "Cue", each("2", "wide"))
  tab.press("ctrl+z")
  expect saved(tab) == delayed_and_late() and tab.value("Cue") == "1"
  tab.type("Cue", "2")
  tab.press("tab")
  expect saved(tab).files[0].cue == 2
}

test "a new hold's typing lasts until its form is sent, and Ctrl+Z takes back that of both fields" {
  tab = open_with(piece_of([rose_across()]))
  page_helpers.add_hold(tab, 7, 4)
  tab.type("Hold from", "20")
  tab.type("Hold for", "2")
  tab.click(css("h1"))
  tab.press_in("Hold for", "ctrl+z")
  expect (tab.value("Hold from"), tab.value("Hold for")) == ("", "4")
  expect saved(tab).files[0].holds.size == 1

  // A hold that's refused ends the typing too, and stays in the form.
  enter(tab, "Hold from", "8")
  tab.press("ctrl+z")
  expect (tab.value("Hold from"), tab.value("Hold for")) == ("8", "4")
  expect saved(tab).files[0].holds.is_empty()
}
