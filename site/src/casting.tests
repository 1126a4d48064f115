import test_tabs { BrowserTab, css, role }
import ./page_helpers { drawn_curve, open_with, saved_marks }
import ./rules/helpers { furthest_apart, line_of, mark, piece_of, plus_sign, trio }
import ./rules/vector { rounded }

with test_tabs

fn files(tab: BrowserTab) -> List<Text> { tab.texts(css("#files [role=tab]")) }

fn add_by(tab: BrowserTab, how: Str) {
  tab.click("Add dancers")
  tab.click(how)
}

test "a stroke becomes a file, even if it starts in the wings or on another curve" {
  tab = open_with(plus_sign())
  add_by(tab, "Draw a file on the stage")
  page_helpers.drag(tab, [(-560, 400), (-300, 510), (-100, 600), (400, 100)])
  expect files(tab) == ["Rose", "Gold", "Jade"]
  expect saved_marks(tab, 2) == [(-500, 400), (-155, 575), (-20, 520), (400, 100)]
  expect tab.count(css(".handle")) == 4
}

test "a click while drawing adds nothing, and Escape drops a stroke" {
  tab = open_with(plus_sign())
  add_by(tab, "Draw a file on the stage")
  page_helpers.drag(tab, [(200, 200)])
  expect tab.has_text(css(".toast"), "Hold the pointer down")
  page_helpers.pull(tab, [(-400, 700), (400, 700)])
  tab.press("escape")
  tab.pointer_up()
  expect files(tab) == ["Rose", "Gold"] and tab.count(css(".handle")) == 2
}

test "a mirror image is added once, and can be let go its own way" {
  tab = open_with(piece_of([trio(:rose, [mark(-400, 700), mark(300, 100, pin: 20)])]))
  tab.click("Add its mirror image")
  expect saved_marks(tab, 1) == [(400, 700), (-300, 100)] and tab.value("Count at B") == "20"
  expect not tab.is_visible("Add its mirror image")
  tab.click("Reshape Rose as its mirror")
  tab.press_in("Mark A", "left")
  expect (saved_marks(tab, 0)[0], saved_marks(tab, 1)[0]) == ((-400, 700), (395, 700))
  expect tab.is_visible("Add its mirror image")
}

test "a straight file and its mirror image meet head on" {
  tab = open_with(piece_of([]))
  add_by(tab, "A file straight across")
  tab.click("Add its mirror image")
  expect tab.is_visible("Dancers collide at crossing 1.")
  expect tab.count(css(".tile[aria-disabled=false]")) == 0
}

test "there's room for four files, and all of them can be removed and brought back" {
  tab = open_with(plus_sign())
  for _ in 0..2 { add_by(tab, "A file straight across") }
  expect files(tab) == ["Rose", "Gold", "Jade", "Iris"] and tab.is_disabled("Add dancers")
  tab.click(role(:tab, "Gold"))
  for name in ["Gold", "Iris", "Jade", "Rose"] { tab.click("Remove {name}") }
  expect tab.is_visible("The stage is empty") and tab.is_disabled("Play")
  tab.click("Undo")
  expect files(tab) == ["Rose"]
}

fn draw_alone(way: [(Int, Int)]) -> BrowserTab {
  tab = open_with(piece_of([]))
  page_helpers.drag(tab, way)
  tab
}

// Four rows a meter apart, which are joined by half circles.
fn serpentine() -> List<(Int, Int)> {
  var way: List<(Int, Int)> = [(-450, 600)]
  for (side, middle) in [(1, 550), (-1, 450), (1, 350)] {
    for eighth in 0..=8 {
      angle = (F64(eighth) * 22.5).to_radians()
      way.push((side * (350 + rounded(50.0 * angle.sin())), middle + rounded(50.0 * angle.cos())))
    }
  }

  way + [(-450, 300)]
}

test "an L, a narrow V and a serpentine are each where they were drawn, with no message" {
  way: List<(Int, Int)> = match each("L", "V", "serpentine") {
    "L" => [(-400, 700), (300, 700), (300, 100)]
    "V" => [(-400, 450), (400, 400), (-400, 350)]
    else => serpentine()
  }

  tab = draw_alone(way)
  expect furthest_apart(drawn_curve(tab), line_of(way)) <= 50.0
  expect tab.count(css(".toast")) == 0
}

test "a straight stroke gets two marks" {
  expect saved_marks(draw_alone([(-400, 700), (0, 400), (400, 100)]), 0)
    == [(-400, 700), (400, 100)]
}

test "a zigzag that 12 marks can't follow is added, and the page says so" {
  tab = draw_alone(List.filled_by(21, i => (i * 50 - 500, 100 + i % 2 * 600)))
  expect saved_marks(tab, 0).size == 12
  expect tab.has_text(css(".toast"), "Rose has all 12 marks, and is still over 50 cm from")
}
