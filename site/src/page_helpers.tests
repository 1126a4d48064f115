// Steps and questions that the page's tests share.
import json
import test_tabs { BrowserTab, css, open_tab, role, wait }
import ./frame { Frame }
import ./rules/piece { Piece }
import ./rules/vector { Vector }

pub fn open_with(piece: Piece) -> BrowserTab {
  tab = open_tab("/")
  tab.store(:local, "piece", json.encode(piece))
  tab.reload()
  tab
}

// Where the things that match are drawn, in centimeters on a stage of 10 by 8 m. That's drawn at
// 0.65 units to a centimeter, with the middle of its front edge at 500, 570.
pub fn places(tab: BrowserTab, selector: Str) -> List<(Int, Int)> {
  List.filled_by(tab.count(css(selector)), i => {
    transform = tab.attribute(css(":nth-child({i + 1} of {selector})"), "transform") else ""
    (x, y) = (transform.strip_prefix("translate(") else "").cut(')').0.cut(',')
    (
      to_cm((x.to_float() else panic("no x")) - 500.0),
      to_cm(570.0 - ((y else "").to_float() else panic("no y"))),
    )
  })
}

fn to_cm(units: F64) -> Int { (units / 0.65).round().to_int() else panic("not a number") }

// A place on that stage, in the units of its picture.
pub fn in_picture(x: Int, y: Int) -> (F64, F64) { (500.0 + F64(x) * 0.65, 570.0 - F64(y) * 0.65) }

pub fn point_at(tab: BrowserTab, x: Int, y: Int) {
  (across, down) = in_picture(x, y)
  tab.point_at(css(".floor"), across, down)
}

// Presses at the first place and moves through the rest, without letting go.
pub fn pull(tab: BrowserTab, way: [(Int, Int)]) {
  for i, place in way {
    point_at(tab, place.0, place.1)
    if i == 0 { tab.pointer_down() }
  }
}

pub fn drag(tab: BrowserTab, way: [(Int, Int)]) {
  pull(tab, way)
  tab.pointer_up()
}

pub fn saved(tab: BrowserTab) -> Piece {
  json.try_decode<Piece>(tab.stored(:local, "piece") else "") else panic("nothing is saved")
}

// The chosen file's curve as it's drawn, in centimeters.
pub fn drawn_curve(tab: BrowserTab) -> List<Vector> {
  frame = Frame(saved(tab).stage)
  points = tab.attribute(css(".chosen .curve"), "points") else panic("no curve")
  points.split(' ').list().map(point => {
    [x, y] = point.split(',').list().filter_map(it => it.to_float()) else panic("not a point")
    frame.to_floor(Vector { x, y })
  })
}

// The marks of a file as they're saved.
pub fn saved_marks(tab: BrowserTab, file: Int) -> List<(Int, Int)> {
  saved(tab).files[file].marks.map(mark => (Int(mark.spot.x), Int(mark.spot.y)))
}

// Fills in the form for a new hold, and sends it by one of its buttons.
pub fn add_hold(tab: BrowserTab, from: Int, counts: Int, button: Str = "Add a hold") {
  tab.type("Hold from", "{from}")
  tab.type("Hold for", "{counts}")
  tab.click(button)
}

// Types in a field, and presses Enter.
pub fn enter(tab: BrowserTab, field: Str, text: Str) {
  tab.type(field, text)
  tab.press("enter")
}

pub fn show_cards(tab: BrowserTab) { tab.click(role(:tab, "Dancers’ cards")) }

// What the page has just said. It then waits for that to go.
pub fn said(tab: BrowserTab) -> Text {
  message = tab.texts(css(".toast")).join(" ").replace(" ×", "")
  wait(1m)
  message
}

// The stride to each of the chosen file's marks.
pub fn strides(tab: BrowserTab) -> List<Text> { tab.texts(css(".marks td:last-child span")) }

// Opens the refit's dialog, and types in any side that's given, in meters.
pub fn open_refit(tab: BrowserTab, width: Str? = none, depth: Str? = none) {
  tab.click("Refit the stage")
  if width is some(typed) { tab.type("Width", typed) }
  if depth is some(typed) { tab.type("Depth", typed) }
}

pub fn refit_to(tab: BrowserTab, width: Str, depth: Str) {
  open_refit(tab, width: width, depth: depth)
  tab.click("Refit")
}

// Downloads the piece, and opens it in another browser.
pub fn open_download(tab: BrowserTab) -> BrowserTab {
  tab.click("Download this piece")
  other = open_tab("/", browser: "laptop")
  other.add_file("piece.json", "application/json", tab.downloads()[0].body)
  other.type(css("input[type=file]"), "piece.json")
  other
}

pub fn offered(tab: BrowserTab) -> List<Text> {
  tab.texts(css(".tile[aria-disabled=false] strong"))
}

pub fn captions(tab: BrowserTab) -> List<Text> { tab.texts(css(".tile small")) }

pub fn verdict(tab: BrowserTab) -> List<Text> {
  tab.texts(css(".verdict :is(h2, p):not(.closest, .hint)"))
}

// So many tiles in a row with each caption.
pub fn tiles(rows: [(Int, Str)]) -> List<Text> {
  rows.flat_map(((count, caption)) => List.filled(count, "{caption}"))
}

// How far the curve gets from the straight line from A to B, in centimeters.
pub fn swing(tab: BrowserTab) -> F64 {
  piece = saved(tab)
  (a, b) = (piece.files[0].marks[0].spot, piece.files[0].marks[1].spot)
  curve = drawn_curve(tab)
  curve.map(place => place.distance_to_segment(Vector.of(a), Vector.of(b))).max() else panic("none")
}

// The count and the task of each line of a card.
pub fn timed_tasks(tab: BrowserTab, title: Str) -> List<Text> {
  tab.texts(css("[aria-label='{title}'] li > :is(.count, .task)")).chunks(2).map(it => it.join(" "))
}
