import test_tabs { BrowserTab, css }
import ../page_helpers { open_with }
import ../rules/helpers { mark, piece_of, plus_sign, trio }

with test_tabs

fn drawn(tab: BrowserTab, selector: Str, attribute: Str) -> Text {
  tab.attribute(css(selector), attribute) else panic("it has no such attribute")
}

// On this stage, a meter is 65 units, and the middle of the front edge is at 500, 570.
test "a file's curve, footfalls and arrow follow its marks" {
  tab = open_with(piece_of([trio(:jade, [mark(0, 0), mark(120, 160)])]))
  points = drawn(tab, ".curve", "points")
  expect points.starts_with("500.0,570.0 ") and points.ends_with(" 578.0,466.0")
  expect drawn(tab, ".footfalls:not(.too-long)", "d")
    == "M500.0,570.0h0M519.5,544.0h0M539.0,518.0h0M558.5,492.0h0M578.0,466.0h0"
  expect drawn(tab, ".too-long", "d") == ""
  expect drawn(tab, ".arrow", "transform") == "translate(578.0,466.0) rotate(-53)"
}

test "the boards are the stage's size, with a line for each meter" {
  tab = open_with(plus_sign())
  expect ["x", "y", "width", "height"].map(it => drawn(tab, ".wood", it))
    == ["175", "50", "650", "520"]
  grid = drawn(tab, ".grid", "d")
  expect grid.contains("M565,570v-520") and grid.contains("M175,505h650")
  expect grid.bytes.count(byte => byte == 'M') == 11 + 8
}

test "dancers wear their own file's color" {
  tab = open_with(plus_sign())
  tab.click("Delay 2: Zipper")
  tab.type("Moment in the music", "900")
  expect tab.texts(css(".dancer.ribbon-rose")) == ["1", "2", "3"]
  expect tab.texts(css(".dancer.ribbon-gold")) == ["1", "2"]
}
