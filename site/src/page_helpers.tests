// Steps and questions that the page's tests share.
import json
import test_tabs { BrowserTab, css, open_tab }
import ./rules/piece { Piece }

pub fn open_with(piece: Piece) -> BrowserTab {
  tab = open_tab("/")
  tab.store(:local, "piece", json.encode(piece))
  tab.reload()
  tab
}

// Where the things that match are drawn, in centimeters on a stage of 10 by 8 m. That's drawn at
// 0.65 units to a centimeter, with the middle of its front edge at 500, 570.
pub fn places(tab: BrowserTab, selector: Str) -> List<(Int, Int)> {
  List.filled_by(tab.count(css(selector)), i => {
    transform = tab.attribute(css(":nth-child({i + 1} of {selector})"), "transform") else ""
    (x, y) = (transform.strip_prefix("translate(") else "").cut(')').0.cut(',')
    (
      to_cm((x.to_float() else panic("no x")) - 500.0),
      to_cm(570.0 - ((y else "").to_float() else panic("no y"))),
    )
  })
}

fn to_cm(units: F64) -> Int { (units / 0.65).round().to_int() else panic("not a number") }
