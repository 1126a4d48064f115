import test_tabs { css, wait }
import ./page_helpers { enter, open_with, places }
import ./rules/helpers { gold_down, holding, piece_of, plus_sign, rose_across }

with test_tabs

test "each dancer is drawn where she is on that count, and only while she's on stage" {
  tab = open_with(plus_sign())
  tab.type("Moment in the music", "750")
  expect tab.texts(css(".dancer")) == ["1", "2", "1", "2"]
  expect places(tab, ".dancer") == [(-75, 400), (-275, 400), (0, 475), (0, 675)]

  tab.type("Moment in the music", "2200")
  expect tab.texts(css(".dancer")) == ["3", "3"]
  expect places(tab, ".dancer") == [(250, 400), (0, 150)]
  expect tab.is_visible("Count 22") and tab.is_visible("3rd eight, 6")
}

test "a run-through starts at the top, keeps the tempo, pauses, and stops at the last exit" {
  tab = open_with(plus_sign())
  enter(tab, "Tempo", "120")
  tab.set_frame_rate(10)
  tab.click("Play")
  wait(4250ms)
  expect tab.is_visible("Count 9")
  tab.click("Pause")
  wait(2s)
  expect tab.is_visible("Count 9")
  tab.click("Play")
  wait(20s)
  expect tab.is_visible("Count 25")
  tab.click("Play")
  expect tab.is_visible("Count 1")
}

test "the steps go from count to count, and stop at the ends" {
  tab = open_with(plus_sign())
  tab.type("Moment in the music", "250")
  tab.click("Back a count")
  expect tab.value("Moment in the music") == "200"
  for _ in 0..3 { tab.click("Back a count") }
  tab.click("On a count")
  expect tab.value("Moment in the music") == "200"
}

test "a run-through stops a file for its hold, while another goes on" {
  tab = open_with(piece_of([holding(rose_across(), 7, 8), gold_down()]))
  enter(tab, "Tempo", "60")
  tab.set_frame_rate(10)
  tab.click("Play")
  wait(6500ms)
  var gold_was = List<(Int, Int)>()
  for count in 7..15 {
    dancers = places(tab, ".dancer")
    expect tab.is_visible("Count {count}") and dancers[..2] == [(-100, 400), (-300, 400)]
    expect tab.count(css(".dancer.ribbon-rose")) == 2 and dancers[2..] != gold_was
    gold_was = dancers[2..]
    wait(1s)
  }

  expect places(tab, ".dancer")[0].0 > -100
}

// The last exit is on 33, so the bar has 32 counts. Gold has gone by her holds.
test "the bar of counts marks each hold, as far as the last exit" {
  gold = holding(holding(gold_down(), 29, 8), 40, 1)
  tab = open_with(piece_of([holding(rose_across(), 9, 8), gold]))
  expect tab.attribute("Moment in the music", "max") == "3300"
  expect tab.count(css(".hold-marks span")) == 2
  bar = tab.bounding_box(css(".hold-marks"))
  for (label, from, until) in [("Rose", 9, 17), ("Gold", 29, 37)] {
    box = tab.bounding_box(css("[aria-label='{label} holds from {from} to {until}']"))
    ends = [box.x, box.x + box.width].map(x => (1.0 + 32.0 * (x - bar.x) / bar.width).round_to(1))
    expect ends == [F64(from), F64(min(until, 33))]
  }
}
