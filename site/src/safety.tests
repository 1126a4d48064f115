// The tiles, the verdict, a refit's preview and the cards each say whether a piece is safe.
import test_tabs { BrowserTab, css, role }
import ./page_helpers { open_refit, open_with, show_cards }
import ./rules/piece { Piece }
import ./rules/plan { Pattern }
import ./rules/tangles { any_tangle }

with test_tabs

fn is_called_safe(tab: BrowserTab) -> Bool { not tab.has_text(css(".verdict h2"), "to mend") }

// Each file's tile for the delay that it has now stands for the piece as it is.
fn tiles_call_safe(tab: BrowserTab) -> List<Bool> {
  tab.texts(css(".desk [role=tab]")).map(file => {
    tab.click(role(:tab, file))
    tab.attribute(css(".tile[aria-pressed=true]"), "aria-disabled") == "false"
  })
}

// A refit to the same stage changes nothing.
fn preview_calls_safe(tab: BrowserTab) -> Bool {
  open_refit(tab)
  is_safe = tab.has_text(css(".preview"), "Everything would keep to the limits.")
  tab.click("Cancel")
  is_safe
}

// Each is read as if it had been cut out.
fn cards_call_safe(tab: BrowserTab) -> List<Bool> {
  show_cards(tab)
  said = tab.texts(css("article")).map(card => not card.contains("Not safe to dance yet"))
  tab.click(role(:tab, "Floor"))
  said
}

type State = safe | brushing | out_of_time

fn state_of(piece: Piece) -> State {
  pattern = Pattern.of(piece)
  match plan.problems(pattern.crossings, pattern.trails(), pattern.walks(piece), piece.limits) {
    [] => :safe
    [:brush(_)] => :brushing
    else => :out_of_time
  }
}

// Few tangles have a brush and nothing else wrong, so it draws until it has enough of each kind.
test "the tiles, a refit's preview and every card agree with the verdict" {
  set_time_limit(5m)
  state = each(State.safe, State.brushing, State.out_of_time)
  (has_holds, has_late) = (each(false, true), each(false, true))
  var seed: u64 = 0
  for _ in 0..8 {
    seed += 1
    while state_of(any_tangle(seed, has_holds, has_late)) != state { seed += 1 }
    tab = open_with(any_tangle(seed, has_holds, has_late))
    said =
      [is_called_safe(tab), preview_calls_safe(tab)] + tiles_call_safe(tab) + cards_call_safe(tab)
    expect said.size >= 4 and said.all(it => it == (state == :safe))
    tab.close()
  }
}
