// The tiles, the verdict, a refit's preview and the cards each say whether a piece is safe.
import test_tabs { BrowserTab, css, role }
import ./page_helpers { open_with }
import ./rules/tangles { tangle }

with test_tabs

fn is_called_safe(tab: BrowserTab) -> Bool { not tab.has_text(css(".verdict h2"), "to mend") }

// Each file's tile for the delay that it has now stands for the piece as it is.
fn tiles_call_safe(tab: BrowserTab) -> List<Bool> {
  tab.texts(css(".desk [role=tab]")).map(file => {
    tab.click(role(:tab, file))
    tab.attribute(css(".tile[aria-pressed=true]"), "aria-disabled") == "false"
  })
}

// A refit to the same stage changes nothing.
fn preview_calls_safe(tab: BrowserTab) -> Bool {
  tab.click("Refit the stage")
  is_safe = tab.has_text(css(".preview"), "Everything would keep to the limits.")
  tab.click("Cancel")
  is_safe
}

// Each is read as if it had been cut out.
fn cards_call_safe(tab: BrowserTab) -> List<Bool> {
  tab.click(role(:tab, "Dancers’ cards"))
  said = tab.texts(css("article")).map(card => not card.contains("Not safe to dance yet"))
  tab.click(role(:tab, "Floor"))
  said
}

test "the tiles, a refit's preview and every card agree with the verdict" {
  set_time_limit(5m)
  var safe = 0, brushing = 0, other_problems = 0
  for seed in 0..40 {
    tab = open_with(tangle(u64(seed)))
    is_safe = is_called_safe(tab)
    said = tiles_call_safe(tab) + [preview_calls_safe(tab)] + cards_call_safe(tab)
    expect said.size >= 3 and said.all(it => it == is_safe)
    if is_safe {
      safe += 1
    } else if tab.has_text(css(".verdict"), "brush") {
      brushing += 1
    } else {
      other_problems += 1
    }

    tab.close()
  }

  expect min(safe, min(brushing, other_problems)) >= 2
}
