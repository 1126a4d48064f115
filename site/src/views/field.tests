import test_tabs { BrowserTab, css, open_tab }
import ../page_helpers { enter }

with test_tabs

fn messages(tab: BrowserTab) -> Text { tab.texts(css(".toast, #notices, dialog .empty")).join(" ") }

test "a refused limit is explained by name, and stays as it was" {
  tab = open_tab("/")
  enter(tab, "Longest stride", "55.5")
  expect messages(tab).contains("Longest stride: Enter a whole number from 20 to 200 cm.")
  enter(tab, "Least gap", "0")
  expect messages(tab).contains("Least gap: Enter a number from 0.01 to 8 counts")
  expect (tab.value("Longest stride"), tab.value("Least gap")) == ("80", "1.00")
  expect tab.is_disabled("Undo")
}
