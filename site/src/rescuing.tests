// The page with saved text that it can't read.
import test_tabs { BrowserTab, css, open_blank_tab }
import ./rules/examples { Example }

with test_tabs

const warning = "An outline that was saved in this browser can't be read."

fn open_with_text(saved: Str) -> BrowserTab {
  tab = open_blank_tab()
  tab.store(:local, "outline", saved)
  tab.visit("/")
  tab
}

test "the page says so if the saved outline can't be read" {
  tab = open_with_text(Example.booster.outline().to_json()[..100])
  expect tab.has_text(css("body"), warning)
}
