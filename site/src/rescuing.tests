// The page with saved text that it can't read.
import test_tabs { BrowserTab, css, open_blank_tab }
import ./rules/examples { Example }

with test_tabs

const warning = "An outline that was saved in this browser can't be read."

fn open_with_text(saved: Str) -> BrowserTab {
  tab = open_blank_tab()
  tab.store(:local, "outline", saved)
  tab.visit("/")
  tab
}

test "the page says so if the saved outline can't be read" {
  tab = open_with_text(Example.booster.outline().to_json()[..100])
  expect tab.has_text(css("body"), warning)
}

type Fault = cut_short | from_a_later_version | past_a_limit | not_an_outline
type Sequel = nothing | an_edit | an_example

fn damaged(fault: Fault) -> Text {
  whole = Example.booster.outline().to_json()
  match fault {
    :cut_short => whole[..whole.size - 1]
    :from_a_later_version => whole.replace("pick_one", "pick_two")
    :past_a_limit => whole.replace(`"draw":6`, `"draw":21`)
    :not_an_outline => "Épée"
  }
}

test "unreadable text can be downloaded whole, whatever is done after it" (
  fault: Fault,
  sequel: Sequel,
) {
  set_time_limit(120s)
  tab = open_with_text(damaged(fault))
  match sequel {
    :nothing => {}
    :an_edit => for _ in 0..2 { tab.click("Add item") }
    :an_example => for button in ["Examples", "Card booster"] { tab.click(button) }
  }

  for _ in 0..2 {
    expect tab.has_text(css("body"), warning)
    tab.click("Download its text")
    expect tab.downloads().last()?.text() == damaged(fault)
    tab.reload()
  }
}
