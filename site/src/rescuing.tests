// The page with saved text that it can't read.
import test_tabs { css, open_tab, wait }
import ./rules/examples { Example }
import ./steps { open_by }

with test_tabs

const warning = "An outline that was saved in this browser can't be read."

test "the page says so if the saved outline can't be read" {
  tab = open_by(:storage, Example.booster.outline().to_json()[..100])
  expect tab.has_text(css("body"), warning)
}

type Fault = cut_short | from_a_later_version | past_a_limit | not_an_outline
type Sequel = nothing | an_edit | an_example

fn damaged(fault: Fault) -> Text {
  whole = Example.booster.outline().to_json()
  match fault {
    :cut_short => whole[..whole.size - 1]
    :from_a_later_version => whole.replace("pick_one", "pick_two")
    :past_a_limit => whole.replace(`"draw":6`, `"draw":21`)
    :not_an_outline => "Épée"
  }
}

test "unreadable text can be downloaded whole, whatever is done after it" {
  set_time_limit(120s)
  (fault, sequel) = (each(Fault.all), each(Sequel.all))
  tab = open_by(:storage, damaged(fault))
  match sequel {
    :nothing => {}
    :an_edit => for _ in 0..2 { tab.click("Add item") }
    :an_example => for button in ["Examples", "Card booster"] { tab.click(button) }
  }

  for _ in 0..2 {
    expect tab.has_text(css("body"), warning)
    tab.click("Download its text")
    expect tab.downloads().last()?.text() == damaged(fault)
    tab.reload()
  }
}

test "unreadable text goes only if its owner agrees" {
  is_edited = each(false, true)
  tab = open_by(:storage, "Épée")
  if is_edited { tab.click("Add item") }
  for answer in ["Cancel", "Discard"] {
    expect tab.has_text(css("body"), warning)
    for button in ["Discard it", answer] { tab.click(button) }
    expect tab.has_text(css("body"), warning) == (answer == "Cancel")
    tab.reload()
  }

  expect not tab.has_text(css("body"), warning) and tab.stored_keys(:local) == ["outline"]
  expect tab.count(css(".entry")) == if is_edited { 17 } else { 16 }
}

test "a tab keeps its outline if another saves one that it can't read, and offers that too" {
  tab = open_tab("/")
  tab.click("Add item")
  expect not tab.has_text(css("body"), warning)
  tab.store(:local, "outline", damaged(:from_a_later_version))
  wait(100ms)
  tab.click("Download its text")
  expect tab.downloads()[0].text() == damaged(:from_a_later_version)
  expect tab.count(css(".entry")) == 17
}
