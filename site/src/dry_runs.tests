// The figures below the latest sample chest.
import test_tabs { BrowserTab, css, open_tab, wait }
import ./rules/build { branch, item }
import ./steps { enter, open_with }

with test_tabs

// The dry run and the longest.
fn shown(tab: BrowserTab) -> Text { tab.texts(css(".dry-run .value")).join(" ") }

fn has_prize(tab: BrowserTab, name: Str) -> Bool {
  tab.texts(css(".prizes li")).any(prize => prize.starts_with("{name} ×"))
}

test "each chest adds one to the dry run, unless it holds the item" {
  tab = open_tab("/")
  for button in ["Look at Dragon egg", "Open chests"] { tab.click(button) }
  expect tab.count(css(".dry-run")) == 0
  var run = 0, longest = 0
  for _ in 0..40 {
    tab.click("Open a chest")
    run = if has_prize(tab, "Dragon egg") { 0 } else { run + 1 }
    longest = max(longest, run)
    expect shown(tab) == "{run} {longest}"
  }
}

test "a hunt ends the dry run, and another item has its own over the same chests" {
  tab = open_tab("/")
  for button in ["Look at Dragon egg", "Open chests", "Open until it drops"] { tab.click(button) }
  wait(5s)
  took = tab.texts(css(".told b"))[0].words().list()[3].to_int() else panic("no count")
  expect took > 1 and shown(tab) == "0 {took - 1}"
  tab.click("Look at Gold")
  expect shown(tab) == "0 0"
}

fn open_1003_without_key() -> BrowserTab {
  tab = open_with(branch("Chest", 1, :pick_one, [item("Rock"), item("Key", weight: 0)]))
  for button in ["Look at Rock", "Open chests"] { tab.click(button) }
  for _ in 0..3 { tab.click("Open a chest") }
  tab.click("Open 1,000")
  wait(1s)
  tab
}

test "a dry run counts the chests that were opened while another item was looked at" {
  tab = open_1003_without_key()
  expect shown(tab) == "0 0"
  tab.type("Item to look at", "Key")
  expect shown(tab) == "1,003 1,003"
}

test "the figures go at Start over, at an edit and at a reload" {
  tab = open_1003_without_key()
  for button in ["Look at Key", "Start over"] { tab.click(button) }
  expect tab.count(css(".dry-run")) == 0
  tab.click("Open a chest")
  expect shown(tab) == "1 1"
  tab.click("Look at Rock")
  enter(tab, "Weight", "2")
  expect tab.count(css(".dry-run")) == 0
  for button in ["Look at Key", "Open a chest"] { tab.click(button) }
  expect shown(tab) == "1 1"
  tab.reload()
  tab.click("Open chests")
  expect tab.count(css(".dry-run")) == 0
}
