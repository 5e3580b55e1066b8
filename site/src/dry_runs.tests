// The figures below the latest sample chest.
import test_tabs { BrowserTab, css, open_tab, wait }
import ./rules/build { branch, item, nothing }
import ./steps { enter, figures_of, open_with, set_guarantee }

with test_tabs

// The dry run, the longest, the next chest's chance and the wait from here.
fn shown(tab: BrowserTab) -> Text { tab.texts(css(".dry-run .value")).join(" ") }

fn sentence(tab: BrowserTab) -> Text { tab.texts(css(".dry-run p")).join("") }

const no_nearer = "is no nearer, because a chest doesn't remember the ones before it."

fn has_prize(tab: BrowserTab, name: Str) -> Bool {
  tab.texts(css(".prizes li")).any(prize => prize.starts_with("{name} ×"))
}

test "each chest adds one to the dry run, unless it holds the item" {
  tab = open_tab("/")
  for button in ["Look at Dragon egg", "Open chests"] { tab.click(button) }
  expect tab.count(css(".dry-run")) == 0
  var run = 0, longest = 0
  for _ in 0..40 {
    tab.click("Open a chest")
    run = if has_prize(tab, "Dragon egg") { 0 } else { run + 1 }
    longest = max(longest, run)
    expect shown(tab) == "{run} {longest} 2% 149"
    expect sentence(tab) == if run == 0 { "" } else { "Dragon egg {no_nearer}" }
  }
}

test "a hunt ends the dry run, and another item has its own over the same chests" {
  tab = open_tab("/")
  for button in ["Look at Dragon egg", "Open chests", "Open until it drops"] { tab.click(button) }
  wait(5s)
  took = tab.texts(css(".told b"))[0].words().list()[3].to_int() else panic("no count")
  expect took > 1 and shown(tab) == "0 {took - 1} 2% 149" and sentence(tab) == ""
  tab.click("Look at Gold")
  expect shown(tab) == "0 0 100% 1"
}

fn open_1003_without_key() -> BrowserTab {
  tab = open_with(branch("Chest", 1, :pick_one, [item("Rock"), item("Key", weight: 0)]))
  for button in ["Look at Rock", "Open chests"] { tab.click(button) }
  for _ in 0..3 { tab.click("Open a chest") }
  tab.click("Open 1,000")
  wait(1s)
  tab
}

test "a dry run counts the chests that were opened while another item was looked at" {
  tab = open_1003_without_key()
  expect shown(tab) == "0 0 100% 1"
  tab.type("Item to look at", "Key")
  expect shown(tab) == "1,003 1,003 0% never" and sentence(tab) == "Key {no_nearer}"
}

test "a dry run's figures go at Start over, at an edit and at a reload" {
  tab = open_1003_without_key()
  for button in ["Look at Key", "Start over"] { tab.click(button) }
  expect tab.count(css(".dry-run")) == 0
  tab.click("Open a chest")
  expect shown(tab) == "1 1 0% never"
  tab.click("Look at Rock")
  enter(tab, "Weight", "2")
  expect tab.count(css(".dry-run")) == 0
  for button in ["Look at Key", "Open a chest"] { tab.click(button) }
  expect shown(tab) == "1 1 0% never"
  tab.reload()
  tab.click("Open chests")
  expect tab.count(css(".dry-run")) == 0
}

test "the wait from here follows the luck, which keeps the dry runs" {
  tab = open_tab("/")
  odds = tab.texts(css(".odds"))
  for button in ["Open chests", "Open 1,000"] { tab.click(button) }
  wait(1s)
  expect tab.texts(css(".odds")) == odds
  tab.click("Look at Ruby")
  runs = tab.texts(css(".dry-run .value"))[..2].join(" ")
  expect shown(tab) == "{runs} 30.34% 9"
  tab.type("Wait for", "A typical player")
  expect shown(tab) == "{runs} 30.34% 2"
  tab.type("Wait for", "An unlucky player, 1 in 100")
  expect shown(tab) == "{runs} 30.34% 13"
  expect tab.texts(css(".dry-run dt, .dry-run .hint")) == [
    "Dry run", "in a row with no Ruby",
    "Longest dry run", "in these samples",
    "Next chest", "chance of a copy",
    "Wait from here", "in chests, for 99% of players",
  ]
}

test "a dry run's very small and very large chances are written as in the table of odds" {
  tab = open_with(branch("Chest", 1, :pick_one, [
    item("Rock", weight: 100_000),
    item("Gem", weight: 0.01),
  ]))
  for button in ["Look at Gem", "Open chests", "Open 1,000"] { tab.click(button) }
  wait(1s)
  expect shown(tab) == "1,000 1,000 0.00001% 29,957,325"
  expect figures_of(tab, "Gem") == "0.00001% <0.000001 29,957,325"
  tab.click("Look at Rock")
  expect shown(tab) == "0 0 >99.99% 1"
}

test "a stack of any size ends a dry run, and an empty chest adds to it" {
  tab = open_with(branch("Chest", 1, :pick_one, [item("Gem", up_to: 3), nothing()]))
  tab.click("Open chests")
  var run = 0, longest = 0, has_one_ended = false
  for _ in 0..20 {
    tab.click("Open a chest")
    run = if has_prize(tab, "Gem") { 0 } else { run + 1 }
    longest = max(longest, run)
    expect shown(tab) == "{run} {longest} 50% 5"
    if run < longest { has_one_ended = true }
  }

  expect has_one_ended
}

fn open_with_key_by(deadline: Str) -> BrowserTab {
  tab = open_with(branch("Chest", 1, :pick_one, [item("Rock"), item("Key", weight: 0)]))
  set_guarantee(tab, "Key", deadline)
  tab.click("Open chests")
  tab
}

test "a guarantee counts the wait down, makes its last chest certain, and ends the dry run" {
  tab = open_with_key_by("4")
  odds = tab.texts(css(".odds"))
  for expected in ["1 1 0% 3", "2 2 0% 2", "3 3 100% 1", "0 3 0% 4", "1 3 0% 3"] {
    tab.click("Open a chest")
    expect shown(tab) == expected and tab.texts(css(".odds")) == odds
  }

  tab.click("Look at Rock")
  expect shown(tab) == "0 0 100% 1"
}

test "a guarantee that's set below the present dry run starts the figures afresh" {
  tab = open_with_key_by("10")
  for _ in 0..5 { tab.click("Open a chest") }
  set_guarantee(if each(false, true) { open_tab("/") } else { tab }, "Key", "3")
  wait(1s)
  expect tab.count(css(".dry-run")) == 0
  for button in ["Look at Key", "Open a chest"] { tab.click(button) }
  expect shown(tab) == "1 1 0% 2"
}

test "a dry run's sentence tells a nearer guarantee from a shorter wait, and from a copy that's due" {
  tab = open_with(branch("Chest", 1, :pick_one, [item("Gem"), nothing()]))
  set_guarantee(tab, "Gem", "4")
  tab.type("Wait for", "An unlucky player, 1 in 10")
  tab.click("Open chests")
  while not shown(tab).starts_with("1 ") { tab.click("Open a chest") }
  expect shown(tab).ends_with(" 50% 3")
  expect sentence(tab) == "Gem is nearer, but only because it's guaranteed within 3 more chests."
  tab.type("Wait for", "A typical player")
  expect shown(tab).ends_with(" 50% 1")
  expect sentence(tab)
    == "Gem is nearer to its guarantee, 3 chests away, but this wait is no shorter."
  while not shown(tab).starts_with("3 ") { tab.click("Open a chest") }
  expect shown(tab) == "3 3 100% 1"
  expect sentence(tab) == "Gem really is due, because it's guaranteed in the next chest."
  tab.click("Open a chest")
  expect shown(tab) == "0 3 50% 1" and sentence(tab) == ""
}
