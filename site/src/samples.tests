import test_tabs { css, open_tab, wait }
import ./steps { choose, figures_of }

with test_tabs

test "one chest's contents are what the samples count" {
  tab = open_tab("/")
  tab.click("Open chests")
  tab.click("Open a chest")
  copies = tab.texts(css(".copies"))
  var counted = List<Text>()
  for at, name in tab.texts(css(".odds .name")) {
    if copies[at] != "0" { counted.push("{name} ×{copies[at]}") }
  }

  expect tab.texts(css(".prizes li")).sorted() == counted.sorted() and counted.size >= 2
  for at, rate in tab.texts(css(".rate")) {
    expect rate == if copies[at] == "0" { "0%" } else { "100%" }
  }
}

test "samples leave the odds alone, and go when the outline changes" {
  tab = open_tab("/")
  tab.click("Open chests")
  tab.click("Open 1,000")
  wait(1s)
  expect tab.texts(css(".told")) == ["Chest 1,000 held:"]
  expect figures_of(tab, "Ruby") == "30.34% 0.525 9"
  tab.click("Open 1,000")
  tab.click("Move Dragon egg into Rare finds")
  wait(1s)
  expect tab.has_text(css(".told"), "Try your luck.") and tab.count(css(".rate")) == 0
}

test "a hunt stops at the first chest that has the item" {
  tab = open_tab("/")
  tab.click("Open chests")
  tab.click("Open until it drops")
  wait(1s)
  expect tab.texts(css(".prizes li")).has("Dragon egg ×1")
  choose(tab, "Gold")
  tab.click("Open until it drops")
  expect tab.has_text(css(".told"), "Gold took 1 chest this time.")
}

test "a hunt for something very rare gives up" {
  tab = open_tab("/")
  for name in ["Legendary", "Dragon egg"] {
    choose(tab, name)
    tab.type("Weight", "0.01")
  }

  tab.click("Open chests")
  tab.click("Open until it drops")
  wait(5s)
  expect tab.has_text(css(".told"), "Still no Dragon egg after 10,000 chests.")
}
