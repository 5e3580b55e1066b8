import test_tabs { BrowserTab, css, open_tab, wait }
import ./rules/build { branch, item, nothing }
import ./steps { choose, figures_of, open_with, set_guarantee }

with test_tabs

test "one chest's contents are what the samples count" {
  tab = open_tab("/")
  tab.click("Open chests")
  tab.click("Open a chest")
  copies = tab.texts(css(".copies"))
  var counted = List<Text>()
  for at, name in tab.texts(css(".odds .name")) {
    if copies[at] != "0" { counted.push("{name} ×{copies[at]}") }
  }

  expect tab.texts(css(".prizes li")).sorted() == counted.sorted() and counted.size >= 2
  for at, rate in tab.texts(css(".rate")) {
    expect rate == if copies[at] == "0" { "0%" } else { "100%" }
  }
}

test "samples leave the odds alone, and go when the outline changes" {
  tab = open_tab("/")
  tab.click("Open chests")
  tab.click("Open 1,000")
  wait(1s)
  expect tab.texts(css(".told")) == ["Chest 1,000 held:"]
  expect figures_of(tab, "Ruby") == "30.34% 0.525 9"
  tab.type("Wait for", "A typical player")
  expect tab.texts(css(".told")) == ["Chest 1,000 held:"]
  tab.click("Open 1,000")
  tab.click("Move Dragon egg into Rare finds")
  wait(1s)
  expect tab.has_text(css(".told"), "Try your luck.") and tab.count(css(".rate")) == 0
  expect tab.count(css(".prizes li")) == 0
}

test "a hunt stops at the first chest that has the item" {
  tab = open_tab("/")
  tab.click("Open chests")
  tab.click("Open until it drops")
  wait(1s)
  expect tab.texts(css(".prizes li")).has("Dragon egg ×1")
  choose(tab, "Gold")
  tab.click("Open until it drops")
  expect tab.has_text(css(".told"), "Gold took 1 chest this time.")
  tab.click("Open a chest")
  expect not tab.has_text(css(".told"), "Gold took")
}

test "a hunt for something very rare gives up" {
  tab = open_tab("/")
  for name in ["Legendary", "Dragon egg"] {
    choose(tab, name)
    tab.type("Weight", "0.01")
  }

  tab.click("Open chests")
  tab.click("Open until it drops")
  wait(5s)
  expect tab.has_text(css(".told"), "Still no Dragon egg after 10,000 chests.")
}

test "the samples' own figures are near the calculated ones beside them" {
  tab = open_tab("/")
  tab.click("Open chests")
  tab.click("Open 1,000")
  wait(1s)
  expect tab.texts(css(".tool thead th"))
    == ["Item", "Chests that had it", "Calculated chance", "Copies per chest", "Calculated average"]
  chances = tab.texts(css(".tool tbody td:nth-child(3)"))
  expect chances == ["100%", "78.4%", "30.34%", "42%", "28%", "6.25%", "3%", "2%"]
  expect tab.texts(css(".tool tbody td:nth-child(5)"))
    == ["35", "1.2", "0.525", "0.42", "0.28", "0.0625", "0.03", "0.02"]
  rates = tab.texts(css(".rate"))
  expect rates.size == 8 and rates != chances
  for at, rate in rates {
    chance = as_part(chances[at])
    four_deviations = 4.0 * (chance * (1.0 - chance) / 1000.0).sqrt()
    expect (as_part(rate) - chance).abs() <= four_deviations
  }
}

fn as_part(percent: Str) -> F64 {
  (percent.cut('%').0.to_float() else panic("not a percentage")) / 100.0
}

test "each sample chest rolls new dice" {
  tab = open_with(branch("Chest", 1, :give_all, [item("Gold", up_to: 9_999)]))
  tab.click("Open chests")
  tab.click("Open a chest")
  first = tab.texts(css(".prizes li"))
  tab.click("Open a chest")
  expect first.size == 1 and tab.texts(css(".prizes li")) != first
}

test "an item that never drops can't be hunted, and the count can be started over" {
  tab = open_with(branch("Chest", 1, :pick_one, [item("Ruby", weight: 0), nothing()]))
  tab.click("Open chests")
  expect tab.is_disabled("Open until it drops")
  for _ in 0..2 {
    expect tab.count(css(".stage svg.open")) == 0
    tab.click("Open a chest")
    expect tab.texts(css(".told")) == ["Chest 1 was empty."]
      and tab.count(css(".stage svg.open")) == 1
    tab.click("Start over")
  }
}

fn open_with_unrolled_items() -> BrowserTab {
  tab = open_with(branch("Chest", 1, :pick_one, [
    item("Rock"),
    item("Gem", weight: 0),
    item("Key", weight: 0),
  ]))
  set_guarantee(tab, "Key", "5")
  set_guarantee(tab, "Gem", "10")
  tab.click("Open chests")
  tab
}

test "the samples are one player's, whose counts carry on from press to press" {
  tab = open_with_unrolled_items()
  for chest in 1..=7 {
    tab.click("Open a chest")
    expect tab.texts(css(".prizes li")).join(", ")
      == if chest == 5 { "Rock ×1, Key ×1 added by guarantee" } else { "Rock ×1" }
  }

  tab.click("Open until it drops")
  expect tab.texts(css(".told")) == ["Gem took 3 chests this time. Chest 10 held:"]
  expect tab.texts(css(".prizes li"))
    == ["Rock ×1", "Gem ×1 added by guarantee", "Key ×1 added by guarantee"]
  for button in ["Start over", "Open 1,000"] { tab.click(button) }
  wait(1s)
  expect tab.texts(css(".tool tbody tr")) == [
    "Rock 100% 100% 1 1",
    "Gem 10% long run 10% 0.1 long run 0.1",
    "Key 20% long run 20% 0.2 long run 0.2",
  ]
}

test "a guarantee's count restarts when the samples are cleared, by hand or by an edit" {
  tab = open_with_unrolled_items()
  for _ in 0..3 { tab.click("Open a chest") }
  is_edited = each(false, true)
  if is_edited { set_guarantee(tab, "Gem", "2") } else { tab.click("Start over") }
  tab.click("Open until it drops")
  expect tab.has_text(css(".told"), "Gem took {if is_edited { 2 } else { 10 }} chests this time.")
}

test "a guarantee that's changed in another tab stops a run of samples, and holds for the next" {
  tab = open_with_unrolled_items()
  other = open_tab("/")
  tab.click("Open 1,000")
  set_guarantee(other, "Gem", "3")
  wait(1s)
  expect tab.has_text(css(".told"), "Try your luck.")
  tab.click("Open until it drops")
  expect tab.texts(css(".told")) == ["Gem took 3 chests this time. Chest 3 held:"]
}

test "a guarantee that's typed just before a press holds for that press" {
  tab = open_with_unrolled_items()
  tab.type("Guarantee by chest", "1")
  tab.click("Open a chest")
  expect tab.texts(css(".prizes li")) == ["Rock ×1", "Gem ×1 added by guarantee"]
}
