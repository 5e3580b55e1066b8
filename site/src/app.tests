import test_tabs { css, open_tab }
import ./steps { choose, figures_of }

with test_tabs

test "the first screen has the hoard's figures" {
  tab = open_tab("/")
  expect tab.texts(css(".odds .name")) == [
    "Gold", "Health potion", "Ruby", "Iron sword", "Oak shield", "Spell scroll", "Phoenix feather",
    "Dragon egg",
  ]
  expect tab.texts(css(".odds .chance"))
    == ["100%", "78.4%", "30.34%", "42%", "28%", "6.25%", "3%", "2%"]
  expect tab.texts(css(".odds .average"))
    == ["35", "1.2", "0.525", "0.42", "0.28", "0.0625", "0.03", "0.02"]
  expect tab.texts(css(".odds .wait")) == ["1", "2", "9", "6", "10", "47", "99", "149"]
}

test "the outline shows each entry's share of its own table" {
  tab = open_tab("/")
  expect tab.texts(css(".entry .share")).join(" ")
    == "always always 40% 5% 55% always 70% 60% 40% 25% 75% 25% 5% 60% 40%"
}

test "the waits follow the chosen luck" {
  tab = open_tab("/")
  tab.type("Wait for", "A typical player")
  expect tab.texts(css(".odds .wait")) == ["1", "1", "2", "2", "3", "11", "23", "35"]
  expect tab.has_text(css(".odds .footnote"), "50% of players")
}

test "each unlucky player's label goes with its own percentage and wait" {
  tab = open_tab("/")
  for (one_in, percent, chests) in [(10, 90, 114), (100, 99, 228), (20, 95, 149)] {
    tab.type("Wait for", "An unlucky player, 1 in {one_in}")
    expect tab.texts(css("figcaption")) == ["{percent}% of players have it within {chests} chests."]
  }
}

test "waits are sorted as numbers" {
  tab = open_tab("/")
  tab.click("Chests to wait")
  expect tab.texts(css(".odds .wait")) == ["1", "2", "6", "9", "10", "47", "99", "149"]
}

test "chances, averages and changes are each sorted by their own figure" {
  tab = open_tab("/")
  tab.click("Chance of 1 or more")
  expect tab.texts(css(".odds .chance"))
    == ["2%", "3%", "6.25%", "28%", "30.34%", "42%", "78.4%", "100%"]
  tab.click("Average count")
  expect tab.texts(css(".odds .average"))
    == ["0.02", "0.03", "0.0625", "0.28", "0.42", "0.525", "1.2", "35"]
  tab.click("Move Dragon egg into Rare finds")
  tab.click("Change in wait")
  expect tab.texts(css(".odds tbody td:last-child"))
    == ["114 fewer", "40 fewer", "same", "same", "same", "same", "2 more", "24 more"]
}

test "the outline shows each entry's level, rule, copies and weight" {
  tab = open_tab("/")
  expect tab.texts(css("[aria-level='1'] .entry")) == ["Dragon's hoard give all"]
  expect tab.texts(css("[aria-level='2'] .entry"))
    == ["Gold ×20–50 always", "Supplies draw 3 always", "Main prize pick one always"]
  expect tab.texts(css("[aria-level='3'] .entry")) == [
    "Health potion 8 40%",
    "Ruby 1 5%",
    "Nothing 11 55%",
    "Common gear pick one 70 70%",
    "Rare finds pick one 25 25%",
    "Legendary pick one 5 5%",
  ]
  expect tab.texts(css("[aria-level='4'] .entry")) == [
    "Iron sword 3 60%",
    "Oak shield 2 40%",
    "Ruby ×1–3 3 75%",
    "Spell scroll 1 25%",
    "Phoenix feather 3 60%",
    "Dragon egg 2 40%",
  ]
}

test "a folded table hides its entries, but they still drop" {
  tab = open_tab("/")
  choose(tab, "Supplies")
  tab.press("left")
  choose(tab, "Legendary")
  tab.click("Add table")
  tab.click("Undo")
  expect tab.texts(css(".entry .name"))[2..4] == ["Supplies", "Main prize"]
  expect figures_of(tab, "Health potion") == "78.4% 1.2 2"

  // Another outline starts unfolded, though its tables have the same ids.
  choose(tab, "Main prize")
  tab.press("left")
  tab.click("Examples")
  tab.click("Card booster")
  expect tab.count(css(".entry")) == 17
}

test "random use breaks nothing" {
  set_time_limit(240s)
  tab = open_tab("/")
  for _ in 0..150 {
    tab.run_random_steps(1)

    // After a reload, the page is held at its old scroll until a key or the wheel is used. A person
    // needs one of those to scroll to a control, but a step doesn't, and would be pulled back.
    tab.press("shift")
  }
}
