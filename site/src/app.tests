import test_tabs { css, open_tab }

with test_tabs

test "the first screen has the hoard's figures" {
  tab = open_tab("/")
  expect tab.texts(css(".odds .name")) == [
    "Gold", "Health potion", "Ruby", "Iron sword", "Oak shield", "Spell scroll", "Phoenix feather",
    "Dragon egg",
  ]
  expect tab.texts(css(".odds .chance"))
    == ["100%", "78.4%", "30.34%", "42%", "28%", "6.25%", "3%", "2%"]
  expect tab.texts(css(".odds .average"))
    == ["35", "1.2", "0.525", "0.42", "0.28", "0.0625", "0.03", "0.02"]
  expect tab.texts(css(".odds .wait")) == ["1", "2", "9", "6", "10", "47", "99", "149"]
}

test "the outline shows each entry's share of its own table" {
  tab = open_tab("/")
  expect tab.texts(css(".entry .share")).join(" ")
    == "always always 40% 5% 55% always 70% 60% 40% 25% 75% 25% 5% 60% 40%"
}

test "the waits follow the chosen luck" {
  tab = open_tab("/")
  tab.type("Wait for", "A typical player")
  expect tab.texts(css(".odds .wait")) == ["1", "1", "2", "2", "3", "11", "23", "35"]
  expect tab.has_text(css(".odds .footnote"), "50% of players")
}

test "waits are sorted as numbers" {
  tab = open_tab("/")
  tab.click("Chests to wait")
  expect tab.texts(css(".odds .wait")) == ["1", "2", "6", "9", "10", "47", "99", "149"]
}

test "the page fits a phone" {
  tab = open_tab("/")
  tab.resize(390, 800)
  for button in ["Move Dragon egg into Rare finds", "Set a target", "Open chests", "Open a chest"] {
    tab.click(button)
    expect not tab.overflows_horizontally(css("html"))
    expect not tab.overflows_horizontally(css(".odds .figures"))
  }
}

test "random use breaks nothing" {
  set_time_limit(120s)
  open_tab("/").run_random_steps(150)
}
