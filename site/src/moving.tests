import test_tabs { css, open_tab }
import ./steps { choose, figures_of }

with test_tabs

test "moving one entry shows what happens to every wait" {
  tab = open_tab("/")
  tab.click("Move Dragon egg into Rare finds")
  expect tab.texts(css(".change-note p"))
    == ["Moved Dragon egg into Rare finds. 2 waits got longer and 2 got shorter."]

  // Ruby, Spell scroll, Phoenix feather and Dragon egg keep their rows.
  expect tab.texts(css(".odds .old-wait")) == ["9", "47", "99", "149"]
  expect tab.texts(css(".odds .wait")) == ["1", "2", "11", "6", "10", "71", "59", "35"]
  expect tab.texts(css(".odds .old-chance")) == ["30.34%", "6.25%", "3%", "2%"]
  expect tab.texts(css(".odds .longer")) == ["2 more", "24 more"]
  expect tab.texts(css(".odds .shorter")) == ["40 fewer", "114 fewer"]
}

test "an entry is moved by dragging, by the keys or from its list of tables" {
  tab = open_tab("/")
  tab.resize(1440, 1000)
  tab.drag(css(".entry .name", text: "Dragon egg"), css(".entry .name", text: "Common gear"))
  expect figures_of(tab, "Dragon egg") == "20% 0.2 14"
  choose(tab, "Dragon egg")
  tab.press("alt+shift+left")
  expect figures_of(tab, "Dragon egg") == "1.96% 0.0196 152"
  tab.type("Inside", "Dragon's hoard")
  expect figures_of(tab, "Dragon egg") == "100% 1 1"
}

test "a deleted item stays in the comparison until the next change" {
  tab = open_tab("/")
  choose(tab, "Dragon egg")
  tab.click("Delete")
  expect tab.texts(css(".odds .longer")) == ["stops dropping"]
  tab.click("Add item")
  expect figures_of(tab, "Dragon egg") == "not listed"
  expect tab.texts(css(".odds .shorter")) == ["now drops"]
}

test "a pin keeps the comparison through several changes" {
  tab = open_tab("/")
  tab.click("Move Dragon egg into Rare finds")
  tab.click("Pin “before”")
  tab.type("Weight", "4")
  tab.press("enter")
  expect tab.texts(css(".odds .old-wait")) == ["9", "47", "99", "149"]
  tab.click("Pin “before”")
  expect tab.has_text(css(".change-note"), "Set the weight of Dragon egg to 4.")
  expect tab.texts(css(".odds .old-wait")) == ["11", "71", "35"]
}
