import test_tabs { css, open_tab }
import ./steps { choose }

with test_tabs

test "an item in two places has one exact chance, which is less than their sum" {
  tab = open_tab("/")
  tab.click("Look at Ruby")
  expect tab.texts(css(".exact")) == ["exactly 38833/128000", "exactly 21/40"]
  expect tab.texts(css(".route"))
    == ["Supplies › Ruby (1/20 in each of 3 draws)", "Main prize › Rare finds (1/4) › Ruby (3/4)"]
  expect tab.texts(css(".sources b")) == ["14.26%", "18.75%"]
  expect tab.has_text(css(".combined"), "Adding these gives 33.01%, which is too high")
  expect tab.has_text(css(".when-found"), "holds 1.73 on average")
  expect tab.texts(css(".entry.studied .name")) == ["Ruby", "Ruby"]
}

test "places that exclude each other are said to add up" {
  tab = open_tab("/")
  choose(tab, "Oak shield")
  tab.type("Name", "dragon  EGG")
  tab.press("enter")
  expect tab.texts(css(".exact")) == ["exactly 3/10", "exactly 3/10"]
  expect tab.has_text(css(".combined"), "simply add up")
}

test "the curve follows the chance, and keeps the earlier one" {
  tab = open_tab("/")
  choose(tab, "Health potion")

  // After one chest, 78.4% of the chart's 150 units are filled, and after two, 95.3%.
  curve = "40.0,160.0 117.5,42.4 195.0,17.0 272.5,11.5 350.0,10.3"
  expect tab.attribute(css("polyline.now"), "points") == curve
  expect tab.attribute(css(".marker"), "cx") == "195" and tab.texts(css("text.end")) == ["4 chests"]
  tab.type("Weight", "9")
  tab.press("enter")

  // The axis now ends at three chests, and the earlier curve has the heights that it had.
  expect tab.attribute(css("polyline.before"), "points")
    == "40.0,160.0 143.3,42.4 246.7,17.0 350.0,11.5"
  tab.type("Weight", "0")
  tab.press("enter")
  expect tab.is_visible("Health potion never drops, because every way to it has a weight of 0.")
}
