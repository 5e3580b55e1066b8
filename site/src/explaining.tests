import test_tabs { BrowserTab, css, open_tab }
import ./rules/build { branch, item, nothing }
import ./steps { choose, enter, figures_of, open_with, set_guarantee }

with test_tabs

// The points of the curve that's called "now" or "before".
fn curve(tab: BrowserTab, which: Str) -> List<Text> {
  (tab.attribute(css("polyline.{which}"), "points") else "").words().map(point => "{point}")
}

test "an item in two places has one exact chance, which is less than their sum" {
  tab = open_tab("/")
  tab.click("Look at Ruby")
  expect tab.value("Item to look at") == "ruby"
  expect tab.texts(css("dt")) == ["Chance of 1 or more", "Average count"]
  expect tab.texts(css(".tile .value")) == ["30.34%", "0.525"]
  expect tab.texts(css(".exact .hint")) == ["exactly 38833/128000", "exactly 21/40"]
  expect tab.texts(css(".route"))
    == ["Supplies › Ruby (1/20 in each of 3 draws)", "Main prize › Rare finds (1/4) › Ruby (3/4)"]
  expect tab.texts(css(".sources b")) == ["14.26%", "18.75%"]
  expect tab.has_text(css(".combined"), "Adding these gives 33.01%, which is too high")
  expect tab.has_text(css(".when-found"), "holds 1.73 on average")
  expect tab.texts(css(".entry.studied .name")) == ["Ruby", "Ruby"]
}

test "the booster's two repeated cards each have one chance, and the titan's sources add too high" {
  tab = open_tab("/")
  for button in ["Examples", "Card booster", "Look at Sun titan"] { tab.click(button) }
  rows = tab.texts(css(".odds tbody tr"))
  expect rows.has("Fire bolt in 2 places 55.97% 0.678 4 –")
  expect rows.has("Sun titan in 2 places 3.61% 0.0363 82 –")
  expect tab.texts(css(".exact .hint")) == ["exactly 231/6400", "exactly 29/800"]
  expect tab.texts(css(".sources b")) == ["3.13%", "0.5%"]
  expect tab.has_text(css(".combined"), "Adding these gives 3.63%, which is too high")
}

test "places that exclude each other are said to add up" {
  tab = open_tab("/")
  choose(tab, "Oak shield")
  enter(tab, "Name", "dragon  EGG")
  expect tab.texts(css(".exact .hint")) == ["exactly 3/10", "exactly 3/10"]
  expect tab.has_text(css(".combined"), "simply add up")
}

test "the curve follows the chance, and keeps the earlier one" {
  tab = open_tab("/")
  choose(tab, "Health potion")

  // After one chest, 78.4% of the chart's 150 units are filled, and after two, 95.3%.
  expect curve(tab, "now").join(" ") == "40.0,160.0 117.5,42.4 195.0,17.0 272.5,11.5 350.0,10.3"
  expect tab.attribute(css(".marker"), "cx") == "195" and tab.texts(css("text.end")) == ["4 chests"]
  enter(tab, "Weight", "9")

  // The axis now ends at three chests, and the earlier curve has the heights that it had.
  expect curve(tab, "before").join(" ") == "40.0,160.0 143.3,42.4 246.7,17.0 350.0,11.5"
  expect tab.has_text(css("figcaption"), "Dashed: before.")

  // The new chance is 1 - (12/21)^3, and the shading goes under its curve.
  expect tab.attribute(css("polygon.area"), "points")
    == "40.0,160.0 143.3,38.0 246.7,15.2 350.0,11.0 350,160"
  enter(tab, "Weight", "0")
  expect tab.is_visible("Health potion never drops, because every way to it has a weight of 0.")
}

test "a long curve spans the wait of 99% of players, and marks the chosen luck's" {
  tab = open_tab("/")
  expect tab.texts(css("figcaption")) == ["95% of players have it within 149 chests."]
  expect tab.texts(css("figure text")) == ["0%", "50%", "100%", "149", "0", "228 chests"]
  for at, height in ["160", "85", "10"] {
    expect tab.attribute(css("line.grid:nth-of-type({at + 1})"), "y1") == height
  }

  expect tab.count(css("polyline.before")) == 0

  // Halfway along, 114 chests at 2% have served 90% of players.
  points = curve(tab, "now")
  expect points.size == 101 and points[50] == "195.0,25.0" and points[100] == "350.0,11.5"

  // 35 chests are 47.6 of the axis's 310 units, and serve 50.7% of players.
  tab.type("Wait for", "A typical player")
  expect tab.texts(css("figcaption")) == ["50% of players have it within 35 chests."]
  expect tab.attribute(css(".marker"), "cx") == "88" and tab.attribute(css(".marker"), "cy") == "84"
  for (end, place) in [("x1", "87.6"), ("y1", "84.0"), ("x2", "87.6"), ("y2", "160.0")] {
    expect tab.attribute(css("line.drop"), end)?.to_float()?.to_fixed(1) == place
  }
}

test "the first item to be looked at is the rarest, and not the one with the fewest copies" {
  tab = open_with(branch("Chest", 1, :pick_one, [
    item("Sword", weight: 9),
    item("Gold", copies: 500),
  ]))
  expect tab.texts(css(".tile .value")) == ["10%", "50"]
  expect tab.texts(css(".route")) == ["Gold (1/10)"] and tab.count(css(".combined")) == 0
}

test "a route shows an only child's draws, and no share where every weight is 0" {
  pouch = branch("Pouch", 1, :draw(2), [item("Ruby")])
  tab = open_with(branch("Chest", 1, :give_all, [
    pouch,
    branch("Dud", 1, :pick_one, [item("Ruby", weight: 0)]),
  ]))
  expect tab.texts(css(".route")) == ["Pouch › Ruby (1 in each of 2 draws)", "Dud › Ruby (0)"]
  expect tab.texts(css(".sources b")) == ["100%", "0%"]
}

test "a guaranteed item has its rolled figures, and then its long-run ones" {
  tab = open_tab("/")
  set_guarantee(tab, "Dragon egg", "60")
  expect tab.texts(css("dt")) == [
    "Rolled chance",
    "Rolled average",
    "Long-run chance",
    "Long-run average",
    "Players whose first copy comes from the guarantee",
  ]
  expect tab.texts(css(".tile .value")) == ["2%", "0.02", "2.85%", "0.0285", "29.76%"]
  set_guarantee(tab, "Ruby", "4")
  expect tab.texts(css(".tile .value")) == ["30.34%", "0.525", "39.68%", "0.618", "23.55%"]
  expect tab.texts(css(".when-found")) == ["A chest that rolls any holds 1.73 on average."]
}

test "a guarantee in a chest of ten draws counts chests, and leaves the rolled figures" {
  tab = open_tab("/")
  for button in ["Examples", "Ten-pull banner"] { tab.click(button) }
  expect figures_of(tab, "Star captain") == "2.96% 0.03 100"
  set_guarantee(tab, "Star captain", "9")
  expect figures_of(tab, "Star captain") == "2.96% 0.03 9"
  expect tab.texts(css(".tile .value")) == ["2.96%", "0.03", "12.49%", "0.125", "76.31%"]
}

test "a guarantee adds one copy, however many a roll gives" {
  tab = open_with(branch("Chest", 1, :pick_one, [item("Gem", up_to: 3), nothing()]))
  set_guarantee(tab, "Gem", "3")
  expect tab.texts(css(".tile .value")) == ["50%", "1", "57.14%", "1.07", "12.5%"]
  expect tab.texts(css(".old-wait, .wait")) == ["5", "3"]
  set_guarantee(tab, "Gem", "1")
  expect tab.texts(css(".tile .value")) == ["50%", "1", "100%", "1.5", "50%"]
  expect figures_of(tab, "Gem") == "50% 1 1"
}

test "the wait is set beside the one that there would be with no guarantee" {
  tab = open_tab("/")
  set_guarantee(tab, "Dragon egg", "200")
  expect tab.texts(css(".saving")) == ["The guarantee by chest 200 doesn't shorten this wait."]
  tab.type("Wait for", "An unlucky player, 1 in 100")
  expect tab.texts(css("figcaption b")) == ["200 chests"]
  expect tab.texts(css(".saving"))
    == ["Without the guarantee by chest 200, this wait would be 228 chests."]
}

test "the curve jumps to 100% at a guarantee, and so does the earlier one" {
  tab = open_tab("/")
  set_guarantee(tab, "Dragon egg", "60")

  // 59 chests at 2% serve 69.6% of players, and 60 would serve 70.2%.
  expect curve(tab, "now")[59..] == ["344.8,55.5", "350.0,10.0"]
  expect curve(tab, "before")[59..] == ["344.8,55.5", "350.0,54.6"]
  expect tab.texts(css("figure text")) == ["0%", "50%", "100%", "60", "0", "60 chests"]
  expect tab.attribute(css(".marker"), "cx") == "350"
    and tab.attribute(css(".marker"), "cy") == "10"

  // The axis now has 228 chests, and its points would miss the 60th.
  tab.click("Remove the guarantee")
  expect curve(tab, "before")[26..29] == ["120.2,55.5", "121.6,10.0", "124.3,10.0"]
  expect curve(tab, "now").size == 101
}

test "an item that's never rolled waits for its guarantee, and isn't said never to drop" {
  tab = open_with(branch("Chest", 1, :pick_one, [item("Rock"), item("Gem", weight: 0)]))
  expect tab.has_text(css("body"), "never drops")
  set_guarantee(tab, "Gem", "10")
  expect figures_of(tab, "Gem") == "0% 0 10" and not tab.has_text(css("body"), "never drops")
  expect tab.texts(css(".tile .value")) == ["0%", "0", "10%", "0.1", "100%"]
  expect tab.has_text(css(".saving"), "Gem is never rolled")
  expect curve(tab, "now")[9..] == ["319.0,160.0", "350.0,10.0"]
}
