import test_tabs { css, open_tab }
import ./rules/build { branch, item, nothing }
import ./steps { figures_of, guarantees, open_with, set_guarantee }

with test_tabs

test "a target shows the weight that each entry would need, and one can be used" {
  tab = open_tab("/")
  tab.click("Set a target")
  expect tab.texts(css(".lever")) == ["Dragon egg", "Legendary"]
  expect tab.texts(css(".answer"))
    == ["Weight 2 → 12 gives exactly 4%.", "Weight 5 → 10.56 gives just over 4%."]
  expect tab.has_text(css(".aim"), "is at 2% now. At 4%, the wait would be 74 chests.")
  tab.click("Use 12 for Dragon egg")
  expect figures_of(tab, "Dragon egg") == "4% 0.04 74" and tab.is_visible("In use")
  expect tab.texts(css(".odds .longer")) == ["200 more"]
}

test "a target that one weight can't reach says how far it can go" {
  tab = open_tab("/")
  tab.click("Set a target")
  tab.type("Target chance", "20 %")
  expect tab.texts(css(".answer")) == [
    "Out of reach: this weight alone stops at just under 5%.",
    "Weight 5 → 95 gives exactly 20%.",
  ]
  tab.type("Item to look at", "Ruby")
  tab.type("Target chance", ".5")
  expect tab.texts(css(".answer")) == ["Out of reach: this weight alone stops at exactly 18.75%."]
  tab.type("Listing to change", "Main prize › Rare finds › Ruby")
  expect tab.texts(css(".lever")) == ["Ruby", "Rare finds"]
  tab.type("Item to look at", "Gold")
  expect tab.has_text(css(".tool"), "No weight affects this entry.")
}

test "a target that isn't a chance gets no answer" {
  tab = open_tab("/")
  tab.click("Set a target")
  for typed in ["", "0", "-3", "100.01", "often"] {
    tab.type("Target chance", typed)
    expect tab.count(css(".answer")) == 0 and tab.has_text(css(".aim"), "Type a percentage")
  }
}

test "a table's weight can be used, and the wait at the target follows the chosen luck" {
  tab = open_tab("/")
  tab.click("Set a target")
  tab.type("Target chance", "20")
  expect tab.texts("Use 95 for Legendary") == ["Use 95"]
  tab.click("Use 95 for Legendary")
  expect figures_of(tab, "Dragon egg") == "20% 0.2 14"
  tab.click("Undo")
  tab.type("Wait for", "A typical player")
  tab.type("Item to look at", "Ruby")
  expect tab.texts(css(".aim")) == ["Ruby is at 30.34% now. At 20%, the wait would be 4 chests."]
}

test "certainty can be asked for, and an only child's weight is changed only if that helps" {
  tab = open_tab("/")
  tab.click("Move Dragon egg into Rare finds")
  tab.click("Look at Phoenix feather")
  tab.click("Set a target")
  tab.type("Target chance", "100")
  expect tab.texts(css(".answer")) == [
    "Out of reach: this weight alone stops at exactly 5%.",
    "Out of reach: this weight alone stops at just under 99.91%.",
  ]
  tab.type("Target chance", "4")
  expect tab.texts(css(".answer"))[0] == "Weight 3 already comes closest, with exactly 5%."
  expect tab.is_visible("In use") and tab.count(css(".tool li button")) == 1
}

test "an only child whose weight is 0 is offered a weight that reaches the target" {
  bag = branch("Bag", 1, :pick_one, [item("Ruby", weight: 0)])
  tab = open_with(branch("Chest", 1, :pick_one, [bag, nothing()]))
  tab.click("Set a target")
  tab.type("Target chance", "50")
  expect tab.texts(css(".answer"))
    == ["Weight 0 → 0.01 gives exactly 50%.", "Every weight gives the same chance."]
  tab.click("Use 0.01 for Ruby")
  expect figures_of(tab, "Ruby") == "50% 0.5 5"
}

test "an offered weight shows the wait that it gives, and not the target's" {
  tab = open_with(branch("Chest", 1, :pick_one, [item("Gem"), item("Rock")]))
  tab.click("Set a target")
  tab.type("Target chance", "0.1")
  expect tab.texts(css(".answer")) == ["Weight 1 → 0.01 gives just over 0.99%."]
  expect tab.texts(css(".real-wait")) == ["Wait at that weight: 302 chests"]
  expect not tab.is_visible("Long-run chance")
  tab.type("Wait for", "A typical player")
  expect tab.texts(css(".real-wait")) == ["Wait at that weight: 70 chests"]
}

test "a guaranteed item's target can be its long-run chance" {
  tab = open_tab("/")
  set_guarantee(tab, "Dragon egg", "60")
  for button in ["Set a target", "Long-run chance"] { tab.click(button) }
  tab.type("Target chance", "1")
  expect tab.texts(css(".aim"))
    == ["Dragon egg is at 2.85% in the long run now. The guarantee alone gives just under 1.67%."]
  expect tab.texts(css(".answer"))
    == List.filled(2, "Out of reach: this weight alone stops at just under 1.67% in the long run.")
  tab.type("Target chance", "2")
  expect tab.texts(css(".answer")) == [
    "Weight 2 → 0.44 gives just over 2% in the long run.",
    "Weight 5 → 1.54 gives just over 2% in the long run.",
  ]
  expect tab.texts(css(".real-wait")) == List.filled(2, "Wait at that weight: 60 chests")
  tab.click("Use 0.44 for Dragon egg")
  expect guarantees(tab)[1] == "long run 2.85% → 2%" and tab.is_visible("In use")

  // The choice means nothing to an item with no guarantee.
  tab.type("Item to look at", "Spell scroll")
  expect tab.has_text(css(".aim"), "is at 6.25% now.")
    and not tab.has_text(css(".tool"), "long run")
}

test "a guaranteed item's target can be its rolled chance, whose waits allow for the guarantee" {
  tab = open_tab("/")
  set_guarantee(tab, "Dragon egg", "60")
  for button in ["Set a target", "Long-run chance", "Rolled chance"] { tab.click(button) }
  tab.type("Target chance", "2")
  expect tab.count(css(".badge", text: "In use")) == 2
  expect tab.has_text(css(".aim"), "At 2%, the wait would be 60 chests.")
  expect tab.texts(css(".real-wait")) == List.filled(2, "Wait at that weight: 60 chests")
  tab.type("Target chance", "20")
  expect tab.texts(css(".real-wait")) == ["Wait at that weight: 14 chests"]
}
