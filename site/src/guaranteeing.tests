import test_tabs { css, open_tab }
import ./steps { caption, choose, enter, figures_of, guarantees, set_guarantee }

with test_tabs

const field = "Guarantee by chest"

test "a guarantee shortens its own item's wait, and leaves every other figure" {
  tab = open_tab("/")
  (chances, averages) = (tab.texts(css(".odds .chance")), tab.texts(css(".odds .average")))
  set_guarantee(tab, "Dragon egg", "60")
  expect tab.texts(css(".change-note p"))
    == ["Guaranteed Dragon egg by chest 60. 1 wait got shorter."]
  expect tab.texts(css(".odds tbody tr")).last()
    == "Dragon egg guaranteed by chest 60 rolled 2% long run 2% → 2.85% 0.02 149 → 60 89 fewer"
  expect tab.texts(css(".odds .chance")) == chances and tab.texts(css(".odds .average")) == averages
  expect tab.texts(css(".odds .wait")) == ["1", "2", "9", "6", "10", "47", "99", "60"]
}

test "the table says when a guarantee doesn't shorten the wait at the chosen luck" {
  tab = open_tab("/")
  set_guarantee(tab, "Dragon egg", "60")
  expect tab.count(css(".odds .unhelped")) == 0
  tab.type("Wait for", "A typical player")
  expect figures_of(tab, "Dragon egg") == "2% 0.02 35" and tab.count(css(".odds .unhelped")) == 1
  tab.type("Wait for", "An unlucky player, 1 in 20")
  enter(tab, field, "200")
  expect tab.texts(css(".odds tbody tr")).last()
    == "Dragon egg guaranteed by chest 60 → 200 "
      + "rolled 2% long run 2.85% → 2.04% 0.02 60 → 149 guarantee doesn't shorten it 89 more"
  tab.type("Wait for", "An unlucky player, 1 in 100")
  expect figures_of(tab, "Dragon egg") == "2% 0.02 200" and tab.count(css(".odds .unhelped")) == 0
}

test "a deadline that's out of range is refused with the range, and the guarantee stays" {
  tab = open_tab("/")
  set_guarantee(tab, "Dragon egg", "200")
  enter(tab, field, each("0", "1,001", "2.5"))
  expect tab.is_visible("A guarantee needs a whole number of chests, from 1 to 1,000.")
  expect tab.value(field) == "200" and caption(tab) == "Guaranteed Dragon egg by chest 200."
}

test "a guarantee is removed by its button or by emptying its field, and Undo brings it back" {
  tab = open_tab("/")
  set_guarantee(tab, "Dragon egg", "1,000")
  if each(true, false) { tab.click("Remove the guarantee") } else { enter(tab, field, "") }
  expect caption(tab) == "Removed the guarantee on Dragon egg." and tab.value(field) == ""
  expect guarantees(tab) == ["was guaranteed by chest 1,000"] and tab.count(css(".loss")) == 0
  tab.click("Undo")
  expect tab.value(field) == "1,000"
  tab.click("Undo")
  expect tab.value(field) == "" and tab.is_disabled("Undo")
}

test "only an item has a field for a guarantee" {
  tab = open_tab("/")
  for name in ["Dragon's hoard", "Legendary", "Nothing", "Gold"] {
    choose(tab, name)
    expect tab.is_visible(field) == (name == "Gold")
  }
}

test "an item in two places has one guarantee, which stays with it if one is renamed" {
  tab = open_tab("/")
  set_guarantee(tab, "Ruby", "4")
  expect figures_of(tab, "Ruby") == "30.34% 0.525 4" and tab.texts(css(".old-wait")) == ["9"]
  expect guarantees(tab) == ["guaranteed by chest 4", "long run 30.34% → 39.68%"]
  tab.click(css("[aria-level='4'] .entry .name", text: "Ruby"))
  expect tab.value(field) == "4"
  enter(tab, "Name", "Opal")
  expect tab.value(field) == "" and figures_of(tab, "Opal") == "18.75% 0.375 15"
  expect figures_of(tab, "Ruby") == "14.26% 0.15 4" and tab.count(css(".loss")) == 0
  expect guarantees(tab) == ["guaranteed by chest 4", "long run 39.68% → 31.03%"]
}

test "a duplicate shares its item's guarantee, which stays when the duplicate is deleted" {
  tab = open_tab("/")
  set_guarantee(tab, "Dragon egg", "60")
  tab.click("Duplicate")
  expect tab.texts(css(".odds tbody td:first-child")).last()
    == "Dragon egg in 2 places guaranteed by chest 60"
  expect tab.value(field) == "60" and figures_of(tab, "Dragon egg") == "2.86% 0.0286 60"
  expect guarantees(tab) == ["guaranteed by chest 60", "long run 2.85% → 3.47%"]
  tab.click("Delete")
  expect figures_of(tab, "Dragon egg") == "2% 0.02 60" and tab.count(css(".loss")) == 0
  expect guarantees(tab) == ["guaranteed by chest 60", "long run 3.47% → 2.85%"]
}

test "a guarantee follows its item through a move and a rename, until the item goes" {
  tab = open_tab("/")
  gone: List<Text> = ["The guarantee on Wyrm egg has gone with its last listing."]
  set_guarantee(tab, "Dragon egg", "60")
  tab.type("Inside", "Main prize › Rare finds")
  expect figures_of(tab, "Dragon egg") == "8.33% 0.0833 35"
  expect tab.texts(css(".old-wait")).last() == "60"
  expect guarantees(tab) == ["guaranteed by chest 60", "long run 2.85% → 8.38%"]
  enter(tab, "Name", "Wyrm egg")
  expect tab.value(field) == "60" and tab.count(css(".loss")) == 0
  enter(tab, "Name", "Ruby")
  expect tab.value(field) == "" and tab.texts(css(".loss")) == gone
  tab.click("Undo")
  expect tab.value("Name") == "Wyrm egg"
    and tab.value(field) == "60"
    and tab.count(css(".loss")) == 0
  tab.click("Delete")
  expect tab.texts(css(".loss")) == gone
  tab.click("Add item")
  enter(tab, "Name", "Wyrm egg")
  expect tab.value(field) == "" and guarantees(tab).is_empty()
}

test "the page names each guarantee that goes with a table, even while it's pinned" {
  tab = open_tab("/")
  for name in ["Ruby", "Phoenix feather", "Dragon egg"] { set_guarantee(tab, name, "5") }
  tab.click("Pin “before”")
  choose(tab, "Main prize")
  tab.click("Delete")
  expect tab.texts(css(".loss"))
    == ["The guarantees on Phoenix feather, Dragon egg have gone with their last listings."]
}

test "a guarantee is lost, and said to be, if its item joins one that has its own" {
  tab = open_tab("/")
  set_guarantee(tab, "Ruby", "4")
  set_guarantee(tab, "Dragon egg", "60")
  enter(tab, "Name", "ruby")
  expect tab.value(field) == "4" and tab.has_text(css(".loss"), "The guarantee on Dragon egg")
}

test "one example has a guarantee that helps, beside an item without one and one that's late" {
  tab = open_tab("/")
  for button in ["Examples", "What a pity timer costs"] { tab.click(button) }
  expect figures_of(tab, "Sky crown") == "1% 0.01 90"
    and figures_of(tab, "Star blade") == "1% 0.01 299"
  expect figures_of(tab, "Silver bow") == "9% 0.09 32" and tab.count(css(".odds .unhelped")) == 1

  // These are 1% / (1 - 0.99^90) and 9% / (1 - 0.91^40).
  expect guarantees(tab)
    == ["guaranteed by chest 90", "long run 1.68%", "guaranteed by chest 40", "long run 9.21%"]
  expect tab.value("Item to look at") == "sky crown"
}
