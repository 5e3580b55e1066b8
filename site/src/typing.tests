// What becomes of text that's typed in the fields that edit the outline.
import test_tabs { open_tab }
import ./steps { choose, enter, figures_of, guarantees }

with test_tabs

test "Ctrl+Z straight after Enter undoes a weight, and leaving the field changes nothing" {
  tab = open_tab("/")
  choose(tab, "Dragon egg")
  enter(tab, "Weight", "7")
  expect figures_of(tab, "Dragon egg") == "3.5% 0.035 85"
  tab.press("ctrl+z")
  expect tab.value("Weight") == "2.00" and figures_of(tab, "Dragon egg") == "2% 0.02 149"
  choose(tab, "Gold")
  expect figures_of(tab, "Dragon egg") == "2% 0.02 149" and tab.is_disabled("Undo")
  tab.click("Redo")
  choose(tab, "Dragon egg")
  expect tab.value("Weight") == "7.00" and figures_of(tab, "Dragon egg") == "3.5% 0.035 85"
}

test "Ctrl+Z straight after Enter undoes a whole name, or a guarantee" {
  tab = open_tab("/")
  choose(tab, "Dragon egg")
  enter(tab, "Name", "Wyrm")
  tab.press("ctrl+z")
  choose(tab, "Gold")
  expect figures_of(tab, "Dragon egg") == "2% 0.02 149"
  choose(tab, "Dragon egg")
  enter(tab, "Guarantee by chest", "50")
  expect figures_of(tab, "Dragon egg") == "2% 0.02 50"
  tab.press("ctrl+z")
  expect tab.value("Guarantee by chest") == "" and guarantees(tab) == ["was guaranteed by chest 50"]
  expect figures_of(tab, "Dragon egg") == "2% 0.02 149"
}

test "Ctrl+Z takes back a weight that hasn't been entered, and leaves the one that has" {
  tab = open_tab("/")
  choose(tab, "Dragon egg")
  enter(tab, "Weight", "7")
  tab.type("Weight", "9")
  tab.press("ctrl+z")
  choose(tab, "Gold")
  expect figures_of(tab, "Dragon egg") == "3.5% 0.035 85"
}
