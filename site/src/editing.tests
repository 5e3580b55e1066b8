import test_tabs { css, open_tab }
import ./rules/build { branch, item, nothing }
import ./steps { caption, choose, enter, figures_of, open_with }

with test_tabs

test "a new weight changes the entry and its siblings, and can be undone and redone" {
  tab = open_tab("/")
  choose(tab, "Dragon egg")
  enter(tab, "Weight", "0.75")
  expect figures_of(tab, "Dragon egg") == "1% 0.01 299"
  expect figures_of(tab, "Phoenix feather") == "4% 0.04 74"
  tab.click("Undo")
  expect figures_of(tab, "Dragon egg") == "2% 0.02 149" and tab.is_disabled("Undo")
  expect tab.is_enabled("Redo")
  tab.press("ctrl+shift+z")
  expect figures_of(tab, "Dragon egg") == "1% 0.01 299"
}

test "a field that's left for another entry is saved to the entry that it was typed for" {
  tab = open_tab("/")
  choose(tab, "Dragon egg")
  tab.type("Weight", "0")
  choose(tab, "Iron sword")
  tab.type("Name", "Steel sword")
  choose(tab, "Gold")
  expect figures_of(tab, "Dragon egg") == "0% 0 never"
  expect figures_of(tab, "Steel sword") == "42% 0.42 6" and tab.value("Name") == "Gold"
  expect caption(tab) == "Renamed Iron sword to Steel sword."
}

test "a value that makes no sense changes nothing" {
  tab = open_tab("/")
  for (field, typed) in [
    ("Weight", "-1"), ("Weight", "lots"), ("Weight", "100001"), ("Most copies", "0"), ("Name", " "),
  ] {
    choose(tab, "Dragon egg")
    tab.type(field, typed)
    choose(tab, "Gold")
    expect tab.is_disabled("Undo")
  }

  expect tab.is_visible("A name needs 1 to 40 characters.")
}

test "an item that's added under a name already in use joins that item" {
  tab = open_tab("/")
  choose(tab, "Iron sword")
  tab.click("Add item")
  expect tab.is_focused("Name") and figures_of(tab, "New item") == "11.67% 0.117 25"
  tab.type("Name", "EGG")
  expect tab.texts(css("[role=option]")) == ["Dragon egg"]
  tab.click(css("[role=option]", text: "Dragon egg"))
  expect figures_of(tab, "Dragon egg") == "13.67% 0.137 21"
}

test "two new items aren't mistaken for one" {
  tab = open_tab("/")
  tab.click("Add item")
  tab.click("Add item")
  expect figures_of(tab, "New item") == "100% 1 1" and figures_of(tab, "New item 2") == "100% 1 1"
}

test "more copies change the average and not the chance" {
  tab = open_tab("/")
  choose(tab, "Dragon egg")
  enter(tab, "Fewest copies", "100")
  expect tab.value("Most copies") == "100" and figures_of(tab, "Dragon egg") == "2% 2 149"
}

test "a table can give everything or draw several times" {
  tab = open_tab("/")
  choose(tab, "Legendary")
  tab.click("Give all")
  expect figures_of(tab, "Dragon egg") == "5% 0.05 59"
  tab.click("Draw")
  enter(tab, "Draws", "2")
  expect figures_of(tab, "Dragon egg") == "3.2% 0.04 93"
}

test "a table is duplicated and deleted with all that it holds" {
  tab = open_tab("/")
  choose(tab, "Main prize")
  tab.click("Duplicate")
  expect figures_of(tab, "Dragon egg") == "3.96% 0.04 75"
  tab.click("Delete")
  expect figures_of(tab, "Dragon egg") == "2% 0.02 149"
}

test "one drag of the slider is one step" {
  tab = open_tab("/")
  tab.resize(1440, 900)
  choose(tab, "Dragon egg")
  tab.point_at("Slide the weight", 150, 8)
  tab.pointer_down()
  for x in [100.0, 50.0, 1.0] { tab.point_at("Slide the weight", x, 8) }
  tab.pointer_up()
  expect caption(tab) == "Set the weight of Dragon egg to 0."
  expect figures_of(open_tab("/"), "Dragon egg") == "0% 0 never"
  expect figures_of(tab, "Dragon egg") == "0% 0 never"
  tab.click("Undo")
  expect figures_of(tab, "Dragon egg") == "2% 0.02 149" and tab.is_disabled("Undo")
}

test "each arrow key on the slider is a step of its own" {
  tab = open_tab("/")
  choose(tab, "Dragon egg")
  tab.focus("Slide the weight")
  for (weight, figures) in [("3.00", "2.5% 0.025 119"), ("4.00", "2.86% 0.0286 104")] {
    tab.press("right")
    expect tab.value("Weight") == weight and figures_of(tab, "Dragon egg") == figures
  }

  for weight in ["3.00", "2.00"] {
    tab.click("Undo")
    expect tab.value("Weight") == weight
  }

  expect tab.is_disabled("Undo")
}

test "Undo goes back through the last 200 changes, and no further" {
  set_time_limit(480s)
  tab = open_tab("/")
  choose(tab, "Dragon egg")
  for weight in 3..=203 { enter(tab, "Weight", "{weight}") }
  for _ in 0..200 {
    expect tab.is_enabled("Undo")
    tab.click("Undo")
  }

  expect tab.is_disabled("Undo") and tab.value("Weight") == "3.00"
  expect figures_of(tab, "Dragon egg") == "2.5% 0.025 119"
}

test "the fields show the selected entry's own values" {
  tab = open_tab("/")
  choose(tab, "Gold")
  expect tab.value("Fewest copies") == "20" and tab.value("Most copies") == "50"
  expect tab.is_visible("Dragon's hoard gives everything, so this needs no weight.")
  enter(tab, "Most copies", "30")
  expect figures_of(tab, "Gold") == "100% 25 1"
  choose(tab, "Legendary")
  expect tab.value("Weight") == "5.00" and tab.value("Slide the weight") == "14"
  expect tab.texts(css(".segmented [aria-pressed=true]")) == ["Pick one"]
  choose(tab, "Supplies")
  enter(tab, "Draws", "7")
  choose(tab, "Gold")
  choose(tab, "Supplies")
  expect tab.texts(css(".segmented [aria-pressed=true]")) == ["Draw"] and tab.value("Draws") == "7"
}

test "each step is described, and the next edit after a duplicate is to the copy" {
  tab = open_tab("/")
  choose(tab, "Dragon egg")
  tab.click("Duplicate")
  expect caption(tab) == "Duplicated Dragon egg."
  enter(tab, "Most copies", "4")
  expect caption(tab) == "Set Dragon egg to ×1–4."
  expect tab.attribute("Add table", "data-tip") == "Add to Legendary"
  tab.click("Add table")
  expect caption(tab) == "Added New table to Legendary."
  expect tab.texts(css(".entry"))[15..]
    == ["Dragon egg 2 25%", "Dragon egg ×1–4 2 25%", "New table pick one empty 1 12.5%"]
  for (button, said) in [
    ("Give all", "Set New table to give all."),
    ("Delete", "Deleted New table."),
    ("Undo", "Undid a change."),
    ("Redo", "Redid a change."),
  ] {
    tab.click(button)
    expect caption(tab) == said
  }
}

test "a pasted name that looks like an item's joins that item, and an invisible one is refused" {
  tab = open_tab("/")
  choose(tab, "Oak shield")
  enter(tab, "Name", "\u{200b}")
  expect tab.is_visible("A name needs 1 to 40 characters.") and tab.is_disabled("Undo")
  for pasted in ["Dragon\u{a0}egg", "Dragon egg\u{200b}"] {
    enter(tab, "Name", pasted)
    expect tab.texts(css(".odds .chance")).last() == "30%" and tab.count(css(".entry.studied")) == 2
    tab.click("Undo")
  }
}

fn rows_for(left: Str, right: Str) -> List<Text> {
  pouches = [left, right].map(name => branch("Pouch", 1, :pick_one, [item(name), nothing()]))
  tab = open_with(branch("Chest", 1, :give_all, pouches))
  expect tab.texts(css("[aria-level='3'] .entry .name")) == [left, "Nothing", right, "Nothing"]
  tab.texts(css(".odds tbody tr"))
}

test "names that differ in Turkish case or in their apostrophe are one item, shown as typed" {
  (left, right) =
    each(("İksir", "iksir"), ("Kılıç", "KILIÇ"), ("Iron", "iron"), ("Dragon's egg", "Dragon’s egg"))
  expect rows_for(left, right) == ["{left} in 2 places 75% 1 3 –"]
}

test "names that differ in an accent are two items" {
  expect rows_for("Rose", "Rosé") == ["Rose 50% 0.5 5 –", "Rosé 50% 0.5 5 –"]
}
