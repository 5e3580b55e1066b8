import test_tabs { css, open_tab }
import ./steps { caption, choose, enter, figures_of }

with test_tabs

test "a new weight changes the entry and its siblings, and can be undone and redone" {
  tab = open_tab("/")
  choose(tab, "Dragon egg")
  enter(tab, "Weight", "0.75")
  expect figures_of(tab, "Dragon egg") == "1% 0.01 299"
  expect figures_of(tab, "Phoenix feather") == "4% 0.04 74"
  tab.click("Undo")
  expect figures_of(tab, "Dragon egg") == "2% 0.02 149" and tab.is_disabled("Undo")
  expect tab.is_enabled("Redo")
  tab.press("ctrl+shift+z")
  expect figures_of(tab, "Dragon egg") == "1% 0.01 299"
}

test "a value that makes no sense changes nothing" {
  tab = open_tab("/")
  for (field, typed) in [
    ("Weight", "-1"), ("Weight", "lots"), ("Weight", "100001"), ("Most copies", "0"), ("Name", " "),
  ] {
    choose(tab, "Dragon egg")
    tab.type(field, typed)
    choose(tab, "Gold")
    expect tab.is_disabled("Undo")
  }

  expect tab.is_visible("A name needs 1 to 40 characters.")
}

test "more copies change the average and not the chance" {
  tab = open_tab("/")
  choose(tab, "Dragon egg")
  enter(tab, "Fewest copies", "100")
  expect tab.value("Most copies") == "100" and figures_of(tab, "Dragon egg") == "2% 2 149"
}

test "a table can give everything or draw several times" {
  tab = open_tab("/")
  choose(tab, "Legendary")
  tab.click("Give all")
  expect figures_of(tab, "Dragon egg") == "5% 0.05 59"
  tab.click("Draw")
  enter(tab, "Draws", "2")
  expect figures_of(tab, "Dragon egg") == "3.2% 0.04 93"
}

test "a table is duplicated and deleted with all that it holds" {
  tab = open_tab("/")
  choose(tab, "Main prize")
  tab.click("Duplicate")
  expect figures_of(tab, "Dragon egg") == "3.96% 0.04 75"
  tab.click("Delete")
  expect figures_of(tab, "Dragon egg") == "2% 0.02 149"
}

test "one drag of the slider is one step" {
  tab = open_tab("/")
  tab.resize(1440, 900)
  choose(tab, "Dragon egg")
  tab.point_at("Slide the weight", 150, 8)
  tab.pointer_down()
  for x in [100.0, 50.0, 1.0] { tab.point_at("Slide the weight", x, 8) }
  tab.pointer_up()
  expect caption(tab) == "Set the weight of Dragon egg to 0."
  expect figures_of(open_tab("/"), "Dragon egg") == "0% 0 never"
  expect figures_of(tab, "Dragon egg") == "0% 0 never"
  tab.click("Undo")
  expect figures_of(tab, "Dragon egg") == "2% 0.02 149" and tab.is_disabled("Undo")
}

test "each arrow key on the slider is a step of its own" {
  tab = open_tab("/")
  choose(tab, "Dragon egg")
  tab.focus("Slide the weight")
  for (weight, figures) in [("3.00", "2.5% 0.025 119"), ("4.00", "2.86% 0.0286 104")] {
    tab.press("right")
    expect tab.value("Weight") == weight and figures_of(tab, "Dragon egg") == figures
  }

  for weight in ["3.00", "2.00"] {
    tab.click("Undo")
    expect tab.value("Weight") == weight
  }

  expect tab.is_disabled("Undo")
}

test "Undo goes back through the last 200 changes, and no further" {
  set_time_limit(480s)
  tab = open_tab("/")
  choose(tab, "Dragon egg")
  for weight in 3..=203 { enter(tab, "Weight", "{weight}") }
  for _ in 0..200 {
    expect tab.is_enabled("Undo")
    tab.click("Undo")
  }

  expect tab.is_disabled("Undo") and tab.value("Weight") == "3.00"
  expect figures_of(tab, "Dragon egg") == "2.5% 0.025 119"
}

test "the fields show the selected entry's own values" {
  tab = open_tab("/")
  choose(tab, "Gold")
  expect tab.value("Fewest copies") == "20" and tab.value("Most copies") == "50"
  expect tab.is_visible("Dragon's hoard gives everything, so this needs no weight.")
  enter(tab, "Most copies", "30")
  expect figures_of(tab, "Gold") == "100% 25 1"
  choose(tab, "Legendary")
  expect tab.value("Weight") == "5.00" and tab.value("Slide the weight") == "14"
  expect tab.texts(css(".segmented [aria-pressed=true]")) == ["Pick one"]
  choose(tab, "Supplies")
  enter(tab, "Draws", "7")
  choose(tab, "Gold")
  choose(tab, "Supplies")
  expect tab.texts(css(".segmented [aria-pressed=true]")) == ["Draw"] and tab.value("Draws") == "7"
}

test "each step is described, and the next edit after a duplicate is to the copy" {
  tab = open_tab("/")
  choose(tab, "Dragon egg")
  tab.click("Duplicate")
  expect caption(tab) == "Duplicated Dragon egg."
  enter(tab, "Most copies", "4")
  expect caption(tab) == "Set Dragon egg to ×1–4."
  expect tab.attribute("Add table", "data-tip") == "Add to Legendary"
  tab.click("Add table")
  expect caption(tab) == "Added New table to Legendary."
  expect tab.texts(css(".entry"))[15..]
    == ["Dragon egg 2 25%", "Dragon egg ×1–4 2 25%", "New table pick one empty 1 12.5%"]
  for (button, said) in [
    ("Give all", "Set New table to give all."),
    ("Delete", "Deleted New table."),
    ("Undo", "Undid a change."),
    ("Redo", "Redid a change."),
  ] {
    tab.click(button)
    expect caption(tab) == said
  }
}

test "a chest is built from nothing" {
  tab = open_tab("/")
  tab.click("Examples")
  tab.click("An empty chest")
  expect tab.has_text(css(".odds"), "There are no items yet.")
  for button in ["Add empty slot", "Add table", "Add empty slot", "Add item"] { tab.click(button) }
  expect figures_of(tab, "New item") == "25% 0.25 11"
}
