// Which names the page takes to be the same item.
import test_tabs { css, open_tab }
import ./rules/build { branch, item, nothing }
import ./steps { choose, enter, figures_of, open_with }

with test_tabs

test "an item that's added under a name already in use joins that item" {
  tab = open_tab("/")
  choose(tab, "Iron sword")
  tab.click("Add item")
  expect tab.is_focused("Name") and figures_of(tab, "New item") == "11.67% 0.117 25"
  tab.type("Name", "EGG")
  expect tab.texts(css("[role=option]")) == ["Dragon egg"]
  tab.click(css("[role=option]", text: "Dragon egg"))
  expect figures_of(tab, "Dragon egg") == "13.67% 0.137 21"
}

test "two new items aren't mistaken for one" {
  tab = open_tab("/")
  tab.click("Add item")
  tab.click("Add item")
  expect figures_of(tab, "New item") == "100% 1 1" and figures_of(tab, "New item 2") == "100% 1 1"
}

test "a pasted name that looks like an item's joins that item, and an invisible one is refused" {
  tab = open_tab("/")
  choose(tab, "Oak shield")
  enter(tab, "Name", "\u{200b}")
  expect tab.is_visible("A name needs 1 to 40 characters.") and tab.is_disabled("Undo")
  for pasted in ["Dragon\u{a0}egg", "Dragon egg\u{200b}"] {
    enter(tab, "Name", pasted)
    expect tab.texts(css(".odds .chance")).last() == "30%" and tab.count(css(".entry.studied")) == 2
    tab.click("Undo")
  }
}

fn rows_for(left: Str, right: Str) -> List<Text> {
  pouches = [left, right].map(name => branch("Pouch", 1, :pick_one, [item(name), nothing()]))
  tab = open_with(branch("Chest", 1, :give_all, pouches))
  expect tab.texts(css("[aria-level='3'] .entry .name")) == [left, "Nothing", right, "Nothing"]
  tab.texts(css(".odds tbody tr"))
}

test "names that differ in Turkish case or in their apostrophe are one item, shown as typed" {
  (left, right) =
    each(("İksir", "iksir"), ("Kılıç", "KILIÇ"), ("Iron", "iron"), ("Dragon's egg", "Dragon’s egg"))
  expect rows_for(left, right) == ["{left} in 2 places 75% 1 3 –"]
}

test "names that differ in an accent are two items" {
  expect rows_for("Rose", "Rosé") == ["Rose 50% 0.5 5 –", "Rosé 50% 0.5 5 –"]
}
