// What's on the screen after a choice, in windows that are too small for the whole page.
import test_tabs { BrowserTab, css, wait }
import ./steps { figures_of, open_phone }

with test_tabs

// Whether all of it is in a window of that height, once any scrolling is over.
fn is_on_screen(tab: BrowserTab, target: Str, height: Int) -> Bool {
  wait(300ms)
  box = tab.bounding_box(target)
  box.y > -1.0 and box.y + box.height < F64(height + 1)
}

test "on a phone, an item that's chosen above the dry run shows its figures there" {
  tab = open_phone(390, 844)
  for button in ["Open chests", "Open a chest"] { tab.tap(button) }
  tab.scroll_by("Item to look at", 0, tab.bounding_box("Item to look at").y - 100.0)
  tab.type("Item to look at", "Ruby")
  expect is_on_screen(tab, "Item to look at", 844)
  expect is_on_screen(tab, css(".dry-run .value", text: "30.34%"), 844)
}

test "on a phone, an item that's tapped in the table of odds stays on the screen" {
  tab = open_phone(390, 844)
  tab.scroll_by(css(".odds h2"), 0, tab.bounding_box(css(".odds h2")).y)
  tab.tap("Look at Dragon egg")
  expect is_on_screen(tab, "Look at Dragon egg", 844) and tab.value("Name") == "Dragon egg"
}

test "on a phone, a target's answer stays on the screen when its weight is used" {
  tab = open_phone(390, 844)
  tab.tap("Set a target")
  tab.type("Target chance", "4")
  tab.tap("Use 12 for Dragon egg")
  expect is_on_screen(tab, css(".answer", showing: "Weight 12 already"), 844)
  expect figures_of(tab, "Dragon egg") == "4% 0.04 74"
}
