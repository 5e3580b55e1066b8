// That the page scrolls only when it should, and that a press lands though the page has moved.
import test_tabs { BrowserTab, css, open_tab, wait }
import ./rules/build { branch, item }
import ./rules/entry { Entry }
import ./steps { choose, figures_of, open_phone, open_with, row_of }

with test_tabs

// Whether all of it is in a window of that height, once any scrolling is over.
fn is_on_screen(tab: BrowserTab, target: Str, height: Int) -> Bool {
  wait(300ms)
  box = tab.bounding_box(target)
  box.y > -1.0 and box.y + box.height < F64(height + 1)
}

test "on a phone, an item that's chosen above the dry run shows its figures there" {
  tab = open_phone(390, 844)
  for button in ["Open chests", "Open a chest"] { tab.tap(button) }
  tab.scroll_by("Item to look at", 0, tab.bounding_box("Item to look at").y - 100.0)
  tab.type("Item to look at", "Ruby")
  expect is_on_screen(tab, "Item to look at", 844)
  expect is_on_screen(tab, css(".dry-run .value", text: "30.34%"), 844)
}

test "on a phone, an item that's tapped in the table of odds stays on the screen" {
  tab = open_phone(390, 844)
  tab.scroll_by(css(".odds h2"), 0, tab.bounding_box(css(".odds h2")).y)
  tab.tap("Look at Dragon egg")
  expect is_on_screen(tab, "Look at Dragon egg", 844) and tab.value("Name") == "Dragon egg"
}

test "on a phone, a target's answer stays on the screen when its weight is used" {
  tab = open_phone(390, 844)
  tab.tap("Set a target")
  tab.type("Target chance", "4")
  tab.tap("Use 12 for Dragon egg")
  expect is_on_screen(tab, css(".answer", showing: "Weight 12 already"), 844)
  expect figures_of(tab, "Dragon egg") == "4% 0.04 74"
}

// One column, two that scroll together, and two where the outline stays in sight.
const windows = [(320, 568), (390, 844), (820, 1180), (1000, 700), (1366, 620), (1366, 700)]

// Ruby's listings are at the two ends of an outline that's taller than any of those.
fn long_chest() -> Entry {
  gems = branch("Gems", 1, :pick_one, [item("Ruby"), item("Opal", weight: 99)])
  filler = branch("Filler", 1, :pick_one, List.filled(135, item("Coin")))
  branch("Chest", 1, :pick_one, [gems, filler, item("Ruby", weight: 0.01), item("Jade")])
}

// Takes a step with `anchor` in the middle of the window, which mustn't then move.
fn expect_still(tab: BrowserTab, anchor: Str, height: Int, step: fn()) {
  tab.hover(anchor)
  tab.scroll_by(anchor, 0, tab.bounding_box(anchor).y - F64(height / 2))
  wait(300ms)
  top = tab.bounding_box(anchor).y
  step()
  for _ in 0..3 {
    // A page that's scrolled to its end has to come down if what's below the anchor gets shorter.
    page = tab.bounding_box(css(".page"))
    is_at_end = page.y + page.height < F64(height + 1)
    drift = tab.bounding_box(anchor).y - top
    expect drift.abs() < 2.0 or (is_at_end and drift > 0.0)
    wait(100ms)
  }
}

test "no choice beside the figures moves them, in any window" {
  set_time_limit(120s)
  (width, height) = each(windows)
  tab = open_with(long_chest())
  tab.resize(width, height)
  tab.click("Set a target")

  // Choosing Opal has to unfold its table first.
  choose(tab, "Gems")
  tab.press("left")
  for name in ["Jade", "Opal"] {
    expect_still(tab, "Look at {name}", height, () => tab.click("Look at {name}"))
    expect tab.value("Name") == name
  }

  for name in ["Jade", "Ruby"] {
    expect_still(tab, "Item to look at", height, () => tab.type("Item to look at", name))
    expect tab.value("Name") == name
  }

  expect_still(tab, "Listing to change", height, () => tab.type("Listing to change", "Ruby"))
  expect tab.value("Weight") == "0.01"
  tab.click("Add empty slot")
  expect_still(tab, "Target chance", height, () => tab.click(css("[aria-label$='for Ruby']")))
  expect tab.value("Name") == "Ruby" and tab.is_visible("In use")
}

test "the move that's suggested doesn't scroll away from its effects" {
  tab = open_phone(390, 844)
  expect_still(tab, css(".odds h2"), 200, () => tab.tap("Move Dragon egg into Rare finds"))
  expect figures_of(tab, "Dragon egg") == "8.33% 0.0833 35"
}

test "an entry that's reached by key, or added, comes into view" {
  set_time_limit(120s)
  (width, height) = each(windows)
  tab = open_with(long_chest())
  tab.resize(width, height)
  tab.click("Look at Opal")
  tab.press_in("Outline", "end")
  expect is_on_screen(tab, row_of("Jade"), height)
  tab.press("home")
  expect is_on_screen(tab, row_of("Chest"), height)
  choose(tab, "Chest")
  tab.click("Add empty slot")
  expect is_on_screen(tab, row_of("Nothing"), height)
}

test "an outline that stays in sight scrolls by itself to the item that's chosen" {
  tab = open_with(long_chest())
  tab.resize(1366, 700)
  tab.click("Look at Jade")
  expect is_on_screen(tab, row_of("Jade"), 700)
  expect tab.bounding_box(row_of("Jade")).overlaps(tab.bounding_box("Outline"))
}

test "a click or a tap lands, however far it's moved by the field that it saves" {
  set_time_limit(120s)
  (is_tap, grows) = (each(true, false), each(true, false))
  tab = open_with(branch("Chest", 1, :pick_one, List.filled_by(20, at => item("Gem {at}"))))
  tab.resize(1100, 800)
  choose(tab, "Gem 1")

  // Every row is taller while it shows a chance from before and after.
  tab.type("Weight", "70")
  if not grows {
    tab.press("enter")
    tab.type("Most copies", "2")
  }

  tab.hover("Open chests")
  wait(1s)
  height = tab.bounding_box(css(".odds")).height
  if is_tap { tab.tap("Open chests") } else { tab.click("Open chests") }
  expect tab.is_visible("Open a chest")
  growth = tab.bounding_box(css(".odds")).height - height
  expect if grows { growth > 150.0 } else { growth < -150.0 }
}

test "a click lands, though the guarantee that it saves moves what was clicked" {
  tab = open_tab("/")
  tab.resize(1280, 1000)
  tab.click("Look at Ruby")
  tab.type("Guarantee by chest", "900")
  tab.click("Look at Iron sword")
  expect tab.value("Name") == "Iron sword"
  tab.type("Guarantee by chest", "900")
  tab.click("Set a target")
  expect tab.is_visible("Long-run chance")
}
