// That the page and each of its parts fit the window, from a narrow phone's up.
import test_tabs { BrowserTab, css, open_tab }
import ./rules/build { branch, item, nothing }
import ./rules/entry { Entry }
import ./steps { caption, choose, enter, open_phone, open_with, row_of, set_guarantee }

with test_tabs

fn expect_to_fit_after_each(tab: BrowserTab, buttons: [Str]) {
  for button in buttons {
    tab.click(button)
    expect not tab.overflows_horizontally(css("html"))
    expect not tab.overflows_horizontally(css(".odds .figures"))
  }
}

test "the page fits a phone, after a move and with each tool" {
  tab = open_tab("/")
  tab.resize(390, 800)
  expect_to_fit_after_each(tab, [
    "Move Dragon egg into Rare finds",
    "Set a target",
    "Open chests",
    "Open a chest",
  ])
}

test "the page fits a phone while it shows guarantees" {
  tab = open_tab("/")
  tab.resize(390, 800)
  set_guarantee(tab, "Ruby", "1000")
  set_guarantee(tab, "Dragon egg", "60")
  tab.type("Inside", "Main prize › Rare finds")
  expect_to_fit_after_each(tab, ["Why this chance", "Set a target", "Open chests", "Open a chest"])
}

// Every column has its widest figures: the longest name, and waits and changes of 12 digits.
fn widest() -> Entry {
  lost = "W".repeat(40)
  nook = branch("Nook", 0.01, :pick_one, [item(lost, weight: 7), item("Dust", weight: 100_000)])
  branch("Chest", 1, :give_all, [
    branch("Hall", 1, :pick_one, [nook, item(lost, weight: 0), nothing(weight: 100_000)]),
    branch("Attic", 1, :pick_one, [item("Moth", weight: 0.01), nothing(weight: 100_000)]),
    branch("Mint", 1, :draw(20), [
      branch("Press", 1, :draw(20), [
        item("Coin", copies: 9_000, up_to: 9_999),
        nothing(weight: 0.07),
      ]),
    ]),
  ])
}

test "the table of odds fits a window 1,280 pixels wide, whatever its figures" {
  tab = open_with(widest())

  // A scroll bar can take 17 of those.
  tab.resize(each(1280, 1263), 800)
  set_guarantee(tab, "Moth", "999")
  tab.click("Pin “before”")
  set_guarantee(tab, "Coin", "1000")
  choose(tab, "Nook")
  enter(tab, "Weight", "0.04")
  expect tab.texts(css(".old-wait"))[0].size == "999,999,999,999".size
  expect not tab.overflows_horizontally(css("html"))
  expect not tab.overflows_horizontally(css(".odds .figures"))
  (table, box) = (tab.bounding_box(css(".odds table")), tab.bounding_box(css(".odds .figures")))
  expect table.width <= box.width
}

test "a dry run's widest figures and longest name fit a phone, each figure on one line" {
  lost = item("W".repeat(40), weight: 7)
  nook = branch("Nook", 0.01, :pick_one, [lost, nothing(weight: 100_000)])
  tab = open_with(branch("Chest", 1, :pick_one, [nook, nothing(weight: 100_000)]))
  tab.resize(each(320, 390), 800)
  for button in ["Open chests", "Open a chest"] { tab.click(button) }
  expect tab.texts(css(".dry-run .value")).join(" ").starts_with("1 1 <0.000001% 427,")
  expect not tab.overflows_horizontally(css(".dry-run"))
  (stage, box) = (tab.bounding_box(css(".stage")), tab.bounding_box(css(".dry-run")))
  expect box.y >= stage.y + stage.height and box.width <= stage.width
  heights = List.filled_by(4, at => {
    tab.bounding_box(css(".dry-run dl > :nth-child({at + 1}) .value")).height
  })

  expect heights.min() == heights.max()
}

test "on a narrow phone, a name can be read whole, and a table's rule can be tapped" {
  tab = open_phone(each(320, 360), 700)
  for name in ["Supplies", "Phoenix feather"] {
    tab.tap(row_of(name))
    expect tab.value("Name") == name and not tab.overflows_horizontally("Name")
  }

  tab.type("Name", "Wyrm")
  expect tab.is_visible("No matches")
  tab.tap("Add table")
  tab.type("Name", "Boss")
  expect not tab.overflows_horizontally("Name") and not tab.is_visible("No matches")
  for (button, rule) in [("Give all", "give all"), ("Draw", "draw 3"), ("Pick one", "pick one")] {
    tab.tap(css(".segmented button", text: button))
    expect caption(tab) == "Set Boss to {rule}."
  }
}

fn expect_fields_to_fit(tab: BrowserTab) {
  expect not tab.overflows_horizontally(css("html, .editor, .editor :is(input, button, div)"))
  panel = tab.bounding_box(css(".editor"))
  controls = tab.bounding_boxes(css(".editor :is(input, select, button)"))
  for at, control in controls {
    expect panel.x < control.x and control.x + control.width < panel.x + panel.width
    expect control.width >= 24.0 and not controls[..at].any(other => other.overlaps(control))
  }
}

test "at any width from 320, every field shows its value whole, and no control is cut off" {
  set_time_limit(120s)
  (is_touch, is_table) = (each(true, false), each(true, false))
  tab = if is_touch { open_phone(1280, 800) } else { open_tab("/") }
  if is_table {
    choose(tab, "Legendary")
    tab.click("Draw")
    enter(tab, "Name", "Phoenix feather")
  } else {
    choose(tab, "Phoenix feather")
    enter(tab, "Fewest copies", "9999")
    enter(tab, "Guarantee by chest", "1,000")
  }

  // The fields' panel is narrowest on a phone, and again where the page gets a second column.
  for start in [320, 1056] {
    for width in start..=start + 240 by 20 {
      tab.resize(width, 800)
      expect_fields_to_fit(tab)
    }
  }
}
