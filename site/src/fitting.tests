// The selected entry's fields, in windows of every width.
import test_tabs { BrowserTab, css, open_tab }
import ./steps { caption, choose, enter, open_phone, row_of }

with test_tabs

test "on a narrow phone, a name can be read whole, and a table's rule can be tapped" {
  tab = open_phone(each(320, 360), 700)
  for name in ["Supplies", "Phoenix feather"] {
    tab.tap(row_of(name))
    expect tab.value("Name") == name and not tab.overflows_horizontally("Name")
  }

  tab.type("Name", "Wyrm")
  expect tab.is_visible("No matches")
  tab.tap("Add table")
  tab.type("Name", "Boss")
  expect not tab.overflows_horizontally("Name") and not tab.is_visible("No matches")
  for (button, rule) in [("Give all", "give all"), ("Draw", "draw 3"), ("Pick one", "pick one")] {
    tab.tap(css(".segmented button", text: button))
    expect caption(tab) == "Set Boss to {rule}."
  }
}

fn expect_fields_to_fit(tab: BrowserTab) {
  expect not tab.overflows_horizontally(css("html, .editor, .editor :is(input, button, div)"))
  panel = tab.bounding_box(css(".editor"))
  controls = tab.bounding_boxes(css(".editor :is(input, select, button)"))
  for at, control in controls {
    expect panel.x < control.x and control.x + control.width < panel.x + panel.width
    expect control.width >= 24.0 and not controls[..at].any(other => other.overlaps(control))
  }
}

test "at any width from 320, every field shows its value whole, and no control is cut off" {
  set_time_limit(120s)
  (is_touch, is_table) = (each(true, false), each(true, false))
  tab = if is_touch { open_phone(1280, 800) } else { open_tab("/") }
  if is_table {
    choose(tab, "Legendary")
    tab.click("Draw")
    enter(tab, "Name", "Phoenix feather")
  } else {
    choose(tab, "Phoenix feather")
    enter(tab, "Fewest copies", "9999")
    enter(tab, "Guarantee by chest", "1,000")
  }

  // The fields' panel is narrowest on a phone, and again where the page gets a second column.
  for start in [320, 1056] {
    for width in start..=start + 240 by 20 {
      tab.resize(width, 800)
      expect_fields_to_fit(tab)
    }
  }
}
