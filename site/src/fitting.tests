// The selected entry's fields, in windows of every width.
import test_tabs { css }
import ./steps { caption, open_phone, row_of }

with test_tabs

test "on a narrow phone, a name can be read whole, and a table's rule can be tapped" {
  tab = open_phone(each(320, 360), 700)
  for name in ["Supplies", "Phoenix feather"] {
    tab.tap(row_of(name))
    expect tab.value("Name") == name and not tab.overflows_horizontally("Name")
  }

  tab.tap("Add table")
  tab.type("Name", "Boss")
  expect not tab.overflows_horizontally("Name")
  for (button, rule) in [("Give all", "give all"), ("Draw", "draw 3"), ("Pick one", "pick one")] {
    tab.tap(css(".segmented button", text: button))
    expect caption(tab) == "Set Boss to {rule}."
  }
}
