// The page with outlines that are as large as they may be.
import json
import test_tabs { css, open_tab, wait }
import ./rules/build { branch, item, nothing }
import ./rules/entry { Entry }
import ./rules/guarantee { Guarantee }
import ./rules/outline { Outline }
import ./steps {
  choose, choose_file, enter, figures_of, open_by, open_with, share_by_file, share_by_link,
}

with test_tabs

// Each of its tables leads on toward the relic with a chance of 1 in 10,000,001.
fn shaft(levels: Int) -> Entry {
  if levels == 0 { return item("Relic", weight: 0.01) }
  branch("Level {levels}", 0.01, :pick_one, [shaft(levels - 1), nothing(weight: 100_000)])
}

// It has 150 entries and 8 levels, and names that JSON and a link both have to escape.
fn largest() -> Entry {
  trinkets = List.filled_by(134, at => item("\"Épée\" ???>>> #{at}"))
  branch("Vault", 1, :pick_one, [shaft(7)] + trinkets)
}

test "the rarest item isn't shown as impossible" {
  tab = open_with(shaft(8))

  // The wait is about ln 20 × 10^56, or 2.996e56.
  expect figures_of(tab, "Relic") == "<0.000001% <0.000001 3.00e56"
  expect tab.texts(css(".exact .hint"))[0]
    == "exactly 1/100000080000028000005600000700000056000002800000080000001"
  expect tab.attribute(css(".marker"), "cx") == "242"
  expect tab.attribute(css("line.drop"), "y1")?.to_float()?.to_fixed(1) == "17.5"
}

test "an edit that passes a limit is refused with its reason, and its field goes back" {
  set_time_limit(120s)
  tab = open_with(largest())
  tab.click("Add item")
  expect tab.is_visible("An outline can have up to 150 entries.") and tab.is_disabled("Undo")
  tab.click("Draw")
  enter(tab, "Draws", "20")
  expect tab.has_text(css("body"), "That's too many draws to work out exactly.")
  expect tab.texts(css(".entry"))[0] == "Vault draw 3"
  expect tab.value("Draws") == "3"
}

test "a move that would go too deep is refused, and the entry is still shown where it is" {
  tab = open_with(branch("Chest", 1, :give_all, [
    branch("Bag", 1, :pick_one, [item("Gold")]),
    shaft(7),
  ]))
  choose(tab, "Bag")
  tab.type("Inside", List.filled_by(7, at => "Level {7 - at}").join(" › "))
  expect tab.is_visible("Entries can be nested up to 8 levels deep.") and tab.is_disabled("Undo")
  expect tab.texts(css(".place option:checked")) == ["Chest"]
}

test "the tables of odds and of samples can be paged through to their last item" {
  set_time_limit(120s)
  tab = open_with(largest())
  tab.click("Open chests")
  tab.click("Open a chest")
  for panel in [".odds", ".tool"] {
    (names, next) =
      (css("{panel} tbody tr > :first-child"), css("{panel} [aria-label='Next page']"))
    var seen = tab.texts(names)
    while not tab.is_disabled(next) {
      tab.click(next)
      seen += tab.texts(names)
    }

    expect seen == ["Relic"] + largest().children()[1..].map(entry => entry.name.shown)
  }
}

test "the largest outline comes back whole from a link and from a file" {
  set_time_limit(120s)
  tab = open_with(largest())
  for friend in [share_by_link(tab), share_by_file(tab)] {
    expect friend.stored(:local, "outline") == Outline(largest()).to_json()
  }
}

test "a file that's past a limit is refused, and one that repeats an id gets new ids" {
  tab = open_tab("/")
  choose_file(tab, json.encode_deep(shaft(9)))
  expect tab.is_visible("That file has no outline that can be read.") and tab.is_disabled("Undo")

  // Every entry here has the id 0.
  twins = branch("Chest", 1, :pick_one, [item("Ruby"), item("Opal")])
  choose_file(tab, json.encode_deep(twins))
  choose(tab, "Opal")
  enter(tab, "Weight", "3")
  expect tab.texts(css(".entry")) == ["Chest pick one", "Ruby 1 25%", "Opal 3 75%"]
}

test "a file of 1,000,000 bytes opens, and one that's a byte longer is refused" {
  tab = open_tab("/")
  text = Outline(branch("Chest", 1, :pick_one, [item("Gem"), nothing()])).to_json()
  choose_file(tab, text.pad_end(1_000_001))
  expect tab.is_visible("That file has no outline that can be read.")
  expect figures_of(tab, "Dragon egg") == "2% 0.02 149" and tab.is_disabled("Undo")
  choose_file(tab, text.pad_end(1_000_000))
  expect figures_of(tab, "Gem") == "50% 0.5 5"
}

// The bag counts as 20 entries for each ruby, and one more.
fn heavy_bag(rubies: Int) -> Entry {
  branch("Bag", 1, :draw(20), List.filled(rubies, item("Ruby")))
}

test "a table can be set to draw twice, though three times would be too many" {
  tab = open_with(branch("Chest", 1, :pick_one, [heavy_bag(40)]))
  tab.click("Draw")
  expect tab.texts(css(".entry"))[0] == "Chest draw 2"
}

test "a table can be given any number of draws that the limits allow, and no more" {
  // These lie on each side of the sizes at which four, three and two draws stop fitting.
  rubies = each(24, 25, 33, 34, 49, 50)
  tab = open_with(branch("Chest", 1, :give_all, [heavy_bag(rubies)]))
  tab.click("Draw")
  expect tab.is_visible("Draws")
  for draws in 1..=4 {
    enter(tab, "Draws", "{draws}")
    fits = 1 + draws * (1 + 20 * rubies) <= 2_000
    expect (tab.texts(css(".entry"))[0] == "Chest draw {draws}") == fits
  }
}

test "every item of the largest outline can have the latest guarantee, however rare it is" {
  set_time_limit(120s)
  trinkets = branch("Trinkets", 0.01, :give_all, List.filled_by(135, at => item("Trinket {at}")))
  var chest = trinkets
  for _ in 0..6 {
    chest = branch("Level", 0.01, :pick_one, [chest, nothing(weight: 99_999.99)])
  }

  chest = branch("Vault", 1, :draw(13), [chest])
  latest = chest.item_names().map(name => Guarantee { name, deadline: 1_000 })
  tab = open_by(:storage, Outline(chest, guarantees: latest).to_json())
  expect figures_of(tab, "Trinket 0") == "<0.000001% <0.000001 1,000"
  expect tab.texts(css(".tile .value"))[2..] == ["0.1%", "0.001", ">99.99%"]
  for button in ["Open chests", "Open until it drops"] { tab.click(button) }
  wait(1s)
  expect tab.has_text(css(".told"), "took 1,000 chests") and tab.count(css(".added")) == 135
}
