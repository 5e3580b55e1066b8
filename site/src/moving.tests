import test_tabs { BrowserTab, css, open_tab }
import ./steps { caption, choose, enter, figures_of, row_of }

with test_tabs

test "moving one entry shows what happens to every wait" {
  tab = open_tab("/")
  tab.click("Move Dragon egg into Rare finds")
  expect tab.texts(css(".change-note p"))
    == ["Moved Dragon egg into Rare finds. 2 waits got longer and 2 got shorter."]

  // Ruby, Spell scroll, Phoenix feather and Dragon egg keep their rows.
  expect tab.texts(css(".odds .old-wait")) == ["9", "47", "99", "149"]
  expect tab.texts(css(".odds .wait")) == ["1", "2", "11", "6", "10", "71", "59", "35"]
  expect tab.texts(css(".odds .old-chance")) == ["30.34%", "6.25%", "3%", "2%"]
  expect tab.texts(css(".odds .longer")) == ["2 more", "24 more"]
  expect tab.texts(css(".odds .shorter")) == ["40 fewer", "114 fewer"]
}

test "an entry is moved by dragging, by the keys or from its list of tables" {
  tab = open_tab("/")
  tab.resize(1440, 1000)
  tab.drag(row_of("Dragon egg"), row_of("Common gear"))
  expect figures_of(tab, "Dragon egg") == "20% 0.2 14"
  choose(tab, "Dragon egg")
  tab.press("alt+shift+left")
  expect figures_of(tab, "Dragon egg") == "1.96% 0.0196 152"
  tab.type("Inside", "Dragon's hoard")
  expect figures_of(tab, "Dragon egg") == "100% 1 1"
}

test "a deleted item stays in the comparison until the next change" {
  tab = open_tab("/")
  choose(tab, "Dragon egg")
  tab.click("Delete")
  expect tab.texts(css(".odds .longer")) == ["stops dropping"]
  expect tab.texts(css(".odds tbody tr")).last()
    == "Dragon egg removed 2% → 0% 0 149 → never stops dropping"
  expect tab.is_disabled("Look at Dragon egg") and tab.value("Name") == "Legendary"
  tab.click("Add item")
  expect figures_of(tab, "Dragon egg") == "not listed"
  expect tab.texts(css(".odds .shorter")) == ["now drops"]
}

test "a pin keeps the comparison through several changes" {
  tab = open_tab("/")
  tab.click("Move Dragon egg into Rare finds")
  tab.click("Pin “before”")
  enter(tab, "Weight", "4")
  expect caption(tab) == "Since the pinned outline:"
  expect tab.texts(css(".odds .old-wait")) == ["9", "47", "99", "149"]
  tab.click("Pin “before”")
  expect tab.has_text(css(".change-note"), "Set the weight of Dragon egg to 4.")
  expect tab.texts(css(".odds .old-wait")) == ["11", "71", "35"]
}

test "each row has its own item's figures, with both waits for the chosen luck" {
  tab = open_tab("/")
  tab.click("Move Dragon egg into Rare finds")
  tab.type("Wait for", "A typical player")
  expect tab.texts(css(".odds tbody tr")) == [
    "Gold 100% 35 1 same",
    "Health potion 78.4% 1.2 1 same",
    "Ruby in 2 places 30.34% → 24.98% 0.4 2 → 3 1 more",
    "Iron sword 42% 0.42 2 same",
    "Oak shield 28% 0.28 3 same",
    "Spell scroll 6.25% → 4.17% 0.0417 11 → 17 6 more",
    "Phoenix feather 3% → 5% 0.05 23 → 14 9 fewer",
    "Dragon egg 2% → 8.33% 0.0833 35 → 8 27 fewer",
  ]
  expect tab.texts(css(".odds .studied .name")) == ["Dragon egg"]
}

// Where each bar starts and ends on the screen, in percent of its track.
fn bars(tab: BrowserTab, track: Str) -> List<Text> {
  (tracks, fills) = (tab.bounding_boxes(css(track)), tab.bounding_boxes(css("{track} > span")))
  List.filled_by(tracks.size, at => {
    start = (fills[at].x - tracks[at].x) * 100.0 / tracks[at].width
    "{start.to_fixed(0)}–{(start + fills[at].width * 100.0 / tracks[at].width).to_fixed(0)}"
  })
}

test "a bar is as long as its chance, and a change swings left if the wait is shorter" {
  tab = open_tab("/")
  tab.resize(1440, 1000)
  tab.set_reduced_motion(true)
  tab.click("Move Dragon egg into Rare finds")
  expect bars(tab, ".odds .bar") == ["0–100", "0–78", "0–25", "0–42", "0–28", "0–4", "0–5", "0–8"]

  // Half of the track stands for the longer wait, of which these are 2/11, 24/71, 40/99 and
  // 114/149.
  expect bars(tab, ".odds .longer .swing") == ["50–59", "50–67"]
  expect bars(tab, ".odds .shorter .swing") == ["30–50", "12–50"]
}

test "an entry is reordered within its table, which changes no wait" {
  tab = open_tab("/")
  choose(tab, "Nothing")
  tab.press("alt+shift+up")
  expect tab.texts(css(".entry .name"))[3..6] == ["Health potion", "Nothing", "Ruby"]
  expect tab.texts(css(".change-note p")) == ["Moved Nothing within Supplies. No wait changed."]
}

test "an entry that's moved out past the chest goes to the end of it" {
  tab = open_tab("/")
  choose(tab, "Supplies")
  tab.press("alt+shift+left")
  expect tab.texts(css("[aria-level='2'] .entry .name")) == ["Gold", "Main prize", "Supplies"]
}

test "a table moves with all that it holds, and isn't offered a place inside itself" {
  tab = open_tab("/")
  choose(tab, "Main prize")
  expect tab.texts(css(".place option")) == ["Dragon's hoard", "Supplies"]
  tab.type("Inside", "Supplies")

  // It keeps its weight of 10, so each of three draws has one chance in 3 × 50.
  expect figures_of(tab, "Dragon egg") == "1.99% 0.02 150" and tab.count(css(".entry")) == 16
}

test "another outline isn't compared with the one that it replaces" {
  tab = open_tab("/")
  tab.click("Move Dragon egg into Rare finds")
  tab.click("Pin “before”")
  expect tab.count(css(".odds .old-wait")) == 4
  for button in ["Examples", "Why 50% + 50% isn't 100%", "Replace"] { tab.click(button) }
  expect tab.texts(css(".odds tbody tr"))
    == ["Brass key in 2 places 75% 1 3 –", "Old bone 50% 0.5 5 –", "Apple 50% 0.5 5 –"]
}
