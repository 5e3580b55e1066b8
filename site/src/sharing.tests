import random
import test_tabs { BrowserTab, css, open_tab, wait }
import ./steps {
  Route, choose, choose_file, downloaded_text, figures_of, guarantees, open_by, set_guarantee,
  share_by_file, share_by_link,
}

with test_tabs

test "work outlasts a reload, and reaches another tab" {
  (tab, other) = (open_tab("/"), open_tab("/"))
  other.click("Add item")
  choose(tab, "Phoenix feather")
  tab.click("Delete")
  tab.reload()
  expect figures_of(tab, "Dragon egg") == "5% 0.05 59" and figures_of(tab, "New item") == "100% 1 1"
  expect figures_of(other, "Dragon egg") == "5% 0.05 59"

  // Undo there takes back the latest change, and no more.
  other.click("Undo")
  expect figures_of(tab, "Dragon egg") == "2% 0.02 149"
    and figures_of(tab, "New item") == "100% 1 1"
}

test "an example replaces someone's work only if they agree, and that can be undone" {
  tab = open_tab("/")
  tab.click("Move Dragon egg into Rare finds")
  for answer in ["Cancel", "Replace"] {
    expect figures_of(tab, "Dragon egg") == "8.33% 0.0833 35"
    tab.click("Examples")
    tab.click("Why 50% + 50% isn't 100%")
    tab.click(answer)
  }

  expect figures_of(tab, "Brass key") == "75% 1 3" and tab.count(css(".entry")) == 7
  tab.click("Undo")
  expect figures_of(tab, "Dragon egg") == "8.33% 0.0833 35"
}

test "a link opens the outline in another browser, just once" {
  tab = open_tab("/")
  tab.click("Move Dragon egg into Rare finds")
  friend = share_by_link(tab)
  expect figures_of(friend, "Dragon egg") == "8.33% 0.0833 35"
  friend.click("Add item")
  friend.reload()
  expect figures_of(friend, "New item") == "100% 1 1" and friend.count(css("dialog")) == 0
}

test "a downloaded file opens again, and a damaged file or link changes nothing" {
  tab = open_tab("/#damaged")
  expect tab.is_visible("That link has no outline that can be read.")
  saved = downloaded_text(tab)
  choose_file(tab, saved.replace("70.00", "-70"))
  expect tab.is_visible("That file has no outline that can be read.") and tab.is_disabled("Undo")
  choose_file(tab, saved.replace("70.00", "170"))
  expect figures_of(tab, "Dragon egg") == "1% 0.01 299"
}

test "work that's replaced in one tab can be brought back after an edit in another" {
  tab = open_tab("/")
  tab.click("Move Dragon egg into Rare finds")
  other = open_tab("/")
  for button in ["Examples", "Card booster", "Replace"] { other.click(button) }
  tab.click("Add item")
  expect other.is_enabled("Undo")
  for _ in 0..2 { other.click("Undo") }
  expect figures_of(other, "Dragon egg") == "8.33% 0.0833 35"
  expect figures_of(tab, "Dragon egg") == "8.33% 0.0833 35"
}

type Deed = add | replace | erase_storage

fn take_turn(tab: BrowserTab, deed: Deed) {
  match deed {
    :add => tab.click("Add empty slot")
    :replace => {
      for button in ["Examples", "An empty chest"] { tab.click(button) }
      if tab.is_visible("Replace") { tab.click("Replace") }
    }
    :erase_storage => tab.store(:local, "outline", none)
  }

  wait(100ms)
}

// A run takes seconds in Chromium, so there are a few long ones.
test "whatever two tabs do, Undo in either goes back through every outline, and Redo returns" {
  set_time_limit(120s)
  seed = each(0..6)
  (first, second) = (open_tab("/"), open_tab("/"))
  entries = css(".entry")
  var shown: List<List<Text>> = [first.texts(entries)]
  var dice = random.new(u64(seed))
  for _ in 0..8 {
    take_turn(if dice.below(2) == 0 { first } else { second }, Deed.all[dice.below(Deed.all.size)])
    expect first.texts(entries) == second.texts(entries)
    if first.texts(entries) != shown.last() { shown.push(first.texts(entries)) }
  }

  (tab, other) = if seed % 2 == 0 { (first, second) } else { (second, first) }
  for (button, outlines) in [("Undo", shown.reversed()), ("Redo", shown)] {
    for outline in outlines[1..] {
      expect tab.is_enabled(button)
      tab.click(button)
      expect tab.texts(entries) == outline and other.texts(entries) == outline
    }

    expect tab.is_disabled(button)
  }
}

test "a guarantee outlasts a reload, and reaches another tab, a link and a file" {
  (tab, other) = (open_tab("/"), open_tab("/"))
  set_guarantee(tab, "Dragon egg", "60")
  (by_link, by_file) = (share_by_link(tab), share_by_file(tab))
  tab.reload()
  wait(100ms)
  for reader in [tab, other, by_link, by_file] {
    expect figures_of(reader, "Dragon egg") == "2% 0.02 60"
    expect reader.texts(css(".tile .value")) == ["2%", "0.02", "2.85%", "0.0285", "29.76%"]
  }
}

// The last version that had no guarantees wrote this.
const old_text = `{"id":0,"name":"Two pouches","weight":1.00,"content":{"branch":["give_all",[`
  + `{"id":1,"name":"Left pouch","weight":1.00,"content":{"branch":["pick_one",[`
  + `{"id":2,"name":"Brass key","weight":1.00,"content":{"item":{"least":1,"most":1}}},`
  + `{"id":3,"name":"Old bone","weight":1.00,"content":{"item":{"least":1,"most":1}}}]]}},`
  + `{"id":4,"name":"Right pouch","weight":1.00,"content":{"branch":["pick_one",[`
  + `{"id":5,"name":"Brass key","weight":1.00,"content":{"item":{"least":1,"most":1}}},`
  + `{"id":6,"name":"Apple","weight":1.00,"content":{"item":{"least":1,"most":1}}}]]}}]]}}`

test "an outline from before there were guarantees opens with none, and with its figures" {
  tab = open_by(each(Route.all), old_text)
  expect tab.texts(css(".odds tbody tr"))
    == ["Brass key in 2 places 75% 1 3 –", "Old bone 50% 0.5 5 –", "Apple 50% 0.5 5 –"]
  expect guarantees(tab).is_empty()
}

test "an outline with an impossible guarantee is treated as damaged" {
  (route, deadline) = (each(Route.all), each(1000, 1001))
  ending = `,"guarantees":[{"item":"Apple","by_chest":N}]}`.replace("N", "{deadline}")
  tab = open_by(route, old_text[..old_text.size - 1] + ending)
  is_refused = tab.has_text(
    css("body"),
    if route == :storage { "can't be read" } else { "no outline that can be read" },
  )
  expect is_refused == (deadline == 1001)
  expect figures_of(tab, "Apple") == if is_refused { "not listed" } else { "50% 0.5 5" }
}

// The last version that told these two apostrophes apart wrote this.
const two_eggs = `{"id":0,"name":"Chest","weight":1.00,"content":{"branch":["give_all",[`
  + `{"id":1,"name":"Left","weight":1.00,"content":{"branch":["pick_one",[`
  + `{"id":2,"name":"Dragon's egg","weight":1.00,"content":{"item":{"least":1,"most":1}}},`
  + `{"id":3,"name":"Nothing","weight":1.00,"content":"nothing"}]]}},`
  + `{"id":4,"name":"Right","weight":1.00,"content":{"branch":["pick_one",[`
  + `{"id":5,"name":"Dragon’s egg","weight":1.00,"content":{"item":{"least":1,"most":1}}},`
  + `{"id":6,"name":"Nothing","weight":1.00,"content":"nothing"}]]}}]]},`
  + `"guarantees":[{"item":"Dragon's egg","by_chest":10},{"item":"Dragon’s egg","by_chest":2}]}`

test "an outline with two guarantees for one item opens with the earlier" {
  tab = open_by(each(Route.all), two_eggs)
  expect tab.texts(css(".odds .name")) == ["Dragon's egg"]
  expect figures_of(tab, "Dragon's egg") == "75% 1 2"
  expect guarantees(tab) == ["guaranteed by chest 2", "long run 80%"]
}
