// Steps and questions that the page tests share.
import test_tabs { BrowserTab, css, open_blank_tab }
import ./rules/entry { Entry }
import ./rules/outline { Outline }

// Opens the page in a browser where this chest was saved.
pub fn open_with(chest: Entry) -> BrowserTab {
  tab = open_blank_tab()
  tab.store(:local, "outline", Outline(chest).to_json())
  tab.visit("/")
  tab
}

// Opens the page on a touch screen of this size.
pub fn open_phone(width: Int, height: Int) -> BrowserTab {
  tab = open_blank_tab()
  tab.add_touch_screen()
  tab.resize(width, height)
  tab.visit("/")
  tab
}

// The entry with this name in the outline.
pub fn row_of(name: Str) -> Text { css(".entry .name", text: name) }

pub fn choose(tab: BrowserTab, name: Str) { tab.click(row_of(name)) }

// An item's chance, average and wait, as the table of odds shows them.
pub fn figures_of(tab: BrowserTab, name: Str) -> Text {
  at = tab.texts(css(".odds .name")).find(name) else return "not listed"
  [".odds .chance", ".odds .average", ".odds .wait"].map(cell => tab.texts(css(cell))[at]).join(" ")
}

pub fn enter(tab: BrowserTab, field: Str, text: Str) {
  tab.type(field, text)
  tab.press("enter")
}

// What the page says that the last step did.
pub fn caption(tab: BrowserTab) -> Text { tab.texts(css(".change-note b")).join("") }

pub fn guarantee(tab: BrowserTab, name: Str, deadline: Str) {
  tab.click("Look at {name}")
  enter(tab, "Guarantee by chest", deadline)
}

// The guarantees and their long-run chances, as the table of odds shows them.
pub fn guarantees(tab: BrowserTab) -> List<Text> {
  tab.texts(css(".odds .guarantee, .odds .long-run"))
}
