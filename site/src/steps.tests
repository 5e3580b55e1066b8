// Steps and questions that the page tests share.
import codec
import json
import test_tabs { BrowserTab, css, open_blank_tab, open_tab, wait }
import ./rules/entry { Entry }
import ./rules/outline { Outline }

// The ways that an outline's text can reach the page.
pub type Route = storage | link | file

pub fn open_by(route: Route, text: Str) -> BrowserTab {
  tab = open_blank_tab()
  if route == :storage { tab.store(:local, "outline", text) }
  tab.visit(if route == :link { "/#{codec.base64_url(text)}" } else { "/" })
  if route == :file { choose_file(tab, json.pretty(text)) }
  tab
}

// Opens the page in a browser where this chest was saved.
pub fn open_with(chest: Entry) -> BrowserTab { open_by(:storage, Outline(chest).to_json()) }

pub fn choose_file(tab: BrowserTab, text: Str) {
  tab.add_file("outline.json", "application/json", text.bytes)
  tab.type("Open a file", "outline.json")
  wait(100ms)
}

// Returns the text of the file that Share gives.
pub fn downloaded_text(tab: BrowserTab) -> Text {
  for button in ["Share", "Download a file"] { tab.click(button) }
  tab.downloads().last()?.text() else panic("nothing was downloaded")
}

// Opens this tab's outline in another browser, from the link that Share copies.
pub fn share_by_link(tab: BrowserTab) -> BrowserTab {
  for button in ["Share", "Copy a link"] { tab.click(button) }
  packed = tab.copied()?.cut('#').1 else panic("no link was copied")
  open_tab("/#{packed}", browser: "link")
}

// The same, from a downloaded file.
pub fn share_by_file(tab: BrowserTab) -> BrowserTab {
  friend = open_tab("/", browser: "file")
  choose_file(friend, downloaded_text(tab))
  friend
}

// Opens the page on a touch screen of this size.
pub fn open_phone(width: Int, height: Int) -> BrowserTab {
  tab = open_blank_tab()
  tab.add_touch_screen()
  tab.resize(width, height)
  tab.visit("/")
  tab
}

// The entry with this name in the outline.
pub fn row_of(name: Str) -> Text { css(".entry .name", text: name) }

pub fn choose(tab: BrowserTab, name: Str) { tab.click(row_of(name)) }

// An item's chance, average and wait, as the table of odds shows them.
pub fn figures_of(tab: BrowserTab, name: Str) -> Text {
  at = tab.texts(css(".odds .name")).find(name) else return "not listed"
  [".odds .chance", ".odds .average", ".odds .wait"].map(cell => tab.texts(css(cell))[at]).join(" ")
}

pub fn enter(tab: BrowserTab, field: Str, text: Str) {
  tab.type(field, text)
  tab.press("enter")
}

// What the page says that the last step did.
pub fn caption(tab: BrowserTab) -> Text { tab.texts(css(".change-note b")).join("") }

pub fn set_guarantee(tab: BrowserTab, name: Str, deadline: Str) {
  tab.click("Look at {name}")
  enter(tab, "Guarantee by chest", deadline)
}

// The guarantees and their long-run chances, as the table of odds shows them.
pub fn guarantees(tab: BrowserTab) -> List<Text> {
  tab.texts(css(".odds .guarantee, .odds .long-run"))
}
