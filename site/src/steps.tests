// Steps and questions that the page tests share.
import test_tabs { BrowserTab, css }

// Selects the entry with this name in the outline.
pub fn choose(tab: BrowserTab, name: Str) { tab.click(css(".entry .name", text: name)) }

// An item's chance, average and wait, as the table of odds shows them.
pub fn figures_of(tab: BrowserTab, name: Str) -> Text {
  at = tab.texts(css(".odds .name")).find(name) else return "not listed"
  [".odds .chance", ".odds .average", ".odds .wait"].map(cell => tab.texts(css(cell))[at]).join(" ")
}
