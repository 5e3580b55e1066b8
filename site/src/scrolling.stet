// Keeps the page from scrolling away from where someone is working.
import browser

// Call this before selecting or moving an entry from outside the outline. The outline scrolls to
// that entry as it's drawn, and takes the whole page along. This puts the panel that had the event
// back where it was, before the browser shows anything.
pub action hold_panel(handle: EventHandle) {
  skip if running

  panel = browser.event_of(handle)?.target?.as<Element>()?.closest("section") else return
  top = panel.get_bounding_client_rect().top
  await next_draw()
  window.scroll_by(0, panel.get_bounding_client_rect().top - top)
}
