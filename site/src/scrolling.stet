// Keeps the page from scrolling away from where someone is working.
import browser
import ./typing

// Call this before selecting or moving an entry from outside the outline. The outline scrolls to
// that entry as it's drawn, and would take the whole page along.
pub action hold_panel(handle: EventHandle) {
  skip if running

  panel = around(handle, "section") else return
  await put_back(panel, top_of(panel))
}

// A press saves the field that it leaves, which can rewrap the table of odds. The button has to
// stay under the pointer, or the release would miss it.
pub action hold_button(handle: EventHandle) {
  skip if running

  button = around(handle, "button") else return
  top = top_of(button)
  await typing.leave_field()
  await put_back(button, top)
}

// This acts once the page is drawn, and before the browser shows it.
fn put_back(element: Element, top: F64) {
  await next_draw()
  if element.is_connected { window.scroll_by(0, top_of(element) - top) }
}

fn top_of(element: Element) -> F64 { element.get_bounding_client_rect().top }

// The nearest element of this kind that holds the event's target.
fn around(handle: EventHandle, tag: Str) -> Element? {
  browser.event_of(handle)?.target?.as<Element>()?.closest(tag)
}
