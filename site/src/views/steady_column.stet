// A column that stays where it is on the screen while its controls are used. A control inside it
// needs nothing of its own for that, since its events bubble up to here.
//
// Two things would move it:
// - A press saves the field that it leaves, which can rewrap the table of odds and move the button
//   from under the pointer, so that the release would miss it.
// - A control selects or changes an entry. The outline then scrolls to that entry, and would take
//   the whole page along.
import browser
import ../rules/outline { Outline }
import ../typing
import ../workbench

pub view SteadyColumn(children: view(), ...div) {
  drawn = (workbench.selected.id, workbench.current)

  <div
    class="steady"
    role="presentation"
    on.mousedown={save_field_and_hold_button(event.handle)}
    on.click={hold_panel_if_changed(drawn, event.handle)}
    on.change={hold_panel_if_changed(drawn, event.handle)}
    ...
  >
    children()
  </div>
}

action save_field_and_hold_button(handle: EventHandle) {
  skip if running

  button = around(handle, "button") else return
  top = top_of(button)
  await typing.save_field()
  await put_back(button, top)
}

// The control's own handler has run by now, but the page is still as it was drawn.
action hold_panel_if_changed(drawn: (Int, Outline), handle: EventHandle) {
  skip if running

  if drawn == (workbench.selected.id, workbench.current) { return }
  panel = around(handle, "section") else return
  await put_back(panel, top_of(panel))
}

// This acts once the page is drawn, and before the browser shows it.
fn put_back(element: Element, top: F64) {
  await next_draw()
  if element.is_connected { window.scroll_by(0, top_of(element) - top) }
}

fn top_of(element: Element) -> F64 { element.get_bounding_client_rect().top }

// The nearest element of this kind that holds the event's target.
fn around(handle: EventHandle, tag: Str) -> Element? {
  browser.event_of(handle)?.target?.as<Element>()?.closest(tag)
}
