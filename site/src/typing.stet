// Text that's typed in one of the fields that edit the outline, and hasn't been entered.
//
// The browser's own undo knows nothing of the outline. It would put back text from before a field
// was saved, so these fields never use it.
//
// The text itself stays in its field. This only follows whether there is any, to decide what Undo
// and Redo do there. It puts text back by typing it, so a field that keeps a copy, as NameField's
// `draft` does, stays in step.
import browser
import widgets/shortcuts
import ./workbench

type Typing = idle | unentered | taken_back(typed: Text)

var state = Typing.idle

// What the field that has the focus showed before any such typing.
var entered = ""

task follow_field {
  restart on workbench.current

  @state = :idle
  await next_draw()
  @entered = focused_field()?.value else ""
}

pub fn start_over() { follow_field.restart() }

// Saves the field that has the focus, by leaving it. A key, a click or a tap elsewhere does that
// anyway, but a finger that drags doesn't, so an edit that's made by dragging waits for this first.
pub fn save_field() {
  field = focused_field() else return
  field.blur()
  await next_draw()
}

pub fn press(event: KeyEvent) {
  field = field_of(event.handle) else return

  // Enter sends no change if the text is as it was.
  if event.key == "Enter" and field.value == @entered { start_over() }
  match shortcuts.keys_of(event) else "" {
    "mod+z" => undo(field)
    "mod+shift+z" => redo(field)
    else => return
  }

  event.prevent_default()
}

// Undo can also come from the browser's menus, or reach here from Ctrl+Z in the target's field.
pub fn before_input(event: TextEvent) {
  if event.input_type is not "historyUndo" | "historyRedo" { return }
  event.prevent_default()
  if field_of(event.handle) is some(field) and field.matches(":focus") {
    if event.input_type == "historyUndo" { undo(field) } else { redo(field) }
  }
}

pub fn after_input(event: TextEvent) {
  if field_of(event.handle) is not none { @state = :unentered }
}

// A number that isn't valid stays in its field, and is still unentered.
pub fn after_change(event: TextEvent) {
  if field_of(event.handle)?.validity.valid == true { start_over() }
}

fn undo(field: HTMLInputElement) {
  if @state == :unentered {
    retype(field, @entered, :taken_back(field.value))
  } else {
    workbench.step_back()
  }
}

fn redo(field: HTMLInputElement) {
  match copy @state {
    :idle => workbench.step_forward()
    :unentered => {}
    :taken_back(typed) => retype(field, typed, :unentered)
  }
}

// The field hears this as it would a person's typing, so `state` is set after it has.
action retype(field: HTMLInputElement, text: Str, outcome: Typing) {
  queue if running

  field.select()
  _ = document.exec_command(:insert_text, text)
  await next_draw()
  @state = outcome
}

fn focused_field() -> HTMLInputElement? {
  text_field(document.active_element?.as<HTMLInputElement>())
}

fn field_of(handle: EventHandle) -> HTMLInputElement? {
  text_field(browser.event_of(handle)?.target?.as<HTMLInputElement>())
}

fn text_field(input: HTMLInputElement?) -> HTMLInputElement? {
  if input?.type == "text" { input } else { none }
}
