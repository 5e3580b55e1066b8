// Text that's typed in one of the fields that edit the outline, and hasn't been entered.
//
// The browser's own undo knows nothing of the outline. It would put back text from before a field
// was saved, so these fields never use it.
import browser
import widgets/shortcuts
import ./workbench

type Typing =
  | idle
  | unentered(earlier: Text)  // `earlier` is what the field showed before the typing began.
  | taken_back(typed: Text)

var state = Typing.idle

// Once the outline has changed, a field shows its new value.
task forget_on_change {
  restart on workbench.current

  forget()
}

pub fn forget() { @state = :idle }

// A field is saved when it's left. A key, a click or a tap elsewhere leaves it, but a finger that
// drags doesn't, so an edit that's made by dragging has to wait for this first.
pub fn leave_field() {
  field = text_field(document.active_element?.as<HTMLInputElement>()) else return
  field.blur()
  await next_draw()
}

pub fn press(event: KeyEvent) {
  field = field_of(event.handle) else return

  // Enter sends a change only if the text differs from what it was.
  is_altered = @state is :unentered(earlier) and earlier != field.value
  if event.key == "Enter" and not is_altered { forget() }
  match shortcuts.keys_of(event) else "" {
    "mod+z" => undo(field)
    "mod+shift+z" => redo(field)
    else => return
  }

  event.prevent_default()
}

// A number that isn't valid stays in its field, and is still unentered.
pub fn after_change(event: TextEvent) {
  if field_of(event.handle)?.validity.valid == true { forget() }
}

pub fn before_input(event: TextEvent) {
  field = field_of(event.handle) else return
  match event.input_type {
    // These come from the browser's menus, or from Ctrl+Z in the target's field.
    "historyUndo" | "historyRedo" => {
      event.prevent_default()
      if not field.matches(":focus") { return }
      if event.input_type == "historyUndo" { undo(field) } else { redo(field) }
    }
    "insertLineBreak" => {}
    else => if @state is not :unentered(_) { @state = :unentered(field.value) }
  }
}

fn undo(field: HTMLInputElement) {
  if copy @state is :unentered(earlier) {
    retype(field, earlier, :taken_back(field.value))
  } else {
    workbench.step_back()
  }
}

fn redo(field: HTMLInputElement) {
  match copy @state {
    :idle => workbench.step_forward()
    :unentered(_) => {}
    :taken_back(typed) => retype(field, typed, :unentered(field.value))
  }
}

// The field hears this as it would a person's typing, so `state` is set after it has.
action retype(field: HTMLInputElement, text: Str, outcome: Typing) {
  queue if running

  field.select()
  _ = document.exec_command(:insert_text, text)
  await next_draw()
  @state = outcome
}

fn field_of(handle: EventHandle) -> HTMLInputElement? {
  text_field(browser.event_of(handle)?.target?.as<HTMLInputElement>())
}

fn text_field(input: HTMLInputElement?) -> HTMLInputElement? {
  if input?.type == "text" { input } else { none }
}
