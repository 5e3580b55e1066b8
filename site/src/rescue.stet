// Keeps saved text that the page can't read, until its owner gives it up. It may be damaged, or a
// later version of the page may have written it.
import ./workbench { saved_key }

// When the workbench's slot saves over text that it can't read, it copies that here.
const unread_key = "{saved_key}.unread"

pub var unreadable: Text? = none

task find_unreadable {
  restart on workbench.is_save_unreadable

  @unreadable =
    Storage.get(:local, if workbench.is_save_unreadable { saved_key } else { unread_key })
}

pub fn discard() {
  // The slot wouldn't save an outline that it takes to be unchanged.
  if workbench.is_save_unreadable {
    _ = Storage.set(:local, saved_key, workbench.current.to_json())
  }

  if Storage.set(:local, unread_key, none) { @unreadable = none }
}
