// Says that a saved outline can't be read, until its owner gives it up.
import browser
import widgets/dialog
import ../rescue

pub view UnreadableNote(saved: Str) {
  action ask_to_discard() {
    skip if running

    question = "Discard the outline that can't be read?"
    if await dialog.confirm(question, accept: "Discard", is_destructive: true) { rescue.discard() }
  }

  <div class="alert warning" role="status">
    <div class="row">
      <span>
        "An outline that was saved in this browser can't be read. Its text has been kept."
      </span>
      <button class="small" on.click={Files.download(File([saved], "Unreadable outline.json"))}>
        "Download its text"
      </button>
      <button class="small" on.click={ask_to_discard()}>"Discard it"</button>
    </div>
  </div>
}
