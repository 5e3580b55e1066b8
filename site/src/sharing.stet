// Outlines that come from outside the page, or leave it: links and files.
import browser
import codec
import json
import router
import widgets/dialog
import widgets/toasts
import ./rules/examples { Example }
import ./rules/outline { Outline }
import ./workbench

const largest_file = 1_000_000

// Asks first if that would replace someone's own work.
pub action offer(outline: Outline) {
  queue if running

  if outline == workbench.current { return }
  is_own_work = Example.all.all(example => example.outline() != workbench.current)
  question = "Open {outline.chest.name.shown}?"
  detail = "It replaces your outline in every tab. Undo can go back {workbench.history.max_steps} "
    + "changes, but only until you leave this page. To keep yours, download it from Share first."
  if is_own_work and not await dialog.confirm(question, detail: detail, accept: "Replace") {
    return
  }

  workbench.load(outline)
}

task open_link {
  restart on router.fragment()

  packed = router.fragment()
  if packed.is_empty() { return }
  if unpack(packed) is some(outline) {
    offer(outline)
  } else {
    toasts.show("That link has no outline that can be read.", kind: :error)
  }

  // A reload would otherwise bring the link's outline back over any later edits.
  router.replace("#")
}

fn unpack(packed: Str) -> Outline? {
  bytes = try codec.from_base64(packed)
  json.try_decode<Outline>(try bytes.utf8())
}

pub action copy_link() {
  skip if running

  address = Window.address()
  link = "{address.cut('#').0}#{codec.base64_url(workbench.current.to_json())}"
  if await Clipboard.write(link) {
    toasts.show("Copied a link that holds this whole outline.", kind: :success)
  } else {
    toasts.show("This browser wouldn't copy the link. Download a file instead.", kind: :error)
  }
}

pub fn download() {
  Files.download(
    File([json.pretty(workbench.current.to_json())], "{workbench.chest.name.shown}.json")
  )
}

pub action open_file(file: File) {
  queue if running

  text = if Files.size(file) <= largest_file { await Files.read_text(file) } else { none }
  if text is some(written) and json.try_decode<Outline>(written) is some(outline) {
    offer(outline)
  } else {
    toasts.show("That file has no outline that can be read.", kind: :error)
  }
}
