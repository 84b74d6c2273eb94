// Takes a novel out of the browser, and brings novels in.
import browser
import json
import uploads
import widgets/dialog
import widgets/toasts
import ../edits
import ../rules/handout { handout }
import ../rules/salvage { Salvage }
import ../rules/wording
import ../shelf

pub fn download_novel() {
  Files.download(File([json.encode(shelf.current)], "{shelf.current.label()}.json"))
}

pub fn download_handout() {
  Files.download(File([handout(shelf.current)], "{shelf.current.label()} notes.txt"))
}

// A file is one novel, or the download of a saved text. Gives false if it has no sound novel.
fn add_novels_from(text: Str) -> Bool {
  if salvage.read_file(text) is some(only) {
    edits.start_novel(only)
    return true
  }

  found = Salvage.of(text)
  sound = found.library()?.novels else return false
  for number in sound.keys().sorted() { edits.start_novel(sound[number]) }

  added = "Added {wording.novels(sound.size)}."
  if found.unread() is some(count) and count > 0 {
    toasts.show("{added} {wording.novels(count)} couldn’t be read.", kind: :warning, duration: 0s)
  } else {
    toasts.show(added)
  }

  true
}

pub view OpenFile(on.close) {
  var is_refused = false

  action open(files: List<File>) {
    skip if running

    @is_refused = false
    text = await Files.read_text(files.first() else return)
    if add_novels_from(text else "") { await on.close() } else { @is_refused = true }
  }

  <dialog.Dialog aria-label="Open a file" on.close={on.close()}>
    <div class="stack">
      <h2>"Open a file"</h2>
      <uploads.DropZone class="empty" on.files={open(value)}>
        <p>
          "Drop a novel that was saved from this page, or the download of a text that couldn’t be read. What’s sound is added beside your other novels."
        </p>
        <uploads.FileButton accept=".json" multiple={false} on.files={open(value)}>
          "Choose a file"
        </uploads.FileButton>
      </uploads.DropZone>
      if @is_refused {
        <p class="danger" role="alert">
          "That file isn’t a novel from this page, or it’s damaged."
        </p>
      }
      <button on.click={on.close()}>"Cancel"</button>
    </div>
  </dialog.Dialog>
}
