// Takes a novel out of the browser, and brings one in.
import browser
import json
import uploads
import widgets/dialog
import ../edits
import ../rules/handout { handout }
import ../rules/novel { Novel }
import ../shelf

pub fn download_novel() {
  Files.download(File([json.encode(shelf.current)], "{shelf.current.label()}.json"))
}

pub fn download_handout() {
  Files.download(File([handout(shelf.current)], "{shelf.current.label()} notes.txt"))
}

pub view OpenFile(on.close) {
  var is_refused = false

  action open(files: List<File>) {
    skip if running

    @is_refused = false
    text = await Files.read_text(files.first() else return)
    if json.try_decode<Novel>(text else "") is some(found) {
      edits.start_novel(found)
      await on.close()
    } else {
      @is_refused = true
    }
  }

  <dialog.Dialog aria-label="Open a file" on.close={on.close()}>
    <div class="stack">
      <h2>"Open a file"</h2>
      <uploads.DropZone class="empty" on.files={open(value)}>
        <p>"Drop a novel that was saved from this page. It’s added beside the others."</p>
        <uploads.FileButton accept=".json" multiple={false} on.files={open(value)}>
          "Choose a file"
        </uploads.FileButton>
      </uploads.DropZone>
      if @is_refused {
        <p class="danger" role="alert">
          "That file isn’t a novel from this page, or it’s damaged."
        </p>
      }
      <button on.click={on.close()}>"Cancel"</button>
    </div>
  </dialog.Dialog>
}
