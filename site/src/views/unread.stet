// A notice for each saved text that couldn't be read, which stays until the writer discards it.
import browser
import icons { Icon }
import widgets/dialog
import widgets/toasts
import ../damage
import ../edits
import ../rules/salvage { Salvage }
import ../rules/wording

pub view UnreadNotices() {
  if not damage.unread_texts.is_empty() {
    <div class="notices" id="unreadable">
      for text in damage.unread_texts { <Notice text={text}/> }
    </div>
  }
}

view Notice(text: Str) {
  <div class="alert danger" role="alert">
    <p>{wording.unread_notice(Salvage.of(text).unread())}</p>
    <button class="small outlined" on.click={Files.download(File([text], "Unread novels.json"))}>
      <Icon name={icons.download}/>"Download the saved text"
    </button>
    <button class="small outlined" on.click={discard(text)}>"Discard…"</button>
  </div>
}

action discard(text: Text) {
  skip if running

  is_sure = await dialog.confirm(
    "Discard the text that couldn’t be read?",
    detail: "This can’t be undone, so download it first if you may want it. The novels in your menu stay.",
    accept: "Discard",
    is_destructive: true,
  )

  if is_sure and not edits.discard_unread(text) {
    toasts.show("The text wasn’t discarded, since this browser’s storage is full.", kind: :error)
  }
}
