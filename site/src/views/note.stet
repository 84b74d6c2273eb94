// One of the notes that a sheet lists. It turns to its chapter, and only there can it be removed.
import ../desk

pub view Note(at: Size, link: Str, children: view(), on.remove) {
  <div class="note">
    <strong>children()</strong>
    <button class="link" on.click={desk.go_to(at)}>{link}</button>
    if at == desk.at {
      <button class="ghost small end" on.click={on.remove()}>"Remove this note"</button>
    }
  </div>
}
