// One of the notes that a sheet lists. It turns to its chapter, and only there can it be removed.
import ../desk

pub view Note(
  at: Size,
  link: Str,
  removal: Str = "Remove this note",
  is_fixed: Bool = false,
  children: view(),
  on.remove,
) {
  <div class="note">
    <strong>children()</strong>
    <button class="link" id="note-{at + 1}" on.click={desk.go_to(at)}>{link}</button>
    if at == desk.at {
      <button class="ghost small end" disabled={is_fixed} on.click={on.remove()}>{removal}</button>
    }
  </div>
}
