// Keeps each saved text that couldn't be read within the writer's reach, until she discards it.
import ./aside
import ./rules/library { Library }
import ./stored

// The stored text, if it's damaged and there has been no room to set a copy aside.
pub live uncopied: Text? = if stored.damaged_text is some(text) and not aside.texts.has(text) {
  text
} else {
  none
}

pub live unread_texts = if @uncopied is some(text) {
  aside.texts.keys() + [text]
} else {
  aside.texts.keys()
}

pub fn set_aside() {
  if stored.damaged_text is some(text) { aside.keep(text) }
}

// If the text is still the stored one, the novels on the shelf are written over it first. Gives
// false, and discards nothing, if there's no room for that.
pub fn discard(text: Str, on_shelf: Library) -> Bool {
  if stored.damaged_text == text and not stored.overwrite(on_shelf) { return false }
  aside.discard(text)
  true
}
