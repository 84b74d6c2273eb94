// Merges what other tabs have saved with this tab's novels.
import widgets/toasts
import ./rules/library { Library }
import ./rules/wording
import ./stored

// Reads the stored text again, and gives what `held` becomes with that news. Where both have
// changed a novel, the other tab's version wins, and the writer is told.
pub fn take_in(held: Library) -> Library {
  base = stored.novels()
  stored.read_again(held.novels != base.novels)
  theirs = stored.novels()
  for number in held.overruled(base, theirs) {
    title = (held.novels.get(number) else base.novels[number]).label()
    toasts.show(wording.overruled(title, theirs.novels.has(number)), kind: :warning, duration: 0s)
  }

  held.merged_into(base, theirs)
}
