// The novels that this tab holds, and which of them is open. A change shows at once, and is saved
// as soon as there's room. To make one, call `add` or `remove` for a whole novel, and
// `history.commit` for anything in the open one.
import storage
import ./bookmark
import ./damage
import ./history
import ./other_tabs
import ./rules/layout
import ./rules/library { Library }
import ./rules/novel { Novel }
import ./stored
import ./warning

var wanted_number = bookmark.left_off.novel

// The stored novels, with any changes that are still waiting to be saved.
pub var held = stored.novels()

live watcher = storage.watch(stored.key, on.outside_change: catch_up())

task look_on_opening { catch_up() }

pub live novels = @held.novels
pub live has_changes_waiting = @novels != stored.novels().novels
pub live number = if @novels.has(@wanted_number) { @wanted_number } else { @novels.key_at(0) }

// A file that was edited by hand may lack some spots. They're saved with the novel's next change.
pub live current = layout.with_spots_for_everyone(@novels[@number])

pub fn open(wanted: Int) {
  @wanted_number = wanted
  history.clear()
}

// Gives the new novel's number.
pub fn add(added: Novel) -> Int {
  catch_up()
  var longer = copy @held
  its_number = longer.add(added)
  if save(longer) {
    @held = longer
    return its_number
  }

  // Other tabs can't know of a novel that's waiting, so it takes a number that they won't reach.
  far_ahead = 1_000_000
  @held.skip_numbers(far_ahead + Random.below(far_ahead))
  @held.add(added)
}

pub fn remove(unwanted: Int) {
  catch_up()
  @held.remove(unwanted)
  save(@held)
}

// This is for `history` alone.
pub fn replace_current(changed: Novel) {
  // The change was made to the novel as this tab had it, so it comes before any news of other tabs.
  @held.update(@number, changed)
  catch_up()
  save(@held)
}

// Takes in what other tabs have saved. Every save needs this first, since a tab may miss the news.
pub fn catch_up() {
  if stored.is_out_of_date() {
    @held = other_tabs.take_in(@held)
    history.clear_if_stale()
  }

  damage.set_aside()
}

// A damaged text is saved over only once it has a copy.
fn save(wanted: Library) -> ignorable Bool {
  has_worked = damage.uncopied is none and stored.overwrite(wanted)
  warning.after_save(has_worked)
  has_worked
}
