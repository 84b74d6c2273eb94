// The novels that are saved in this browser, and which of them is open in this tab.
import json
import storage
import widgets/toasts
import ./aside
import ./bookmark
import ./history
import ./rules/layout
import ./rules/library { Library }
import ./rules/novel { Novel }
import ./rules/salvage { Salvage }
import ./rules/sample
import ./rules/wording

// It's kept in `:unsent`, so that a writer's notes aren't lost if the browser is killed.
const key = "novels"

var wanted_number = bookmark.left_off.novel

// A saved text, and the sound novels in it.
data Stored { text: Text? = none, found: Library? = none, is_damaged: Bool = false }

// What this tab last read or wrote.
var stored = read(Storage.get(:unsent, key), none)

// The same novels, with any changes that are still waiting to be saved.
var held = @stored.shelf()

// Whether a save has failed since the writer last dismissed the warning.
var has_failed = false

live other_tabs = storage.watch(key, on.outside_change: catch_up())

task look_on_opening { catch_up() }

live is_waiting = @held.novels != @stored.shelf().novels
live damaged_text = if @stored.is_damaged { @stored.text } else { none }
pub live shows_warning = @has_failed and @is_waiting
pub live novels = @held.novels
pub live number = if @novels.has(@wanted_number) { @wanted_number } else { @novels.key_at(0) }

// A file that was edited by hand may lack some places. They're saved with the novel's next change.
pub live current = layout.with_everyone_placed(@novels[@number])

// A damaged text is offered even if there was no room to set it aside.
pub live unread_texts = if @damaged_text is some(text) and not aside.texts.has(text) {
  aside.texts.keys() + [text]
} else {
  aside.texts.keys()
}

pub fn open(wanted: Int) {
  @wanted_number = wanted
  history.clear()
}

pub fn dismiss_warning() { @has_failed = false }

pub fn add(added: Novel) -> Int {
  catch_up()
  var longer = copy @held
  place = longer.add(added)
  if store(longer) { return place }

  // Other tabs can't know of a novel that's waiting, so it takes a number that they won't reach.
  far_ahead = 1_000_000
  @held.skip_numbers(far_ahead + Random.below(far_ahead))
  @held.add(added)
}

pub fn remove(unwanted: Int) {
  catch_up()
  @held.remove(unwanted)
  store(@held)
}

// If the text is still the saved one, the novels on the shelf take its place first. Gives false,
// and discards nothing, if there's no room for that.
pub fn discard(text: Str) -> Bool {
  catch_up()
  if @damaged_text == text and not overwrite(@held) { return false }
  aside.discard(text)
  true
}

// This is for `history` alone. To change the open novel, call `history.commit`.
pub fn replace_current(changed: Novel) {
  // The change was made to the novel as this tab had it, so it comes before any news of other tabs.
  @held.update(@number, changed)
  catch_up()
  store(@held)
}

// A damaged text is saved over only once it has been set aside.
fn store(wanted: Library) -> ignorable Bool {
  is_only_copy = @damaged_text is some(text) and not aside.texts.has(text)
  @has_failed = is_only_copy or not overwrite(wanted)
  not @has_failed
}

fn overwrite(wanted: Library) -> Bool {
  text = json.encode(wanted)
  if not Storage.set(:unsent, key, text) { return false }
  @stored = Stored { text, found: wanted }
  @held = wanted
  true
}

// Takes in what other tabs have saved. Every save begins with this, since a tab may miss the news.
fn catch_up() {
  text = Storage.get(:unsent, key)
  if text != @stored.text {
    // No tab removes the text, so the storage has been cleared, perhaps to make room.
    is_cleared = text is none and @is_waiting
    take_in(if is_cleared { Stored { found: @stored.found } } else { read(text, @stored.found) })
  }

  if @damaged_text is some(damaged) { aside.keep(damaged) }
}

fn take_in(latest: Stored) {
  (base, theirs) = (@stored.shelf(), latest.shelf())
  for place in @held.overruled(base, theirs) {
    title = (@held.novels.get(place) else base.novels[place]).label()
    toasts.show(wording.overruled(title, theirs.novels.has(place)), kind: :warning, duration: 0s)
  }

  @held = @held.merged_into(base, theirs)
  @stored = latest
  history.clear_if_stale()
}

// A tab goes on with the novels that it `knew`, where they can no longer be read.
fn read(saved: Text?, knew: Library?) -> Stored {
  text = saved else return Stored {}
  if salvage.read_whole(text) is some(whole) { return Stored { text, found: whole } }
  sound = Salvage.of(text).filled_from(knew).library()
  Stored { text, found: if sound is none { knew } else { sound }, is_damaged: true }
}

fn Stored.shelf(self) -> Library { @found else Library(sample.salt_ledger()) }
