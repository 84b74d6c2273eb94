// The changes that a writer can make. One to the story is made in the open chapter.
import unicode
import widgets/toasts
import ./damage
import ./desk
import ./history
import ./rules/chapter { Stance, ties_after }
import ./rules/layout
import ./rules/novel { Novel, Spot }
import ./rules/web { Id, Pair }
import ./rules/wording
import ./shelf

// A trial is laid over the novel as it stands. The controls that would change that are disabled,
// and this answers the keys and anything else that gets past them.
pub fn must_wait() -> Bool {
  if desk.is_trying { toasts.show(wording.waiting_for_trial) }
  desk.is_trying
}

fn change<E>(make_change: fn(edit Novel) fails E) fails E {
  if must_wait() { return }
  var changed = copy shelf.current
  make_change(edit changed)
  history.commit(changed, desk.at)
  desk.end_spotlight()
}

pub fn set_tie(pair: Pair, stance: Stance) {
  if desk.is_trying { return desk.add_step(pair, stance) }
  change(it => it.story.note_tie_unless_repeated(desk.at, pair, stance))
}

// A trial can't take a note away, so there a step carries on the tie from the chapter before.
pub fn remove_tie_note(pair: Pair) {
  if desk.is_trying {
    before = ties_after(desk.story.chapters[..desk.at]).get(pair)
    return desk.add_step(pair, Stance.of(before))
  }

  change(it => it.story.remove_tie_note(desk.at, pair))
}

pub fn move_tie_note(pair: Pair, from: Size, to: Int) {
  change(it => it.story.move_tie_note(desk.at, pair, from, to))
}

pub fn undo() {
  if must_wait() { return }
  before = copy desk.written
  history.undo()
  desk.show_change_from(before)
}

pub fn redo() {
  if must_wait() { return }
  before = copy desk.written
  history.redo()
  desk.show_change_from(before)
}

pub fn introduce(name: Str) {
  change(it => {
    id = it.story.introduce(desk.at, name)
    it.spots[id] = layout.free_spot(it.spots.values())
  })
}

pub fn rename(id: Id, name: Str) { change(it => it.story.rename(id, name)) }

pub fn set_on_stage(id: Id, is_present: Bool) {
  change(it => it.story.set_on_stage(desk.at, id, is_present))
}

pub fn remove_stage_note(id: Id) { change(it => it.story.remove_stage_note(desk.at, id)) }

pub fn delete(id: Id) {
  change(it => if it.story.delete(desk.at, id) { it.spots.swap_remove(id) })
}

pub fn retitle_chapter(at: Size, title: Str) { change(it => it.story.retitle(at, title)) }

pub fn insert_chapter(at: Size) {
  change(it => it.story.insert_chapter(at))
  desk.go_to(at)
}

pub fn remove_chapter() { change(it => it.story.remove_chapter(desk.at)) }

// A spot on the board is no part of the story, so it's saved at once and any trial goes on.
pub fn move(id: Id, spot: Spot) {
  trial = copy desk.trial
  var moved = copy shelf.current
  moved.spots[id] = spot
  history.commit(moved, desk.at)

  // Another tab's version may have won, and then the trial is dropped.
  if shelf.current == moved { desk.try_out(trial) }
}

pub fn keep_trial() {
  start = desk.trial.start() else return
  kept = Novel { ..shelf.current, story: desk.story }
  desk.end_trial()
  history.commit(kept, start)
}

pub fn retitle_novel(title: Str) { change(it => it.title = unicode.trim(title)) }

pub fn start_novel(added: Novel) { desk.open(shelf.add(added)) }

pub fn delete_novel(number: Int) {
  shelf.remove(number)
  desk.open(shelf.number)
}

// Gives false, and discards nothing, if the storage is too full.
pub fn discard_unread(text: Str) -> Bool {
  shelf.catch_up()
  damage.discard(text, shelf.held)
}
