// The changes that a writer can make. Each is made in the open chapter.
import ./desk
import ./rules/chapter { Stance }
import ./rules/novel { Novel }
import ./rules/web { Pair }
import ./shelf

fn change<E>(make_change: fn(edit Novel) fails E) fails E {
  var changed = copy shelf.current
  make_change(edit changed)
  shelf.save(changed)
  desk.light([])
}

pub fn set_tie(pair: Pair, stance: Stance) { change(it => it.story.set_tie(desk.at, pair, stance)) }

pub fn undo() {
  before = copy desk.story
  shelf.undo()
  desk.show_change_from(before)
}

pub fn redo() {
  before = copy desk.story
  shelf.redo()
  desk.show_change_from(before)
}
