// What the writer's hand is doing on the board: moving a portrait, or drawing a tie with a pen.
import page
import extra/sortable/dragging
import widgets/shortcuts
import ./desk
import ./edits
import ./rules/chapter { Stance }
import ./rules/layout
import ./rules/novel { Spot, Spots }
import ./rules/web { Id, Pair }
import ./shelf

pub table Tool | label: Str | draws: Stance? {
  move         | "Move"     | none
  ally         | "Ally"     | :allies
  feud         | "Feud"     | :enemies
}

// A tie that's let go within this many pixels of a portrait's middle lands on it.
const reach = 42.0

// A key moves a portrait by this much of the board, in percent.
const stride = 4.0

// `spot` is where the pointer is, and `target` is who a tie would land on there.
pub data Grip { id: Id, spot: Spot, target: Id? = none }

pub var tool = Tool.move
pub var is_grouped = false
pub var grip: Grip? = none

// Who was clicked first with a pen, and is waiting for the other end of the tie.
pub var first_end: Id? = none

live drag =
  dragging.drag<Id>(on.lift: lift(value), on.follow: follow(), on.drop: drop(), on.cancel: let_go())

pub live is_busy = @drag.is_pressed or @grip is not none or @first_end is not none

live seats = if @is_grouped { layout.by_loyalty(desk.here.web, desk.here.verdict) } else { Map() }

// These are always in the same order, so that portraits glide and Tab goes through them alike.
live resting_spots =
  Map.of(desk.here.web.roll(), id => (id, @seats.get(id) else shelf.current.spots[id]))

// Where everyone on stage is drawn.
pub live spots: Spots = {
  var all = @resting_spots
  if @tool == :move and @grip is some(held) and all.has(held.id) { all[held.id] = held.spot }
  all
}

// A gesture doesn't carry over to another chapter, or outlast a change to the web that it began on.
// It does outlast a new title or name, which is saved by the very press that begins it.
task drop_stale_gesture {
  restart on shelf.number, desk.at, desk.length, desk.here.web

  let_go()
}

pub fn pick_up(chosen: Tool) {
  let_go()
  desk.end_spotlight()
  @tool = chosen
}

pub fn let_go() {
  @drag.stop()
  (@grip, @first_end) = (none, none)
}

pub fn group_by_loyalty(is_wanted: Bool) {
  let_go()
  @is_grouped = is_wanted
}

// While the page is placing the portraits, they can't be moved by hand.
pub fn press(id: Id, handle: EventHandle) {
  if @tool != :move or not @is_grouped { @drag.begin(id, handle, on_handle: true) }
}

// Shift and an arrow move a portrait, since the arrows alone turn the page.
pub fn nudge(id: Id, key: KeyEvent) {
  (across, down) = match (shortcuts.keys_of(key) else return) {
    "shift+left" => (-stride, 0.0)
    "shift+right" => (stride, 0.0)
    "shift+up" => (0.0, -stride)
    "shift+down" => (0.0, stride)
    else => return
  }

  key.prevent_default()
  if @is_grouped { return }
  from = shelf.current.spots[id]
  edits.move(id, Spot.near(from.x + across, from.y + down))
}

pub fn click(id: Id) {
  if @tool == :move { return desk.select(:person(id)) }
  desk.end_spotlight()
  first = copy @first_end else {
    @first_end = id
    return
  }

  @first_end = none
  join(first, id)
}

fn lift(id: Id) {
  desk.end_spotlight()
  (@grip, @first_end) = (Grip { id, spot: @resting_spots[id] }, none)
  follow()
}

fn follow() {
  id = @grip?.id else return
  board = page.rect("#board") else return
  x = (@drag.pointer.x - board.x) * 100.0 / board.width
  y = (@drag.pointer.y - board.y) * 100.0 / board.height
  @grip = if @tool == :move {
    Grip { id, spot: Spot.near(x, y) }
  } else {
    Grip {
      id,
      spot: Spot { x: x.clamp(0.0, 100.0), y: y.clamp(0.0, 100.0) },
      target: nearest(board, x, y),
    }
  }
}

fn nearest(board: page.Rect, x: F64, y: F64) -> Id? {
  var found: Id? = none, least = reach
  for id, spot in @resting_spots {
    pixels = ((spot.x - x) * board.width).hypot((spot.y - y) * board.height) / 100.0
    if pixels < least { (found, least) = (id, pixels) }
  }

  found
}

fn drop() {
  follow()
  held = replace(edit @grip, none) else return
  if @tool == :move {
    edits.move(held.id, held.spot)
  } else {
    join(held.id, held.target else return)
  }
}

// Drawing a tie that's already there leaves it alone, so that it keeps any note that it has.
fn join(one: Id, other: Id) {
  stance = @tool.draws else return
  if one == other or desk.here.web.bond(one, other) == stance.bond { return }
  edits.set_tie(Pair.of(one, other), stance)
}
