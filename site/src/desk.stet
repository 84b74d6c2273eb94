// What the writer has in front of her: a novel, open at a chapter, and what it comes to.
import widgets/toasts
import ./bookmark
import ./rules/chapter { Stance }
import ./rules/linchpin as linchpins
import ./rules/novel { Novel }
import ./rules/reading
import ./rules/story { Story }
import ./rules/trial { Position, Trial }
import ./rules/web { Id, Pair }
import ./rules/wording
import ./shelf

pub type Selection = person(Id) | tie(Pair)

// A trial, with the novel that it's laid over and that novel's number.
data Begun { trial: Trial, number: Int, novel: Novel }

var wanted_chapter: Size = bookmark.left_off.chapter
var picked: Selection? = none
var spotlight = List<Id>()
var begun: Begun? = none

// The story as it's saved.
pub live written = shelf.current.story
pub live written_readings = reading.read_story(@written)
pub live length = @written.chapters.size
pub live at: Size = min(@wanted_chapter, @length - 1)

// A trial counts for nothing from the moment that its novel is changed under it, or closed.
live is_stale = @begun is some(it) and (it.number != shelf.number or it.novel != shelf.current)

// The steps that are being tried out, which show everywhere but aren't saved.
pub live trial = if @begun is some(it) and not @is_stale { it.trial } else { Trial() }
pub live is_trying = not @trial.steps.is_empty()

// The story as it's shown.
pub live story = @trial.laid_over(@written)
pub live readings = if @is_trying { reading.read_story(@story) } else { @written_readings }
pub live here = @readings[@at]
pub live linchpin = linchpins.linchpin(@here.web)
pub live slack = reading.slack_stretches(@readings)
pub live stalled = reading.stalled_stretches(@readings)

// An undo or another tab may have deleted a character who was selected.
pub live selection: Selection? = match @picked {
  some(:person(id)) if @written.names.has(id) => @picked
  some(:tie(pair)) if @written.names.has(pair.low) and @written.names.has(pair.high) => @picked
  else => none
}

task keep_bookmark {
  restart on shelf.number, @at

  bookmark.mark(shelf.number, @at)
}

// Another tab may delete the open novel, and then a different one takes its place.
task drop_stale_selection {
  restart on shelf.number

  select(none)
}

// Otherwise it would come back when the novel did.
task drop_stale_trial {
  run while @is_stale

  // The writer is in the other tab just now, so this stays until she has seen it.
  if @begun?.number == shelf.number {
    toasts.show("The trial was dropped, since another tab changed this novel.", duration: 0s)
  }

  @begun = none
}

pub fn name(id: Id) -> Text { @written.names[id] }

pub fn names(pair: Pair) -> Text { wording.couple(@written.names, pair) }

pub fn listed(ids: [Id]) -> Text { wording.listed(@written.names, ids) }

pub fn open(novel_number: Int) {
  shelf.open(novel_number)
  select(none)
  go_to(0)
}

pub fn go_to(chapter: Int) {
  @wanted_chapter = chapter.clamp(0, @length - 1)
  end_spotlight()
}

// Turns to the first chapter that's no longer as it was, so that an undo is never made unseen.
pub fn show_change_from(before: Story) {
  if @selection is none { @picked = none }
  unchanged = before.chapters.common_prefix(@written.chapters).size
  go_to(if before.chapters == @written.chapters { @at } else { unchanged })
}

pub fn select(chosen: Selection?) {
  @picked = chosen
  end_spotlight()
}

// Picks out some characters on the board.
pub fn light(ids: [Id]) { @spotlight = ids.list() }

// Whether the portrait, tie or triangle of these characters fades back. Selecting someone fades
// the lines that aren't theirs, so that they can be followed through a crowd.
pub fn is_dimmed(ids: [Id]) -> Bool {
  if not @spotlight.is_empty() { return not ids.all(id => @spotlight.has(id)) }
  @selection is some(:person(id)) and ids.size > 1 and not ids.has(id)
}

pub fn end_spotlight() { @spotlight = [] }

pub fn has_step(pair: Pair) -> Bool { @trial.steps.has(Position { at: @at, pair }) }

// Starts a trial in the open chapter, or adds to the one that's begun.
pub fn add_step(pair: Pair, stance: Stance) {
  var longer = copy @trial
  longer.add(Position { at: @at, pair }, stance)
  try_out(longer)
}

pub fn drop_step(position: Position) {
  var shorter = copy @trial
  shorter.drop(position)
  try_out(shorter)
}

pub fn end_trial() { try_out(Trial()) }

// Lays these steps over the open novel as it now is.
pub fn try_out(take wanted: Trial) {
  @begun = if wanted.steps.is_empty() {
    none
  } else {
    Begun { trial: wanted, number: shelf.number, novel: shelf.current }
  }

  end_spotlight()
}
