// What the writer has in front of her: a novel, open at a chapter, and what it comes to.
import ./rules/linchpin { Reversal, linchpin, with_reversal }
import ./rules/reading
import ./rules/story { Story }
import ./rules/web { Id, Pair }
import ./rules/wording
import ./shelf

pub type Selection = person(Id) | tie(Pair)

var wanted_chapter: Size = shelf.bookmark.chapter
var picked: Selection? = none
var spotlight = List<Id>()
var is_imagining = false

// The story as it's saved.
pub live written = shelf.current.story
pub live written_readings = reading.read_story(@written)
pub live length = @written.chapters.size
pub live at: Size = min(@wanted_chapter, @length - 1)
pub live pivot = linchpin(@written_readings[@at].web)

// The reversal that's being tried out, which shows everywhere but isn't saved.
pub live imagined: Reversal? = if @is_imagining { @pivot?.reversal } else { none }

// The story as it's shown.
pub live story = if @imagined is some(reversal) {
  with_reversal(@written, @at, reversal.pair)
} else {
  @written
}

pub live readings = if @imagined is none { @written_readings } else { reading.read_story(@story) }
pub live here = @readings[@at]
pub live slack = reading.slack_stretches(@readings)
pub live stalled = reading.stalled_stretches(@readings)

// An undo or another tab may have deleted a character who was selected.
pub live selection: Selection? = match @picked {
  some(:person(id)) if @written.names.has(id) => @picked
  some(:tie(pair)) if @written.names.has(pair.low) and @written.names.has(pair.high) => @picked
  else => none
}

task keep_bookmark {
  restart on shelf.number, @at

  shelf.mark(@at)
}

// Another tab may delete the open novel, and then a different one takes its place.
task drop_stale_selection {
  restart on shelf.number

  select(none)
}

pub fn name(id: Id) -> Text { @written.names[id] }

pub fn names(pair: Pair) -> Text { wording.couple(@written.names, pair) }

pub fn listed(ids: [Id]) -> Text { wording.listed(@written.names, ids) }

pub fn open(novel_number: Int) {
  shelf.open(novel_number)
  select(none)
  go_to(0)
}

pub fn go_to(chapter: Int) {
  @wanted_chapter = chapter.clamp(0, @length - 1)
  settle()
}

// Turns to the first chapter that's no longer as it was, so that an undo is never made unseen.
pub fn show_change_from(before: Story) {
  if @selection is none { @picked = none }
  unchanged = before.chapters.common_prefix(@written.chapters).size
  go_to(if before.chapters == @written.chapters { @at } else { unchanged })
}

pub fn select(chosen: Selection?) {
  @picked = chosen
  settle()
}

// Picks out some characters on the board, or nobody if the list is empty.
pub fn light(ids: [Id]) { @spotlight = ids.list() }

// Whether the portrait, tie or triangle of these characters fades back. Selecting someone fades
// the lines that aren't theirs, so that they can be followed through a crowd.
pub fn is_dimmed(ids: [Id]) -> Bool {
  if not @spotlight.is_empty() { return not ids.all(id => @spotlight.has(id)) }
  @selection is some(:person(id)) and ids.size > 1 and not ids.has(id)
}

pub fn imagine() { (@is_imagining, @spotlight) = (true, []) }

// Goes back to the story as it's written, with nobody picked out.
pub fn settle() { (@is_imagining, @spotlight) = (false, []) }
