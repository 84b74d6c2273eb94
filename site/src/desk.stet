// What the writer has in front of her: a novel, open at a chapter.
import ./rules/linchpin { linchpin }
import ./rules/reading
import ./rules/wording
import ./rules/sample
import ./rules/story { Story }
import ./shelf
import ./rules/web { Id, Pair }

pub type Selection = person(Id) | tie(Pair)

var picked: Selection? = none
var wanted_chapter: Size = sample.opening_chapter
var spotlight = List<Id>()

pub live story = shelf.current.story
pub live length = @story.chapters.size
pub live at: Size = min(@wanted_chapter, @length - 1)
pub live readings = reading.read_story(@story)
pub live here = @readings[@at]
pub live slack = reading.slack_stretches(@readings)
pub live pivot = linchpin(@here.web)

// An undo or another tab may have deleted a character who was selected.
pub live selection: Selection? = match @picked {
  some(:person(id)) if @story.names.has(id) => @picked
  some(:tie(pair)) if @story.names.has(pair.low) and @story.names.has(pair.high) => @picked
  else => none
}

pub fn name(id: Id) -> Text { @story.names[id] }

pub fn names(pair: Pair) -> Text { wording.couple(@story.names, pair) }

pub fn go_to(chapter: Int) {
  @wanted_chapter = chapter.clamp(0, @length - 1)
  @spotlight = []
}

pub fn chapter_name(chapter: Size) -> Text {
  title = @story.chapters.get(chapter)?.title else ""
  if title.is_empty() { "Chapter {chapter + 1}" } else { "Chapter {chapter + 1}: {title}" }
}

pub fn listed(ids: [Id]) -> Text { wording.listed(@story.names, ids) }

// Picks out some characters on the board, or nobody if the list is empty.
pub fn light(ids: [Id]) { @spotlight = ids.list() }

pub fn is_dimmed(ids: [Id]) -> Bool {
  not @spotlight.is_empty() and not ids.all(id => @spotlight.has(id))
}

pub fn select(chosen: Selection?) {
  @picked = chosen
  @spotlight = []
}

// Turns to the first chapter that's no longer as it was, so that an undo is never made unseen.
pub fn show_change_from(before: Story) {
  if @selection is none { @picked = none }
  unchanged = before.chapters.common_prefix(@story.chapters).size
  go_to(if before.chapters == @story.chapters { @at } else { unchanged })
}
