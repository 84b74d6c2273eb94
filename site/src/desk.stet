// What the writer has in front of her: a novel, open at a chapter.
import ./rules/linchpin { linchpin }
import ./rules/reading
import ./rules/wording
import ./rules/sample
import ./rules/web { Id, Pair }

pub var novel = sample.salt_ledger()
var wanted_chapter: Size = sample.opening_chapter
var spotlight = List<Id>()

pub live story = @novel.story
pub live length = @story.chapters.size
pub live at: Size = min(@wanted_chapter, @length - 1)
pub live readings = reading.read_story(@story)
pub live here = @readings[@at]
pub live slack = reading.slack_stretches(@readings)
pub live pivot = linchpin(@here.web)

pub fn name(id: Id) -> Text { @story.names[id] }

pub fn names(pair: Pair) -> Text { wording.couple(@story.names, pair) }

pub fn go_to(chapter: Int) {
  @wanted_chapter = chapter.clamp(0, @length - 1)
  @spotlight = []
}

pub fn chapter_name(chapter: Size) -> Text {
  title = @story.chapters.get(chapter)?.title else ""
  if title.is_empty() { "Chapter {chapter + 1}" } else { "Chapter {chapter + 1}: {title}" }
}

pub fn listed(ids: [Id]) -> Text { wording.listed(@story.names, ids) }

// Picks out some characters on the board, or nobody if the list is empty.
pub fn light(ids: [Id]) { @spotlight = ids.list() }

pub fn is_dimmed(ids: [Id]) -> Bool {
  not @spotlight.is_empty() and not ids.all(id => @spotlight.has(id))
}
