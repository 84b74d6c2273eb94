// What the writer has in front of her: a novel, open at a chapter.
import ./rules/reading
import ./rules/sample
import ./rules/web { Id, Pair }

pub var novel = sample.salt_ledger()
var wanted_chapter: Size = sample.opening_chapter

pub live story = @novel.story
pub live length = @story.chapters.size
pub live at: Size = min(@wanted_chapter, @length - 1)
pub live readings = reading.read_story(@story)
pub live here = @readings[@at]

pub fn name(id: Id) -> Text { @story.names[id] }

pub fn names(pair: Pair) -> Text { "{name(pair.low)} and {name(pair.high)}" }

pub fn go_to(chapter: Int) { @wanted_chapter = chapter.clamp(0, @length - 1) }

pub fn chapter_name(chapter: Size) -> Text {
  title = @story.chapters.get(chapter)?.title else ""
  if title.is_empty() { "Chapter {chapter + 1}" } else { "Chapter {chapter + 1}: {title}" }
}
