// Where the next visit starts. A tab that's open keeps its own novel and chapter.
import json { Json }
import storage
import ./rules/sample

pub data Bookmark { novel: Int, chapter: Size }
Bookmark is Json

live slot = storage.slot(
  "bookmark",
  Bookmark { novel: 0, chapter: sample.opening_chapter },
  shows_notice: false,
)

pub live left_off = @slot.value

pub fn mark(novel: Int, chapter: Size) { @slot.set(Bookmark { novel, chapter }) }
