// A story as the first release saved it. That release would open a file with blank or repeated
// names, or with notes about nobody, so a browser may still hold one. Such a story is mended as
// it's read, since refusing it would take every other novel on the shelf with it.
import json { Json }
import unicode
import ./chapter { Chapter }
import ./web { Id, Pair }

pub type StoryV1 {
  names: Map<Id, Text> = Map(),
  chapters: List<Chapter> = [Chapter {}],
  pub readonly next_id: Id = 0,
}
  claim @chapters.size >= 1
  claim every chapter in @chapters {
    every id, enters in chapter.stage { not enters or @names.has(id) }
  }
  claim every id, _ in @names { id < @next_id }

pub StoryV1 is Json

// A blank name becomes a question mark, and a repeated one gains them until it's unlike the rest.
pub fn StoryV1.mended_names(self) -> Map<Id, Text> {
  claim are_fit(result)
  claim every id: Id { result.has(id) == @names.has(id) }
  claim if are_fit(@names) { result == @names }

  var mended = Map<Id, Text>()
  for id, name in @names {
    invariant are_fit(mended)
    invariant every other: Id {
      mended.has(other) == (@names.has(other) and not _rest.has(other))
    }

    invariant if are_fit(@names) {
      every other, its in mended { @names.get(other) == its }
    }

    var wanted = copy name
    while not is_new(mended, unicode.name_key(wanted)) {
      invariant if are_fit(@names) { wanted == name }

      wanted.add("?")
    }

    mended[id] = wanted
  }

  mended
}

spec fn are_fit(names: Map<Id, Text>) -> Bool {
  every id, name in names {
    not unicode.name_key(name).is_empty() and every other, its in names {
      other == id or unicode.name_key(its) != unicode.name_key(name)
    }
  }
}

fn is_new(names: Map<Id, Text>, key: Str) -> Bool {
  not key.is_empty() and names.all((_, name) => unicode.name_key(name) != key)
}

// Only the notes about numbers that nobody has had yet are dropped.
pub fn StoryV1.mended_chapters(self) -> List<Chapter> {
  claim result.size == @chapters.size
  claim every at, chapter in result {
    before = @chapters[at]
    chapter.title == before.title
      and (every id: Id {
        chapter.stage.get(id) == if id < @next_id { before.stage.get(id) } else { none }
      })
      and every pair: Pair {
        chapter.ties.get(pair) == if pair.high < @next_id { before.ties.get(pair) } else { none }
      }
  }

  @chapters.map(chapter => Chapter {
    ..chapter,
    ties: chapter.ties.filter((pair, _) => pair.high < @next_id),
    stage: chapter.stage.filter((id, _) => id < @next_id),
  })
}
