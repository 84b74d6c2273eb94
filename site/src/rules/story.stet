// A cast and its chapters. Other files can change a story only through the methods here and in
// moving.stet, each of which is proved to leave the earlier chapters alone. Chapters are counted
// from 0.
import json { Json }
import unicode
import ./chapter {
  Chapter, Stance, add_up_alike, is_on_stage, latest_stance, people_after, ties_after, web_after,
}
import ./naming { NameProblem, free_name, is_free }
import ./story_v1 { StoryV1 }
import ./web { Id, Pair, Web }

part moving, proofs/story

pub type Story {
  pub readonly names: Map<Id, Text> = Map(),
  pub readonly chapters: List<Chapter> = [Chapter {}],
  pub readonly next_id: Id = 0,
}
  claim @chapters.size >= 1
  // Everyone who comes on stage has a name, and no number is given out twice.
  claim every chapter in @chapters {
    every id, enters in chapter.stage { not enters or @names.has(id) }
  }
  claim every id, _ in @names { id < @next_id }
  // No note lies in wait for a character who hasn't been created yet. A note from before someone
  // was deleted may outlive them, since it belongs to an earlier chapter.
  claim every chapter in @chapters { chapter.is_only_about_ids_below(@next_id) }
  // No name is blank, and no two are the same but for their case or the spaces round them.
  claim every _, name in @names { not unicode.name_key(name).is_empty() }
  // allow(slow-guard): a cast has tens of names, and at most some hundreds.
  claim every id, name in @names {
    every other, its in @names {
      other <= id or unicode.name_key(its) != unicode.name_key(name)
    }
  }

// Reading a story tests those claims, so a file can't bring in what the page would refuse.
pub Story is Json {
  version = 2
  fn upgrade(take old: StoryV1) -> Story {
    Story { names: old.mended_names(), chapters: old.mended_chapters(), next_id: old.next_id }
  }
}

pub fn Story.new(length: Size) -> Story {
  require length >= 1

  Story { chapters: List.filled(length, Chapter {}) }
}

pub fn Story.web_at(self, at: Size) -> Web {
  require at < @chapters.size

  // A chapter's own notes already count in it.
  claim every id, enters in @chapters[at].stage { result.people.has(id) == enters }

  web_after(@chapters[..at + 1])
}

// The web that a chapter opens with, which is empty for the first.
pub fn Story.web_before(self, at: Size) -> Web {
  require at < @chapters.size
  claim if at == 0 { result.ties.is_empty() } else { result == @web_at(at - 1) }

  web_after(@chapters[..at])
}

// A change never affects earlier chapters: they keep their notes, and their people keep their
// names. past.stet proves that they then keep their findings.
pub spec fn keeps_the_past(before: Story, after: Story, at: Size) -> Bool {
  at <= before.chapters.size
    and at <= after.chapters.size
    and identical(after.chapters[..at], before.chapters[..at])
    and every earlier in 0..at {
      every id, enters in before.chapters[earlier].stage {
        not enters or after.names.get(id) == before.names.get(id)
      }
    }
}

pub proof fn earlier_webs_stand(before: Story, after: Story, at: Size, earlier: Size) {
  require keeps_the_past(before, after, at) and earlier < at
  claim after.web_at(earlier) == before.web_at(earlier)
}

// A change to one chapter leaves all the others as they were, the later ones too.
spec fn keeps_other_chapters(before: Story, after: Story, at: Size) -> Bool {
  after.chapters.size == before.chapters.size and every other in 0..before.chapters.size {
    other == at or identical(after.chapters[other], before.chapters[other])
  }
}

spec fn keeps_the_cast(before: Story, after: Story) -> Bool {
  identical(after.names, before.names) and after.next_id == before.next_id
}

spec fn keeps_other_names(before: Story, after: Story, id: Id) -> Bool {
  every other: Id {
    other == id or after.names.get(other) == before.names.get(other)
  }
}

// The stance holds from this chapter until the next note about the same pair. If it only repeats
// what came before, the chapter is left with no note about them. This is for a change by hand.
pub fn Story.note_tie_unless_repeated(edit self, at: Size, pair: Pair, stance: Stance) {
  require at < @chapters.size and @names.has(pair.low) and @names.has(pair.high)
  claim keeps_the_past(old self, self, at)
  claim keeps_other_chapters(old self, self, at) and keeps_the_cast(old self, self)
  claim latest_stance(@chapters[..at + 1], pair) == stance
  claim @chapters[at].is_same_but_for_tie((old @chapters)[at], pair)

  if ties_after(@chapters[..at]).get(pair) == stance.bond {
    @chapters[at].ties.swap_remove(pair)
  } else {
    @chapters[at].ties[pair] = stance
  }
}

// This is for a trial's step. A note that repeats what came before still stops an earlier change.
pub fn Story.note_tie_even_if_repeated(edit self, at: Size, pair: Pair, stance: Stance) {
  require at < @chapters.size and @names.has(pair.low) and @names.has(pair.high)
  claim keeps_the_past(old self, self, at)
  claim keeps_other_chapters(old self, self, at) and keeps_the_cast(old self, self)
  claim @chapters[at].ties.get(pair) == stance
  claim @chapters[at].is_same_but_for_tie((old @chapters)[at], pair)

  @chapters[at].ties[pair] = stance
}

pub fn Story.remove_tie_note(edit self, at: Size, pair: Pair) {
  require at < @chapters.size
  claim keeps_the_past(old self, self, at)
  claim keeps_other_chapters(old self, self, at) and keeps_the_cast(old self, self)
  claim not @chapters[at].ties.has(pair)
  claim latest_stance(@chapters[..at + 1], pair) == latest_stance(@chapters[..at], pair)
  claim @chapters[at].is_same_but_for_tie((old @chapters)[at], pair)

  @chapters[at].ties.swap_remove(pair)
}

// A change to someone's presence reaches just as far as their sheet says: up to their next note.
spec fn holds_until_next_note(
  before: Story,
  after: Story,
  at: Size,
  id: Id,
  is_present: Bool,
) -> Bool {
  at < before.chapters.size
    and after.chapters.size == before.chapters.size
    and every later in at..before.chapters.size {
      is_reached = later < (before.next_stage_note(at, id) else before.chapters.size)
      is_on_stage(after.chapters[..later + 1], id)
        == if is_reached { is_present } else { is_on_stage(before.chapters[..later + 1], id) }
    }
}

pub fn Story.set_on_stage(edit self, at: Size, id: Id, is_present: Bool) {
  require at < @chapters.size and @names.has(id)
  claim keeps_the_past(old self, self, at)
  claim keeps_other_chapters(old self, self, at) and keeps_the_cast(old self, self)
  claim is_on_stage(@chapters[..at + 1], id) == is_present
  claim holds_until_next_note(old self, self, at, id, is_present)
  claim @chapters[at].is_same_but_for_entrance((old @chapters)[at], id)

  if people_after(@chapters[..at]).has(id) == is_present {
    @chapters[at].stage.swap_remove(id)
  } else {
    @chapters[at].stage[id] = is_present
  }

  proof presence_carries_on(old self, self, at, id)
}

pub fn Story.remove_stage_note(edit self, at: Size, id: Id) {
  require at < @chapters.size
  claim keeps_the_past(old self, self, at)
  claim keeps_other_chapters(old self, self, at) and keeps_the_cast(old self, self)
  claim not @chapters[at].stage.has(id)
  claim @chapters[at].is_same_but_for_entrance((old @chapters)[at], id)
  claim holds_until_next_note(
    old self,
    self,
    at,
    id,
    at > 0 and (old self).web_at(at - 1).people.has(id),
  )

  @chapters[at].stage.swap_remove(id)
}

// Adds a character, who enters in this chapter.
pub fn Story.introduce(edit self, at: Size, name: Str) -> Id {
  require at < @chapters.size
  claim keeps_the_past(old self, self, at)
  claim keeps_other_chapters(old self, self, at)
  claim if fails { identical(self, old self) }
  claim if succeeds {
    not (old @names).has(result)
      and @names.get(result) == unicode.trim(name)
      and keeps_other_names(old self, self, result)
      and is_on_stage(@chapters[..at + 1], result)
      and @chapters[at].is_same_but_for_entrance((old @chapters)[at], result)
  }

  // Nobody is born with a tie, or with an exit already noted.
  claim if succeeds {
    every chapter in old @chapters {
      not chapter.stage.has(result) and every pair, _ in chapter.ties { not pair.has(result) }
    }
  }

  claim succeeds == (is_free(old @names, name, old @next_id) and old @next_id < Int.max_value())
  claim never panics

  id = @next_id
  tidy = free_name(@names, name, id)
  @next_id = id.checked_add(1) else fail NameProblem.no_room
  @names[id] = tidy
  @chapters[at].stage[id] = true
  id
}

// A name is a label, and not an event in the story, so it's the same in every chapter.
pub fn Story.rename(edit self, id: Id, name: Str) {
  require @names.has(id)
  claim identical(@chapters, old @chapters) and keeps_other_names(old self, self, id)
  claim if fails { identical(self, old self) } else { @names.get(id) == unicode.trim(name) }
  claim succeeds == is_free(old @names, name, id)

  @names[id] = free_name(@names, name, id)
}

pub fn Story.appears_before(self, at: Size, id: Id) -> Bool {
  require at < @chapters.size

  @chapters[..at].any(chapter => chapter.stage.get(id) == true)
}

// Deleting someone who has already appeared would change an earlier chapter, so that's refused.
pub fn Story.delete(edit self, at: Size, id: Id) -> ignorable Bool {
  require at < @chapters.size
  claim keeps_the_past(old self, self, at)
  claim result == every earlier in 0..at { (old @chapters)[earlier].stage.get(id) != true }
  claim if result { not @names.has(id) } else { identical(self, old self) }
  claim keeps_other_names(old self, self, id) and @chapters.size == old @chapters.size
  claim if result {
    every later in at..@chapters.size {
      @chapters[later].is_same_without((old @chapters)[later], id)
    }
  }

  if @appears_before(at, id) { return false }
  for later in at..@chapters.size {
    invariant every index, chapter in @chapters {
      every other, enters in chapter.stage {
        not enters or (@names.has(other) and (other != id or index >= later))
      }
    }

    invariant every done in at..later { @chapters[done].is_same_without((old @chapters)[done], id) }
    invariant identical(@chapters[later..], (old @chapters)[later..])

    @chapters[later].forget(id)
  }

  @names.swap_remove(id)
  true
}

pub fn Story.retitle(edit self, at: Size, title: Str) {
  require at < @chapters.size
  claim keeps_the_past(old self, self, at)
  claim keeps_other_chapters(old self, self, at) and keeps_the_cast(old self, self)
  claim identical(@chapters[at], Chapter { ..(old @chapters)[at], title: @chapters[at].title })

  @chapters[at].title = unicode.trim(title)
}

// The new chapter becomes chapter `at`, and nothing changes in it.
pub fn Story.insert_chapter(edit self, at: Size) {
  require at <= @chapters.size
  claim keeps_the_past(old self, self, at) and keeps_the_cast(old self, self)
  claim @chapters.size == old @chapters.size + 1 and @chapters[at] == Chapter {}
  claim identical(@chapters[at + 1..], (old @chapters)[at..])
  claim every later in at..old @chapters.size { @web_at(later + 1) == (old self).web_at(later) }

  @chapters.insert(at, Chapter {})
  prove every later in at..old @chapters.size {
    @web_at(later + 1) == (old self).web_at(later)
  } by {
    later_webs_stand(old self, at, self, at + 1, later + 1 - at)
    webs_agree(self, later + 1, old self, later)
  }
}

// What happened in the chapter now happens in the next one, so the later webs stay as they were.
pub fn Story.remove_chapter(edit self, at: Size) {
  require at < @chapters.size and @chapters.size > 1
  claim keeps_the_past(old self, self, at) and keeps_the_cast(old self, self)
  claim @chapters.size == old @chapters.size - 1
  claim if at < @chapters.size {
    @chapters[at].does_both((old @chapters)[at], (old @chapters)[at + 1])
      and identical(@chapters[at + 1..], (old @chapters)[at + 2..])
  }

  claim every later in at..@chapters.size { @web_at(later) == (old self).web_at(later + 1) }

  removed = @chapters.remove(at)
  if at < @chapters.size { @chapters[at] = removed.merged_into(@chapters[at]) }
  prove every later in at..@chapters.size { @web_at(later) == (old self).web_at(later + 1) } by {
    merged_chapters_add_up_alike(old self, self, at)
    later_webs_stand(old self, at + 2, self, at + 1, later - at)
    webs_agree(self, later, old self, later + 1)
  }
}

// The chapters that have a note about this pair, and what each says.
pub fn Story.notes_on(self, pair: Pair) -> List<(Size, Stance)> {
  var notes = List<(Size, Stance)>()
  for at, chapter in @chapters {
    if chapter.ties.get(pair) is some(stance) { notes.push((at, stance)) }
  }

  notes
}

pub fn Story.next_tie_note(self, at: Size, pair: Pair) -> Size? {
  require at < @chapters.size
  claim if result is some(next) {
    at < next < @chapters.size and @chapters[next].ties.has(pair)
  }

  claim every between in at + 1..(result else @chapters.size) {
    not @chapters[between].ties.has(pair)
  }

  at + 1 + try @chapters[at + 1..].find_where(chapter => chapter.ties.has(pair))
}

// Each entrance and exit that's noted for someone, in order, whether or not it changes anything.
pub fn Story.stage_notes_on(self, id: Id) -> List<(Size, Bool)> {
  claim every note in result { @chapters.get(note.0)?.stage.get(id) == note.1 }
  claim every at, chapter in @chapters {
    if chapter.stage.get(id) is some(enters) { result.has((at, enters)) }
  }

  claim every index in 1..result.size { result[index - 1].0 < result[index].0 }

  var notes = List<(Size, Bool)>()
  for at, chapter in @chapters {
    if chapter.stage.get(id) is some(enters) { notes.push((at, enters)) }
  }

  notes
}

pub fn Story.next_stage_note(self, at: Size, id: Id) -> Size? {
  require at < @chapters.size
  claim if result is some(next) { at < next < @chapters.size and @chapters[next].stage.has(id) }
  claim every between in at + 1..(result else @chapters.size) {
    not @chapters[between].stage.has(id)
  }

  at + 1 + try @chapters[at + 1..].find_where(chapter => chapter.stage.has(id))
}

pub fn Story.first_entrance(self, id: Id) -> Size? {
  @chapters.find_where(chapter => chapter.stage.get(id) == true)
}
