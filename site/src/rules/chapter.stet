// A chapter notes only what changes in it. The web at any point is what the chapters up to there
// add up to, so it's worked out without sight of the later ones.
import json { Json }
import ./web { Bond, Id, Pair, Web }

// What a note can say about two characters.
pub table Stance | bond: Bond? {
  allies         | :allies
  enemies        | :enemies
  untied         | none
}

pub Stance is Json

pub fn Stance.of(bond: Bond?) -> Stance {
  claim result.bond == bond

  match bond {
    some(:allies) => :allies
    some(:enemies) => :enemies
    none => :untied
  }
}

// `stage` has true for a character who enters, and false for one who leaves.
pub data Chapter { title: Text = "", ties: Map<Pair, Stance> = Map(), stage: Map<Id, Bool> = Map() }
pub Chapter is Json

pub fn Chapter.is_only_about_ids_below(self, limit: Id) -> Bool {
  @stage.all((id, _) => id < limit) and @ties.all((pair, _) => pair.high < limit)
}

// The latest note about a pair is the one that holds.
pub spec fn latest_stance(chapters: [Chapter], pair: Pair) -> Stance {
  last = chapters.last() else return :untied
  last.ties.get(pair) else latest_stance(chapters[..chapters.size - 1], pair)
}

pub spec fn is_on_stage(chapters: [Chapter], id: Id) -> Bool {
  claim if result {
    any chapter in chapters { chapter.stage.get(id) == true }
  }

  last = chapters.last() else return false
  last.stage.get(id) else is_on_stage(chapters[..chapters.size - 1], id)
}

pub spec fn add_up_alike(one: [Chapter], other: [Chapter]) -> Bool {
  (every pair: Pair { latest_stance(one, pair) == latest_stance(other, pair) })
    and every id: Id { is_on_stage(one, id) == is_on_stage(other, id) }
}

// The web at the end of these chapters. A tie sleeps while either character is off stage.
pub fn web_after(chapters: [Chapter]) -> Web {
  claim every id: Id { result.people.has(id) == is_on_stage(chapters, id) }
  claim every pair: Pair {
    is_awake = is_on_stage(chapters, pair.low) and is_on_stage(chapters, pair.high)
    result.ties.get(pair) == if is_awake { latest_stance(chapters, pair).bond } else { none }
  }

  Web(people_after(chapters), ties_after(chapters))
}

pub fn people_after(chapters: [Chapter]) -> Set<Id> {
  claim every id: Id { result.has(id) == is_on_stage(chapters, id) }

  var people = Set<Id>()
  for chapter in chapters { chapter.move_people(edit people) }

  people
}

// Every tie that stands after these chapters, including those that are asleep.
pub fn ties_after(chapters: [Chapter]) -> Map<Pair, Bond> {
  claim every pair: Pair { result.get(pair) == latest_stance(chapters, pair).bond }

  var ties = Map<Pair, Bond>()
  for chapter in chapters { chapter.turn_ties(edit ties) }

  ties
}

fn Chapter.move_people(self, edit people: Set<Id>) {
  claim every id: Id { people.has(id) == (@stage.get(id) else (old people).has(id)) }

  for id, enters in @stage {
    invariant every other: Id {
      is_done = @stage.has(other) and not _rest.has(other)
      people.has(other) == if is_done { @stage[other] } else { (old people).has(other) }
    }

    if enters { people.add(id) } else { people.swap_remove(id) }
  }
}

fn Chapter.turn_ties(self, edit ties: Map<Pair, Bond>) {
  claim every pair: Pair {
    ties.get(pair) == if @ties.has(pair) { @ties[pair].bond } else { (old ties).get(pair) }
  }

  for pair, stance in @ties {
    invariant every other: Pair {
      is_done = @ties.has(other) and not _rest.has(other)
      ties.get(other) == if is_done { @ties[other].bond } else { (old ties).get(other) }
    }

    if stance.bond is some(bond) { ties[pair] = bond } else { ties.swap_remove(pair) }
  }
}

pub spec fn Chapter.is_same_but_for_tie(self, before: Chapter, pair: Pair) -> Bool {
  identical(self, Chapter { ..before, ties: @ties })
    and every other: Pair { other == pair or @ties.get(other) == before.ties.get(other) }
}

pub spec fn Chapter.is_same_but_for_entrance(self, before: Chapter, id: Id) -> Bool {
  identical(self, Chapter { ..before, stage: @stage })
    and every other: Id { other == id or @stage.get(other) == before.stage.get(other) }
}

// The notes about this character are gone, and everyone else's are still there.
pub spec fn Chapter.is_same_without(self, before: Chapter, id: Id) -> Bool {
  @title == before.title
    and (every other: Id {
      @stage.get(other) == if other == id { none } else { before.stage.get(other) }
    })
    and every pair: Pair {
      @ties.get(pair)
        == if pair.low == id or pair.high == id { none } else { before.ties.get(pair) }
    }
}

pub fn Chapter.forget(edit self, id: Id) {
  claim @is_same_without(old self, id)

  @stage.swap_remove(id)
  @ties.retain((pair, _) => not pair.has(id))
}

// It has the second's title and all its notes, and the first's on any other subject.
pub spec fn Chapter.does_both(self, first: Chapter, second: Chapter) -> Bool {
  @title == second.title
    and (every pair: Pair {
      @ties.get(pair)
        == if second.ties.has(pair) { second.ties.get(pair) } else { first.ties.get(pair) }
    })
    and every id: Id {
      @stage.get(id)
        == if second.stage.has(id) { second.stage.get(id) } else { first.stage.get(id) }
    }
}

// One chapter that does what this one and the next did between them.
pub fn Chapter.merged_into(self, next: Chapter) -> Chapter {
  claim result.does_both(self, next)

  Chapter { ..next, ties: overlaid(@ties, next.ties), stage: overlaid(@stage, next.stage) }
}

fn overlaid<K: Key + Copy, V: Copy + Equal>(under: Map<K, V>, over: Map<K, V>) -> Map<K, V> {
  claim every subject: K {
    result.get(subject) == if over.has(subject) { over.get(subject) } else { under.get(subject) }
  }

  var notes = under
  for subject, note in over { notes[subject] = note }
  notes
}
