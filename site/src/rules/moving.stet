// Moves a tie's note to another chapter, or says why it can't go there.
part of story

// Why a note can't be moved: the chapter of the nearest note in its way, or the first chapter that
// the move would change.
pub type MoveProblem = no_such_chapter | in_the_way(Size) | reaches_back(Size)

// Chapter `other` has a note about the pair that one going between these chapters would pass or
// land on.
spec fn Story.is_in_the_way(self, pair: Pair, from: Size, to: Int, other: Int) -> Bool {
  (from < other <= to or to <= other < from) and @chapters.get(other)?.ties.has(pair) == true
}

// The one note has left its chapter and says the same in the other, which had none about the pair.
// Every other note, entrance, exit and title is where it was.
spec fn moves_one_note(before: Story, after: Story, pair: Pair, from: Size, to: Int) -> Bool {
  from < before.chapters.size
    and 0 <= to < before.chapters.size
    and not before.chapters[to].ties.has(pair)
    and after.chapters.size == before.chapters.size
    and every at, chapter in before.chapters {
      after.chapters[at].is_same_but_for_tie(chapter, pair)
        and after.chapters[at].ties.get(pair)
          == if at == to {
            before.chapters[from].ties.get(pair)
          } else if at == from {
            none
          } else {
            chapter.ties.get(pair)
          }
    }
}

// What the notes about a pair say, in order.
spec fn course(chapters: [Chapter], pair: Pair) -> [Stance] {
  last = chapters.last() else return []
  earlier = course(chapters[..chapters.size - 1], pair)
  if last.ties.get(pair) is some(stance) { earlier + [stance] } else { earlier }
}

// Moves a pair's note between chapters, as a change that's made in chapter `at`. It stays a note
// even if it only repeats what came before.
pub fn Story.move_tie_note(edit self, at: Size, pair: Pair, from: Size, to: Int) {
  require at < @chapters.size and from < @chapters.size and @chapters[from].ties.has(pair)
  claim keeps_the_past(old self, self, at) and keeps_the_cast(old self, self)
  claim if fails or to == from {
    identical(self, old self)
  } else {
    moves_one_note(old self, self, pair, from, to)
  }

  spec is_a_chapter = 0 <= to < old @chapters.size
  spec is_clear = every other in 0..old @chapters.size {
    not (old self).is_in_the_way(pair, from, to, other)
  }

  claim succeeds == (to == from or (is_a_chapter and is_clear and at <= from and at <= to))
  claim (fails :no_such_chapter) == not is_a_chapter
  claim if fails :reaches_back(first) { is_clear and first == min(from, to) }
  claim if fails :in_the_way(nearest) {
    (old self).is_in_the_way(pair, from, to, nearest) and every other in 0..old @chapters.size {
      other == nearest or not (old self).is_in_the_way(pair, from, nearest, other)
    }
  }

  // Whatever is asked, the two go through the same turns in the same order.
  claim course(@chapters, pair) == course(old @chapters, pair)

  if not (0 <= to < @chapters.size) { fail MoveProblem.no_such_chapter }
  if to == from { return }
  if @note_in_the_way(pair, from, to) is some(nearest) { fail MoveProblem.in_the_way(nearest) }
  if min(from, to) < at { fail MoveProblem.reaches_back(min(from, to)) }

  stance = @chapters[from].ties[pair]
  @chapters[from].ties.swap_remove(pair)
  @chapters[to].ties[pair] = stance
  proof course_catches_up(old self, self, pair, from, to, @chapters.size)
}

// The first of the pair's other notes that one would meet, going from one chapter to the other.
fn Story.note_in_the_way(self, pair: Pair, from: Size, to: Size) -> Size? {
  require from < @chapters.size and to < @chapters.size

  if to < from {
    to + try @chapters[to..from].find_last_where(chapter => chapter.ties.has(pair))
  } else {
    from + 1 + try @chapters[from + 1..to + 1].find_where(chapter => chapter.ties.has(pair))
  }
}
