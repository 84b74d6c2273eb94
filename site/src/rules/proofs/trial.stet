// The lemma behind the claim about how far a step reaches.
part of trial

spec fn differ_by_one_note(
  before: Story,
  after: Story,
  position: Position,
  stance: Stance,
) -> Bool {
  position.at < before.chapters.size
    and after.chapters.size == before.chapters.size
    and every at, chapter in before.chapters {
      identical(after.chapters[at].stage, chapter.stage) and every pair: Pair {
        after.chapters[at].ties.get(pair)
          == if at == position.at and pair == position.pair {
            some(stance)
          } else {
            chapter.ties.get(pair)
          }
      }
    }
}

// This is about what the first `count` chapters add up to.
proof fn one_note_carries_on(
  before: Story,
  after: Story,
  position: Position,
  stance: Stance,
  count: Size,
) {
  require differ_by_one_note(before, after, position, stance) and count <= before.chapters.size
  claim every id: Id {
    is_on_stage(after.chapters[..count], id) == is_on_stage(before.chapters[..count], id)
  }

  claim every pair: Pair {
    end = before.next_tie_note(position.at, position.pair) else before.chapters.size
    is_reached = pair == position.pair and position.at < count <= end
    latest_stance(after.chapters[..count], pair)
      == if is_reached { stance } else { latest_stance(before.chapters[..count], pair) }
  }

  if count > 0 {
    one_note_carries_on(before, after, position, stance, count - 1)
  }
}
